// Plans and checks that the tests of sampling, jumps and filter delays share.

import ../clocksync { NoReading, Plan, Rate, Trigger }
import ../core/units { millisecond, second }
import ../simulation { Firing }
import ./lab { Lab, instrument, three_recorders }

pub const audio = Rate { samples: 51_200, ticks: second }
pub const ten_seconds = Plan { start: 10 * second, count: 512_000, rate: audio }
pub const kilohertz = Rate { samples: 1, ticks: millisecond }

pub fn all_given_a_plan(drift_ppb: Int = 0) -> Lab {
  var lab = three_recorders(drift_ppb)
  lab.network.run(5 * second)
  for id in [u64(1), 2, 3] { lab.network.set_plan(id, ten_seconds) }
  lab
}

pub fn first_asking_at(time: Int, delay: Int? = none) -> Lab {
  var lab = three_recorders()
  if delay is some(ticks) { lab.network.set_delay(2, ticks) }
  lab.network.set_plan(2, ten_seconds)
  lab.network.run(time)
  lab
}

// Recorder 1 is switched on at 5 s, with a plan, and leads alone until it's plugged in at 35 s.
pub fn plugged_in_late(counter: Int, until: Int = 45 * second) -> Lab {
  var lab = Lab([2, 3], routine: :ask_for_triggers)
  lab.network.run(5 * second)
  lab.switch_on(instrument(1, counter: counter))
  lab.network.set_plan(1, Plan { start: 20 * second, count: 100_000, rate: kilohertz })
  while lab.network.now < until {
    lab.network.set_plugged_in(1, lab.network.now >= 35 * second)
    lab.run_step()
    _ = lab.read(1) catch NoReading.not_set { continue }
  }

  lab
}

pub fn lateness(firing: Firing) -> Int { firing.at - firing.trigger.due }

pub fn is_on_time(firing: Firing) -> Bool { lateness(firing).abs() <= 1 }

// Whether these are all of the samples from `first` to the end of the ten seconds.
pub fn are_the_rest(firings: [Firing], first: Int) -> Bool {
  for i, firing in firings {
    Trigger { number, due, missed, .. } = firing.trigger
    if number != first + i or due != 10 * second + number * second / 51_200 { return false }
    if missed != if i == 0 { first } else { 0 } { return false }
  }

  first + firings.size == 512_000
}
