// Recorders whose filters delay their signals.

import ../clocksync { NoReading, Plan, Rate, Reading, Tally }
import ../core/units { millisecond, second }
import ../simulation { Firing }
import ./lab { Buffer, Lab, instrument, step, three_recorders }
import ./pair { Pair, plan_from }
import ./recording { all_given_a_plan, are_the_rest, first_asking_at, lateness, ten_seconds }

fn with_delays(first: Int, next: Int, drift_ppb: Int = 0) -> Lab {
  var lab = three_recorders(drift_ppb)
  lab.network.set_delay(1, first)
  lab.network.set_delay(2, next)
  lab
}

fn are_late_by(firings: [Firing], delay: Int) -> Bool {
  firings.all(firing => (lateness(firing) - delay).abs() <= 1)
}

// Recorder 1 leads, and the others are locked to it.
fn expect_times(edit lab: Lab, times: [Int; 3]) {
  leader = lab.read(1)
  expect (leader.time, leader.status, leader.uncertainty) == (times[0], :leading, 0)
  for id in [u64(2), 3] {
    reading = lab.read(id)
    expect (reading.time, reading.status) == (times[Int(id) - 1], :locked)
    expect reading.term == leader.term
  }
}

test "each recorder reads the time at which its sample was sensed" {
  var lab = with_delays(250_000, 762_000)
  lab.network.run(5 * second)
  expect_times(edit lab, [4_999_750_000, 4_999_238_000, 5_000_000_000])
  expect lab.network.estimate(2)?.offset == -7_000_000_000
}

test "a reading's time and uncertainty are for when its sample was sensed" (delay: u16) {
  var pair = Pair(5_000_000)
  pair.exchange(4)
  var plain = copy pair.follower
  pair.follower.set_delay(delay)
  expect pair.follower.read(pair.now + 200) == plain.read(pair.now + 200 - delay)
  expect pair.follower.estimate(pair.now) == plain.estimate(pair.now)
}

test "a delay is by the recorder's own oscillator" {
  var lab = with_delays(0, 100_000_000, drift_ppb: 40_000)
  lab.network.run(10 * second)
  reading = lab.read(2)
  expect (reading.time - 9_900_004_000).abs() <= 100 and reading.status == :locked
}

test "a counter that's less than the delay is out of range, once there's a time to give" {
  var lab = Lab([1])
  lab.network.set_delay(1, 1 << 32)
  lab.network.run(second)
  expect lab.read(1) fails NoReading.not_set
  lab.network.run(2 * second)
  expect lab.read(1) fails NoReading.out_of_range
  lab.network.run(2 * second)
  expect lab.read(1) is Reading { time: 705_032_704, status: :leading, .. }
}

test "a delay doesn't put off the news of a lost master" {
  var pair = Pair(0)
  pair.exchange(4)
  pair.follower.set_delay(100_000)
  expect pair.follower.read(pair.now + 80_050) is Reading { status: :locked, lost_master: none, .. }
  expect pair.follower.read(pair.now + 80_051)
    is Reading { status: :holdover, lost_master: some(1), .. }
}

test "recorders with different delays sense every sample together" {
  var lab = with_delays(250_000, 762_000)
  lab.network.run(5 * second)
  for id in [u64(1), 2, 3] { lab.network.set_plan(id, ten_seconds) }
  lab.run_to(21 * second)
  for (id, delay) in [(u64(1), 250_000), (2, 762_000), (3, 0)] {
    firings = lab.network.take_firings(id)
    expect are_the_rest(firings, 0) and are_late_by(firings, delay)
    if id == 2 { expect firings[0].trigger.counter == 17_000_762_000 }
    expect lab.network.tally(id)
      is some(Tally { given: 512_000, missed: 0, has_one_term: true, .. })
  }
}

test "a host gets the triggers that fire within an interval, whatever is sensed by then" {
  var lab = first_asking_at(9_900_010_000, delay: 762_000)
  expect lab.ask(2).map(trigger => trigger.number) == List.filled_by(1_242, n => n)
  expect lab.network.next_trigger(2) == :wait
}

test "a late host gets a sample that has been sensed, but has yet to be taken" {
  var lab = first_asking_at(12_000_010_000, delay: 762_000)
  :trigger(trigger) = lab.network.next_trigger(2) else panic("no trigger")
  expect (trigger.number, trigger.missed) == (102_362, 102_362)
  expect (trigger.due, trigger.counter) == (11_999_257_812, 19_000_019_812)
}

test "a trigger's uncertainty is for when its sample is sensed, which its reading agrees with" {
  delay = each(1, 7_000, 150_000)
  var pair = Pair(5_000_000)
  pair.exchange(4)
  var plain = copy pair.follower
  pair.follower.set_delay(delay)
  start = pair.now + 5_010_000 - delay
  pair.follower.set_plan(plan_from(start))
  trigger = pair.trigger()
  expect (trigger.number, trigger.due, trigger.counter) == (0, start, pair.now + 10_000)
  reading = pair.follower.read(trigger.counter)
  expect reading == plain.read(trigger.counter - delay)
  expect (reading.time, reading.uncertainty) == (trigger.due, trigger.uncertainty)
}

test "a sample that's sensed before the counter read 0 is triggered, but can't be read" {
  var pair = Pair(5_000_000)
  pair.exchange(4)
  pair.follower.set_delay(pair.now + 3_000)
  pair.follower.set_plan(plan_from(4_998_000))
  trigger = pair.trigger()
  expect (trigger.number, trigger.counter) == (0, pair.now + 1_000)
  expect pair.follower.read(trigger.counter) fails :out_of_range
}

test "a delay can be changed, and a restart forgets it" {
  var lab = with_delays(0, 762_000)
  lab.network.run(4 * second)
  lab.network.set_delay(2, 381_000)
  lab.network.run(second)
  expect lab.read(2).time == 4_999_619_000
  lab.network.set_plan(2, ten_seconds)
  lab.run_to(25 * second)
  firings = lab.network.take_firings(2)
  expect are_the_rest(firings, 0) and are_late_by(firings, 381_000)

  lab.network.restart(2)
  lab.network.run(5 * second)
  expect lab.read(2).time == 30 * second
}

test "a raised delay gives no earlier time, and the uncertainty says what that costs" {
  var pair = Pair(0)
  pair.exchange(4)
  var recorder = copy each(pair.master, pair.follower)
  expect recorder.read(pair.now).time == pair.now
  recorder.set_delay(150_000)

  held = recorder.read(pair.now + 1)
  expect held.time == pair.now and held.status == :settling
  expect 149_999 <= held.uncertainty <= 150_300

  // It needn't wait if it may jump.
  if each(true, false) {
    expect recorder.read(pair.now + 150_001).time == pair.now + 1
  } else {
    recorder.allow_jump()
    expect recorder.read(pair.now + 2).time == pair.now - 149_998
  }
}

test "a lowered delay applies at once" {
  var pair = Pair(0)
  pair.exchange(4)
  pair.follower.set_delay(150_000)
  _ = pair.follower.read(pair.now)
  pair.follower.set_delay(0)
  reading = pair.follower.read(pair.now + 1)
  expect reading.time == pair.now + 1 and reading.status == :locked
}

test "a delay that's changed in the middle of a plan applies from the next trigger that's given" {
  (id, (delay, missed)) = (each(u64(1), 2), each((762_000, 0), (0, 12)))
  var lab = with_delays(250_000, 250_000)
  lab.network.set_plan(id, ten_seconds)
  lab.run_to(11 * second)
  given = (lab.network.tally(id) else panic("no tally")).given
  lab.network.set_delay(id, delay)
  lab.run_to(12 * second)

  firings = lab.network.take_firings(id)
  expect are_late_by(firings[..given], 250_000) and are_late_by(firings[given..], delay)
  expect firings[given].trigger.number == given + missed and lab.network.tally(id)?.missed == missed
}

test "a handover passes on the time, and neither master's delay" {
  var lab = Lab([2, 3], routine: :ask_for_triggers)
  lab.network.set_delay(2, 762_000)
  lab.network.run(5 * second)
  lab.switch_on(instrument(1))
  lab.network.set_delay(1, 250_000)
  lab.network.run(10 * second)
  expect_times(edit lab, [14_999_750_000, 14_999_238_000, 15_000_000_000])
}

test "after a long delay, the uncertainty covers the master that the sample was sensed under" {
  var lab = Lab.buffering([2, 3], [Buffer { id: 3 }], each(0..3))
  lab.network.set_delay(3, 3 * second)
  lab.hand_over()
  for taken in 5 * second..=23 * second by step {
    reading = lab.buffers[0].reading(taken)
    expect (reading.time - (taken - 3 * second)).abs() <= reading.uncertainty
  }
}

test "after a long delay, a trigger's uncertainty covers the master at its sample's sensing" {
  var lab = Lab.buffering([2, 3], [], each(0..3))
  lab.network.set_delay(3, 3 * second)
  lab.run_to(20 * second)
  lab.switch_on(instrument(1, drift_ppb: 40_000))
  rate = Rate { samples: 1, ticks: step }
  lab.network.set_plan(3, Plan { start: 17_500 * millisecond, count: 250, rate })
  while lab.network.now < 24 * second {
    while lab.network.next_trigger(3) is :trigger(trigger) {
      expect (trigger.counter - 3 * second - trigger.due).abs() <= trigger.uncertainty
    }

    lab.run_step()
  }

  expect lab.network.tally(3)?.given == 250
}

test "one recorder's delay changes nothing that the others give, through a failover and back" {
  delayed = each(u64(1), 2, 3)
  var lab = all_given_a_plan(40_000), plain = all_given_a_plan(40_000)
  for turn in 0..100 {
    lab.network.set_delay(delayed, [762_000, 1 << 32, 0][turn % 3])
    lab.network.set_plugged_in(1, turn is not 55..=75)
    plain.network.set_plugged_in(1, turn is not 55..=75)
    lab.network.run(100 * millisecond)
    plain.network.run(100 * millisecond)
    for id in [u64(1), 2, 3] {
      expect lab.network.estimate(id) == plain.network.estimate(id)
        and lab.network.elected(id) == plain.network.elected(id)
      given = (lab.read(id), lab.ask(id))
      if id != delayed { expect given == (plain.read(id), plain.ask(id)) }
    }
  }
}
