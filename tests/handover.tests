// What happens when the master changes.

import random
import ../clocksync { ClockId, NoReading, Reading, Settings }
import ../core/units { millisecond, second }
import ../simulation { Instrument, Network, Switch }
import ./lab { Lab, instrument, late_start }

test "the best clock, switched on late, takes up the others' time and then leads" {
  var lab = late_start(each(0..10))
  lab.run_to(15 * second)
  lab.expect_all_with_1()
  expect lab.worst.all(error => error <= 1)
}

test "so does a master that restarts, whether or not it has been away" {
  others: List<ClockId> = each([2, 3], [2])
  var lab = Lab(others + [1], 1)
  lab.run_to(595 * second)
  lab.network.set_plugged_in(1, each(true, false))
  lab.run_to(600 * second)
  lab.network.restart(1)
  lab.network.set_plugged_in(1, true)
  lab.run_to(610 * second)
  lab.expect_all_with_1()
  expect lab.worst.all(error => error <= 1)
}

test "the time that it takes up goes on at its own oscillator's pace" {
  var lab = late_start(each(0..10), instrument(1, drift_ppb: 40_000))
  lab.run_to(15 * second)
  for id in [u64(2), 3] {
    expect lab.is_locked_to(1, id) and lab.ahead(id).abs() <= 400_000
  }

  lab.run_to(20 * second)
  before = [lab.ahead(1), lab.ahead(2), lab.ahead(3)]
  lab.run_to(30 * second)
  for i, ahead in before {
    expect (lab.ahead(u64(i + 1)) - ahead - 400_000).abs() <= 1_000
  }
}

test "one that has led alone takes up the others' time too, and it alone has to catch up" {
  var lab = late_start(each(0..10))
  lab.network.set_plugged_in(1, false)
  lab.run_to(35 * second)
  lab.network.set_plugged_in(1, true)
  lab.run_to(45 * second)
  for id in [u64(2), 3] { expect lab.is_locked_to(1, id) and lab.worst[Int(id)] <= 1 }
  expect lab.read(1).status == :settling and 4_990 * millisecond <= -lab.ahead(1) <= 5 * second

  lab.network.allow_jump(1)
  expect lab.read(1).status == :leading and lab.ahead(1).abs() <= 1
}

test "one badly delayed exchange doesn't spoil the time that it takes up" {
  var lab = late_start(1, switch: Switch { corrects: false })

  // One of these spells catches each sync, or each request, of its first second and a half.
  toward = each(u64(1), 2)
  delayed_at = each(0..75) * 20 * millisecond
  lab.run_to(5 * second + delayed_at)
  lab.network.set_backlog(lab.network.root(), toward, 50 * millisecond)
  lab.run_to(lab.network.now + 20 * millisecond)
  lab.network.set_backlog(lab.network.root(), toward, 0)

  lab.run_to(15 * second)
  lab.expect_all_with_1()
  expect lab.worst[1] <= 1_000 and lab.ahead(2).abs() <= 1_000 and lab.ahead(3).abs() <= 1_000

  // After that it may have taken over, and a delay is then among the four that a follower starts
  // on.
  if delayed_at < 600 * millisecond { expect lab.worst.all(error => error <= 1_000) }
}

test "nor does a queue that's over before the history is full" {
  var lab = late_start(each(0..5), switch: Switch { corrects: false })
  lab.network.set_backlog(lab.network.root(), 1, 50 * millisecond)
  lab.run_to(5 * second + each(500, 1_000, 3_400) * millisecond)
  lab.network.set_backlog(lab.network.root(), 1, 0)
  lab.run_to(15 * second)
  lab.expect_all_with_1()
  expect lab.worst.all(error => error <= 1_000)
}

test "the best clock takes over even on a network that's too poor to lock" {
  var lab = late_start(1, Instrument { ..instrument(1), settings: Settings { tolerance: 0 } })
  lab.run_to(15 * second)
  lab.expect_all_with_1()
  expect lab.worst.all(error => error <= 1)
}

test "recorders that are switched on together take the best one's counter, within four timeouts" {
  var lab = Lab([2, 3], each(0..10))
  lab.switch_on(instrument(1, counter: 7 * second))
  lab.run_to(4 * second)
  lab.expect_all_with_1()
  for id in 1..=3 { expect lab.read(u64(id)).time == 11 * second }
}

test "a master that restarts as a lone one is plugged in doesn't bring that one's time in" {
  var lab = Lab([1, 3], each(0..20))
  lab.run_to(5 * second)
  lab.switch_on(instrument(2))
  lab.network.set_plugged_in(2, false)
  lab.run_to(10 * second)
  lab.network.restart(1)
  lab.network.set_plugged_in(2, true)
  lab.run_to(20 * second)
  expect lab.is_locked_to(1, 3) and lab.worst[1] <= 1 and lab.worst[3] <= 1
}

test "a master that's relieved isn't named as lost, even by one that's slow to reach the next" {
  var lab = late_start(each(0..10))

  // Recorder 3 hears every sync, but too late to finish an exchange until after the handover.
  lab.network.set_backlog(lab.network.root(), 3, 200 * millisecond)
  lab.run_to(8 * second)
  expect lab.read(3).status == :holdover and lab.network.elected(3) == 1
  lab.network.set_backlog(lab.network.root(), 3, 0)
  lab.run_to(15 * second)
  lab.expect_all_with_1()
}

test "a master that has never heard anyone is passed over, and takes up their time once it hears" {
  var lab = Lab([2, 3], each(0..5))
  lab.switch_on(instrument(1, counter: 7 * second))
  lab.network.set_deaf(1, true)
  lab.run_to(10 * second)
  lab.expect_all_with_2(60 * second, :leading, none)

  lab.network.set_deaf(1, false)
  lab.run_to(70 * second)
  for id in [u64(2), 3] { expect lab.is_locked_to(1, id) and lab.worst[Int(id)] <= 1 }
}

test "a master that goes deaf is replaced and named as lost, until it hears again" {
  var lab = Lab([1, 2, 3], each(0..5))
  lab.run_to(10 * second)
  lab.network.set_deaf(1, true)
  lab.run_to(20 * second)
  lab.expect_all_with_2(60 * second, :standing_in, 1)

  lab.network.set_deaf(1, false)
  lab.run_to(70 * second)
  lab.expect_all_with_1()
  expect lab.worst.all(error => error <= 1)
}

test "a master that still hears anyone stays, and one that it can't hear stays in holdover" {
  var lab = Lab([1, 2, 3], each(0..5))
  lab.run_to(10 * second)
  first_term = lab.read(1).term
  lab.network.set_mute(3, true)
  lab.run_to(20 * second)
  while lab.network.now < 60 * second {
    expect lab.read(1).status == :leading and lab.read(1).term == first_term
    expect lab.is_locked_to(1, 2) and lab.read(3).status == :holdover
    lab.run_step()
  }
}

test "one that may not lead leaves a deaf master too, and names it" {
  var lab = Lab([1, 2], each(0..5))
  lab.switch_on(instrument(3, may_lead: false))
  lab.run_to(10 * second)
  lab.network.set_deaf(1, true)
  lab.run_to(20 * second)
  lab.expect_all_with_2(30 * second, :standing_in, 1)
}

test "a master that's only been on its own isn't passed over by one that joins it" {
  var lab = Lab([1], each(0..5))
  lab.run_to(10 * second)
  lab.switch_on(instrument(2, may_lead: each(true, false)))
  lab.run_to(11 * second)
  lab.expect_all_with_1()
  expect lab.worst.all(error => error <= 1)
}

test "everyone names a master that restarts and doesn't come back" {
  (may_lead, is_deaf) = (each(true, false), each(true, false))
  var lab = Lab([1, 2], each(0..3))
  lab.switch_on(instrument(3, may_lead: may_lead))
  lab.run_to(10 * second)
  lab.network.restart(1)
  lab.network.set_deaf(1, is_deaf)
  lab.run_to(10_500 * millisecond)
  lab.network.set_plugged_in(1, is_deaf)
  lab.run_to(15 * second)
  lab.expect_all_with_2(60 * second, :standing_in, 1)
}

test "nobody names one that was only relieved, or that's back as master" {
  var lab = late_start(each(0..10))
  while lab.network.now < 15 * second {
    lab.run_step()
    for id in [u64(1), 2, 3] {
      reading = lab.read(id) catch NoReading.not_set { continue }
      expect reading.lost_master is none
    }
  }

  lab.network.restart(1)
  lab.run_to(25 * second)
  lab.expect_all_with_1()
}

type Upset = restart | unplug | deafen | mute | plug_in_a_lone_one

fn cause(upset: Upset, edit network: Network) {
  match upset {
    :restart => network.restart(1)
    :unplug => network.set_plugged_in(1, false)
    :deafen => network.set_deaf(1, true)
    :mute => network.set_mute(1, true)
    :plug_in_a_lone_one => for id in [u64(8), 9] { network.set_plugged_in(id, true) }
  }
}

test "however a master goes for good, all who followed it name it" (seed: u32) {
  var rng = random.new(seed), lab = Lab([1, 2], seed)
  for id in [u64(3), 4] { lab.switch_on(instrument(id, may_lead: rng.below(3) > 0)) }

  // Recorder 8 has led alone. Once it's plugged in, it hears 9 starting, so it isn't deaf.
  for id in [u64(8), 9] {
    lab.network.add_recorder(lab.network.root(), instrument(id))
    lab.network.set_plugged_in(id, false)
  }

  lab.run_to(5 * second)
  lab.network.restart(9)
  var upsets: List<Upset> = [[Upset.unplug, :deafen, :mute][rng.below(3)]]
  for _ in 0..3 { upsets.push(Upset.all[rng.below(Upset.all.size)]) }
  rng.shuffle(edit upsets)
  for upset in upsets {
    cause(upset, edit lab.network)
    lab.network.run(rng.below(600 * millisecond))
  }

  lab.network.run(10 * second)
  for id in [u64(2), 3, 4] { expect lab.read(id).lost_master == 1 }
}

test "one that may not lead names a restarted master, even if a better one comes next" {
  var lab = Lab([2], each(0..3))
  lab.switch_on(instrument(3, may_lead: false))
  lab.run_to(10 * second)
  lab.network.restart(2)
  lab.network.set_deaf(2, true)
  lab.run_to(10_500 * millisecond)
  lab.switch_on(instrument(1))
  lab.run_to(20 * second)
  expect lab.read(3).term?.master == 1 and lab.read(3).lost_master == 2
}

test "a restarted master isn't back if it takes over and then answers nobody" {
  var lab = Lab([1, 2, 3, 4], each(0..5))
  lab.run_to(10 * second)
  lab.network.restart(1)
  while lab.network.now < 10_100 * millisecond or lab.network.elected(1) != 1 {
    lab.network.run(10_000)
  }

  lab.network.set_deaf(1, true)
  lab.run_to(20 * second)
  for id in [u64(2), 3, 4] { expect lab.read(id).lost_master == 1 }
}

test "a stand-in that restarts and comes straight back doesn't wipe out the news of the first" {
  var lab = Lab([1, 2, 3, 4], each(0..5))
  lab.run_to(10 * second)
  lab.network.set_plugged_in(1, false)
  lab.run_to(15 * second)
  lab.network.restart(2)
  lab.run_to(20 * second)
  for id in [u64(3), 4] {
    expect lab.is_locked_to(2, id) and lab.read(id).lost_master == 1
  }
}

test "a follower's own outage wipes out its news of an earlier loss, but not the stand-in's" {
  var lab = Lab([1, 2])
  lab.switch_on(instrument(3, may_lead: false))
  lab.run_to(10 * second)
  lab.network.set_plugged_in(1, false)
  lab.run_to(20 * second)
  expect lab.read(2).lost_master == 1 and lab.read(3).lost_master == 1

  lab.network.set_plugged_in(3, false)
  lab.run_to(22 * second)
  expect lab.read(3) is Reading { status: :holdover, lost_master: some(2), .. }
  lab.network.set_plugged_in(3, true)
  lab.run_to(30 * second)
  expect lab.is_locked_to(2, 3) and lab.read(3).lost_master is none
  expect lab.read(2) is Reading { status: :standing_in, lost_master: some(1), .. }
}

// Recorder 2 has led alone for a minute when 1 is switched on. They meet once 1's link is up.
fn with_slow_link(link_up: Int) -> Lab {
  var lab = Lab([2])
  lab.run_to(60 * second)
  lab.switch_on(instrument(1))
  lab.network.set_plugged_in(1, false)
  lab.run_to(60 * second + link_up)
  lab.network.set_plugged_in(1, true)
  lab.run_to(70 * second)
  lab
}

test "a lone master keeps its time if a better recorder's link comes up soon" {
  var lab = with_slow_link(500 * millisecond)
  lab.expect_all_with_1()
  expect lab.read(1).time == 70 * second and lab.read(2).time == 70 * second
}

test "a lone master loses its time to a better recorder whose link is slow to come up" {
  var lab = with_slow_link(3 * second)
  (best, beaten) = (lab.read(1), lab.read(2))
  expect best.status == :leading and best.time == 10 * second
  expect beaten.status == :settling and beaten.term == best.term
  expect 69_990 * millisecond <= beaten.time <= 70 * second

  lab.network.allow_jump(2)
  expect lab.read(2) is Reading { time: 10_000_000_000, status: :locked, .. }
}
