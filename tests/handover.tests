// What happens when the master changes.

import ../clocksync { ClockId, Reading, Settings }
import ../core/units { millisecond, second }
import ../simulation { Instrument, Switch }
import ./lab { Lab, instrument, late_start }

test "the best clock, switched on late, takes up the others' time and then leads" {
  var lab = late_start(each(0..10))
  lab.run_to(15 * second)
  lab.expect_all_with_1()
  expect lab.worst.all(error => error <= 1)
}

test "a master that restarts takes up the others' time, whether or not it has been away" {
  others: List<ClockId> = each([2, 3], [2])
  var lab = Lab(others + [1], 1)
  lab.run_to(595 * second)
  lab.network.set_plugged_in(1, each(true, false))
  lab.run_to(600 * second)
  lab.network.restart(1)
  lab.network.set_plugged_in(1, true)
  lab.run_to(610 * second)
  lab.expect_all_with_1()
  expect lab.worst.all(error => error <= 1)
}

test "the time that a newcomer takes up goes on at its own oscillator's pace" {
  var lab = late_start(each(0..10), instrument(1, drift_ppb: 40_000))
  lab.run_to(15 * second)
  for id in [u64(2), 3] {
    expect lab.is_locked_to(1, id) and lab.ahead(id).abs() <= 400_000
  }

  lab.run_to(20 * second)
  before = [lab.ahead(1), lab.ahead(2), lab.ahead(3)]
  lab.run_to(30 * second)
  for i, ahead in before {
    expect (lab.ahead(u64(i + 1)) - ahead - 400_000).abs() <= 1_000
  }
}

test "a recorder that has led alone takes up the others' time, and only it has to catch up" {
  var lab = late_start(each(0..10))
  lab.network.set_plugged_in(1, false)
  lab.run_to(35 * second)
  lab.network.set_plugged_in(1, true)
  lab.run_to(45 * second)
  for id in [u64(2), 3] { expect lab.is_locked_to(1, id) and lab.worst[Int(id)] <= 1 }
  expect lab.read(1).status == :settling and 4_990 * millisecond <= -lab.ahead(1) <= 5 * second

  lab.network.allow_jump(1)
  expect lab.read(1).status == :leading and lab.ahead(1).abs() <= 1
}

test "one badly delayed exchange doesn't spoil the time that a newcomer takes up" {
  var lab = late_start(1, switch: Switch { corrects: false })

  // One of these backlogs catches each sync, or each request, of its first second and a half.
  toward = each(u64(1), 2)
  delayed_at = each(0..75) * 20 * millisecond
  lab.run_to(5 * second + delayed_at)
  lab.network.set_backlog(lab.network.root(), toward, 50 * millisecond)
  lab.run_to(lab.network.now + 20 * millisecond)
  lab.network.set_backlog(lab.network.root(), toward, 0)

  lab.run_to(15 * second)
  lab.expect_all_with_1()
  expect lab.worst[1] <= 1_000 and lab.ahead(2).abs() <= 1_000 and lab.ahead(3).abs() <= 1_000

  // After that it may have taken over, and a delay is then among the four that a follower starts
  // on.
  if delayed_at < 600 * millisecond { expect lab.worst.all(error => error <= 1_000) }
}

test "a queue that's over before the history is full doesn't spoil the time that's taken up" {
  var lab = late_start(each(0..5), switch: Switch { corrects: false })
  lab.network.set_backlog(lab.network.root(), 1, 50 * millisecond)
  lab.run_to(5 * second + each(500, 1_000, 3_400) * millisecond)
  lab.network.set_backlog(lab.network.root(), 1, 0)
  lab.run_to(15 * second)
  lab.expect_all_with_1()
  expect lab.worst.all(error => error <= 1_000)
}

test "the best clock takes over even on a network that's too poor to lock" {
  var lab = late_start(1, Instrument { ..instrument(1), settings: Settings { tolerance: 0 } })
  lab.run_to(15 * second)
  lab.expect_all_with_1()
  expect lab.worst.all(error => error <= 1)
}

test "recorders that are switched on together take the best one's counter, within four timeouts" {
  var lab = Lab([2, 3], each(0..10))
  lab.switch_on(instrument(1, counter: 7 * second))
  lab.run_to(4 * second)
  lab.expect_all_with_1()
  for id in 1..=3 { expect lab.read(u64(id)).time == 11 * second }
}

test "a master that restarts as a lone one is plugged in doesn't bring that one's time in" {
  var lab = Lab([1, 3], each(0..20))
  lab.run_to(5 * second)
  lab.switch_on(instrument(2))
  lab.network.set_plugged_in(2, false)
  lab.run_to(10 * second)
  lab.network.restart(1)
  lab.network.set_plugged_in(2, true)
  lab.run_to(20 * second)
  expect lab.is_locked_to(1, 3) and lab.worst[1] <= 1 and lab.worst[3] <= 1
}

test "a master that has never heard anyone is passed over, and takes up their time once it hears" {
  var lab = Lab([2, 3], each(0..5))
  lab.switch_on(instrument(1, counter: 7 * second))
  lab.network.set_deaf(1, true)
  lab.run_to(10 * second)
  lab.expect_all_with_2(60 * second, :leading, none)

  lab.network.set_deaf(1, false)
  lab.run_to(70 * second)
  for id in [u64(2), 3] { expect lab.is_locked_to(1, id) and lab.worst[Int(id)] <= 1 }
}

test "a master that still hears anyone stays, and one that it can't hear stays in holdover" {
  var lab = Lab([1, 2, 3], each(0..5))
  lab.run_to(10 * second)
  first_term = lab.read(1).term
  lab.network.set_mute(3, true)
  lab.run_to(20 * second)
  while lab.network.now < 60 * second {
    expect lab.read(1).status == :leading and lab.read(1).term == first_term
    expect lab.is_locked_to(1, 2) and lab.read(3).status == :holdover
    lab.run_step()
  }
}

test "a master that's only been on its own isn't passed over by one that joins it" {
  var lab = Lab([1], each(0..5))
  lab.run_to(10 * second)
  lab.switch_on(instrument(2, may_lead: each(true, false)))
  lab.run_to(11 * second)
  lab.expect_all_with_1()
  expect lab.worst.all(error => error <= 1)
}

// Recorder 2 has led alone for a minute when 1 is switched on. They meet once 1's link is up.
fn with_slow_link(link_up: Int) -> Lab {
  var lab = Lab([2])
  lab.run_to(60 * second)
  lab.switch_on(instrument(1))
  lab.network.set_plugged_in(1, false)
  lab.run_to(60 * second + link_up)
  lab.network.set_plugged_in(1, true)
  lab.run_to(70 * second)
  lab
}

test "a lone master keeps its time if a better recorder's link comes up soon" {
  var lab = with_slow_link(500 * millisecond)
  lab.expect_all_with_1()
  expect lab.read(1).time == 70 * second and lab.read(2).time == 70 * second
}

test "a lone master loses its time to a better recorder whose link is slow to come up" {
  var lab = with_slow_link(3 * second)
  (best, beaten) = (lab.read(1), lab.read(2))
  expect best.status == :leading and best.time == 10 * second
  expect beaten.status == :settling and beaten.term == best.term
  expect 69_990 * millisecond <= beaten.time <= 70 * second

  lab.network.allow_jump(2)
  expect lab.read(2) is Reading { time: 10_000_000_000, status: :locked, .. }
}
