// What `allow_jump` does to readings and triggers, and when it has to wait.

import random
import ../clocksync { NoReading, Plan, Rate, Reading }
import ../core/units { millisecond, second }
import ../simulation { Firing, Switch }
import ./lab { Buffer, Lab, instrument, step }
import ./pair { Pair, plan_from }
import ./recording { is_on_time, lateness, plugged_in_late }

test "when the master comes back with another time, the clock jumps only if it's allowed to" {
  var pair = Pair(5_000_000)
  pair.exchange(4)
  before = pair.follower.read(pair.now)
  pair.change_master(each(0, 10_000_000))
  pair.exchange(4)

  after = pair.follower.read(pair.now)
  expect after.time - before.time == if pair.ahead == 0 { 39_980 } else { 40_020 }
  expect after.status == :settling and after.uncertainty >= 4_999_980

  pair.follower.allow_jump()
  jumped = pair.follower.read(pair.now)
  expect jumped.time == pair.now + pair.ahead and jumped.status == :locked
}

test "a jump that's allowed before the new master has been measured isn't spent on the old time" {
  var pair = Pair(5_000_000)
  pair.exchange(4)
  _ = pair.follower.read(pair.now)
  pair.change_master(0)
  early = each(1..=3)
  pair.exchange(early)
  expect pair.follower.read(pair.now + 200).term?.boot == 1

  pair.follower.allow_jump()
  expect pair.follower.read(pair.now) fails :not_set
  pair.exchange(4 - early)
  reading = pair.follower.read(pair.now)
  expect reading.time == pair.now and reading.status == :locked
}

test "a jump waits until the time is measured, and readings and triggers each have their own" {
  var pair = Pair(0)
  pair.exchange(4)
  pair.follower.set_plan(plan_from(pair.now))
  _ = pair.trigger()
  _ = pair.follower.read(pair.now)
  pair.change_master(3_000)
  pair.exchange(3)
  pair.follower.allow_jump()
  if each(true, false) { pair.follower.set_plan(plan_from(pair.now)) }
  expect pair.ask() == :not_set

  pair.exchange()
  if each(true, false) { _ = pair.follower.read(pair.now) }
  trigger = pair.trigger()
  expect trigger.due - trigger.counter == 3_000
  expect pair.follower.read(pair.now).time == pair.now + 3_000
}

test "a plan can start as the master changes, even after a jump that's long over" {
  var pair = Pair(0)
  pair.follower.allow_jump()
  pair.exchange(4)
  if each(true, false) {
    _ = pair.follower.read(pair.now)
  } else {
    pair.follower.set_plan(plan_from(pair.now))
    _ = pair.trigger()
  }

  pair.change_master(0)
  pair.exchange()
  pair.follower.set_plan(plan_from(pair.now + 1_000))
  trigger = pair.trigger()
  expect trigger.number == 0 and trigger.due == trigger.counter and trigger.status == :settling
}

// Recorder 2 may not lead, so nobody can keep the time for recorder 1.
fn with_no_stand_in(seed: Int, switch: Switch = Switch { load: 60 }) -> Lab {
  var lab = Lab([1], seed, switch)
  lab.switch_on(instrument(2, may_lead: false))
  lab
}

test "a jump that's allowed just after the master restarts waits for the new time" {
  var lab = with_no_stand_in(each(0..3))
  lab.run_to(60 * second)
  lab.network.restart(1)
  lab.run_to(each(60_500, 61_500, 62_000) * millisecond)
  lab.network.allow_jump(2)
  plan = Plan { start: 10 * second, count: 1_000, rate: Rate { samples: 51_200, ticks: second } }
  for id in [u64(1), 2] { lab.network.set_plan(id, plan) }
  expect lab.read(2) fails NoReading.not_set
  expect lab.network.next_trigger(2) == :not_set

  while lab.network.now < 71 * second {
    lab.run_step()
    for id in [u64(1), 2] {
      while lab.network.next_trigger(id) is :trigger(_) {}
    }

    if lab.network.now == 65 * second {
      expect lab.read(2).time == 5 * second and lab.is_locked_to(1, 2)
    }
  }

  for id in [u64(1), 2] { expect lab.network.tally(id)?.given == 1_000 }
}

test "a jump doesn't wait for a master that has only gone silent" {
  var lab = with_no_stand_in(each(0..3))
  lab.run_to(60 * second)
  lab.network.set_plugged_in(1, false)
  lab.run_to(61_500 * millisecond)
  lab.network.allow_jump(2)
  expect lab.read(2)
    is Reading { time: 61_500_000_000, status: :holdover, lost_master: some(1), .. }
}

test "a jump goes on waiting if the restarted master goes silent too" {
  var lab = with_no_stand_in(0)
  lab.run_to(10 * second)
  lab.network.restart(1)
  lab.run_to(10_500 * millisecond)
  lab.network.set_plugged_in(1, false)
  lab.run_to(20 * second)
  lab.network.allow_jump(2)
  expect lab.read(2) fails NoReading.not_set
}

// The switch sends late copies, so syncs from before the restart still arrive after it.
test "no jump is spent on a time that has been heard to be over, whenever it was allowed" (
  seed: u32,
) {
  var rng = random.new(seed), lab = with_no_stand_in(seed, Switch { load: 60, repeats: 60 })
  (restart, heard) = (5 * second, 5_050 * millisecond)
  lab.run_to(4 * second)
  rate = Rate { samples: 1, ticks: rng.between(millisecond, second) }
  lab.network.set_plan(2, Plan { start: rng.below(7 * second), count: 100_000, rate })

  // The host's next reading, and its next asking, may each come well after it allows the jump.
  allowed_at = 4 * second + rng.below(300) * 10 * millisecond
  (read_from, ask_from) = (allowed_at + rng.below(second), allowed_at + rng.below(second))
  var has_read = false, has_triggered = false
  while lab.network.now < 15 * second {
    now = lab.network.now
    if now == restart { lab.network.restart(1) }
    if now == allowed_at { lab.network.allow_jump(2) }
    if now >= ask_from and not has_triggered and lab.network.next_trigger(2) is :trigger(trigger) {
      expect now < heard or trigger.due == trigger.counter - restart
      has_triggered = true
    }

    lab.network.run(10 * millisecond)
    if now < read_from or has_read { continue }
    time = lab.read(2).time catch NoReading.not_set { continue }
    expect lab.network.now < heard or time == lab.network.now - restart
    has_read = true
  }

  expect has_read and has_triggered
}

test "a jump goes to the present master's time, even for samples that were taken under the last" {
  var lab = Lab.buffering([1], [Buffer { id: 2, lag: 10 * second }])
  lab.switch_on(instrument(2, may_lead: false))
  lab.run_to(20 * second)
  old_term = lab.read(1).term
  lab.network.restart(1)
  lab.run_to(31 * second)
  lab.network.allow_jump(2)
  lab.run_to(40 * second)
  for taken in 21_010 * millisecond..=30 * second by step {
    reading = lab.buffers[0].reading(taken)
    expect reading.time == taken - 20 * second
    if taken <= 22 * second {
      expect reading.term == old_term and reading.uncertainty >= 20 * second
    }

    if taken >= 23 * second { expect reading.status == :locked }
  }
}

// Checks recorder 1's triggers so far, and returns the last one that has fired.
fn expect_no_jump(edit lab: Lab) -> Firing {
  firings = lab.network.take_firings(1)
  for i, firing in firings {
    expect firing.trigger.number == i and firing.trigger.missed == 0
    if i == 0 { continue }
    expect (firing.trigger.counter - firings[i - 1].trigger.counter - millisecond).abs() <= 1_003
  }

  last = firings.last() else panic("no triggers")
  expect last.trigger.status == :settling and lateness(last).abs() <= last.trigger.uncertainty
  last
}

// Returns the last of recorder 1's triggers that have been given, and the next one.
fn last_and_next(edit lab: Lab) -> (Firing, Firing) {
  given = (lab.network.tally(1) else panic("no tally")).given
  lab.run_to(51 * second)
  firings = lab.network.take_firings(1)
  at = firings.find_where(firing => firing.trigger.number >= given) else panic("no trigger")
  (firings[at - 1], firings[at])
}

test "triggers that are behind close the gap slowly, and a jump misses what it passes over" {
  var lab = plugged_in_late(0)
  expect 4_990 * millisecond <= lateness(expect_no_jump(edit lab)) <= 5 * second
  lab.network.allow_jump(1)
  (before, after) = last_and_next(edit lab)
  expect is_on_time(after) and 4_990 <= after.trigger.missed <= 5_000
  expect after.trigger.number == before.trigger.number + 1 + after.trigger.missed
}

test "triggers that are ahead close the gap slowly, and after a jump wait for the next number" {
  var lab = plugged_in_late(10 * second)
  expect 4_990 * millisecond <= -lateness(expect_no_jump(edit lab)) <= 5 * second
  lab.network.allow_jump(1)
  expect lab.network.next_trigger(1) == :wait
  (before, after) = last_and_next(edit lab)
  expect is_on_time(after) and after.trigger.missed == 0
  expect after.trigger.number == before.trigger.number + 1
}
