// Recorders that follow a plan, and sample together.

import ../clocksync {
  ClockId, NoReading, Plan, Rank, Rate, Reading, Recorder, Settings, Tally, Trigger,
}
import ../core/units { max_time, millisecond, second }
import ../simulation { Instrument }
import ./lab { Lab, instrument, three_recorders }
import ./pair { Pair, first_term, master_at, plan_from, quick }
import ./recording {
  all_given_a_plan, are_the_rest, audio, first_asking_at, is_on_time, kilohertz, lateness,
  plugged_in_late, ten_seconds,
}

test "three recorders take every sample together" {
  var lab = all_given_a_plan()
  lab.run_to(20 * second)
  term = lab.read(1).term
  for id in [u64(1), 2, 3] {
    firings = lab.network.take_firings(id)
    expect are_the_rest(firings, 0) and firings.all(is_on_time)
    expect firings[..5].map(firing => firing.trigger.due)
      == [10_000_000_000, 10_000_019_531, 10_000_039_062, 10_000_058_593, 10_000_078_125]
    expect firings[511_999].trigger.due == 19_999_980_468

    ahead = if id == 2 { 7 * second } else { 0 }
    expect firings.all(firing => (firing.trigger.counter - firing.trigger.due - ahead).abs() <= 1)
    expect firings.all(firing => firing.trigger.status == if id == 1 { :leading } else { :locked })
    expect firings.all(firing => firing.trigger.term == term)

    worst_uncertainty = firings.map(firing => firing.trigger.uncertainty).max() else never
    expect lab.network.next_trigger(id) == :finished
    expect lab.network.tally(id)
      == Tally { given: 512_000, missed: 0, worst_uncertainty, has_one_term: true, term }
  }
}

test "recorders whose oscillators drift take every sample together, and no reading changes" {
  var lab = all_given_a_plan(40_000), planless = three_recorders(40_000)
  planless.network.run(5 * second)
  while lab.network.now < 20 * second {
    lab.run_step()
    planless.network.run(10 * millisecond)
    for id in [u64(1), 2, 3] { expect lab.read(id) == planless.read(id) }
  }

  for id in [u64(1), 2, 3] {
    firings = lab.network.take_firings(id)
    expect are_the_rest(firings, 0)
    expect firings.all(firing => lateness(firing).abs() <= min(100, firing.trigger.uncertainty))
    span = firings[511_999].trigger.counter - firings[0].trigger.counter
    if id == 2 { expect (span - 10_000_380_467).abs() <= 200 }
  }
}

test "a host that asks early is not set, and is then told to wait" {
  var lab = first_asking_at(0)
  expect lab.network.next_trigger(2) == :not_set
  lab.network.run(9 * second)
  expect lab.network.next_trigger(2) == :wait
}

test "a host gets an interval's triggers at a time" {
  var lab = first_asking_at(9_900_010_000)
  expect lab.ask(2).map(trigger => trigger.number) == List.filled_by(1_281, n => n)
  expect lab.network.next_trigger(2) == :wait
}

test "a host that asks late uses the others' numbers" {
  var lab = first_asking_at(12_000_010_000)
  expect lab.network.next_trigger(2) is :trigger(Trigger { number: 102_401, missed: 102_401, .. })
}

test "a host that asks after the end has missed them all" {
  var lab = first_asking_at(25 * second)
  expect lab.network.next_trigger(2) == :finished
  expect lab.network.tally(2) is some(Tally { given: 0, missed: 512_000, worst_uncertainty: 0, .. })
}

test "triggers carry on through a failover and a handover, and a restarted recorder joins in" {
  var lab = all_given_a_plan()
  lab.run_to(13 * second)
  lab.network.set_plugged_in(1, false)
  lab.run_to(14_090 * millisecond)
  while lab.network.now < 15 * second {
    lab.network.run(10 * millisecond)
    _ = lab.ask(1)
    for id in [u64(2), 3] {
      triggers = lab.ask(id)
      expect triggers.size == 512 and triggers.all(trigger => trigger.lost_master == 1)
    }
  }

  lab.network.set_plugged_in(1, true)
  lab.network.restart(1)
  lab.network.set_plan(1, ten_seconds)
  _ = lab.network.take_firings(1)
  expect lab.network.next_trigger(1) == :not_set
  lab.run_to(20 * second)
  for id in [u64(1), 2, 3] {
    firings = lab.network.take_firings(id)
    missed = if id == 1 { firings[0].trigger.number } else { 0 }
    expect are_the_rest(firings, missed) and firings.all(is_on_time)
    tally = lab.network.tally(id) else panic("no tally")
    expect (tally.given, tally.missed, tally.has_one_term) == (512_000 - missed, missed, id == 1)
    if id == 1 { expect 5 * 51_200 < missed < 8 * 51_200 }
  }
}

test "a plan of years is joined at once, and bad ones are refused" {
  var lab = Lab([], routine: :ask_for_triggers)
  now = 1_000_000_000_000_010_000
  lab.switch_on(instrument(1, counter: now - 5 * second))
  lab.network.run(5 * second)
  years = Plan { start: 0, count: 100_000_000_000_000, rate: audio }
  lab.network.set_plan(1, years)
  expect lab.network.set_plan(1, Plan { ..years, count: 0 }) fails :no_samples
  expect lab.network.set_plan(1, Plan {
    ..years,
    rate: Rate { samples: 2, ticks: 3 },
  }) fails :too_fast

  expect lab.network.set_plan(1, Plan {
    ..years,
    start: (1 << 62) - 1,
    count: 2,
  }) fails :out_of_range

  :trigger(trigger) = lab.network.next_trigger(1) else panic("no trigger")
  expect trigger.number == 51_200_000_000_001 and trigger.missed == trigger.number
  expect trigger.due == 1_000_000_000_000_019_531 and trigger.counter == trigger.due
  expect trigger.status == :leading
  lab.network.cancel_plan(1)
  expect lab.network.next_trigger(1) == :no_plan
}

// Gives recorder 1 ten samples from `start`, which it has to take on time.
fn expect_fresh_start(edit lab: Lab, start: Int) {
  lab.network.set_plan(1, Plan { start, count: 10, rate: kilohertz })
  lab.run_to(start + second)
  firings = lab.network.take_firings(1)
  for number, firing in firings.last_items(10) {
    expect firing.trigger.number == number and is_on_time(firing)
    expect firing.trigger.status == :leading
  }

  expect lab.network.tally(1)?.given == 10
  reading = lab.read(1)
  expect reading.status == :settling
    and (lab.network.now - reading.time).abs() > 4_900 * millisecond
}

test "a new plan goes by the master's time, though readings are still catching up" {
  var lab = plugged_in_late(0)
  expect_fresh_start(edit lab, 50 * second)
}

test "a plan doesn't start on a lone master's own time, while that one takes up the others'" {
  var lab = plugged_in_late(10 * second, until: 35_200 * millisecond)
  expect lab.network.elected(1) == 2
  expect_fresh_start(edit lab, 40_400 * millisecond)
}

test "a recorder never has a time if its master's syncs are further apart than its timeout" {
  var lab = Lab([], routine: :ask_for_triggers)
  slow = Settings { interval: 2 * second, timeout: 8 * second }
  lab.switch_on(Instrument { ..instrument(1), settings: slow })
  lab.switch_on(instrument(2, may_lead: false))
  lab.network.set_plan(2, Plan { start: 0, count: 1_000, rate: Rate { samples: 1, ticks: second } })
  while lab.network.now < 60 * second {
    lab.network.run(10 * millisecond)
    expect lab.read(2) fails NoReading.not_set
    expect lab.network.next_trigger(2) == :not_set
  }

  expect lab.read(1).status == :leading
}

test "a plan is not set, waits, gives its triggers and is finished" {
  var pair = Pair(5_000_000)
  expect pair.ask() == :no_plan
  pair.follower.set_plan(plan_from(7_060_000, 2))
  pair.exchange(3)
  expect pair.ask() == :not_set
  pair.exchange()
  expect pair.ask() == :wait

  pair.exchange(2)
  trigger = pair.trigger()
  expect (trigger.number, trigger.missed) == (1, 1)
  expect (trigger.due, trigger.counter) == (7_061_000, 2_061_000)
  Reading { uncertainty, term, .. } = pair.follower.read(trigger.counter)
  expect (trigger.uncertainty, trigger.term, trigger.status) == (uncertainty, term, :locked)

  pair.follower.allow_jump()
  pair.change_master(0)
  for _ in 0..5 {
    pair.exchange()
    expect pair.ask() == :finished
  }
}

test "a plan that's refused leaves the old one where it was, and a new one starts afresh" {
  var pair = Pair(0)
  pair.exchange(4)
  pair.follower.set_plan(plan_from(pair.now + 1_000))
  expect pair.trigger().number == 0
  expect pair.follower.set_plan(plan_from(0, 0)) fails :no_samples
  expect pair.trigger().number == 1
  pair.follower.set_plan(plan_from(pair.now + 600))
  expect pair.trigger().counter == pair.now + 600
  pair.follower.cancel_plan()
  expect pair.ask() == :no_plan
}

test "a master isn't lost for not having answered by the time of a trigger" {
  var pair = Pair(0)
  pair.follower = Recorder(Rank { id: 2 }, 0, pair.now, Settings { ..quick, timeout: 15_000 })
  pair.exchange(4)
  pair.follower.set_plan(plan_from(pair.now + 18_000))
  pair.now += 9_000
  early = pair.trigger()
  expect early.status == :locked and early.lost_master is none
  pair.now += 6_000
  late = pair.trigger()
  expect late.status == :holdover and late.lost_master == 1
}

test "a plan doesn't start on a time that a new master has shown to be wrong" {
  var pair = Pair(0)
  pair.exchange(4)
  _ = pair.follower.read(pair.now)
  pair.change_master(each(-101_000, 101_000))
  pair.follower.set_plan(plan_from(0))
  for _ in 0..3 {
    pair.exchange()
    expect pair.ask() == :not_set
  }

  pair.exchange()
  trigger = pair.trigger()
  expect trigger.due - trigger.counter == pair.ahead and trigger.status == :locked
}

test "the tally counts a plan's triggers, until it's replaced or canceled" {
  nothing = Tally { given: 0, missed: 0, worst_uncertainty: 0, has_one_term: true }
  var pair = Pair(0)
  expect pair.follower.tally() is none
  pair.exchange(4)
  pair.follower.set_plan(plan_from(pair.now - 2_000, 40))
  expect pair.follower.tally() == nothing

  // The uncertainty grows with the time since an exchange.
  triggers = List.filled_by(10, _ => pair.trigger())
  pair.exchange(2)
  expect pair.trigger().uncertainty < triggers[9].uncertainty
  worst_uncertainty = triggers[9].uncertainty
  tally = Tally { ..nothing, given: 11, missed: 13, worst_uncertainty, term: first_term }
  expect pair.follower.tally() == tally

  pair.exchange(2)
  expect pair.ask() == :finished
  expect pair.follower.set_plan(plan_from(0, 0)) fails :no_samples
  expect pair.follower.tally() == Tally { ..tally, missed: 29 }
  pair.follower.set_plan(plan_from(0))
  expect pair.follower.tally() == nothing
  pair.follower.cancel_plan()
  expect pair.follower.tally() is none
}

test "a tally doesn't have one term again once a second has gone on for a while" {
  var pair = Pair(0)
  pair.exchange(4)
  pair.follower.set_plan(plan_from(0))
  _ = pair.trigger()
  pair.change_master(0)
  for _ in 0..5 {
    pair.exchange()
    _ = pair.trigger()
    expect pair.follower.tally() is some(Tally { has_one_term: false, term: none, .. })
  }
}

test "triggers whose term isn't known don't count in a tally as having one" {
  now = 2_000_000
  var beaten = master_at(now, id: 2), better = master_at(now)
  _ = beaten.receive(better.poll(now) else panic("no sync"), now)
  beaten.set_plan(plan_from(now))
  for given in 1..=2 {
    expect beaten.next_trigger(now) is :trigger(trigger) and trigger.term is none
    expect beaten.tally()
      == Tally { given, missed: 1, worst_uncertainty: max_time, has_one_term: false }
  }
}

test "the tallies show that a recorder was cut off" {
  is_plugged_in = each(true, false)
  var lab = Lab([], routine: :ask_for_triggers)
  lab.switch_on(instrument(1, counter: 7 * second))
  for id in [u64(2), 3] { lab.switch_on(instrument(id)) }
  lab.network.set_plugged_in(1, is_plugged_in)
  lab.network.run(60 * second)
  for id in [u64(1), 2, 3] {
    lab.network.set_plan(id, Plan { start: 70 * second, count: 1_000, rate: audio })
    expect lab.network.tally(id) is some(Tally { term: none, .. })
  }

  lab.run_to(72 * second)
  for id in [u64(1), 2, 3] {
    master: ClockId = if id == 1 or is_plugged_in { 1 } else { 2 }
    tally = lab.network.tally(id) else panic("no tally")
    expect tally is Tally { given: 1_000, missed: 0, has_one_term: true, .. }
    expect tally.term?.master == master and tally.term == lab.read(master).term
  }
}
