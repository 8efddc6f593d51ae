// Recorders that sample together. Recorder 1 has the best rank, then 2, then 3. Its counter starts
// at 0 and has no drift, so the shared time is true time.

import ./clocksync {
  ClockId, NextTrigger, NoReading, Plan, Rank, Rate, Reading, Settings, Tally, Trigger,
}
import ./core/units { millisecond, second }
import ./simulation { Firing, Instrument, Network, Switch }

const audio = Rate { samples: 51_200, ticks: second }
const ten_seconds = Plan { start: 10 * second, count: 512_000, rate: audio }

fn instrument(id: ClockId) -> Instrument { Instrument { rank: Rank { id } } }

// Recorder 2's counter starts at 7 s. Its oscillator is this fast, and 3's is as slow.
fn three_recorders(drift_ppb: Int = 0) -> Network {
  var network = Network(Switch { load: 60 })
  network.add_recorder(network.root(), instrument(1))
  network.add_recorder(network.root(), Instrument {
    ..instrument(2),
    counter: 7 * second,
    drift_ppb,
  })

  network.add_recorder(network.root(), Instrument { ..instrument(3), drift_ppb: -drift_ppb })
  network
}

fn all_given_a_plan(drift_ppb: Int = 0) -> Network {
  var network = three_recorders(drift_ppb)
  network.run(5 * second)
  for id in [u64(1), 2, 3] { network.set_plan(id, ten_seconds) }
  network
}

// Asks until the answer isn't a trigger.
fn ask(edit network: Network, id: ClockId) -> List<Trigger> {
  var triggers = List<Trigger>()
  while network.next_trigger(id) is :trigger(trigger) { triggers.push(trigger) }
  triggers
}

fn lateness(firing: Firing) -> Int { firing.at - firing.trigger.due }

fn is_on_time(firing: Firing) -> Bool { lateness(firing).abs() <= 1 }

// Whether these are all of the samples from `first` to the end of the ten seconds.
fn are_the_rest(firings: [Firing], first: Int) -> Bool {
  for i, firing in firings {
    Trigger { number, due, missed, .. } = firing.trigger
    if number != first + i or due != 10 * second + number * second / 51_200 { return false }
    if missed != if i == 0 { first } else { 0 } { return false }
  }

  first + firings.size == 512_000
}

// Every host asks every 10 ms, until this true time.
fn run_to(edit network: Network, end: Int) {
  while network.now < end {
    network.run(10 * millisecond)
    for id in [u64(1), 2, 3] { _ = ask(edit network, id) }
  }
}

test "three recorders take every sample together" {
  var network = all_given_a_plan()
  run_to(edit network, 20 * second)
  term = network.read(1).term
  for id in [u64(1), 2, 3] {
    firings = network.take_firings(id)
    expect are_the_rest(firings, 0) and firings.all(is_on_time)
    expect firings[..5].map(firing => firing.trigger.due)
      == [10_000_000_000, 10_000_019_531, 10_000_039_062, 10_000_058_593, 10_000_078_125]
    expect firings[511_999].trigger.due == 19_999_980_468

    ahead = if id == 2 { 7 * second } else { 0 }
    expect firings.all(firing => (firing.trigger.counter - firing.trigger.due - ahead).abs() <= 1)
    expect firings.all(firing => firing.trigger.status == if id == 1 { :leading } else { :locked })
    expect firings.all(firing => firing.trigger.term == term)

    worst_uncertainty = firings.map(firing => firing.trigger.uncertainty).max() else never
    expect network.next_trigger(id) == :finished
    expect network.tally(id)
      == Tally { given: 512_000, missed: 0, worst_uncertainty, has_one_term: true, term }
  }
}

test "they do when their oscillators drift too, and no reading is changed by it" {
  var network = all_given_a_plan(40_000), planless = three_recorders(40_000)
  planless.run(5 * second)
  while network.now < 20 * second {
    run_to(edit network, network.now + 10 * millisecond)
    planless.run(10 * millisecond)
    for id in [u64(1), 2, 3] { expect network.read(id) == planless.read(id) }
  }

  for id in [u64(1), 2, 3] {
    firings = network.take_firings(id)
    expect are_the_rest(firings, 0)
    expect firings.all(firing => lateness(firing).abs() <= min(100, firing.trigger.uncertainty))
    span = firings[511_999].trigger.counter - firings[0].trigger.counter
    if id == 2 { expect (span - 10_000_380_467).abs() <= 200 }
  }
}

fn first_asking_at(time: Int, delay: Int? = none) -> Network {
  var network = three_recorders()
  if delay is some(ticks) { network.set_delay(2, ticks) }
  network.set_plan(2, ten_seconds)
  network.run(time)
  network
}

test "a host that asks early is not set, and is then told to wait" {
  var network = first_asking_at(0)
  expect network.next_trigger(2) == :not_set
  network.run(9 * second)
  expect network.next_trigger(2) == :wait
}

test "a host gets an interval's triggers at a time" {
  var network = first_asking_at(9_900_010_000)
  expect ask(edit network, 2).map(trigger => trigger.number) == List.filled_by(1_281, n => n)
  expect network.next_trigger(2) == :wait
}

test "a host that asks late uses the others' numbers" {
  var network = first_asking_at(12_000_010_000)
  expect network.next_trigger(2) is :trigger(Trigger { number: 102_401, missed: 102_401, .. })
}

test "a host that asks after the end has missed them all" {
  var network = first_asking_at(25 * second)
  expect network.next_trigger(2) == :finished
  expect network.tally(2) is some(Tally { given: 0, missed: 512_000, worst_uncertainty: 0, .. })
}

test "triggers carry on through a failover and a handover, and a restarted recorder joins in" {
  var network = all_given_a_plan()
  run_to(edit network, 13 * second)
  network.set_plugged_in(1, false)
  run_to(edit network, 14_090 * millisecond)
  while network.now < 15 * second {
    network.run(10 * millisecond)
    _ = ask(edit network, 1)
    for id in [u64(2), 3] {
      triggers = ask(edit network, id)
      expect triggers.size == 512 and triggers.all(trigger => trigger.lost_master == 1)
    }
  }

  network.set_plugged_in(1, true)
  network.restart(1)
  network.set_plan(1, ten_seconds)
  _ = network.take_firings(1)
  expect network.next_trigger(1) == :not_set
  run_to(edit network, 20 * second)
  for id in [u64(1), 2, 3] {
    firings = network.take_firings(id)
    missed = if id == 1 { firings[0].trigger.number } else { 0 }
    expect are_the_rest(firings, missed) and firings.all(is_on_time)
    tally = network.tally(id) else panic("no tally")
    expect (tally.given, tally.missed, tally.has_one_term) == (512_000 - missed, missed, id == 1)
    if id == 1 { expect 5 * 51_200 < missed < 8 * 51_200 }
  }
}

test "the tallies show that a recorder was cut off" {
  is_plugged_in = each(true, false)
  var network = Network(Switch { load: 60 })
  network.add_recorder(network.root(), Instrument { ..instrument(1), counter: 7 * second })
  for id in [u64(2), 3] { network.add_recorder(network.root(), instrument(id)) }
  network.set_plugged_in(1, is_plugged_in)
  network.run(60 * second)
  for id in [u64(1), 2, 3] {
    network.set_plan(id, Plan { start: 70 * second, count: 1_000, rate: audio })
    expect network.tally(id) is some(Tally { term: none, .. })
  }

  run_to(edit network, 72 * second)
  for id in [u64(1), 2, 3] {
    master: ClockId = if id == 1 or is_plugged_in { 1 } else { 2 }
    tally = network.tally(id) else panic("no tally")
    expect tally is Tally { given: 1_000, missed: 0, has_one_term: true, .. }
    expect tally.term?.master == master and tally.term == network.read(master).term
  }
}

test "a plan of years is joined at once, and bad ones are refused" {
  var network = Network(Switch { load: 60 })
  now = 1_000_000_000_000_010_000
  network.add_recorder(network.root(), Instrument { ..instrument(1), counter: now - 5 * second })
  network.run(5 * second)
  years = Plan { start: 0, count: 100_000_000_000_000, rate: audio }
  network.set_plan(1, years)
  expect network.set_plan(1, Plan { ..years, count: 0 }) fails :no_samples
  expect network.set_plan(1, Plan { ..years, rate: Rate { samples: 2, ticks: 3 } }) fails :too_fast
  expect network.set_plan(1, Plan { ..years, start: (1 << 62) - 1, count: 2 }) fails :out_of_range

  :trigger(trigger) = network.next_trigger(1) else panic("no trigger")
  expect trigger.number == 51_200_000_000_001 and trigger.missed == trigger.number
  expect trigger.due == 1_000_000_000_000_019_531 and trigger.counter == trigger.due
  expect trigger.status == :leading
  network.cancel_plan(1)
  expect network.next_trigger(1) == :no_plan
}

const kilohertz = Rate { samples: 1, ticks: millisecond }

// Recorder 1 is switched on at 5 s, with a plan, and leads alone until it's plugged in at 35 s.
fn plugged_in_late(counter: Int, until: Int = 45 * second) -> Network {
  var network = Network(Switch { load: 60 })
  for id in [u64(2), 3] { network.add_recorder(network.root(), instrument(id)) }
  network.run(5 * second)
  network.add_recorder(network.root(), Instrument { ..instrument(1), counter })
  network.set_plan(1, Plan { start: 20 * second, count: 100_000, rate: kilohertz })
  while network.now < until {
    network.set_plugged_in(1, network.now >= 35 * second)
    run_to(edit network, network.now + 10 * millisecond)
    _ = network.read(1) catch NoReading.not_set { continue }
  }

  network
}

// Checks recorder 1's triggers so far, and returns the last one that has fired.
fn expect_no_jump(edit network: Network) -> Firing {
  firings = network.take_firings(1)
  for i, firing in firings {
    expect firing.trigger.number == i and firing.trigger.missed == 0
    if i == 0 { continue }
    expect (firing.trigger.counter - firings[i - 1].trigger.counter - millisecond).abs() <= 1_003
  }

  last = firings.last() else panic("no triggers")
  expect last.trigger.status == :settling and lateness(last).abs() <= last.trigger.uncertainty
  last
}

// Returns the last of recorder 1's triggers that have been given, and the next one.
fn last_and_next(edit network: Network) -> (Firing, Firing) {
  given = (network.tally(1) else panic("no tally")).given
  run_to(edit network, 51 * second)
  firings = network.take_firings(1)
  at = firings.find_where(firing => firing.trigger.number >= given) else panic("no trigger")
  (firings[at - 1], firings[at])
}

test "triggers that are behind close the gap slowly, and a jump misses what it passes over" {
  var network = plugged_in_late(0)
  expect 4_990 * millisecond <= lateness(expect_no_jump(edit network)) <= 5 * second
  network.allow_jump(1)
  (before, after) = last_and_next(edit network)
  expect is_on_time(after) and 4_990 <= after.trigger.missed <= 5_000
  expect after.trigger.number == before.trigger.number + 1 + after.trigger.missed
}

test "triggers that are ahead do too, and after a jump they wait for the next number" {
  var network = plugged_in_late(10 * second)
  expect 4_990 * millisecond <= -lateness(expect_no_jump(edit network)) <= 5 * second
  network.allow_jump(1)
  expect network.next_trigger(1) == :wait
  (before, after) = last_and_next(edit network)
  expect is_on_time(after) and after.trigger.missed == 0
  expect after.trigger.number == before.trigger.number + 1
}

// Gives recorder 1 ten samples from `start`, which it has to take on time.
fn expect_fresh_start(edit network: Network, start: Int) {
  network.set_plan(1, Plan { start, count: 10, rate: kilohertz })
  run_to(edit network, start + second)
  firings = network.take_firings(1)
  for number, firing in firings.last_items(10) {
    expect firing.trigger.number == number and is_on_time(firing)
    expect firing.trigger.status == :leading
  }

  expect network.tally(1)?.given == 10
  reading = network.read(1)
  expect reading.status == :settling and (network.now - reading.time).abs() > 4_900 * millisecond
}

test "a new plan goes by the master's time, though readings are still catching up" {
  var network = plugged_in_late(0)
  expect_fresh_start(edit network, 50 * second)
}

test "nor does it start on a lone master's own time, while that one takes up the others'" {
  var network = plugged_in_late(10 * second, until: 35_200 * millisecond)
  expect network.elected(1) == 2
  expect_fresh_start(edit network, 40_400 * millisecond)
}

// From here on, recorders have filters that delay their signals.

fn with_delays(first: Int, next: Int, drift_ppb: Int = 0) -> Network {
  var network = three_recorders(drift_ppb)
  network.set_delay(1, first)
  network.set_delay(2, next)
  network
}

fn are_late_by(firings: [Firing], delay: Int) -> Bool {
  firings.all(firing => (lateness(firing) - delay).abs() <= 1)
}

// Recorder 1 leads, and the others are locked to it.
fn expect_times(edit network: Network, times: [Int; 3]) {
  leader = network.read(1)
  expect (leader.time, leader.status, leader.uncertainty) == (times[0], :leading, 0)
  for id in [u64(2), 3] {
    reading = network.read(id)
    expect (reading.time, reading.status) == (times[Int(id) - 1], :locked)
    expect reading.term == leader.term
  }
}

test "each recorder reads the time at which its sample was sensed" {
  var network = with_delays(250_000, 762_000)
  network.run(5 * second)
  expect_times(edit network, [4_999_750_000, 4_999_238_000, 5_000_000_000])
  expect network.estimate(2)?.offset == -7_000_000_000
}

test "recorders with different delays sense every sample together" {
  var network = with_delays(250_000, 762_000)
  network.run(5 * second)
  for id in [u64(1), 2, 3] { network.set_plan(id, ten_seconds) }
  run_to(edit network, 21 * second)
  for (id, delay) in [(u64(1), 250_000), (2, 762_000), (3, 0)] {
    firings = network.take_firings(id)
    expect are_the_rest(firings, 0) and are_late_by(firings, delay)
    if id == 2 { expect firings[0].trigger.counter == 17_000_762_000 }
    expect network.tally(id) is some(Tally { given: 512_000, missed: 0, has_one_term: true, .. })
  }
}

test "a host gets the triggers that fire within an interval, whatever is sensed by then" {
  var network = first_asking_at(9_900_010_000, delay: 762_000)
  expect ask(edit network, 2).map(trigger => trigger.number) == List.filled_by(1_242, n => n)
  expect network.next_trigger(2) == :wait
}

test "a late host gets a sample that has been sensed, but has yet to be taken" {
  var network = first_asking_at(12_000_010_000, delay: 762_000)
  :trigger(trigger) = network.next_trigger(2) else panic("no trigger")
  expect (trigger.number, trigger.missed) == (102_362, 102_362)
  expect (trigger.due, trigger.counter) == (11_999_257_812, 19_000_019_812)
}

test "a delay is by the recorder's own oscillator" {
  var network = with_delays(0, 100_000_000, drift_ppb: 40_000)
  network.run(10 * second)
  reading = network.read(2)
  expect (reading.time - 9_900_004_000).abs() <= 100 and reading.status == :locked
}

test "a delay can be changed, and a restart forgets it" {
  var network = with_delays(0, 762_000)
  network.run(4 * second)
  network.set_delay(2, 381_000)
  network.run(second)
  expect network.read(2).time == 4_999_619_000
  network.set_plan(2, ten_seconds)
  run_to(edit network, 25 * second)
  firings = network.take_firings(2)
  expect are_the_rest(firings, 0) and are_late_by(firings, 381_000)

  network.restart(2)
  network.run(5 * second)
  expect network.read(2).time == 30 * second
}

test "a handover passes on the time, and neither master's delay" {
  var network = Network(Switch { load: 60 })
  for id in [u64(2), 3] { network.add_recorder(network.root(), instrument(id)) }
  network.set_delay(2, 762_000)
  network.run(5 * second)
  network.add_recorder(network.root(), instrument(1))
  network.set_delay(1, 250_000)
  network.run(10 * second)
  expect_times(edit network, [14_999_750_000, 14_999_238_000, 15_000_000_000])
}

test "a counter that's less than the delay is out of range, once there's a time to give" {
  var network = Network(Switch { load: 60 })
  network.add_recorder(network.root(), instrument(1))
  network.set_delay(1, 1 << 32)
  network.run(second)
  expect network.read(1) fails NoReading.not_set
  network.run(2 * second)
  expect network.read(1) fails NoReading.out_of_range
  network.run(2 * second)
  expect network.read(1) is Reading { time: 705_032_704, status: :leading, .. }
}

test "a change in the middle of a plan applies from the next trigger that's given" {
  (id, (delay, missed)) = (each(u64(1), 2), each((762_000, 0), (0, 12)))
  var network = with_delays(250_000, 250_000)
  network.set_plan(id, ten_seconds)
  run_to(edit network, 11 * second)
  given = (network.tally(id) else panic("no tally")).given
  network.set_delay(id, delay)
  run_to(edit network, 12 * second)

  firings = network.take_firings(id)
  expect are_late_by(firings[..given], 250_000) and are_late_by(firings[given..], delay)
  expect firings[given].trigger.number == given + missed and network.tally(id)?.missed == missed
}

test "one recorder's delay changes nothing that the others give, through a failover and back" {
  delayed = each(u64(1), 2, 3)
  var network = all_given_a_plan(40_000), plain = all_given_a_plan(40_000)
  for step in 0..100 {
    network.set_delay(delayed, [762_000, 1 << 32, 0][step % 3])
    network.set_plugged_in(1, step is not 55..=75)
    plain.set_plugged_in(1, step is not 55..=75)
    network.run(100 * millisecond)
    plain.run(100 * millisecond)
    for id in [u64(1), 2, 3] {
      expect network.estimate(id) == plain.estimate(id) and network.elected(id) == plain.elected(id)
      given = (network.read(id), ask(edit network, id))
      if id != delayed { expect given == (plain.read(id), ask(edit plain, id)) }
    }
  }
}

test "a recorder never has a time if its master's syncs are further apart than its timeout" {
  var network = Network(Switch { load: 60 })
  slow = Settings { interval: 2 * second, timeout: 8 * second }
  network.add_recorder(network.root(), Instrument { ..instrument(1), settings: slow })
  follower = Instrument { ..instrument(2), settings: Settings { may_lead: false } }
  network.add_recorder(network.root(), follower)
  network.set_plan(2, Plan { start: 0, count: 1_000, rate: Rate { samples: 1, ticks: second } })
  while network.now < 60 * second {
    network.run(10 * millisecond)
    expect network.read(2) fails NoReading.not_set
    expect network.next_trigger(2) == :not_set
  }

  expect network.read(1).status == :leading
}
