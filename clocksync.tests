import random
import ./packet { Message, Requester }
import ./tests/pair { Pair, first_term, master_at, plan_from, quick, run_exchange }

test "with equal paths and no drift, the offset is exact" (ahead: u32, cable: u8, holds: [u8; 6]) {
  var pair = Pair(Int(ahead) - 1_000_000)
  for i, held in holds {
    expect (pair.follower.estimate(pair.now) is none) == (i < 4)
    pair.exchange(cable: cable, held: Int(held) * 30)
  }

  expect pair.follower.estimate(pair.now)
    == Estimate { offset: pair.ahead, drift_ppb: 0, round_trip: 2 * Int(cable) }
}

test "with equal paths that measure a tick apart, the offset is right to one tick, and stays so" {
  var pair = Pair(5_000_000)
  for _ in 0..4 { pair.exchange(skew: each(0, 1)) }
  for waited in [200, 10_000, 80_000, 8_000_000] {
    now = pair.now + waited
    estimate = pair.follower.estimate(now) else panic("no estimate")
    expect (estimate.offset - pair.ahead).abs() <= 1
    expect (pair.follower.read(now).time - now - pair.ahead).abs() <= 1
  }
}

test "a master sends one sync in each interval, and no burst after a stall" {
  var master = Recorder(Rank { id: 1 }, 0, 0, quick)
  polls = [50_000, 59_999, 63_000, 69_999, 70_000, 500_000, 500_001, 509_999, 510_000]
  var syncs = List<Int>()
  for now in polls {
    if master.poll(now) is not none { syncs.push(now) }
  }

  expect syncs == [50_000, 63_000, 70_000, 500_000, 510_000]
}

test "only the latest sync gets a follow-up, and only one" {
  var master = Recorder(Rank { id: 1 }, 0, 0, quick)
  first = master.poll(210_000) else panic("no sync")
  second = master.poll(220_000) else panic("no sync")
  expect master.sent(first, 220_001) is none
  expect master.sent(second, 220_002) == Packet { ..second, message: :follow_up(220_002) }
  expect master.sent(second, 220_003) is none
}

test "a master doesn't answer a request from another term" {
  var master = Recorder(Rank { id: 1 }, 7, 0, quick)
  sync = master.poll(200_000) else panic("no sync")
  requester = Requester { id: 2, boot: 0, attempt: 1 }
  request = Packet { ..sync, message: :request(requester, 30) }
  expect master.receive(request, 200_500)
    == Packet { ..sync, message: :reply(requester, 200_500, 30) }

  term = sync.round.term
  stale = each(Term { ..term, boot: 6 }, Term { ..term, number: 0 }, Term { ..term, master: 3 })
  expect master.receive(Packet { ..request, round: Round { term: stale, sequence: 1 } }, 200_600)
    is none
}

test "a follower is silent, and takes no notice of a worse clock or of its own echo" {
  var pair = Pair(0), worse = Recorder(Rank { id: 3 }, 0, 0, quick)
  echo = pair.follower.poll(pair.now) else panic("no sync")
  expect pair.follower.receive(echo, pair.now) is none and pair.follower.elected() == 2
  pair.exchange()
  expect pair.follower.receive(worse.poll(0) else panic("no sync"), pair.now + 900) is none
  expect pair.follower.poll(pair.now + 20_000) is none and pair.follower.elected() == 1
}

test "a follower that takes over carries on its master's time" {
  var pair = Pair(5_000_000)
  pair.exchange(4)
  now = pair.now + 90_000
  sync = pair.follower.poll(now) else panic("no sync")
  expect pair.follower.sent(sync, now)?.message == Message.follow_up(now + 5_000_000)
}

test "a follower locks on the fourth exchange, and reads its master's time" {
  var pair = Pair(5_000_000)
  pair.exchange(3)
  expect pair.follower.read(pair.now) fails :not_set
  pair.exchange()

  // The cable's 50 ticks could all be in one direction, and the drift isn't known well yet.
  expect pair.follower.read(pair.now + 200) == Reading {
    time: pair.now + 5_000_200,
    uncertainty: 52,
    term: first_term,
    status: :locked,
    lost_master: none,
  }

  expect pair.follower.read(pair.now + 199) fails :counter_went_back
  expect pair.follower.read(max_time) fails :out_of_range
}

test "a master gives its time to nobody until it has gone unbeaten for two timeouts" {
  var master = Recorder(Rank { id: 1 }, 0, 0, quick)
  sync = master.poll(160_000) else panic("no sync")
  request = Packet { ..sync, message: :request(Requester { id: 2, boot: 0, attempt: 1 }, 0) }
  expect master.sent(sync, 160_000) is none and master.receive(request, 160_000) is none
  expect master.read(160_000) fails :not_set
  _ = master.poll(160_001)
  expect master.read(160_001) == Reading {
    time: 160_001,
    uncertainty: 0,
    term: first_term,
    status: :leading,
    lost_master: none,
  }
}

test "a reading isn't locked beyond the tolerance" {
  tolerance = each(51, 52)
  var pair = Pair(0, Settings { ..quick, tolerance })
  pair.exchange(4)
  expect pair.follower.read(pair.now + 200).status
    == if tolerance == 52 { :locked } else { :settling }
}

test "a master says that it's deaf after two timeouts with nothing but its own echo" {
  var master = Recorder(Rank { id: 1 }, 0, 0, quick), other = Recorder(Rank { id: 2 }, 0, 0, quick)
  sync = other.poll(0) else panic("no sync")
  request = Packet { ..sync, message: :request(Requester { id: 3, boot: 0, attempt: 1 }, 0) }
  heard = each(sync, request)
  for i in 0..40 {
    if i == 20 { _ = master.receive(heard, i * 10_000) }
    echo = master.poll(i * 10_000) else panic("no sync")
    expect echo.is_deaf == (i % 20 >= 16)
    _ = master.receive(echo, i * 10_000)
  }
}

test "a leader that's beaten stops vouching for its time at once" {
  var pair = Pair(0)
  pair.follower = Recorder(Rank { id: 2 }, 0, pair.now - 170_000, quick)
  _ = pair.follower.poll(pair.now)
  expect pair.follower.read(pair.now).status == :leading
  _ = pair.follower.receive(pair.master.poll(pair.now) else panic("no sync"), pair.now)
  expect pair.follower.read(pair.now + 1) == Reading {
    time: pair.now + 1,
    uncertainty: max_time,
    term: none,
    status: :settling,
    lost_master: none,
  }
}

test "a leader that was beaten before it was ever read starts on its master's time" {
  var pair = Pair(5_000_000)
  pair.follower = Recorder(Rank { id: 2 }, 0, pair.now - 170_000, quick)
  _ = pair.follower.poll(pair.now)
  for _ in 0..4 {
    pair.exchange()
    _ = pair.follower.read(pair.now) catch :not_set { continue }
  }

  reading = pair.follower.read(pair.now)
  expect reading.time == pair.now + 5_000_000 and reading.status == :locked
}

test "there's no estimate of a new term until it has settled" {
  var pair = Pair(5_000_000)
  pair.exchange(4)
  pair.change_master(0)
  pair.exchange(3)
  expect pair.follower.estimate(pair.now) is none
  pair.exchange()
  expect pair.follower.estimate(pair.now)?.offset == 0
}

test "a clock that's beaten while its sync is leaving sends no follow-up" {
  var pair = Pair(0)
  pair.follower = Recorder(Rank { id: 2 }, 0, pair.now - 170_000, quick)
  sync = pair.follower.poll(pair.now) else panic("no sync")
  pair.exchange()
  expect pair.follower.sent(sync, pair.now + 200) is none
}

test "late copies from before a restart don't silence the one that the master needs to hear" {
  var pair = Pair(5_000_000)
  pair.exchange(4)
  last = pair.master.poll(pair.now + 10_000 + pair.ahead) else panic("no sync")
  _ = pair.follower.receive(last, pair.now + 10_000)

  var restarted = Recorder(Rank { id: 1 }, 1, 0, quick)
  _ = pair.follower.receive(restarted.poll(0) else panic("no sync"), pair.now + 11_000)
  stale = Packet { ..last, message: each(Message.sync(0), Message.follow_up(0)) }
  _ = pair.follower.receive(stale, pair.now + 12_000)
  _ = restarted.receive(pair.follower.poll(pair.now + 13_000) else panic("no sync"), 2_000)
  expect restarted.elected() == 2
}

test "a sequence number from the far future costs a follower only one timeout" {
  var pair = Pair(0)
  sync = pair.master.poll(pair.now) else panic("no sync")
  wild = Packet { ..sync, round: Round { ..sync.round, sequence: 1 << 60 } }
  _ = pair.follower.receive(wild, pair.now)
  for round in 1..=9 {
    pair.now += 10_000
    next = pair.master.poll(pair.now) else panic("no sync")
    expect (pair.follower.receive(next, pair.now) is none) == (round < 9)
  }
}

test "a stand-in whose clock is still catching up with the time that it gives out says so" {
  var pair = Pair(0)
  pair.exchange(4)
  _ = pair.follower.read(pair.now)
  pair.change_master(5_000_000)
  pair.exchange(4)
  pair.lose_master()

  // It has had 240,000 ticks to gain at 500 ppm.
  reading = pair.follower.read(pair.now)
  expect reading.term?.master == 2 and reading.status == :settling
  expect reading.uncertainty == 5_000_000 - 120
}

const epoch = 10_000_000_000

// Gives a follower an exchange in each default interval. Its counter reads `counters[i]` when the
// master's reads `i` intervals past `epoch`, and the packets take no time.
fn follower_after(counters: [Int], settings: Settings = Settings {}) -> Recorder {
  var master = master_at(epoch, settings: settings)
  var follower = Recorder(Rank { id: 2 }, 0, 0, settings)
  for i, counter in counters {
    run_exchange(edit master, edit follower, [epoch + i * settings.interval; 3], [counter; 4])
  }

  follower
}

test "a sample that waited in a buffer while the oscillator warmed has an honest uncertainty" {
  // The pace rises by 32 ppb in each interval, so by 992 over a history.
  interval = Settings {}.interval
  var follower = follower_after(List.filled_by(801, i => i * interval + 2 * i * i))
  seconds_late = each(0, 5, 10, 15, 30, 60)
  taken = 800 - 8 * seconds_late
  reading = follower.read(taken * interval + 2 * taken * taken)
  expect (reading.time - epoch - taken * interval).abs() <= reading.uncertainty
  if seconds_late <= 10 { expect reading.status == :locked }
}

// A counter whose gain in an interval changes by at most `wander` ticks over any 32 of them. It
// heads one way, by jumps or by degrees, and now and then turns around.
fn wandering_counters(edit rng: random.Rng, count: Size, wander: Int) -> List<Int> {
  var gains: List<Int> = [rng.between(-30_000, 30_000)], counters: List<Int> = [0]
  var step = rng.between(-wander, wander)
  for i in 1..count {
    if rng.below(100) == 0 { step = -step }
    recent = gains.last_items(31)
    (least, most) = (recent.min() else never, recent.max() else never)
    gains.push((gains[i - 1] + step).clamp(most - wander, least + wander))
    counters.push(counters[i - 1] + Settings {}.interval + gains[i])
  }

  counters
}

test "every sample is honest, however late it's read and however the drift wanders" (seed: u32) {
  var rng = random.new(seed)
  settings = Settings { wander: rng.below(10_000) }
  counters = wandering_counters(edit rng, rng.between(4, 400), settings.wander / 8)
  var follower = follower_after(counters, settings)
  for i, counter in counters[1..] {
    reading = follower.read(counter)
    expect (reading.time - epoch - (i + 1) * settings.interval).abs() <= reading.uncertainty
  }
}

test "a plan is not set, waits, gives its triggers and is finished" {
  var pair = Pair(5_000_000)
  expect pair.ask() == :no_plan
  pair.follower.set_plan(plan_from(7_060_000, 2))
  pair.exchange(3)
  expect pair.ask() == :not_set
  pair.exchange()
  expect pair.ask() == :wait

  pair.exchange(2)
  trigger = pair.trigger()
  expect (trigger.number, trigger.missed) == (1, 1)
  expect (trigger.due, trigger.counter) == (7_061_000, 2_061_000)
  Reading { uncertainty, term, .. } = pair.follower.read(trigger.counter)
  expect (trigger.uncertainty, trigger.term, trigger.status) == (uncertainty, term, :locked)

  pair.follower.allow_jump()
  pair.change_master(0)
  for _ in 0..5 {
    pair.exchange()
    expect pair.ask() == :finished
  }
}

test "a plan that's refused leaves the old one where it was, and a new one starts afresh" {
  var pair = Pair(0)
  pair.exchange(4)
  pair.follower.set_plan(plan_from(pair.now + 1_000))
  expect pair.trigger().number == 0
  expect pair.follower.set_plan(plan_from(0, 0)) fails :no_samples
  expect pair.trigger().number == 1
  pair.follower.set_plan(plan_from(pair.now + 600))
  expect pair.trigger().counter == pair.now + 600
  pair.follower.cancel_plan()
  expect pair.ask() == :no_plan
}

test "a master isn't lost for not having answered by the time of a trigger" {
  var pair = Pair(0)
  pair.follower = Recorder(Rank { id: 2 }, 0, pair.now, Settings { ..quick, timeout: 15_000 })
  pair.exchange(4)
  pair.follower.set_plan(plan_from(pair.now + 18_000))
  pair.now += 9_000
  early = pair.trigger()
  expect early.status == :locked and early.lost_master is none
  pair.now += 6_000
  late = pair.trigger()
  expect late.status == :holdover and late.lost_master == 1
}

test "but not on a time that the new master has shown to be wrong" {
  var pair = Pair(0)
  pair.exchange(4)
  _ = pair.follower.read(pair.now)
  pair.change_master(each(-101_000, 101_000))
  pair.follower.set_plan(plan_from(0))
  for _ in 0..3 {
    pair.exchange()
    expect pair.ask() == :not_set
  }

  pair.exchange()
  trigger = pair.trigger()
  expect trigger.due - trigger.counter == pair.ahead and trigger.status == :locked
}

test "the tally counts a plan's triggers, until it's replaced or canceled" {
  nothing = Tally { given: 0, missed: 0, worst_uncertainty: 0, has_one_term: true }
  var pair = Pair(0)
  expect pair.follower.tally() is none
  pair.exchange(4)
  pair.follower.set_plan(plan_from(pair.now - 2_000, 40))
  expect pair.follower.tally() == nothing

  // The uncertainty grows with the time since an exchange.
  triggers = List.filled_by(10, _ => pair.trigger())
  pair.exchange(2)
  expect pair.trigger().uncertainty < triggers[9].uncertainty
  worst_uncertainty = triggers[9].uncertainty
  tally = Tally { ..nothing, given: 11, missed: 13, worst_uncertainty, term: first_term }
  expect pair.follower.tally() == tally

  pair.exchange(2)
  expect pair.ask() == :finished
  expect pair.follower.set_plan(plan_from(0, 0)) fails :no_samples
  expect pair.follower.tally() == Tally { ..tally, missed: 29 }
  pair.follower.set_plan(plan_from(0))
  expect pair.follower.tally() == nothing
  pair.follower.cancel_plan()
  expect pair.follower.tally() is none
}

test "a tally doesn't have one term again once a second has gone on for a while" {
  var pair = Pair(0)
  pair.exchange(4)
  pair.follower.set_plan(plan_from(0))
  _ = pair.trigger()
  pair.change_master(0)
  for _ in 0..5 {
    pair.exchange()
    _ = pair.trigger()
    expect pair.follower.tally() is some(Tally { has_one_term: false, term: none, .. })
  }
}

test "nor do triggers whose term isn't known count as having one" {
  now = 2_000_000
  var beaten = master_at(now, id: 2), better = master_at(now)
  _ = beaten.receive(better.poll(now) else panic("no sync"), now)
  beaten.set_plan(plan_from(now))
  for given in 1..=2 {
    expect beaten.next_trigger(now) is :trigger(trigger) and trigger.term is none
    expect beaten.tally()
      == Tally { given, missed: 1, worst_uncertainty: max_time, has_one_term: false }
  }
}
