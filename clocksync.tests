// Exchanges, elections and readings, packet by packet. The tests of other subjects are in tests/.

import ./packet { Message, Requester }
import ./tests/pair { Pair, first_term, quick }

test "with equal paths and no drift, the offset is exact" (ahead: u32, cable: u8, holds: [u8; 6]) {
  var pair = Pair(Int(ahead) - 1_000_000)
  for i, held in holds {
    expect (pair.follower.estimate(pair.now) is none) == (i < 4)
    pair.exchange(cable: cable, held: Int(held) * 30)
  }

  expect pair.follower.estimate(pair.now)
    == Estimate { offset: pair.ahead, drift_ppb: 0, round_trip: 2 * Int(cable) }
}

test "with equal paths that measure a tick apart, the offset is right to one tick, and stays so" {
  var pair = Pair(5_000_000)
  for _ in 0..4 { pair.exchange(skew: each(0, 1)) }
  for waited in [200, 10_000, 80_000, 8_000_000] {
    now = pair.now + waited
    estimate = pair.follower.estimate(now) else panic("no estimate")
    expect (estimate.offset - pair.ahead).abs() <= 1
    expect (pair.follower.read(now).time - now - pair.ahead).abs() <= 1
  }
}

test "a master sends one sync in each interval, and no burst after a stall" {
  var master = Recorder(Rank { id: 1 }, 0, 0, quick)
  polls = [50_000, 59_999, 63_000, 69_999, 70_000, 500_000, 500_001, 509_999, 510_000]
  var syncs = List<Int>()
  for now in polls {
    if master.poll(now) is not none { syncs.push(now) }
  }

  expect syncs == [50_000, 63_000, 70_000, 500_000, 510_000]
}

test "only the latest sync gets a follow-up, and only one" {
  var master = Recorder(Rank { id: 1 }, 0, 0, quick)
  first = master.poll(210_000) else panic("no sync")
  second = master.poll(220_000) else panic("no sync")
  expect master.sent(first, 220_001) is none
  expect master.sent(second, 220_002) == Packet { ..second, message: :follow_up(220_002) }
  expect master.sent(second, 220_003) is none
}

test "a master doesn't answer a request from another term" {
  var master = Recorder(Rank { id: 1 }, 7, 0, quick)
  sync = master.poll(200_000) else panic("no sync")
  requester = Requester { id: 2, boot: 0, attempt: 1 }
  request = Packet { ..sync, message: :request(requester, 30) }
  expect master.receive(request, 200_500)
    == Packet { ..sync, message: :reply(requester, 200_500, 30) }

  term = sync.round.term
  stale = each(Term { ..term, boot: 6 }, Term { ..term, number: 0 }, Term { ..term, master: 3 })
  expect master.receive(Packet { ..request, round: Round { term: stale, sequence: 1 } }, 200_600)
    is none
}

test "a follower is silent, and takes no notice of a worse clock or of its own echo" {
  var pair = Pair(0), worse = Recorder(Rank { id: 3 }, 0, 0, quick)
  echo = pair.follower.poll(pair.now) else panic("no sync")
  expect pair.follower.receive(echo, pair.now) is none and pair.follower.elected() == 2
  pair.exchange()
  expect pair.follower.receive(worse.poll(0) else panic("no sync"), pair.now + 900) is none
  expect pair.follower.poll(pair.now + 20_000) is none and pair.follower.elected() == 1
}

test "a follower that takes over carries on its master's time" {
  var pair = Pair(5_000_000)
  pair.exchange(4)
  now = pair.now + 90_000
  sync = pair.follower.poll(now) else panic("no sync")
  expect pair.follower.sent(sync, now)?.message == Message.follow_up(now + 5_000_000)
}

test "a follower locks on the fourth exchange, and reads its master's time" {
  var pair = Pair(5_000_000)
  pair.exchange(3)
  expect pair.follower.read(pair.now) fails :not_set
  pair.exchange()

  // The cable's 50 ticks could all be in one direction, and the drift isn't known well yet.
  expect pair.follower.read(pair.now + 200) == Reading {
    time: pair.now + 5_000_200,
    uncertainty: 52,
    term: first_term,
    status: :locked,
    lost_master: none,
  }

  expect pair.follower.read(pair.now + 199) fails :counter_went_back
  expect pair.follower.read(max_time) fails :out_of_range
}

test "a master gives its time to nobody until it has gone unbeaten for two timeouts" {
  var master = Recorder(Rank { id: 1 }, 0, 0, quick)
  sync = master.poll(160_000) else panic("no sync")
  request = Packet { ..sync, message: :request(Requester { id: 2, boot: 0, attempt: 1 }, 0) }
  expect master.sent(sync, 160_000) is none and master.receive(request, 160_000) is none
  expect master.read(160_000) fails :not_set
  _ = master.poll(160_001)
  expect master.read(160_001) == Reading {
    time: 160_001,
    uncertainty: 0,
    term: first_term,
    status: :leading,
    lost_master: none,
  }
}

test "a reading isn't locked beyond the tolerance" {
  tolerance = each(51, 52)
  var pair = Pair(0, Settings { ..quick, tolerance })
  pair.exchange(4)
  expect pair.follower.read(pair.now + 200).status
    == if tolerance == 52 { :locked } else { :settling }
}

test "a master says that it's deaf after two timeouts with nothing but its own echo" {
  var master = Recorder(Rank { id: 1 }, 0, 0, quick), other = Recorder(Rank { id: 2 }, 0, 0, quick)
  sync = other.poll(0) else panic("no sync")
  request = Packet { ..sync, message: :request(Requester { id: 3, boot: 0, attempt: 1 }, 0) }
  heard = each(sync, request)
  for i in 0..40 {
    if i == 20 { _ = master.receive(heard, i * 10_000) }
    echo = master.poll(i * 10_000) else panic("no sync")
    expect echo.is_deaf == (i % 20 >= 16)
    _ = master.receive(echo, i * 10_000)
  }
}

test "a leader that's beaten stops vouching for its time at once" {
  var pair = Pair(0)
  pair.follower = Recorder(Rank { id: 2 }, 0, pair.now - 170_000, quick)
  _ = pair.follower.poll(pair.now)
  expect pair.follower.read(pair.now).status == :leading
  _ = pair.follower.receive(pair.master.poll(pair.now) else panic("no sync"), pair.now)
  expect pair.follower.read(pair.now + 1) == Reading {
    time: pair.now + 1,
    uncertainty: max_time,
    term: none,
    status: :settling,
    lost_master: none,
  }
}

test "a leader that was beaten before it was ever read starts on its master's time" {
  var pair = Pair(5_000_000)
  pair.follower = Recorder(Rank { id: 2 }, 0, pair.now - 170_000, quick)
  _ = pair.follower.poll(pair.now)
  for _ in 0..4 {
    pair.exchange()
    _ = pair.follower.read(pair.now) catch :not_set { continue }
  }

  reading = pair.follower.read(pair.now)
  expect reading.time == pair.now + 5_000_000 and reading.status == :locked
}

test "there's no estimate of a new term until it has settled" {
  var pair = Pair(5_000_000)
  pair.exchange(4)
  pair.change_master(0)
  pair.exchange(3)
  expect pair.follower.estimate(pair.now) is none
  pair.exchange()
  expect pair.follower.estimate(pair.now)?.offset == 0
}

test "a clock that's beaten while its sync is leaving sends no follow-up" {
  var pair = Pair(0)
  pair.follower = Recorder(Rank { id: 2 }, 0, pair.now - 170_000, quick)
  sync = pair.follower.poll(pair.now) else panic("no sync")
  pair.exchange()
  expect pair.follower.sent(sync, pair.now + 200) is none
}

test "late copies from before a restart don't silence the one that the master needs to hear" {
  var pair = Pair(5_000_000)
  pair.exchange(4)
  last = pair.master.poll(pair.now + 10_000 + pair.ahead) else panic("no sync")
  _ = pair.follower.receive(last, pair.now + 10_000)

  var restarted = Recorder(Rank { id: 1 }, 1, 0, quick)
  _ = pair.follower.receive(restarted.poll(0) else panic("no sync"), pair.now + 11_000)
  stale = Packet { ..last, message: each(Message.sync(0), Message.follow_up(0)) }
  _ = pair.follower.receive(stale, pair.now + 12_000)
  _ = restarted.receive(pair.follower.poll(pair.now + 13_000) else panic("no sync"), 2_000)
  expect restarted.elected() == 2
}

test "a sequence number from the far future costs a follower only one timeout" {
  var pair = Pair(0)
  sync = pair.master.poll(pair.now) else panic("no sync")
  wild = Packet { ..sync, round: Round { ..sync.round, sequence: 1 << 60 } }
  _ = pair.follower.receive(wild, pair.now)
  for round in 1..=9 {
    pair.now += 10_000
    next = pair.master.poll(pair.now) else panic("no sync")
    expect (pair.follower.receive(next, pair.now) is none) == (round < 9)
  }
}

test "a stand-in whose clock is still catching up with the time that it gives out says so" {
  var pair = Pair(0)
  pair.exchange(4)
  _ = pair.follower.read(pair.now)
  pair.change_master(5_000_000)
  pair.exchange(4)
  pair.lose_master()

  // It has had 240,000 ticks to gain at 500 ppm.
  reading = pair.follower.read(pair.now)
  expect reading.term?.master == 2 and reading.status == :settling
  expect reading.uncertainty == 5_000_000 - 120
}
