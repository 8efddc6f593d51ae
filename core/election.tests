const own = Rank { id: 5 }

fn bid_of(id: u64, seniority: Seniority = :established) -> Bid {
  Bid { rank: Rank { id }, seniority }
}

test "priority counts first, then quality, and the id breaks a tie" {
  (bid, wins) = each(
    (Rank { priority: 127, quality: 255, id: 9 }, true),
    (Rank { priority: 129, quality: 0, id: 1 }, false),
    (Rank { quality: 127, id: 9 }, true),
    (Rank { quality: 129, id: 1 }, false),
    (Rank { id: 4 }, true),
    (Rank { id: 6 }, false),
  )

  var election = Election(own, true, 20, 100, 0)
  election.hear(Bid { rank: bid, seniority: :starting }, 1)
  expect election.favorite()?.rank == if wins { bid } else { own }
  expect election.is_sending() != wins
}

test "the best clock wins, in whatever order they're heard" (grades: List<(u8, u8)>) {
  var election = Election(own, true, 20, 100, 0), ranks: List<Rank> = [own]
  for i, (priority, quality) in grades {
    rank = Rank { priority, quality, id: u64(i) + 6 }
    ranks.push(rank)
    election.hear(Bid { rank, seniority: :starting }, 1)
  }

  expect election.favorite()?.rank == ranks.min_by(rank => (rank.priority, rank.quality, rank.id))
}

test "a candidate leads once a whole timeout has passed, or two if it's starting" {
  var election = Election(own, true, 20, 100, 50)
  election.advance(250)
  expect election.role == :candidate(50) and election.seniority == :starting
  election.advance(251)
  expect election.role == :leader and election.terms == 1 and election.seniority == :alone

  election.hear(bid_of(1), 300)
  election.advance(450)
  election.advance(550)
  expect election.role == :candidate(450)
  election.advance(551)
  expect election.role == :leader and election.terms == 2
}

test "only the master's own syncs keep it in office" {
  may_lead = each(true, false)
  var election = Election(own, may_lead, 20, 100, 0)
  election.hear(bid_of(1), 10)
  election.hear(bid_of(1), 60)
  election.hear(bid_of(2), 150)
  election.advance(160)
  expect election.favorite() == bid_of(1)
  election.advance(161)
  expect election.role == if may_lead { :candidate(161) } else { :listener }
  expect election.terms == if may_lead { 2 } else { 0 }
}

test "a master that comes back with a worse rank is challenged" {
  var election = Election(own, true, 20, 100, 0)
  election.hear(bid_of(1), 10)
  election.hear(Bid { rank: Rank { priority: 200, id: 1 }, seniority: :starting }, 20)
  expect election.role == :candidate(20)
}

test "a clock that may not lead follows a worse one" {
  var election = Election(own, false, 20, 100, 0)
  election.hear(bid_of(9), 10)
  expect election.favorite() == bid_of(9)
}

test "a sync that's handled late doesn't shorten the master's time in office" {
  var election = Election(own, true, 20, 100, 0)
  election.hear(bid_of(1), 60)
  election.hear(bid_of(1), 10)
  election.advance(160)
  expect election.favorite() == bid_of(1)
}

test "a master that has restarted is challenged at once" {
  var election = Election(own, true, 20, 100, 0)
  election.hear(bid_of(1), 10)
  expect not election.measure(is_settled: true, can_take_up: false)
  election.hear(bid_of(1, each(:starting, :alone)), 20)
  expect election.role == :candidate(20)
}

test "a newcomer follows a worse clock that has a time, and relieves it once it can" {
  may_lead = each(true, false)
  var election = Election(own, may_lead, 20, 100, 0)
  election.hear(bid_of(9, each(:alone, :established)), 10)
  for is_settled in [false, true] {
    expect not election.measure(is_settled, can_take_up: false) and not election.is_sending()
  }

  expect election.measure(is_settled: true, can_take_up: true) == may_lead
  expect election.seniority == :established and (election.role == :leader) == may_lead
}

test "a master is alone until it has answered four rounds" {
  var election = Election(own, true, 20, 100, 0)
  election.advance(201)
  for sequence in [u64(3), 3, 4, 3, 6, 6] { election.answer(sequence) }
  expect election.seniority == :alone
  election.answer(7)
  expect election.seniority == :established
}

test "stray requests in several terms don't add up to a follower" {
  var election = Election(own, true, 20, 100, 0)
  election.advance(201)
  for term in 1..=5 {
    election.answer(u64(term))
    election.hear(bid_of(1), term * 1_000)
    election.advance(term * 1_000 + 101)
  }

  expect election.seniority == :alone
}

test "a follower that locks takes its master to have a follower, before any sync says so" {
  var election = Election(own, true, 20, 100, 0)
  election.hear(bid_of(1, :alone), 10)
  expect not election.measure(is_settled: true, can_take_up: false)
  election.hear(bid_of(2), 20)
  expect election.favorite() == bid_of(1)
}

test "a follower whose master is late bids as soon as it hears one that's alone" {
  may_lead = each(true, false)
  seniority = each(Seniority.all)
  var election = Election(own, may_lead, 20, 100, 0)
  election.hear(bid_of(1), 10)
  expect not election.measure(is_settled: true, can_take_up: false)
  election.hear(bid_of(2, seniority), 30)
  expect not election.is_sending()
  election.hear(bid_of(2, seniority), 31)
  expect election.is_sending() == (may_lead and seniority == :alone)
}
