const own = Rank { id: 5 }

test "priority counts first, then quality, and the id breaks a tie" {
  (bid, wins) = each(
    (Rank { priority: 127, quality: 255, id: 9 }, true),
    (Rank { priority: 129, quality: 0, id: 1 }, false),
    (Rank { quality: 127, id: 9 }, true),
    (Rank { quality: 129, id: 1 }, false),
    (Rank { id: 4 }, true),
    (Rank { id: 6 }, false),
  )

  var election = Election(own, true, 100, 0)
  election.hear(bid, 1)
  expect election.favorite() == if wins { bid } else { own }
  expect election.is_sending() != wins
}

test "the best clock wins, in whatever order they're heard" (grades: List<(u8, u8)>) {
  var election = Election(own, true, 100, 0), ranks: List<Rank> = [own]
  for i, (priority, quality) in grades {
    rank = Rank { priority, quality, id: u64(i) + 6 }
    ranks.push(rank)
    election.hear(rank, 1)
  }

  expect election.favorite() == ranks.min_by(rank => (rank.priority, rank.quality, rank.id))
}

test "a candidate leads once a whole timeout has passed" {
  var election = Election(own, true, 100, 50)
  election.advance(150)
  expect election.role == :candidate(50)
  election.advance(151)
  expect election.role == :leader and election.terms == 1
}

test "only the master's own syncs keep it in office" {
  may_lead = each(true, false)
  var election = Election(own, may_lead, 100, 0)
  election.hear(Rank { id: 1 }, 10)
  election.hear(Rank { id: 1 }, 60)
  election.hear(Rank { id: 2 }, 150)
  election.advance(160)
  expect election.favorite() == Rank { id: 1 }
  election.advance(161)
  expect election.role == if may_lead { :candidate(161) } else { :listener }
  expect election.terms == if may_lead { 2 } else { 0 }
}

test "a master that comes back with a worse rank is challenged" {
  var election = Election(own, true, 100, 0)
  election.hear(Rank { id: 1 }, 10)
  election.hear(Rank { priority: 200, id: 1 }, 20)
  expect election.role == :candidate(20)
}

test "a clock that may not lead follows a worse one" {
  var election = Election(own, false, 100, 0)
  election.hear(Rank { id: 9 }, 10)
  expect election.favorite() == Rank { id: 9 }
}

test "a sync that's handled late doesn't shorten the master's time in office" {
  var election = Election(own, true, 100, 0)
  election.hear(Rank { id: 1 }, 60)
  election.hear(Rank { id: 1 }, 10)
  election.advance(160)
  expect election.favorite() == Rank { id: 1 }
}
