// A master with a lower id is a better one.

import ../packet { Rank, Term }
import ./bounds { Bounds, Bracket }

const timeout = 100

fn bid_of(id: ClockId) -> Bid { Bid { rank: Rank { id } } }

// An exchange with this master, which began at this counter.
fn word_on(master: ClockId, at: Time) -> Measurement {
  bounds = Bounds.of([Bracket { low_at: at, low: 0, high_at: at, high: 0 }], 0) else never
  Measurement { term: Term { master, boot: 0, number: 1 }, at, bounds }
}

// It has lost master 2, and had an exchange with 5 at 200.
fn after_failover() -> Losses {
  var losses = Losses()
  losses.reach(bid_of(2), none)
  losses.advance(word_on(2, 0), 150, timeout)
  losses.reach(bid_of(5), word_on(2, 0))
  losses.advance(word_on(5, 200), 200, timeout)
  losses
}

test "a sample names its own master once that's overdue, and the spell's news until then" {
  spell = Spell { source: :master(word_on(5, 200), true), lost: 2 }
  expect lost_master_in(spell, 300, timeout) == 2 and lost_master_in(spell, 301, timeout) == 5
}

test "a lost master stays named under the next one, until it's reached again" {
  var losses = after_failover()
  losses.reach(bid_of(5), word_on(5, 200))
  expect losses.last == 2
  losses.follow(bid_of(5), bid_of(2))
  expect losses.last == 2
  losses.reach(bid_of(2), word_on(5, 210))
  expect losses.last is none
}

test "an overdue master displaces an earlier loss, which doesn't come back" {
  var losses = after_failover()
  losses.advance(word_on(5, 200), 300, timeout)
  expect losses.last == 2
  losses.advance(word_on(5, 200), 301, timeout)
  expect losses.last == 5
  losses.reach(bid_of(5), word_on(5, 200))
  expect losses.last is none
}

test "a master that was left for a worse one is named when it's overdue, unless it's back by then" {
  is_back = each(true, false)
  var losses = after_failover()
  losses.reach(bid_of(6), word_on(5, 200))
  if is_back { losses.reach(bid_of(5), word_on(6, 250)) }
  latest = word_on(if is_back { 5 } else { 6 }, 280)
  losses.advance(latest, 300, timeout)
  expect losses.last == 2
  losses.advance(latest, 301, timeout)
  expect losses.last == if is_back { 2 } else { 5 }
}

test "a relieved master doesn't displace an earlier loss, whoever is reached next" {
  var losses = after_failover()
  losses.follow(bid_of(5), bid_of(4))
  losses.follow(bid_of(4), bid_of(3))
  losses.advance(word_on(5, 200), 400, timeout)
  next = each(u64(3), 6)
  losses.reach(bid_of(next), word_on(5, 200))
  losses.advance(word_on(next, 450), 500, timeout)
  expect losses.last == 2
}

test "a master isn't relieved if it had turned deaf or restarted, or if no other is followed" {
  (before, after): (Bid, Bid?) = each(
    (Bid { ..bid_of(5), is_deaf: true }, some(bid_of(4))),
    (Bid { ..bid_of(5), seniority: :starting }, some(bid_of(4))),
    (bid_of(5), some(bid_of(5))),
    (bid_of(5), none),
  )

  var losses = after_failover()
  losses.follow(before, after)
  losses.advance(word_on(5, 200), 301, timeout)
  expect losses.last == 5
}

test "a stand-in names the master of its last exchange for as long as it leads" {
  var losses = after_failover()
  losses.reach(bid_of(6), word_on(5, 200))
  losses.lead(word_on(6, 250))
  losses.advance(none, 1_000, timeout)
  losses.lead(none)
  expect losses.last == 6
}

test "a stand-in names a master that was relieved only until it reaches any other" {
  var losses = after_failover()
  losses.follow(bid_of(5), bid_of(4))
  losses.lead(word_on(5, 200))
  expect losses.last == 5
  losses.reach(bid_of(4), none)
  expect losses.last is none
}

test "a recorder that relieves its master names nobody" {
  var losses = after_failover()
  losses.reach(bid_of(6), word_on(5, 200))
  losses.take_up()
  losses.advance(none, 1_000, timeout)
  expect losses.last is none
}
