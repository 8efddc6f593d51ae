// Decides which clock a recorder follows. A clock that knows of no better one sends syncs, and
// falls silent when it hears one, so the best is soon the only one left. Nobody keeps a list of
// the others: when the master goes quiet, they all bid again.

must not panic

import ../packet { Rank }
import ./units { Ticks, Time }

pub type Role =
  | listener                // It hears no master, and may not lead.
  | candidate(since: Time)  // It sends syncs, but a better clock may not have been heard yet.
  | leader
  | follower(master: Rank, last_heard: Time)

pub type Election {
  pub readonly own: Rank,
  pub readonly may_lead: Bool,
  pub readonly timeout: Ticks,
  pub readonly role: Role = :listener,

  // How many times this clock has become a candidate.
  pub readonly terms: u64 = 0,
}

pub fn Election.new(own: Rank, may_lead: Bool, timeout: Ticks, now: Time) -> Election {
  var election = Election { own, may_lead, timeout }
  election.stand(now)
  election
}

// The clock that this one takes to be the best, which may be itself.
pub fn Election.favorite(self) -> Rank? {
  match @role {
    :listener => none
    :candidate(_) | :leader => @own
    :follower(master, _) => master
  }
}

pub fn Election.is_sending(self) -> Bool { @role is :candidate(_) | :leader }

// Gives up on a master that has gone quiet, and confirms a candidate that nobody has beaten.
pub fn Election.advance(edit self, now: Time) {
  claim if old @role is :follower(_, last_heard) {
    if now - last_heard > @timeout { @role is not :follower(_, _) } else { @role == old @role }
  }

  match @role {
    :candidate(since) if now - since > @timeout => @role = :leader
    :follower(_, last_heard) if now - last_heard > @timeout => @stand(now)
    else => {}
  }
}

// Takes note of a sync from another clock.
pub fn Election.hear(edit self, bid: Rank, now: Time) {
  require bid.id != @own.id

  // It never settles for a clock that's worse than the one that it has just heard.
  claim @favorite() is some(best) and not is_better(bid, best)

  // It never leaves one clock for a worse one.
  claim if (old self).favorite() is some(before) and before.id != bid.id {
    @favorite() == if is_better(bid, before) { bid } else { before }
  }

  if @role is :follower(master, last_heard) and master.id == bid.id {
    // The master may have restarted with a worse rank.
    if @may_lead and beats(@own, bid) {
      @stand(now)
    } else {
      @role = :follower(bid, max(last_heard, now))
    }

    return
  }

  if @favorite() is some(best) and not beats(bid, best) { return }
  @role = :follower(bid, now)
}

fn Election.stand(edit self, now: Time) {
  if @may_lead {
    @role = :candidate(now)
    @terms +%= 1
  } else {
    @role = :listener
  }
}

fn beats(a: Rank, b: Rank) -> Bool {
  (a.priority, a.quality, a.id) < (b.priority, b.quality, b.id)
}

spec fn is_better(a: Rank, b: Rank) -> Bool {
  if a.priority != b.priority { return a.priority < b.priority }
  if a.quality != b.quality { return a.quality < b.quality }
  a.id < b.id
}
