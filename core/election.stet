// Decides which clock a recorder follows. A clock that knows of no better one sends syncs, and
// falls silent when it hears one, so the best is soon the only one left. Nobody keeps a list of
// the others: when the master goes quiet, they all bid again.
//
// Seniority counts before rank, so a newcomer follows the master that it finds, however good it is.
// Once it has measured that one's time it's just as senior, and takes over if its rank is better.
//
// A clock that hears nobody says so, and then loses to any that can hear. It can't tell whether
// it's deaf or just on its own, so it goes on sending, and counts again once somebody gets through.

must not panic

import ../packet { Rank, Seniority }
import ./servo { exchanges_to_lock }
import ./units { Span, Time }

pub data Bid { rank: Rank, seniority: Seniority = :established, is_deaf: Bool = false }

pub type Role =
  | listener                // It hears no master, and may not lead.
  | candidate(since: Time)  // It sends syncs, but a better clock may not have been heard yet.
  | leader
  | follower(master: Bid, last_heard: Time)

pub type Election {
  pub readonly own: Rank,
  pub readonly may_lead: Bool,
  pub readonly interval: Span,
  pub readonly timeout: Span,
  pub readonly role: Role,
  pub readonly seniority: Seniority = :starting,

  // For how long it has been sending since it last heard another recorder.
  unanswered: Int = 0,

  // How many times this clock has begun to send.
  pub readonly terms: u64 = 0,

  // How many of this term's rounds it answered while it was alone, and the last one's sequence
  // number.
  answered: Size = 0,
  last_answered: u64 = 0,
}
  claim if @role is :follower(master, _) { master.rank.id != @own.id }
  claim if @role is :listener { not @may_lead }

  // A clock that may lead only ever follows a better one, and so never a junior or a deaf one.
  claim if @may_lead and @role is :follower(master, _) {
    is_better(master, Bid { rank: @own, seniority: @seniority })
  }

pub fn Election.new(
  own: Rank,
  may_lead: Bool,
  interval: Span,
  timeout: Span,
  now: Time,
) -> Election {
  if not may_lead {
    return Election { own, may_lead, interval, timeout, role: :listener }
  }

  Election { own, may_lead, interval, timeout, role: :candidate(now), terms: 1 }
}

// This is only weighed against a bid that has just been heard, so it's never deaf.
fn Election.own_bid(self) -> Bid { Bid { rank: @own, seniority: @seniority } }

// The clock that this one takes to be the best, which may be itself.
pub fn Election.favorite(self) -> Bid? {
  match @role {
    :listener => none
    :candidate(_) | :leader => @own_bid()
    :follower(master, _) => master
  }
}

// The other clock that it follows, if any.
pub fn Election.master(self) -> Bid? {
  if @role is :follower(master, _) { master } else { none }
}

pub fn Election.is_sending(self) -> Bool { @role is :candidate(_) | :leader }

// Takes note of a sync that's being sent, and returns whether it has to say that this clock is
// deaf. That takes two timeouts, so that a run of lost packets only costs a holdover.
pub fn Election.send(edit self) -> Bool {
  if @unanswered >= 2 * @timeout { return true }
  @unanswered += @interval
  false
}

// Takes note that another recorder got through, whatever it said.
pub fn Election.notice(edit self) { @unanswered = 0 }

// Gives up on a master that has gone quiet, and confirms a candidate that nobody has beaten.
pub fn Election.advance(edit self, now: Time) {
  claim if old @role is :follower(_, last_heard) {
    if now - last_heard > @timeout { @role is not :follower(_, _) } else { @role == old @role }
  }

  // If the master has just been lost, its followers take a timeout to bid. A clock that's starting
  // has to wait for them, or it would lead on its own counter.
  wait = if @seniority is :starting { 2 * @timeout } else { @timeout }
  match @role {
    :candidate(since) if now - since > wait => {
      @role = :leader
      if @seniority is :starting { @seniority = :alone }
    }
    :follower(_, last_heard) if now - last_heard > @timeout => @stand(now)
    else => {}
  }
}

// Takes note of a sync from another clock.
pub fn Election.hear(edit self, bid: Bid, now: Time) {
  require bid.rank.id != @own.id

  // It never settles for a clock that's worse than the one that it has just heard.
  claim @favorite() is some(best) and not is_better(bid, best)

  // It never leaves one clock for a worse one, except to offer its own time to a junior.
  claim if (old self).favorite() is some(before) and before.rank.id != bid.rank.id {
    @favorite() == if is_better(bid, before) { bid } else { before }
      or (bid.seniority is :alone and @seniority is :established and @role == :candidate(now))
  }

  if @role is :follower(master, last_heard) and master.rank.id == bid.rank.id {
    // The master may have restarted, or turned deaf.
    if @may_lead and not beats(bid, @own_bid()) {
      @stand(now)
    } else {
      @role = :follower(bid, max(last_heard, now))
    }

    return
  }

  // A lone master can gain a follower in less than a timeout, and its time would then count as much
  // as the network's. So if this clock's master is late, it can't wait to be sure that it's lost.
  if @role is :follower(_, last_heard)
      and now - last_heard > @interval
      and @may_lead
      and bid.seniority is :alone
      and not bid.is_deaf
      and @seniority is :established {
    @stand(now)
  }

  if @favorite() is some(best) and not beats(bid, best) { return }
  @role = :follower(bid, now)
}

// Takes note of an exchange with the master, and of how well its time is now known. Returns true if
// this clock relieves that master.
pub fn Election.measure(edit self, is_settled: Bool, can_take_up: Bool) -> Bool {
  :follower(master, last_heard) = @role else return false
  is_relief = @may_lead and outranks(@own, master.rank)
  if not is_settled or (is_relief and not can_take_up) { return false }

  @seniority = :established
  if is_relief {
    @role = :leader
    @terms +%= 1
  } else {
    // Its next sync will say so too.
    @role = :follower(Bid { ..master, seniority: :established }, last_heard)
  }

  is_relief
}

// Takes note of a request that this clock has answered. A recorder may send one or two before it
// hears a better master, so it takes as many rounds to count as a follower as it does to lock.
pub fn Election.answer(edit self, sequence: u64) {
  proved require @is_sending()

  if @seniority is not :alone or sequence <= @last_answered { return }
  @last_answered = sequence
  if @answered + 1 < exchanges_to_lock { @answered += 1 } else { @seniority = :established }
}

fn Election.stand(edit self, now: Time) {
  if @may_lead {
    @role = :candidate(now)
    @terms +%= 1
    @answered = 0
  } else {
    @role = :listener
  }
}

pub fn beats(a: Bid, b: Bid) -> Bool {
  if a.is_deaf != b.is_deaf { return b.is_deaf }
  if a.seniority != b.seniority { return Int(a.seniority) > Int(b.seniority) }
  outranks(a.rank, b.rank)
}

fn outranks(a: Rank, b: Rank) -> Bool {
  (a.priority, a.quality, a.id) < (b.priority, b.quality, b.id)
}

spec fn is_better(a: Bid, b: Bid) -> Bool {
  if a.is_deaf != b.is_deaf { return not a.is_deaf }
  if a.seniority != b.seniority {
    return a.seniority is :established or b.seniority is :starting
  }

  if a.rank.priority != b.rank.priority { return a.rank.priority < b.rank.priority }
  if a.rank.quality != b.rank.quality { return a.rank.quality < b.rank.quality }
  a.rank.id < b.rank.id
}
