// Decides which master a recorder names as lost. It names at most one, and this is the whole rule:
//
// - The master of its last exchange is lost once it's overdue, which is a timeout after that
//   exchange. It's also lost if the recorder is elected to stand in for it.
// - So is a master that it left for a worse one, as when that master restarted, even if exchanges
//   with the worse one have begun by then.
// - A lost master stays named until the recorder has an exchange with it again, or loses another.
// - A master that it left for a better one was relieved. That one is named only until the next
//   exchange, and being overdue doesn't make it displace an earlier loss.
// - A recorder that relieves its own master names nobody.

must not panic

import ../packet { ClockId }
import ./election { Bid, beats }
import ./memory { Spell }
import ./servo { Measurement }
import ./units { Span, Time }

// Whom a sample that was taken at `now` names. The host may not have polled since its master became
// overdue, so the spell's news may not have that yet.
pub fn lost_master_in(spell: Spell, now: Time, timeout: Span) -> ClockId? {
  if spell.is_overdue(now, timeout) { spell.term()?.master } else { spell.lost }
}

// Each method that takes `latest` is given the last exchange from before the event that it's for.
pub type Losses {
  // The news that a spell keeps.
  pub readonly last: ClockId? = none,

  // The last word on a master that was left for a worse one, until it's back or overdue.
  pub readonly missing: Measurement? = none,

  // The first master that has been left for a better one since the last exchange.
  relieved: ClockId? = none,

  // The master's bid, as of the last exchange.
  measured: Bid? = none,
}

pub fn Losses.new() -> Losses { Losses {} }

// Takes note that time has passed.
pub fn Losses.advance(edit self, latest: Measurement?, now: Time, timeout: Span) {
  if @missing is some(left) and left.is_overdue(now, timeout) {
    @last = left.term.master
    @missing = none
  }

  if latest is some(word) and word.is_overdue(now, timeout) and word.term.master != @relieved {
    @last = word.term.master
  }
}

// Takes note that the recorder leads.
pub fn Losses.lead(edit self, latest: Measurement?) {
  @last = latest?.term.master else @last
  @missing = none
}

// Takes note of whom the recorder followed before it heard a sync, and after. It only goes straight
// from one master to another if the second is better.
pub fn Losses.follow(edit self, before: Bid?, after: Bid?) {
  left = before else return
  next = after else return

  // A master that had turned deaf or restarted was lost before the better one came.
  if next.rank.id != left.rank.id and not left.is_deaf and left.seniority is not :starting {
    @relieved = @relieved else left.rank.id
  }
}

// Takes note of an exchange with `master`.
pub fn Losses.reach(edit self, master: Bid, latest: Measurement?) {
  if @last == master.rank.id or @last == @relieved { @last = none }
  if @missing is none and @has_fallen_back_to(master) { @missing = latest }
  if @missing?.term.master == master.rank.id { @missing = none }
  @relieved = none
  @measured = master
}

// Takes note that the recorder has relieved its master.
pub fn Losses.take_up(edit self) { self = Losses() }

// Whether `master` is worse than the one of the last exchange, which nobody relieved.
fn Losses.has_fallen_back_to(self, master: Bid) -> Bool {
  @measured is some(before) and before.rank.id != @relieved and beats(before, master)
}
