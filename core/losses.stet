// Keeps the news of a lost master, for after the recorder has gone on to another.

must not panic

import ../packet { ClockId }
import ./servo { Measurement, Span }
import ./units { Time }

pub type Losses {
  pub readonly last: ClockId? = none,

  // The last word on a master that was left for a worse one, until it's back or overdue.
  pub readonly missing: Measurement? = none,
}

pub fn Losses.new() -> Losses { Losses {} }

// `latest` is the last word on the present master. One that was `relieved` is only named until the
// next is reached, so it displaces no other.
pub fn Losses.advance(
  edit self,
  latest: Measurement?,
  relieved: ClockId?,
  now: Time,
  timeout: Span,
) {
  if @missing is some(left) and left.is_overdue(now, timeout) {
    self = Losses { last: left.term.master }
  }

  if latest is some(word) and word.is_overdue(now, timeout) and word.term.master != relieved {
    @last = word.term.master
  }
}

pub fn Losses.stand_in(edit self, latest: Measurement?) {
  self = Losses { last: latest?.term.master else @last }
}

// Takes note of an exchange with `master`. `left` is the last word on the one before, if that was
// better.
pub fn Losses.reach(edit self, master: ClockId, relieved: ClockId?, left: Measurement?) {
  if @last == master or @last == relieved { @last = none }
  @missing = @missing else left
  if @missing?.term.master == master { @missing = none }
}
