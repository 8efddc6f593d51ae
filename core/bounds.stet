// Works out the earliest and the latest that the master's time can be.
//
// No packet arrives before it left, so each exchange brackets the offset, however unequal its two
// paths were. Two brackets that are far apart limit the drift, and that carries a bracket forward
// to any reading of the counter. None of this depends on the fitted line, so the uncertainty is
// honest even when the fit is poor.

must not panic

import ./exchange { Exchange }
import ./units { Drift, FineTime, Instant, Time, fine, max_drift, one }

// The most by which the timestamps on one packet's journey can be wrong, all together.
pub type StampError = Int where 0 <= it <= 1 << 40

// The most by which the drift can change while it's being relied on, in fixed point.
pub type Wander = Int where 0 <= it <= max_drift

// The offset was at least `low` when the counter read `low_at`, and at most `high` at `high_at`.
pub data Bracket { low_at: Time, low: Int, high_at: Time, high: Int }

// The drift was measured by a history that began at `since`, and lasted for `span`.
pub data Bounds {
  anchor: Bracket,
  least_drift: Drift,
  greatest_drift: Drift,
  since: Time,
  span: Int,
  wander: Wander,
} where span >= 1

pub fn Bracket.of(exchange: Exchange, stamp_error: StampError) -> Bracket {
  claim every truth: Truth {
    if is_causal(exchange, truth, stamp_error) { result.holds(truth) }
  }

  Bracket {
    low_at: exchange.sync.at,
    low: exchange.least_offset() - stamp_error - exchange.sync.correction_error(),
    high_at: exchange.request_left,
    high: exchange.greatest_offset() + stamp_error + exchange.request.correction_error(),
  }
}

fn Bracket.width(self) -> i128 { i128(@high) - @low }

// Returns none if no clock could have given these brackets. They're ordered newest first.
pub fn Bounds.of(brackets: [Bracket], wander: Wander) -> Bounds? {
  require brackets.size >= 1

  claim every truth: Truth {
    if truth.is_possible()
        and truth.fastest - truth.slowest <= wander
        and every bracket in brackets { bracket.holds(truth) } {
      result is some(bounds) and bounds.holds(truth)
    }
  }

  third = (brackets.size + 2) / 3
  newer = narrowest(brackets[..third])
  older = narrowest(brackets[brackets.size - third..])
  least = max(least_slope(older, newer) - wander, -max_drift)
  greatest = min(greatest_slope(older, newer) + wander, max_drift)
  if least > greatest { return none }

  // A narrow bracket stays the best anchor until doubt about the drift has used up its lead.
  doubt = Int(greatest - least)
  now = brackets[0].low_at
  var anchor = brackets[0], best = anchor.width() * one
  for bracket in brackets[1..] {
    width = bracket.width() * one + i128(now - bracket.low_at) * doubt
    if width < best { (anchor, best) = (bracket, width) }
  }

  since = brackets[brackets.size - 1].low_at
  span = max(now - since, 1)
  Bounds { anchor, least_drift: Drift(least), greatest_drift: Drift(greatest), since, span, wander }
}

// The least and the greatest drift between the anchor and a reading of the counter. A sample can be
// older than the history, and the drift may have wandered again in each history's span before it.
fn Bounds.drifts_to(self, counter: Instant) -> (Drift, Drift) {
  claim result.0 <= @least_drift and result.1 >= @greatest_drift

  if counter >= @since { return (@least_drift, @greatest_drift) }
  slack = i128((@since - counter).ceil_div(@span)) * @wander
  (Drift(max(@least_drift - slack, -max_drift)), Drift(min(@greatest_drift + slack, max_drift)))
}

pub fn Bounds.earliest(self, counter: Instant) -> FineTime {
  claim every truth: Truth {
    if truth.is_possible() and @holds(truth) { result <= truth.time_at(counter) }
  }

  elapsed = counter - @anchor.low_at
  (least, greatest) = @drifts_to(counter)
  drift = if elapsed >= 0 { least } else { greatest }
  fine(counter) + fine(@anchor.low) + i128(elapsed) * drift
}

pub fn Bounds.latest(self, counter: Instant) -> FineTime {
  claim every truth: Truth {
    if truth.is_possible() and @holds(truth) { result >= truth.time_at(counter) }
  }

  elapsed = counter - @anchor.high_at
  (least, greatest) = @drifts_to(counter)
  drift = if elapsed >= 0 { greatest } else { least }
  fine(counter) + fine(@anchor.high) + i128(elapsed) * drift
}

// Whether one clock could lie within both these bounds and the bracket.
pub fn Bounds.allows(self, bracket: Bracket) -> Bool {
  fine(bracket.low_at) + fine(bracket.low) <= @latest(bracket.low_at)
    and fine(bracket.high_at) + fine(bracket.high) >= @earliest(bracket.high_at)
}

fn narrowest(brackets: [Bracket]) -> Bracket {
  require brackets.size >= 1

  claim brackets.has(result)

  var best = brackets[0]
  for bracket in brackets {
    if bracket.width() < best.width() { best = bracket }
  }

  best
}

fn least_slope(older: Bracket, newer: Bracket) -> i128 {
  claim every truth: Truth {
    if truth.is_possible() and older.holds(truth) and newer.holds(truth) { result <= truth.fastest }
  }

  run = newer.low_at - older.high_at
  if run <= 0 { return -max_drift }
  (fine(newer.low) - fine(older.high)).floor_div(run)
}

fn greatest_slope(older: Bracket, newer: Bracket) -> i128 {
  claim every truth: Truth {
    if truth.is_possible() and older.holds(truth) and newer.holds(truth) { result >= truth.slowest }
  }

  run = newer.high_at - older.low_at
  if run <= 0 { return max_drift }
  -(fine(older.low) - fine(newer.high)).floor_div(run)
}

// The master's true offset at every reading of the counter, in fixed point. Its drift may move
// about in any way between `slowest` and `fastest`.
pub spec data Truth { offsets: SpecMap<Instant, Int>, slowest: Int, fastest: Int }

pub spec fn Truth.offset_at(self, counter: Instant) -> Int { @offsets.get(counter) else 0 }

pub spec fn Truth.time_at(self, counter: Instant) -> Int { counter * one + @offset_at(counter) }

pub spec fn Truth.keeps_pace(self, from: Instant, to: Instant) -> Bool {
  if from <= to {
    @slowest * (to - from) <= @offset_at(to) - @offset_at(from) <= @fastest * (to - from)
  }
}

pub spec fn Truth.is_possible(self) -> Bool {
  -max_drift <= @slowest <= @fastest <= max_drift
    and every from: Instant, to: Instant { @keeps_pace(from, to) }
}

// By the master's clock, a packet takes at least as long as the switches say that they held it,
// less the 0.1% by which they can be fast, and the error in its timestamps.
pub spec fn could_travel(left: Int, arrived: Int, correction: Int, stamp_error: Int) -> Bool {
  1000 * (arrived - left + stamp_error * one) >= 999 * correction * one
}

pub spec fn is_causal(exchange: Exchange, truth: Truth, stamp_error: Int) -> Bool {
  Exchange { sync_left, sync, request_left, request } = exchange
  could_travel(sync_left * one, truth.time_at(sync.at), sync.correction, stamp_error)
    and could_travel(truth.time_at(request_left), request.at * one, request.correction, stamp_error)
}

pub spec fn Bracket.holds(self, truth: Truth) -> Bool {
  @low * one <= truth.offset_at(@low_at) and truth.offset_at(@high_at) <= @high * one
}

pub spec fn Bounds.holds(self, truth: Truth) -> Bool {
  @anchor.holds(truth) and @least_drift <= truth.slowest and truth.fastest <= @greatest_drift
}

// If the drift keeps within the wander and every bracket is true, there are bounds, and the
// master's time is within them at every reading of the counter, past or future.
pub proof fn bounds_hold(brackets: [Bracket], wander: Wander, truth: Truth, counter: Instant) {
  require truth.is_possible(), truth.fastest - truth.slowest <= wander
  require brackets.size >= 1, every bracket in brackets { bracket.holds(truth) }

  claim Bounds.of(brackets, wander) is some(bounds)
    and bounds.earliest(counter) <= truth.time_at(counter) <= bounds.latest(counter)
}
