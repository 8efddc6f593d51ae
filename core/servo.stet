// The control loop. It keeps the last few exchanges, and from them a line for the clock to follow
// and bounds on how wrong that can be.

must not panic

import ../packet { Term }
import ./bounds { Bounds, Bracket, StampError, Truth, Wander, is_causal }
import ./clock { Line, MasterLine }
import ./exchange { Exchange }
import ./fit { Near, Point, fit, max_points }
import ./units {
  Drift, Rounding, Span, Ticks, Time, fine, fraction_bits, max_pace, one, round_to_tick,
}

// Fewer exchanges than this don't move the line. That gives the ones after a stray timestamp the
// chance to contradict it.
pub const exchanges_to_lock = 4

// The fit gives four exchanges some weight, however long they were delayed. A follower gets over a
// bad one, but a master would keep it for good, so it takes up a time only with some to spare.
const exchanges_to_take_up = exchanges_to_lock + 2

// 200 ppm, which is as far apart as a pair of ordinary crystals can be.
const likely_drift = one / 5000

// The latest word on a master. `at` is when the newest exchange's sync arrived.
pub data Measurement { term: Term, at: Time, bounds: Bounds }

// This goes by exchanges and not by syncs, since a link can fail in just one direction.
pub fn Measurement.is_overdue(self, now: Time, timeout: Span) -> Bool { now - @at > timeout }

type Sample {
  midpoint: Time = 0,
  offset: Int = 0,
  turnaround: Brief = 0,
  round_trip: Brief = 0,

  // How wrong the corrections may be. It counts as delay, or a long wait in a switch with a fast
  // oscillator would make a round trip look short, and so win the most trust for the worst offset.
  correction_error: Brief = 0,
}

type Brief = Int where -(1 << 43) <= it <= 1 << 43

pub type Servo {
  timeout: Span,
  stamp_error: StampError,
  wander: Wander,

  // The history, newest first.
  samples: [Sample; max_points] = [Sample {}; max_points],
  brackets: [Bracket; max_points] =
    [Bracket { low_at: 0, low: 0, high_at: 0, high: 0 }; max_points],
  count: Size = 0,

  pub readonly latest: Measurement? = none,

  // These outlive the history, so that the clock has something to run on until the next lock.
  pub readonly line: Line? = none,
  pub readonly round_trip: Int = 0,

  // The time that this recorder gives out whenever it's the master.
  pub readonly own_line: MasterLine = Line {},
} where count <= max_points
  claim if @latest is none { @count == 0 }
  claim if @line is none { @count < exchanges_to_lock }
  claim if @count >= exchanges_to_lock { @line is some(line) and line.offset.abs() <= 1 << 104 }

pub fn Servo.new(timeout: Span, stamp_error: StampError, wander: Wander) -> Servo {
  Servo { timeout, stamp_error, wander }
}

// Whether the line was fitted to the same master's time as the bounds.
pub fn Servo.is_settled(self) -> Bool { @count >= exchanges_to_lock }

pub fn Servo.take_over(edit self) {
  @count = 0
  @latest = none
  if @line is not none { @line = @own_line }
}

// Whether the line is good enough to become everyone's time. It waits for one that's known to be
// within the tolerance, but only until the history is full, or the best clock might never lead.
pub fn Servo.can_take_up(self, tolerance: Ticks) -> Bool {
  if @count < exchanges_to_take_up { return false }
  if @count == max_points { return true }
  Measurement { at, bounds, .. } = @latest else never
  time = (@line else never).time_at(at)
  max(time - bounds.earliest(at), bounds.latest(at) - time) <= fine(tolerance)
}

// Takes over from a master that's still there. Its time at `now` goes on at the counter's own pace.
pub fn Servo.take_up(edit self, now: Time) {
  proved require @is_settled()

  claim @latest is none and @own_line.drift == 0
  claim old @line is some(line) and 2 * (@own_line.time_at(now) - line.time_at(now)).abs() <= one
  claim every term: Term, ahead: Int, rounding: Rounding {
    if (old self).is_measuring(term) and (old self).is_exact(term, ahead, rounding) {
      (ahead - rounding) * one <= @own_line.offset <= ahead * one
    }
  }

  time = round_to_tick((@line else never).time_at(now))
  @own_line = Line { offset: (time - now) * one }
  @take_over()
}

// Returns false, and changes nothing, if the exchange is impossible or too stale to use.
pub fn Servo.add(edit self, term: Term, exchange: Exchange) -> Bool {
  claim if result {
    @latest is some(latest) and latest.term == term and latest.at == exchange.sync.at
  } else {
    self == old self
  }

  claim if result and old @latest is some(before) { exchange.sync.at >= before.at }

  // What it knows of a term stays true, whatever another term's exchanges say.
  claim every known: Term, truth: Truth {
    if (old self).is_true(known, truth)
        and @allows_for(truth, @stamp_error)
        and (term != known or is_causal(exchange, truth, @stamp_error)) {
      @is_true(known, truth)
    }
  }

  // Exchanges that agree on the offset, but for rounding, give a level line that does too.
  claim every known: Term, ahead: Int, rounding: Rounding {
    if (old self).is_exact(known, ahead, rounding)
        and (term != known or ahead - rounding <= exchange.offset() <= ahead) {
      @is_exact(known, ahead, rounding)
    }
  }

  claim if not @is_settled() { @line == old @line and @own_line == old @own_line }

  sample = @sample_of(exchange) else return false
  bracket = Bracket.of(exchange, @stamp_error)
  alone = Bounds.of([bracket], @wander) else return false
  if not alone.allows(bracket) { return false }

  if @latest is some(latest) {
    if exchange.sync.at < latest.at { return false }

    // If the bounds rule this exchange out, the master's time has jumped or its pace has changed.
    if latest.term != term
        or exchange.sync.at - latest.at > @timeout
        or not latest.bounds.allows(bracket) {
      @count = 0
    }
  }

  kept = min(@count, max_points - 1)
  @samples.copy_items(0, 1, kept)
  @brackets.copy_items(0, 1, kept)
  @samples[0] = sample
  @brackets[0] = bracket

  var points = [Point {}; max_points]
  @count = to_points(@samples[..kept + 1], @line?.drift else 0, edit points)
  bounds = Bounds.of(@brackets[..@count], @wander) else {
    @count = 1
    alone
  }

  @latest = Measurement { term, at: exchange.sync.at, bounds }
  if @count >= exchanges_to_lock {
    found = fit(points[..@count], @stamp_error)
    center = sample.midpoint + found.time
    offset = fine(sample.offset) + found.offset
    pace = pace_to_carry(found.drift, bounds)
    @line = Line { offset: offset - i128(center) * found.drift, drift: found.drift }
    @own_line = Line { offset: offset - i128(center) * pace, drift: pace }
    best = points[..@count].find_min_by(point => point.round_trip) else never
    @round_trip = points[best].round_trip - @samples[best].correction_error
  }

  true
}

// A fit through queues can have any slope. A follower corrects that with its next exchanges, but a
// master would keep it for good, and leave its followers no room to catch up. So it goes no more
// than `likely_drift` further from its counter's pace than the bounds show that it should.
fn pace_to_carry(fitted: Drift, bounds: Bounds) -> Drift {
  claim -max_pace <= result <= max_pace

  slowest = max(min(bounds.greatest_drift, 0) - likely_drift, -max_pace)
  fastest = min(max(bounds.least_drift, 0) + likely_drift, max_pace)
  fitted.clamp(slowest, fastest)
}

fn Servo.sample_of(self, exchange: Exchange) -> Sample? {
  turnaround = exchange.request_left - exchange.sync.at
  round_trip = exchange.round_trip()
  if turnaround < 0 or turnaround > @timeout or round_trip > @timeout { return none }
  Sample {
    midpoint: exchange.midpoint(),
    offset: exchange.offset(),
    turnaround,
    round_trip: try Brief.of(round_trip),
    correction_error: try Brief.of(
      exchange.sync.correction_error() + exchange.request.correction_error()
    ),
  }
}

// Fills in a point for each sample, and returns how many there are. The history ends at a sample
// that's out of reach, which takes timestamps that are hours apart from one exchange to the next.
fn to_points(samples: [Sample], drift: Drift, edit points: [Point; max_points]) -> Size {
  require 1 <= samples.size <= max_points

  claim 1 <= result <= samples.size
  claim every i in 0..result { points[i].offset == samples[i].offset - samples[0].offset }

  for i, sample in samples {
    points[i] = sample.relative_to(samples[0], drift) else return i
  }

  samples.size
}

fn Sample.relative_to(self, newest: Sample, drift: Drift) -> Point? {
  // The offset moves while the recorder turns a sync around, which would pass for a delay.
  gained = (i128(@turnaround) * drift) >> fraction_bits
  Point {
    time: try Near.of(@midpoint - newest.midpoint),
    offset: try Near.of(i128(@offset) - newest.offset),
    round_trip: Near(@round_trip - gained + @correction_error),
  }
}

pub spec fn Servo.allows_for(self, truth: Truth, stamp_error: Int) -> Bool {
  truth.is_possible() and truth.fastest - truth.slowest <= @wander and stamp_error <= @stamp_error
}

pub spec fn Servo.is_true(self, term: Term, truth: Truth) -> Bool {
  if @latest is some(latest) and latest.term == term {
    latest.bounds.holds(truth) and every i in 0..@count { @brackets[i].holds(truth) }
  }
}

pub spec fn Servo.is_measuring(self, term: Term) -> Bool {
  @latest is some(latest) and latest.term == term
}

pub spec fn Servo.runs_on(self, term: Term, offset: Int, rounding: Rounding) -> Bool {
  @is_measuring(term)
    and @line == @own_line
    and (offset - rounding) * one <= @own_line.offset <= offset * one
    and @own_line.drift == 0
}

pub spec fn Servo.is_exact(self, term: Term, offset: Int, rounding: Rounding) -> Bool {
  if @is_measuring(term) {
    (every i in 0..@count { offset - rounding <= @samples[i].offset <= offset })
      and if @is_settled() { @runs_on(term, offset, rounding) }
  }
}
