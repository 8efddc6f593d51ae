// Estimates offset and drift, by a least-squares line through the recent exchanges' offsets.
//
// A switch that doesn't correct spoils an offset by up to half of the time that it held the two
// packets, which also shows as a longer round trip. So an exchange's weight falls with the square
// of how far its round trip exceeds the shortest. Where every switch corrects, the round trips are
// all alike, and this is a plain average.

must not panic

import ./units { Drift, max_drift, one }

pub const max_points = 32

// A weight is the square of a number up to this.
const full_trust = 256

// Small enough that the sums below fit in an i128.
pub type Near = Int where -(1 << 45) <= it <= 1 << 45

// An exchange. Its time and offset are relative to the newest one's.
pub data Point { time: Near = 0, offset: Near = 0, round_trip: Near = 0 }

// A line through the points' weighted center. The offset is in fixed point.
pub data Fit { time: Near, offset: FineNear, drift: Drift }

type FineNear = i128 where -(1 << 85) <= it <= 1 << 85
type Weight = Int where 0 <= it <= full_trust * full_trust

// Round trips that differ by less than `noise` are about equally trusted.
pub fn fit(points: [Point], noise: Near) -> Fit {
  require 1 <= points.size <= max_points, noise >= 0

  // Exchanges that agree give exactly their offset, and no drift.
  claim if are_within(points, 0, 0) { result.offset == 0 and result.drift == 0 }

  // Nor do those that are only a tick apart give any drift, and the offset is between theirs.
  claim if are_within(points, -1, 0) { -one <= result.offset <= 0 and result.drift == 0 }
  claim if are_within(points, 0, 1) { 0 <= result.offset <= one and result.drift == 0 }

  (shortest, fourth_shortest) = shortest_round_trips(points)

  // The scale adapts, so that at least four exchanges count for something however busy it is.
  scale = fourth_shortest - shortest + noise + 1
  var weights: [Weight; max_points] = [0; max_points]
  var total = 0, time_sum = i128(0), offset_sum = i128(0)
  for i, point in points {
    invariant 0 <= total <= i * full_trust * full_trust
    invariant -total * (1 << 45) <= time_sum <= total * (1 << 45)
    invariant -total * (1 << 45) <= offset_sum <= total * (1 << 45)
    invariant if points[..i].any(done => done.round_trip == shortest) { total > 0 }
    invariant if are_within(points, -1, 0) { -total <= offset_sum <= 0 }
    invariant if are_within(points, 0, 1) { 0 <= offset_sum <= total }

    weight = weight_of(point.round_trip - shortest, scale)
    weights[i] = weight
    total += weight
    time_sum += i128(weight) * point.time
    offset_sum += i128(weight) * point.offset
  }

  time = Near(time_sum / total)
  offset = FineNear(offset_sum * one / total)
  drift = if is_level(points) { 0 } else { slope(points, weights, time, Near(offset / one)) }
  Fit { time, offset, drift }
}

// Rounding alone puts offsets a tick apart. A slope through that would only carry the error on.
fn is_level(points: [Point]) -> Bool {
  require points.size >= 1

  var least = points[0].offset, greatest = least
  for point in points {
    least = min(least, point.offset)
    greatest = max(greatest, point.offset)
  }

  greatest - least <= 1
}

spec fn are_within(points: [Point], low: Int, high: Int) -> Bool {
  points.all(point => low <= point.offset <= high)
}

// Returns the shortest and the fourth shortest, or the longest if there are fewer than four.
fn shortest_round_trips(points: [Point]) -> (Near, Near) {
  require points.size >= 1

  claim points.all(point => result.0 <= point.round_trip) and result.0 <= result.1
  claim points.any(point => result.0 == point.round_trip)

  var longest = points[0].round_trip
  for point in points { longest = max(longest, point.round_trip) }

  var first = longest, second = longest, third = longest, fourth = longest
  for point in points {
    fourth = min(fourth, max(third, point.round_trip))
    third = min(third, max(second, point.round_trip))
    second = min(second, max(first, point.round_trip))
    first = min(first, point.round_trip)
  }

  (first, fourth)
}

fn weight_of(excess: Int, scale: Int) -> Weight {
  require 0 <= excess <= 1 << 47, 1 <= scale <= 1 << 48

  claim if excess == 0 { result == full_trust * full_trust }

  trust = full_trust * scale / (scale + excess)
  trust * trust
}

// An exchange that was delayed more never counts for more.
pub proof fn least_delayed_is_favored(less: Int, more: Int, scale: Int) {
  require 0 <= less <= more <= 1 << 47, 1 <= scale <= 1 << 48

  claim weight_of(less, scale) >= weight_of(more, scale)
}

fn slope(points: [Point], weights: [Weight; max_points], time: Near, offset: Near) -> Drift {
  require points.size <= max_points

  claim if points.all(point => point.offset == offset) { result == 0 }

  var spread = i128(0), rise = i128(0)
  for i, point in points {
    invariant 0 <= spread <= i * (1 << 110) and -i * (1 << 110) <= rise <= i * (1 << 110)
    invariant if points.all(each => each.offset == offset) { rise == 0 }

    lever: Int = weights[i] * (point.time - time)
    spread += i128(lever) * (point.time - time)
    rise += i128(lever) * (point.offset - offset)
  }

  ratio(rise, spread)
}

// A few delayed exchanges can suggest any slope, so it's held to what an oscillator can do.
fn ratio(rise: i128, run: i128) -> Drift {
  require 0 <= run <= 1 << 115, -(1 << 115) <= rise <= 1 << 115

  claim if rise == 0 { result == 0 }

  if run == 0 { return 0 }
  if rise.abs() >= run { return Int(rise.sign()) * max_drift }
  exact = if run < 1 << 80 { rise * one / run } else { rise / (run / one) }
  Int(exact.clamp(-max_drift, max_drift))
}
