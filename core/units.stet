// The units of time that the whole package shares. A tick can be any length, as long as every
// recorder and switch on a network counts the same one.

must not panic

// In nanoseconds, this is 146 years. It leaves room to add or subtract two times in an Int.
pub const max_time = (1 << 62) - 1

// A reading of a recorder's counter, or of a master's clock.
pub type Time = Int where 0 <= it <= max_time

// A length of time.
pub type Ticks = Int where 0 <= it <= max_time

// An interval or a timeout, which can be up to 18 minutes in nanoseconds. The control loop's sums
// have no room for a whole history of longer gaps.
pub type Span = Int where 1 <= it <= 1 << 40

// How long a converter's filter holds up its signal, in ticks of the recorder's own counter.
pub type FilterDelay = Int where 0 <= it <= max_filter_delay

const max_filter_delay = 1 << 32

// A moment, by a recorder's counter. A sample can be sensed before the counter read 0.
pub type Instant = Int where -max_filter_delay <= it <= max_time

// How much longer the same journey can measure from one time to the next, in whole ticks.
pub type Rounding = Int where 0 <= it <= 1

// The control loop works in fixed point, with 40 bits after the point. That's fine enough for a
// rate to be off by less than a nanosecond in 15 minutes.
pub const fraction_bits = 40
pub const one = 1 << fraction_bits

// A time in fixed point. It has room for times that are out of range, which an estimate can reach.
pub type FineTime = i128 where -(1 << 110) <= it <= 1 << 110

// 1,000 ppm. Any two oscillators are taken to be within 500, but a master's time may run up to
// `max_pace` from its own oscillator, and the two add up.
pub const max_drift = one / 1000

// 499 ppm. It's short of 500 because the two rates compound.
pub const max_pace = one * 499 / 1_000_000

// How much faster the master's clock runs than the counter, in fixed point.
pub type Drift = Int where -max_drift <= it <= max_drift

pub fn fine(ticks: Int) -> FineTime { i128(ticks) * one }

pub fn round_to_tick(time: FineTime) -> i128 {
  claim -one < 2 * (result * one - time) <= one

  (time + one / 2) >> fraction_bits
}
