// What one exchange of packets says about the master's clock.

must not panic

import ./units { Ticks, Time }

// When a packet arrived, and how long the correcting switches on its way had held it.
pub data Arrival { at: Time, correction: Ticks }

// A switch measures its holding time by its own oscillator, which may be `max_drift` out.
pub fn Arrival.correction_error(self) -> Ticks { @correction.ceil_div(1000) }

// The sync left and the request arrived by the master's clock. The other two times are by the
// recorder's counter.
pub data Exchange { sync_left: Time, sync: Arrival, request_left: Time, request: Arrival }

// The sync reached the recorder after it left and was held, so the master's clock was at least this
// far ahead of the counter.
pub fn Exchange.least_offset(self) -> Int { @sync_left + @sync.correction - @sync.at }

// Likewise, when the request left, the master's clock was at most this far ahead.
pub fn Exchange.greatest_offset(self) -> Int { @request.at - @request.correction - @request_left }

// How far the master's clock is ahead of the counter, if both packets took equally long.
pub fn Exchange.offset(self) -> Int { Int((i128(@least_offset()) + @greatest_offset()) >> 1) }

// The counter's reading that the offset is for.
pub fn Exchange.midpoint(self) -> Time { (@sync.at + @request_left) / 2 }

// The time that the two packets spent in cables, and in the switches that don't correct.
pub fn Exchange.round_trip(self) -> i128 { i128(@greatest_offset()) - @least_offset() }

// A path's delay is all of a packet's journey that no switch reported. Timestamps are whole ticks,
// so two paths that are equally long may measure a tick apart.
pub proof fn offset_is_exact(exchange: Exchange, offset: Int, delay_out: Int, delay_back: Int) {
  require exchange.sync.at + offset == exchange.sync_left + delay_out + exchange.sync.correction
  require exchange.request.at
    == exchange.request_left + offset + delay_back + exchange.request.correction

  claim if delay_out == delay_back { exchange.offset() == offset }
  claim -1 <= 2 * (exchange.offset() - offset) - (delay_back - delay_out) <= 0
  claim exchange.round_trip() == delay_out + delay_back
}
