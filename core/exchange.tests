import ./units { max_time }

// An exchange at the given reading of the counter, whose packets take these unreported delays.
pub fn exchange_at(counter: Time, offset: Int, out: Ticks = 500, back: Ticks = 500) -> Exchange {
  Exchange {
    sync_left: counter + offset - out,
    sync: Arrival { at: counter, correction: 0 },
    request_left: counter,
    request: Arrival { at: counter + offset + back, correction: 0 },
  }
}

test "time in a correcting switch doesn't move the offset" {
  // The master is 5,000 ahead, and the cables take 100 each way.
  exchange = Exchange {
    sync_left: 10_000,
    sync: Arrival { at: 5_900, correction: 800 },
    request_left: 6_000,
    request: Arrival { at: 11_130, correction: 30 },
  }

  expect exchange.offset() == 5_000 and exchange.round_trip() == 200
  expect exchange.midpoint() == 5_950
}

test "half of a delay that isn't reported goes into the offset" {
  expect exchange_at(9_000, -7_000, out: 900, back: 100).offset() == -7_400
  expect exchange_at(9_000, -7_000, out: 100, back: 900).offset() == -6_600
}

test "the clocks can be at opposite ends of time" {
  expect exchange_at(0, max_time, out: 0, back: 0).offset() == max_time
  expect exchange_at(max_time, -max_time, out: 0, back: 0).offset() == -max_time
}
