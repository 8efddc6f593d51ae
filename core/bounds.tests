import random
import ./exchange { Arrival, exchange_at }
import ./units { round_to_tick, second }

fn around(counter: Time, offset: Int, margin: Int) -> Bracket {
  Bracket { low_at: counter, low: offset - margin, high_at: counter, high: offset + margin }
}

// The least and the greatest offset, to the nearest tick.
fn Bounds.offsets(self, counter: Time) -> (Int, Int) {
  (Int(round_to_tick(@earliest(counter)) - counter), Int(round_to_tick(@latest(counter)) - counter))
}

test "a bracket allows for wrong timestamps, and for a switch whose oscillator is fast" {
  exchange = Exchange {
    sync_left: 10_000,
    sync: Arrival { at: 9_100, correction: 4_000 },
    request_left: 9_200,
    request: Arrival { at: 14_300, correction: 0 },
  }

  expect Bracket.of(exchange, 3)
    == Bracket { low_at: 9_100, low: 4_893, high_at: 9_200, high: 5_103 }
}

test "one exchange says nothing about the drift" {
  bounds = Bounds.of([around(second, 70, 10)], 0) else panic("no bounds")
  expect bounds.offsets(second) == (60, 80)
  expect bounds.offsets(second + 1_000_000) == (-940, 1_080)
  expect bounds.offsets(second - 1_000_000) == (-940, 1_080)
}

test "two exchanges limit the drift, and wander loosens the limit" {
  brackets = [around(2 * second, 1_000, 10), around(second, 0, 10)]
  expect Bounds.of(brackets, 0)?.offsets(3 * second) == (1_970, 2_030)
  expect Bounds.of(brackets, one / 10_000_000)?.offsets(3 * second) == (1_870, 2_130)
}

test "before the history, the drift may have wandered again in each of its spans" {
  brackets = [around(12 * second, 0, 0), around(10 * second, 0, 0)]
  bounds = Bounds.of(brackets, one / 10_000_000) else panic("no bounds")
  expect bounds.offsets(10 * second) == (-200, 200)
  expect bounds.offsets(8 * second) == (-800, 800)
  expect bounds.offsets(7 * second) == (-1_500, 1_500)
}

test "an exchange that met no queue is the anchor, although it isn't the newest" {
  brackets = [
    around(4 * second, 0, 9_000),
    around(3 * second, 0, 10),
    around(2 * second, 0, 9_000),
    around(second, 0, 10),
  ]
  expect Bounds.of(brackets, 0)?.offsets(4 * second) == (-20, 20)
}

test "exchanges that need an impossible drift are refused" {
  expect Bounds.of([around(2 * second, 1_000_100, 10), around(second, 0, 10)], 0) is none
  bounds = Bounds.of([around(second, 0, 10)], 0) else panic("no bounds")
  expect bounds.allows(around(second, each(-20, 20), 10))
  expect not bounds.allows(around(second, each(-21, 21), 10))
}

test "the bounds hold while the drift wanders within its allowance" (seed: u32) {
  // Each second gains between `slowest` ticks and 100 more, which is a wander of 100 ppb.
  var rng = random.new(seed), offsets: List<Int> = [0], brackets = List<Bracket>()
  slowest = rng.between(-400_000, 400_000)
  count = rng.between(1, 32)
  turn = rng.below(64)
  for i in 0..64 {
    offsets.push(offsets[i] + slowest + if i < turn { 0 } else { 100 })
  }

  for i in reverse 0..count {
    exchange = exchange_at((i + 1) * second, offsets[i], out: rng.below(99), back: rng.below(99))
    brackets.push(Bracket.of(exchange, 0))
  }

  bounds = Bounds.of(brackets, one / 10_000_000 + 1) else panic("no bounds")
  for i, offset in offsets {
    (least, greatest) = bounds.offsets((i + 1) * second)
    expect least <= offset <= greatest
  }
}
