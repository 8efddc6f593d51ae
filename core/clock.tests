import ./units { max_time }

fn ahead_by(ticks: Int) -> Line { Line { offset: fine(ticks) } }

test "the first reading is the estimate, drift and all" {
  var clock = Clock()
  line = Line { offset: fine(-400), drift: one / 10_000 }
  expect clock.read(line, 1_000_000, 0) == 999_700
  expect clock.read(line, 2_000_000, 0) == 1_999_800
}

test "a change in the estimate is made up at 500 ppm, however often the clock is read" {
  change = each(-10, 10)
  step = each(1, 7, 10_000)
  var clock = Clock(), previous: Int = clock.read(ahead_by(50), 0, 0)
  for counter in 0..10_000 by step {
    time = clock.read(ahead_by(50 + change), counter, 0)
    expect time >= previous
    previous = time
  }

  expect clock.read(ahead_by(50 + change), 10_000, 0) == 10_050 + change / 2
  expect clock.read(ahead_by(50 + change), 30_000, 0) == 30_050 + change
}

test "a clock runs forward under an estimate that's far behind, and as slow as can be" {
  var clock = Clock()
  expect clock.read(ahead_by(1 << 60), 0, 0) == 1 << 60
  expect clock.read(Line { drift: -max_drift }, 1_000_000, 0) == (1 << 60) + 999_000
}

test "drift and catching up together stay within 0.1% of the counter's pace" {
  sign = each(1, -1)
  var clock = Clock()
  expect clock.read(ahead_by(1 << 40), 0, 0) == 1 << 40
  steep = Line { offset: fine((1 << 40) + sign * 5_000), drift: sign * one * 8 / 10_000 }
  expect clock.read(steep, 1_000_000, 0) == (1 << 40) + 1_000_000 + sign * 1_000
}

test "a reading that's refused leaves the clock alone" {
  var clock = Clock()
  expect clock.read(ahead_by(-5), 4, 0) fails :out_of_range
  expect clock.read(ahead_by(5), 100, 0) == 105
  expect clock.read(ahead_by(5), 99, 0) fails :counter_went_back
  expect clock.read(ahead_by(5), max_time, 0) fails :out_of_range
  expect clock.read(ahead_by(5), 100, 0) == 105
}

test "the counter for a time is the first at which the clock would read it" {
  drift = each(-max_drift, -one / 25_000, 0, max_drift)
  line = Line { offset: fine(each(-10, 0, 1, 10)) + one / 3, drift }
  var clock = Clock()
  if each(true, false) { _ = clock.read(Line {}, 100, 0) }

  // The clock has caught up before the end, and passes over a tick or repeats one on the way.
  var counter = 101
  for tick in 120..30_000 {
    while round_to_tick(time_at(clock.last, line, counter)) < tick { counter += 1 }
    expect counter_at(clock.last, line, tick) == counter
  }
}

test "a delay is in the counter's ticks, and a counter that's less than it is refused" {
  var clock = Clock()
  line = Line { offset: fine(5_000), drift: one / 10_000 }
  expect clock.read(line, 999_999, 1_000_000) fails :out_of_range
  expect clock.read(line, 1_000_000, 1_000_000) == 5_000
  expect clock.read(line, 3_000_000, 1_000_000) == 2_005_200
  expect clock.read(line, 999_999, 1_000_000) fails :out_of_range
}

test "when the delay is raised, a clock stands still until a sample is sensed after the last" {
  var clock = Clock()
  expect clock.read(ahead_by(50), 1_000, 100) == 950
  expect [1_000, 1_199, 1_200, 1_201].map(counter => clock.read(ahead_by(50), counter, 300))
    == [950, 950, 950, 951]
}

test "samples are read in the order that they were taken, whichever way the delay changes" {
  var clock = Clock()
  _ = clock.read(Line {}, 1_000, 100)
  expect clock.read(Line {}, 999, each(0, 300)) fails :counter_went_back
  expect clock.read(Line {}, 1_001, 0) == 1_001
}
