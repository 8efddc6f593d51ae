import random
import ./units { second }

// A point for each of the last `count` intervals, on a line that gains `gain` in each.
fn on_a_line(count: Size, interval: Int, gain: Int) -> List<Point> {
  List.filled_by(count, i => Point { time: -i * interval, offset: -i * gain, round_trip: 1_000 })
}

fn Fit.newest_offset(self) -> F64 { (F64(@offset) - F64(@drift) * F64(@time)) / F64(one) }

test "one exchange gives an offset, and no drift" {
  expect fit([Point { round_trip: 9 }], 0) == Fit { time: 0, offset: 0, drift: 0 }
}

test "points on a line give that line, over a short history or a very long one" {
  interval = each(1_000_000, second, 1 << 40)
  gain = interval / each(-4_096, 65_536)
  found = fit(on_a_line(each(2, 4, max_points), interval, gain), 0)
  expect (F64(found.drift) - F64(gain) / F64(interval) * F64(one)).abs() <= 1.0
  expect found.newest_offset().abs() < 0.1
}

test "offsets that are a tick apart show no drift, but two ticks do" {
  gain = each(-1, 1)
  expect fit(on_a_line(2, 1 << 20, gain), 16).drift == 0
  expect fit(on_a_line(3, 1 << 20, gain), 16).drift == gain * (one >> 20)
}

test "four exchanges that met no queue outweigh all the rest" {
  var points = on_a_line(max_points, second, 20_000)
  for i, edit point in points {
    if i % 8 != 5 {
      point.round_trip += 10_000 + 100 * i
      point.offset -= 5_000 + 50 * i
    }
  }

  found = fit(points, 16)
  expect found.newest_offset().abs() < 1.0
}

test "a slope that no oscillator has is held to the limit" {
  expect fit(on_a_line(4, 1_000, 2), 0).drift == max_drift
  expect fit(on_a_line(4, 1_000, -1_000_000), 0).drift == -max_drift
}

test "the fit agrees with weighted least squares in floating point" (seed: u32) {
  var rng = random.new(seed), points = on_a_line(rng.between(4, max_points), second, 20_000)
  for edit point in points {
    (out, back) = (rng.below(30_000), rng.below(30_000))
    point.round_trip += out + back
    point.offset += (back - out) / 2
  }

  trips = points.map(point => point.round_trip).sorted()
  scale = trips[3] - trips[0] + 17
  var w = 0.0, x = 0.0, y = 0.0, xx = 0.0, xy = 0.0
  for point in points {
    weight = F64(256 * scale / (scale + point.round_trip - trips[0])).powi(2)
    w += weight
    x += weight * F64(point.time)
    y += weight * F64(point.offset)
    xx += weight * F64(point.time) * F64(point.time)
    xy += weight * F64(point.time) * F64(point.offset)
  }

  drift = (w * xy - x * y) / (w * xx - x * x)
  found = fit(points, 16)
  expect (F64(found.drift) - drift * F64(one)).abs() <= 2.0
  expect (found.newest_offset() - (y - drift * x) / w).abs() < 0.1
}
