import ./exchange { Arrival, exchange_at }
import ./units { max_time, second }

const term = Term { master: 1, boot: 0, number: 1 }

// Has had an exchange in each of the first `count` seconds, with a master that's 7,000 ahead.
fn servo_after(count: Size) -> Servo {
  var servo = Servo(10 * second, 0, 0)
  for i in 1..=count { expect servo.add(term, exchange_at(i * second, 7_000)) }
  servo
}

fn Servo.offset_at(self, counter: Time) -> Int? {
  Int(round_to_tick((try @line).time_at(counter)) - counter)
}

test "it takes four exchanges to set the line" {
  expect servo_after(3).line is none and not servo_after(3).is_settled()
  servo = servo_after(each(4, 32, 100))
  expect servo.line == Line { offset: fine(7_000), drift: 0 } and servo.round_trip == 1_000
}

test "the servo finds the drift, however long each turnaround took, and at any time" {
  start = each(second, max_time - 100 * second)
  var servo = Servo(10 * second, 2, 0)
  for i in 0..40 {
    // The master gains 100 ppm.
    turnaround = i % 5 * 10_000_000
    exchange = exchange_at(start + i * second, i * 100_000)
    arrived = exchange.request.at + turnaround + turnaround / 10_000
    expect servo.add(term, Exchange {
      ..exchange,
      request_left: exchange.request_left + turnaround,
      request: Arrival { at: arrived, correction: 0 },
    })
  }

  expect servo.offset_at(start + 50 * second) == 5_000_000
  expect servo.line is some(line) and (line.drift - one / 10_000).abs() <= 1
  expect (servo.round_trip - 1_000).abs() <= 1
}

test "only the last 32 exchanges count" {
  var servo = Servo(10 * second, 0, 0)
  for i in 1..=33 {
    expect servo.add(term, exchange_at(i * second, if i == 1 { 7_400 } else { 7_000 }))
    if i >= 4 { expect (servo.offset_at(i * second) == 7_000) == (i == 33) }
  }
}

test "a new term, a long gap or a jump starts the history again, and the old line runs on" {
  (new_term, start, offset) =
    each((Term { ..term, number: 2 }, 9, 7_100), (term, 19, 7_100), (term, 9, 9_000_000))

  var servo = servo_after(8)
  for i in 0..4 {
    expect servo.offset_at(0) == 7_000
    expect servo.add(new_term, exchange_at((start + i) * second, offset))
    expect servo.is_settled() == (i == 3)
  }

  expect servo.offset_at(0) == offset
}

test "a wild timestamp empties the history, and leaves the line where it was" {
  var servo = servo_after(8)
  for i in 9..20 {
    expect servo.add(term, exchange_at(i * second, if i == 9 { 5 * second } else { 7_000 }))
    expect servo.offset_at(i * second) == 7_000
  }

  expect servo.is_settled()
}

test "an exchange that's impossible or stale is left out" {
  good = exchange_at(20 * second, 7_000)
  exchange = each(
    Exchange { ..good, request: Arrival { ..good.request, correction: 2_000 } },
    Exchange { ..good, request_left: good.sync.at - 1 },
    Exchange { ..exchange_at(31 * second, 7_000), sync_left: good.sync_left, sync: good.sync },
    Exchange { ..good, sync: Arrival { at: max_time, correction: max_time } },
    exchange_at(20 * second, 7_000, out: 11 * second),
    exchange_at(14 * second, 7_000),
  )

  var servo = servo_after(15)
  expect not servo.add(term, exchange)
  expect servo == servo_after(15)
}

test "a long wait in a switch with a fast oscillator doesn't pass for a short round trip" {
  var servo = servo_after(20)

  // The switch is 100 ppm fast, so it reports a tenth of a second as 10,000 ticks too long.
  good = exchange_at(21 * second, 7_000)
  sync = Arrival { ..good.sync, correction: 100_010_000 }
  expect servo.add(term, Exchange { ..good, sync_left: good.sync_left - 100_000_000, sync })
  expect servo.offset_at(21 * second) == 7_000 and servo.round_trip == 1_000
}

test "a master that's more than 1,000 ppm fast is never settled on" {
  var servo = Servo(10 * second, 0, 0)
  for i in 1..40 {
    expect servo.add(term, exchange_at(i * second, i * 1_010_000))
    expect servo.line is none
  }
}

test "a master that's 990 ppm out is followed, but only 499 ppm of its pace is carried on" {
  sign = each(1, -1)
  var servo = Servo(10 * second, 0, 0)
  for i in 1..=5 {
    expect servo.add(term, exchange_at(i * second, sign * i * 990_000))
  }

  expect servo.offset_at(6 * second) == sign * 5_940_000

  // The two lines meet in the middle of the history.
  servo.take_over()
  expect servo.line == servo.own_line
  expect servo.offset_at(3 * second) == sign * 2_970_000
  expect servo.offset_at(4 * second) == sign * (2_970_000 + 499_000)
}

test "of a pace that may be all queue, only 200 ppm is carried on" {
  sign = each(1, -1)
  var servo = Servo(10 * second, 0, 0)

  // There's no drift. One path gets longer as the other gets shorter.
  for i in -2..=2 {
    (out, back) = (2_000_000 - sign * i * 900_000, 2_000_000 + sign * i * 900_000)
    expect servo.add(term, exchange_at((i + 3) * second, 7_000, out, back))
  }

  expect servo.offset_at(4 * second) == 7_000 + sign * 900_000
  servo.take_over()
  expect servo.offset_at(4 * second) == 7_000 + sign * 200_000
}

test "exchanges that are each possible, but not all together, start the history again" {
  // Each gains 400 ticks more than any master could, and its bracket is 1,000 wide.
  var servo = Servo(10 * second, 0, 0)
  for i in 1..=5 {
    expect servo.add(term, exchange_at(i * second, i * 1_000_400))
    expect servo.is_settled() == (i == 4)
  }
}

test "round trips that differ by less than the timestamps' error count about equally" {
  var servo = Servo(10 * second, 2_000, 0)
  for i in 1..=9 {
    (offset, out) = if i % 2 == 1 { (7_000, 500) } else { (7_090, 504) }
    expect servo.add(term, exchange_at(i * second, offset, out, back: out))
  }

  expect servo.offset_at(5 * second) == 7_040
}

test "a time is taken up on six exchanges that are within the tolerance, or on a full history" {
  expect not servo_after(5).can_take_up(second) and servo_after(6).can_take_up(500)
  expect not servo_after(31).can_take_up(499) and servo_after(32).can_take_up(0)
}

test "a time that's taken up goes on from that moment, at the counter's pace" {
  var servo = Servo(10 * second, 0, 0)
  for i in 1..=6 { expect servo.add(term, exchange_at(i * second, i * 100_000)) }
  servo.take_up(7 * second)
  expect servo.own_line == Line { offset: fine(700_000) } and servo.line == servo.own_line
}
