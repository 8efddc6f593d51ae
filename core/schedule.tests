import ./clock { Clock }
import ./plan { Rate }
import ./units { Drift, fine, max_drift, one }

fn ahead_by(ticks: Int) -> Line { Line { offset: fine(ticks) } }

// A sample in every `period` ticks, from time 1,000.
fn every_period(period: Int, count: Int = 1_000_000) -> Schedule {
  Schedule(Plan { start: 1_000, count, rate: Rate { samples: 1, ticks: period } })
}

test "a sample is given from a notice ahead, until the tick before its counter" {
  var schedule = every_period(100)
  expect schedule.advance(ahead_by(300), 649, 50, 0) is none
  expect schedule.advance(ahead_by(300), each(650, 699), 50, 0)
    == Slot { number: 0, due: 1_000, counter: 700, missed: 0, delay: 0 }
}

test "samples that were missed before a wait are reported with the next trigger" {
  var schedule = every_period(100)
  expect schedule.advance(Line {}, 1_200, 50, 0) is none and schedule.next == 3
  expect schedule.advance(Line {}, 1_460, 50, 0)
    == Slot { number: 5, due: 1_500, counter: 1_500, missed: 5, delay: 0 }
}

test "a gap is closed at 500 ppm, however short the period" {
  (gap, period) = (each(-10, 10), each(2, 100, 10_000))
  var schedule = every_period(period)
  _ = schedule.advance(Line {}, 999, 1, 0)
  while schedule.advance(ahead_by(gap), 999, 40_000, 0) is some(slot) {
    closed = min((slot.counter - 1_000) / 2_000, 10)
    expect slot.missed == 0 and (slot.due - slot.counter - gap.sign() * closed).abs() <= 1
    if slot.counter > 22_000 { expect slot.due - slot.counter == gap }
  }
}

test "a new estimate doesn't cost a slow plan the sample that it was told to wait for" {
  var schedule = every_period(10_000_000)
  _ = schedule.advance(Line {}, 999, 100, 0)
  expect schedule.advance(Line {}, 10_000_899, 100, 0) is none
  expect schedule.advance(ahead_by(1_000_000), 10_000_999, 100, 0)
    == Slot { number: 1, due: 10_001_000, counter: 10_001_000, missed: 0, delay: 0 }
}

test "a jump goes on from the last trigger, even if that has yet to fire" {
  var schedule = every_period(100)
  while schedule.advance(Line {}, 999, 501, 0) is not none {}
  schedule.allow_jump()
  if each(true, false) {
    expect schedule.advance(ahead_by(1_000), 999, 10_000, 0)
      == Slot { number: 16, due: 2_600, counter: 1_600, missed: 10, delay: 0 }
  } else {
    expect schedule.advance(ahead_by(-1_000), 999, 10_000, 0)
      == Slot { number: 6, due: 1_600, counter: 2_600, missed: 0, delay: 0 }
  }
}

test "the last time and the last counter can both be used" {
  var schedule = Schedule(Plan { start: max_time, count: 1, rate: Rate { samples: 1, ticks: 2 } })
  expect schedule.advance(ahead_by(-1), max_time - 5, 100, 0) is none and not schedule.is_finished()
  expect schedule.advance(Line {}, max_time - 5, 100, 0)?.counter == max_time
}

test "a delay puts a trigger later, and it's the trigger that's waited for or missed" {
  var schedule = every_period(100)
  expect schedule.advance(Line {}, 1_249, 50, 300) is none and schedule.next == 0
  expect schedule.advance(Line {}, each(1_250, 1_299), 50, 300)
    == Slot { number: 0, due: 1_000, counter: 1_300, missed: 0, delay: 300 }
  expect schedule.advance(Line {}, 1_400, 100, 300)
    == Slot { number: 2, due: 1_200, counter: 1_500, missed: 1, delay: 300 }
}

test "a new delay moves the next trigger, and misses those that it would put by the last one" {
  (delay, number, counter) = each((900, 1, 2_000), (201, 1, 1_301), (200, 2, 1_400), (0, 4, 1_400))

  var schedule = every_period(100)
  expect schedule.advance(Line {}, 999, 2_000, 300)?.counter == 1_300
  if each(true, false) { schedule.allow_jump() }
  expect schedule.advance(Line {}, 999, 2_000, delay)
    == Slot { number, due: 1_000 + 100 * number, counter, missed: number - 1, delay }
}

test "the longest delay works at both ends of the counter's range" {
  delay = 1 << 32
  var early = every_period(100)
  expect early.advance(ahead_by(delay), 0, 1_000, delay)
    == Slot { number: 0, due: 1_000, counter: 1_000, missed: 0, delay }

  var late = Schedule(Plan { start: max_time - delay, count: 2, rate: early.plan.rate })
  expect late.advance(Line {}, max_time - 5, 1_000, delay)?.counter == max_time
  expect late.advance(Line {}, max_time - 5, 1_000, delay) is none and not late.is_finished()
}

// A slow model, which reads a real clock at every tick and looks for the samples one by one.
type Model {
  plan: Plan,
  delay: FilterDelay = 0,
  clock: Clock = Clock(),
  spent: Time = 0,
  next: Int = 0,
  missed: Int = 0,
}

fn Model.due(self) -> Int { @plan.start + @next * @plan.rate.ticks / @plan.rate.samples }

// When a sample that's taken at `counter` is sensed.
fn Model.peek(self, target: Line, counter: Time) -> Time {
  var clock = copy @clock
  clock.read(target, counter - @delay, 0)
}

fn Model.ask(edit self, target: Line, now: Time, notice: Time) -> Slot? {
  from = max(max(now, @spent), (@clock.last?.counter else 0) + @delay)
  while @next < @plan.count and @due() <= @peek(target, from) {
    @next += 1
    @missed += 1
  }

  if @next == @plan.count { return none }
  for counter in from + 1..=now + notice {
    if @peek(target, counter) < @due() { continue }
    missed = replace(edit @missed, 0)
    slot = Slot { number: @next, due: @due(), counter, missed, delay: @delay }
    _ = @clock.read(target, counter - @delay, 0)
    @spent = counter
    @next += 1
    return slot
  }

  if @clock.last is some(mark) {
    _ = @clock.read(target, max(now + notice - @delay, mark.counter), 0)
  }

  none
}

type Step =
  | pass(i8)
  | ask
  | fill
  | estimate(offset: i8, fraction: u8, drift: Drift)
  | jump
  | delay(u8)

test "a schedule agrees with a slow model" (samples: u8, spare: u16, count: u16, steps: [Step]) {
  rate = Rate { samples: Int(samples) + 1, ticks: 2 * (Int(samples) + 1) + spare }
  var model = Model { plan: Plan { start: 100_050, count: Int(count) + 1, rate } }
  var schedule = Schedule(model.plan), target = Line {}, now = 100_000
  for step in steps {
    match step {
      :pass(ticks) => now += ticks
      :estimate(offset, fraction, drift) => target = Line {
        offset: fine(offset) + Int(fraction) * one / 256 - i128(now) * drift,
        drift,
      }
      :delay(ticks) => model.delay = ticks
      :jump => {
        schedule.allow_jump()
        model.clock = Clock()
      }
      :ask | :fill => loop {
        slot = schedule.advance(target, now, 100, model.delay)
        expect slot == model.ask(target, now, 100) and schedule.next == model.next
        if slot is none or step is :ask { break }
      }
    }
  }
}
