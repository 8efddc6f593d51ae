// The clock that samples are stamped by. The estimate of the master's time moves with every
// exchange, in either direction, and this follows it by running a little fast or slow.

must not panic

import ./units {
  Drift, FilterDelay, FineTime, Instant, Rounding, Time, fine, max_drift, max_pace, max_time, one,
  round_to_tick,
}

// 500 ppm: how much faster or slower than the estimate the clock may run while it catches up.
const max_slew = one / 2000

// 0.1%: how far from the counter's pace the clock may run, with drift and catching up together.
pub const max_stray = one / 1000

// An estimate of the master's time at every reading of the counter. The offset is for a reading
// of 0, and is in fixed point.
pub data Line { offset: FineOffset = 0, drift: Drift = 0 }

pub type FineOffset = i128 where -(1 << 105) <= it <= 1 << 105

// A line that a master may give out as its time. No follower could keep up with a steeper one.
pub type MasterLine = Line where -max_pace <= it.drift <= max_pace

pub fn Line.time_at(self, counter: Instant) -> FineTime {
  fine(counter) + @offset + i128(counter) * @drift
}

// If a master's counter and a follower's are within 500 ppm, the master's time runs within the
// drift that the follower allows for, whatever pace the master took over.
pub proof fn master_can_be_followed(line: MasterLine, from: Time, to: Time, follower_ticks: Time) {
  require 2000 * (to - from - follower_ticks).abs() <= follower_ticks

  claim (line.time_at(to) - line.time_at(from) - follower_ticks * one).abs()
    <= follower_ticks * max_drift
}

// Only the last reading ties the clock down, and not the arrival of a packet. So samples that
// waited in a buffer can be stamped after later packets have been handled.
pub type Clock {
  // The latest moment at which a sample that it read was sensed.
  pub readonly last: Mark? = none,

  // The counter at which the last of them was taken.
  pub readonly taken: Time = 0,
}

// The fraction is kept, or a clock that's read on every tick could never gain or lose one.
pub data Mark { counter: Instant, time: FineTime }

pub type Refusal = counter_went_back | out_of_range

pub fn Clock.new() -> Clock { Clock {} }

// Returns the time at which a sample that was taken at `counter` was sensed. If the delay has been
// raised, that may be before the last one was, and the clock then stands still.
pub fn Clock.read(edit self, target: Line, counter: Time, delay: FilterDelay) -> Time
    fails Refusal {
  // The moment that it's run to, and how far that is from the last.
  spec moment = max(counter - delay, old @last?.counter else 0)
  spec elapsed = moment - (old @last?.counter else 0)

  claim if fails { self == old self }
  claim if counter < delay { fails :out_of_range }
  claim if succeeds {
    @taken == counter and @last is some(mark) and mark.counter == moment and result == mark.tick()
  }

  // Once it has started, it refuses only a counter that went back or is less than the delay, or a
  // time near the end of time.
  claim if old @last is some(mark)
      and counter >= max(old @taken, delay)
      and 0 <= mark.tick() < max_time - 2 * elapsed {
    succeeds
  }

  // It keeps within 0.1% of the counter's pace, so it neither runs backward nor jumps.
  claim if succeeds and old @last is some(mark) {
    counter >= old @taken
      and result >= mark.tick()
      and 999 * elapsed - 1000 <= 1000 * (result - mark.tick())
      and 1000 * (result - mark.tick()) <= 1001 * elapsed + 1000
      and if elapsed == 0 { result == mark.tick() }
  }

  claim if succeeds and old @last is none {
    result == round_to_tick(target.time_at(counter - delay))
  }

  // With no drift, any error falls by a tick in every 2,001, down to the target's own.
  claim every ahead: Int, rounding: Rounding {
    if succeeds
        and old @last is some(mark)
        and (target.offset - ahead * one).abs() <= rounding * one
        and target.drift == 0 {
      (result - moment - ahead).abs()
        <= max((mark.tick() - mark.counter - ahead).abs() - elapsed / 2001, rounding)
    }
  }

  if counter < delay { fail :out_of_range }
  if counter < @taken { fail :counter_went_back }
  latest = max(counter - delay, @last?.counter else 0)
  reached = FineTime.of(time_at(@last, target, latest)) else fail :out_of_range
  tick = Time.of(round_to_tick(reached)) else fail :out_of_range
  @last = Mark { counter: latest, time: reached }
  @taken = counter
  tick
}

// Where a clock has got to at `counter`, in fixed point, on its way from `last` toward the target.
pub fn time_at(last: Mark?, target: Line, counter: Instant) -> i128 {
  proved require if last is some(mark) { counter >= mark.counter }

  claim if last is some(mark) {
    (result - mark.time - (counter - mark.counter) * one).abs()
      <= (counter - mark.counter) * max_stray
  } else {
    result == target.time_at(counter)
  }

  time: i128 = target.time_at(counter)
  mark = last else return time
  elapsed = i128(counter - mark.counter)
  time.clamp(mark.time + elapsed * slowest(target), mark.time + elapsed * fastest(target))
}

// The first counter at which that clock reads `tick` or more. It may be out of range.
pub fn counter_at(last: Mark?, target: Line, tick: Time) -> i128 {
  goal = fine(tick) - one / 2
  on_target = ticks_to_cover(goal - target.offset, one + target.drift)
  mark = last else return on_target
  earliest = mark.counter + ticks_to_cover(goal - mark.time, fastest(target))
  latest = mark.counter + ticks_to_cover(goal - mark.time, slowest(target))
  max(earliest, min(on_target, latest))
}

pub proof fn counter_is_first(last: Mark?, target: Line, tick: Time, counter: Instant) {
  require if last is some(mark) { counter >= mark.counter }

  claim (counter >= counter_at(last, target, tick))
    == (time_at(last, target, counter) >= tick * one - one / 2)

  // The clock's time is the middle one of three lines, and each reaches the goal once.
  goal = fine(tick) - one / 2
  covers(goal - target.offset, one + target.drift, counter)
  if last is some(mark) {
    covers(goal - mark.time, fastest(target), counter - mark.counter)
    covers(goal - mark.time, slowest(target), counter - mark.counter)
  }
}

// How much time passes for each tick of the counter, in fixed point.
type Pace = Int where one - max_stray <= it <= one + max_stray

fn slowest(target: Line) -> Pace { one + max(target.drift - max_slew, -max_stray) }

fn fastest(target: Line) -> Pace { one + min(target.drift + max_slew, max_stray) }

fn ticks_to_cover(time: i128, pace: Pace) -> i128 {
  require -(1 << 111) <= time <= 1 << 111

  (time - 1).floor_div(pace) + 1
}

proof fn covers(time: i128, pace: Pace, ticks: Int) {
  require -(1 << 111) <= time <= 1 << 111

  claim (ticks >= ticks_to_cover(time, pace)) == (ticks * pace >= time)
}

pub spec fn Mark.tick(self) -> i128 { round_to_tick(@time) }
