// When each sample of a recording is due, in the time that the recorders share.

must not panic

import ./units { Time, max_time }

pub type RatePart = Int where 1 <= it <= 1 << 40

// So many samples in so many ticks. A period needn't be a whole number of ticks.
pub data Rate { samples: RatePart, ticks: RatePart }

// Sample n, from 0, is due at `start + n * rate.ticks / rate.samples`, rounded down.
pub data Plan { start: Time, count: Int, rate: Rate }

pub type BadPlan = no_samples | too_fast | out_of_range

BadPlan is Shown {
  fn text(self) -> Text {
    match self {
      :no_samples => "the plan has no samples"
      :too_fast => "the plan's samples are less than two ticks apart"
      :out_of_range => "the plan's last sample is due beyond the range of times"
    }
  }
}

// The master's time can pass two ticks in one of the counter's, so samples that were a tick apart
// could need the same trigger.
pub fn fault_in(plan: Plan) -> BadPlan? {
  claim (result is none) == is_sound(plan)

  if plan.count < 1 { return :no_samples }
  if plan.rate.ticks < 2 * plan.rate.samples { return :too_fast }
  if due(plan, plan.count - 1) > max_time { return :out_of_range }
  none
}

pub fn due(plan: Plan, number: Int) -> i128 {
  require number >= 0

  claim result == due_time(plan, number)

  plan.start + i128(number) * plan.rate.ticks / plan.rate.samples
}

// How many of the samples are due at `time` or before it.
pub fn count_due_by(plan: Plan, time: i128) -> Int {
  proved require is_sound(plan)

  claim 0 <= result <= plan.count
  claim if result > 0 { due_time(plan, result - 1) <= time }
  claim if result < plan.count { due_time(plan, result) > time }

  if time < plan.start { return 0 }
  if time >= max_time { return plan.count }
  last = ((time + 1 - plan.start) * plan.rate.samples - 1) / plan.rate.ticks
  Int(min(last + 1, plan.count))
}

pub spec fn due_time(plan: Plan, number: Int) -> Int {
  plan.start + (number * plan.rate.ticks).floor_div(plan.rate.samples)
}

pub spec fn is_sound(plan: Plan) -> Bool {
  plan.count >= 1
    and plan.rate.ticks >= 2 * plan.rate.samples
    and due_time(plan, plan.count - 1) <= max_time
}

pub proof fn dues_rise(plan: Plan, earlier: Int, later: Int) {
  require is_sound(plan), 0 <= earlier <= later

  claim plan.start <= due_time(plan, earlier) <= due_time(plan, later) - 2 * (later - earlier)
}
