// Goes through a plan, and finds the counter at which to trigger each sample.
//
// Triggers follow the estimate of the master's time as readings do, but on a clock of their own,
// since they run ahead of the counter and readings may lag behind it. That clock finds when each
// sample is to be sensed, and the trigger comes the filter's delay later.

must not panic

import ../packet { Term }
import ./clock { Line, Mark, counter_at, counter_is_first, max_stray, time_at }
import ./plan { BadPlan, Plan, count_due_by, due, due_time, dues_rise, fault_in, is_sound }
import ./units { FilterDelay, FineTime, Instant, Ticks, Time, max_time, one, round_to_tick }

// A sample, and the counter to trigger it at. `missed` is how many were since the last trigger.
pub data Slot { number: Int, due: Time, counter: Time, missed: Int, delay: FilterDelay }

pub fn Slot.sensed(self) -> Instant { @counter - @delay }

pub type Schedule {
  pub readonly plan: Plan,

  // Every sample before this one has been given or missed.
  pub readonly next: Int = 0,
  pub readonly last: Slot? = none,

  // How far the triggers' clock has been run. Without a mark, the next trigger may jump.
  pub readonly mark: Mark? = none,

  // For the tally. `only_term` is the one that every trigger has had, if there is one.
  pub readonly given: Int = 0,
  pub readonly worst_uncertainty: Ticks = 0,
  pub readonly only_term: Term? = none,
}
  claim is_sound(@plan) and 0 <= @given <= @next <= @plan.count
  claim if @last is some(last) { 0 <= last.number < @next }

  // The clock has kept pace since the last trigger, and has yet to reach the next sample.
  claim if @mark is some(mark) {
    @last is some(last) and has_kept_pace(last, mark) and is_short_of(mark, @plan, @next)
  }

pub fn Schedule.new(plan: Plan) -> Schedule fails BadPlan {
  if fault_in(plan) is some(fault) { fail fault }
  Schedule { plan }
}

pub fn Schedule.is_finished(self) -> Bool { @next == @plan.count }

pub fn Schedule.allow_jump(edit self) { @mark = none }

// Passes over the samples that it's too late for. Returns the next one, if there is one and it's no
// more than `notice` ahead of `now`.
pub fn Schedule.advance(
  edit self,
  target: Line,
  now: Time,
  notice: Time,
  delay: FilterDelay,
) -> Slot? {
  claim @plan == old @plan and @next >= old @next
  claim if result is some(slot) {
    @last == slot and @given == old @given + 1 and @mark is not none
  } else {
    @last == old @last and @given == old @given and (@mark is none) == (old @mark is none)
  }

  claim if result is some(slot) {
    old @next <= slot.number
      and @next == slot.number + 1
      and slot.due == due_time(@plan, slot.number)
      and now < slot.counter <= now + notice
      and slot.delay == delay
      and slot.missed == slot.number - (old @last?.number else -1) - 1
      and if old @last is some(last) { slot.counter > last.counter }
  }

  // It doesn't jump, and it misses nothing unless the counter or the last trigger has overtaken its
  // clock. A trigger can only do that if the delay has been lowered.
  claim if result is some(slot) and old @last is some(last) and old @mark is not none {
    is_steady(last, slot)
  }

  claim if old @mark is some(mark)
      and old @last is some(last)
      and max(now, last.counter) - delay <= mark.counter {
    @next - @given == old @next - old @given
  }

  claim if @mark is some(mark) {
    if result is some(slot) {
      mark.counter == slot.counter - delay
    } else {
      @is_finished() or mark.counter >= min(now + notice, max_time) - delay
    }
  }

  claim if old @mark is some(before) { @mark is some(mark) and mark.counter >= before.counter }

  // On a level estimate that's right to a tick, so are its triggers, unless it has a gap to close.
  claim every ahead: Int {
    if target.drift == 0
        and (target.offset - ahead * one).abs() <= one
        and (old self).is_on(ahead) {
      @is_on(ahead) and if result is some(slot) { (slot.sensed() + ahead - slot.due).abs() <= 1 }
    }
  }

  too_late = max(now, @last?.counter else now) - delay
  spent = max(too_late, @mark?.counter else too_late)
  passed = count_due_by(@plan, round_to_tick(time_at(@mark, target, spent)))
  prove if @mark is some(mark) and too_late <= mark.counter { passed <= @next } by {
    if passed > @next { dues_rise(@plan, @next, passed - 1) }
  }

  prove if @mark is some(mark) { is_short_of(mark, @plan, max(@next, passed)) } by {
    dues_rise(@plan, @next, max(@next, passed))
  }

  @next = max(@next, passed)
  if @is_finished() { return none }

  proof dues_rise(@plan, @next, @plan.count - 1)
  proof dues_rise(@plan, passed, @next)
  proof dues_rise(@plan, @next, @next + 1)
  time = Time(due(@plan, @next))
  sensed = counter_at(@mark, target, time)
  horizon = min(now + notice, max_time) - delay
  proof counter_is_first(@mark, target, time, spent)
  if sensed > horizon {
    // The host may not be back until then, so no later estimate can bring a trigger sooner.
    if @mark is some(mark) and horizon > mark.counter {
      proof counter_is_first(@mark, target, time, horizon)
      @mark = run_to(@mark, target, horizon)
    }

    return none
  }

  first_not_given = if @last is some(last) { last.number + 1 } else { 0 }
  missed = @next - first_not_given
  slot = Slot { number: @next, due: time, counter: Time(sensed + delay), missed, delay }
  proof counter_is_first(@mark, target, time, slot.sensed())
  proof counter_is_first(@mark, target, time, slot.sensed() - 1)
  @mark = run_to(@mark, target, slot.sensed())
  @last = slot
  @next += 1
  @given += 1
  slot
}

// Takes note of what the trigger for the latest slot said.
pub fn Schedule.record(edit self, uncertainty: Ticks, term: Term?) {
  @worst_uncertainty = max(@worst_uncertainty, uncertainty)
  @only_term = if @given == 1 or term == @only_term { term } else { none }
}

fn run_to(last: Mark?, target: Line, counter: Instant) -> Mark {
  proved require if last is some(mark) { counter >= mark.counter and mark.time.abs() <= 1 << 104 }

  Mark { counter, time: FineTime(time_at(last, target, counter)) }
}

// Whether it has no gap to close to a time that's `ahead` of the counter.
pub spec fn Schedule.is_on(self, ahead: Int) -> Bool {
  if @mark is some(mark) { (mark.time - (mark.counter + ahead) * one).abs() <= one }
}

// From one sample's sensing to the next's, the due time advances within 0.1% of the counter's
// advance, give or take two ticks.
pub spec fn is_steady(last: Slot, next: Slot) -> Bool {
  advance = next.sensed() - last.sensed()
  1000 * (next.due - last.due - advance).abs() <= advance + 2000
}

spec fn has_kept_pace(last: Slot, mark: Mark) -> Bool {
  elapsed = mark.counter - last.sensed()
  elapsed >= 0
    and (mark.time - (last.due + elapsed) * one).abs() <= (elapsed + 1) * max_stray + one / 2
}

spec fn is_short_of(mark: Mark, plan: Plan, number: Int) -> Bool {
  mark.time < due_time(plan, number) * one - one / 2
}
