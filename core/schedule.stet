// Goes through a plan, and finds the counter at which to trigger each sample.
//
// Triggers follow the estimate of the master's time as readings do, but on a clock of their own,
// since they run ahead of the counter and readings may lag behind it.

must not panic

import ../packet { Term }
import ./clock { Line, Mark, counter_at, time_at }
import ./plan { BadPlan, Plan, count_due_by, due, fault_in }
import ./units { FineTime, Ticks, Time, max_time, round_to_tick }

// A sample, and the counter to trigger it at. `missed` is how many were since the last trigger.
pub data Slot { number: Int, due: Time, counter: Time, missed: Int }

pub type Schedule {
  pub readonly plan: Plan,

  // Every sample before this one has been given or missed.
  pub readonly next: Int = 0,
  pub readonly last: Slot? = none,

  // How far the triggers' clock has been run. Without a mark, the next trigger may jump.
  pub readonly mark: Mark? = none,

  // For the tally. `only_term` is the one that every trigger has had, if there is one.
  pub readonly given: Int = 0,
  pub readonly worst_uncertainty: Ticks = 0,
  pub readonly only_term: Term? = none,
}
  claim fault_in(@plan) is none and 0 <= @given <= @next <= @plan.count
  claim if @last is some(last) { 0 <= last.number < @next }

pub fn Schedule.new(plan: Plan) -> Schedule fails BadPlan {
  if fault_in(plan) is some(fault) { fail fault }
  Schedule { plan }
}

pub fn Schedule.is_finished(self) -> Bool { @next == @plan.count }

pub fn Schedule.allow_jump(edit self) { @mark = none }

// Passes over the samples that it's too late for. Returns the next one, if there is one and it's no
// more than `notice` ahead of `now`.
pub fn Schedule.advance(edit self, target: Line, now: Time, notice: Time) -> Slot? {
  spent = max(now, @mark?.counter else @last?.counter else now)
  @next = max(@next, count_due_by(@plan, round_to_tick(time_at(@mark, target, spent))))
  if @is_finished() { return none }

  time = Time(due(@plan, @next))
  counter = counter_at(@mark, target, time)
  horizon = min(now + notice, max_time)
  if counter > horizon {
    // The host may not be back until then, so no later estimate can bring a trigger sooner.
    if @mark is not none and horizon > spent { @mark = run_to(@mark, target, horizon) }
    return none
  }

  first_not_given = if @last is some(last) { last.number + 1 } else { 0 }
  slot = Slot { number: @next, due: time, counter: Time(counter), missed: @next - first_not_given }
  @mark = run_to(@mark, target, slot.counter)
  @last = slot
  @next += 1
  @given += 1
  slot
}

// Takes note of what the trigger for the latest slot said.
pub fn Schedule.record(edit self, uncertainty: Ticks, term: Term?) {
  @worst_uncertainty = max(@worst_uncertainty, uncertainty)
  @only_term = if @given == 1 or term == @only_term { term } else { none }
}

fn run_to(last: Mark?, target: Line, counter: Time) -> Mark {
  Mark { counter, time: FineTime(time_at(last, target, counter)) }
}
