// Rule 9: each of a plan's samples is given once or counted as missed once, in order, at counters
// that always rise.

import ../clocksync { Plan, Recorder, Tally, Term, Time, Trigger }
import ../core/units { max_time }
import ./calls { Call, holds, make }

// This holds for as long as a plan is kept, whatever else happens. The tally says what the triggers
// did, and once the plan is finished, it has every sample.
pub fn account_for_samples(edit recorder: Recorder, plan: Plan, calls: [Call]) {
  recorder.set_plan(plan)
  var last: Trigger? = none, first_term: Term? = none
  var tally = Tally { given: 0, missed: 0, worst_uncertainty: 0, has_one_term: true }
  for call in calls {
    invariant recorder.plan_in_hand() is some(schedule)
      and schedule.plan == plan
      and schedule.last?.number == last?.number
      and schedule.last?.counter == last?.counter
      and schedule.only_term == tally.term
    invariant if last is some(before) {
      tally.given >= 1
        and tally.given + tally.missed == before.number + 1
        and tally.term == if tally.has_one_term { first_term } else { none }
    } else {
      tally.given == 0 and tally.missed == 0 and tally.has_one_term and tally.term is none
    }

    invariant recorder.tally() is some(told) and agrees(told, tally)

    if call is :set_plan(_) | :cancel_plan { continue }
    outcome = make(edit recorder, call)
    if call is :ask(now) and outcome is :answer(:trigger(trigger)) {
      holds(proof_only(is_next(trigger, last, plan)))
      holds(proof_only(now < trigger.counter <= now + recorder.interval()))
      if last is none { first_term = trigger.term }
      last = trigger
      has_one_term = tally.has_one_term and trigger.term is not none and trigger.term == first_term
      tally = Tally {
        given: tally.given + 1,
        missed: tally.missed + trigger.missed,
        worst_uncertainty: max(tally.worst_uncertainty, trigger.uncertainty),
        has_one_term,
        term: if has_one_term { first_term } else { none },
      }
    }

    told = recorder.tally()
    holds(proof_only(told is some(so_far) and agrees(so_far, tally)))
    if outcome is :answer(answer) and told is some(so_far) {
      holds(proof_only(answer is not :no_plan))
      spec is_all = so_far.given + so_far.missed == plan.count
      holds(proof_only(answer is :trigger(_) or (answer is :finished) == is_all))
    }
  }
}

// Sample n is due at start + n × T / S, rounded down.
spec fn is_next(trigger: Trigger, last: Trigger?, plan: Plan) -> Bool {
  Trigger { number, due, counter, missed, .. } = trigger
  since_start = due - plan.start
  missed >= 0
    and number < plan.count
    and since_start * plan.rate.samples <= number * plan.rate.ticks
    and number * plan.rate.ticks < (since_start + 1) * plan.rate.samples
    and if last is some(before) {
      number == before.number + 1 + missed and counter > before.counter
    } else {
      number == missed
    }
}

// Samples may have been missed since the last trigger, which the next one will report.
spec fn agrees(told: Tally, from_triggers: Tally) -> Bool {
  told.missed >= from_triggers.missed and told == Tally { ..from_triggers, missed: told.missed }
}

// After a trigger, and until the plan is changed or a jump is allowed, triggers carry on, and the
// moments at which their samples are sensed never jump. A host is in time if it asks by the last
// trigger's counter, or within an interval of being told to wait, and doesn't lower the delay. For
// as long as it is, it misses none.
pub fn carry_on(edit recorder: Recorder, first: Time, calls: [Call]) {
  :trigger(opening) = recorder.next_trigger(first) else return
  var last = opening
  spec var deadline: Int = opening.counter, is_in_time = true
  spec var last_sensed: Int = recorder.sensed(opening.counter)
  spec missed = recorder.tally()?.missed
  for call in calls {
    invariant recorder.plan_in_hand() is some(schedule)
      and schedule.last is some(slot)
      and slot.due == last.due
      and slot.counter == last.counter
      and slot.sensed() == last_sensed
      and schedule.mark is some(mark)
      and if is_in_time {
        schedule.next == slot.number + 1
          and deadline >= last.counter
          and (schedule.is_finished()
            or mark.counter + recorder.filter_delay() >= min(deadline, max_time))
      }

    invariant if is_in_time { recorder.tally()?.missed == missed }

    if call is :set_plan(_) | :cancel_plan | :allow_jump { continue }
    spec is_lowered = call is :set_delay(delay) and delay < recorder.filter_delay()
    spec is_in_time = is_in_time and not is_lowered
    outcome = make(edit recorder, call)
    if call is :ask(now) and outcome is :answer(answer) {
      spec is_in_time = is_in_time and now <= deadline
      holds(proof_only(answer is :trigger(_) | :wait | :finished))
      holds(proof_only(if is_in_time { recorder.tally()?.missed == missed }))
      if answer is :wait {
        spec deadline = max(deadline, now + recorder.interval())
      }

      if answer is :trigger(trigger) {
        spec advance = recorder.sensed(trigger.counter) - last_sensed
        holds(proof_only(1000 * ((trigger.due - last.due - advance).abs() - 2) <= advance))
        holds(proof_only(if is_in_time { trigger.missed == 0 }))
        spec deadline = trigger.counter
        spec last_sensed = recorder.sensed(trigger.counter)
        last = trigger
      }
    }
  }
}

// Two recorders that differ only in their plans give the same packets and readings, and go on
// differing only in that. So plans and triggers change no reading.
pub fn ignore_plans(edit with_plan: Recorder, edit without: Recorder, call: Call) {
  proved require with_plan.is_same_but_for_plan(without)

  claim with_plan.is_same_but_for_plan(without)

  outcome = make(edit with_plan, call)
  if call is :set_plan(_) | :cancel_plan | :ask(_) { return }
  other = make(edit without, call)

  // The memories are the largest part of the two runs, and are only quick to compare call by call.
  prove with_plan.past() == without.past() by { cases call }
  holds(proof_only(outcome == other))
}
