// Rule 1: with equal path delays, no drift and correcting switches, the offset is exact, and so are
// the readings and the triggers.

import ../clocksync { Estimate, Term, Time }
import ../core/memory { Spell }
import ../core/plan { is_sound }
import ../core/units { Instant }
import ./calls { Call, Start, holds, make }
import ./link { IdealLink, are_ideal, is_on }
import ./pairing { is_gathered }

// Every estimate of such a master is exact, but for that rounding, and shows no drift. Nothing is
// assumed of any other term's packets.
pub fn estimate_exactly(start: Start, term: Term, link: IdealLink, calls: [Call], counter: Time) {
  proved require are_ideal(calls, term, link)

  var recorder = start.recorder()
  for call in calls {
    invariant is_gathered(recorder.open_round(), start, calls)
    invariant recorder.control_loop().is_exact(term, link.offset, link.rounding)

    _ = make(edit recorder, call)
  }

  if recorder.estimate(counter) is some(estimate) {
    holds(proof_only(if recorder.control_loop().is_measuring(term) { is_exact(estimate, link) }))
  } else {
    holds(proof_only(not recorder.is_settled_on(term)))
  }
}

spec fn is_exact(estimate: Estimate, link: IdealLink) -> Bool {
  (estimate.offset - link.offset).abs() <= link.rounding and estimate.drift_ppb == 0
}

// So are the readings, from when the recorder locks until it leaves that term, holdover included.
// A clock that was already running on another time can't jump, so it has to catch up first. But the
// reading after `allow_jump` always names a term, and is that term's time. A sample that was
// sensed before one that has been read, as it can be once the delay is raised, gets that one's
// time. One from a spell that's over is as exact if the recorder was settled on the term then,
// unless a jump has passed over it, and it names the term that it had.
pub fn read_exactly(start: Start, term: Term, link: IdealLink, calls: [Call]) {
  proved require are_ideal(calls, term, link)

  var recorder = start.recorder()
  spec var previous: (Int, Int)? = none
  spec var has_settled = false, may_jump = false
  for call in calls {
    invariant is_gathered(recorder.open_round(), start, calls)
    invariant recorder.control_loop().is_exact(term, link.offset, link.rounding)
    invariant if recorder.role() is :leader { recorder.control_loop().latest is none }
    invariant if recorder.is_settled_on(term) { has_settled }
    invariant if has_settled {
      recorder.control_loop().runs_on(term, link.offset, link.rounding)
    }

    invariant recorder.last_reading() == previous
    invariant if may_jump { previous is none and recorder.may_next_reading_jump() }
    invariant every counter: Instant {
      if recorder.past().recall(counter) is some(spell) and was_settled(spell, term) {
        is_on(spell.line, link)
      }
    }

    outcome = make(edit recorder, call)
    prove recorder.control_loop().is_exact(term, link.offset, link.rounding) by { cases call }
    spec has_settled =
      recorder.is_settled_on(term) or (has_settled and recorder.control_loop().is_measuring(term))
    spec may_jump = may_jump or call is :allow_jump
    spec previous = if call is :allow_jump { none } else { previous }
    if call is :read(counter) and outcome is :reading(reading) {
      spec sensed = recorder.sensed(counter)
      spec is_held = previous is some((latest, _)) and sensed < latest
      spec error = (reading.time - sensed - link.offset).abs()
      spec is_late = recorder.is_late(counter)
      spec is_settled = if is_late {
        was_settled(recorder.spell_at(counter), term)
      } else {
        has_settled
      }

      spec is_passed_over = is_late and recorder.has_jumped_past(counter)
      holds(proof_only(if reading.status is :locked and reading.term == term { is_settled }))
      holds(proof_only(if is_held { previous is some((_, time)) and reading.time == time }))
      spec is_close = error <= error_left(previous, sensed, link)
      holds(proof_only(if is_settled { is_held or is_passed_over or is_close }))
      spec is_recent = not is_late and recorder.past().recall(sensed) is none
      spec is_following = recorder.control_loop().is_measuring(term)
      holds(proof_only(if may_jump and is_recent { reading.term is not none }))
      holds(proof_only(if may_jump and is_following { error <= link.rounding }))
      spec may_jump = false
      spec previous = if is_held { previous } else { (sensed, reading.time) }
    }
  }
}

spec fn was_settled(spell: Spell, term: Term) -> Bool {
  spell.source is :master(latest, true) and latest.term == term
}

// A locked trigger's sample is sensed within a tick of its due time, if there's no gap to close.
// There's none at the start of a plan or after `allow_jump`, and none opens while the recorder is
// settled on the term, however its delay changes.
pub fn trigger_exactly(start: Start, term: Term, link: IdealLink, calls: [Call]) {
  proved require are_ideal(calls, term, link)

  var recorder = start.recorder()
  spec var may_have_gap = false
  for call in calls {
    invariant is_gathered(recorder.open_round(), start, calls)
    invariant recorder.control_loop().is_exact(term, link.offset, link.rounding)
    invariant if not may_have_gap and recorder.plan_in_hand() is some(schedule) {
      schedule.is_on(link.offset)
    }

    outcome = make(edit recorder, call)
    if call is :allow_jump | :cancel_plan {
      spec may_have_gap = false
    }

    if call is :set_plan(plan) {
      spec may_have_gap = may_have_gap and not is_sound(plan)
    }

    if outcome is :answer(answer) and answer is :trigger(_) | :wait {
      spec has_begun = recorder.plan_in_hand()?.mark is not none
      spec may_have_gap = may_have_gap or (has_begun and not recorder.is_settled_on(term))
    }

    if outcome is :answer(:trigger(trigger))
        and trigger.status is :locked
        and trigger.term == term {
      holds(proof_only(recorder.is_settled_on(term)))
      spec error = (recorder.sensed(trigger.counter) + link.offset - trigger.due).abs()
      holds(proof_only(may_have_gap or error <= 1))
    }
  }
}

// A first reading has no error but the rounding. Any more than that falls by a tick in every 2,001.
spec fn error_left(previous: (Int, Int)?, counter: Int, link: IdealLink) -> Int {
  (last_counter, last_time) = previous else return link.rounding
  last_error = (last_time - last_counter - link.offset).abs()
  max(last_error - (counter - last_counter) / 2001, link.rounding)
}
