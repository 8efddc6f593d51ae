// Rule 1: with equal path delays, no drift and correcting switches, the offset is exact, and so are
// the readings and the triggers.

import ../clocksync { Estimate, Recorder, Term, Time }
import ../core/memory { Spell }
import ../core/plan { is_sound }
import ../core/units { Instant }
import ./calls { Call, Start, holds, make }
import ./link { IdealLink, are_ideal, is_on }
import ./pairing { is_gathered }

// Every estimate of a master over an ideal link is exact, but for the link's rounding, and shows no
// drift. Nothing is assumed of any other term's packets.
pub fn estimate_exactly(start: Start, term: Term, link: IdealLink, calls: [Call], counter: Time) {
  proved require are_ideal(calls, term, link)

  var recorder = start.recorder()
  for call in calls {
    invariant is_gathered(recorder.open_round(), start, calls)
    invariant recorder.control_loop().is_exact(term, link.offset, link.rounding)

    _ = make(edit recorder, call)
  }

  if recorder.estimate(counter) is some(estimate) {
    holds(proof_only(if recorder.control_loop().is_measuring(term) { is_exact(estimate, link) }))
  } else {
    holds(proof_only(not recorder.is_settled_on(term)))
  }
}

spec fn is_exact(estimate: Estimate, link: IdealLink) -> Bool {
  (estimate.offset - link.offset).abs() <= link.rounding and estimate.drift_ppb == 0
}

// Readings over an ideal link are exact from when the recorder settles until it leaves that term,
// holdover included, and every locked reading is among them. A clock that was running on another
// time can't jump, so it has to catch up first.
pub fn read_exactly(start: Start, term: Term, link: IdealLink, calls: [Call]) {
  proved require are_ideal(calls, term, link)

  var recorder = start.recorder()
  spec var has_settled = false
  for call in calls {
    invariant is_gathered(recorder.open_round(), start, calls)
    invariant recorder.control_loop().is_exact(term, link.offset, link.rounding)
    invariant if recorder.role() is :leader { recorder.control_loop().latest is none }
    invariant if recorder.is_settled_on(term) { has_settled }
    invariant if has_settled {
      recorder.control_loop().runs_on(term, link.offset, link.rounding)
    }

    invariant every counter: Instant {
      if recorder.past().recall(counter) is some(spell) and was_settled(spell, term) {
        is_on(spell.line, link)
      }
    }

    spec previous = recorder.last_reading()
    outcome = make(edit recorder, call)

    // Only `receive` and `sent` can finish an exchange, so the search is far shorter call by call.
    prove recorder.control_loop().is_exact(term, link.offset, link.rounding) by { cases call }
    spec has_settled =
      recorder.is_settled_on(term) or (has_settled and recorder.control_loop().is_measuring(term))
    if call is :read(counter) and outcome is :reading(reading) {
      spec is_covered = was_taken_settled(recorder, counter, term, has_settled)
      holds(proof_only(if reading.status is :locked and reading.term == term { is_covered }))

      spec sensed = recorder.sensed(counter)
      spec is_close = link.error(reading.time, sensed) <= error_left(previous, sensed, link)
      holds(
        proof_only(if is_covered { is_close or gets_another_time(recorder, counter, previous) })
      )
    }
  }
}

// A sample from a spell that's over goes by whether the recorder was settled on the term then.
spec fn was_taken_settled(
  recorder: Recorder,
  counter: Time,
  term: Term,
  has_settled: Bool,
) -> Bool {
  if recorder.is_late(counter) {
    was_settled(recorder.spell_at(counter), term)
  } else {
    has_settled
  }
}

spec fn was_settled(spell: Spell, term: Term) -> Bool {
  spell.source is :master(latest, true) and latest.term == term
}

// There are two kinds of sample that get another time than their own, each by a law of its own. One
// that was sensed before the last reading's repeats that time, by `repeat_last_time`. One from a
// spell that a jump has passed over gets a later master's time, as in `jump_exactly`.
spec fn gets_another_time(recorder: Recorder, counter: Time, previous: (Int, Int)?) -> Bool {
  (previous is some((last_sensed, _)) and recorder.sensed(counter) < last_sensed)
    or (recorder.is_late(counter) and recorder.has_jumped_past(counter))
}

// A first reading has no error but the rounding. Any more than that falls by a tick in every 2,001.
spec fn error_left(previous: (Int, Int)?, sensed: Int, link: IdealLink) -> Int {
  (last_sensed, last_time) = previous else return link.rounding
  max(link.error(last_time, last_sensed) - (sensed - last_sensed) / 2001, link.rounding)
}

// A locked trigger's sample is sensed within a tick of its due time, if there's no gap to close.
// There's none at the start of a plan or after `allow_jump`, and none opens while the recorder is
// settled on the term, however its delay changes.
pub fn trigger_exactly(start: Start, term: Term, link: IdealLink, calls: [Call]) {
  proved require are_ideal(calls, term, link)

  var recorder = start.recorder()
  spec var may_have_gap = false
  for call in calls {
    invariant is_gathered(recorder.open_round(), start, calls)
    invariant recorder.control_loop().is_exact(term, link.offset, link.rounding)
    invariant if not may_have_gap and recorder.plan_in_hand() is some(schedule) {
      schedule.is_on(link.offset)
    }

    outcome = make(edit recorder, call)
    if call is :allow_jump | :cancel_plan {
      spec may_have_gap = false
    }

    if call is :set_plan(plan) {
      spec may_have_gap = may_have_gap and not is_sound(plan)
    }

    if outcome is :answer(answer) and answer is :trigger(_) | :wait {
      spec has_begun = recorder.plan_in_hand()?.mark is not none
      spec may_have_gap = may_have_gap or (has_begun and not recorder.is_settled_on(term))
    }

    if outcome is :answer(:trigger(trigger))
        and trigger.status is :locked
        and trigger.term == term {
      holds(proof_only(recorder.is_settled_on(term)))
      spec error = link.error(trigger.due, recorder.sensed(trigger.counter))
      holds(proof_only(may_have_gap or error <= 1))
    }
  }
}
