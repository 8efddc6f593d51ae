// Rule 5: when a sample is sensed, the master's time is never further from its reading, or from its
// trigger's due time, than its uncertainty.

import ../clocksync { Recorder, Term, Ticks, Time }
import ../core/bounds { Truth, could_travel }
import ../core/units { Instant, max_time, one }
import ./calls { Call, Start, holds, make, trip_of }
import ./pairing { is_gathered }

// `truth` is the time of the master of `term`. That's the one that the answer names, or the one
// that the recorder was going by when the sample was sensed. Nothing is assumed of how long a
// packet takes, of which are lost or repeated, or of any other term's packets.
pub fn read_honestly(start: Start, term: Term, truth: ProofOnly<Truth>, calls: [Call]) {
  proved require term.master != start.rank.id
  proved require truth.is_possible()
  proved require (truth.fastest - truth.slowest) * 1_000_000_000 <= start.settings.wander * one
  proved require are_causal(calls, term, truth, start.settings.stamp_error)

  var recorder = start.recorder()
  for call in calls {
    invariant is_gathered(recorder.open_round(), start, calls)
    invariant recorder.control_loop().is_true(term, truth)
    invariant recorder.control_loop().allows_for(truth, start.settings.stamp_error)
    invariant every counter: Instant {
      if recorder.past().recall(counter)?.source is some(:own(own)) { own.master == start.rank.id }
    }

    invariant every counter: Instant {
      if recorder.past().recall(counter)?.source is some(:master(latest, _))
          and latest.term == term {
        latest.bounds.holds(truth)
      }
    }

    outcome = make(edit recorder, call)
    if call is :read(counter) and outcome is :reading(reading) {
      spec sensed = recorder.sensed(counter)
      spec is_under = reading.term == term or was_under(recorder, term, sensed)
      holds(proof_only(if is_under { is_honest(reading.time, reading.uncertainty, truth, sensed) }))
    }

    if outcome is :answer(:trigger(trigger)) {
      spec sensed = recorder.sensed(trigger.counter)
      spec is_under = trigger.term == term or was_under(recorder, term, sensed)
      holds(proof_only(if is_under { is_honest(trigger.due, trigger.uncertainty, truth, sensed) }))
    }
  }
}

// `read_late` shows that this is the term that a reading would have had then.
spec fn was_under(recorder: Recorder, term: Term, moment: Instant) -> Bool {
  recorder.past().has_passed(moment) and recorder.spell_at(moment).term() == term
}

spec fn is_honest(time: Time, uncertainty: Ticks, truth: Truth, counter: Instant) -> Bool {
  master_time = truth.time_at(counter)
  if 0 <= master_time <= max_time * one { (time * one - master_time).abs() <= uncertainty * one }
}

// None of the term's syncs or requests arrived before it could have.
spec fn are_causal(calls: [Call], term: Term, truth: Truth, stamp_error: Int) -> Bool {
  every call in calls, report in calls {
    match trip_of(call, report, term) {
      :out(left, at, held) => could_travel(left * one, truth.time_at(at), held, stamp_error)
      :back(at, arrived, held) => could_travel(truth.time_at(at), arrived * one, held, stamp_error)
      :unrelated => true
    }
  }
}
