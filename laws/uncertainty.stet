// Rules 5 and 10: when a sample is sensed, the master's time is never further from its reading, or
// from its trigger's due time, than its uncertainty.

part of proved

import ../core/bounds { Truth, could_travel }
import ../core/units { Instant, max_time, one }

// `truth` is the time of the master of `term`. Nothing is assumed of how long a packet takes, of
// which are lost or repeated, or of any other term's packets.
pub fn read_honestly(start: Start, term: Term, truth: ProofOnly<Truth>, calls: [Call]) {
  proved require term.master != start.rank.id
  proved require truth.is_possible()
  proved require (truth.fastest - truth.slowest) * 1_000_000_000 <= start.settings.wander * one
  proved require are_causal(calls, term, truth, start.settings.stamp_error)

  var recorder = start.recorder()
  for call in calls {
    invariant recorder.is_in_order(start.rank.id)
    invariant is_gathered(recorder.open_round(), start, calls)
    invariant recorder.control_loop().is_true(term, truth)
    invariant recorder.control_loop().allows_for(truth, start.settings.stamp_error)

    outcome = make(edit recorder, call)
    if outcome is :reading(Reading { time, uncertainty, term: its_term, .. }) and its_term == term {
      holds(
        proof_only(
          call is :read(counter) and is_honest(time, uncertainty, truth, recorder.sensed(counter))
        )
      )
    }

    if outcome is :answer(:trigger(trigger)) and trigger.term == term {
      spec sensed = recorder.sensed(trigger.counter)
      holds(proof_only(is_honest(trigger.due, trigger.uncertainty, truth, sensed)))
    }
  }
}

spec fn is_honest(time: Time, uncertainty: Ticks, truth: Truth, counter: Instant) -> Bool {
  master_time = truth.time_at(counter)
  if 0 <= master_time <= max_time * one { (time * one - master_time).abs() <= uncertainty * one }
}

// None of the term's syncs or requests arrived before it could have.
spec fn are_causal(calls: [Call], term: Term, truth: Truth, stamp_error: Int) -> Bool {
  every call in calls, report in calls {
    match trip_of(call, report, term) {
      :out(left, at, held) => could_travel(left * one, truth.time_at(at), held, stamp_error)
      :back(at, arrived, held) => could_travel(truth.time_at(at), arrived * one, held, stamp_error)
      :unrelated => true
    }
  }
}
