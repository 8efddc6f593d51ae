// Rule 10: one recorder's filter delay changes nothing that another recorder gives.

import ../clocksync { FilterDelay, Recorder, Time }
import ./calls { Call, Outcome, Start, holds, make }

// The delay that the other laws go by is 0 at the start, and then the last that the host set.
pub fn keep_delay(start: Start, calls: [Call]) {
  var recorder = start.recorder()
  spec var last_set: FilterDelay = 0
  for call in calls {
    _ = make(edit recorder, call)
    spec last_set = if call is :set_delay(delay) { delay } else { last_set }
  }

  holds(proof_only(recorder.filter_delay() == last_set))
}

// Two recorders that differ only in their delays, and in how their readings and triggers have gone,
// go on differing only in that. They give the same packets, which are all that another recorder
// gets from them, and have the same estimate and election.
pub fn ignore_delays(edit delayed: Recorder, edit plain: Recorder, call: Call, counter: Time) {
  proved require delayed.is_same_but_for_samples(plain)

  claim delayed.is_same_but_for_samples(plain)
  claim delayed.estimate(counter) == plain.estimate(counter)
  claim delayed.elected() == plain.elected()

  outcome = make(edit delayed, call)
  other = if call is :set_delay(_) { Outcome.nothing } else { make(edit plain, call) }

  // Comparing the two runs whole is too long a search. So compare a part at a time, in the order
  // that an exchange passes through them.
  prove delayed.open_round() == plain.open_round()
  prove delayed.role() == plain.role()
  prove delayed.control_loop().latest == plain.control_loop().latest
  prove delayed.control_loop() == plain.control_loop()
  prove delayed.past() == plain.past()
  holds(proof_only(if outcome is :packet(_) or other is :packet(_) { outcome == other }))
}
