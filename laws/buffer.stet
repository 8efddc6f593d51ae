// Rules 4 and 5: a sample that waits in a buffer is read by what held when it was taken.

import ../clocksync { Reading, Recorder, Span, Time }
import ../core/memory { Spell }
import ../core/units
import ./calls { Call, holds, make }

// Whatever happens after a sample is taken, its reading has the term, lost master and holdover that
// it would have had at once, unless it says that it has no term and no certainty at all.
pub fn read_late(edit recorder: Recorder, taken: Time, calls: [Call]) {
  proved require recorder.past().began is some(began) and began <= taken
  proved require every call in calls { is_after(call, taken) }

  var twin = copy recorder
  prompt = twin.read(taken)
  spec (at_first, timeout) = (recorder.spell_at(taken), Span(recorder.timeout()))
  for call in calls {
    invariant recorder.past().began is some(began) and began <= taken
    invariant recorder.timeout() == timeout

    // The sample's spell says what it did at first, unless it has been forgotten.
    invariant says_the_same(recorder.spell_at(taken), at_first, taken, timeout)
      or recorder.past().recall(taken)?.source is some(:unknown)

    _ = make(edit recorder, call)
  }

  late = recorder.read(taken)
  spec is_unknown = late
    is Reading { term: none, status: :settling, uncertainty: units.max_time, .. }
  holds(proof_only(is_unknown or late.lost_master == prompt.lost_master))
  holds(proof_only(is_unknown or prompt.term is none or has_same_standing(late, prompt)))
}

spec fn is_after(call: Call, moment: Time) -> Bool {
  if call is :poll(at) | :receive(_, at) | :sent(_, at) { at > moment }
}

spec fn says_the_same(a: Spell, b: Spell, now: Time, timeout: Span) -> Bool {
  a.term() == b.term()
    and a.lost == b.lost
    and a.is_overdue(now, timeout) == b.is_overdue(now, timeout)
}

spec fn has_same_standing(late: Reading, prompt: Reading) -> Bool {
  late.term == prompt.term and (late.status is :holdover) == (prompt.status is :holdover)
}
