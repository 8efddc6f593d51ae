// Rule 11: a jump lands on the present master's time.

import ../clocksync { Term }
import ./calls { Call, Start, holds, make }
import ./link { IdealLink, are_ideal }
import ./pairing { is_gathered }

// If the recorder's last exchange was over an ideal link, the first reading after `allow_jump` is
// that master's time, however long its sample has waited. That reading also names a term, unless
// its sample was taken or sensed in a spell that's over.
pub fn jump_exactly(start: Start, term: Term, link: IdealLink, calls: [Call]) {
  proved require are_ideal(calls, term, link)

  var recorder = start.recorder()
  spec var may_jump = false
  for call in calls {
    invariant is_gathered(recorder.open_round(), start, calls)
    invariant recorder.control_loop().is_exact(term, link.offset, link.rounding)
    invariant if recorder.role() is :leader { recorder.control_loop().latest is none }
    invariant if may_jump {
      recorder.last_reading() is none and recorder.may_next_reading_jump()
    }

    outcome = make(edit recorder, call)
    spec may_jump = may_jump or call is :allow_jump
    if call is :read(counter) and outcome is :reading(reading) {
      spec sensed = recorder.sensed(counter)
      spec is_exact = link.error(reading.time, sensed) <= link.rounding
      holds(proof_only(if may_jump and recorder.control_loop().is_measuring(term) { is_exact }))

      spec is_recent = not recorder.is_late(counter) and recorder.past().recall(sensed) is none
      holds(proof_only(if may_jump and is_recent { reading.term is not none }))
      spec may_jump = false
    }
  }
}
