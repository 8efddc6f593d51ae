// Rule 8: a recorder that's switched on or restarts doesn't throw the others off their time.

import ../clocksync { Recorder, Term }
import ./calls { Call, Start, holds, make }
import ./link { IdealLink, are_ideal, is_on }
import ./pairing { is_gathered }

// Once a recorder that may lead has had a master or a follower, no packet from a clock that's
// starting, alone or deaf can begin an exchange with it. So it never measures such a clock's time.
pub fn ignore_newcomers(edit recorder: Recorder, calls: [Call]) {
  proved require recorder.keeps_the_time()

  for call in calls {
    invariant recorder.keeps_the_time()

    spec open = recorder.open_round().round
    _ = make(edit recorder, call)
    if call is :receive(packet, _) and (packet.seniority is not :established or packet.is_deaf) {
      holds(proof_only(recorder.open_round().round == open))
    }
  }
}

// A recorder that relieves its master over an ideal link gives out that master's very time, and
// names nobody as lost.
pub fn take_up_exactly(start: Start, term: Term, link: IdealLink, calls: [Call]) {
  proved require are_ideal(calls, term, link)

  var recorder = start.recorder()
  for call in calls {
    invariant is_gathered(recorder.open_round(), start, calls)
    invariant recorder.control_loop().is_exact(term, link.offset, link.rounding)

    // The proof can do without this, but only by a much longer search.
    invariant if recorder.role() is :leader { recorder.control_loop().latest is none }

    spec was_follower = recorder.role() is :follower(_, _)
    _ = make(edit recorder, call)

    // Only `receive` and `sent` can finish an exchange, so the search is far shorter call by call.
    prove recorder.control_loop().is_exact(term, link.offset, link.rounding) by { cases call }
    if call is :receive(packet, _) | :sent(packet, _) and packet.round.term == term {
      spec has_relieved = was_follower and recorder.role() is :leader

      // `receive` and `sent` reach the finished exchange by different paths, so take each in turn.
      prove if has_relieved { is_on(recorder.control_loop().own_line, link) } by { cases call }
      holds(proof_only(if has_relieved { is_on(recorder.control_loop().own_line, link) }))
      holds(proof_only(if has_relieved { recorder.has_lost_nobody() }))
    }
  }
}
