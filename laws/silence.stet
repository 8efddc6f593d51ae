// Rule 4: a recorder that loses its master doesn't go on calling itself locked.

part of proved

// A reading is only locked if a sync of its term arrived within the timeout, and the master then
// answered this recorder. Nothing else can put that off, be it polls, syncs or others' replies.
pub fn lock_only_while_answered(start: Start, calls: [Call]) {
  var recorder = start.recorder()
  for call in calls {
    invariant is_gathered(recorder.open_round(), start, calls)
    invariant recorder.timeout() == start.settings.timeout
    invariant if recorder.control_loop().latest is some(latest) {
      was_answered(start, calls, latest.term, latest.at)
    }

    invariant every counter: Instant {
      if recorder.past().recall(counter)?.source is some(:master(latest, _)) {
        was_answered(start, calls, latest.term, latest.at)
      }
    }

    if make(edit recorder, call) is :reading(reading) and reading.status is :locked {
      holds(
        proof_only(
          call is :read(counter)
            and reading.term is some(term)
            and was_answered(start, calls, term, counter - start.settings.timeout)
        )
      )
    }
  }
}

spec fn was_answered(start: Start, calls: [Call], term: Term, since: Int) -> Bool {
  any call in calls, answer in calls {
    call is :receive(sync, at)
      and sync.message is :sync(_)
      and sync.round.term == term
      and at >= since
      and answer is :receive(reply, _)
      and reply.round == sync.round
      and reply.message is :reply(requester, _, _)
      and requester.id == start.rank.id
      and requester.boot == start.boot
  }
}
