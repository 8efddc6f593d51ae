// Rule 4: a recorder that loses its master says so, and doesn't go on calling itself locked.

import ../clocksync { ClockId, Recorder, Span, Term, Time }
import ../core/units { Instant }
import ./calls { Call, Start, holds, make }
import ./pairing { is_gathered }

// If no exchange has begun for a timeout, a reading names the lost master, and calls itself neither
// locked nor leading. That's so however often or seldom the host has polled until `now`.
// `read_late` covers what comes after it.
pub fn read_after_silence(
  edit recorder: Recorder,
  master: ClockId,
  polls: [Time],
  now: Time,
) -> Bool {
  proved require recorder.is_overdue(master, now), recorder.past().now <= now

  claim if succeeds { result }

  for time in polls {
    invariant recorder.is_overdue(master, now) or recorder.has_given_up(master)
    invariant recorder.past().now <= now

    if time <= now { _ = recorder.poll(time) }
  }

  reading = recorder.read(now)
  reading.lost_master == master and reading.status is not :locked | :leading
}

// Once a master is overdue, other clocks' packets can't keep a recorder locked to it.
pub fn read_among_others(
  edit recorder: Recorder,
  master: ClockId,
  calls: [Call],
  now: Time,
) -> Bool {
  proved require recorder.is_overdue(master, now), recorder.past().now <= now

  claim if succeeds { result }

  for call in calls {
    invariant recorder.is_overdue(master, now) or recorder.last_master() != master
    invariant if recorder.past().recall(now) is some(spell)
        and spell.source is :master(latest, _)
        and latest.term.master == master {
      spell.is_overdue(now, Span(recorder.timeout()))
    }

    if call is :receive(packet, _) | :sent(packet, _) and packet.round.term.master == master {
      continue
    }

    _ = make(edit recorder, call)
  }

  reading = recorder.read(now)
  not (reading.status is :locked and reading.term?.master == master)
}

// A reading is only locked if a sync of its term arrived within the timeout, and the master then
// answered this recorder. Nothing else can put that off, be it polls, syncs or others' replies.
pub fn lock_only_while_answered(start: Start, calls: [Call]) {
  var recorder = start.recorder()
  for call in calls {
    invariant is_gathered(recorder.open_round(), start, calls)
    invariant recorder.timeout() == start.settings.timeout
    invariant if recorder.control_loop().latest is some(latest) {
      was_answered(start, calls, latest.term, latest.at)
    }

    invariant every counter: Instant {
      if recorder.past().recall(counter)?.source is some(:master(latest, _)) {
        was_answered(start, calls, latest.term, latest.at)
      }
    }

    if make(edit recorder, call) is :reading(reading) and reading.status is :locked {
      holds(
        proof_only(
          call is :read(counter)
            and reading.term is some(term)
            and was_answered(start, calls, term, counter - start.settings.timeout)
        )
      )
    }
  }
}

spec fn was_answered(start: Start, calls: [Call], term: Term, since: Int) -> Bool {
  any call in calls, answer in calls {
    call is :receive(sync, at)
      and sync.message is :sync(_)
      and sync.round.term == term
      and at >= since
      and answer is :receive(reply, _)
      and reply.round == sync.round
      and reply.message is :reply(requester, _, _)
      and requester.id == start.rank.id
      and requester.boot == start.boot
  }
}
