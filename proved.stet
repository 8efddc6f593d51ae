// Laws about any series of calls. This file is only here for its proofs, and can't be imported.

import ./clocksync { Recorder }
import ./core/exchange { Arrival }
import ./core/pairing { Pairing }
import ./core/units { Ticks, Time }
import ./packet { ClockId, Packet, Requester, Round }

// Everything that a host can do to a recorder, apart from `allow_jump`.
pub type Call = poll(Time) | receive(Packet, Time) | sent(Packet, Time) | read(Time)

fn make(edit recorder: Recorder, call: Call) {
  match call {
    :poll(now) => _ = recorder.poll(now)
    :receive(packet, at) => _ = recorder.receive(packet, at)
    :sent(packet, at) => _ = recorder.sent(packet, at)
    :read(counter) => _ = recorder.read(counter) catch _ { return }
  }
}

// Whatever happens between two readings, the second isn't earlier.
pub fn read_twice(edit recorder: Recorder, first: Time, calls: [Call], second: Time) -> Bool {
  claim if succeeds { result }

  before = recorder.read(first).time
  for call in calls {
    invariant recorder.last_time() is some(time) and time >= before

    make(edit recorder, call)
  }

  recorder.read(second).time >= before
}

// If no exchange has begun for a timeout, a reading names the lost master, and calls itself neither
// locked nor leading. That's so however often or seldom the host has polled.
pub fn read_after_silence(
  edit recorder: Recorder,
  master: ClockId,
  polls: [Time],
  now: Time,
) -> Bool {
  proved require recorder.is_overdue(master, now)

  claim if succeeds { result }

  for time in polls {
    invariant recorder.is_overdue(master, now) or recorder.has_given_up(master)

    _ = recorder.poll(time)
  }

  reading = recorder.read(now)
  reading.lost_master == master and reading.status is not :locked | :leading
}

// Nor can other clocks' packets keep it locked to that master.
pub fn read_among_others(
  edit recorder: Recorder,
  master: ClockId,
  calls: [Call],
  now: Time,
) -> Bool {
  proved require recorder.is_overdue(master, now)

  claim if succeeds { result }

  for call in calls {
    invariant recorder.is_overdue(master, now) or not recorder.is_measuring(master)

    if call is :receive(packet, _) | :sent(packet, _) and packet.round.term.master == master {
      continue
    }

    make(edit recorder, call)
  }

  reading = recorder.read(now)
  not (reading.status is :locked and reading.term?.master == master)
}

// A packet that a recorder sent or received, with its counter's reading at that moment.
pub data Event { packet: Packet, at: Time, was_sent: Bool }

// Whatever packets pass, the four timestamps of a finished exchange come from the sync, follow-up,
// request and reply of one round, and the reply answers that very request.
pub fn pair_timestamps(id: ClockId, boot: u32, timeout: Ticks, events: [Event]) {
  var pairing = Pairing(id, boot, timeout)
  for event in events {
    invariant if pairing.sync is some(sync) {
      any e in events { is_sync(e, pairing.round, sync) }
    }

    invariant if pairing.sync_left is some(time) {
      any e in events { is_follow_up(e, pairing.round, time) }
    }

    invariant if pairing.request_left is some(time) {
      any e in events { is_request(e, pairing.round, pairing.requester, time) }
    }

    invariant if pairing.request is some(request) {
      any e in events { is_reply(e, pairing.round, pairing.requester, request) }
    }

    progress = if event.was_sent {
      pairing.sent(event.packet, event.at)
    } else {
      pairing.receive(event.packet, event.at)
    }

    if progress is :finished(exchange) {
      spec round = some(event.packet.round)
      spec requester = pairing.requester
      holds(proof_only(requester.id == id and requester.boot == boot))
      holds(proof_only(any e in events { is_sync(e, round, exchange.sync) }))
      holds(proof_only(any e in events { is_follow_up(e, round, exchange.sync_left) }))
      holds(proof_only(any e in events { is_request(e, round, requester, exchange.request_left) }))
      holds(proof_only(any e in events { is_reply(e, round, requester, exchange.request) }))
    }
  }
}

fn holds(fact: ProofOnly<Bool>) {
  proved require fact
}

spec fn is_sync(e: Event, round: Round?, arrival: Arrival) -> Bool {
  not e.was_sent
    and round == e.packet.round
    and e.at == arrival.at
    and e.packet.message == :sync(arrival.correction)
}

spec fn is_follow_up(e: Event, round: Round?, sync_left: Time) -> Bool {
  not e.was_sent and round == e.packet.round and e.packet.message == :follow_up(sync_left)
}

spec fn is_request(e: Event, round: Round?, requester: Requester, left: Time) -> Bool {
  e.was_sent
    and round == e.packet.round
    and e.at == left
    and e.packet.message is :request(sender, _)
    and sender == requester
}

spec fn is_reply(e: Event, round: Round?, requester: Requester, arrival: Arrival) -> Bool {
  not e.was_sent
    and round == e.packet.round
    and e.packet.message == :reply(requester, arrival.at, arrival.correction)
}
