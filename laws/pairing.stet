// Rule 2: timestamps from different exchanges are never paired.

import ../clocksync { Term, Time }
import ../core/exchange { Arrival, Exchange }
import ../core/pairing { Pairing }
import ../core/servo { Servo }
import ../packet { Requester, Round }
import ./calls { Call, Start, make }

// Whatever packets a recorder is given, each exchange that reaches its control loop has the four
// timestamps of one round, of the term that it's filed under. Its reply answers that very request,
// which this recorder made since it started.
pub fn pair_timestamps(start: Start, calls: [Call]) {
  claim before Servo.add(_, term, exchange) { is_one_exchange(start, calls, term, exchange) }

  var recorder = start.recorder()
  for call in calls {
    invariant is_gathered(recorder.open_round(), start, calls)

    _ = make(edit recorder, call)
  }
}

spec fn is_one_exchange(start: Start, calls: [Call], term: Term, exchange: Exchange) -> Bool {
  any call in calls {
    call is :sent(packet, at)
      and packet.message is :request(requester, _)
      and packet.round.term == term
      and requester.id == start.rank.id
      and requester.boot == start.boot
      and at == exchange.request_left
      and got_sync(calls, packet.round, exchange.sync)
      and got_follow_up(calls, packet.round, exchange.sync_left)
      and got_reply(calls, packet.round, requester, exchange.request)
  }
}

// Each timestamp that's held so far came from a packet of the open round.
internal spec fn is_gathered(open: Pairing, start: Start, calls: [Call]) -> Bool {
  open.requester.id == start.rank.id
    and open.requester.boot == start.boot
    and if open.round is some(round) {
      (if open.sync is some(sync) { got_sync(calls, round, sync) })
        and (if open.sync_left is some(left) { got_follow_up(calls, round, left) })
        and (if open.request_left is some(left) {
          sent_request(calls, round, open.requester, left)
        })
        and (if open.request is some(request) { got_reply(calls, round, open.requester, request) })
    }
}

spec fn got_sync(calls: [Call], round: Round, sync: Arrival) -> Bool {
  any call in calls {
    call is :receive(packet, at)
      and packet.round == round
      and packet.message == :sync(sync.correction)
      and at == sync.at
  }
}

spec fn got_follow_up(calls: [Call], round: Round, left: Time) -> Bool {
  any call in calls {
    call is :receive(packet, _) and packet.round == round and packet.message == :follow_up(left)
  }
}

spec fn sent_request(calls: [Call], round: Round, requester: Requester, left: Time) -> Bool {
  any call in calls {
    call is :sent(packet, at)
      and packet.round == round
      and packet.message is :request(sender, _)
      and sender == requester
      and at == left
  }
}

spec fn got_reply(calls: [Call], round: Round, requester: Requester, request: Arrival) -> Bool {
  any call in calls {
    call is :receive(packet, _)
      and packet.round == round
      and packet.message == :reply(requester, request.at, request.correction)
  }
}
