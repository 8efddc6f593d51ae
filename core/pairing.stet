// Gathers the four timestamps of an exchange, from packets that may be lost, repeated or reordered.
// Only the latest round is open, so a newer one abandons an exchange that's unfinished.

must not panic

import ../packet { ClockId, Packet, Requester, Round }
import ./exchange { Arrival, Exchange }
import ./units { Ticks, Time }

// Each timestamp is written once, so a repeated packet changes nothing.
pub type Pairing {
  timeout: Ticks,
  opened_at: Time = 0,
  pub readonly round: Round? = none,
  pub readonly requester: Requester,
  pub readonly sync_left: Time? = none,
  pub readonly sync: Arrival? = none,
  pub readonly request_left: Time? = none,
  pub readonly request: Arrival? = none,
}

pub type Progress = waiting | send_request(Packet) | finished(Exchange)

pub fn Pairing.new(id: ClockId, boot: u32, timeout: Ticks) -> Pairing {
  Pairing { timeout, requester: Requester { id, boot, attempt: 0 } }
}

pub fn Pairing.receive(edit self, packet: Packet, at: Time) -> Progress {
  // A follow-up can overtake its sync, so either of them opens a round.
  if packet.message is :sync(_) | :follow_up(_) and @is_new(packet.round, at) {
    requester = Requester { ..@requester, attempt: @requester.attempt +% 1 }
    self = Pairing { timeout: @timeout, opened_at: at, round: packet.round, requester }
  }

  if @round != packet.round { return :waiting }
  match packet.message {
    :sync(correction) if @sync is none => {
      @sync = Arrival { at, correction }
      :send_request(Packet { ..packet, message: :request(@requester, 0) })
    }
    :follow_up(sync_left) if @sync_left is none => {
      @sync_left = sync_left
      @progress()
    }
    :reply(requester, arrived, correction) if requester == @requester and @request is none => {
      @request = Arrival { at: arrived, correction }
      @progress()
    }
    else => :waiting
  }
}

// The host may learn when a request left only after its reply has come.
pub fn Pairing.sent(edit self, packet: Packet, at: Time) -> Progress {
  :request(requester, _) = packet.message else return :waiting
  if @round != packet.round or requester != @requester or @request_left is not none {
    return :waiting
  }

  @request_left = at
  @progress()
}

// A round expires, or one wrong sequence number would shut out the rest of its master's term.
pub fn Pairing.is_new(self, round: Round, now: Time) -> Bool {
  open = @round else return true
  round.term != open.term or round.sequence > open.sequence or now - @opened_at > @timeout
}

fn Pairing.progress(self) -> Progress {
  if @exchange() is some(exchange) { :finished(exchange) } else { :waiting }
}

fn Pairing.exchange(self) -> Exchange? {
  Exchange {
    sync_left: try @sync_left,
    sync: try @sync,
    request_left: try @request_left,
    request: try @request,
  }
}
