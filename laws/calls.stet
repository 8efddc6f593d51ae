// The terms that every law is stated in: how a recorder starts, and the calls that it's then given.

import ../clocksync {
  FilterDelay, NextTrigger, Packet, Plan, Rank, Reading, Recorder, Settings, Term, Ticks, Time,
}

// How a recorder was started.
pub data Start { rank: Rank, boot: u32, now: Time, settings: Settings }

internal fn Start.recorder(self) -> Recorder { Recorder(@rank, @boot, @now, @settings) }

// Everything that a host can do to a recorder.
pub type Call =
  | poll(Time)
  | receive(Packet, Time)
  | sent(Packet, Time)
  | read(Time)
  | allow_jump
  | set_delay(FilterDelay)
  | set_plan(Plan)
  | cancel_plan
  | ask(Time)

internal type Outcome = nothing | packet(Packet) | reading(Reading) | answer(NextTrigger)

internal fn make(edit recorder: Recorder, call: Call) -> Outcome {
  answer = match call {
    :poll(now) => recorder.poll(now)
    :receive(packet, at) => recorder.receive(packet, at)
    :sent(packet, at) => recorder.sent(packet, at)
    :read(counter) => return :reading(recorder.read(counter) catch _ { return :nothing })
    :allow_jump => {
      recorder.allow_jump()
      none
    }
    :set_delay(delay) => {
      recorder.set_delay(delay)
      none
    }
    :set_plan(plan) => {
      recorder.set_plan(plan) catch _ {}
      none
    }
    :cancel_plan => {
      recorder.cancel_plan()
      none
    }
    :ask(now) => return :answer(recorder.next_trigger(now))
  }

  if answer is some(packet) { :packet(packet) } else { :nothing }
}

// A law says what it promises by calling this, since each call has to be proved.
internal fn holds(fact: ProofOnly<Bool>) {
  proved require fact
}

// A sync's journey out, or a request's journey back. `at` is by the recorder's counter, and the
// other time is by the master's clock.
internal type Trip =
  | out(left: Time, at: Time, correction: Ticks)
  | back(at: Time, arrived: Time, correction: Ticks)
  | unrelated

// The journey that two calls show, if `report` brings the master's word on the packet in `call`.
internal spec fn trip_of(call: Call, report: Call, term: Term) -> Trip {
  :receive(word, _) = report else return :unrelated
  (:receive(packet, at) | :sent(packet, at)) = call else return :unrelated
  if word.round != packet.round or word.round.term != term { return :unrelated }
  match (call, packet.message, word.message) {
    (:receive(_, _), :sync(correction), :follow_up(left)) => :out(left, at, correction)
    (:sent(_, _), :request(sender, _), :reply(requester, arrived, correction))
      if sender == requester => :back(at, arrived, correction)
    else => :unrelated
  }
}
