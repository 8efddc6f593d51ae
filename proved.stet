// Laws about any series of calls. This file is only here for its proofs, and can't be imported.

part laws/delay, laws/exactness, laws/handover, laws/master, laws/pairing, laws/silence
part laws/buffer, laws/triggers, laws/uncertainty

import ./clocksync {
  ClockId, FilterDelay, NextTrigger, Packet, Plan, Rank, Reading, Recorder, Settings, Span, Term,
  Ticks, Time, Trigger,
}

// How a recorder was started.
pub data Start { rank: Rank, boot: u32, now: Time, settings: Settings }

fn Start.recorder(self) -> Recorder { Recorder(@rank, @boot, @now, @settings) }

// Everything that a host can do to a recorder.
pub type Call =
  | poll(Time)
  | receive(Packet, Time)
  | sent(Packet, Time)
  | read(Time)
  | allow_jump
  | set_delay(FilterDelay)
  | set_plan(Plan)
  | cancel_plan
  | ask(Time)

type Outcome = nothing | packet(Packet) | reading(Reading) | answer(NextTrigger)

fn make(edit recorder: Recorder, call: Call) -> Outcome {
  answer = match call {
    :poll(now) => recorder.poll(now)
    :receive(packet, at) => recorder.receive(packet, at)
    :sent(packet, at) => recorder.sent(packet, at)
    :read(counter) => return :reading(recorder.read(counter) catch _ { return :nothing })
    :allow_jump => {
      recorder.allow_jump()
      none
    }
    :set_delay(delay) => {
      recorder.set_delay(delay)
      none
    }
    :set_plan(plan) => {
      recorder.set_plan(plan) catch _ {}
      none
    }
    :cancel_plan => {
      recorder.cancel_plan()
      none
    }
    :ask(now) => return :answer(recorder.next_trigger(now))
  }

  if answer is some(packet) { :packet(packet) } else { :nothing }
}

fn holds(fact: ProofOnly<Bool>) {
  proved require fact
}

// A sync's journey out, or a request's journey back. `at` is by the recorder's counter, and the
// other time is by the master's clock.
type Trip =
  | out(left: Time, at: Time, correction: Ticks)
  | back(at: Time, arrived: Time, correction: Ticks)
  | unrelated

// The journey that two calls show, if `report` brings the master's word on the packet in `call`.
spec fn trip_of(call: Call, report: Call, term: Term) -> Trip {
  :receive(word, _) = report else return :unrelated
  (:receive(packet, at) | :sent(packet, at)) = call else return :unrelated
  if word.round != packet.round or word.round.term != term { return :unrelated }
  match (call, packet.message, word.message) {
    (:receive(_, _), :sync(correction), :follow_up(left)) => :out(left, at, correction)
    (:sent(_, _), :request(sender, _), :reply(requester, arrived, correction))
      if sender == requester => :back(at, arrived, correction)
    else => :unrelated
  }
}

// Whatever happens between two readings, short of `allow_jump`, the second isn't earlier.
pub fn read_twice(edit recorder: Recorder, first: Time, calls: [Call], second: Time) -> Bool {
  claim if succeeds { result }

  before = recorder.read(first).time
  for call in calls {
    invariant recorder.last_time() is some(time) and time >= before

    if call is not :allow_jump { _ = make(edit recorder, call) }
  }

  recorder.read(second).time >= before
}

// If no exchange has begun for a timeout, a reading names the lost master, and calls itself neither
// locked nor leading. That's so however often or seldom the host has polled until `now`.
// `read_late` covers what comes after it.
pub fn read_after_silence(
  edit recorder: Recorder,
  master: ClockId,
  polls: [Time],
  now: Time,
) -> Bool {
  proved require recorder.is_overdue(master, now), recorder.past().now <= now

  claim if succeeds { result }

  for time in polls {
    invariant recorder.is_overdue(master, now) or recorder.has_given_up(master)
    invariant recorder.past().now <= now

    if time <= now { _ = recorder.poll(time) }
  }

  reading = recorder.read(now)
  reading.lost_master == master and reading.status is not :locked | :leading
}

// Nor can other clocks' packets keep it locked to that master.
pub fn read_among_others(
  edit recorder: Recorder,
  master: ClockId,
  calls: [Call],
  now: Time,
) -> Bool {
  proved require recorder.is_overdue(master, now), recorder.past().now <= now

  claim if succeeds { result }

  for call in calls {
    invariant recorder.is_overdue(master, now) or not recorder.is_measuring(master)
    invariant if recorder.past().recall(now) is some(spell)
        and spell.source is :master(latest, _)
        and latest.term.master == master {
      spell.is_overdue(now, Span(recorder.timeout()))
    }

    if call is :receive(packet, _) | :sent(packet, _) and packet.round.term.master == master {
      continue
    }

    _ = make(edit recorder, call)
  }

  reading = recorder.read(now)
  not (reading.status is :locked and reading.term?.master == master)
}
