// What a master gives out. This is the other half of rules 1, 2 and 5.

import ../clocksync { Packet, Reading, Recorder, Term, Trigger }
import ../core/clock { MasterLine }
import ../core/units { Instant, max_time, one }
import ../packet { Round }
import ./calls { Call, Start, holds, make }

// All through a term, its master's time is one straight line against its counter, at a pace that a
// follower allows for. Its packets, and its own readings and triggers, all give that time.
pub fn keep_one_time(start: Start, term: Term, calls: [Call]) {
  var recorder = start.recorder()

  // This is set once, as the term begins.
  spec var time: MasterLine? = recorder.time_in(term)
  for i, call in calls {
    invariant recorder.is_in_order(start.rank.id) and recorder.terms() <= 1 + 2 * i
    invariant if recorder.time_in(term) is some(line) { time == line }
    invariant if time is not none { term.number <= recorder.terms() }
    invariant every counter: Instant {
      if recorder.past().recall(counter) is some(spell)
          and spell.term() == term
          and term.master == start.rank.id {
        spell.source is :own(_) and time is some(line) and line == spell.line
      }
    }

    outcome = make(edit recorder, call)
    spec time = time else recorder.time_in(term)
    match outcome {
      :packet(packet) if packet.round.term == term =>
        holds(proof_only(is_stamped_right(packet, call, time)))
      :reading(reading) if reading.term == term and term.master == start.rank.id =>
        holds(proof_only(is_read_right(reading, call, recorder, time)))
      :answer(:trigger(trigger)) if trigger.term == term and term.master == start.rank.id =>
        holds(proof_only(is_triggered_right(trigger, recorder, time)))
      else => {}
    }
  }
}

// A follow-up has the time at which its own sync left. A reply has the time at which its own
// request arrived, with that request's sender and correction.
spec fn is_stamped_right(packet: Packet, call: Call, time: MasterLine?) -> Bool {
  match packet.message {
    :sync(correction) | :request(_, correction) => correction == 0
    :follow_up(left) => call is :sent(sync, at)
      and sync.round == packet.round
      and sync.message is :sync(_)
      and is_within(left, 0, time, at)
    :reply(requester, arrived, correction) => call is :receive(request, at)
      and request.round == packet.round
      and request.message == :request(requester, correction)
      and is_within(arrived, 0, time, at)
  }
}

spec fn is_read_right(reading: Reading, call: Call, recorder: Recorder, time: MasterLine?) -> Bool {
  reading.uncertainty == max_time
    or (call is :read(counter)
      and is_within(reading.time, reading.uncertainty, time, recorder.sensed(counter)))
}

spec fn is_triggered_right(trigger: Trigger, recorder: Recorder, time: MasterLine?) -> Bool {
  trigger.uncertainty == max_time
    or is_within(trigger.due, trigger.uncertainty, time, recorder.sensed(trigger.counter))
}

// Whether a line's time, to the nearest tick, is within `margin` of `tick`.
spec fn is_within(tick: Int, margin: Int, time: MasterLine?, counter: Int) -> Bool {
  time is some(line)
    and 2 * (tick * one - (counter * one + line.offset + counter * line.drift)).abs()
      <= (2 * margin + 1) * one
}

// A master never uses a round for two syncs, or gives it two follow-ups. So a follow-up's time can
// only be taken for the sync that it was meant for.
pub fn use_each_round_once(start: Start, round: Round, calls: [Call]) -> Bool {
  claim result

  var recorder = start.recorder(), syncs = 0, follow_ups = 0
  for i, call in calls {
    invariant recorder.syncs() <= i and recorder.terms() <= 1 + 2 * i
    invariant 0 <= syncs <= 1 and 0 <= follow_ups <= 1
    invariant if round.sequence > recorder.syncs() { syncs == 0 and follow_ups == 0 }
    invariant if follow_ups > 0 { round.term.number <= recorder.terms() }
    invariant if recorder.owes(round) { follow_ups == 0 }

    if make(edit recorder, call) is :packet(packet) and packet.round == round {
      if packet.message is :sync(_) { syncs += 1 }
      if packet.message is :follow_up(_) { follow_ups += 1 }
    }
  }

  syncs <= 1 and follow_ups <= 1
}
