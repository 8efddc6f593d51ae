// What the laws can see of a recorder's private state. Only proofs use these.

part of clocksync

import ../core/clock { MasterLine }
import ../core/election { Role }

// Its settings and its parts.

internal spec fn Recorder.interval(self) -> Int { @settings.interval }

internal spec fn Recorder.timeout(self) -> Int { @settings.timeout }

internal spec fn Recorder.filter_delay(self) -> FilterDelay { @delay }

internal spec fn Recorder.role(self) -> Role { @election.role }

internal spec fn Recorder.open_round(self) -> Pairing { @pairing }

internal spec fn Recorder.control_loop(self) -> Servo { @servo }

internal spec fn Recorder.past(self) -> Memory { @memory }

internal spec fn Recorder.plan_in_hand(self) -> Schedule? { @schedule }

// As a follower.

// The master of its last exchange, unless it has led since.
internal spec fn Recorder.last_master(self) -> ClockId? { @servo.latest?.term.master }

internal spec fn Recorder.is_settled_on(self, term: Term) -> Bool {
  @servo.is_measuring(term) and @servo.is_settled()
}

// Whether the recorder's last exchange was with this master, and began over a timeout before `now`.
internal spec fn Recorder.is_overdue(self, master: ClockId, now: Time) -> Bool {
  @servo.latest is some(latest)
    and latest.term.master == master
    and now - latest.at > @settings.timeout
}

// Whether it has stood in for this master, and names it.
internal spec fn Recorder.has_given_up(self, master: ClockId) -> Bool {
  @servo.latest is none and @losses.missing is none and @losses.last == master
}

internal spec fn Recorder.has_lost_nobody(self) -> Bool {
  @servo.latest is none and @losses == Losses()
}

// As a master.

// Whether it may lead, and has had a master or a follower.
internal spec fn Recorder.keeps_the_time(self) -> Bool {
  @election.may_lead and @election.seniority is :established
}

internal spec fn Recorder.terms(self) -> Int { @election.terms }

internal spec fn Recorder.syncs(self) -> Int { @sequence }

// The time that it gives out, if it's now the master of this term.
internal spec fn Recorder.time_in(self, term: Term) -> MasterLine? {
  if @election.is_sending() and term == @own_term() { @servo.own_line } else { none }
}

// Whether this round's follow-up has yet to be sent.
internal spec fn Recorder.owes(self, round: Round) -> Bool {
  @owes_follow_up and round == @own_round()
}

// It never follows itself, and while it leads, its clock runs on the time that it gives out.
internal spec fn Recorder.is_in_order(self, id: ClockId) -> Bool {
  @election.own.id == id
    and @last_master() != id
    and (if @election.role is :follower(master, _) { master.rank.id != id })
    and (if @servo.line is none { @servo.own_line == Line {} })
    and (if @election.role is :leader { (@servo.line else Line {}) == @servo.own_line })
}

// Its samples.

// When a sample that's taken at `counter` is sensed.
internal spec fn Recorder.sensed(self, counter: Time) -> Instant { counter - @delay }

// The latest moment of sensing that has been read since any `allow_jump`, and the time that it got.
internal spec fn Recorder.last_reading(self) -> (Int, Int)? {
  if @clock.last is some(mark) { (mark.counter, mark.tick()) } else { none }
}

// Whether a sample's term or its time comes from a spell that's over.
internal spec fn Recorder.is_late(self, counter: Time) -> Bool {
  @memory.recall(counter) is not none or @memory.recall(max(counter, @jump.landed_at)) is not none
}

internal spec fn Recorder.may_next_reading_jump(self) -> Bool { @jump.readings is :pending }

// Whether the readings have jumped to the time of a later spell than this counter's.
internal spec fn Recorder.has_jumped_past(self, counter: Time) -> Bool { counter < @jump.landed_at }

// Whether two recorders differ only in their delays, and in how their readings and plans have gone.
internal spec fn Recorder.is_same_but_for_samples(self, other: Recorder) -> Bool {
  self == Recorder { ..other, delay: @delay, clock: @clock, schedule: @schedule, jump: @jump }
    and @jump.has_same_news(other.jump)
}
