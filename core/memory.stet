// Remembers which master a recorder was going by, so that a sample which waited in a buffer is read
// by the one that it was taken under, and reports a loss as it would have then.

must not panic

import ../packet { ClockId, Term }
import ./clock { Line }
import ./servo { Measurement }
import ./units {
  FineTime, Instant, Span, Ticks, Time, fine, fraction_bits, max_time, one, round_to_tick,
}

// A failover takes only a few, but one more for each stand-in that's tried on the way to the best.
pub const max_spells = 64

// Whose time a recorder goes by.
pub type Source =
  | unknown    // It has yet to measure the clock that it follows, or the spell has been forgotten.
  | own(Term)  // It's the master.
  | master(latest: Measurement, is_settled: Bool)

// What a recorder knew, by the end of a stretch in which it went by one master, and had the same
// news of lost ones.
pub data Spell { source: Source = :unknown, line: Line = Line {}, lost: ClockId? = none }

pub fn Spell.term(self) -> Term? {
  match @source {
    :unknown => none
    :own(term) => term
    :master(latest, _) => latest.term
  }
}

pub fn Spell.is_overdue(self, now: Time, timeout: Span) -> Bool {
  @source is :master(latest, _) and latest.is_overdue(now, timeout)
}

// Whether `next` can stand for this spell too, for every sample that has been taken up to `now`.
fn Spell.goes_on_in(self, next: Spell, now: Time, timeout: Span) -> Bool {
  next.term() == @term()
    and next.lost == @lost
    and (not @is_overdue(now, timeout) or next.source == @source)
}

// How far from `time` the master's time can be at `counter`.
pub fn Spell.uncertainty(self, time: Time, counter: Instant) -> Ticks {
  match @source {
    :unknown => max_time

    // Its followers get the line, which its clock may still be catching up with.
    :own(_) => Ticks(min((round_to_tick(@line.time_at(counter)) - time).abs(), max_time))
    :master(latest, _) =>
      furthest(time, latest.bounds.earliest(counter), latest.bounds.latest(counter))
  }
}

// The distance to the further of two times, rounded up. No real time is more than `max_time` away.
fn furthest(time: Time, earliest: FineTime, latest: FineTime) -> Ticks {
  claim result == max_time
    or (result * one >= time * one - earliest and result * one >= latest - time * one)

  distance = max((fine(time) - earliest).abs(), (latest - fine(time)).abs())
  Ticks(min((distance + one - 1) >> fraction_bits, max_time))
}

pub type Memory {
  // When the recorder first had a time to give. It remembers nothing from before that.
  pub readonly began: Time? = none,

  // The latest counter that it has been told of. A host may report a packet after a later one.
  pub readonly now: Time = 0,

  // The spells that are over, newest first, and the counter at which each ended.
  spells: [Spell; max_spells] = [Spell {}; max_spells],
  ends: [Time; max_spells] = [0; max_spells],
  count: Size = 0,
} where count <= max_spells
  claim if @began is some(began) { began <= @now } else { @count == 0 }
  claim if @count > 0 { @ends[0] <= @now }

pub fn Memory.new() -> Memory { Memory {} }

// Takes note of a step that led from one spell to another, or to the same. It's inline because
// every packet comes through here, and passing the two spells would slow an exchange by 2%.
pub inline fn Memory.note(
  edit self,
  before: Spell,
  after: Spell,
  now: Time,
  timeout: Span,
  has_time: Bool,
) {
  claim @now == max(old @now, now)
  claim if old @began is not none { @began == old @began }

  // Each counter up to now keeps its spell, or one that says the same of it, or is forgotten.
  claim every counter: Instant {
    if @recall(counter) is some(kept) {
      kept == ((old self).recall(counter) else before) or kept.source is :unknown
    } else {
      (old self).recall(counter) is none
        and if old @began is some(began) and began <= counter < @now {
          before.goes_on_in(after, @now, timeout)
        }
    }
  }

  @now = max(@now, now)
  if not before.goes_on_in(after, @now, timeout) { @add(before) }
  if has_time { @began = @began else @now }
}

// When the present spell began.
pub fn Memory.last_change(self) -> Time {
  if @count == 0 { @began else 0 } else { @ends[0] }
}

// Takes a spell that has just ended. One that lasted no time has no samples.
fn Memory.add(edit self, spell: Spell) {
  claim @began == old @began and @now == old @now

  // The spell takes the counters that had none, up to now. The rest keep theirs, or are forgotten.
  claim every counter: Instant {
    if @recall(counter) is some(kept) {
      kept == ((old self).recall(counter) else spell) or kept.source is :unknown
    } else {
      (old self).recall(counter) is none and not @has_passed(counter)
    }
  }

  if @began is none or @now <= @last_change() { return }
  kept = min(@count, max_spells - 1)
  @spells.copy_items(0, 1, kept)
  @ends.copy_items(0, 1, kept)
  @spells[0] = spell
  @ends[0] = @now

  // Once one has been dropped, the oldest stands for all that's forgotten.
  if @count == max_spells { @spells[kept] = Spell { line: @spells[kept].line } }
  @count = kept + 1
  prove every i in 0..kept { @ends[i + 1] == (old @ends)[i] }
}

// Returns none for a counter that's in the present spell, or from before the first.
pub fn Memory.recall(self, counter: Instant) -> read Spell? {
  if counter >= @last_change() or counter < try @began { return none }
  @spells[@ended_after(counter) - 1]
}

// How many spells have ended since `counter`.
fn Memory.ended_after(self, counter: Instant) -> Size {
  claim result <= @count and every i in 0..result { counter < @ends[i] }
  claim if result < @count { @ends[result] <= counter }

  @ends[..@count].find_where(end => end <= counter) else @count
}

// Whether the recorder had a time at `counter`, and has been told of a later one.
pub spec fn Memory.has_passed(self, counter: Instant) -> Bool {
  @began is some(began) and began <= counter < @now
}
