// Keeps track of a jump that the host has allowed, and decides when it has to wait.
//
// The next reading and the next trigger may each jump once, and neither spends the other's jump.
// Both would keep to the time that they land on, so they wait until it's the present master's.

must not panic

import ./units { Time }

// How far the readings, or the triggers, have got with the last jump.
pub type Stage =
  | pending  // It has been allowed, and they have yet to have a time to jump to.
  | ready    // The triggers have had one, but were told to wait for their next sample.
  | spent    // They've jumped, or no jump was ever allowed.

// The time that a jump would land on now.
pub type Target =
  | measured  // The recorder leads, or its estimate has settled.
  | leftover  // Its estimate is from an earlier history, and the present one has yet to settle.
  | replaced  // It has begun to follow a new term, and hasn't settled since.

// Triggers that are ready go on through a leftover estimate, as they would with no jump.
pub table must_wait(stage: Stage, target: Target) -> Bool {
  :spent   | _         => false
  _        | :measured => false
  _        | :replaced => true
  :pending | :leftover => true
  :ready   | :leftover => false
}

pub type Jump {
  pub readonly readings: Stage = :spent,
  pub readonly triggers: Stage = :spent,

  // The readings last jumped to the time of the spell that began at this counter. They never go
  // back to an earlier spell's time, even for a sample that was taken in it.
  pub readonly landed_at: Time = 0,

  // This is kept even while no jump is allowed, since one may be allowed next. Neither a late copy
  // from the old term nor the new one's silence brings the old time back.
  is_time_replaced: Bool = false,
}

pub fn Jump.new() -> Jump { Jump {} }

pub fn Jump.allow(edit self) {
  @readings = :pending
  @triggers = :pending
}

// Takes note that the recorder follows a term that it has yet to have an exchange in.
pub fn Jump.note_new_term(edit self) { @is_time_replaced = true }

// Takes note of an exchange that left the estimate settled.
pub fn Jump.note_settled(edit self) { @is_time_replaced = false }

pub fn Jump.target(self, is_leading: Bool, is_settled: Bool) -> Target {
  if is_leading { return :measured }
  if @is_time_replaced { return :replaced }
  if is_settled { :measured } else { :leftover }
}

// Points any jump that the readings have yet to make at the present spell.
pub fn Jump.aim_readings(edit self, spell_began: Time) {
  if @readings is not :spent { @landed_at = spell_began }
}

// Takes note of a reading that was given. One that's refused spends no jump.
pub fn Jump.note_reading(edit self) { @readings = :spent }

// Takes note that a plan had a time to go by, and gave a trigger, finished or has to wait.
pub fn Jump.note_asking(edit self, is_waiting: Bool) {
  @triggers = if is_waiting and @triggers is not :spent { :ready } else { :spent }
}

// A new plan takes over the triggers' jump, unless a reading has shown that the jump is over.
pub fn Jump.note_new_plan(edit self) {
  if @readings is :spent { @triggers = :spent }
}

pub spec fn Jump.is_same_but_for_triggers(self, other: Jump) -> Bool {
  self == Jump { ..other, triggers: @triggers }
}

pub spec fn Jump.has_same_news(self, other: Jump) -> Bool {
  @is_time_replaced == other.is_time_replaced
}
