fn allowed() -> Jump {
  var jump = Jump()
  jump.allow()
  jump
}

// Whether the readings, and the triggers, of a follower have to wait.
fn Jump.waits(self, is_settled: Bool) -> (Bool, Bool) {
  target = @target(is_leading: false, is_settled: is_settled)
  (must_wait(@readings, target), must_wait(@triggers, target))
}

test "nothing waits if no jump has been allowed" {
  var jump = Jump()
  if each(true, false) { jump.note_new_term() }
  expect jump.waits(is_settled: each(true, false)) == (false, false)
}

test "a jump waits for a new term to settle, whether it was allowed before that began or after" {
  is_allowed_first = each(true, false)
  var jump = if is_allowed_first { allowed() } else { Jump() }
  jump.note_new_term()
  if not is_allowed_first { jump.allow() }
  expect jump.waits(is_settled: each(true, false)) == (true, true)
  expect jump.target(is_leading: true, is_settled: false) == :measured
  jump.note_settled()
  expect jump.waits(is_settled: true) == (false, false)
}

test "readings and triggers each spend their own jump" {
  var read = allowed(), triggered = allowed()
  read.note_reading()
  triggered.note_asking(is_waiting: false)
  expect read.waits(is_settled: false) == (false, true)
  expect triggered.waits(is_settled: false) == (true, false)
}

test "triggers that were told to wait keep their jump, and only a new term holds them back" {
  var jump = allowed()
  jump.note_asking(is_waiting: true)
  expect jump.waits(is_settled: false) == (true, false)
  jump.note_new_term()
  expect jump.waits(is_settled: true) == (true, true)
}

test "a new plan takes over the triggers' jump only until the readings have jumped" {
  var jump = allowed()
  jump.note_new_plan()
  expect jump.triggers == :pending
  jump.note_reading()
  jump.note_new_plan()
  expect jump.triggers == :spent
}

test "only a jump that has yet to be made moves the readings on to the present spell" {
  var jump = Jump()
  jump.aim_readings(spell_began: 100)
  expect jump.landed_at == 0
  jump.allow()
  jump.aim_readings(spell_began: 200)
  jump.note_reading()
  jump.aim_readings(spell_began: 300)
  expect jump.landed_at == 200
}
