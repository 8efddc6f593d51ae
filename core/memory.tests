fn spell_of(number: Int) -> Spell {
  Spell { source: :own(Term { master: 1, boot: 0, number: u64(number) }), lost: 2 }
}

// Spell n lasts from 10 × n until the next, and the first is 1.
fn after_spells(count: Int) -> Memory {
  var memory = Memory()
  for number in 0..=count {
    memory.note(spell_of(number), spell_of(number + 1), 10 * (number + 1), 1, has_time: true)
  }

  memory
}

test "a counter is in the spell that had begun by then, unless that's been forgotten" {
  count = each(0, 1, 5, max_spells, max_spells + 1, 3 * max_spells)
  memory = after_spells(count)
  first_kept = if count > max_spells { count - max_spells + 2 } else { 1 }
  for counter in 0..10 * (count + 3) {
    number = counter / 10
    if number == 0 or number > count {
      expect memory.recall(counter) is none
    } else {
      expect memory.recall(counter) == if number < first_kept { Spell {} } else { spell_of(number) }
    }
  }
}

test "a spell in which no sample can have been taken takes no room" {
  var memory = after_spells(1)
  for _ in 0..max_spells { memory.add(spell_of(2)) }
  expect memory == after_spells(1)
}
