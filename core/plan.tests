const audio = Rate { samples: 51_200, ticks: 1_000_000_000 }

test "due times are rounded down, and the rounding doesn't add up" {
  plan = Plan { start: 10_000_000_000, count: 512_000, rate: audio }
  expect List.filled_by(5, number => due(plan, number) - plan.start)
    == [0, 19_531, 39_062, 58_593, 78_125]
  expect due(plan, 511_999) == 19_999_980_468
}

test fault_in {
  Plan { start: 0, count: 0, rate: audio }                                     => :no_samples
  Plan { start: 0, count: -1, rate: audio }                                    => :no_samples
  Plan { start: 0, count: 1, rate: Rate { samples: 2, ticks: 3 } }             => :too_fast
  Plan { start: 0, count: 1 << 61, rate: Rate { samples: 2, ticks: 4 } }       => none
  Plan { start: 2, count: 1 << 61, rate: Rate { samples: 2, ticks: 4 } }       => :out_of_range
  Plan { start: max_time, count: 1, rate: audio }                              => none
  Plan { start: max_time, count: 2, rate: audio }                              => :out_of_range
  Plan { start: max_time - 19_531, count: 2, rate: audio }                     => none
  Plan { start: 0, count: 1 << 62, rate: Rate { samples: 1, ticks: 1 << 40 } } => :out_of_range
}

test "the samples that are due by a time are those that a search finds" {
  samples = each(1..=4)
  plan = Plan { start: 5, count: 9, rate: Rate { samples, ticks: 2 * samples + each(0..8) } }
  dues = List.filled_by(plan.count, number => due(plan, number))
  for time in -2..100 {
    expect count_due_by(plan, time) == dues.count(due_at => due_at <= time)
  }
}

test "a plan that fills the range of times is counted exactly" {
  plan = Plan { start: 1, count: 1 << 61, rate: Rate { samples: 1 << 39, ticks: 1 << 40 } }
  expect count_due_by(plan, max_time - 1) == plan.count - 1
  expect count_due_by(plan, each(i128(max_time), i128(1) << 100)) == plan.count
}
