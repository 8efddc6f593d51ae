// What the scripts in this folder share.

pub const second = 1_000_000_000
pub const millisecond = 1_000_000

// A trial fails with this when a recorder breaks a rule.
pub data Broken { rule: Text }

// Runs a trial with each seed below `seeds`. It logs those that break a rule, and counts them.
pub fn count_broken<E>(name: Str, seeds: Int, trial: fn(Int) fails Broken | E) -> Int fails E {
  var failures = 0
  for seed in 0..seeds {
    trial(seed) catch Broken(e) {
      Log.line("{name}, seed {seed}: {e.rule}")
      failures += 1
    }
  }

  failures
}
