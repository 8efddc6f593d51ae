// The master is unplugged just when its followers have the worst idea of its pace, so the next best
// clock takes over on a bad fit. Each case runs with 200 seeds.

import clocksync { NoReading, Rank }
import clocksync/simulation { Drift, Instrument, Network, Switch }
import ./trials { Broken, count_broken, millisecond, second }

type Trouble =
  | stays_busy    // They have had only four or five exchanges, on a switch that's 98% busy.
  | was_busy      // The same, but that switch only lay between them and the master.
  | queue_grows   // A queue toward the master has been growing, which looks like a fast master.
  | queue_drains  // That queue has been draining, which looks like a slow one.

// Recorder 1 is the master, and the root switch doesn't correct.
fn in_trouble(trouble: Trouble, drift_ppb: Drift, seed: Int) -> Network {
  is_busy = trouble is :stays_busy | :was_busy
  var network = Network(Switch { load: if is_busy { 98 } else { 40 }, corrects: false }, seed)
  root = network.root()
  others = if trouble is :stays_busy { root } else { network.add_switch(root, Switch {}) }
  for i, drift in [0, drift_ppb, -drift_ppb] {
    setup = Instrument { rank: Rank { id: u64(i + 1) }, drift_ppb: drift }
    network.add_recorder(if i == 0 { root } else { others }, setup)
  }

  // The master gives out no time until it has been on for two timeouts.
  network.run(2 * second)
  if is_busy {
    record(edit network, 620 * millisecond)
    return network
  }

  for step in 0..100 {
    size = if trouble is :queue_grows { step } else { 100 - step }
    network.set_backlog(root, 1, size * 150_000)
    record(edit network, 50 * millisecond)
  }

  network
}

// A clock that hasn't been read is free to jump, so this reads both all along.
fn record(edit network: Network, ticks: Int) {
  for _ in 0..ticks / (10 * millisecond) {
    network.run(10 * millisecond)
    for id in [u64(2), 3] {
      _ = network.read(id) catch NoReading.not_set { continue }
    }
  }
}

// The two that are left have to be honest throughout. If no queue lies between them, they also have
// to be locked together within 20 seconds, and stay so.
fn fail_over(take network: Network, is_quiet: Bool) {
  network.set_plugged_in(1, false)
  start = network.now
  record(edit network, 3 * second)
  while network.now < start + 65 * second {
    network.run(50 * millisecond)
    (two, three) = (network.read(2), network.read(3))
    gap = (two.time - three.time).abs()
    if two.term == three.term and gap > two.uncertainty + three.uncertainty {
      fail Broken { rule: "they're further apart than their uncertainties at {network.now}" }
    }

    is_locked = two.status == :standing_in and three.status == :locked and gap <= 3
    if is_quiet and network.now > start + 20 * second and not is_locked {
      fail Broken { rule: "recorder 3 isn't locked to 2 at {network.now}" }
    }
  }
}

fn main() -> u8 {
  var failures = 0
  for trouble in Trouble.all {
    for drift_ppb in [40_000, 249_000, -249_000] {
      failures += count_broken("{trouble.name}, {drift_ppb} ppb", 200, seed => {
        fail_over(in_trouble(trouble, drift_ppb, seed), trouble != :stays_busy)
      })
    }
  }

  if failures == 0 { 0 } else { 1 }
}
