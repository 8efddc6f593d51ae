// Draws whole networks: their switches, cables, ranks, oscillators and settings, and what goes
// wrong with them. Time has to run forward and be honest throughout, and once the trouble is over,
// every recorder has to lock to the best clock that may lead.

import clocksync { ClockId, NoReading, Rank, Reading, Settings }
import random { Rng }
import clocksync/simulation { Cable, Instrument, Network, Switch, SwitchId }

type Broken { rule: Text }

// `times` has each recorder's last reading, until it restarts or may jump.
type Trial { network: Network, interval: Int, setups: List<Instrument>, times: Map<ClockId, Int> }

fn pick(edit rng: Rng, choices: [Int]) -> Int { choices[rng.below(choices.size)] }

fn draw_drift(edit rng: Rng) -> Int {
  between = rng.between(-249_000, 249_000)
  pick(edit rng, [-249_000, between, 249_000])
}

fn draw_switch(edit rng: Rng, interval: Int) -> Switch {
  Switch {
    corrects: rng.below(3) > 0,
    load: rng.below(90),
    drift_ppb: draw_drift(edit rng),
    loss: rng.below(3),
    repeats: rng.below(30),
    longest_straggle: interval * pick(edit rng, [1, 4, 40]),
  }
}

fn Trial.new(edit rng: Rng, seed: Int) -> Trial {
  interval = pick(edit rng, [5_000_000, 125_000_000, 1 << 34])
  timeout = interval * rng.between(4, 16)
  var network = Network(draw_switch(edit rng, interval), seed)
  var switches: List<SwitchId> = [network.root()], setups = List<Instrument>()
  for _ in 0..rng.below(4) {
    cable = Cable { up: rng.below(3_000), down: rng.below(3_000) }
    parent = switches[rng.below(switches.size)]
    switches.push(network.add_switch(parent, draw_switch(edit rng, interval), cable))
  }

  for id in 0..rng.between(2, 6) {
    may_lead = id == 0 or rng.below(4) > 0
    setup = Instrument {
      rank: Rank { priority: u8(rng.below(2)), quality: u8(rng.below(3)), id: u64(id) },
      settings: Settings { interval, timeout, may_lead, stamp_error: 7, tolerance: interval },
      counter: rng.below(2) * rng.below(1 << 60),
      drift_ppb: draw_drift(edit rng),
    }

    network.add_recorder(switches[rng.below(switches.size)], setup)
    setups.push(setup)
  }

  Trial { network, interval, setups, times: Map() }
}

fn Trial.make_trouble(edit self, edit rng: Rng) {
  id = u64(rng.below(@setups.size))
  match rng.below(7) {
    0 | 1 => @network.set_plugged_in(id, rng.below(3) > 0)
    2 => @network.set_backlog(@network.root(), id, rng.below(2) * rng.below(@interval))
    3 => {
      @network.restart(id)
      _ = @times.swap_remove(id)
    }
    4 => @network.set_deaf(id, rng.below(3) == 0)
    5 => @network.set_mute(id, rng.below(3) == 0)
    else => @allow_jump(id)
  }
}

fn Trial.allow_jump(edit self, id: ClockId) {
  @network.allow_jump(id)
  _ = @times.swap_remove(id)
}

// Lets up to half of an interval pass, and returns the readings, once they've been checked.
fn Trial.step(edit self, edit rng: Rng) -> List<Reading> {
  @network.run(rng.below(@interval / 2))
  var readings = List<Reading>()
  for id in 0..u64(@setups.size) {
    reading = @network.read(id) catch NoReading.not_set {
      if @times.has(id) { fail Broken { rule: "{id} stopped giving readings" } }
      continue
    }

    if reading.time < (@times.get(id) else 0) { fail Broken { rule: "{id} ran backward" } }
    if readings.any(other => disagree(reading, other)) {
      fail Broken { rule: "{id} is further from another than their uncertainties" }
    }

    @times[id] = reading.time
    readings.push(reading)
  }

  readings
}

fn disagree(a: Reading, b: Reading) -> Bool {
  a.term == b.term and (a.time - b.time).abs() > a.uncertainty + b.uncertainty
}

fn run(seed: Int) {
  var rng = random.new(seed), trial = Trial(edit rng, seed)
  for _ in 0..1_600 {
    if rng.below(18) == 0 { trial.make_trouble(edit rng) }
    _ = trial.step(edit rng)
  }

  ids = trial.setups.map(setup => setup.rank.id)
  for id in ids {
    trial.network.set_plugged_in(id, true)
    trial.network.set_deaf(id, false)
    trial.network.set_mute(id, false)
    trial.network.set_backlog(trial.network.root(), id, 0)
  }

  for _ in 0..800 { _ = trial.step(edit rng) }
  for id in ids { trial.allow_jump(id) }
  ranks = trial.setups.filter(setup => setup.settings.may_lead).map(setup => setup.rank)
  best = ranks.min_by(rank => (rank.priority, rank.quality, rank.id)) else never

  // The switches still lose packets, which can cost a recorder its lock for a few intervals.
  for _ in 0..40 {
    locked = trial.step(edit rng).count(reading => {
      reading.term?.master == best.id and reading.status is not :settling | :holdover
    })

    if locked == ids.size { return }
  }

  fail Broken { rule: "they didn't all lock to {best.id}" }
}

fn main() -> u8 {
  var failures = 0
  for seed in 0..1_000 {
    run(seed) catch Broken(e) {
      Log.line("seed {seed}: {e.rule}")
      failures += 1
    }
  }

  if failures == 0 { 0 } else { 1 }
}
