// Draws whole networks: their switches, cables, ranks, oscillators and settings, and what goes
// wrong with them. Time has to run forward and be honest throughout, and once the trouble is over,
// every recorder has to lock to the best clock that may lead. They all have one plan too, whose
// triggers have to be steady and honest.

import clocksync { ClockId, NoReading, Plan, Rank, Rate, Reading, Settings, Term, Trigger }
import random { Rng }
import clocksync/simulation { Cable, Firing, Instrument, Network, Switch, SwitchId }
import ./trials { Broken, count_broken }

// `times` has each recorder's last reading, until it restarts or may jump.
type Trial {
  network: Network,
  interval: Int,
  setups: List<Instrument>,
  times: Map<ClockId, Int> = Map(),
  plan: Plan,
  progress: Map<ClockId, Progress> = Map(),

  // The most certain firing so far of each sample, in each term.
  firings: Map<(Term, Int), Firing> = Map(),
}

type Progress { last: Trigger? = none, given: Int = 0, may_jump: Bool = true }

fn pick(edit rng: Rng, choices: [Int]) -> Int { choices[rng.below(choices.size)] }

fn draw_drift(edit rng: Rng) -> Int {
  between = rng.between(-249_000, 249_000)
  pick(edit rng, [-249_000, between, 249_000])
}

fn draw_switch(edit rng: Rng, interval: Int) -> Switch {
  Switch {
    corrects: rng.below(3) > 0,
    load: rng.below(90),
    drift_ppb: draw_drift(edit rng),
    loss: rng.below(3),
    repeats: rng.below(30),
    longest_straggle: interval * pick(edit rng, [1, 4, 40]),
  }
}

fn Trial.new(edit rng: Rng, seed: Int) -> Trial {
  interval = pick(edit rng, [5_000_000, 125_000_000, 1 << 34])
  timeout = interval * rng.between(4, 16)
  var network = Network(draw_switch(edit rng, interval), seed)
  var switches: List<SwitchId> = [network.root()], setups = List<Instrument>()
  for _ in 0..rng.below(4) {
    cable = Cable { up: rng.below(3_000), down: rng.below(3_000) }
    parent = switches[rng.below(switches.size)]
    switches.push(network.add_switch(parent, draw_switch(edit rng, interval), cable))
  }

  for id in 0..rng.between(2, 6) {
    may_lead = id == 0 or rng.below(4) > 0
    setup = Instrument {
      rank: Rank { priority: u8(rng.below(2)), quality: u8(rng.below(3)), id: u64(id) },
      settings: Settings { interval, timeout, may_lead, stamp_error: 7, tolerance: interval },
      counter: rng.below(2) * rng.below(1 << 60),
      drift_ppb: draw_drift(edit rng),
    }

    network.add_recorder(switches[rng.below(switches.size)], setup)
    setups.push(setup)
  }

  // The plan covers any time that the recorders may agree on.
  rate = Rate { samples: [2, 9, 31][seed % 3], ticks: 10 * interval + seed }
  plan = Plan { start: 0, count: (1 << 61) / rate.ticks * rate.samples, rate }
  var trial = Trial { network, interval, setups, plan }
  for id in 0..u64(trial.setups.size) { trial.set_plan(id) }
  trial
}

fn Trial.set_plan(edit self, id: ClockId) {
  @network.set_plan(id, @plan)
  @progress[id] = Progress {}
}

fn Trial.make_trouble(edit self, edit rng: Rng) {
  id = u64(rng.below(@setups.size))
  match rng.below(7) {
    0 | 1 => @network.set_plugged_in(id, rng.below(3) > 0)
    2 => @network.set_backlog(@network.root(), id, rng.below(2) * rng.below(@interval))
    3 => {
      @network.restart(id)
      @set_plan(id)
      _ = @times.swap_remove(id)
    }
    4 => @network.set_deaf(id, rng.below(3) == 0)
    5 => @network.set_mute(id, rng.below(3) == 0)
    else => @allow_jump(id)
  }
}

fn Trial.allow_jump(edit self, id: ClockId) {
  @network.allow_jump(id)
  _ = @times.swap_remove(id)
  (@progress.get(id) else never).may_jump = true
}

fn Trial.take_triggers(edit self, id: ClockId) {
  edit progress = @progress.get(id) else never
  while @network.next_trigger(id) is :trigger(trigger) {
    if trigger.number != (progress.last?.number else -1) + 1 + trigger.missed {
      fail Broken { rule: "{id} miscounted its samples" }
    }

    if progress.last is some(last) and trigger.counter <= last.counter {
      fail Broken { rule: "{id}'s triggers went back" }
    }

    if progress.last is some(last) and not progress.may_jump and not follows(trigger, last) {
      fail Broken { rule: "{id}'s triggers jumped" }
    }

    progress = Progress { last: trigger, given: progress.given + 1, may_jump: false }
  }

  if @network.tally(id)?.given != progress.given { fail Broken { rule: "{id}'s tally is wrong" } }
  if not progress.may_jump and @network.next_trigger(id) != :wait {
    fail Broken { rule: "{id} stopped giving triggers" }
  }
}

fn follows(trigger: Trigger, last: Trigger) -> Bool {
  advance = trigger.counter - last.counter
  trigger.missed == 0 and 1_000 * ((trigger.due - last.due - advance).abs() - 2) <= advance
}

fn Trial.check_firings(edit self, id: ClockId) {
  for firing in @network.take_firings(id) {
    term = firing.trigger.term else continue
    edit best = @firings.get_or_insert((term, firing.trigger.number), firing)

    // A master's time is within 0.1% of true time's pace, and firings are rounded to a tick.
    apart = (firing.at - best.at).abs()
    if apart - apart / 1_000 - 1 > firing.trigger.uncertainty + best.trigger.uncertainty {
      fail Broken { rule: "{id} fired further from another than their uncertainties" }
    }

    if firing.trigger.uncertainty < best.trigger.uncertainty { best = firing }
  }
}

// Lets up to half of an interval pass, and returns the readings, once they've been checked.
fn Trial.step(edit self, edit rng: Rng) -> List<Reading> {
  @network.run(rng.below(@interval / 2))
  var readings = List<Reading>()
  for id in 0..u64(@setups.size) {
    @take_triggers(id)
    @check_firings(id)
    reading = @network.read(id) catch NoReading.not_set {
      if @times.has(id) { fail Broken { rule: "{id} stopped giving readings" } }
      continue
    }

    if reading.time < (@times.get(id) else 0) { fail Broken { rule: "{id} ran backward" } }
    if readings.any(other => disagree(reading, other)) {
      fail Broken { rule: "{id} is further from another than their uncertainties" }
    }

    @times[id] = reading.time
    readings.push(reading)
  }

  readings
}

fn disagree(a: Reading, b: Reading) -> Bool {
  a.term == b.term and (a.time - b.time).abs() > a.uncertainty + b.uncertainty
}

fn run(seed: Int) {
  var rng = random.new(seed), trial = Trial(edit rng, seed)
  for step in 0..1_600 {
    if rng.below(18) == 0 { trial.make_trouble(edit rng) }
    if step % 100 == 99 { trial.set_plan(u64(step / 100 % trial.setups.size)) }
    _ = trial.step(edit rng)
  }

  ids = trial.setups.map(setup => setup.rank.id)
  for id in ids {
    trial.network.set_plugged_in(id, true)
    trial.network.set_deaf(id, false)
    trial.network.set_mute(id, false)
    trial.network.set_backlog(trial.network.root(), id, 0)
  }

  for _ in 0..800 { _ = trial.step(edit rng) }
  for id in ids { trial.allow_jump(id) }
  ranks = trial.setups.filter(setup => setup.settings.may_lead).map(setup => setup.rank)
  best = ranks.min_by(rank => (rank.priority, rank.quality, rank.id)) else never

  // The switches still lose packets, which can cost a recorder its lock for a few intervals.
  for _ in 0..40 {
    locked = trial.step(edit rng).count(reading => {
      reading.term?.master == best.id and reading.status is not :settling | :holdover
    })

    if locked == ids.size { return }
  }

  fail Broken { rule: "they didn't all lock to {best.id}" }
}

fn main() -> u8 {
  if count_broken("random networks", 1_000, run) == 0 { 0 } else { 1 }
}
