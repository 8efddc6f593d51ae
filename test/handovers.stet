// Draws networks whose recorders come, go and turn deaf, often several within a second. As long as
// one that may lead has kept the network's time, every reading has to be on that time, and the best
// clock that can hear has to lead within ten seconds. Nothing drifts and every switch corrects, so
// the time is exact.

import clocksync { ClockId, NoReading, Rank, Reading, Settings }
import random { Rng }
import clocksync/simulation { Instrument, Network, Switch, SwitchId }
import ./trials { Broken, count_broken, millisecond, second }

type State =
  | off
  | starting  // It has yet to give a reading.
  | on_time
  | unplugged  // It has been since it started, so it may have been read on its own counter.
  | astray     // It was cut off while it was starting, and hasn't been allowed a jump since.

type Member {
  setup: Instrument,
  switch: SwitchId,
  state: State = :off,
  is_deaf: Bool = false,
  has_been_deaf: Bool = false,
  has_restarted: Bool = false,
}

// `ahead` is how far the network's time is ahead of true time.
type Trial { network: Network, members: List<Member>, ahead: Int = 0 }

fn draw_switch(edit rng: Rng) -> Switch {
  Switch { load: rng.below(90), loss: rng.below(3), repeats: rng.below(30) }
}

fn Trial.new(edit rng: Rng, seed: Int) -> Trial {
  var network = Network(draw_switch(edit rng), seed)
  switches = [network.root(), network.add_switch(network.root(), draw_switch(edit rng))]
  var members = List<Member>()
  for id in 0..rng.between(3, 7) {
    setup = Instrument {
      rank: Rank { priority: u8(rng.below(3)), id: u64(id) },
      settings: Settings { may_lead: id < 2 or rng.below(4) > 0 },
      counter: rng.below(1 << 60),
    }

    members.push(Member { setup, switch: switches[rng.below(2)] })
  }

  var trial = Trial { network, members }
  for id in [u64(0), 1] { trial.start(id) }
  trial.ahead = trial.members[Int(trial.best())].setup.counter
  trial
}

fn Member.is_present(self) -> Bool { @state is not :off | :unplugged and not @is_deaf }

fn Member.could_lose(self, master: Member) -> Bool {
  master.has_restarted or master.has_been_deaf or @has_been_deaf
}

fn Trial.best(self) -> ClockId {
  ranks = @members
    .filter(member => member.is_present() and member.setup.settings.may_lead)
    .map(member => member.setup.rank)
  (ranks.min_by(rank => (rank.priority, rank.id)) else panic("nobody may lead")).id
}

fn Trial.is_time_kept_without(self, id: ClockId) -> Bool {
  @members.any(member => {
    member.setup.rank.id != id
      and member.state == :on_time
      and not member.is_deaf
      and member.setup.settings.may_lead
  })
}

// Switches a recorder on, or restarts it.
fn Trial.start(edit self, id: ClockId) {
  edit member = @members[Int(id)]
  if member.state == :off {
    @network.add_recorder(member.switch, member.setup)
  } else {
    @network.restart(id)
    member.has_restarted = true
  }

  @network.set_plugged_in(id, true)
  member.state = if member.is_deaf { :astray } else { :starting }
}

fn Trial.set_deaf(edit self, id: ClockId, is_deaf: Bool) {
  edit member = @members[Int(id)]
  @network.set_deaf(id, is_deaf)
  member.is_deaf = is_deaf
  member.has_been_deaf = true
  if member.state == :starting { member.state = :astray }
}

fn Trial.make_trouble(edit self, edit rng: Rng) {
  id = u64(rng.below(@members.size))
  if not @is_time_kept_without(id) { return }
  is_deaf = @members[Int(id)].is_deaf
  if @members[Int(id)].state != :off and rng.below(6) < if is_deaf { 4 } else { 1 } {
    @set_deaf(id, not is_deaf)
    return
  }

  if @members[Int(id)].state == :unplugged and rng.below(3) > 0 {
    @network.set_plugged_in(id, true)
    @members[Int(id)].state = :astray
    return
  }

  @start(id)
  if rng.below(3) == 0 {
    @network.set_plugged_in(id, false)
    @members[Int(id)].state = :unplugged
  }
}

// Lets up to 50 ms pass, and checks every reading.
fn Trial.step(edit self, edit rng: Rng) {
  @network.run(rng.below(50 * millisecond))
  for edit member in @members {
    id = member.setup.rank.id
    if member.state == :off { continue }
    reading = @network.read(id) catch NoReading.not_set { continue }
    if member.state is :unplugged | :astray { continue }
    error = reading.time - @network.now - @ahead
    if error != 0 {
      fail Broken { rule: "{id} is {error} off the network's time" }
    }

    member.state = :on_time
  }
}

// Whether all but those that are astray are locked to the best clock, and none names a master as
// lost that was only relieved.
fn Trial.has_recovered(edit self) -> Bool {
  best = @best()
  master = @network.read(best) catch NoReading.not_set { return false }
  if master.term?.master != best { return false }
  for member in @members {
    if not member.is_present() { continue }
    reading = @network.read(member.setup.rank.id) catch NoReading.not_set { return false }
    if reading.term != master.term or reading.status == :holdover { return false }
    if reading.status == :settling and member.state != :astray { return false }
    if reading.lost_master is some(id) and not member.could_lose(@members[Int(id)]) { return false }
  }

  true
}

// A deaf recorder goes on sending, and mustn't unseat the master that was elected without it.
fn Trial.keep_one_term(edit self, edit rng: Rng, from: Int) {
  while @network.now < from { @step(edit rng) }
  term = @network.read(@best()).term
  while @network.now < from + 5 * second {
    @step(edit rng)
    if @network.read(@best()).term != term { fail Broken { rule: "{@best()} lost its term" } }
  }
}

fn Trial.recover(edit self, edit rng: Rng) {
  deadline = @network.now + 10 * second
  while not @has_recovered() {
    if @network.now > deadline { fail Broken { rule: "they didn't all lock to {@best()}" } }
    @step(edit rng)
  }

  if @members.any(member => member.is_deaf) { @keep_one_term(edit rng, deadline) }
  for edit member in @members {
    if member.state != :astray or member.is_deaf { continue }
    @network.allow_jump(member.setup.rank.id)
    member.state = :starting
  }

  @step(edit rng)
}

fn run(seed: Int) {
  var rng = random.new(seed), trial = Trial(edit rng, seed)
  trial.recover(edit rng)
  for _ in 0..20 {
    for _ in 0..rng.between(1, 4) {
      for _ in 0..rng.below(2) * rng.below(100) { trial.step(edit rng) }
      trial.make_trouble(edit rng)
    }

    trial.recover(edit rng)
  }
}

fn main() -> u8 {
  if count_broken("handovers", 500, run) == 0 { 0 } else { 1 }
}
