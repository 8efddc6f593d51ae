// A simulated network and its recorders' hosts, for the tests to share. Recorder 1 has the best
// rank, then 2, and so on. Unless a test says otherwise, there's one correcting switch that's 60%
// busy, nothing drifts and each counter starts at 0, so the shared time is true time.

import ../clocksync { ClockId, NoReading, Rank, Reading, Settings, Status, Time, Trigger }
import ../core/units { millisecond, second }
import ../simulation { Drift, Epoch, Instrument, Network, Switch }

// The hosts get to work this often.
pub const step = 10 * millisecond

const busy = Switch { load: 60 }

pub fn instrument(
  id: ClockId,
  drift_ppb: Drift = 0,
  counter: Epoch = 0,
  may_lead: Bool = true,
) -> Instrument {
  Instrument { rank: Rank { id }, drift_ppb, counter, settings: Settings { may_lead } }
}

// What every recorder's host does at each step. Even a reading matters, since a clock that hasn't
// been read is free to jump.
pub type Routine = read | ask_for_triggers | rest

// It takes a sample in each `period` from 5 s on, and reads it `lag` later. Its samples and its
// readings go by the true time at which they were taken.
pub data Buffer {
  id: ClockId,
  lag: Int = 0,
  period: Int = step,
  samples: Deque<(Int, Time)> = Deque(),
  readings: Map<Int, Reading> = Map(),
}

fn Buffer.work(edit self, edit network: Network) {
  if network.now >= 5 * second and network.now % @period == 0 {
    @samples.push_back((network.now, network.counter(@id)))
  }

  while @samples.first() is some((taken, _)) and taken + @lag <= network.now {
    (at, counter) = @samples.pop_front() else never
    @readings[at] = network.read_sample(@id, counter) catch NoReading.not_set { continue }
  }
}

pub fn Buffer.reading(self, taken: Int) -> Reading { @readings.get(taken) else panic("no reading") }

pub data Lab {
  network: Network,
  routine: Routine,
  ids: List<ClockId> = [],
  buffers: List<Buffer> = [],

  // By id, the furthest that the routine's readings have been from true time.
  worst: [Int; 5] = [0; 5],
}

pub fn Lab.new(
  ids: [ClockId],
  seed: Int = 0,
  switch: Switch = busy,
  routine: Routine = :read,
) -> Lab {
  var lab = Lab { network: Network(switch, seed), routine }
  for id in ids { lab.switch_on(instrument(id)) }
  lab
}

// Nothing is read but the samples that go through these buffers.
pub fn Lab.buffering(ids: [ClockId], take buffers: List<Buffer>, seed: Int = 0) -> Lab {
  Lab { ..Lab(ids, seed, routine: :rest), buffers }
}

// Their hosts ask for triggers. Recorder 2's counter is `ahead`, its oscillator is `drift_ppb`
// fast, and 3's is as slow.
pub fn three_recorders(
  drift_ppb: Drift = 0,
  ahead: Epoch = 7 * second,
  seed: Int = 0,
  switch: Switch = busy,
) -> Lab {
  var lab = Lab([1], seed, switch, :ask_for_triggers)
  lab.switch_on(instrument(2, drift_ppb, counter: ahead))
  lab.switch_on(instrument(3, -drift_ppb))
  lab
}

// Recorder 1 is switched on five seconds after 2 and 3.
pub fn late_start(seed: Int, best: Instrument = instrument(1), switch: Switch = busy) -> Lab {
  var lab = Lab([2, 3], seed, switch)
  lab.run_to(5 * second)
  lab.switch_on(best)
  lab
}

pub fn Lab.switch_on(edit self, setup: Instrument) {
  @network.add_recorder(@network.root(), setup)
  @ids.push(setup.rank.id)
}

pub fn Lab.run_step(edit self) {
  @network.run(step)
  for edit buffer in @buffers { buffer.work(edit @network) }
  for id in copy @ids {
    match @routine {
      :read => {
        error = @ahead(id) catch NoReading.not_set { continue }
        @worst[Int(id)] = max(@worst[Int(id)], error.abs())
      }
      :ask_for_triggers => _ = @ask(id)
      :rest => {}
    }
  }
}

// Runs whole steps, until this true time.
pub fn Lab.run_to(edit self, end: Int) {
  while @network.now < end { @run_step() }
}

// Recorder 1 is switched on at 20 s, and is 40 ppm fast.
pub fn Lab.hand_over(edit self) {
  @run_to(20 * second)
  @switch_on(instrument(1, drift_ppb: 40_000))
  @run_to(40 * second)
}

pub fn Lab.read(edit self, id: ClockId) -> Reading { @network.read(id) }

// Asks until the answer isn't a trigger.
pub fn Lab.ask(edit self, id: ClockId) -> List<Trigger> {
  var triggers = List<Trigger>()
  while @network.next_trigger(id) is :trigger(trigger) { triggers.push(trigger) }
  triggers
}

// How far a recorder is ahead of true time.
pub fn Lab.ahead(edit self, id: ClockId) -> Int { @read(id).time - @network.now }

pub fn Lab.is_locked_to(edit self, master: ClockId, id: ClockId) -> Bool {
  reading = @read(id)
  reading.status == :locked
    and reading.term?.master == master
    and reading.term == @read(master).term
}

pub fn Lab.expect_all_with_1(edit self) {
  expect @read(1).status == :leading
  for id in copy @ids {
    expect id == 1 or @is_locked_to(1, id)
    expect @read(id).lost_master is none
  }
}

// Recorder 3 has to stay locked to 2 until `end`, in the term that 2 has now.
pub fn Lab.expect_all_with_2(edit self, end: Int, status: Status, lost_master: ClockId?) {
  term = @read(2).term
  while @network.now < end {
    expect @read(2).status == status and @read(2).term == term and @is_locked_to(2, 3)
    expect @read(2).lost_master == lost_master and @read(3).lost_master == lost_master
    @run_step()
  }
}
