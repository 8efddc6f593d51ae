import ./core/units { millisecond, second }
import ./tests/lab { instrument, three_recorders }

// Recorder 1 is the best clock and is on the root. Recorder 2 is at the far end of the switches.
fn chain(
  switches: [Switch],
  seed: Int,
  drift_ppb: Drift = 0,
  cable: Cable = Cable {},
  settings: Settings = Settings {},
) -> Network {
  var network = Network(switches[0], seed), last = network.root()
  for switch in switches[1..] { last = network.add_switch(last, switch) }
  network.add_recorder(network.root(), instrument(1, counter: 1 << 60))
  follower = Instrument { rank: Rank { id: 2 }, settings, counter: 77, drift_ppb }
  network.add_recorder(last, follower, cable)
  network
}

type Errors { mean: Int, worst: Int, uncertainty: Int }

// Lets the history fill, and then compares the two recorders for ten seconds.
fn errors_of(take network: Network) -> Errors {
  network.run(7 * second)
  var total = 0, worst = 0, uncertainty = 0
  for _ in 0..200 {
    network.run(50 * millisecond + 1)
    reading = network.read(2)
    error = (reading.time - network.read(1).time).abs()
    expect reading.status == :locked and error <= reading.uncertainty
    total += error
    worst = max(worst, error)
    uncertainty = max(uncertainty, reading.uncertainty)
  }

  Errors { mean: total / 200, worst, uncertainty }
}

type Loads = List<Load> where 1 <= it.size <= 4

test "with equal paths, no drift and correcting switches, there's no error" (
  loads: Loads,
  cable: u16,
  seed: u8,
) {
  switches = loads.map(load => Switch { load })
  expect errors_of(chain(switches, seed, cable: Cable { up: cable, down: cable })).worst == 0
}

test "drift is found, and costs only a few ticks through busy switches that correct" {
  drift_ppb = each(-249_000, -3_000, 40_000, 249_000)
  switches = [Switch { load: 80, drift_ppb: 20_000 }, Switch { load: 80, drift_ppb: -35_000 }]
  var network = chain(switches, 1, drift_ppb)
  network.run(7 * second)
  estimate = network.estimate(2) else panic("no estimate")
  expect (estimate.drift_ppb - (billion * billion / (billion + drift_ppb) - billion)).abs() <= 2
  errors = errors_of(network)
  expect errors.worst <= 3 and errors.uncertainty < 2_000
}

test "a switch that doesn't correct costs little, since the least delayed exchanges are favored" {
  // Its queues average 4,000 ticks each way, and a plain average is wrong by about 1,500.
  switches = [Switch { load: 80 }, Switch { load: 40, corrects: false }]
  expect errors_of(chain(switches, each(1..=5), 40_000)).mean < 50
}

test "the uncertainty covers the error even if no exchange escapes the queues" {
  errors = errors_of(chain([Switch { load: 70, corrects: false }; 3], each(1..=3), 40_000))
  expect errors.mean > 1_000
}

test "the uncertainty covers unequal paths, which no exchange can reveal" {
  errors = errors_of(chain([Switch {}], 1, cable: Cable { up: each(0, 20_000), down: 10_000 }))
  expect errors.mean == 5_000
}

test "every recorder on a tree elects the best clock" (grades: [(u8, u8); 6], seed: u8) {
  var network = Network(Switch { load: 50 }, seed), switches: List<SwitchId> = [network.root()]
  for i in 0..3 {
    switches.push(network.add_switch(switches[i / 2], Switch { load: 50 }))
  }

  var ranks = List<Rank>()
  for i, (priority, quality) in grades {
    ranks.push(Rank { priority, quality, id: u64(i) })
    network.add_recorder(switches[i % 4], Instrument { rank: ranks[i], counter: i * second })
  }

  network.run(4 * second)
  best = ranks.min_by(rank => (rank.priority, rank.quality, rank.id)) else panic("no ranks")
  for rank in ranks {
    reading = network.read(rank.id)
    expect network.elected(rank.id) == best.id and reading.time == network.read(best.id).time
    expect reading.status == if rank == best { :leading } else { :locked }
  }
}

test "an id has to be unique, and known" {
  var network = chain([Switch {}], 0)
  expect network.add_recorder(network.root(), instrument(2)) fails Mistake.id_in_use(2)

  expect network.read(3) fails Mistake.no_such_recorder(3)
  expect network.set_delay(3, 0) fails Mistake.no_such_recorder(3)
  expect network.set_backlog(network.root(), 3, 0) fails Mistake.no_such_recorder(3)
}

test "lost, repeated and reordered packets never put an error into the offset" (seed: u8) {
  switch = Switch { load: 60, loss: 3, repeats: 40 }

  // One run in 2,000 loses a whole second's exchanges, and a holdover would then be right.
  settings = Settings { timeout: 2 * second }
  expect errors_of(chain([switch, switch], seed, settings: settings)).worst == 0
}

// Recorder 1 is on the root, and 2 and 3 are on a switch that corrects. Their counters are far
// apart, and their oscillators differ.
fn on_two_switches(switch: Switch, seed: Int) -> Network {
  var network = Network(switch, seed)
  far = network.add_switch(network.root(), Switch { ..switch, corrects: true })
  for id in 1..=3 {
    setup = instrument(u64(id), drift_ppb: id * 30_000, counter: id << 40)
    network.add_recorder(if id == 1 { network.root() } else { far }, setup)
  }

  network
}

test "when the master is unplugged, all say so, the next best takes over, and they stay together" {
  var network = on_two_switches(Switch { load: 60 }, each(1..=5))
  network.run(8 * second)
  network.set_plugged_in(1, false)
  network.run(second + 1)
  for id in [u64(2), 3] { expect network.read(id).lost_master == 1 }
  expect network.read(2).status == :holdover

  network.run(3 * second)
  (two, three) = (network.read(2), network.read(3))
  expect two.status == :standing_in and three.status == :locked and three.lost_master == 1
  expect two.term == three.term and (two.time - three.time).abs() <= 3
  expect (two.time - network.read(1).time).abs() <= 10

  network.set_plugged_in(1, true)
  network.run(second)
  for id in [u64(2), 3] {
    reading = network.read(id)
    expect reading.status == :locked and reading.lost_master is none
    expect (reading.time - network.read(1).time).abs() <= 10
  }
}

test "a recorder locks again after its oscillator changes pace by far more than it allows for" {
  var network = chain([Switch { load: 50 }], 1)
  network.run(8 * second)
  _ = network.read(2)
  network.set_drift(2, each(-100_000, 3_000, 100_000))
  expect errors_of(network).worst <= 3
}

type Member = Int where 1 <= it <= 3

type Mishap =
  | wait(u8)
  | unplug(Member)
  | plug_in(Member)
  | restart(Member)
  | warm(Member, u8)
  | allow_jump(Member)
  | backlog(Member, u8)

type Mishaps = List<Mishap> where it.size <= 16

test "whatever goes wrong, time runs forward and the uncertainty is honest" (
  mishaps: Mishaps,
  corrects: Bool,
  seed: u8,
) {
  var network = on_two_switches(Switch { load: 50, corrects, loss: 2, repeats: 20 }, seed)
  var times = [0; 4]
  watch(edit network, edit times, 200)
  for mishap in mishaps {
    match mishap {
      :wait(steps) => watch(edit network, edit times, steps)
      :unplug(id) => network.set_plugged_in(u64(id), false)
      :plug_in(id) => network.set_plugged_in(u64(id), true)
      :backlog(id, size) =>
        network.set_backlog(network.root(), u64(id), Int(size) * Int(size) * 3_000)

      // No two oscillators move apart by more than the 1,000 ppb that the settings allow.
      :warm(id, ppb) => network.set_drift(u64(id), id * 30_000 + ppb)
      :restart(id) => {
        network.restart(u64(id))
        times[id] = 0
      }
      :allow_jump(id) => {
        network.allow_jump(u64(id))
        times[id] = 0
      }
    }

    watch(edit network, edit times, 20)
  }

  // Once the trouble is over, they all come back to the best clock.
  for id in 1..=3 {
    network.set_plugged_in(u64(id), true)
    network.set_backlog(network.root(), u64(id), 0)
  }

  watch(edit network, edit times, 300)
  for id in 1..=3 { network.allow_jump(u64(id)) }
  expect network.read(1).status is :leading | :standing_in
  for id in [u64(2), 3] {
    reading = network.read(id)
    expect reading.status == :locked and reading.term == network.read(1).term
  }
}

// Reads every recorder at each step of 20 ms, and checks the readings against each other.
fn watch(edit network: Network, edit times: [Int; 4], steps: Size) {
  for _ in 0..steps {
    network.run(20 * millisecond)
    var readings = List<Reading>()
    for id in 1..=3 {
      reading = network.read(u64(id)) catch clocksync.NoReading(reason) {
        expect reason == :not_set and times[id] == 0
        continue
      }

      expect reading.time >= times[id]
      times[id] = reading.time
      for other in readings {
        if other.term == reading.term {
          expect (other.time - reading.time).abs() <= other.uncertainty + reading.uncertainty
        }
      }

      readings.push(reading)
    }
  }
}

test "a recorder locks at the longest settings, with counters that are as far apart as can be" {
  settings = Settings { interval: 1 << 39, timeout: 1 << 40, wander: 0 }
  (master_counter, counter) = each((0, (1 << 61) - (1 << 51)), ((1 << 61) - (1 << 51), 0))
  var network = Network(Switch { load: 99 })
  master = Instrument { rank: Rank { id: 1 }, settings, counter: master_counter }
  network.add_recorder(network.root(), master)
  follower = Instrument { rank: Rank { id: 2 }, settings, counter, drift_ppb: 249_000 }
  network.add_recorder(network.root(), follower)

  // The drift's last bit is worth 8 ticks at this distance from the middle of the history.
  network.run(100 << 39)
  reading = network.read(2)
  expect reading.status == :locked
  expect (reading.time - network.read(1).time).abs() <= min(10, reading.uncertainty)
}

test "the uncertainty is honest under a stand-in that had barely measured its master's pace" {
  switch = Switch { load: 98, corrects: false }
  var network = three_recorders(each(40_000, 249_000), ahead: 0, seed: 42, switch: switch).network
  network.run(2_620 * millisecond)
  network.set_plugged_in(1, false)
  network.run(60 * second)
  for _ in 0..100 {
    network.run(50 * millisecond)
    (two, three) = (network.read(2), network.read(3))
    expect two.status == :standing_in and two.term == three.term
    expect (two.time - three.time).abs() <= two.uncertainty + three.uncertainty
  }
}

// Compares recorder 2 with its master every 50 ms, and returns the worst error.
fn Network.worst_error(edit self, ticks: Ticks) -> Int {
  var worst = 0
  for _ in 0..ticks / (50 * millisecond) {
    @run(50 * millisecond)
    (master, follower) = (@read(1), @read(2))
    error = (follower.time - master.time).abs()
    expect follower.term == master.term and error <= follower.uncertainty
    expect follower.status != :locked or error <= Settings {}.tolerance
    worst = max(worst, error)
  }

  worst
}

// Lets the two recorders lock, and then starts a queue on the way to one of them.
fn uploading(switch: Switch, toward: ClockId, backlog: Delay) -> Network {
  var network = chain([switch], 1, 40_000)
  network.run(5 * second)
  network.set_backlog(network.root(), toward, backlog)
  network
}

// The 3 ticks hold only for the seed that `uploading` uses. Over 200 seeds, the worst is 11.
test "a standing queue costs nothing at a switch that corrects" {
  var network = uploading(Switch { load: 40 }, each(1, 2), 5 * millisecond)
  expect network.worst_error(10 * second) <= 3
}

// The 4 ticks hold only for the seed that `uploading` uses. Over 200 seeds, the worst is 11.
test "a queue that leaves four good exchanges in the history doesn't move the clock" {
  toward = each(u64(1), 2)
  var network = uploading(Switch { corrects: false }, toward, each(100_000, 100 * millisecond))
  expect network.worst_error(3_400 * millisecond) <= 4
  network.set_backlog(network.root(), toward, 0)
  expect network.worst_error(5 * second) <= 4 and network.read(2).status == :locked
}

test "a queue that outlasts the history costs half of its wait, and the recorder says so" {
  (toward, sign) = each((u64(1), 1), (u64(2), -1))
  var network = uploading(Switch { corrects: false }, toward, 5 * millisecond)
  expect network.worst_error(12 * second) <= 2_500_002
  reading = network.read(2)
  expect (reading.time - network.read(1).time - sign * 2_500_000).abs() <= 2
  expect reading.status == :settling

  // At 500 ppm, it takes five seconds to come back.
  network.set_backlog(network.root(), toward, 0)
  expect network.worst_error(6 * second) <= 2_500_002
  expect network.worst_error(second) <= 3 and network.read(2).status == :locked
}

test "a queue that's longer than the interval loses the master until it clears" {
  toward = each(u64(1), 2)
  var network = uploading(Switch { corrects: false }, toward, 200 * millisecond)
  _ = network.worst_error(5 * second)
  expect network.read(2) is Reading { status: :holdover, lost_master: some(1), .. }
  network.set_backlog(network.root(), toward, 0)
  _ = network.worst_error(2 * second)
  expect network.read(2) is Reading { status: :locked, lost_master: none, .. }
}

test "the uncertainty covers a queue that grows so steadily that it passes for drift" (seed: u8) {
  toward = each(u64(1), 2)
  growth = each(500, 20_000, 150_000)
  var network = chain([Switch { load: 40, corrects: false }], seed, each(-249_000, 249_000))
  network.run(7 * second)
  for step in 0..200 {
    network.set_backlog(network.root(), toward, min(step, 200 - step) * growth)
    _ = network.worst_error(50 * millisecond)
  }
}

test "a stand-in carries on a pace that it has measured well, however far that is from its own" {
  var network = chain([Switch { load: 60 }], 1, each(-249_000, 249_000))
  network.set_drift(1, each(-249_000, 0, 249_000))
  network.run(8 * second)
  network.set_plugged_in(1, false)
  network.run(4 * second)
  reading = network.read(2)
  expect reading.status == :standing_in and (reading.time - network.read(1).time).abs() <= 10
}

test "the uncertainty is honest while an oscillator warms as fast as the settings allow, for long" {
  sign = each(1, -1)
  var network = chain([Switch {}], 1)
  network.run(7 * second)

  // That's 960 ppb over each history, and 14 times the wander in all.
  for step in 1..=1_200 {
    network.set_drift(2, sign * step * 12)
    _ = network.worst_error(50 * millisecond)
  }

  expect network.read(2).status == :locked
}

test "a wander that's chosen as README.md says covers a minute's holdover" {
  sign = each(1, -1)
  var network = Network(Switch { load: 60 })
  settings = Settings { wander: 50 * (60 + 4), may_lead: false }
  network.add_recorder(network.root(), instrument(1))
  network.add_recorder(network.root(), Instrument { rank: Rank { id: 2 }, settings })
  network.run(7 * second)

  // It warms by 50 ppb a second, and is unplugged after ten.
  for step in 1..=700 {
    network.set_plugged_in(2, step <= 100)
    network.set_drift(2, sign * step * 5)
    _ = network.worst_error(100 * millisecond)
  }

  expect network.read(2).status == :holdover
}

// A lone master at 10 s, which has given a trigger for every 10 ms of its counter's next 100.
fn armed_master() -> Network {
  var network = Network(Switch {})
  network.add_recorder(network.root(), instrument(1, counter: 7 * second))
  network.run(10 * second)
  rate = clocksync.Rate { samples: 100, ticks: second }
  network.set_plan(1, Plan { start: 17 * second + 10 * millisecond, count: 10, rate })
  while network.next_trigger(1) is :trigger(_) {}
  network
}

fn Network.firing_times(edit self) -> List<Int> {
  @take_firings(1).map(firing => firing.at - 10 * second)
}

test "a trigger fires when the counter gets there, even if the oscillator's pace changes first" {
  var network = armed_master()
  network.run(10 * millisecond - 1)
  expect network.firing_times() == []
  network.run(1)
  expect network.firing_times() == [10_000_000]
  network.run(15 * millisecond)
  network.set_drift(1, 200_000)
  network.run(15 * millisecond)
  expect network.firing_times() == [20_000_000, 29_999_001, 39_997_001]
}

test "triggers outlive their plan, and fire in order among the next one's" {
  var network = armed_master()
  rate = clocksync.Rate { samples: 1, ticks: second }
  network.set_plan(1, Plan { start: 17 * second + 15 * millisecond, count: 1, rate })
  expect network.next_trigger(1) is :trigger(_) and network.tally(1)?.given == 1
  network.cancel_plan(1)
  network.run(20 * millisecond)
  expect network.firing_times() == [10_000_000, 15_000_000, 20_000_000]
}

test "a restart forgets the plan, and the triggers that have yet to fire" {
  var network = armed_master()
  network.run(25 * millisecond)
  network.restart(1)
  expect network.next_trigger(1) == :no_plan and network.tally(1) is none
  network.run(20 * second)
  expect network.firing_times() == [10_000_000, 20_000_000]
}
