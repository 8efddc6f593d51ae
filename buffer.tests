// Samples that wait in a buffer, or in a filter, while the master changes. Recorder 1 has the best
// rank, then 2, 3 and 4, and each counter starts at 0.

import ./clocksync { ClockId, NoReading, Rank, Reading, Settings, Time }
import ./simulation { Drift, Instrument, Network, Switch }

const second = 1_000_000_000
const millisecond = 1_000_000
const step = 10 * millisecond

// It takes a sample in each `period` from 5 s on, and reads it `lag` later. Its samples and its
// readings go by the true time at which they were taken.
type Host {
  id: ClockId,
  lag: Int = 0,
  period: Int = step,
  buffer: Deque<(Int, Time)> = Deque(),
  readings: Map<Int, Reading> = Map(),
}

fn Host.work(edit self, edit network: Network) {
  if network.now >= 5 * second and network.now % @period == 0 {
    @buffer.push_back((network.now, network.counter(@id)))
  }

  while @buffer.first() is some((taken, _)) and taken + @lag <= network.now {
    (at, counter) = @buffer.pop_front() else never
    @readings[at] = network.read_sample(@id, counter) catch NoReading.not_set { continue }
  }
}

fn Host.reading(self, taken: Int) -> Reading { @readings.get(taken) else panic("no reading") }

type Lab { network: Network, hosts: List<Host> }

fn Lab.new(ids: [ClockId], take hosts: List<Host>, seed: Int = 0) -> Lab {
  var lab = Lab { network: Network(Switch { load: 60 }, seed), hosts }
  for id in ids { lab.switch_on(id) }
  lab
}

fn Lab.switch_on(edit self, id: ClockId, drift_ppb: Drift = 0, may_lead: Bool = true) {
  setup = Instrument { rank: Rank { id }, drift_ppb, settings: Settings { may_lead } }
  @network.add_recorder(@network.root(), setup)
}

fn Lab.run_to(edit self, end: Int) {
  while @network.now < end {
    @network.run(step)
    for edit host in @hosts { host.work(edit @network) }
  }
}

// Recorder 1 is switched on at 20 s, and is 40 ppm fast.
fn Lab.hand_over(edit self) {
  @run_to(20 * second)
  @switch_on(1, drift_ppb: 40_000)
  @run_to(40 * second)
}

test "a sample that waits through a handover keeps the time and term of its own master" {
  lag = each(3, 10) * second
  var lab = Lab([2, 3, 4], [Host { id: 2, lag }, Host { id: 4, lag }], each(0..3))
  lab.hand_over()
  old_term = lab.hosts[0].reading(5 * second).term
  new_term = lab.network.read(1).term
  expect old_term?.master == 2 and new_term?.master == 1
  for host in lab.hosts {
    for taken in 5 * second..=20 * second by step {
      reading = host.reading(taken)
      expect (reading.time, reading.term) == (taken, old_term) and reading.lost_master is none
      expect reading.status == if host.id == 2 { :leading } else { :locked }
    }

    for taken in 25 * second..=30 * second by step {
      expect host.reading(taken).status == :locked and host.reading(taken).term == new_term
    }
  }
}

test "after a long delay, the uncertainty covers the master that the sample was sensed under" {
  var lab = Lab([2, 3], [Host { id: 3 }], each(0..3))
  lab.network.set_delay(3, 3 * second)
  lab.hand_over()
  for taken in 5 * second..=23 * second by step {
    reading = lab.hosts[0].reading(taken)
    expect (reading.time - (taken - 3 * second)).abs() <= reading.uncertainty
  }
}
