// Samples that wait in a buffer, and are read late.

import random
import ../clocksync { ClockId, NoReading, Rank, Reading, Recorder, Settings, Status }
import ../core/units { millisecond, second }
import ./lab { Buffer, Lab, instrument, step }
import ./pair { master_at, run_exchange }

test "a sample that waits through a handover keeps the time and term of its own master" {
  lag = each(3, 10) * second
  var lab = Lab.buffering([2, 3, 4], [Buffer { id: 2, lag }, Buffer { id: 4, lag }], each(0..3))
  lab.hand_over()
  old_term = lab.buffers[0].reading(5 * second).term
  new_term = lab.read(1).term
  expect old_term?.master == 2 and new_term?.master == 1
  for buffer in lab.buffers {
    for taken in 5 * second..=20 * second by step {
      reading = buffer.reading(taken)
      expect (reading.time, reading.term) == (taken, old_term) and reading.lost_master is none
      expect reading.status == if buffer.id == 2 { :leading } else { :locked }
    }

    for taken in 25 * second..=30 * second by step {
      expect buffer.reading(taken).status == :locked and buffer.reading(taken).term == new_term
    }
  }
}

// Recorder 2 is unplugged from 10 s to 13 s, and its host takes a sample every 500 ms.
fn after_outage(may_lead: Bool, lag: Int, seed: Int) -> Buffer {
  var lab = Lab.buffering([1], [Buffer { id: 2, lag, period: 500 * millisecond }], seed)
  lab.switch_on(instrument(2, may_lead: may_lead))
  lab.run_to(10 * second)
  lab.network.set_plugged_in(2, false)
  lab.run_to(13 * second)
  lab.network.set_plugged_in(2, true)
  lab.run_to(30 * second)
  lab.buffers[0]
}

test "an outage marks the samples that were taken in it, and no others" {
  may_lead = each(false, true)
  for taken, reading in after_outage(may_lead, each(3, 10) * second, each(0..3)).readings {
    Reading { time, status, lost_master, .. } = reading
    said = (status, reading.term?.master, lost_master)
    expect time == taken
    match taken / millisecond {
      0..=10_500 | 15_000..=30_000 => expect said == (:locked, 1, none)
      11_000..=12_500 if not may_lead => expect said == (:holdover, 1, 1)
      12_500 => expect said == (:standing_in, 2, 1)
      else => {}
    }
  }
}

// Runs a drawn network through drawn mishaps, and returns what recorder 3's host read. Neither its
// lag nor its delay changes a packet, so a seed always gives the same run. Recorder 3 doesn't
// drift.
fn drawn_run(seed: Int, lag: Int = 0, delay: Int = 0) -> Buffer {
  var rng = random.new(seed), lab = Lab.buffering([], [Buffer { id: 3, lag }], seed)
  for id in [u64(2), 3, 4] {
    drift_ppb = if id == 3 { 0 } else { rng.between(-100_000, 100_000) }
    lab.switch_on(instrument(id, drift_ppb, may_lead: id == 2 or rng.below(3) > 0))
  }

  lab.network.set_delay(3, delay)
  lab.run_to(6 * second)
  var best: ClockId = 2
  for _ in 0..5 {
    id = u64(rng.between(Int(best), 4))
    match rng.below(6) {
      0 if best > 0 => {
        best -= 1
        lab.switch_on(instrument(best, rng.between(-100_000, 100_000)))
      }
      1 if id != 3 => lab.network.restart(id)
      2 => lab.network.set_deaf(id, rng.below(3) > 0)
      3 => lab.network.set_mute(id, rng.below(3) > 0)
      else => lab.network.set_plugged_in(id, rng.below(3) == 0)
    }

    lab.run_to(lab.network.now + rng.below(3 * second))
    if rng.below(2) == 0 { lab.network.set_plugged_in(id, true) }
  }

  lab.run_to(lab.network.now + 3 * second + lag)
  lab.buffers[0]
}

type Lag = Int where 0 <= it <= 10 * second
type Steps = Int where 0 <= it <= 400

// Whether the master that `prompt` names can have been within the uncertainty of both.
fn agree(late: Reading, prompt: Reading) -> Bool {
  (late.time - prompt.time).abs() <= late.uncertainty + prompt.uncertainty
}

test "however late a sample is read, it has the term and time that it would have had" (
  seed: u32,
  lag: Lag,
) {
  late = drawn_run(seed, lag)
  for taken, prompt in drawn_run(seed).readings {
    expect late.reading(taken).term == prompt.term and agree(late.reading(taken), prompt)
  }
}

// Later exchanges may tell better whether the clock was within the tolerance, but nothing else.
fn standing_of(reading: Reading) -> (Status, ClockId?) {
  (if reading.status == :locked { :settling } else { reading.status }, reading.lost_master)
}

test "a late reading reports the loss and the role that a prompt one would" (seed: u32, lag: Lag) {
  late = drawn_run(seed, lag)
  for taken, prompt in drawn_run(seed).readings {
    expect standing_of(late.reading(taken)) == standing_of(prompt)
  }
}

test "whatever the delay, the uncertainty covers the master at the moment of sensing" (
  seed: u32,
  lag: Lag,
  steps: Steps,
) {
  late = drawn_run(seed, lag, delay: steps * step)
  for sensed, prompt in drawn_run(seed).readings {
    expect agree(late.readings.get(sensed + steps * step) else continue, prompt)
  }
}

test "a sample from before the recorder had a time goes by its present master" {
  var lab = Lab.buffering([2, 3], [])
  lab.hand_over()
  expect lab.network.read_sample(3, second).term?.master == 1
  expect lab.network.read_sample(3, 3 * second).term?.master == 2
}

test "a sample that's older than its recorder remembers has no term, and no certainty" {
  var lab = Lab.buffering([1], [])
  lab.switch_on(instrument(2, may_lead: false))
  outages = each(31, 32, 33, 100)
  for outage in 0..outages {
    lab.run_to((5 + 4 * outage) * second)
    lab.network.set_plugged_in(2, false)
    lab.run_to((7 + 4 * outage) * second)
    lab.network.set_plugged_in(2, true)
  }

  lab.run_to(lab.network.now + second)
  oldest = lab.network.read_sample(2, 4 * second)
  expect oldest.time == 4 * second and oldest.lost_master is none
  if outages <= 32 {
    expect oldest.status == :locked
  } else {
    expect (oldest.status, oldest.term, oldest.uncertainty) == (:settling, none, (1 << 62) - 1)
  }

  expect lab.network.read_sample(2, lab.network.now - 1_500 * millisecond).status == :holdover
}

test "a recorder remembers enough for a failover among many others" {
  var lab = Lab.buffering(
    List.filled_by(200, i => u64(i + 1)),
    [Buffer { id: 200, lag: 10 * second }],
    each(0..3),
  )
  lab.run_to(6 * second)
  lab.network.set_plugged_in(1, false)
  lab.run_to(16 * second)
  expect lab.network.elected(200) == 2
  expect lab.buffers[0].readings.all((_, reading) => {
    reading.status == :locked and reading.term?.master == 1 and reading.lost_master is none
  })
}

test "a host's first readings can be very late, and the oldest are then less certain" {
  var lab = Lab.buffering([1, 2], [])
  lab.run_to(60 * second)
  term = lab.read(1).term
  oldest = lab.network.read_sample(2, 30 * second)
  expect oldest is Reading { time: 30_000_000_000, status: :settling, lost_master: none, .. }
  expect oldest.term == term and 100_000 <= oldest.uncertainty <= 1_000_000
  newer = lab.network.read_sample(2, 50 * second)
  expect newer is Reading { time: 50_000_000_000, status: :locked, lost_master: none, .. }
  expect newer.term == term and term?.master == 1
}

test "a relieved master that was never read gives its own samples once it has measured the next" {
  var lab = Lab.buffering([2], [])
  lab.run_to(8 * second)
  lab.switch_on(instrument(1))
  lab.run_to(8_950 * millisecond)
  expect lab.network.read_sample(2, 5 * second) fails NoReading.not_set
  lab.run_to(10 * second)
  reading = lab.network.read_sample(2, 5 * second)
  expect reading is Reading { time: 5_000_000_000, uncertainty: 0, status: :leading, .. }
  expect reading.term?.master == 2
}

const epoch = 10_000_000_000

// Gives a follower an exchange in each default interval. Its counter reads `counters[i]` when the
// master's reads `i` intervals past `epoch`, and the packets take no time.
fn follower_after(counters: [Int], settings: Settings = Settings {}) -> Recorder {
  var master = master_at(epoch, settings: settings)
  var follower = Recorder(Rank { id: 2 }, 0, 0, settings)
  for i, counter in counters {
    run_exchange(edit master, edit follower, [epoch + i * settings.interval; 3], [counter; 4])
  }

  follower
}

test "a sample that waited in a buffer while the oscillator warmed has an honest uncertainty" {
  // The pace rises by 32 ppb in each interval, so by 992 over a history.
  interval = Settings {}.interval
  var follower = follower_after(List.filled_by(801, i => i * interval + 2 * i * i))
  seconds_late = each(0, 5, 10, 15, 30, 60)
  taken = 800 - 8 * seconds_late
  reading = follower.read(taken * interval + 2 * taken * taken)
  expect (reading.time - epoch - taken * interval).abs() <= reading.uncertainty
  if seconds_late <= 10 { expect reading.status == :locked }
}

// A counter whose gain in an interval changes by at most `wander` ticks over any 32 of them. It
// heads one way, by jumps or by degrees, and now and then turns around.
fn wandering_counters(edit rng: random.Rng, count: Size, wander: Int) -> List<Int> {
  var gains: List<Int> = [rng.between(-30_000, 30_000)], counters: List<Int> = [0]
  var change = rng.between(-wander, wander)
  for i in 1..count {
    if rng.below(100) == 0 { change = -change }
    recent = gains.last_items(31)
    (least, most) = (recent.min() else never, recent.max() else never)
    gains.push((gains[i - 1] + change).clamp(most - wander, least + wander))
    counters.push(counters[i - 1] + Settings {}.interval + gains[i])
  }

  counters
}

test "every sample is honest, however late it's read and however the drift wanders" (seed: u32) {
  var rng = random.new(seed)
  settings = Settings { wander: rng.below(10_000) }
  counters = wandering_counters(edit rng, rng.between(4, 400), settings.wander / 8)
  var follower = follower_after(counters, settings)
  for i, counter in counters[1..] {
    reading = follower.read(counter)
    expect (reading.time - epoch - (i + 1) * settings.interval).abs() <= reading.uncertainty
  }
}
