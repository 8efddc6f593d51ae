// A full-size run: 64 recorders on nine busy and lossy switches, for ten minutes, while every
// oscillator's pace wanders. Two of the switches don't correct.

import clocksync { Rank }
import random
import clocksync/simulation { Instrument, Network, Switch }
import ./trials { millisecond, second }

const recorders = 64

fn is_corrected(id: Int) -> Bool { id % 8 < 6 }

fn base_drift(id: Int) -> Int { (id - recorders / 2) * 3_000 }

fn main() -> u8 {
  var network = Network(Switch { load: 70, repeats: 2 }), rng = random.new(1)
  switches = List.filled_by(8, i => {
    network.add_switch(network.root(), Switch { load: 50, loss: 1, corrects: is_corrected(i) })
  })

  for id in 0..recorders {
    setup = Instrument { rank: Rank { id: u64(id) }, counter: id << 54, drift_ppb: base_drift(id) }
    network.add_recorder(switches[id % 8], setup)
  }

  network.run(7 * second)
  var worst_corrected = 0, worst_uncorrected = 0, warmth = [0; recorders]
  for _ in 0..600 {
    network.run(second + millisecond)
    truth = network.read(0).time
    for id in 0..recorders {
      reading = network.read(u64(id))
      error = (reading.time - truth).abs()
      if error > reading.uncertainty or reading.status != if id == 0 { :leading } else { :locked } {
        Log.line("recorder {id} is {reading.status.name}, and off by {error} at {network.now}")
        return 1
      }

      if is_corrected(id) {
        worst_corrected = max(worst_corrected, error)
      } else {
        worst_uncorrected = max(worst_uncorrected, error)
      }

      warmth[id] += rng.between(-5, 5)
      network.set_drift(u64(id), base_drift(id) + warmth[id])
    }
  }

  Console.print("worst error: {worst_corrected} ns corrected, {worst_uncorrected} ns uncorrected")
  if worst_corrected <= 50 and worst_uncorrected <= 20_000 { 0 } else { 1 }
}
