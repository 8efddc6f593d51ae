// Times what happens often: stamping a sample, triggering one, an exchange, and a switch's part.

import clocksync { Packet, Plan, Rank, Rate, Recorder, Time }
import clocksync/packet

const interval = 125_000_000

// A master gives out no time until it has been on for two timeouts.
const warm_up = 16

// One whole exchange, with both recorders' work and the encoding of all four frames.
fn exchange(edit master: Recorder, edit follower: Recorder, round: Int) {
  now = (warm_up + round) * interval
  local = now + now / 20_000
  queue = round * 7_919 % 5_000
  sync = over_wire(master.poll(now))
  request = over_wire(follower.receive(sync, local + 500 + queue))
  _ = follower.receive(over_wire(master.sent(sync, now)), local + 9_000)
  _ = follower.sent(request, local + 10_000)
  _ = follower.receive(over_wire(master.receive(request, now + 10_500)), local + 11_000)
}

fn over_wire(outgoing: Packet?) -> Packet {
  packet.decode(packet.encode(outgoing else panic("the exchange stalled")))
}

// The checksum is printed so that the work can't be optimized away.
fn time<E>(name: Str, count: Int, work: fn(Int) -> Int fails E) fails E {
  start = Clock.monotonic()
  var checksum = 0
  for i in 1..=count { checksum +%= work(i) }
  each_ns = (Clock.monotonic() - start).float_seconds() * 1e9 / F64(count)
  Console.print("{name.pad_end(20)}{each_ns.to_fixed(1).pad_start(8)} ns   (checksum {checksum})")
}

fn main() {
  var master = Recorder(Rank { id: 1 }, 0, 0)
  var follower = Recorder(Rank { id: 2 }, 0, warm_up * interval)
  rounds = 1_000_000
  time("an exchange", rounds, round => {
    exchange(edit master, edit follower, round)
    follower.estimate((warm_up + round) * interval)?.drift_ppb else 0
  })

  end: Time = (warm_up + rounds) * (interval + interval / 20_000)
  time("a reading", 100_000_000, i => {
    reading = follower.read(end + i)
    reading.time + reading.uncertainty + Int(reading.status)
  })

  rate = Rate { samples: 51_200, ticks: 1_000_000_000 }
  for (name, gap) in [("a trigger", 19_532), ("one a minute late", 60_000_000_000)] {
    follower.set_plan(Plan { start: 0, count: 100_000_000_000_000, rate })
    time(name, 10_000_000, i => {
      :trigger(trigger) = follower.next_trigger(end + i * gap) else return 0
      trigger.counter + trigger.uncertainty
    })
  }

  var frame = packet.encode(over_wire(master.poll(end)))
  time("a switch's update", 100_000_000, i => {
    packet.add_holding_time(edit frame, i)
    frame[39]
  })
}
