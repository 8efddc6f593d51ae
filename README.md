# clocksync
This package lines up the clocks of recorders that share a network of busy switches, so that they
can take their samples at the same moments and say when each was taken. The recorders elect the best
clock as their master and exchange timestamped packets with it, correcting for the time that the
packets spent in queues. Every time that they give comes with an uncertainty.

It includes a simulated network, and has never run on real hardware. It's modeled on IEEE 1588
(PTP), but doesn't work with that standard's equipment.

## Sync recorders and sample together
Make a project beside this folder, and add the package to it:

```sh
stet new tunnel tool empty
cd tunnel
stet add ../clocksync lab/clocksync
```

Save this as src/main.stet, and run it with `stet run`. It syncs two recorders through a switch
that's 80% busy, and has both take the same two samples. Times are in ticks, which are nanoseconds
here.

```stet
import lab/clocksync { ClockId, Plan, Rank, Rate }
import lab/clocksync/simulation { Instrument, Network, Switch }

const second = 1_000_000_000
const ids: [ClockId; 2] = [1, 2]

fn main() {
  // Recorder 1's counter is seven seconds ahead, and 2's runs 40 ppm fast.
  var network = Network(Switch { load: 80 })
  network.add_recorder(network.root(), Instrument { rank: Rank { id: 1 }, counter: 7 * second })
  network.add_recorder(network.root(), Instrument { rank: Rank { id: 2 }, drift_ppb: 40_000 })

  // Let them elect a master and lock to it.
  network.run(5 * second)
  for id in ids {
    reading = network.read(id)
    Console.print("{id} is {reading.status.name} at {reading.time}, within {reading.uncertainty}")
  }

  // Give both the same plan, and ask each for its triggers.
  rate = Rate { samples: 51_200, ticks: second }
  plan = Plan { start: network.read(1).time + second / 10, count: 2, rate }
  for id in ids {
    network.set_plan(id, plan)
    while network.next_trigger(id) is :trigger(_) {}
  }

  // The simulator knows the true time at which each trigger fired.
  network.run(second)
  for id in ids {
    for firing in network.take_firings(id) {
      (number, counter) = (firing.trigger.number, firing.trigger.counter)
      Console.print("{id} took sample {number} at counter {counter}, true time {firing.at}")
    }
  }
}
```
```
1 is leading at 12000000000, within 0
2 is locked at 12000000000, within 303
1 took sample 0 at counter 12100000000, true time 5100000000
1 took sample 1 at counter 12100019531, true time 5100019531
2 took sample 0 at counter 5100204000, true time 5100000000
2 took sample 1 at counter 5100223532, true time 5100019532
```

For a wind tunnel whose master is unplugged and comes back, run `stet run demo/main.stet` in this
folder.

## Use it in a real recorder
A `Recorder` does no input or output. Its host gives it readings of a free-running counter, and
sends the packets that it returns. [demo/host.stet](demo/host.stet) is the whole loop, ready to
copy.

| Call | What it does |
|-|-|
| `Recorder(rank, boot, now, settings)` | Starts a recorder. The lowest `Rank` is the best. `boot` must differ on each start. |
| `poll(now)` | Returns a sync to send, if one is due. Call it a few times in each interval. |
| `receive(packet, at)` | Takes a packet that arrived, and returns any answer. |
| `sent(packet, at)` | Takes the time that a packet left, and returns any packet that must follow it. |
| `read(counter)` | Returns a sample's [reading](#readings), or fails with `:not_set` until there's a time to give. |
| `set_plan(plan)`, `cancel_plan()` | Replace or drop the recorder's one [plan](#plans). |
| `next_trigger(now)` | Returns the counter at which to take the plan's next sample, or why there's none. |
| `tally()` | Reports how the plan has gone, if there is one. |
| `set_delay(ticks)` | Sets the converter's [filter delay](#filter-delay). |
| `allow_jump()` | Lets the next reading and the next trigger [jump](#jumps) to the master's time. |
| `estimate(counter)`, `elected()` | Report the offset, drift and round trip, and who won the election. |

`clocksync/packet` has `encode` and `decode` for the 64-byte frames, and `add_holding_time` for a
switch that corrects. Frames have no checksum or signature, so the network has to be trusted.

## What's proved and what's only tested
The proofs are about one recorder and the answers that it gives, for any series of calls. They take
the host's word for its counter and its filter delay, and judge a sample by when it was sensed. An
*ideal link* has equal paths, no drift, an offset of whole ticks, and switches that report their
holding times exactly.

**It's only tested that a network does its job:** that it settles on the best clock, how soon, that
its recorders lock, give readings and start their plans, and that they then agree. Those tests use
simulated networks that lose, repeat and reorder packets, with pulled cables, restarts, changing
drift and standing queues. Nothing is proved of the simulator.

| Proved of readings | Only tested |
|-|-|
| On an ideal link, the offset and the readings are exact from when the recorder locks until it leaves that term, or within a tick if packets measure a tick apart. That includes a sample that's read after a change, if the recorder was settled on that term. A clock that was on another time first closes the gap, or jumps. The exceptions are a sample that a jump has passed over, and one that repeats a time after the delay is raised. | How accurate they are on any other link. |
| A reading is never earlier than the one before, and the clock keeps within 0.1% of the counter's pace, give or take a tick, unless the host allows a jump. | A jump waits for a new or restarted master. |
| A follower's uncertainty covers the master that it names, and the one that it followed when the sample was sensed, however packets are delayed, lost, repeated or reordered. This assumes that none arrives early by more than `stamp_error` and 0.1% of its correction, and that the drift is within 1,000 ppm and changes by at most `wander` in the whole term. | The uncertainty is tight. It covers drift that slowly goes further, and a recorder's own time if it stopped leading while the sample was in the filter. |
| After a timeout of hearing nothing, a reading names the lost master, and is neither `locked` nor `leading`. It's only `locked` if the master answered for a sync that arrived no more than a timeout before the sample was taken. | The master is still named once other clocks are heard, or if it restarted. |
| A sample that's read late keeps the term, lost master and holdover that it would have had at once, or else it's `settling` with no term and the greatest uncertainty. That's for samples from after the recorder first had a time, and one that had no term keeps only its lost master. | How much a recorder remembers, and that `leading` and `standing_in` are kept. |

| Proved of masters | Only tested |
|-|-|
| A master keeps one time through its term, and its own readings are within their uncertainty of it. That time runs within 1,000 ppm of any counter that's within 500 ppm of the master's. | How well a stand-in carries on its old master's time. |
| A recorder that may lead, and has had a master or a follower, never begins an exchange with a clock that says it's starting, alone or deaf. | Each recorder knows which of these it is, and says so. |
| On an ideal link, a recorder that relieves its master gives out that one's time as exactly as a reading, at its own counter's pace, and names nobody as lost. | How soon it takes over, that it gives no reading first, and what a delayed exchange costs. |
| On hearing a sync, the election favors a clock that's at least as good as its sender, by hearing first, then by whether its time has been shared, and then by rank. Another clock's sync never turns it to a worse one, except to offer its own time to one that has led alone. | The election is told of every new sync. |

| Proved of plans | Only tested |
|-|-|
| Each sample is given once or counted as missed once, in order, with the right due time, at counters that always rise. The tally agrees with the triggers, and has every sample once the plan is finished. | Which sample a plan starts on, or goes on from after a jump or a lowered delay. |
| After its first trigger, a plan carries on, and its due times keep within 0.1% of the counter's pace, give or take two ticks, until a jump is allowed. A host that asks by the last trigger's counter, or within an interval of a `wait`, misses none unless it lowers the delay or allows a jump. | A gap closes at 500 ppm. |
| A trigger's uncertainty is as honest as a reading's, with the same assumptions. | A trigger's status and lost master report a loss. |
| On an ideal link, each sample is sensed within a tick of its due time, if the recorder has stayed locked in one term since the plan's first trigger or its last jump. | It's as exact again once a gap has closed. |

These are proved too:
- Timestamps from different exchanges are never paired, and a master's follow-ups and replies hold
  its time for the very packet that they answer. Across a restart, this needs a new `boot`.
- In one exchange, a difference between the paths costs half of itself, to within a tick.
- A packet decodes to what was encoded, and `add_holding_time` adds exactly the time that it's
  given.
- Plans and triggers change no reading and no packet.
- A recorder's delay changes none of its packets, and neither its estimate nor its election. A
  counter that's less than the delay never gets a reading.
- A recorder and the packet code never panic. Sending, receiving, reading and asking for a trigger
  never allocate. But a number that's outside its type's range panics in the host's code that passes
  it, so check one from outside first, as with `FilterDelay.of(n)`.

## Details and limits
The times here are for the default settings.

### Settings
A tick can be any length, and the default `Settings` suit nanoseconds.

- **Give every recorder the same `interval` and `timeout`.** A recorder is `:not_set` for good, and
  doesn't say why, if its master's syncs are further apart than its timeout. The same happens if its
  round trip is longer than the interval, even through switches that correct.
- **`wander` has to cover the whole holdover.** Take the fastest that two oscillators' paces can
  move apart, and multiply it by your longest holdover plus the four seconds of the recorder's
  history of 32 exchanges. Add an interval if you use triggers. For 50 ppb a second and a minute's
  holdover, that's 3,200 ppb, and the default of 1,000 would stop covering the error after 45
  seconds.
- **Update a whole network together,** since frames of version 1 are refused.

### Readings
| Status | Means |
|-|-|
| `locked` | The recorder follows a master that still answers, and its uncertainty is within the tolerance. |
| `settling` | It needs more exchanges, or its uncertainty is over the tolerance. |
| `holdover` | It has lost its master, and runs on its last estimate with a growing uncertainty. |
| `leading` | It's the master. |
| `standing_in` | It's the master because it lost its own. It may just have been cut off. |

Two readings can be compared if they have the same `term`, which names one master's unbroken time in
office. A master that has just been relieved gives readings and triggers with no term, and the
greatest uncertainty, until it has measured the new one.

The uncertainty is a worst case, and is usually far more than the real error. It assumes that all
oscillators, including the switches', are within 500 ppm of each other, and that `stamp_error` and
`wander` are true of your hardware.

Samples can wait in a buffer, as long as they're read in order. Each gets the time, term, role and
news of a loss that held when it was taken. A recorder remembers its last 63 changes of term or lost
master, in about 13 KB. An outage or a handover takes a few, and a failover one more for each
stand-in that's tried. An older sample is `settling`, with no term and the greatest uncertainty, and
names nobody. One from before the recorder first had a time goes by its present master.

### Plans
A `Plan` has a start in the shared time, a count, and a `Rate` of S samples in T ticks, each from 1
to 2^40. Sample n, from 0, is due at start + n × T / S, rounded down. A plan is refused, and changes
nothing, if it has no samples, a period under two ticks, or a sample that's due after 2^62 - 1. A
restart forgets it.

| `next_trigger` returns | Means |
|-|-|
| `trigger` | Take sample `number` at `counter`. It's sensed within `uncertainty` of `due`, and `missed` counts the samples since the last trigger. Its status, term and lost master are as in a reading. A trigger is final. |
| `wait` | The next trigger is more than an interval ahead. |
| `finished` | No sample is left. |
| `not_set` | The recorder has no time to go by yet. |
| `no_plan` | The recorder has no plan. |

- **Ask until the answer isn't a trigger, and again within an interval.** If your queue fills first,
  ask again before its last trigger fires. A trigger is always later than `now` and than the one
  before, and samples for which that's too late are missed. So a recorder that joins late uses the
  others' numbers.
- **Until the first trigger, ask twice an interval.** A plan's start can be missed if the estimate
  moves during a `wait`, or if a handover brings a time that's out by more than the tolerance.
- **Start a plan once the recorders agree on a master.** Its first trigger goes by the best estimate
  of the master's time, even if readings are still catching up. Later ones carry on through
  holdover, failover and handover.
- **Check the tallies afterward.** Each has the samples `given` and `missed`, and the
  `worst_uncertainty`. `has_one_term` says whether all the triggers had the same known term, and
  `term` is that one. Compare the recorders' terms, since one that's cut off leads alone, and its
  tally otherwise looks perfect.

### Jumps
Readings and triggers don't jump by themselves. They close a gap to the master's time at 500 ppm,
which is 1.8 seconds an hour, and are `settling` while it's over the tolerance. Between recordings,
`allow_jump` lets the next reading and the next trigger go straight there, even backward.

- Both are `:not_set` until that time has been measured. So a jump waits for a new or restarted
  master that the recorder follows, but not for one that has only gone silent.
- A plan misses the samples that a forward jump passes over. After a backward one, it waits for its
  next number to come due.
- Empty the buffer first. Older samples also get the present master's time, though they keep their
  own term, and their uncertainty covers their own master's time.

### Filter delay
A converter's filter delays its signal, so a sample that's taken at counter c was *sensed* at c
minus the delay. Give each recorder its own delay, from 0 to 2^32 ticks of its counter, and set it
again after a restart. Readings and due times are then for when a sample is sensed, and triggers
come later by the delay. Whether a sample is missed goes by its trigger. A counter that's less than
the delay is refused as `:out_of_range`. If the master changes while a sample is in the filter, its
reading or trigger has the later one's time and term, and an uncertainty that covers both.

A new delay applies from the next call, so first read the samples that came through the old filter.
Triggers that have been given are only right for the old one.

| If it's | Readings | A plan that has begun |
|-|-|-|
| raised | They repeat the last time for up to as long as the change, unless a jump is allowed. Their uncertainty covers the difference. | It pauses for the change, and misses nothing. |
| lowered | They move forward by the change. | It misses the samples whose triggers would now be too late. Ask again at once, even after a `wait`. |

### When the master changes
- **Recorders that are switched on together** take the best one's counter, and lock in under three
  seconds. If the best keeps restarting every two seconds or so, it isn't passed over, and the
  others get no time.
- **A recorder that starts or restarts where there's a master** takes up that time before it gives a
  reading. If the master itself restarts, another stands in meanwhile. If the newcomer is the best,
  it then leads at its own oscillator's pace. The others lock to it with no jump, usually in two
  seconds, and within ten on a network that's good enough to lock.
- **A recorder that has led alone** takes up the time of one that has had a master or a follower. If
  it has been read, only it is `settling`.
- **In every other meeting of two times, the best clock's wins,** and the others have a gap to
  close. That covers two networks that are joined, a master whose cable is put back, and a master
  that restarts when no other may lead. It also covers a lone master and a better recorder whose
  link takes about two seconds to come up.
- **A master that hears nobody** is passed over within ten seconds, and named as lost by those that
  followed it. It comes back by the same rules once it hears. A master that still hears anyone
  stays, and a recorder that it doesn't answer stays in `holdover`.

`lost_master` names the last master that was lost, even after another has taken over, until it's
back as master. That includes one that restarted and didn't come back, but not one that was relieved
by a better clock. If it returns only as a follower, it's still named, and its stand-in is still
`standing_in`. Only the last loss is kept, so a follower's own short outage wipes out an earlier
one.

### Accuracy and speed
With 64 recorders on switches that are 50 to 70% busy, the worst error in ten minutes is about 20 ns
through switches that correct. A switch that rounds its holding times can cost a tick. Behind one
that doesn't correct, the least delayed exchanges count for most, and the worst error is 7 µs.

A queue that stands in one direction at such a switch, as an upload's does, can't be told from an
offset. The uncertainty grows to cover it. After 3.5 seconds, the clock is pulled off by half of the
queue's wait, and briefly by more. A newcomer waits out the queue for just as long, and if it's the
best it then takes over anyway, so everyone's time is off by that half.

Lost packets only slow a handover. It takes about three seconds if a switch drops 20%, and often
more than ten at 30%. That wait has no limit, and can be many minutes if the network can't meet the
tolerance either.

On one x86-64 core, a reading takes about 15 ns, a trigger 60 ns however many were missed, a whole
exchange 0.6 µs, and a switch's update 1 ns.

## Working on the package
| Where | What's there |
|-|-|
| clocksync.stet, packet.stet, simulation.stet | These are the modules that users import. |
| core/ | The recorder's parts are here, each with its own tests. |
| laws/ | `stet prove` proves these laws, which cite the rules in [NOTES.md](NOTES.md). |
| tests/ | `stet test` runs these tests, which are grouped by subject. They share the helpers in lab.tests, pair.tests and recording.tests. |
| test/ | `stet test --scripts` also runs these long simulations of thousands of drawn networks. |
| bench/ | `stet build bench/main.stet -o tmp/bench && tmp/bench` times the calls. |
