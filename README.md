# clocksync
Lines up the clocks of instruments across busy switches, so that samples from separate recorders
can be compared. The recorders elect the best clock and exchange timestamped packets with it. A
switch adds the time that it held each packet to a correction field, and where one can't, the
least delayed exchanges count for most. An integer control loop finds the offset and drift from the
last 32 exchanges, and every reading comes with an uncertainty. Recorders that are given the same
plan can also sense their samples at the same moments, whatever their filters' delays.

The exchange is modeled on IEEE 1588 (PTP), but doesn't use its packets or work with its equipment.

## Start here
Add the package to your project with `stet add DIR lab/clocksync`, where DIR is this folder. This
program syncs two recorders through a simulated switch that's 80% busy:

```stet
import lab/clocksync { Rank }
import lab/clocksync/simulation { Instrument, Network, Switch }

fn main() {
  var network = Network(Switch { load: 80 })
  network.add_recorder(network.root(), Instrument { rank: Rank { id: 1 }, counter: 7_000_000_000 })
  network.add_recorder(network.root(), Instrument { rank: Rank { id: 2 }, drift_ppb: 40_000 })
  network.run(5_000_000_000)  // Five seconds, in nanoseconds.

  for id in [u64(1), 2] {
    reading = network.read(id)
    Console.print("{id} is {reading.status.name} at {reading.time}, within {reading.uncertainty}")
  }
}
```
```
1 is leading at 12000000000, within 0
2 is locked at 12000000000, within 303
```

The demo shows a wind tunnel whose master is unplugged and comes back. Build and run it with
`stet build demo/main.stet -o tmp/demo && tmp/demo`.

## In a recorder
A `Recorder` does no input or output. You give it readings of a free-running counter, and send the
packets that it returns. [demo/host.stet](demo/host.stet) is the whole loop, ready to copy.

| Call | What it does |
|-|-|
| `Recorder(rank, boot, now, settings)` | Starts one. The lowest `Rank` wins the election. `boot` must differ on each start. |
| `poll(now)` | Returns a sync to send, if one is due. Call it a few times in each interval. |
| `receive(packet, at)` | Takes a packet that arrived, and returns any answer. |
| `sent(packet, at)` | Takes the time that a packet left, and returns any packet that must follow it. |
| `read(counter)` | Returns the `Reading` for a sample. It fails with `:not_set` until there's a time to give. See [Reading late](#reading-late). |
| `set_delay(ticks)` | Says how long before a sample is taken it's sensed. See [Filter delay](#filter-delay). |
| `estimate(counter)`, `elected()` | Report the offset, drift and round trip, and who won the election. |
| `allow_jump()` | Lets the next reading and the next trigger jump to the master's time, even backward. Use it between recordings. Until that time has been measured, both are `:not_set`. So it waits for a new or restarted master that the recorder follows, but not for one that has only gone silent. |
| `set_plan(plan)`, `cancel_plan()` | Replace or drop the one plan that it has. See [Sampling together](#sampling-together). |
| `next_trigger(now)` | Returns the counter at which to take the plan's next sample, or why there's none. |
| `tally()` | Reports how the plan has gone, or returns none if there's no plan. |

`clocksync/packet` has `encode` and `decode` for the 64-byte frames, and `add_holding_time` for a
switch. They refuse frames of version 1, so update a whole network together. Times are in ticks of
any length, and the default `Settings` suit nanoseconds. Give every recorder the same `interval` and
`timeout`. One whose master's syncs are further apart than its timeout is `:not_set` for good, and
doesn't say why. So is one whose round trip is longer than the interval, even if switches correct.

| A reading's status | Means |
|-|-|
| `locked` | It follows a master that still answers, and its uncertainty is within the tolerance. |
| `settling` | It needs more exchanges, or its uncertainty is over the tolerance. |
| `holdover` | It has lost its master, and runs on its last estimate, with a growing uncertainty. |
| `leading` | It's the master. |
| `standing_in` | It's the master because it lost its own. It may just have been cut off. |

Two readings can be compared if they have the same `term`, which names one master's time in office.
`lost_master` names the last master that was lost, even after another has taken over, until it's
back as master. That includes one that restarted and didn't come back, but not one that was
relieved.

The uncertainty is a worst case, and is usually far more than the real error, since no exchange
can tell how its round trip was split between the two directions. It assumes that all oscillators,
the switches' too, are within 500 ppm of each other, and that `stamp_error` and `wander` in the
settings are true of your hardware. Frames have no checksum or signature, so the network has to be
trusted.

`wander` has to cover the whole holdover. To choose it, take the fastest that two oscillators' paces
can move apart, and multiply by the longest holdover that you need plus the history, which is four
seconds by default. For 50 ppb a second and a minute's holdover, that's 3,200 ppb. With the default
of 1,000, such an oscillator left its uncertainty after 45 seconds. Triggers look an interval ahead,
so add that too if you use them.

## Reading late
Samples can wait in a buffer, as long as they're read in order. Each gets the time and term of the
master that its recorder had when it was taken. Its `lost_master`, and whether it's in `holdover`,
`leading` or `standing_in`, are as they were then too.

- **A recorder remembers its last 63 changes** of term or of lost master, in about 13 KB. An outage,
  a failover or a handover takes a few, so that's ample for a host that's ten seconds behind through
  one of them. A failover takes one more for each stand-in that's tried.
- **A sample that's older than it remembers** is `settling`, with no term and the greatest
  uncertainty, and names nobody.
- **One from before it first had a time** goes by the master that it has at the reading.
- **A jump goes to the present master's time,** so empty the buffer before `allow_jump`. Older
  samples get that time too, and their uncertainty covers their own master's.

## Sampling together
Give each recorder the same `Plan`: a start in the shared time, a count, and a `Rate` of S samples
in T ticks, each from 1 to 2^40. Sample n, from 0, is due at start + n × T / S, rounded down. A plan
is refused, and changes nothing, if it has no samples, a period under two ticks, or a sample that's
due after 2^62 - 1. A restart forgets it.

The simulator has the same calls, and `take_firings` tells the true time at which each trigger
fired. Import `Plan` and `Rate` beside `Rank`, and the first program can go on like this:

```stet
  rate = Rate { samples: 51_200, ticks: 1_000_000_000 }
  for id in [u64(1), 2] {
    network.set_plan(id, Plan { start: 12_100_000_000, count: 2, rate })
    while network.next_trigger(id) is :trigger(_) {}
  }

  network.run(1_000_000_000)
  for id in [u64(1), 2] {
    for firing in network.take_firings(id) {
      (number, counter) = (firing.trigger.number, firing.trigger.counter)
      Console.print("{id} took {number} at counter {counter}, true time {firing.at}")
    }
  }
```
```
1 took 0 at counter 12100000000, true time 5100000000
1 took 1 at counter 12100019531, true time 5100019531
2 took 0 at counter 5100204000, true time 5100000000
2 took 1 at counter 5100223532, true time 5100019532
```

| `next_trigger` returns | Means |
|-|-|
| `trigger` | Take sample `number` at `counter`. When it's sensed, the master's time is within `uncertainty` of `due`. `missed` counts the samples since the last trigger, and `status`, `term` and `lost_master` are as in a reading. It's final. |
| `wait` | The next trigger is more than an interval ahead. |
| `finished` | No sample is left. |
| `not_set` | It has no time to go by yet. |
| `no_plan` | It has no plan. |

**Ask until the answer isn't a trigger, and again within an interval.** After its first trigger, a
plan then misses none. If your queue fills first, ask again before its last trigger fires, as
[demo/host.stet](demo/host.stet) does. A trigger's counter is later than both `now` and the plan's
last trigger. Samples for which that's too late are missed, so a recorder that joins late uses the
others' numbers.

**Until the first trigger, ask twice an interval.** A plan's start can be missed if the estimate
moves during a `wait`, and asking more often makes that unlikely. A handover can cost a plan its
start too, if the new master's time is out by more than the tolerance. The tally shows either.

- **A plan's first trigger** goes by the best estimate of the master's time, even if readings are
  still catching up. So start a plan once the recorders agree on a master.
- **After that, triggers never jump,** unless the filter delay is changed. They close a gap at
  500 ppm, as readings do, and carry on through holdover, failover and handover.
- **`allow_jump` lets the next one jump.** Going forward, the samples passed over are missed.
  Going backward, the plan waits for its next number to come due.
- **Plans and triggers change no reading,** so a sample can still be read after later triggers have
  been given.

To judge whether to repeat a test point, `tally` has how many samples were `given` and `missed`, the
`worst_uncertainty`, and `has_one_term`, which says that all the triggers had one known term. `term`
is that one, or none if there were no triggers or they didn't all have one. **Compare the recorders'
terms:** one that's cut off leads alone, and its tally looks perfect but for that. If a master has
just been relieved, and has yet to measure the new one, its triggers have no term and the greatest
uncertainty that there is, as its readings do.

## Filter delay
A converter's filter delays its signal, so a sample that's taken at counter c was *sensed* when the
counter read c minus the delay. Give each recorder its own with `set_delay`, from 0 to 2^32 ticks of
its counter. It's 0 at every start, so set it again after a restart.

- **A reading's time and uncertainty** are for when its sample was sensed. Once there's a time to
  give, a counter that's less than the delay is refused as `:out_of_range`.
- **If the master changed in between,** the time and term are still those of when it was taken, and
  the uncertainty also covers the earlier master's time. So does a trigger's.
- **A plan's due times** are when its samples are sensed, so triggers come later by the delay.
  Whether a sample is missed or waited for goes by the counter to trigger at.
- **Other recorders don't notice,** even if it's the master's. Nor do estimates or the election.

The program can go on like this:

```stet
  network.set_delay(1, 250_000)
  network.set_delay(2, 762_000)
  for id in [u64(1), 2] {
    Console.print("{id} reads {network.read(id).time}")
    network.set_plan(id, Plan { start: 13_100_000_000, count: 1, rate })
    _ = network.next_trigger(id)
  }

  network.run(1_000_000_000)
  for id in [u64(1), 2] {
    for firing in network.take_firings(id) {
      Console.print("{id} fired at true time {firing.at}, for {firing.trigger.due}")
    }
  }
```
```
1 reads 12999750000
2 reads 12999238031
1 fired at true time 6100250000, for 13100000000
2 fired at true time 6100761970, for 13100000000
```

The delay can be changed at any time, though between recordings is best. It applies from the next
call, so first read any samples that came through the old filter. Triggers that have been given are
final, and are only right for the old one.

| If it's | Readings | A plan that has begun |
|-|-|-|
| raised | Repeat the last time, for up to as long as the change, since they never go back. Their uncertainty covers the difference. `allow_jump` spares that wait. | Pauses for the change, and misses nothing. |
| lowered | Move forward by the change. | Misses the samples whose triggers would now be too late. Ask again at once, even after a `wait`. |

## When the master changes
Times are for the default settings.

- **Recorders that are switched on together** take the best one's counter, and lock in under three
  seconds.
- **One that starts where there's a master** takes up that time, and gives no reading on its own
  counter. So does a master that restarts, while another stands in. If it's the best, it then leads
  from that time, at its own oscillator's pace. Where the network is good enough to lock, the others
  lock to it within ten seconds, and usually two, with no jump.
- **One that has led alone since it started,** as when its cable is plugged in late, also takes up
  the time of one that has had a master or a follower. If it has been read, it alone is `settling`.
- **A master that hears nobody** is passed over. Within ten seconds the others elect the best among
  themselves, and name it as lost if they had followed it. Once it hears again, it comes back by
  these same rules. A master that still hears anyone stays, and a recorder that it doesn't answer
  stays in `holdover`.

**The limit: in every other meeting of two times, the best clock's wins.** That covers two networks
that are joined, a master whose cable is put back, and a master that restarts when no other may
lead. Nothing jumps unless its host allows it. So a clock that has been read on the other time is
`settling` until its host calls `allow_jump`, or it has closed the gap at 1.8 seconds an hour.

There are some smaller limits:
- **A lone master loses its time** to a better recorder whose link takes about two seconds to come
  up, since both have then led alone.
- **A best clock that keeps restarting** every two seconds or so isn't passed over. If they all
  started together, the others get no time.
- **A lost master that returns as a follower** is still named as lost, and its stand-in is still
  `standing_in`.
- **Only the last loss is kept.** So a follower's own short outage wipes out its news of an earlier
  one.

## How well it does
In test/long_run.stet, 64 recorders run for ten minutes on switches that are 50 to 70% busy. The
worst error is about 20 ns through switches that correct, and 7 µs behind one that doesn't.

A queue that stands in one direction at a switch that doesn't correct, as an upload's does, can't
be told from an offset. The uncertainty grows to cover it, so a recorder behind a long one is soon
`settling`. Once it has delayed all but three exchanges in the history, which takes 3.5 seconds by
default, the clock is pulled off by half of the queue's wait, and briefly by more. Afterward it
comes back at 500 ppm.

A newcomer waits out such a queue for those same 3.5 seconds. If it lasts longer, the best clock
takes over anyway, so its time is off by half of the wait, and everyone's with it. Lost packets only
slow a handover. It takes about three seconds if a switch drops 20%, and often more than ten at 30%.
That wait has no limit. If the network can't meet the tolerance either, it can take many minutes.

On one x86-64 core, a reading takes about 30 ns, a trigger 100 ns however many were missed, a whole
exchange 1.5 µs, and a switch's update 2 ns. To time them, run
`stet build bench/main.stet -o tmp/bench && tmp/bench`.

## What's proved
The laws about a whole recorder are in [proved.stet](proved.stet) and [laws/](laws). They take the
host's word for the counter's readings and its filter's delay, and judge a reading or a trigger by
the moment when its sample is sensed. They're about the answers that a recorder gives. That it does
lock, and then gives readings and starts its plan, is only tested.

An *ideal link* has equal path delays, no drift, an offset of whole ticks, and switches that report
their holding times exactly.

**Readings**
- **On an ideal link, the estimate's offset and the readings are exact,** from when the recorder
  locks until it leaves that term. If rounding makes some packets measure a tick longer than the
  rest, they're within one tick. So is a sample that's read after a change, if the recorder was
  settled on that term and no jump has passed over it. There are two exceptions, since readings
  don't jump:
  - A clock that was running on another time first loses its error, by a tick for each whole 2,001
    between readings. The reading after `allow_jump` has none.
  - After the delay is raised, a sample that was sensed before one already read gets that one's
    time.
- **A reading is never earlier than the one before,** unless the host calls `allow_jump`. The clock
  that gives them keeps within 0.1% of the counter's pace, give or take a tick. That a jump waits
  for a new or restarted master is only tested.
- **The master's time is within the uncertainty of a follower's reading,** however long packets
  wait, and whichever are lost, repeated or reordered. That goes for the master that it names, and
  for the one that the recorder was following when the sample was sensed. It's only tested that the
  uncertainty is tight, and that it covers a recorder's own time if it stopped leading while the
  sample was in the filter. The proof assumes two things:
  - No packet arrives before it could have, to within `stamp_error` and 0.1% of its correction.
  - The drift from the master is within 1,000 ppm, and changes by no more than `wander` in the whole
    term. Drift that slowly goes further, as when an oscillator warms, is only tested.
- **A recorder that loses its master says so.** After a timeout of hearing nothing, a reading names
  the lost master, and is neither `locked` nor `leading`. That it still names it once it hears other
  clocks is only tested, and so is naming a master that restarted.
- **A reading is only `locked` if the master has answered,** for a sync that arrived no more than a
  timeout before the sample was taken, or later.
- **A sample that's read late keeps the term, the lost master and the holdover** that a reading at
  once would have given it, or else it's `settling` with no term and the greatest uncertainty.
  That's for samples from when the recorder first had a time, and a reading that had no term only
  keeps its lost master. How much a recorder remembers, and that `leading` and `standing_in` are
  kept, are only tested.

**Masters and the election**
- **A master keeps one time through its term,** and its own readings are within their uncertainty
  of it. Even after a failover, that time runs within 1,000 ppm of any counter that's within 500 ppm
  of the master's. How well a stand-in carries on its old master's time is only tested.
- **A recorder that may lead, and has had a master or a follower, never begins an exchange with a
  clock that says it's starting, alone or deaf.** That each recorder knows which of these it is, and
  says so, is only tested.
- **On an ideal link, a recorder that relieves its master gives out that one's time,** as exactly as
  a reading. It runs at its counter's pace, and names nobody as lost. Three things are only tested:
  how soon it takes over, that it gives no reading first, and what a delayed exchange costs.
- **On hearing a sync, the election favors a clock that's at least as good as its sender.** A clock
  that can hear counts first, then one whose time has been shared, and then rank. Another clock's
  sync never makes it change to a worse one, except to offer its own time to one that has led alone.
  That the election is told of every new sync is only tested.

These laws are about one recorder at a time. That a whole network settles on the best clock, how
soon, and that its recorders' readings then agree, are only tested.

**Plans**
- **Each of a plan's samples is given once or counted as missed once,** in order, with the right due
  time, and at counters that always rise. The tally agrees with the triggers, their term included,
  and has every sample once the plan is finished.
- **After its first trigger, a plan carries on and never jumps,** until `allow_jump`. From one
  sample's sensing to the next's, the due time advances within 0.1% of the counter's advance, give
  or take two ticks. That a gap closes at 500 ppm is only tested.
- **After its first trigger, a host that asks in time misses none,** unless it lowers the delay or
  allows a jump. In time means by the last trigger's counter, or within an interval of a `wait`.
  Which sample a plan starts on, or goes on from after either of those, is only tested. Even a host
  that's in time can miss a plan's first samples, if the estimate moves while it waits.
- **A trigger's uncertainty is as honest as a reading's,** for a follower and for a master, with the
  same assumptions. That its status and lost master report a loss is only tested.
- **On an ideal link, each sample is sensed within one tick of its due time,** if the recorder has
  stayed locked in one term since the plan's first trigger or its last jump. That it's as exact
  again once a gap has closed is only tested.
- **Plans and triggers change no reading,** and no packet.

**Packets and filter delays**
- **Timestamps from different exchanges are never paired,** whatever packets a recorder is given.
  A master's follow-ups and replies hold its time for the very packet that they answer. Across a
  restart, this rests on the host giving a new `boot`.
- **In one exchange, a difference between the paths costs half of itself,** to within a tick.
- **A packet decodes to what was encoded,** and `add_holding_time` adds exactly the time that it's
  given. A switch that rounds that time can cost a tick.
- **A recorder's delay changes none of its packets,** which are all that the others get from it, and
  neither its estimate nor its election. A counter that's less than the delay is never given a
  reading. That every answer is as it used to be if no delay is set is only tested.

**A recorder and the packet code never panic.** But a number that's outside its type's range, such
as a delay over 2^32 or a rate of 0 samples, panics in the host's code that passes it. So check one
that comes from outside first, as with `FilterDelay.of(n)`. The compiler also checks that sending,
receiving, reading and asking for a trigger never allocate.

The fit is tested against least squares in floating point. Accuracy, failover and recovery are
tested on simulated networks that lose, repeat and reorder packets, with pulled cables, restarts,
changing drift and queues that stand in one direction. test/failover.stet unplugs a master 2,400
times, just when its pace is worst known, and test/random_networks.stet draws 1,000 whole networks
and their mishaps, with a plan running. test/handovers.stet draws 500 more, whose recorders start,
restart and turn deaf in bursts, and holds every reading to the network's time. buffer.tests holds
late and delayed readings to prompt ones, on drawn networks. Triggers are also tested against a slow
model. Nothing is proved of the simulator, and nothing has run on real hardware.
