# Notes

## Open questions
- **Should the best clock take over on a time that it couldn't measure well?** Rules 6 and 8 clash
  if a one-way queue stands at a switch that doesn't correct for its whole first history. It takes
  over then, so everyone's time moves by half of the queue's wait. It could wait for the queue to
  clear, but would then never lead on a network that's always outside its tolerance.

## Rules that must always hold
1. With equal path delays, no drift and switches that report their holding times exactly, my
   recorder's offset is right to one tick, however long the packets sat in queues.
2. Timestamps from different exchanges are never paired, whatever is lost, repeated or reordered.
3. Once my clock has locked, a later sample never gets an earlier time, through any handover.
4. A recorder that loses its master says so, and doesn't go on calling itself locked.
5. The master's time is never further from a reading than the uncertainty that comes with it.
6. Recorders that can hear each other end up following the best clock among them, even beside a
   master that hears nobody.
7. No packet can crash a recorder or a switch.
8. Within the limit that README.md gives, switching on or restarting a recorder never throws the
   others off their time.

## Other rules that a user would notice
- The owner has settled these:
  - One tick is promised only for switches that report their holding times exactly.
  - A recorder follows a queue that outlasts its history, and doesn't coast through it.
  - A follower starts on four exchanges, even if one was badly delayed. One that waited 100 ms at a
    switch that doesn't correct starts the clock 4 ms off, and it's `settling` for eight seconds.
    That goes for each new master too, so one of 50 ms just after a handover pulls it 60 µs off.
  - `wander` has to cover the whole holdover.
  - IEEE 1588 equipment needn't be supported.
- A recorder locks after four exchanges, which is half a second by default. One that finds no master
  gives no time, to its host or to others, until it has gone unbeaten for two timeouts.
- One that outranks the master that it finds takes up its time over six exchanges. If that time
  isn't yet known to within its tolerance, it waits until it is, or until the history is full.
  Unless it has been read already, it gives no reading until then. It then names no lost master.
- If a follower finishes no exchange for a timeout during a handover, it names the old master as
  lost, but only until it reaches the new one.
- A recorder has had a master once it has had four exchanges with a better one, or has taken up a
  worse one's time. It has had a follower once it has answered four rounds of one term.
- A stand-in carries on its lost master's time and pace, so a failover causes no jump. But queues
  can pass for drift, so that pace goes at most 200 ppm further from its oscillator's than the
  exchanges prove, and 499 ppm in all.
- A follower allows for a master that's up to 1,000 ppm from its oscillator. Its clock never runs
  further from it than that, so past 500 ppm it has less than the usual room to close a gap. At
  997 ppm, which takes several bad failovers in a row, a millisecond takes five minutes.
- A master counts as lost when exchanges stop finishing, even if its syncs still arrive. Another is
  elected only when the syncs stop too, or show that it has restarted, or has heard nobody for two
  timeouts. So a master's only follower stands in if its own packets reach nobody.
- Offsets that are all within a tick of each other count as rounding, and show no drift.
- An exchange that contradicts the history empties it, and the recorder is `settling` until it has
  four again. One that's impossible, or whose round trip is longer than the timeout, is ignored.
- Only the latest sync's exchange is open, so a round trip longer than the interval never finishes.
- Samples have to be read in the order they were taken. An earlier counter is refused. One
  that's older than the history gets another `wander` for each history's span, so by default a
  sample that's read more than about 19 seconds late is `settling`.
- Times run from 0 to 2^62 - 1 ticks, and an interval or a timeout is at most 2^40. These keep the
  control loop's sums within 128 bits.
- In the simulator, a switch's other traffic is drawn afresh for each packet, and doesn't come in
  bursts that last from one exchange to the next. A queue that stands is set by `set_backlog`.
