# Notes

## Open questions
- **What should a clock do when a new master's time is far from its own?** SPEC.md forbids running
  backward, and says nothing of jumping forward. Either would spoil a recording, so a clock that
  has been read does neither: it closes the gap at 500 ppm, and isn't locked until it's close. A
  gap of an hour would take months, so the host can allow one jump, between recordings. This happens
  whenever the best clock restarts, or is switched on late: five seconds late leaves the others
  unlocked for nearly three hours. It could instead take on the network's time before it bids.
- **Should a master that sends but can't hear be replaced?** Its syncs keep it elected, so all the
  others stay in `holdover`. They could elect the next best, but then two masters would be sending.

## Rules that must always hold
1. With equal path delays, no drift and switches that report their holding times exactly, my
   recorder's offset is right to one tick, however long the packets sat in queues.
2. Timestamps from different exchanges are never paired, whatever is lost, repeated or reordered.
3. Once my clock has locked, a later sample never gets an earlier time.
4. A recorder that loses its master says so, and doesn't go on calling itself locked.
5. The master's time is never further from a reading than the uncertainty that comes with it.
6. Recorders that can hear each other end up following the best clock among them.
7. No packet can crash a recorder or a switch.

## Other rules that a user would notice
- The owner has settled these:
  - One tick is promised only for switches that report their holding times exactly.
  - A recorder follows a queue that outlasts its history, and doesn't coast through it.
  - A follower starts on four exchanges, even if one was badly delayed. One that waited 100 ms at a
    switch that doesn't correct starts the clock 4 ms off, and it's `settling` for eight seconds.
  - `wander` has to cover the whole holdover.
  - IEEE 1588 equipment needn't be supported.
- A recorder locks after four exchanges, which is half a second by default. A clock that would be
  master can't be read until it has gone unbeaten for a timeout.
- A master's time is its counter, unless it has followed another. Then it carries on that one's
  time and pace, so a failover causes no jump. But queues can pass for drift, so that pace goes at
  most 200 ppm further from its oscillator's than the exchanges prove, and 499 ppm in all.
- A follower allows for a master that's up to 1,000 ppm from its oscillator. Its clock never runs
  further from it than that, so past 500 ppm it has less than the usual room to close a gap. At
  997 ppm, which takes several bad failovers in a row, a millisecond takes five minutes.
- A master counts as lost when exchanges stop finishing, even if its syncs still arrive. Another is
  elected only when the syncs stop too.
- A master that restarts within the timeout isn't reported as lost. Its followers go back to
  `settling`, under a new term. But if it comes back with a worse rank, the clock that then takes
  over does report it.
- Offsets that are all within a tick of each other count as rounding, and show no drift.
- An exchange that contradicts the history empties it, and the recorder is `settling` until it has
  four again. One that's impossible, or whose round trip is longer than the timeout, is ignored.
- Only the latest sync's exchange is open, so a round trip longer than the interval never finishes.
- Samples have to be read in the order they were taken. An earlier counter is refused. One
  that's older than the history gets another `wander` for each history's span, so by default a
  sample that's read more than about 19 seconds late is `settling`.
- Times run from 0 to 2^62 - 1 ticks, and an interval or a timeout is at most 2^40. These keep the
  control loop's sums within 128 bits.
- In the simulator, a switch's other traffic is drawn afresh for each packet, and doesn't come in
  bursts that last from one exchange to the next. A queue that stands is set by `set_backlog`.
