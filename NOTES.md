# Notes

## Rules that must always hold
1. With equal path delays, no drift and switches that report their holding times exactly, a
   recorder's offset is right to one tick, however long the packets sat in queues, as long as
   exchanges still finish. If it's locked and has no gap to close, each of its plan's samples is
   then sensed within one tick of its due time.
2. Timestamps from different exchanges are never paired, whatever is lost, repeated or reordered.
3. Once a clock has locked, a later sample never gets an earlier time, through any handover or
   change of filter delay, unless its host allows a jump.
4. A recorder that loses its master says so, and a sample that it took in holdover is never
   `locked`.
5. The uncertainty of every reading and every trigger covers the time of the master that its
   recorder was going by when the sample was sensed, however late it's read and whatever the delay.
6. Recorders that can hear each other end up following the best clock among them, even beside a
   master that hears nobody.
7. No packet can crash a recorder or a switch.
8. Within the limits that README.md gives, switching on or restarting a recorder never throws the
   others off their time. This gives way to rule 6 if a one-way queue stands for a whole history.
9. Each of a plan's samples is given once or counted as missed once, in order, at counters that
   always rise.
10. One recorder's filter delay changes nothing that another recorder gives.
11. A jump is never spent on a time that the recorder has already heard is being replaced. So it
    gives the present master's time even to samples that are still in the buffer.

## Other rules that a user would notice

### Locking and leading
- A recorder locks after four exchanges with each new master, which is half a second by default,
  even if one was badly delayed. One that waited 100 ms at a switch that doesn't correct starts the
  clock 4 ms off, and it's `settling` for eight seconds. One of 50 ms just after a handover pulls it
  60 µs off.
- A recorder that finds no master gives no time, to its host or to others, until it has gone
  unbeaten for two timeouts.
- A recorder that outranks the master that it finds takes up its time over six exchanges. If that
  time isn't yet known to within its tolerance, it waits until it is, or until the history is full.
  Unless it has been read already, it gives no reading until then. It then names no lost master.
- A recorder has had a master once it has had four exchanges with a better one, or has taken up a
  worse one's time. It has had a follower once it has answered four rounds of one term.
- A stand-in carries on its lost master's time and pace, so a failover causes no jump. But queues
  can pass for drift, so that pace goes at most 200 ppm further from its oscillator's than the
  exchanges prove, and 499 ppm in all.
- A follower allows for a master that's up to 1,000 ppm from its oscillator. Its clock never runs
  further from it than that, so past 500 ppm it has less than the usual room to close a gap. At
  997 ppm, which takes several bad failovers in a row, a millisecond takes five minutes.
- Offsets that are all within a tick of each other count as rounding, and show no drift.
- An exchange that contradicts the history empties it, and the recorder is `settling` until it has
  four again. One that's impossible, or whose round trip is longer than the timeout, is ignored.

### Lost masters
- A master is named as lost a timeout after their last exchange, even if its syncs still arrive, or
  the recorder has left it for a worse one, as when it restarts. So one that's back as master by
  then is never named.
- Another master is elected only when the syncs stop too, or show that the master has restarted, or
  has heard nobody for two timeouts. So a master's only follower stands in if its own packets reach
  nobody.
- If a follower finishes no exchange for a timeout during a handover, it names the old master as
  lost, but only until it reaches the new one. It then names whom it did before.

### Readings
- A counter that's earlier than the last one read is refused. If it's also less than the delay, it's
  refused as out of range.
- A sample that's older than the history gets another `wander` for each history's span, so by
  default one that's read more than about 19 seconds late is `settling`.
- A reading's holdover and lost master go by when its sample was taken, and not sensed, so a long
  delay doesn't put off the news.
- A sample that's taken at the very tick of a change of master goes by the new one. One that was
  sensed while its recorder had no term has none, even if it had one by the taking.

### Plans
- A trigger's term, status and lost master are as of the asking. Its uncertainty is for when its
  sample is sensed, by the delay at the asking.
- A plan's first trigger doesn't wait for four exchanges with a new master. It goes by the time that
  the recorder had, unless that was never shared, or an exchange shows it to be out by more than the
  tolerance. The plan is `not_set` then, even if readings go on.
- Once a plan's triggers have begun, `wait` is as final as a trigger: none will come within that
  interval, unless a jump is allowed or the delay is lowered.
- Samples count as missed at the first asking that finds them too late, even if it's told to wait.
  They stay missed, and a finished plan stays finished, even if the time then goes back.
- A sample that would be sensed before the counter read 0 is still triggered, though it can't be
  read. One that's due after the counter's range has run out is waited for without end.
- Replacing or canceling a plan doesn't take back its triggers, and the next plan's may be earlier.
  In the simulator they still fire, unless the recorder restarts first.
- A tally of no triggers counts as having one term, though it gives none.

### Jumps
- A reading doesn't use up the triggers' jump, and a trigger doesn't use up the readings'. Nor does
  `wait` use it up, but a plan that's set after the readings have jumped starts as any other does.
- If a new or restarted master goes silent before it's measured, a jump goes on waiting, until the
  recorder has measured a master or leads.

### Ranges and the simulator
- Times run from 0 to 2^62 - 1 ticks, and an interval or a timeout is at most 2^40. These keep the
  control loop's sums within 128 bits.
- In the simulator, a switch's other traffic is drawn afresh for each packet, and doesn't come in
  bursts that last from one exchange to the next. A queue that stands is set by `set_backlog`.
