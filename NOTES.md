# Notes

## Open questions
- **What should a jump do to samples that are still in the buffer?** They should keep their own
  master's time, but rule 13 says that a jump isn't spent on a time that's being replaced. Rule 13
  wins: they get the present master's time, with their own term and an uncertainty that covers their
  own master's. They could be refused instead.

## Rules that must always hold
1. With equal path delays, no drift and switches that report their holding times exactly, my
   recorder's offset is right to one tick, however long the packets sat in queues, as long as
   exchanges still finish.
2. Timestamps from different exchanges are never paired, whatever is lost, repeated or reordered.
3. Once my clock has locked, a later sample never gets an earlier time, through any handover or
   change of filter delay.
4. A recorder that loses its master says so, and a sample that it took in holdover is never
   `locked`.
5. However late a sample is read, and whatever the delay, its uncertainty covers the time of the
   master that its recorder was going by when it was sensed.
6. Recorders that can hear each other end up following the best clock among them, even beside a
   master that hears nobody.
7. No packet can crash a recorder or a switch.
8. Within the limit that README.md gives, switching on or restarting a recorder never throws the
   others off their time.
9. Each of a plan's samples is given once or counted as missed once, in order, at counters that
   always rise.
10. Every trigger's uncertainty is honest. With equal paths, no drift and exact switches, a locked
    recorder with no gap to close has each sample sensed within one tick of its due time.
11. One recorder's filter delay changes nothing that another recorder gives.
12. If no delay is ever set, every answer is what it would be if there were no such setting.
13. A jump is never spent on a time that the recorder has already heard is being replaced.

## Other rules that a user would notice
- The owner has settled these:
  - One tick is promised only for switches that report their holding times exactly.
  - A recorder follows a queue that outlasts its history, and doesn't coast through it.
  - A follower starts on four exchanges, even if one was badly delayed. One that waited 100 ms at a
    switch that doesn't correct starts the clock 4 ms off, and it's `settling` for eight seconds.
    That goes for each new master too, so one of 50 ms just after a handover pulls it 60 µs off.
  - `wander` has to cover the whole holdover.
  - IEEE 1588 equipment needn't be supported.
  - The best clock takes over once its history is full, however poorly it measured the time. So
    rule 8 gives way to rule 6 if a one-way queue stands for that whole history.
  - A master that has just been relieved may give triggers with no term and the greatest
    uncertainty, and its tally then shows this.
  - Just after the filter delay is raised, a reading repeats the last time, by rule 3. Lowering it
    in the middle of a plan costs the samples whose triggers would be too late.
  - A plan's start can be missed if the estimate moves during a wait, or in a handover.
  - A best clock that keeps restarting isn't passed over, and the wait for a full history has no
    limit.
  - A recorder doesn't say why it has no time.
  - A lone master may lose its time to a better recorder whose link is slow to come up.
  - A lost master isn't back if it returns as a follower, and a follower's own outage wipes out the
    news of an earlier loss.
- A recorder locks after four exchanges, which is half a second by default. One that finds no master
  gives no time, to its host or to others, until it has gone unbeaten for two timeouts.
- One that outranks the master that it finds takes up its time over six exchanges. If that time
  isn't yet known to within its tolerance, it waits until it is, or until the history is full.
  Unless it has been read already, it gives no reading until then. It then names no lost master.
- If a follower finishes no exchange for a timeout during a handover, it names the old master as
  lost, but only until it reaches the new one. It then names whom it did before.
- A recorder has had a master once it has had four exchanges with a better one, or has taken up a
  worse one's time. It has had a follower once it has answered four rounds of one term.
- A stand-in carries on its lost master's time and pace, so a failover causes no jump. But queues
  can pass for drift, so that pace goes at most 200 ppm further from its oscillator's than the
  exchanges prove, and 499 ppm in all.
- A follower allows for a master that's up to 1,000 ppm from its oscillator. Its clock never runs
  further from it than that, so past 500 ppm it has less than the usual room to close a gap. At
  997 ppm, which takes several bad failovers in a row, a millisecond takes five minutes.
- A master counts as lost when exchanges stop finishing, even if its syncs still arrive. Another is
  elected only when the syncs stop too, or show that it has restarted, or has heard nobody for two
  timeouts. So a master's only follower stands in if its own packets reach nobody.
- A master that a recorder has left for a worse one, as when it restarts, is named a timeout after
  their last exchange. So one that's back as master by then is never named.
- Offsets that are all within a tick of each other count as rounding, and show no drift.
- An exchange that contradicts the history empties it, and the recorder is `settling` until it has
  four again. One that's impossible, or whose round trip is longer than the timeout, is ignored.
- Only the latest sync's exchange is open, so a round trip longer than the interval never finishes.
- Samples have to be read in the order they were taken. An earlier counter is refused. One
  that's older than the history gets another `wander` for each history's span, so by default a
  sample that's read more than about 19 seconds late is `settling`.
- Whether a reading is in holdover, and names a lost master, goes by when its sample was taken, so a
  long delay doesn't put off the news. A counter that's both less than the delay and earlier than
  the last one is refused as out of range.
- A sample that's taken at the very tick of a change of master goes by the new one. One that was
  sensed while its recorder had no term has none, even if it had one by the taking.
- A trigger's term, status and lost master are as of the asking. Its uncertainty is for when its
  sample is sensed, by the delay at the asking.
- A sample that would be sensed before the counter read 0 is still triggered, though it can't be
  read.
- Once a plan's triggers have begun, `wait` is as final as a trigger: none will come within that
  interval, unless a jump is allowed or the delay is lowered. So asking in time means asking again
  within an interval.
- Samples count as missed at the first asking that finds them too late, even if it's told to wait.
  They stay missed, and a finished plan stays finished, even if the time then goes back.
- A plan's first trigger doesn't wait for four exchanges with a new master. It goes by the time that
  the recorder had, unless that was never shared, or an exchange shows it to be out by more than the
  tolerance. The plan is `not_set` then, even if readings go on.
- After `allow_jump`, a plan is `not_set` until the master's time is measured, as readings are. A
  reading doesn't use up the triggers' jump, and a trigger doesn't use up the readings'. Nor does
  `wait` use it up, but a plan that's set after the readings have jumped starts as any other does.
- If a new or restarted master goes silent before it's measured, a jump goes on waiting, until the
  recorder has measured a master or leads.
- A tally of no triggers counts as having one term, though it gives none.
- A sample that's due after the counter's range has run out is waited for without end.
- Replacing or canceling a plan doesn't take back its triggers, and the next plan's may be earlier.
  In the simulator they still fire, unless the recorder restarts first.
- Times run from 0 to 2^62 - 1 ticks, and an interval or a timeout is at most 2^40. These keep the
  control loop's sums within 128 bits.
- In the simulator, a switch's other traffic is drawn afresh for each packet, and doesn't come in
  bursts that last from one exchange to the next. A queue that stands is set by `set_backlog`.
