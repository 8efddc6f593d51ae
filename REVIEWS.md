# Reviews

## 2027-01-07, of 72be65b
Two bugs were seen, and neither gives a time that's outside its uncertainty. Unless a case says
otherwise, it's in the simulator with seed 0, default settings and one correcting switch that's 60%
busy. Nothing drifts, counters start at 0, and recorder 1 has the best rank, then 2, then 3.

### Bugs
**1. A host that asks in time can miss the start of a plan.**
- Input: the switch doesn't correct, and has recorders 1 and 2. At 5 s, set a backlog of 20 ms
  toward 1, and give 2 a plan of 1,000 samples from 8,605,000,000, at 51,200 in 1,000,000,000 ticks.
  From then on, ask 2 every 120 ms until the answer isn't a trigger.
- Right answer: none missed. README.md says, "To miss none, ask until the answer isn't a trigger,
  and again within an interval", and so does the comment on `next_trigger`. The interval is 125 ms.
- What it did: the tally has 230 missed.
- It needs no backlog. With none, seed 82, a start of 10 s and an asking every 125 ms, 2 is told to
  `wait` at 9.875 s. At 10 s it's `locked`, and is given sample 1, with sample 0 missed. That
  happened on 3 seeds of 200, and on none if the host asked every 100 ms.

**2. A sample that's read late reports a lost master as of the reading, and not of its taking.**
- Input: two `Recorder`s, without the simulator, and 2 has `may_lead: false`. Poll both every 10 ms
  and deliver their packets at once, but drop all from 10 s until 13 s. 2 takes a sample every
  500 ms, and its host reads each one 3 s later.
- Right answer: the samples taken from 11 s to 12.5 s are in `holdover` and name 1 as lost, and
  those from 8 s to 9.5 s name nobody. That's what they give if they're read at once, and NOTES.md
  says, "Whether a reading is in holdover, and names a lost master, goes by when its sample was
  taken".
- What it did: the samples from 11 s to 12.5 s are `locked` and name nobody, while those from 8 s to
  9.5 s name 1 as lost. No sample is in `holdover`. So the wrong stretch of the recording is marked.
  If 2 may lead, the samples from 9 s to 10 s are `standing_in`, before anything was lost.

### For the owner to decide
- **Should a tally show that its recorder was cut off?** Start 1 with its counter at 7 s and its
  cable out, and give all three one plan a minute later. Every tally has none missed, one term, and
  a worst uncertainty under 600, but 1 fires 7 s before the others. An unplugged master also stays
  `leading`. Only the triggers' terms show it, and a tally doesn't say which term it had.
- **Should a best clock that keeps restarting be passed over?** If all start together, and 1
  restarts every 1.5 s or every 2.2 s, then after ten minutes 2 and 3 still have no time.
- **Should the wait for a full history have a limit?** With a `tolerance` of 200, which this network
  can't meet, 1 starts 20 s after the others. If the switch drops 30%, 1 gives its first reading
  after a median of 3 minutes, and 23 at worst, over 40 seeds. With the default tolerance that's 3 s
  and 21 s. README.md says only "often more than ten" seconds.
- **May a handover cost a plan its start?** NOTES.md allows it. With a `tolerance` of 10,000, start
  1 at 5 s and 40 ppm fast. If 3 has a plan from 6.02 s at 51,200 a second, it misses 513 samples,
  though it asks every 10 ms.
- **Should a recorder say why it has no time?** It's `not_set` for good if its master's interval is
  2 s and its own settings are the defaults, and README.md doesn't say that settings have to agree.
  It's the same behind a steady queue of 130 ms at a switch that corrects, as NOTES.md warns, though
  rule 1 says "however long the packets sat in queues".
- These gaps are already written down, and behave as described:
  - If 1 restarts at 600 s and 2 may not lead, 2 is `settling` and 600 s out, until it may jump.
  - If 2's pace steps by 20 ppm, far more than `wander`, it's briefly `locked` while 2 µs outside
    its uncertainty.
  - The two open questions in NOTES.md: lowering the delay by 250 µs costs 12 samples at 51,200 a
    second, and raising it repeats a time.

### What else was tried, with no bug found
- README.md's three examples, from another project, and the demo and the benchmark.
- 4,000 networks drawn as in test/random_networks.stet, but with filter delays up to 2^32, hosts
  that take up to a quarter of an interval to send, and timeouts from 3 to 24 intervals.
- 2,000 runs that raise and lower the delay during a plan, on a master and on a follower. Every
  trigger, missed sample and reading matched a plain model.
- Ticks of a picosecond, a microsecond and 100 µs, through a failover. A master that keeps
  restarting in the middle of a run. Networks of up to 2,000 recorders, whose cost grew about in
  step with their size.
- Values just outside the ranges of a delay, a rate and a counter. They panic in the caller, as any
  value outside its type does.
