# Reviews

## 2027-01-07, of 72be65b
Two bugs were seen, and neither gives a time that's outside its uncertainty. Unless a case says
otherwise, it's in the simulator with seed 0, default settings and one correcting switch that's 60%
busy. Nothing drifts, counters start at 0, and recorder 1 has the best rank, then 2, then 3.

### Bugs
**1. A host that asks in time can miss the start of a plan.**
- Input: the switch doesn't correct, and has recorders 1 and 2. At 5 s, set a backlog of 20 ms
  toward 1, and give 2 a plan of 1,000 samples from 8,605,000,000, at 51,200 in 1,000,000,000 ticks.
  From then on, ask 2 every 120 ms until the answer isn't a trigger.
- Right answer: none missed. README.md says, "To miss none, ask until the answer isn't a trigger,
  and again within an interval", and so does the comment on `next_trigger`. The interval is 125 ms.
- What it did: the tally has 230 missed.
- It needs no backlog. With none, seed 82, a start of 10 s and an asking every 125 ms, 2 is told to
  `wait` at 9.875 s. At 10 s it's `locked`, and is given sample 1, with sample 0 missed. That
  happened on 3 seeds of 200, and on none if the host asked every 100 ms.

**2. A sample that's read late reports a lost master as of the reading, and not of its taking.**
- Input: two `Recorder`s, without the simulator, and 2 has `may_lead: false`. Poll both every 10 ms
  and deliver their packets at once, but drop all from 10 s until 13 s. 2 takes a sample every
  500 ms, and its host reads each one 3 s later.
- Right answer: the samples taken from 11 s to 12.5 s are in `holdover` and name 1 as lost, and
  those from 8 s to 9.5 s name nobody. That's what they give if they're read at once, and NOTES.md
  says, "Whether a reading is in holdover, and names a lost master, goes by when its sample was
  taken".
- What it did: the samples from 11 s to 12.5 s are `locked` and name nobody, while those from 8 s to
  9.5 s name 1 as lost. No sample is in `holdover`. So the wrong stretch of the recording is marked.
  If 2 may lead, the samples from 9 s to 10 s are `standing_in`, before anything was lost.

### For the owner to decide
- **Should a tally show that its recorder was cut off?** Start 1 with its counter at 7 s and its
  cable out, and give all three one plan a minute later. Every tally has none missed, one term, and
  a worst uncertainty under 600, but 1 fires 7 s before the others. An unplugged master also stays
  `leading`. Only the triggers' terms show it, and a tally doesn't say which term it had.
- **Should a best clock that keeps restarting be passed over?** If all start together, and 1
  restarts every 1.5 s or every 2.2 s, then after ten minutes 2 and 3 still have no time.
- **Should the wait for a full history have a limit?** With a `tolerance` of 200, which this network
  can't meet, 1 starts 20 s after the others. If the switch drops 30%, 1 gives its first reading
  after a median of 3 minutes, and 23 at worst, over 40 seeds. With the default tolerance that's 3 s
  and 21 s. README.md says only "often more than ten" seconds.
- **May a handover cost a plan its start?** NOTES.md allows it. With a `tolerance` of 10,000, start
  1 at 5 s and 40 ppm fast. If 3 has a plan from 6.02 s at 51,200 a second, it misses 513 samples,
  though it asks every 10 ms.
- **Should a recorder say why it has no time?** It's `not_set` for good if its master's interval is
  2 s and its own settings are the defaults, and README.md doesn't say that settings have to agree.
  It's the same behind a steady queue of 130 ms at a switch that corrects, as NOTES.md warns, though
  rule 1 says "however long the packets sat in queues".
- These gaps are already written down, and behave as described:
  - If 1 restarts at 600 s and 2 may not lead, 2 is `settling` and 600 s out, until it may jump.
  - If 2's pace steps by 20 ppm, far more than `wander`, it's briefly `locked` while 2 µs outside
    its uncertainty.
  - The two open questions in NOTES.md: lowering the delay by 250 µs costs 12 samples at 51,200 a
    second, and raising it repeats a time.

### What else was tried, with no bug found
- README.md's three examples, from another project, and the demo and the benchmark.
- 4,000 networks drawn as in test/random_networks.stet, but with filter delays up to 2^32, hosts
  that take up to a quarter of an interval to send, and timeouts from 3 to 24 intervals.
- 2,000 runs that raise and lower the delay during a plan, on a master and on a follower. Every
  trigger, missed sample and reading matched a plain model.
- Ticks of a picosecond, a microsecond and 100 µs, through a failover. A master that keeps
  restarting in the middle of a run. Networks of up to 2,000 recorders, whose cost grew about in
  step with their size.
- Values just outside the ranges of a delay, a rate and a counter. They panic in the caller, as any
  value outside its type does.

## 2027-01-07, of 8d89d3d
This review looked at what a host does around a change of master, and saw three more bugs. The
first gives a wrong time with no warning. Unless a case says otherwise, the setup is as above, and
every recorder is read every 10 ms.

### Bugs
**1. A sample that's read after a handover, but was taken before it, is `locked` on a wrong time.**
- Input: `Recorder`s 2, 3 and 4, without the simulator. Poll them every 10 ms, and deliver their
  packets in 200 ns. 4's host reads each sample 3 s after taking it. At 20 s, switch on 1, whose
  oscillator is 40 ppm fast.
- Right answer: 4's sample at 18.5 s reads 18,500,000,000, as 2's and 3's do, or its uncertainty
  covers the difference. 2 was the master then, and 1 was still off. Rule 5 says, "The master's
  time, when a sample was sensed, is never further from its reading than the uncertainty". Rule 8
  says that switching on a recorder never throws the others off their time.
- What it did: it reads 18,499,914,799, and is `locked` within 14,225, in 1's term. That's 85 µs
  out. If the host is 10 s behind, the sample at 12 s is `locked` within 84 µs, and is 345 µs out.
  The only hint is that its term differs from the others'.
- The simulator shows it too, with just 2 and 3 at first, and a filter delay of 3 s on 3. At 21.5 s,
  3 reads 18,499,914,493, and is `locked` within 14,493.

**2. A jump that's allowed just after the master restarts is spent on the old time, and a whole
plan is missed.**
- Input: recorders 1 and 2, and 2 has `may_lead: false`. Restart 1 at 600 s. At 601.5 s, when 2 is
  in `holdover` and names 1 as lost, call `allow_jump` on 2. Give both a plan of 1,000 samples from
  10,000,000,000, at 51,200 in 1,000,000,000 ticks, and ask every 10 ms.
- Right answer: 2 is `not_set` until it has measured 1's new time, and is then `locked` and gives
  all 1,000 samples. It has been hearing the restarted 1's syncs since 600 s. README.md says of
  `allow_jump`, "Until that time has been measured, both are `:not_set`", and NOTES.md agrees. That's
  what happens if the same calls are made at 602.1 s.
- What it did: 2 gives a reading on the old time at once, and its tally has 0 given and 1,000 missed,
  while 1 gives them all. At 620 s it's `settling` and 600 s out, and needs another `allow_jump`.
  The plan was missed on 50 seeds of 50. It's the same if the calls are made at 600.5 s or at 602 s.

**3. A follower never says that it lost a master that restarted and didn't come back.**
- Input: recorders 1, 2 and 3. Restart 1 at 10 s, and unplug it for good at 10.5 s. Or restart it
  at 10 s and make it deaf.
- Right answer: 3 names 1 as lost, as it does if 1 is unplugged or turns deaf without restarting.
  SPEC.md says that a clock that loses its master says so. README.md says that the others name a
  master that hears nobody "as lost if they had followed it".
- What it did: read every millisecond until 60 s, 3 names nobody, and is never in `holdover`. Only
  its term changes. 2 is `standing_in`, and names 1. That was so on 50 seeds of 50, whether or not 3
  may lead. If 1 is unplugged at 10.7 s, 3 does name it.

### For the owner to decide
- **Should a lone master keep its time when a better recorder's link is slow to come up?** 2 has led
  alone for 600 s. Switch on 1, and plug it in 1.9 s later. 2 is then `settling` and 600 s out.
  That's within README.md's limit, but an Ethernet link can take that long.
- **Is a lost master back if it returns as a follower?** Restart 1 with a priority of 200, to hand
  the lead to 2. Ten minutes on, 1 is `locked` to 2, but 2 is still `standing_in` and names 1 as
  lost. Likewise, a master that's unplugged, and put back once a better one leads, stays named.
- **Should a short outage wipe out the news of an earlier loss?** Unplug 1 for good at 10 s, and 3
  names it. Then unplug 3 for 1.2 s. Afterward it names nobody, so a host that seldom looks doesn't
  find out about 1.

### What else was tried, with no bug found
- 3,000 drawn networks of up to seven `Recorder`s, with what the simulator can't do: networks that
  split and join, one-way faults between pairs, hosts that stall for up to 4 s, and restarts with a
  new rank. No reading went back, and those of one term agreed to within their uncertainties. Once
  the faults ended, each part of the network locked to its best clock.
- 8,000 restarts of the master, with drift, at switches that drop up to 30%. None lost the network's
  time. A minute later it had moved by at most 13 ns if the switch corrects, and 337 µs if not.
- 3,000,000 random frames. The 1,200,941 that decoded came back the same from `encode` and `decode`,
  and a recorder took them all without a panic.
