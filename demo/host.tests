import clocksync { Plan, Rank, Rate }

// One end of a cable that takes no time. The host reads its counter `lag` after anything happens.
type FakeHardware {
  now: Time,
  lag: Time = 0,
  inbox: List<(Frame, Time)> = [],
  outbox: List<Frame> = [],
  armed: List<Trigger> = [],
}

FakeHardware is Hardware {
  fn counter(self) -> Time { @now + @lag }

  fn receive(edit self) -> (Frame, Time)? { @inbox.pop() }

  fn send(edit self, frame: Frame, _to: clocksync.ClockId?) -> Time {
    @outbox.push(frame)
    @now
  }

  fn has_room(self) -> Bool { @armed.count(trigger => trigger.counter > @now) < 8 }

  fn arm(edit self, trigger: Trigger) { @armed.push(trigger) }
}

fn step_on(edit own: FakeHardware, edit other: FakeHardware, edit recorder: Recorder) -> Reading? {
  var reading: Reading? = none
  with Hardware = edit own {
    reading = some(step(edit recorder)) catch :not_set { none }
  }

  for frame in own.outbox { other.inbox.push((frame, other.now)) }
  own.outbox.clear()
  reading
}

test "two hosts that run the loop agree on the time" {
  var a = FakeHardware { now: 9_000_000 }, b = FakeHardware { now: 0 }
  var master = Recorder(Rank { id: 1 }, 0, a.now), follower = Recorder(Rank { id: 2 }, 0, b.now)
  for millisecond in 0..4_000 {
    a.now += 1_000_000
    b.now += 1_000_000
    leading = step_on(edit a, edit b, edit master)
    following = step_on(edit b, edit a, edit follower)
    if millisecond > 3_000 {
      expect following?.status == :locked and following?.time == leading?.time
    }
  }
}

test "a follow-up has the time that the hardware gave its sync, however slow the host is" {
  var a = FakeHardware { now: 3_000_009_000, lag: 700 }, b = FakeHardware { now: 0 }
  var master = Recorder(Rank { id: 1 }, 0, 0)
  _ = step_on(edit a, edit b, edit master)
  expect packet.decode(b.inbox[1].0).message == :follow_up(3_000_009_000)
}

test "two hosts that have one plan take its samples together, through a short queue" {
  var a = FakeHardware { now: 9_000_000 }, b = FakeHardware { now: 0 }
  var master = Recorder(Rank { id: 1 }, 0, a.now), follower = Recorder(Rank { id: 2 }, 0, b.now)
  plan = Plan { start: 3_500_000_000, count: 100, rate: Rate { samples: 3, ticks: 1_000_000 } }
  master.set_plan(plan)
  follower.set_plan(plan)
  for _ in 0..4_000 {
    a.now += 1_000_000
    b.now += 1_000_000
    _ = step_on(edit a, edit b, edit master)
    _ = step_on(edit b, edit a, edit follower)
  }

  dues = List.filled_by(100, number => plan.start + number * 1_000_000 / 3)
  expect a.armed.map(trigger => Int(trigger.counter)) == dues
  expect b.armed.map(trigger => trigger.counter + 9_000_000) == dues
}
