// Recorders that are handed their packets directly, for tests that need to know every tick.

import ../clocksync {
  ClockId, NextTrigger, Packet, Plan, Rank, Rate, Recorder, Settings, Term, Ticks, Time, Trigger,
}
import ../packet { Requester }

pub const quick = Settings { interval: 10_000, timeout: 80_000, stamp_error: 1 }

// The term of a pair's first master.
pub const first_term = Term { master: 1, boot: 0, number: 1 }

// A master that has been leading for a while, and has had a follower of its own.
pub fn master_at(
  now: Time,
  id: ClockId = 1,
  boot: u32 = 0,
  settings: Settings = quick,
) -> Recorder {
  var master = Recorder(Rank { id }, boot, now - 4 * settings.timeout, settings)
  for i in reverse 1..=4 {
    at = now - i * settings.interval
    sync = master.poll(at) else panic("no sync")
    request = Packet { ..sync, message: :request(Requester { id: 9, boot: 0, attempt: 0 }, 0) }
    expect master.receive(request, at) is not none
  }

  master
}

// Passes an exchange's four packets. Each recorder's times are its counter's readings as it handles
// them, in order. A switch says that it held the sync for `held`.
pub fn run_exchange(
  edit master: Recorder,
  edit follower: Recorder,
  master_times: [Time; 3],
  follower_times: [Time; 4],
  held: Ticks = 0,
) {
  [sync_left, request_arrived, reply_left] = master_times
  [sync_arrived, follow_up_arrived, request_left, reply_arrived] = follower_times
  sync = master.poll(sync_left) else panic("no sync")
  follow_up = master.sent(sync, sync_left) else panic("no follow-up")
  corrected = Packet { ..sync, message: :sync(held) }
  request = follower.receive(corrected, sync_arrived) else panic("no request")
  expect follower.receive(follow_up, follow_up_arrived) is none
  expect follower.sent(request, request_left) is none
  reply = master.receive(request, request_arrived) else panic("no reply")
  expect master.sent(reply, reply_left) is none
  expect follower.receive(reply, reply_arrived) is none
}

// A master and a follower on one cable. The follower's counter is the time, and the master's is
// `ahead` of it.
pub data Pair { master: Recorder, follower: Recorder, ahead: Int, now: Time }

pub fn Pair.new(ahead: Int, settings: Settings = quick) -> Pair {
  now = 2_000_000
  master = master_at(now + ahead, settings: settings)
  Pair { master, follower: Recorder(Rank { id: 2 }, 0, now, settings), ahead, now }
}

// Runs an exchange in each interval. A switch holds the sync for `held`, and says so. The sync
// takes `skew` longer than the request.
pub fn Pair.exchange(
  edit self,
  times: Size = 1,
  cable: Ticks = 50,
  held: Ticks = 0,
  skew: Int = 0,
) {
  for _ in 0..times {
    @now += quick.interval
    arrived = @now + cable + held + skew
    answered = arrived + 9 + cable + @ahead
    master_times: [Time; 3] = [@now + @ahead, answered, answered + 1]
    follower_times: [Time; 4] = [arrived, arrived + 1, arrived + 9, arrived + 10 + 2 * cable]
    run_exchange(edit @master, edit @follower, master_times, follower_times, held)
  }
}

// The master restarts, with its time this far ahead of the follower's counter.
pub fn Pair.change_master(edit self, ahead: Int) {
  @ahead = ahead
  @master = master_at(@now + ahead, boot: 1)
}

// The follower is polled for 20 intervals and hears nothing, which is long enough to stand in.
pub fn Pair.lose_master(edit self) {
  end = @now + 20 * quick.interval
  for now in @now..=end by quick.interval { _ = @follower.poll(now) }
  @now = end
}

// A sample in every 1,000 ticks.
pub fn plan_from(start: Time, count: Int = 1_000_000) -> Plan {
  Plan { start, count, rate: Rate { samples: 1, ticks: 1_000 } }
}

// Asks a little after the last exchange.
pub fn Pair.ask(edit self) -> NextTrigger { @follower.next_trigger(@now + 500) }

pub fn Pair.trigger(edit self) -> Trigger {
  :trigger(trigger) = @ask() else panic("no trigger")
  trigger
}
