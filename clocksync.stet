// Keeps a recorder's clock aligned with the best clock on its network.
//
// A Recorder does no input or output, and never allocates. Its host gives it packets, along with
// readings of a free-running counter, and sends the packets that it returns. The counter itself is
// never adjusted. demo/host.stet has a host's loop to start from.

pub module

// This covers every module that the recorder uses, so no packet can crash it.
must not panic

part laws/views

import ./core/clock { Clock, Line }
import ./core/election { Bid, Election }
import ./core/exchange { Exchange }
import ./core/jump { Jump, Target, must_wait }
import ./core/losses { Losses, lost_master_in }
import ./core/memory { Memory, Source, Spell }
import ./core/pairing { Pairing, Progress }
import ./core/plan as plans
import ./core/schedule { Schedule, Slot }
import ./core/servo { Measurement, Servo }
import ./core/units { Instant, fine, fraction_bits, max_time, one, round_to_tick }
import ./packet { Round }

pub type Time = packet.Time
pub type Ticks = packet.Ticks
pub type Span = units.Span
pub type ClockId = packet.ClockId
pub type Rank = packet.Rank
pub type Term = packet.Term
pub type Packet = packet.Packet
pub type Plan = plans.Plan
pub type Rate = plans.Rate
pub type RatePart = plans.RatePart
pub type BadPlan = plans.BadPlan
pub type FilterDelay = units.FilterDelay

// Parts per billion, up to the 500 ppm by which any two oscillators are taken to differ.
pub type Ppb = Int where 0 <= it <= 500_000

const billion = 1_000_000_000

// Times are in ticks, and the defaults suit a tick of a nanosecond.
pub data Settings {
  // How often a master sends a sync. It must be longer than a round trip.
  interval: Span = 125_000_000,

  // How long a master may go without an exchange before it counts as lost. Make it several
  // intervals, or one late poll or lost packet will be enough.
  timeout: Span = 1_000_000_000,

  // The most by which the timestamps on one packet's journey can be wrong, all together. Count half
  // a tick for a master that has taken over, since it rounds its time.
  stamp_error: Span = 16,

  // The most by which the drift from the master can change, over 32 exchanges and any holdover.
  wander: Ppb = 1_000,

  // A reading isn't called locked if its uncertainty is more than this.
  tolerance: Ticks = 100_000,

  // Whether this recorder may become the master.
  may_lead: Bool = true,
} where interval < timeout

pub type Status =
  | locked       // It follows a master that still answers, to within the tolerance.
  | settling     // It needs more exchanges, or its uncertainty is more than the tolerance.
  | holdover     // It has lost its master, and runs on its last estimate.
  | leading      // It's the master.
  | standing_in  // It's the master because it lost its own. It may just have been cut off.

pub data Reading {
  // When the sample was sensed.
  time: Time,

  // The time of `term`'s master was within this many ticks of `time`. So two readings of one moment
  // and the same term differ by at most the sum of their uncertainties. If there was another master
  // when the sample was sensed, that one's time was within it too.
  uncertainty: Ticks,

  // Is none if a recorder had stopped leading, and had yet to measure the clock that beat it, or if
  // the sample is older than it remembers. The uncertainty is then the greatest that there is.
  term: Term?,
  status: Status,

  // The last master that was lost. It's kept until that one is back, even once another has taken
  // over, so a host that seldom looks still finds out.
  lost_master: ClockId?,
}

pub type NoReading = not_set | counter_went_back | out_of_range

NoReading is Shown {
  fn text(self) -> Text {
    match self {
      :not_set => "the clock has yet to measure its master, or to be elected"
      :counter_went_back => "the counter is lower than at the last reading"
      :out_of_range => "the master's time is out of range"
    }
  }
}

// When to take one of a plan's samples. It's final, whatever the recorder learns before it fires.
pub data Trigger {
  number: Int,
  due: Time,
  counter: Time,

  // How many samples were missed since the plan's last trigger.
  missed: Int,

  // When the sample is sensed, the time of `term`'s master is within this many ticks of `due`.
  uncertainty: Ticks,

  // These mean what a reading's do, at the time of asking.
  term: Term?,
  status: Status,
  lost_master: ClockId?,
}

pub type NextTrigger =
  | trigger(Trigger)
  | wait      // It's more than an interval ahead, so ask again within one, or half at the start.
  | finished  // No sample is left.
  | not_set   // There's no time to go by yet.
  | no_plan

// How a plan has gone so far. Once it's finished, `given` and `missed` add up to its count.
pub data Tally {
  given: Int,
  missed: Int,

  // Is 0 if no trigger was given.
  worst_uncertainty: Ticks,

  // Is false once a trigger has had no term, or another than the first had.
  has_one_term: Bool,

  // The term that all its triggers had. Is none if there were none, or `has_one_term` is false.
  // Recorders only sampled together if theirs are the same.
  term: Term? = none,
}

// The control loop's view of the master, before it's smoothed into the clock.
pub data Estimate {
  offset: Int,      // How far the master's time is ahead of the counter.
  drift_ppb: Int,   // How much faster the master's time runs.
  round_trip: Int,  // The shortest recent one, without the holding times that switches reported.
}

pub type Recorder {
  settings: Settings,
  boot: u32,
  election: Election,
  delay: FilterDelay = 0,
  jump: Jump = Jump(),

  // For readings, which may be made late.
  clock: Clock = Clock(),
  memory: Memory = Memory(),

  // For triggers.
  schedule: Schedule? = none,

  // As a follower.
  pairing: Pairing,
  servo: Servo,
  losses: Losses = Losses(),

  // As a master.
  sequence: u64 = 0,
  next_sync: Int = 0,
  owes_follow_up: Bool = false,
}

// `boot` has to differ each time that the recorder starts, so that packets from its last run aren't
// taken for this one's. A saved count will do, or a random number.
pub fn Recorder.new(
  rank: Rank,
  boot: u32,
  now: Time,
  settings: Settings = Settings {},
) -> Recorder {
  claim never allocates

  wander = (settings.wander * one).ceil_div(billion)
  Recorder {
    settings,
    boot,
    election: Election(rank, settings.may_lead, settings.interval, settings.timeout, now),
    pairing: Pairing(rank.id, boot, settings.timeout),
    servo: Servo(settings.timeout, settings.stamp_error, wander),
  }
}

// Call this a few times in each interval. It returns a sync to send, if one is due.
pub fn Recorder.poll(edit self, now: Time) -> Packet? {
  claim never allocates

  @apply(:time_passed, now)
  if not @election.is_sending() or now < @next_sync { return none }

  // A late poll doesn't slow the schedule, and a stalled host doesn't send a burst to catch up.
  due = if @next_sync > now - @settings.interval { @next_sync } else { now }
  @next_sync = due + @settings.interval
  @sequence +%= 1
  @owes_follow_up = true
  is_deaf = @election.send()
  Packet {
    round: @own_round(),
    priority: @election.own.priority,
    quality: @election.own.quality,
    seniority: @election.seniority,
    is_deaf,
    message: :sync(0),
  }
}

// Takes a packet, with the counter's reading as it arrived, and returns any answer to send.
pub fn Recorder.receive(edit self, incoming: Packet, at: Time) -> Packet? {
  claim never allocates

  @apply(:time_passed, at)
  match incoming.message {
    :request(requester, correction) => {
      @election.notice()
      if not @election.is_sending() or incoming.round.term != @own_term() { return none }
      arrived = try @master_time(at)
      @election.answer(incoming.round.sequence)
      return Packet { ..incoming, message: :reply(requester, arrived, correction) }
    }
    :sync(_) | :follow_up(_) => {
      // Some networks hand a broadcast back to its sender.
      if incoming.round.term.master == @election.own.id { return none }
      @election.notice()

      // A late copy says nothing of its master now, which may have restarted since.
      if @pairing.is_new(incoming.round, at) {
        Packet { seniority, is_deaf, .. } = incoming
        @apply(:heard(Bid { rank: incoming.master_rank(), seniority, is_deaf }), at)
      }

      term = incoming.round.term
      if @follows(term) and @servo.latest?.term != term { @jump.note_new_term() }
    }
    :reply(_, _, _) => {}
  }

  if not @follows(incoming.round.term) { return none }
  @act_on(@pairing.receive(incoming, at), incoming.round.term, at)
}

// Call this for each packet that was sent, with the counter's reading as it left. It returns any
// packet that has to be sent after that one.
pub fn Recorder.sent(edit self, outgoing: Packet, at: Time) -> Packet? {
  claim never allocates

  if outgoing.message is :sync(_) {
    if not @owes_follow_up or not @election.is_sending() or outgoing.round != @own_round() {
      return none
    }

    @owes_follow_up = false
    return Packet { ..outgoing, message: :follow_up(try @master_time(at)) }
  }

  if not @follows(outgoing.round.term) { return none }
  @act_on(@pairing.sent(outgoing, at), outgoing.round.term, at)
}

// Says how long before a sample is taken it's sensed. It's 0 at every start. It applies to the
// readings and triggers that are given from now on, so first read any samples that came through the
// old filter.
pub fn Recorder.set_delay(edit self, delay: FilterDelay) {
  claim never allocates

  @delay = delay
}

// Takes the counter's reading as a sample was taken, and returns the master's time as it was
// sensed. The readings have to be in order, but may lag behind those given to the other methods,
// and each goes by the master that the recorder had then. One that's less than the delay is
// `:out_of_range`.
pub fn Recorder.read(edit self, counter: Time) -> Reading fails NoReading {
  claim never allocates
  claim if succeeds {
    @last_time() == i128(result.time)
  } else {
    @last_time() == (old self).last_time()
  }

  claim if succeeds and (old self).last_time() is some(before) { result.time >= before }
  claim if fails :not_set { (old self).last_time() is none }
  claim if counter < @delay { fails :not_set or fails :out_of_range }
  claim if succeeds and result.status is :locked { result.uncertainty <= @settings.tolerance }

  // A clock starts on its own counter only as the master.
  claim if succeeds and (old self).last_time() is none and @servo.line is none {
    @election.role is :leader
  }

  // The uncertainty reaches both bounds on the time of the master that the sample was taken under.
  claim if succeeds
      and @spell_at(counter).source is :master(latest, _)
      and result.uncertainty < max_time {
    (result.time - result.uncertainty) * one <= latest.bounds.earliest(counter - @delay)
      and latest.bounds.latest(counter - @delay) <= (result.time + result.uncertainty) * one
  }

  if @clock.last is none {
    if not @can_start_readings() { fail :not_set }
    @jump.aim_readings(@memory.last_change())
  }

  line = @spell_at(max(counter, @jump.landed_at)).line
  time = @clock.read(line, counter, @delay) catch refusal {
    match refusal {
      :counter_went_back => fail :counter_went_back
      :out_of_range => fail :out_of_range
    }
  }

  @jump.note_reading()
  @reading_of(@spell_at(counter), time, counter - @delay, counter)
}

// Lets the next reading and the next trigger jump straight to the master's time, forward or
// backward. Call it between recordings, if a new master's time is too far off to catch up with at
// 500 ppm. As at the start, both are `:not_set` until that time has been measured. So they wait for
// any new or restarted master that the recorder has begun to follow.
pub fn Recorder.allow_jump(edit self) {
  @jump.allow()

  // The readings' clock and the triggers' both start afresh, as soon as the jump needn't wait.
  @clock = Clock()
  if edit @schedule is some(schedule) { schedule.allow_jump() }
}

// Replaces any plan that the recorder has, unless this one is refused.
pub fn Recorder.set_plan(edit self, plan: Plan) fails BadPlan {
  claim never allocates
  claim succeeds == plans.is_sound(plan)
  claim if fails { self == old self }
  claim @is_same_but_for_plan(old self)

  @schedule = Schedule(plan)
  @jump.note_new_plan()
}

pub fn Recorder.cancel_plan(edit self) {
  claim @is_same_but_for_plan(old self)

  @schedule = none
}

// Takes the counter's present reading, and returns the plan's next trigger. Call it until it
// returns something else, and again within an interval. Until the first trigger, ask twice an
// interval, since a plan's start can be missed if the estimate moves during a wait.
pub fn Recorder.next_trigger(edit self, now: Time) -> NextTrigger {
  claim never allocates
  claim @is_same_but_for_plan(old self)
  claim if result is :trigger(trigger) and trigger.status is :locked {
    trigger.uncertainty <= @settings.tolerance
  }

  before = @schedule else return :no_plan
  if before.is_finished() { return :finished }
  if before.mark is none and not @can_start_triggers(now) { return :not_set }

  line = @line()
  edit schedule = @schedule else never
  next = schedule.advance(line, now, @settings.interval, @delay)
  is_waiting = next is none and not schedule.is_finished()
  @jump.note_asking(is_waiting)
  slot = next else return if is_waiting { :wait } else { :finished }
  Slot { number, due, counter, missed, .. } = slot
  Reading { uncertainty, term, status, lost_master, .. } =
    @reading_of(@spell(), due, slot.sensed(), now)
  (@schedule else never).record(uncertainty, term)
  :trigger(Trigger { number, due, counter, missed, uncertainty, term, status, lost_master })
}

// Returns none if there's no plan.
pub fn Recorder.tally(self) -> Tally? {
  claim never allocates

  schedule = try @schedule
  Tally {
    given: schedule.given,
    missed: schedule.next - schedule.given,
    worst_uncertainty: schedule.worst_uncertainty,
    has_one_term: schedule.given == 0 or schedule.only_term is not none,
    term: schedule.only_term,
  }
}

// The clock that this recorder follows, or its own if it knows of none that's better.
pub fn Recorder.elected(self) -> ClockId? { @election.favorite()?.rank.id }

// Returns none until a master has been measured, and while this recorder leads.
pub fn Recorder.estimate(self, counter: Time) -> Estimate? {
  claim never allocates

  if not @servo.is_settled() { return none }
  line = try @servo.line
  Estimate {
    offset: try Int.of(round_to_tick(line.time_at(counter) - fine(counter))),
    drift_ppb: (line.drift * billion + one / 2) >> fraction_bits,
    round_trip: @servo.round_trip,
  }
}

// Everything that can change which master a recorder goes by, or whom it names as lost.
type Event = time_passed | heard(Bid) | exchanged(Term, Exchange)

// Any event may end a spell, so they all go through here to be remembered.
fn Recorder.apply(edit self, event: Event, now: Time) {
  proved require if event is :heard(bid) { bid.rank.id != @election.own.id }
  proved require if event is :exchanged(term, _) { @follows(term) }

  before = @spell()
  match event {
    :time_passed => {
      @losses.advance(@servo.latest, now, @settings.timeout)
      @election.advance(now)
      if @election.role is :leader {
        // This has to come first, since the servo is about to forget the last exchange.
        @losses.lead(@servo.latest)
        @servo.take_over()
      }
    }
    :heard(bid) => {
      followed = @election.master()
      @election.hear(bid, now)
      @losses.follow(followed, @election.master())
    }
    :exchanged(term, exchange) => {
      previous = @servo.latest  // The servo is about to replace it.
      if not @servo.add(term, exchange) { return }
      if @servo.is_settled() { @jump.note_settled() }

      // This needs the master's bid as it was heard, which `measure` may change or drop.
      @losses.reach(@election.master() else never, previous)
      if @election.measure(@servo.is_settled(), @servo.can_take_up(@settings.tolerance)) {
        @servo.take_up(exchange.request_left)
        @losses.take_up()
      }
    }
  }

  @memory.note(before, @spell(), now, @settings.timeout, @has_time())
}

fn Recorder.act_on(edit self, progress: Progress, term: Term, now: Time) -> Packet? {
  proved require @follows(term)

  match progress {
    :waiting => none
    :send_request(request) => request
    :finished(exchange) => {
      @apply(:exchanged(term, exchange), now)
      none
    }
  }
}

// What it's going by now.
fn Recorder.spell(self) -> Spell {
  source: Source = if @servo.latest is some(latest) {
    :master(latest, @servo.is_settled())
  } else if @election.role is :leader {
    :own(@own_term())
  } else {
    :unknown
  }

  Spell { source, line: @line(), lost: @losses.last }
}

// A counter from before it first had a time goes by the present spell.
internal fn Recorder.spell_at(self, counter: Instant) -> Spell {
  @memory.recall(counter) else @spell()
}

fn Recorder.can_start_readings(self) -> Bool {
  @has_time() and not must_wait(@jump.readings, @jump_target())
}

fn Recorder.can_start_triggers(self, now: Time) -> Bool {
  @has_time_for_plan(now) and not must_wait(@jump.triggers, @jump_target())
}

fn Recorder.jump_target(self) -> Target {
  @jump.target(@election.role is :leader, @servo.is_settled())
}

// A recorder that's taking up a time has none until it has done so, or a bad exchange would leave
// it to catch up with itself.
fn Recorder.has_time(self) -> Bool {
  @election.role is :leader or (@election.seniority is :established and @servo.line is not none)
}

// A plan keeps to the time that it starts on, so that mustn't be one which is about to be given up.
// But a handover keeps the time and shouldn't cost a plan its first samples, so a time that has
// been shared will do until an exchange shows it to be wrong.
fn Recorder.has_time_for_plan(self, now: Time) -> Bool {
  @election.role is :leader or (@election.seniority is :established and not @is_line_refuted(now))
}

// Whether exchanges that have yet to settle show the old line to be out by more than the tolerance.
fn Recorder.is_line_refuted(self, now: Time) -> Bool {
  if @servo.is_settled() { return false }
  Measurement { bounds, .. } = @servo.latest else return false
  (time, margin) = (@line().time_at(now), fine(@settings.tolerance))
  time < bounds.earliest(now) - margin or time > bounds.latest(now) + margin
}

// The best estimate of the master's time. Until one has been measured, it's the counter.
fn Recorder.line(self) -> Line { @servo.line else Line {} }

// Says how good `time` is for a sample that's sensed at `sensed`. That may be ahead of `now` or
// behind it, and it's `now` that decides whether the master of its spell is lost. It's inline
// because a call would make each reading about a fifth slower.
inline fn Recorder.reading_of(
  self,
  spell: Spell,
  time: Time,
  sensed: Instant,
  now: Time,
) -> Reading {
  lost_master = lost_master_in(spell, now, @settings.timeout)
  var term = spell.term(), uncertainty = spell.uncertainty(time, sensed)

  // The master may have changed while the sample was in the filter.
  if @memory.recall(sensed) is some(earlier) and earlier.term() != term {
    uncertainty = max(uncertainty, earlier.uncertainty(time, sensed))
    if earlier.term() is none { term = none }
  }

  is_close = uncertainty <= @settings.tolerance
  status: Status = match spell.source {
    _ if term is none => :settling
    :own(_) if is_close => if lost_master is none { :leading } else { :standing_in }
    :master(_, _) if spell.is_overdue(now, @settings.timeout) => :holdover
    :master(_, is_settled) if is_settled and is_close => :locked
    else => :settling
  }

  Reading { time, uncertainty, term, status, lost_master }
}

fn Recorder.follows(self, term: Term) -> Bool {
  @election.role is :follower(master, _) and master.rank.id == term.master
}

fn Recorder.own_term(self) -> Term {
  Term { master: @election.own.id, boot: @boot, number: @election.terms }
}

fn Recorder.own_round(self) -> Round { Round { term: @own_term(), sequence: @sequence } }

// A master that used to follow another carries on that one's time, so that its own followers see
// no jump. Otherwise its time is its counter. Nobody may lock to that while it's still starting,
// since it may yet hear of a time to take up.
fn Recorder.master_time(self, counter: Time) -> Time? {
  if @election.seniority is :starting { return none }
  Time.of(round_to_tick(@servo.own_line.time_at(counter)))
}

// The claims in this file use these two. Those that only the laws use are in laws/views.stet.

// The time of the last reading, unless a jump has been allowed since.
internal spec fn Recorder.last_time(self) -> i128? {
  if @clock.last is some(mark) { mark.tick() } else { none }
}

internal spec fn Recorder.is_same_but_for_plan(self, other: Recorder) -> Bool {
  self == Recorder { ..other, schedule: @schedule, jump: @jump }
    and @jump.is_same_but_for_triggers(other.jump)
}
