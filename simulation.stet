// A simulated network: recorders on a tree of busy switches, each with its own imperfect
// oscillator. The recorders are the real ones, and their packets travel as encoded frames. A seed
// gives the same run every time.

pub module

import random
import ./clocksync {
  ClockId, Estimate, FilterDelay, NextTrigger, Packet, Plan, Rank, Reading, Recorder, Settings,
  Tally, Ticks, Time, Trigger,
}
import ./packet { Frame }

const billion = 1_000_000_000

// In parts per billion. Any two of these are within the 500 ppm that a recorder allows for.
pub type Drift = Int where -249_000 <= it <= 249_000

// A port that was busy all of the time would have a queue without end.
pub type Load = Int where 0 <= it <= 99

// Half of a Time's range, so that a counter which starts here has room to run for as long again.
pub type Epoch = Int where 0 <= it <= (1 << 61) - (1 << 51)

pub type Percent = Int where 0 <= it <= 100
pub type Delay = Int where 0 <= it <= 1 << 40

// Times are in ticks, and the defaults are for gigabit Ethernet and a tick of a nanosecond.
pub data Switch {
  // Whether it adds its holding time to a packet's correction.
  corrects: Bool = true,

  // The percentage of the time that each port is busy with other traffic.
  load: Load = 0,

  // How long it holds a packet that meets no queue.
  latency: Delay = 1_000,

  // How long the largest frame of other traffic takes to send.
  longest_frame: Delay = 12_000,
  drift_ppb: Drift = 0,

  // How often a port drops a packet.
  loss: Percent = 0,

  // How often a port sends an extra copy, up to `longest_straggle` later and so out of order.
  repeats: Percent = 0,
  longest_straggle: Delay = 500_000_000,
}

// Up is toward the root switch.
pub data Cable { up: Delay = 100, down: Delay = 100 }

pub data Instrument {
  rank: Rank,
  settings: Settings = Settings {},

  // What its counter reads when it's switched on.
  counter: Epoch = 0,
  drift_ppb: Drift = 0,

  // The longest that its host takes to send a packet.
  reaction: Delay = 50_000,
}

// A trigger, and the true time at which its recorder's counter got there.
pub data Firing { trigger: Trigger, at: Ticks }

// Is only for use with the network that it came from.
pub type SwitchId { index: Size }

pub type Mistake = id_in_use(ClockId) | no_such_recorder(ClockId)

Mistake is Shown {
  fn text(self) -> Text {
    match self {
      :id_in_use(id) => "there's already a recorder {id}"
      :no_such_recorder(id) => "there's no recorder {id}"
    }
  }
}

// Its reading at the true time `since`, in billionths of a tick.
type Oscillator { since: Ticks, reading: i128, drift_ppb: Drift }

fn Oscillator.new(now: Ticks, counter: Epoch, drift_ppb: Drift) -> Oscillator {
  Oscillator { since: now, reading: i128(counter) * billion, drift_ppb }
}

fn Oscillator.exact(self, now: Ticks) -> i128 {
  @reading + i128(now - @since) * (billion + @drift_ppb)
}

fn Oscillator.counter(self, now: Ticks) -> Time { Time(@exact(now) / billion) }

// The true time at which the counter reaches a reading, if it keeps this pace.
fn Oscillator.time_of(self, counter: Time) -> Ticks {
  Ticks(@since + (i128(counter) * billion - @reading - 1) / (billion + @drift_ppb) + 1)
}

type Device = switch(Size) | host(Size)

// One direction of a cable. Packets leave in order, and the last one is due to at `free_at`.
type Port { to: Device, delay: Delay, backlog: Delay = 0, free_at: Ticks = 0 }

// The first port of each switch but the root leads up. `routes` has the port for each recorder
// that's below it.
type SwitchState {
  setup: Switch,
  parent: Size?,
  ports: List<Port>,
  routes: Map<ClockId, Size> = Map(),
}

// The recorder has to exist, so if it isn't below this switch, it's above it.
fn SwitchState.port_toward(self, id: ClockId) -> Size { @routes.get(id) else 0 }

type Host {
  setup: Instrument,
  recorder: Recorder,
  oscillator: Oscillator,
  port: Port,
  boot: u32 = 0,
  is_plugged_in: Bool = true,
  is_deaf: Bool = false,
  is_mute: Bool = false,
  armed: Heap<Trigger> = Heap(),
  fired: List<Firing> = [],
}

// Fires the triggers that the counter has reached. This has to come before any change to the
// oscillator.
fn Host.fire(edit self, now: Ticks) {
  counter = @oscillator.counter(now)
  while @armed.peek() is some(next) and next.counter <= counter {
    trigger = @armed.pop(fires_sooner) else never
    @fired.push(Firing { trigger, at: @oscillator.time_of(trigger.counter) })
  }
}

fn fires_sooner(a: Trigger, b: Trigger) -> Bool { a.counter < b.counter }

type Action = poll(Size) | send(Size, Packet) | arrive(to: Device, from: Device, Frame)

// `order` settles ties, so that events at the same tick happen in the order they were planned.
type Event { at: Ticks, order: Int, action: Action }

type Agenda { events: Heap<Event> = Heap(), planned: Int = 0 }

fn Agenda.plan(edit self, at: Ticks, take action: Action) {
  @planned += 1
  @events.push(Event { at, order: @planned, action }, is_sooner)
}

fn Agenda.next_until(edit self, end: Ticks) -> Event? {
  if (try @events.peek()).at > end { none } else { @events.pop(is_sooner) }
}

fn is_sooner(a: Event, b: Event) -> Bool { (a.at, a.order) < (b.at, b.order) }

pub type Network {
  // The true time, which no recorder can see.
  pub readonly now: Ticks = 0,
  rng: random.Rng,
  switches: List<SwitchState>,
  hosts: List<Host> = [],
  host_indexes: Map<ClockId, Size> = Map(),
  agenda: Agenda = Agenda {},
}

pub fn Network.new(root: Switch, seed: Int = 0) -> Network {
  Network {
    rng: random.new(seed),
    switches: [SwitchState { setup: root, parent: none, ports: [] }],
  }
}

pub fn Network.root(self) -> SwitchId { SwitchId { index: 0 } }

pub fn Network.add_switch(
  edit self,
  parent: SwitchId,
  setup: Switch,
  cable: Cable = Cable {},
) -> SwitchId {
  index = @switches.size
  @switches[parent.index].ports.push(Port { to: :switch(index), delay: cable.down })
  up = Port { to: :switch(parent.index), delay: cable.up }
  @switches.push(SwitchState { setup, parent: parent.index, ports: [up] })
  SwitchId { index }
}

// Plugs a recorder in, and switches it on.
pub fn Network.add_recorder(edit self, switch: SwitchId, setup: Instrument, cable: Cable = Cable {})
    fails Mistake {
  id = setup.rank.id
  if @host_indexes.has(id) { fail :id_in_use(id) }
  index = @hosts.size
  @switches[switch.index].ports.push(Port { to: :host(index), delay: cable.down })
  @add_routes(id, :host(index), switch.index)
  @host_indexes[id] = index
  @hosts.push(Host {
    setup,
    recorder: Recorder(setup.rank, 0, setup.counter, setup.settings),
    oscillator: Oscillator(@now, setup.counter, setup.drift_ppb),
    port: Port { to: :switch(switch.index), delay: cable.up },
  })

  @agenda.plan(@now + @rng.below(setup.settings.interval), :poll(index))
}

// Lets this much true time pass.
pub fn Network.run(edit self, ticks: Ticks) {
  require @now + ticks <= 1 << 61

  end = @now + ticks
  while @agenda.next_until(end) is some(event) {
    @now = event.at
    match event.action {
      :poll(index) => @poll(index)
      :send(index, outgoing) => @send(index, outgoing)
      :arrive(:host(index), _, frame) => @deliver(index, frame)
      :arrive(:switch(index), from, frame) => @forward(index, from, frame)
    }
  }

  @now = end
}

// The time that a recorder would give a sample that it took now.
pub fn Network.read(edit self, id: ClockId) -> Reading fails Mistake | clocksync.NoReading {
  edit host = @hosts[@index_of(id)]
  host.recorder.read(host.oscillator.counter(@now))
}

// These two let a test keep samples in a buffer, and read them later.
internal fn Network.counter(self, id: ClockId) -> Time fails Mistake {
  @hosts[@index_of(id)].oscillator.counter(@now)
}

internal fn Network.read_sample(edit self, id: ClockId, counter: Time) -> Reading
    fails Mistake | clocksync.NoReading {
  @hosts[@index_of(id)].recorder.read(counter)
}

pub fn Network.estimate(self, id: ClockId) -> Estimate? fails Mistake {
  host = @hosts[@index_of(id)]
  host.recorder.estimate(host.oscillator.counter(@now))
}

pub fn Network.elected(self, id: ClockId) -> ClockId? fails Mistake {
  @hosts[@index_of(id)].recorder.elected()
}

pub fn Network.allow_jump(edit self, id: ClockId) fails Mistake {
  @hosts[@index_of(id)].recorder.allow_jump()
}

// Tells a recorder its filter's delay. A firing is still when a sample is taken, and not sensed.
pub fn Network.set_delay(edit self, id: ClockId, delay: FilterDelay) fails Mistake {
  @hosts[@index_of(id)].recorder.set_delay(delay)
}

pub fn Network.set_plan(edit self, id: ClockId, plan: Plan) fails Mistake | clocksync.BadPlan {
  @hosts[@index_of(id)].recorder.set_plan(plan)
}

pub fn Network.cancel_plan(edit self, id: ClockId) fails Mistake {
  @hosts[@index_of(id)].recorder.cancel_plan()
}

// Asks a recorder for its next trigger, now. Any that it gives fires as the network runs.
pub fn Network.next_trigger(edit self, id: ClockId) -> NextTrigger fails Mistake {
  edit host = @hosts[@index_of(id)]
  answer = host.recorder.next_trigger(host.oscillator.counter(@now))
  if answer is :trigger(trigger) { host.armed.push(trigger, fires_sooner) }
  answer
}

// Returns a recorder's triggers that have fired since this was last called, in that order. They're
// kept until then, so call it now and then in a long run.
pub fn Network.take_firings(edit self, id: ClockId) -> List<Firing> fails Mistake {
  edit host = @hosts[@index_of(id)]
  host.fire(@now)
  replace(edit host.fired, [])
}

pub fn Network.tally(self, id: ClockId) -> Tally? fails Mistake {
  @hosts[@index_of(id)].recorder.tally()
}

// A recorder that's unplugged keeps running, and can still be read.
pub fn Network.set_plugged_in(edit self, id: ClockId, is_plugged_in: Bool) fails Mistake {
  @hosts[@index_of(id)].is_plugged_in = is_plugged_in
}

// A recorder that's deaf receives nothing, but can still send.
pub fn Network.set_deaf(edit self, id: ClockId, is_deaf: Bool) fails Mistake {
  @hosts[@index_of(id)].is_deaf = is_deaf
}

// The packets of a recorder that's mute reach nobody, but it can still receive.
pub fn Network.set_mute(edit self, id: ClockId, is_mute: Bool) fails Mistake {
  @hosts[@index_of(id)].is_mute = is_mute
}

// Changes the pace of a recorder's oscillator, as a change in temperature would.
pub fn Network.set_drift(edit self, id: ClockId, drift_ppb: Drift) fails Mistake {
  edit host = @hosts[@index_of(id)]
  host.fire(@now)
  host.oscillator = Oscillator { since: @now, reading: host.oscillator.exact(@now), drift_ppb }
}

// Makes a queue stand at the switch's port that leads toward a recorder, as an upload would. Each
// packet waits this long there, on top of the switch's load, until it's set again.
pub fn Network.set_backlog(edit self, switch: SwitchId, toward: ClockId, backlog: Delay)
    fails Mistake {
  _ = @index_of(toward)
  edit state = @switches[switch.index]
  state.ports[state.port_toward(toward)].backlog = backlog
}

// Cycles a recorder's power, so that its counter starts again. Packets on their way still arrive,
// but its plan and its delay are forgotten, and so are its triggers that have yet to fire.
pub fn Network.restart(edit self, id: ClockId) fails Mistake {
  edit host = @hosts[@index_of(id)]
  host.fire(@now)
  host.armed = Heap()
  host.boot +%= 1
  host.oscillator = Oscillator(@now, host.setup.counter, host.oscillator.drift_ppb)
  host.recorder = Recorder(host.setup.rank, host.boot, host.setup.counter, host.setup.settings)
}

fn Network.index_of(self, id: ClockId) -> Size fails Mistake {
  @host_indexes.get(id) else fail :no_such_recorder(id)
}

fn Network.add_routes(edit self, id: ClockId, host: Device, switch: Size) {
  var below = host, next: Size? = switch
  while next is some(index) {
    edit state = @switches[index]
    port = state.ports.find_where(port => port.to == below) else panic("no cable to a child")
    state.routes[id] = port
    (below, next) = (:switch(index), state.parent)
  }
}

fn Network.poll(edit self, index: Size) {
  edit host = @hosts[index]
  @agenda.plan(@now + host.setup.settings.interval.ceil_div(4), :poll(index))
  @send_soon(index, host.recorder.poll(host.oscillator.counter(@now)))
}

fn Network.deliver(edit self, index: Size, frame: Frame) {
  edit host = @hosts[index]
  if not host.is_plugged_in or host.is_deaf { return }
  @send_soon(index, host.recorder.receive(parse(frame), host.oscillator.counter(@now)))
}

fn Network.send_soon(edit self, index: Size, answer: Packet?) {
  outgoing = answer else return
  @agenda.plan(@now + @rng.below(@hosts[index].setup.reaction + 1), :send(index, outgoing))
}

fn Network.send(edit self, index: Size, outgoing: Packet) {
  edit host = @hosts[index]
  if host.is_plugged_in and not host.is_mute {
    frame = packet.encode(outgoing)
    @agenda.plan(@now + host.port.delay, :arrive(host.port.to, :host(index), frame))
  }

  @send_soon(index, host.recorder.sent(outgoing, host.oscillator.counter(@now)))
}

fn Network.forward(edit self, index: Size, from: Device, frame: Frame) {
  if parse(frame).destination() is some(id) {
    @enqueue(index, @switches[index].port_toward(id), frame)
    return
  }

  for port in 0..@switches[index].ports.size {
    if @switches[index].ports[port].to != from { @enqueue(index, port, frame) }
  }
}

fn Network.enqueue(edit self, index: Size, port_index: Size, frame: Frame) {
  setup = @switches[index].setup
  if @rng.below(100) < setup.loss { return }

  // As in a queue with random arrivals, the number of frames ahead is geometric.
  edit port = @switches[index].ports[port_index]
  var leaves = @now + setup.latency + port.backlog
  while @rng.below(100) < setup.load { leaves += @rng.below(setup.longest_frame + 1) }
  leaves = max(leaves, port.free_at)
  port.free_at = leaves

  @transmit(index, port_index, frame, leaves)
  if @rng.below(100) < setup.repeats {
    @transmit(index, port_index, frame, leaves + @rng.below(setup.longest_straggle + 1))
  }
}

fn Network.transmit(edit self, index: Size, port_index: Size, take frame: Frame, leaves: Ticks) {
  setup = @switches[index].setup
  if setup.corrects {
    oscillator = Oscillator(0, 0, setup.drift_ppb)
    held = oscillator.counter(leaves) - oscillator.counter(@now)
    packet.add_holding_time(edit frame, held) catch e { panic("a switch refused a frame: {e}") }
  }

  port = @switches[index].ports[port_index]
  @agenda.plan(leaves + port.delay, :arrive(port.to, :switch(index), frame))
}

// The simulated cables never damage a frame.
fn parse(frame: Frame) -> Packet {
  packet.decode(frame) catch e { panic("a bad frame: {e}") }
}
