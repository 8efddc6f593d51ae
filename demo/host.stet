// The loop that a real recorder's host runs. Implement Hardware for your own.

import clocksync { Packet, Reading, Recorder, Time, Trigger }
import clocksync/packet { Frame }

pub port Hardware {
  counter() -> Time

  // Returns a frame that's waiting, and the counter's reading as it arrived.
  receive() -> (Frame, Time)?

  // Sends to one recorder or to all, and returns the counter's reading as the frame left.
  send(frame: Frame, to: clocksync.ClockId?) -> Time

  // The sampler has a queue of triggers, and takes each sample when the counter gets there.
  has_room() -> Bool
  arm(trigger: Trigger)
}

// Call this often. It takes the samples of any plan that was given to `recorder.set_plan`, and
// returns the time to give a sample that's taken now.
pub fn step(edit recorder: Recorder) -> Reading {
  while Hardware.receive() is some((frame, arrived)) {
    incoming = packet.decode(frame) catch _ { continue }
    transmit(edit recorder, recorder.receive(incoming, arrived))
  }

  transmit(edit recorder, recorder.poll(Hardware.counter()))
  fill_queue(edit recorder)
  recorder.read(Hardware.counter())
}

// A trigger is only given once, so there has to be room for it before asking. A host that's late
// may get one that's just a tick ahead, so add the time that `arm` takes to the counter, if it
// matters.
fn fill_queue(edit recorder: Recorder) {
  while Hardware.has_room() and recorder.next_trigger(Hardware.counter()) is :trigger(trigger) {
    Hardware.arm(trigger)
  }
}

fn transmit(edit recorder: Recorder, first: Packet?) {
  var next = first
  while next is some(outgoing) {
    left = Hardware.send(packet.encode(outgoing), outgoing.destination())
    next = recorder.sent(outgoing, left)
  }
}
