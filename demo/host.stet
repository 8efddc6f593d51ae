// The loop that a real recorder's host runs. Implement Hardware for your own.

import clocksync { Packet, Reading, Recorder, Time }
import clocksync/packet { Frame }

pub port Hardware {
  counter() -> Time

  // Returns a frame that's waiting, and the counter's reading as it arrived.
  receive() -> (Frame, Time)?

  // Sends to one recorder or to all, and returns the counter's reading as the frame left.
  send(frame: Frame, to: clocksync.ClockId?) -> Time
}

// Call this often. It returns the time to give a sample that's taken now.
pub fn step(edit recorder: Recorder) -> Reading {
  while Hardware.receive() is some((frame, arrived)) {
    incoming = packet.decode(frame) catch _ { continue }
    transmit(edit recorder, recorder.receive(incoming, arrived))
  }

  transmit(edit recorder, recorder.poll(Hardware.counter()))
  recorder.read(Hardware.counter())
}

fn transmit(edit recorder: Recorder, first: Packet?) {
  var next = first
  while next is some(outgoing) {
    left = Hardware.send(packet.encode(outgoing), outgoing.destination())
    next = recorder.sent(outgoing, left)
  }
}
