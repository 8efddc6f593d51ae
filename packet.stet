// The protocol's packets, their form on the wire, and the one thing that a switch does to them.
//
// An exchange takes four packets. A packet can't hold the time at which it really left, so that
// comes after it:
//
//   master                  recorder
//     t1  ---- sync ---->     t2      Switches add their holding time to its correction.
//         -- follow_up ->             It holds t1.
//     t4  <-- request ---     t3      Switches add their holding time to its correction.
//         ---- reply --->             It holds t4, and the request's correction.
//
// Every packet is a frame of 64 bytes, with its numbers in big-endian order:
//
//    0  header           4  master's boot     24  sequence       48  requester's id
//    1  kind (0 to 3)    8  master's id       32  correction     56  requester's boot
//    2  priority        16  term's number     40  time           60  requester's attempt
//    3  quality
//
// The header's low four bits are the version (2), the next is set if the master is deaf, and the
// rest are its seniority (0 to 2).
//
// A field that a kind of packet doesn't use is written as zeros, and ignored. There's no checksum
// or signature, so carry the frames on a link that you trust, and that drops damaged ones.

pub module

must not panic

import ./core/units

pub type Time = units.Time
pub type Ticks = units.Ticks

pub const frame_size = 64

const version: u8 = 2
const correction_at = 32

pub type Frame = [u8; frame_size]

// Names a recorder. No two on a network may have the same one.
pub type ClockId = u64

// What a clock stands on in an election. Lower is better, and the fields count in this order.
// The priority is the operator's preference, and the quality grades the oscillator.
pub data Rank { priority: u8 = 128, quality: u8 = 128, id: ClockId }

// How much depends on a clock's time. In an election, this counts for more than the rank.
pub type Seniority =
  | starting     // It has no time to give yet.
  | alone        // It has led, but nobody has locked to it.
  | established  // It has had a master or a follower.

// One clock's unbroken time in office as master. Times can only be compared within a term, since a
// master that has restarted, or has followed another, may come back with a different time.
pub data Term { master: ClockId, boot: u32, number: u64 }

// Names a sync, and all that follows from it.
pub data Round { term: Term, sequence: u64 }

// Names a request, so that a reply to another recorder, to this one before it restarted, or to its
// earlier try at the same round can't be taken for the reply to this one.
pub data Requester { id: ClockId, boot: u32, attempt: u32 }

pub type Message =
  | sync(correction: Ticks)
  | follow_up(sync_left: Time)
  | request(requester: Requester, correction: Ticks)
  | reply(requester: Requester, request_arrived: Time, correction: Ticks)

// All but the message is about the master, so a sync is also its bid in the election.
pub data Packet {
  round: Round,
  priority: u8,
  quality: u8,
  seniority: Seniority = :established,
  is_deaf: Bool = false,  // It has heard nobody for a while, so it may be unable to answer.
  message: Message,
}

pub type BadFrame = wrong_size(Size) | unknown_version(u8) | unknown_kind(u8) | out_of_range

BadFrame is Shown {
  fn text(self) -> Text {
    match self {
      :wrong_size(size) => "the frame has {size} bytes, and not {frame_size}"
      :unknown_version(number) => "the frame has the unknown version {number}"
      :unknown_kind(number) => "the frame has the unknown kind {number}"
      :out_of_range => "the frame's header, time or correction is out of range"
    }
  }
}

pub fn Packet.master_rank(self) -> Rank {
  Rank { priority: @priority, quality: @quality, id: @round.term.master }
}

// Returns the recorder that the packet is for, or none if it's for all of them.
pub fn Packet.destination(self) -> ClockId? {
  match @message {
    :sync(_) | :follow_up(_) => none
    :request(_, _) => @round.term.master
    :reply(requester, _, _) => requester.id
  }
}

pub fn encode(packet: Packet) -> Frame {
  claim never allocates
  claim decode(result) == packet

  var frame = [u8(0); frame_size]
  frame[0] = version + (if packet.is_deaf { 16 } else { 0 }) + 32 * u8(Int(packet.seniority))
  frame[2] = packet.priority
  frame[3] = packet.quality
  frame.store_be32(4, packet.round.term.boot)
  frame.store_be64(8, packet.round.term.master)
  frame.store_be64(16, packet.round.term.number)
  frame.store_be64(24, packet.round.sequence)
  match packet.message {
    :sync(correction) => frame.store_be64(correction_at, u64(correction))
    :follow_up(time) => {
      frame[1] = 1
      frame.store_be64(40, u64(time))
    }
    :request(requester, correction) => {
      frame[1] = 2
      frame.store_be64(correction_at, u64(correction))
      store_requester(edit frame, requester)
    }
    :reply(requester, time, correction) => {
      frame[1] = 3
      frame.store_be64(correction_at, u64(correction))
      frame.store_be64(40, u64(time))
      store_requester(edit frame, requester)
    }
  }

  frame
}

pub fn decode(frame: [u8]) -> Packet fails BadFrame {
  claim never allocates

  check_header(frame)
  message: Message = match frame[1] {
    0 => :sync(load_ticks(frame, correction_at))
    1 => :follow_up(load_ticks(frame, 40))
    2 => :request(load_requester(frame), load_ticks(frame, correction_at))
    else => :reply(load_requester(frame), load_ticks(frame, 40), load_ticks(frame, correction_at))
  }

  seniority = Seniority.all.get(frame[0] / 32) else fail :out_of_range
  is_deaf = frame[0] % 32 >= 16
  term = Term { master: frame.load_be64(8), boot: frame.load_be32(4), number: frame.load_be64(16) }
  round = Round { term, sequence: frame.load_be64(24) }
  Packet { round, priority: frame[2], quality: frame[3], seniority, is_deaf, message }
}

// A correcting switch calls this as a frame leaves, with the time since it arrived. It changes only
// a sync or a request, since nothing depends on how long the others take. If it fails, the frame
// is as it was.
pub fn add_holding_time(edit frame: [u8], held: Ticks) fails BadFrame {
  claim never allocates
  claim if fails { frame == old frame }
  claim if decode(old frame) returns before {
    if succeeds {
      decode(frame) returns after and was_held(before, after, held)
    } else {
      (before.message is :sync(correction) and correction + held > units.max_time)
        or (before.message is :request(_, carried) and carried + held > units.max_time)
    }
  }

  check_header(frame)
  if frame[1] is 0 | 2 {
    total = Ticks.of(load_ticks(frame, correction_at) + held) else fail :out_of_range
    frame.store_be64(correction_at, u64(total))
  }
}

spec fn was_held(before: Packet, after: Packet, held: Int) -> Bool {
  after.round == before.round
    and after.master_rank() == before.master_rank()
    and after.seniority == before.seniority
    and after.is_deaf == before.is_deaf
    and match before.message {
      :sync(correction) => after.message is :sync(total) and total == correction + held
      :request(requester, correction) =>
        after.message is :request(same, total) and same == requester and total == correction + held
      :follow_up(_) | :reply(_, _, _) => after.message == before.message
    }
}

fn check_header(frame: [u8]) fails BadFrame {
  claim if succeeds { frame.size == frame_size }

  if frame.size != frame_size { fail :wrong_size(frame.size) }
  if frame[0] % 16 != version { fail :unknown_version(frame[0] % 16) }
  if frame[1] > 3 { fail :unknown_kind(frame[1]) }
}

fn load_ticks(frame: [u8], at: Size) -> Ticks fails BadFrame {
  require at + 8 <= frame.size

  Ticks.of(frame.load_be64(at)) else fail :out_of_range
}

fn load_requester(frame: [u8]) -> Requester {
  require frame.size == frame_size

  Requester { id: frame.load_be64(48), boot: frame.load_be32(56), attempt: frame.load_be32(60) }
}

fn store_requester(edit frame: Frame, requester: Requester) {
  frame.store_be64(48, requester.id)
  frame.store_be32(56, requester.boot)
  frame.store_be32(60, requester.attempt)
}
