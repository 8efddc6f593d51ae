import codec
import ./core/units { max_time }

const round = Round { term: Term { master: 0xa1, boot: 0xb2, number: 0xc3 }, sequence: 0xd4 }
const requester = Requester { id: 0xe5, boot: 0xf6, attempt: 0x17 }

fn packet_of(message: Message) -> Packet { Packet { round, priority: 5, quality: 6, message } }

test "a reply is laid out as the top of packet.stet says" {
  frame = encode(packet_of(:reply(requester, 0x1234, 0x56)))
  expect codec.hex(frame[..32])
    == "42030506000000b200000000000000a100000000000000c300000000000000d4"
  expect codec.hex(frame[32..])
    == "0000000000000056000000000000123400000000000000e5000000f600000017"
  expect decode(frame).destination() == 0xe5
  expect encode(Packet { ..decode(frame), seniority: :alone, is_deaf: true })[0] == 0x32
}

test "a packet reads back as it was written" (packet: Packet) {
  expect decode(encode(packet)) == packet
}

test "a frame that isn't ours is refused" {
  frame = encode(packet_of(:follow_up(max_time)))
  expect decode([]) fails :wrong_size(0)
  expect decode(frame[..63]) fails :wrong_size(63)
  expect decode(with_byte(frame, 0, 1)) fails :unknown_version(1)
  expect decode(with_byte(frame, 0, 0x62)) fails :out_of_range
  expect decode(with_byte(frame, 1, 4)) fails :unknown_kind(4)
  expect decode(with_byte(frame, 40, 0x40)) fails :out_of_range
}

fn with_byte(take frame: Frame, at: Size, value: u8) -> Frame {
  frame[at] = value
  frame
}

test "switches add to the correction of a sync or a request, and change nothing else" {
  (before, after) = each(
    (Message.sync(7), Message.sync(1037)),
    (Message.request(requester, 0), Message.request(requester, 1030)),
    (Message.follow_up(9), Message.follow_up(9)),
    (Message.reply(requester, 9, 7), Message.reply(requester, 9, 7)),
  )

  var frame = encode(packet_of(before))
  add_holding_time(edit frame, 1000)
  add_holding_time(edit frame, 30)
  expect frame == encode(packet_of(after))
}

test "a correction never wraps around" {
  var frame = encode(packet_of(:sync(max_time)))
  expect add_holding_time(edit frame, 1) fails :out_of_range
  expect decode(frame) == packet_of(:sync(max_time))
}
