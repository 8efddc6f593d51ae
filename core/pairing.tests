import ../packet { Message, Term }

fn packet_of(sequence: u64, message: Message, boot: u32 = 0) -> Packet {
  round = Round { term: Term { master: 1, boot, number: 1 }, sequence }
  Packet { round, priority: 0, quality: 0, message }
}

// Opens a round, and returns the request that's to be sent.
fn Pairing.open(edit self, sync: Packet, at: Time) -> Packet {
  :send_request(request) = @receive(sync, at) else panic("the sync was ignored")
  request
}

fn reply_to(request: Packet, arrived: Time) -> Packet {
  :request(requester, _) = request.message else panic("that isn't a request")
  Packet { ..request, message: :reply(requester, arrived, 4) }
}

const whole = Exchange {
  sync_left: 100,
  sync: Arrival { at: 200, correction: 3 },
  request_left: 300,
  request: Arrival { at: 400, correction: 4 },
}

test "an exchange finishes once, in whatever order its timestamps come" {
  var pairing = Pairing(2, 0, 1_000)
  request = pairing.open(packet_of(7, :sync(3)), 200)
  order = each([0, 1, 2], [0, 2, 1], [1, 0, 2], [1, 2, 0], [2, 0, 1], [2, 1, 0])
  for pass in 0..2 {
    for i, step in order {
      progress = match step {
        0 => pairing.receive(packet_of(7, :follow_up(100)), 250)
        1 => pairing.sent(request, 300)
        else => pairing.receive(reply_to(request, 400), 500)
      }

      expect progress == if pass == 0 and i == 2 { :finished(whole) } else { :waiting }
    }
  }
}

test "a follow-up can overtake its sync, and a repeated sync is ignored" {
  var pairing = Pairing(2, 0, 1_000)
  expect pairing.receive(packet_of(7, :follow_up(100)), 190) == :waiting
  request = pairing.open(packet_of(7, :sync(3)), 200)
  expect pairing.receive(packet_of(7, :sync(9)), 210) == :waiting
  expect pairing.sent(request, 300) == :waiting
  expect pairing.receive(reply_to(request, 400), 500) == :finished(whole)
}

test "stragglers from an earlier round don't fill the gaps in this one" {
  var pairing = Pairing(2, 0, 1_000)
  earlier = pairing.open(packet_of(6, :sync(0)), 50)
  request = pairing.open(packet_of(7, :sync(3)), 200)
  expect pairing.receive(packet_of(6, :sync(0)), 201) == :waiting
  expect pairing.receive(packet_of(6, :follow_up(1)), 202) == :waiting
  expect pairing.sent(earlier, 203) == :waiting
  expect pairing.receive(reply_to(earlier, 2), 204) == :waiting
  expect pairing.receive(packet_of(7, :follow_up(100)), 250) == :waiting
  expect pairing.sent(request, 300) == :waiting
  expect pairing.receive(reply_to(request, 400), 500) == :finished(whole)
}

test "a reply to another recorder, or to this one before it restarted, isn't ours" {
  var other = each(Pairing(3, 1, 1_000), Pairing(2, 0, 1_000)), pairing = Pairing(2, 1, 1_000)
  theirs = other.open(packet_of(7, :sync(3)), 1)
  request = pairing.open(packet_of(7, :sync(3)), 200)
  _ = pairing.receive(packet_of(7, :follow_up(100)), 250)
  _ = pairing.sent(request, 300)
  expect pairing.receive(reply_to(theirs, 2), 450) == :waiting
  expect pairing.receive(reply_to(request, 400), 500) == :finished(whole)
}

test "a round that's opened twice doesn't take the reply to its first request" {
  var pairing = Pairing(2, 0, 1_000)
  first = pairing.open(packet_of(7, :sync(0), boot: 1), 10)
  _ = pairing.open(packet_of(7, :sync(0), boot: 0), 20)  // From before the master restarted.
  second = pairing.open(packet_of(7, :sync(3), boot: 1), 200)
  _ = pairing.receive(packet_of(7, :follow_up(100), boot: 1), 250)
  _ = pairing.sent(second, 300)
  expect pairing.receive(reply_to(first, 2), 450) == :waiting
  expect pairing.receive(reply_to(second, 400), 500) == :finished(whole)
}

test "a sequence number from the far future holds things up only for a timeout" {
  var pairing = Pairing(2, 0, 1_000)
  _ = pairing.open(packet_of(1 << 60, :sync(0)), 10)
  expect pairing.receive(packet_of(7, :sync(0)), 1_010) == :waiting
  expect pairing.receive(packet_of(8, :sync(0)), 1_011) is :send_request(_)
}
