// The limits that README.md gives, and what it says that a caller can do about them.

import tersehead { Compressor, Decompressor, Link }
import ./helpers/ends { Ends, numbers }

test "a repeated refresh is delivered and stalls its flow, until a request repairs it" {
  var ends = Ends(window: 4), header = [u8(0); 12]
  ends.deliver_until(70)
  expect ends.receiver.decompress(ends.packets[0], edit header) succeeds
  ends.refuse_until(199)
  ends.accept(ends.request())
  ends.deliver_until(300)
}

test "a delta that's repeated one packet late is only delivered at the widest window" {
  window = each(65_533, 65_534)
  link = Link([64], window)
  var sender = Compressor(link), receiver = Decompressor(link), header = [u8(0); 8]
  _ = receiver.decompress(sender.compress(0, "constant"), edit header)
  _ = sender.accept_reply(receiver.acknowledge(0))
  delta = copy sender.compress(0, "constant")
  _ = receiver.decompress(delta, edit header)
  _ = receiver.decompress(sender.compress(0, "constant"), edit header)
  if window == 65_534 {
    expect receiver.decompress(delta, edit header) succeeds
  } else {
    expect receiver.decompress(delta, edit header) fails :out_of_window(0)
  }
}

test "an acknowledgment from before either end restarted costs headers, until a request" {
  var ends = Ends()
  stale = ends.acknowledgment_of(0)
  if each(true, false) {
    ends.restart_receiver()
  } else {
    ends.deliver_until(200)
    ends.restart_sender()
    ends.lose_until(1)
  }

  ends.accept(stale)
  ends.refuse_until(99)
  ends.accept(ends.request())
  ends.deliver_until(300)
}

test "a payload isn't checked" {
  var ends = Ends(), header = [u8(0); 12]
  packet = concat([ends.sender.compress(0, "a full house"), "payload"])
  expect ends.receiver.decompress(packet[..packet.size - 3], edit header).payload == "payl"
}

test "each repeat of a request begins a new run" {
  var ends = Ends(window: 4)
  request = ends.request()
  for end in [10, 20] {
    ends.deliver_until(end)
    ends.accept(request)
  }

  ends.deliver_until(30)
  expect ends.refreshes() == numbers(0, 5) + numbers(10, 15) + numbers(20, 25)
}

test "an acknowledgment that's 65,536 packets old is accepted, and costs headers" {
  var ends = Ends.on(Link([64], window: 62), refresh_every: 128)
  expect ends.marks("beacon-7", 201) == ".".repeat(201)
  held_back = ends.acknowledgment()
  expect ends.marks("beacon-7", 65_528) == ".".repeat(65_528)
  expect ends.marks("harbor-2", 2) == ".."
  ends.lose("beacon-7", 6)

  var spared = copy ends
  ends.accept(held_back)
  expect ends.marks("beacon-7", 300) == "x".repeat(117) + ".".repeat(183)
  expect spared.marks("beacon-7", 300) == ".".repeat(300)
}
