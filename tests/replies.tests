// The beacon, on a link that has a way back.

import tersehead { Compressor, Link }
import /demo/beacon { beacon, beacon_widths }
import ./helpers/ends { Ends, numbers }

test "an acknowledgment ends a flow's first run, and no other flow's" {
  var ends = Ends(flows: 2), silent = Ends(flows: 2)
  for n in 0..300 {
    ends.accept(ends.acknowledgment_of(n))
    expect ends.sender.compress(1, beacon(n)) == silent.sender.compress(1, beacon(n))
  }

  silent.deliver_until(300)
  expect ends.refreshes() == [0] and silent.refreshes() == numbers(0, 63)
}

test "when each packet is acknowledged, a new pattern is only sent once" {
  var ends = Ends()
  for n in 0..300 { ends.accept(ends.acknowledgment_of(n)) }
  expect ends.sizes()[..4] == [17, 6, 6, 7] and ends.sizes()[4..].all(size => size == 3)
}

test "a jump is patched for a whole window, unless a packet that has it is acknowledged" {
  var ends = Ends()
  before_jump = ends.acknowledgment_of(99)
  ends.skipped = 100
  ends.deliver_until(104)
  if each(false, true) { ends.accept(before_jump) }
  ends.deliver_until(164)
  expect ends.sizes()[100..163].all(size => size == 6) and ends.sizes()[163] == 3
}

test "an acknowledged jump costs no more, and an older or repeated acknowledgment changes nothing" {
  var ends = Ends()
  before_jump = ends.acknowledgment_of(99)
  ends.skipped = 100
  after_jump = ends.acknowledgment_of(100)
  ends.lose_until(104)
  ends.accept(after_jump)
  if each(false, true) {
    ends.accept(before_jump)
    ends.accept(after_jump)
  }

  ends.lose_until(163)
  ends.deliver_until(300)
  expect ends.sizes()[104..].all(size => size == 3)
}

test "a request repairs an outage, and an acknowledgment ends its run" {
  var ends = Ends()
  ends.deliver_until(100)
  ends.lose_until(200)
  ends.refuse_until(201)
  request = ends.request()
  ends.lose_until(203)
  ends.accept(request)
  acknowledgment = ends.acknowledgment_of(203)
  ends.deliver_until(206)
  ends.accept(acknowledgment)
  ends.deliver_until(300)
  expect ends.refreshes() == numbers(0, 63) + [203, 204, 205]
}

test "an acknowledgment is refused once its packet has left the window" {
  var ends = Ends()
  acknowledgment = ends.acknowledgment_of(99)
  ends.lose_until(162)
  if each(true, false) { ends.accept(acknowledgment) }
  ends.lose_until(163)
  expect ends.sender.accept_reply(acknowledgment) fails :out_of_window(0)
}

test "an acknowledgment from before the receiver restarted leaves its request's run going" {
  var ends = Ends()
  acknowledgment = ends.acknowledgment_of(99)
  ends.restart_receiver()
  expect ends.receiver.acknowledge(0) fails :no_context(0)
  ends.lose_until(103)
  ends.accept(ends.request())
  ends.lose_until(104)
  ends.accept(acknowledgment)
  ends.lose_until(165)
  ends.deliver_until(300)
  expect ends.refreshes() == numbers(0, 63) + numbers(103, 166)
}

test "asking again begins a new run, which an acknowledgment from the last one doesn't end" {
  var ends = Ends(window: 4)
  ends.deliver_until(10)
  ends.accept(ends.request())
  acknowledgment = ends.acknowledgment_of(11)
  ends.accept(ends.request())
  ends.deliver_until(each(12, 13))
  ends.accept(acknowledgment)
  ends.deliver_until(30)
  expect ends.refreshes() == numbers(0, 5) + numbers(10, 17)
}

test "acknowledgments cut periodic runs short, and don't move them" {
  var ends = Ends(window: 2, refresh_every: 10)
  var on_its_way = ends.acknowledgment_of(0)
  for n in 1..70 {
    newer = ends.acknowledgment_of(n)
    ends.accept(replace(edit on_its_way, newer))
  }

  expect ends.refreshes() == [0, 1, 11, 21, 30, 31, 41, 51, 60, 61]
}

test "where two runs overlap, an acknowledgment ends only the one that has its packet" {
  var ends = Ends(window: 2, refresh_every: 10)
  acknowledgment = ends.acknowledgment_of(30)
  ends.accept(ends.request())
  ends.deliver_until(32)
  ends.accept(acknowledgment)
  ends.deliver_until(70)
  expect ends.refreshes() == [0, 1, 2, 12, 22, 30, 31, 32, 33, 43, 53, 60, 61, 62]

  ends = Ends(window: 2, refresh_every: 10)
  ends.deliver_until(29)
  ends.accept(ends.request())
  ends.accept(ends.acknowledgment_of(29))
  ends.deliver_until(40)
  expect ends.refreshes() == [0, 1, 2, 12, 22, 29, 30, 31, 32]
}

test "a sender that has restarted refuses an acknowledgment of what it sent before" {
  var ends = Ends()
  acknowledgment = ends.acknowledgment_of(2)
  ends.restart_sender()
  ends.skipped = 1000
  ends.lose_until(2)
  expect ends.sender.accept_reply(acknowledgment) fails :out_of_window(0)
  ends.lose_until(5)
  expect ends.sender.accept_reply(acknowledgment) fails :failed_check(0)
  ends.deliver_until(100)
  expect ends.refreshes() == numbers(0, 63)
}

test "a packet from before a flow's first can't be acknowledged, whatever the check" {
  var sender = Compressor(Link(beacon_widths, window: 62, check: :crc8))
  for n in 0..each(0, 1, 5) { _ = sender.compress(0, beacon(n)) }

  // The first packet's sequence is 1.
  for check in 0..256 {
    expect sender.accept_reply([0x80, 0, 0, u8(check)]) fails :out_of_window(0)
  }
}

test "a reply that's flipped, cut, lengthened or from another link changes nothing" {
  (n, is_request) = (each(2, 99), each(true, false))
  var ends = Ends(), other = Ends(window: 61)
  acknowledgment = ends.acknowledgment_of(n)
  other.deliver_until(n + 1)
  reply = if is_request { ends.request() } else { acknowledgment }
  var trial = copy ends
  trial.accept(reply)

  for bit in 0..8 * reply.size {
    var flipped = copy reply
    flipped[bit / 8] ^= u8(1) << (bit % 8)
    expect ends.sender.accept_reply(flipped) fails _
  }

  for size in 0..reply.size {
    expect ends.sender.accept_reply(reply[..size]) fails :malformed
  }

  for byte in 0..256 {
    expect ends.sender.accept_reply(reply + [u8(byte)]) fails :malformed
  }

  expect other.sender.accept_reply(reply) fails :failed_check(0)
  expect is_unmoved(ends) and is_unmoved(other)
}

// Whether the packets are those of a sender that got no reply, through a jump of the clock.
fn is_unmoved(take ends: Ends) -> Bool {
  var both = [Ends(ends.sender.link.window), ends]
  for edit one in both {
    one.deliver_until(100)
    one.skipped = 100
    one.deliver_until(300)
  }

  both[0].packets == both[1].packets
}

test "there's no acknowledgment for a flow that the link doesn't have, or that's restored nothing" {
  var ends = Ends(flows: 2)
  ends.deliver_until(3)
  expect ends.receiver.acknowledge(1) fails :no_context(1)
  expect ends.receiver.acknowledge(2) fails :unknown_flow(2)
  expect ends.receiver.acknowledge(-1) fails :unknown_flow(-1)
}

test "acknowledgments work as the sequence wraps, and one from a lap before is refused" {
  var ends = Ends()
  stale = ends.acknowledgment_of(9)
  ends.deliver_until(65_533)
  ends.skipped = 100
  acknowledgment = ends.acknowledgment_of(65_533)
  ends.lose_until(65_538)
  ends.accept(acknowledgment)
  ends.deliver_until(65_550)
  expect ends.sizes()[65_537] == 6 and ends.sizes()[65_538..].all(size => size == 3)
  expect ends.sender.accept_reply(stale) fails :failed_check(0)
}

test "an acknowledgment is refused if only its packet's patterns differ" {
  var before = Ends(), sender = Ends().sender
  acknowledgment = before.acknowledgment_of(5)
  for _ in 0..=5 { _ = sender.compress(0, beacon(5)) }
  expect sender.accept_reply(acknowledgment) fails :failed_check(0)
}
