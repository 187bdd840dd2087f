// Acknowledgments and requests, and a way back that loses, repeats, reorders and delays them.

import random
import tersehead { Compressor, Decompressor, Link }
import /demo/beacon { beacon, beacon_widths }
import ./helpers/ends { Ends, numbers }
import ./helpers/packets { is_refresh, receive }
import ./helpers/traffic { Settings, Source, any_of }

test "an acknowledgment ends a flow's first run, and no other flow's" {
  var ends = Ends(flows: 2), silent = Ends(flows: 2)
  for n in 0..300 {
    ends.accept(ends.acknowledgment_of(n))
    expect ends.sender.compress(1, beacon(n)) == silent.sender.compress(1, beacon(n))
  }

  silent.deliver_until(300)
  expect ends.refreshes() == [0] and silent.refreshes() == numbers(0, 63)
}

test "when each packet is acknowledged, a new pattern is only sent once" {
  var ends = Ends()
  for n in 0..300 { ends.accept(ends.acknowledgment_of(n)) }
  expect ends.sizes()[..4] == [17, 6, 6, 7] and ends.sizes()[4..].all(size => size == 3)
}

test "a jump is patched for a whole window, unless a packet that has it is acknowledged" {
  var ends = Ends()
  before_jump = ends.acknowledgment_of(99)
  ends.skipped = 100
  ends.deliver_until(104)
  if each(false, true) { ends.accept(before_jump) }
  ends.deliver_until(164)
  expect ends.sizes()[100..163].all(size => size == 6) and ends.sizes()[163] == 3
}

test "an acknowledged jump costs no more, and an older or repeated acknowledgment changes nothing" {
  var ends = Ends()
  before_jump = ends.acknowledgment_of(99)
  ends.skipped = 100
  after_jump = ends.acknowledgment_of(100)
  ends.lose_until(104)
  ends.accept(after_jump)
  if each(false, true) {
    ends.accept(before_jump)
    ends.accept(after_jump)
  }

  ends.lose_until(163)
  ends.deliver_until(300)
  expect ends.sizes()[104..].all(size => size == 3)
}

test "a request repairs an outage, and an acknowledgment ends its run" {
  var ends = Ends()
  ends.deliver_until(100)
  ends.lose_until(200)
  ends.refuse_until(201)
  request = ends.request()
  ends.lose_until(203)
  ends.accept(request)
  acknowledgment = ends.acknowledgment_of(203)
  ends.deliver_until(206)
  ends.accept(acknowledgment)
  ends.deliver_until(300)
  expect ends.refreshes() == numbers(0, 63) + [203, 204, 205]
}

test "an acknowledgment is refused once its packet has left the window" {
  var ends = Ends()
  acknowledgment = ends.acknowledgment_of(99)
  ends.lose_until(162)
  if each(true, false) { ends.accept(acknowledgment) }
  ends.lose_until(163)
  expect ends.sender.accept_reply(acknowledgment) fails :out_of_window(0)
}

test "an acknowledgment from before the receiver restarted leaves its request's run going" {
  var ends = Ends()
  acknowledgment = ends.acknowledgment_of(99)
  ends.restart_receiver()
  expect ends.receiver.acknowledge(0) fails :no_context(0)
  ends.lose_until(103)
  ends.accept(ends.request())
  ends.lose_until(104)
  ends.accept(acknowledgment)
  ends.lose_until(165)
  ends.deliver_until(300)
  expect ends.refreshes() == numbers(0, 63) + numbers(103, 166)
}

test "asking again begins a new run, which an acknowledgment from the last one doesn't end" {
  var ends = Ends(window: 4)
  ends.deliver_until(10)
  ends.accept(ends.request())
  acknowledgment = ends.acknowledgment_of(11)
  ends.accept(ends.request())
  ends.deliver_until(each(12, 13))
  ends.accept(acknowledgment)
  ends.deliver_until(30)
  expect ends.refreshes() == numbers(0, 5) + numbers(10, 17)
}

test "acknowledgments cut periodic runs short, and don't move them" {
  var ends = Ends(window: 2, refresh_every: 10)
  var on_its_way = ends.acknowledgment_of(0)
  for n in 1..70 {
    newer = ends.acknowledgment_of(n)
    ends.accept(replace(edit on_its_way, newer))
  }

  expect ends.refreshes() == [0, 1, 11, 21, 30, 31, 41, 51, 60, 61]
}

test "where two runs overlap, an acknowledgment ends only the one that has its packet" {
  var ends = Ends(window: 2, refresh_every: 10)
  acknowledgment = ends.acknowledgment_of(30)
  ends.accept(ends.request())
  ends.deliver_until(32)
  ends.accept(acknowledgment)
  ends.deliver_until(70)
  expect ends.refreshes() == [0, 1, 2, 12, 22, 30, 31, 32, 33, 43, 53, 60, 61, 62]

  ends = Ends(window: 2, refresh_every: 10)
  ends.deliver_until(29)
  ends.accept(ends.request())
  ends.accept(ends.acknowledgment_of(29))
  ends.deliver_until(40)
  expect ends.refreshes() == [0, 1, 2, 12, 22, 29, 30, 31, 32]
}

test "a sender that has restarted refuses an acknowledgment of what it sent before" {
  var ends = Ends()
  acknowledgment = ends.acknowledgment_of(2)
  ends.restart_sender()
  ends.skipped = 1000
  ends.lose_until(2)
  expect ends.sender.accept_reply(acknowledgment) fails :out_of_window(0)
  ends.lose_until(5)
  expect ends.sender.accept_reply(acknowledgment) fails :failed_check(0)
  ends.deliver_until(100)
  expect ends.refreshes() == numbers(0, 63)
}

test "a packet from before a flow's first can't be acknowledged, whatever the check" {
  var sender = Compressor(Link(beacon_widths, window: 62, check: :crc8))
  for n in 0..each(0, 1, 5) { _ = sender.compress(0, beacon(n)) }

  // The first packet's sequence is 1.
  for check in 0..256 {
    expect sender.accept_reply([0x80, 0, 0, u8(check)]) fails :out_of_window(0)
  }
}

test "a reply that's flipped, cut, lengthened or from another link changes nothing" {
  (n, is_request) = (each(2, 99), each(true, false))
  var ends = Ends(), other = Ends(window: 61)
  acknowledgment = ends.acknowledgment_of(n)
  other.deliver_until(n + 1)
  reply = if is_request { ends.request() } else { acknowledgment }
  var trial = copy ends
  trial.accept(reply)

  for bit in 0..8 * reply.size {
    var flipped = copy reply
    flipped[bit / 8] ^= u8(1) << (bit % 8)
    expect ends.sender.accept_reply(flipped) fails _
  }

  for size in 0..reply.size {
    expect ends.sender.accept_reply(reply[..size]) fails :malformed
  }

  for byte in 0..256 {
    expect ends.sender.accept_reply(reply + [u8(byte)]) fails :malformed
  }

  expect other.sender.accept_reply(reply) fails :failed_check(0)
  expect is_unmoved(ends) and is_unmoved(other)
}

// Whether the packets are those of a sender that got no reply, through a jump of the clock.
fn is_unmoved(take ends: Ends) -> Bool {
  var both = [Ends(ends.sender.link.window), ends]
  for edit one in both {
    one.deliver_until(100)
    one.skipped = 100
    one.deliver_until(300)
  }

  both[0].packets == both[1].packets
}

test "there's no acknowledgment for a flow that the link doesn't have, or that's restored nothing" {
  var ends = Ends(flows: 2)
  ends.deliver_until(3)
  expect ends.receiver.acknowledge(1) fails :no_context(1)
  expect ends.receiver.acknowledge(2) fails :unknown_flow(2)
  expect ends.receiver.acknowledge(-1) fails :unknown_flow(-1)
}

test "acknowledgments work as the sequence wraps, and one from a lap before is refused" {
  var ends = Ends()
  stale = ends.acknowledgment_of(9)
  ends.deliver_until(65_533)
  ends.skipped = 100
  acknowledgment = ends.acknowledgment_of(65_533)
  ends.lose_until(65_538)
  ends.accept(acknowledgment)
  ends.deliver_until(65_550)
  expect ends.sizes()[65_537] == 6 and ends.sizes()[65_538..].all(size => size == 3)
  expect ends.sender.accept_reply(stale) fails :failed_check(0)
}

test "an acknowledgment is refused if only its packet's patterns differ" {
  var before = Ends(), sender = Ends().sender
  acknowledgment = before.acknowledgment_of(5)
  for _ in 0..=5 { _ = sender.compress(0, beacon(5)) }
  expect sender.accept_reply(acknowledgment) fails :failed_check(0)
}

test "a request needs no context, and does just what `refresh` does" (seed: u32) {
  var rng = random.new(seed)
  settings = Settings.random(edit rng)
  var sender = Compressor(settings.link(), refresh_every: rng.between(1, 30)), twin = copy sender
  var receiver = Decompressor(settings.link())
  var sources = List.filled_by(settings.flows, _ => Source(settings.widths, edit rng))
  for _ in 0..200 {
    flow = rng.below(settings.flows)
    if rng.chance(0.1) {
      expect sender.accept_reply(receiver.request_refresh(flow)) == flow
      twin.refresh(flow)
    } else {
      header = sources[flow].next(edit rng)
      expect sender.compress(flow, header) == twin.compress(flow, header)
    }
  }
}

test "there's no request for a flow that the link doesn't have" {
  var receiver = Decompressor(Link(beacon_widths, window: 2, flows: 3))
  expect receiver.request_refresh(3) fails :unknown_flow(3)
  expect receiver.request_refresh(-1) fails :unknown_flow(-1)
}

test "a request's check covers all of its flow's number" {
  link = Link(beacon_widths, window: 62, flows: 300)
  var sender = Compressor(link), receiver = Decompressor(link)
  intact = copy receiver.request_refresh(0)
  expect intact == [0x00, 0x00, 0x6d, 0x47]
  for flow in 1..300 {
    var request = copy intact
    request.store_be16(0, u16(flow))
    expect sender.accept_reply(request) fails :failed_check(flow)
  }

  expect sender.accept_reply(intact) == 0
}

test "no reply costs a header, though whole windows are lost" (seed: u32) {
  var rng = random.new(seed)
  settings = Settings { ..Settings.random(edit rng), window: rng.below(1 << rng.below(7)) }
  var sender = Compressor(settings.link(), refresh_every: rng.between(1, 60))
  var receiver = Decompressor(settings.link()), replies = List<List<u8>>()
  var sources = List.filled_by(settings.flows, _ => Source(settings.widths, edit rng))
  var to_lose = List.filled(settings.flows, rng.between(0, settings.window))
  starts_afresh = each(false, true)
  for _ in 0..600 {
    if starts_afresh and rng.chance(0.03) { sender.start_afresh(rng.below(settings.flows)) }
    while rng.chance(0.4) and any_of(replies, edit rng) is some(reply) {
      _ = sender.accept_reply(reply) catch :out_of_window(_) { continue }
    }

    flow = rng.below(settings.flows)
    header = sources[flow].next(edit rng)
    packet = sender.compress(flow, header)
    if to_lose[flow] > 0 {
      to_lose[flow] -= 1
      continue
    }

    expect receive(edit receiver, packet, header) == :restored
    replies.push(receiver.acknowledge(flow))
    if rng.chance(0.02) { replies.push(receiver.request_refresh(flow)) }
    to_lose[flow] = [0, 0, 0, rng.between(0, settings.window), settings.window][rng.below(5)]
  }
}

test "an outage ends in time, though replies from before it keep arriving" (seed: u32) {
  var rng = random.new(seed)
  settings = Settings { ..Settings.random(edit rng), flows: 1 }
  interval = rng.between(1, 6)
  var sender = Compressor(settings.link(), interval), receiver = Decompressor(settings.link())
  var source = Source(settings.widths, edit rng), replies = List<List<u8>>()
  for _ in 0..rng.below(60) {
    header = source.next(edit rng)
    expect receive(edit receiver, sender.compress(0, header), header) == :restored
    replies.push(receiver.acknowledge(0))
  }

  receiver = Decompressor(settings.link())
  longest_wait = (settings.window + 1) * interval + settings.window
  var lost = 0, is_alive = false
  starts_afresh = each(false, true)
  for count in 1..=longest_wait + 30 {
    if starts_afresh and rng.chance(0.1) { sender.start_afresh(0) }
    while rng.chance(0.7) and any_of(replies, edit rng) is some(reply) {
      _ = sender.accept_reply(reply) catch :out_of_window(_) { continue }
    }

    header = source.next(edit rng)
    packet = sender.compress(0, header)
    lost = if is_refresh(packet) and lost < settings.window { lost + 1 } else { 0 }
    if lost == 0 {
      is_alive = receive(edit receiver, packet, header) is :restored
    }

    if is_alive { replies.push(receiver.acknowledge(0)) }
    if count >= longest_wait { expect is_alive }
  }
}
