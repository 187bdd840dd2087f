// Any traffic, on a link whose way back loses, repeats, reorders and delays replies.

import random
import tersehead { Compressor, Decompressor, RefreshInterval }
import ./helpers/plain
import ./helpers/traffic { Settings, Source, damaged }
import ./helpers/packets { is_refresh, receive }

// Picks a reply to arrive. Recent ones are likelier, since the others are mostly refused.
fn any_of(replies: [List<u8>], edit rng: random.Rng) -> List<u8>? {
  recent = replies.last_items(1 << rng.below(6))
  if recent.is_empty() { none } else { recent[rng.below(recent.size)] }
}

// Compares the bytes with every reply that has to be accepted, and returns the flow if they're one.
fn accept_plainly(edit flows: [plain.Flow], settings: Settings, bytes: [u8]) -> Int? {
  for index, edit flow in flows {
    if bytes == plain.request(settings, index) {
      flow.requests.push(flow.past.size)
      return index
    }

    for number in max(flow.past.size - settings.window - 1, 0)..flow.past.size {
      if bytes == plain.acknowledgment(settings, flow.past[number]) {
        flow.acknowledged.push(number)
        return index
      }
    }
  }

  none
}

test "replies, refusals and packets are the plain version's, byte for byte" (seed: u32) {
  set_time_limit(120s)
  var rng = random.new(seed)
  settings = Settings { ..Settings.random(edit rng), window: rng.below(9) }
  interval: RefreshInterval? = if rng.chance(0.3) { none } else { rng.between(1, 8) }
  var sender = Compressor(settings.link(), interval), receiver = Decompressor(settings.link())
  var sources = List.filled_by(settings.flows, _ => Source(settings.widths, edit rng))
  var flows = List.filled(settings.flows, plain.Flow {}), replies = List<List<u8>>()
  starts_afresh = each(false, true)
  for _ in 0..150 {
    flow = rng.below(settings.flows)
    if starts_afresh and rng.chance(0.04) {
      sender.start_afresh(flow)
      flows[flow].start = flows[flow].past.size
    }

    header = sources[flow].next(edit rng)
    packet = copy sender.compress(flow, header)
    (next, _) = plain.decode(settings, flows.map(one => one.past.last()), packet)
      else panic("the plain decoder refused a packet")
    expect packet == flows[flow].packet(settings, interval, next)
    expect next.sequence == flows[flow].past.size + 1
    flows[flow].past.push(next)
    flows[flow].forms.push(is_refresh(packet))

    expect receive(edit receiver, packet, header) == :restored
    if rng.chance(0.05) {
      replies.push(receiver.request_refresh(flow))
      expect replies.last() == plain.request(settings, flow)
    } else {
      replies.push(receiver.acknowledge(flow))
      expect replies.last() == plain.acknowledgment(settings, next)
    }

    while rng.chance(0.3) and any_of(replies, edit rng) is some(intact) {
      reply = if rng.chance(0.2) { damaged(intact, edit rng) } else { intact }
      if accept_plainly(edit flows, settings, reply) is some(named) {
        expect sender.accept_reply(reply) == named
      } else {
        expect sender.accept_reply(reply) fails _
      }
    }
  }
}

test "no reply costs a header, though whole windows are lost" (seed: u32) {
  var rng = random.new(seed)
  settings = Settings { ..Settings.random(edit rng), window: rng.below(1 << rng.below(7)) }
  var sender = Compressor(settings.link(), refresh_every: rng.between(1, 60))
  var receiver = Decompressor(settings.link()), replies = List<List<u8>>()
  var sources = List.filled_by(settings.flows, _ => Source(settings.widths, edit rng))
  var to_lose = List.filled(settings.flows, rng.between(0, settings.window))
  starts_afresh = each(false, true)
  for _ in 0..600 {
    if starts_afresh and rng.chance(0.03) { sender.start_afresh(rng.below(settings.flows)) }
    while rng.chance(0.4) and any_of(replies, edit rng) is some(reply) {
      _ = sender.accept_reply(reply) catch :out_of_window(_) { continue }
    }

    flow = rng.below(settings.flows)
    header = sources[flow].next(edit rng)
    packet = sender.compress(flow, header)
    if to_lose[flow] > 0 {
      to_lose[flow] -= 1
      continue
    }

    expect receive(edit receiver, packet, header) == :restored
    replies.push(receiver.acknowledge(flow))
    if rng.chance(0.02) { replies.push(receiver.request_refresh(flow)) }
    to_lose[flow] = [0, 0, 0, rng.between(0, settings.window), settings.window][rng.below(5)]
  }
}

test "an outage ends in time, though replies from before it keep arriving" (seed: u32) {
  var rng = random.new(seed)
  settings = Settings { ..Settings.random(edit rng), flows: 1 }
  interval = rng.between(1, 6)
  var sender = Compressor(settings.link(), interval), receiver = Decompressor(settings.link())
  var source = Source(settings.widths, edit rng), replies = List<List<u8>>()
  for _ in 0..rng.below(60) {
    header = source.next(edit rng)
    expect receive(edit receiver, sender.compress(0, header), header) == :restored
    replies.push(receiver.acknowledge(0))
  }

  receiver = Decompressor(settings.link())
  longest_wait = (settings.window + 1) * interval + settings.window
  var lost = 0, is_alive = false
  starts_afresh = each(false, true)
  for count in 1..=longest_wait + 30 {
    if starts_afresh and rng.chance(0.1) { sender.start_afresh(0) }
    while rng.chance(0.7) and any_of(replies, edit rng) is some(reply) {
      _ = sender.accept_reply(reply) catch :out_of_window(_) { continue }
    }

    header = source.next(edit rng)
    packet = sender.compress(0, header)
    lost = if is_refresh(packet) and lost < settings.window { lost + 1 } else { 0 }
    if lost == 0 {
      is_alive = receive(edit receiver, packet, header) is :restored
    }

    if is_alive { replies.push(receiver.acknowledge(0)) }
    if count >= longest_wait { expect is_alive }
  }
}
