// Both ends, byte for byte, against the plain version.

import random
import tersehead { Check, Compressor, Decompressor, RefreshInterval }
import ./helpers/packets { receive }
import ./helpers/plain { Context }
import ./helpers/traffic { Settings, Source, any_of, damaged }

// Sends a header from the real sender and the plain one, and returns the packet that both must
// give. The plain one doesn't learn, so it takes its patterns from the real packet.
fn send_from_both(
  edit sender: Compressor,
  edit flows: [plain.Flow],
  settings: Settings,
  interval: RefreshInterval?,
  flow: Int,
  header: [u8],
) -> List<u8> {
  packet = copy sender.compress(flow, header)
  (next, _) = plain.decode(settings, flows.map(one => one.past.last()), packet)
    else panic("the plain decoder refused a packet")
  expect next.flow == flow and plain.header_of(settings, next) == header
  expect next.sequence == flows[flow].past.size + 1
  expect packet == flows[flow].send(settings, interval, next)
  packet
}

test "each packet is the shortest that's safe, byte for byte" (seed: u32) {
  set_time_limit(120s)
  var rng = random.new(seed)
  settings = Settings.random(edit rng)
  var sender = Compressor(settings.link(), refresh_every: none)
  var sources = List.filled_by(settings.flows, _ => Source(settings.widths, edit rng))
  var flows = List.filled(settings.flows, plain.Flow {})
  for _ in 0..200 {
    flow = rng.below(settings.flows)
    header = sources[flow].next(edit rng)
    _ = send_from_both(edit sender, edit flows, settings, none, flow, header)
  }
}

test "a packet is a refresh when one is due, and otherwise the shortest" (seed: u32) {
  set_time_limit(120s)
  var rng = random.new(seed)
  settings = Settings { ..Settings.random(edit rng), flows: 1 }
  interval = rng.between(1, 12)
  var sender = Compressor(settings.link(), interval), source = Source(settings.widths, edit rng)
  var flows = [plain.Flow {}]
  for _ in 0..130 {
    if rng.chance(0.03) {
      sender.refresh(0)
      flows[0].ask_for_refresh()
    }

    _ = send_from_both(edit sender, edit flows, settings, interval, 0, source.next(edit rng))
  }
}

test "on a wide link, each packet is the plain encoder's, and survives full windows" (seed: u32) {
  set_time_limit(120s)
  var rng = random.new(seed)
  var widths = List.filled_by(rng.between(1, 20), _ => 1 + rng.below(1 << rng.below(7)))
  widths.push(8 - widths.sum() % 8)
  settings = Settings {
    widths,
    window: rng.between(5, 20),
    flows: rng.between(4, 300),
    check: Check.all[rng.below(3)],
  }

  flow = rng.below(settings.flows)
  var sender = Compressor(settings.link(), refresh_every: none), source = Source(widths, edit rng)
  var receiver = Decompressor(settings.link())
  var flows = List.filled(settings.flows, plain.Flow {})
  for i in 0..4 * (settings.window + 1) {
    header = source.next(edit rng)
    packet = send_from_both(edit sender, edit flows, settings, none, flow, header)
    if i % (settings.window + 1) == settings.window {
      expect receive(edit receiver, packet, header) == :restored
    }
  }
}

test "replies, refusals and packets are the plain version's, byte for byte" (seed: u32) {
  set_time_limit(120s)
  var rng = random.new(seed)
  settings = Settings { ..Settings.random(edit rng), window: rng.below(9) }
  interval: RefreshInterval? = if rng.chance(0.3) { none } else { rng.between(1, 8) }
  var sender = Compressor(settings.link(), interval), receiver = Decompressor(settings.link())
  var sources = List.filled_by(settings.flows, _ => Source(settings.widths, edit rng))
  var flows = List.filled(settings.flows, plain.Flow {}), replies = List<List<u8>>()
  starts_afresh = each(false, true)
  for _ in 0..150 {
    flow = rng.below(settings.flows)
    if starts_afresh and rng.chance(0.04) {
      sender.start_afresh(flow)
      flows[flow].start_afresh()
    }

    header = sources[flow].next(edit rng)
    packet = send_from_both(edit sender, edit flows, settings, interval, flow, header)
    expect receive(edit receiver, packet, header) == :restored
    if rng.chance(0.05) {
      replies.push(receiver.request_refresh(flow))
      expect replies.last() == plain.request(settings, flow)
    } else {
      replies.push(receiver.acknowledge(flow))
      expect replies.last()
        == flows[flow].past.last().map(one => plain.acknowledgment(settings, one))
    }

    while rng.chance(0.3) and any_of(replies, edit rng) is some(intact) {
      reply = if rng.chance(0.2) { damaged(intact, edit rng) } else { intact }
      if plain.accept_reply(edit flows, settings, reply) is some(named) {
        expect sender.accept_reply(reply) == named
      } else {
        expect sender.accept_reply(reply) fails _
      }
    }
  }
}

// The weakest check lets some damage through, so this also covers contexts that no sender made.
test "on a bad link, just what the plain decoder accepts is delivered" (seed: u32) {
  set_time_limit(120s)
  var rng = random.new(seed)
  settings = Settings { ..Settings.random(edit rng), check: :crc8 }
  var sender = Compressor(settings.link(), refresh_every: 20)
  var receiver = Decompressor(settings.link()), held = List<Context?>.filled(settings.flows, none)
  var sources = List.filled_by(settings.flows, _ => Source(settings.widths, edit rng))
  var header = List.filled(settings.widths.sum() / 8, u8(0))
  for _ in 0..200 {
    flow = rng.below(settings.flows)
    sent = concat([sender.compress(flow, sources[flow].next(edit rng)), rng.bytes(rng.below(4))])
    for _ in 0..rng.below(4) {
      packet = if rng.chance(0.5) { damaged(sent, edit rng) } else { sent }
      if plain.decode(settings, held, packet) is some((next, payload)) {
        restored = receiver.decompress(packet, edit header)
        expect restored.flow == next.flow and restored.payload == payload
        expect header == plain.header_of(settings, next)
        held[next.flow] = next
      } else {
        before = copy header
        expect receiver.decompress(packet, edit header) fails _
        expect header == before
      }
    }
  }
}
