// Links with wide windows, many flows and many fields, which `Settings.random` doesn't draw.

import random
import tersehead { Check, Compressor, Decompressor, Link }
import ./helpers/plain { Context }
import ./helpers/traffic { Settings, Source }
import ./helpers/packets { Outcome, is_refresh, receive }

// Both sides of each size at which the sequence takes another bit, and some in between.
const windows: List<Int> = [0, 1, 2, 3, 4, 5, 6, 7, 14, 15, 30, 31, 254, 255, 300]

test "a stride can change just as a run of losses begins" {
  window = each(windows)
  link = Link([32, 32], window)
  var sender = Compressor(link, refresh_every: none), receiver = Decompressor(link)
  var counter = u64(0)
  for _ in 0..2 * window + 9 {
    counter += 3
    header = counter.be_bytes()
    expect receive(edit receiver, sender.compress(0, header), header) == :restored
  }

  // Each packet is tried on a receiver that has lost all those since the change.
  for lost in 0..=window + 1 {
    counter += 1000
    header = counter.be_bytes()
    var trial = copy receiver
    expected: Outcome = if lost <= window { :restored } else { :refused }
    expect receive(edit trial, sender.compress(0, header), header) == expected
  }
}

test "a request for a refresh gets one more than the window, and any of them repairs the flow" {
  window = each(windows)
  link = Link([32, 32], window)
  var sender = Compressor(link, refresh_every: none)
  for _ in 0..3 * window + 3 { _ = sender.compress(0, "constant") }
  sender.refresh(0)
  for i in 0..window + 4 {
    var receiver = Decompressor(link)
    expected: Outcome = if i <= window { :restored } else { :refused }
    expect receive(edit receiver, sender.compress(0, "constant"), "constant") == expected
  }
}

test "at least one packet in every interval is a refresh, and no more are needed" {
  interval = each(1, 2, 128, 257, 1000)
  var sender = Compressor(Link([32, 32], window: 0), refresh_every: interval)
  for i in 0..=2 * interval {
    expect is_refresh(sender.compress(0, "constant")) == (i % interval == 0)
  }
}

test "a packet that's damaged into another flow's is refused" {
  link = Link([32, 32], window: 0, flows: 1 << 10, check: :crc32)
  var sender = Compressor(link), receiver = Decompressor(link)
  packet = copy sender.compress(0, "constant")
  for bit in 1..=10 {
    var damaged = copy packet
    damaged[bit / 8] ^= u8(0x80) >> (bit % 8)
    expect receive(edit receiver, damaged, "constant") == :refused
  }

  expect receive(edit receiver, packet, "constant") == :restored
}

test "ends that disagree about the flows or the window deliver nothing" {
  // These all give the packet the same layout, so only the check can tell.
  var sender = Compressor(Link([32, 32], window: 700, flows: 700, check: :crc32))
  packet = copy sender.compress(0, "constant")
  other = each(701, 704, 716, 956)
  (window, flows) = each((other, 700), (700, other))
  var receiver = Decompressor(Link([32, 32], window, flows, check: :crc32))
  expect receive(edit receiver, packet, "constant") == :refused
}

test "on a wide link, each packet is the plain encoder's, and survives full windows" (seed: u32) {
  set_time_limit(120s)
  var rng = random.new(seed)
  var widths = List.filled_by(rng.between(1, 20), _ => 1 + rng.below(1 << rng.below(7)))
  widths.push(8 - widths.sum() % 8)
  settings = Settings {
    widths,
    window: rng.between(5, 20),
    flows: rng.between(4, 300),
    check: Check.all[rng.below(3)],
  }

  flow = rng.below(settings.flows)
  var sender = Compressor(settings.link(), refresh_every: none), source = Source(widths, edit rng)
  var receiver = Decompressor(settings.link())
  var past = List<Context>(), held = List<Context?>.filled(settings.flows, none)
  for i in 0..4 * (settings.window + 1) {
    header = source.next(edit rng)
    packet = copy sender.compress(flow, header)
    (next, _) = plain.decode(settings, held, packet) else panic("the plain decoder refused")
    expect next.flow == flow and plain.header_of(settings, next) == header
    expect packet == plain.shortest(settings, past, next)
    if i % (settings.window + 1) == settings.window {
      expect receive(edit receiver, packet, header) == :restored
    }

    past.push(next)
    held[flow] = next
  }
}
