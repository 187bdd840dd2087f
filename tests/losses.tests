// Losses that the window allows cost no header.

import random
import tersehead { Compressor, Decompressor, Link }
import ./helpers/packets { Outcome, receive }
import ./helpers/traffic { Settings, Source, wide_windows }

// If each packet takes every possible receiver to a good state, no pattern of losses can matter.
test "every receiver that the window allows restores each header" (seed: u32) {
  var rng = random.new(seed)
  var settings = Settings { ..Settings.random(edit rng), flows: 1 }
  if rng.chance(0.3) { settings.widths.push(8 * rng.between(9, 20)) }
  var sender = Compressor(settings.link(), refresh_every: rng.between(1, 300))
  var source = Source(settings.widths, edit rng)

  // The receiver at index n has lost the last n packets.
  var receivers: List<Decompressor> = [Decompressor(settings.link())]
  for _ in 0..200 {
    header = source.next(edit rng)
    packet = copy sender.compress(0, header)
    var advanced = copy receivers
    for edit receiver in advanced { expect receive(edit receiver, packet, header) == :restored }
    receivers.insert(0, advanced[rng.below(advanced.size)])
    receivers.truncate(settings.window + 1)
  }
}

test "a flow's packets are the same whatever other flows send or lose" (seed: u32) {
  var rng = random.new(seed)
  settings = Settings { ..Settings.random(edit rng), flows: 3 }
  var sender = Compressor(settings.link()), alone = Compressor(settings.link())
  var receiver = Decompressor(settings.link()), lost_in_a_row = 0
  var sources = List.filled_by(3, _ => Source(settings.widths, edit rng))
  for _ in 0..300 {
    flow = rng.below(3)
    header = sources[flow].next(edit rng)
    packet = copy sender.compress(flow, header)
    if flow != 1 {
      // The other flows lose far more than the window allows.
      if rng.chance(0.3) { _ = receive(edit receiver, packet, header) }
      continue
    }

    expect packet == alone.compress(1, header)
    lost_in_a_row = if lost_in_a_row < settings.window and rng.chance(0.6) {
      lost_in_a_row + 1
    } else {
      0
    }

    if lost_in_a_row == 0 { expect receive(edit receiver, packet, header) == :restored }
  }
}

// Sends a counter that sometimes jumps, and loses all that the window allows.
fn survives_full_windows(window: Int, packets: Int) -> Bool {
  link = Link([32, 32], window)
  var sender = Compressor(link, refresh_every: none), receiver = Decompressor(link)
  for i in 0..packets {
    header = u64(3 * i + 1000 * (i / 700)).be_bytes()
    packet = copy sender.compress(0, header)
    if i % (window + 1) == window and receive(edit receiver, packet, header) != :restored {
      return false
    }
  }

  true
}

test "the sequence number wraps around" { expect survives_full_windows(window: 6, packets: 66_000) }

test "a wide window is kept" { expect survives_full_windows(window: 254, packets: 3000) }

test "a stride can change just as a run of losses begins" {
  window = each(wide_windows)
  link = Link([32, 32], window)
  var sender = Compressor(link, refresh_every: none), receiver = Decompressor(link)
  var counter = u64(0)
  for _ in 0..2 * window + 9 {
    counter += 3
    header = counter.be_bytes()
    expect receive(edit receiver, sender.compress(0, header), header) == :restored
  }

  // Each packet is tried on a receiver that has lost all those since the change.
  for lost in 0..=window + 1 {
    counter += 1000
    header = counter.be_bytes()
    var trial = copy receiver
    expected: Outcome = if lost <= window { :restored } else { :refused }
    expect receive(edit trial, sender.compress(0, header), header) == expected
  }
}
