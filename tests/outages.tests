// A flow comes back by itself after more losses than its window allows.

import random
import tersehead { Compressor, Decompressor, Link }
import /demo/beacon { beacon, beacon_widths }
import ./helpers/packets { is_refresh, receive }
import ./helpers/traffic { Settings, Source }

test "an outage ends, though every other packet is lost after it" {
  link = Link(beacon_widths, window: 4)
  var sender = Compressor(link), receiver = Decompressor(link), header = [u8(0); 12]
  for i in 0..60_000 {
    packet = sender.compress(0, beacon(i))
    if i >= 20 and (i < 30 or i % 2 == 0) { continue }
    if 31 <= i <= 639 {
      expect receiver.decompress(packet, edit header) fails _
    } else {
      expect receiver.decompress(packet, edit header) succeeds
      expect header == beacon(i)
    }
  }
}

test "an outage ends in time, though every refresh is lost that the window allows" (seed: u32) {
  var rng = random.new(seed)
  settings = Settings { ..Settings.random(edit rng), flows: 1 }
  interval = rng.between(1, 20)
  var sender = Compressor(settings.link(), interval), receiver = Decompressor(settings.link())
  var source = Source(settings.widths, edit rng)
  var header = List.filled(receiver.link.header_size, u8(0))
  outage_start = rng.below(30)
  for i in 0..outage_start + rng.below(100) {
    packet = sender.compress(0, source.next(edit rng))
    if i < outage_start { _ = receiver.decompress(packet, edit header) }
  }

  longest_wait = (settings.window + 1) * interval + settings.window
  var lost = 0, is_alive = false
  for count in 1..=longest_wait + 30 {
    sent = source.next(edit rng)
    packet = sender.compress(0, sent)
    lost = if is_refresh(packet) and lost < settings.window { lost + 1 } else { 0 }
    if lost == 0 { is_alive = receive(edit receiver, packet, sent) is :restored }
    if count >= longest_wait { expect is_alive }
  }
}
