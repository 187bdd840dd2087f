import random
import tersehead { Check, Compressor, Decompressor, Link }
import /demo/beacon { beacon, beacon_widths }
import ./helpers/plain { Context }
import ./helpers/traffic { Settings, Source, damaged }
import ./helpers/packets { is_refresh }

// The weakest check lets some damage through, so this also covers contexts that no sender made.
test "on a bad link, just what the plain decoder accepts is delivered" (seed: u32) {
  set_time_limit(120s)
  var rng = random.new(seed)
  settings = Settings { ..Settings.random(edit rng), check: :crc8 }
  var sender = Compressor(settings.link(), refresh_every: 20)
  var receiver = Decompressor(settings.link()), held = List<Context?>.filled(settings.flows, none)
  var sources = List.filled_by(settings.flows, _ => Source(settings.widths, edit rng))
  var header = List.filled(settings.widths.sum() / 8, u8(0))
  for _ in 0..200 {
    flow = rng.below(settings.flows)
    sent = concat([sender.compress(flow, sources[flow].next(edit rng)), rng.bytes(rng.below(4))])
    for _ in 0..rng.below(4) {
      packet = if rng.chance(0.5) { damaged(sent, edit rng) } else { sent }
      if plain.decode(settings, held, packet) is some((next, payload)) {
        restored = receiver.decompress(packet, edit header)
        expect restored.flow == next.flow and restored.payload == payload
        expect header == plain.header_of(settings, next)
        held[next.flow] = next
      } else {
        before = copy header
        expect receiver.decompress(packet, edit header) fails _
        expect header == before
      }
    }
  }
}

test "no flipped bit or cut gives a wrong header, or keeps the true packet from decoding" {
  widths: List<Int> = [4, 12, 32, 64, 16]
  link = Link(widths, window: 2, flows: 2, check: :crc32)
  var rng = random.new(5)
  var source = Source(widths, edit rng), sender = Compressor(link, refresh_every: 40)
  var receiver = Decompressor(link), header = [u8(0); 16]
  for _ in 0..100 {
    sent = source.next(edit rng)
    packet = copy sender.compress(1, sent)
    for size in 0..packet.size {
      expect receiver.decompress(packet[..size], edit header) fails :truncated
    }

    for bit in 0..8 * packet.size {
      var flipped = copy packet
      flipped[bit / 8] ^= u8(1) << (bit % 8)

      // A few flips only spell the same header another way, as by turning padding into low bits.
      var trial = copy receiver
      restored = trial.decompress(flipped, edit header) catch _ {
        expect receiver.decompress(flipped, edit header) fails _
        continue
      }

      expect header == sent and restored.flow == 1 and restored.payload.is_empty()
    }

    _ = receiver.decompress(packet, edit header)
    expect header == sent
  }
}

test "a refresh that has one flipped bit in its header is always refused" {
  link = Link(beacon_widths, window: 62, check: each(Check.all))
  var sender = Compressor(link), receiver = Decompressor(link), header = [u8(0); 12]
  for i in 0..63 {
    packet = sender.compress(0, beacon(i))
    expect is_refresh(packet)

    // The header follows the packet's kind and its sequence.
    for bit in 17..17 + 96 {
      var flipped = copy packet
      flipped[bit / 8] ^= u8(0x80) >> (bit % 8)
      expect receiver.decompress(flipped, edit header) fails :failed_check(0)
    }

    _ = receiver.decompress(packet, edit header)
  }
}
