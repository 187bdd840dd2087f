// How often a wrong header passes its check.

import tersehead { Compressor, Decompressor, Link }
import ./helpers/packets { receive }

// Returns the widths of a 40-byte header that has a 32-bit number at byte `at`.
fn widths_around(at: Int) -> List<Int> { [8 * at, 32, 8 * (36 - at)].filter(width => width > 0) }

fn header_with(number: Int, at: Int) -> [u8; 40] {
  var header = [u8(7); 40]
  header.store_be32(at, u32.wrap(number))
  header
}

// These deltas have 6 bits of the sequence, so 64 packets later, only the check can refuse one.
test "after an outage, a counter's wrong value doesn't pass its check" {
  link = Link(widths_around(14), window: 4)
  var sender = Compressor(link), receiver = Decompressor(link), wrong = 0
  for i in 0..32 * 128 {
    sent = header_with(1448 * i, at: 14)
    packet = sender.compress(0, sent)
    if 10 <= i % 128 < 15 { continue }
    if receive(edit receiver, packet, sent) is :wrong { wrong += 1 }
  }

  expect wrong == 0
}

// A delta here fills its byte, with one bit of the sequence, so only the check notices two losses.
test "wherever a counter is, about one outage in 256 fools the weakest check" {
  at = each(0..=36)
  link = Link(widths_around(at), window: 0, flows: 32, check: :crc8)
  for shift in 0..8 {
    var sender = Compressor(link, refresh_every: 4), receiver = Decompressor(link), wrong = 0
    for i in 0..4 * 256 {
      sent = header_with(i << shift, at)
      packet = sender.compress(0, sent)
      if i % 4 is 1 | 2 { continue }
      if receive(edit receiver, packet, sent) is :wrong { wrong += 1 }
    }

    expect wrong <= 10
  }
}

// Two flows take turns, and their headers differ by `gap`. Each of the first's packets is also
// tried with the second's number.
fn wrong_after_swaps(link: Link, at: Int, gap: Int, rounds: Int) -> Int {
  require link.flows == 2

  var sender = Compressor(link), receiver = Decompressor(link), header = [u8(0); 40], wrong = 0
  for _ in 0..rounds {
    var packet = copy sender.compress(0, header_with(0, at)), trial = copy receiver
    packet[0] ^= 0x40
    if receive(edit trial, packet, header_with(0, at)) is :wrong { wrong += 1 }
    _ = receiver.decompress(sender.compress(1, header_with(gap, at)), edit header)
  }

  wrong
}

test "a flipped bit seldom gives a packet another flow's header" {
  link = Link(widths_around(10), window: 4, flows: 2, check: :crc8)
  expect wrong_after_swaps(link, at: 10, gap: 0x8000, rounds: 256) <= 4
}
