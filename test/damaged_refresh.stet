// Tries every way of damaging part of a first packet's address, which is too slow for an ordinary
// test. A few pass the check by chance, and the packets after those mustn't follow them.

import tersehead { Compressor, Decompressor, Link }
import ../demo/beacon { beacon, beacon_widths }

fn main() {
  expect_repairs(Link(beacon_widths, window: 62), damaged_bytes: 3, most_wrong: 2)
  expect_repairs(Link(beacon_widths, window: 62, check: :crc8), damaged_bytes: 2, most_wrong: 8)
}

fn expect_repairs(link: Link, damaged_bytes: Int, most_wrong: Int) {
  passed = damaged_packets_that_pass(link, damaged_bytes)
  wrong = passed.sum(packet => wrong_headers_after(link, packet))
  Console.print("{link.check}: {passed.size} damaged packets passed, and {wrong} later were wrong")
  if not (200 <= passed.size <= 312) { panic("about 256 damaged packets should pass") }
  if wrong > most_wrong { panic("a damaged address outlasted its packet") }
}

// The damage starts at byte 3.
fn damaged_packets_that_pass(link: Link, damaged_bytes: Int) -> List<List<u8>> {
  var sender = Compressor(link, refresh_every: none), receiver = Decompressor(link)
  intact = copy sender.compress(0, beacon(0))
  var packet = copy intact, header = [u8(0); 12], passed = List<List<u8>>()
  for damage in 1..1 << (8 * damaged_bytes) {
    for i in 0..damaged_bytes { packet[3 + i] = intact[3 + i] ^ u8.wrap(damage >> (8 * i)) }
    _ = receiver.decompress(packet, edit header) catch _ { continue }
    passed.push(packet)
  }

  passed
}

// The receiver acknowledges each packet that it delivers, and asks for a refresh for each other.
fn wrong_headers_after(link: Link, damaged: [u8]) -> Int {
  var sender = Compressor(link, refresh_every: none), receiver = Decompressor(link)
  var header = [u8(0); 12], wrong = 0, refused = 0
  for i in 0..=200 {
    intact = sender.compress(0, beacon(i))
    reply = {
      _ = receiver.decompress(if i == 0 { damaged } else { intact }, edit header)
      if i > 0 and header != beacon(i) { wrong += 1 }
      copy receiver.acknowledge(0)
    } catch tersehead.Refused(_) {
      refused += 1
      copy receiver.request_refresh(0)
    }

    _ = sender.accept_reply(reply)
  }

  if refused > 1 { panic("a request didn't repair the flow") }
  wrong
}
