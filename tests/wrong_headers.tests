// A wrong header passes its check only by chance, whether it comes from damage, a stale context or
// an end whose link differs. checks.tests has the tests of the check's parts.

import codec
import crc
import random
import tersehead { Check, Compressor, Decompressor, Link }
import /demo/beacon { beacon, beacon_widths }
import ./helpers/checksums { with_crc }
import ./helpers/ends { Ends }
import ./helpers/packets { is_refresh, receive }
import ./helpers/traffic { Source }

test "no flipped bit or cut gives a wrong header, or keeps the true packet from decoding" {
  widths: List<Int> = [4, 12, 32, 64, 16]
  link = Link(widths, window: 2, flows: 2, check: :crc32)
  var rng = random.new(5)
  var source = Source(widths, edit rng), sender = Compressor(link, refresh_every: 40)
  var receiver = Decompressor(link), header = [u8(0); 16]
  for _ in 0..100 {
    sent = source.next(edit rng)
    packet = copy sender.compress(1, sent)
    for size in 0..packet.size {
      expect receiver.decompress(packet[..size], edit header) fails :truncated
    }

    for bit in 0..8 * packet.size {
      var flipped = copy packet
      flipped[bit / 8] ^= u8(1) << (bit % 8)

      // A few flips only spell the same header another way, as by turning padding into low bits.
      var trial = copy receiver
      restored = trial.decompress(flipped, edit header) catch _ {
        expect receiver.decompress(flipped, edit header) fails _
        continue
      }

      expect header == sent and restored.flow == 1 and restored.payload.is_empty()
    }

    _ = receiver.decompress(packet, edit header)
    expect header == sent
  }
}

test "a refresh that has one flipped bit in its header is always refused" {
  link = Link(beacon_widths, window: 62, check: each(Check.all))
  var sender = Compressor(link), receiver = Decompressor(link), header = [u8(0); 12]
  for i in 0..63 {
    packet = sender.compress(0, beacon(i))
    expect is_refresh(packet)

    // The header follows the packet's kind and its sequence.
    for bit in 17..17 + 96 {
      var flipped = copy packet
      flipped[bit / 8] ^= u8(0x80) >> (bit % 8)
      expect receiver.decompress(flipped, edit header) fails :failed_check(0)
    }

    _ = receiver.decompress(packet, edit header)
  }
}

test "a packet that's damaged into another flow's is refused" {
  link = Link([32, 32], window: 0, flows: 1 << 10, check: :crc32)
  var sender = Compressor(link), receiver = Decompressor(link)
  packet = copy sender.compress(0, "constant")
  for bit in 1..=10 {
    var damaged = copy packet
    damaged[bit / 8] ^= u8(0x80) >> (bit % 8)
    expect receive(edit receiver, damaged, "constant") == :refused
  }

  expect receive(edit receiver, packet, "constant") == :restored
}

test "ends that disagree about the flows or the window deliver nothing" {
  // These all give the packet the same layout, so only the check can tell.
  var sender = Compressor(Link([32, 32], window: 700, flows: 700, check: :crc32))
  packet = copy sender.compress(0, "constant")
  other = each(701, 704, 716, 956)
  (window, flows) = each((other, 700), (700, other))
  var receiver = Decompressor(Link([32, 32], window, flows, check: :crc32))
  expect receive(edit receiver, packet, "constant") == :refused
}

// Returns the widths of a 40-byte header that has a 32-bit number at byte `at`.
fn widths_around(at: Int) -> List<Int> { [8 * at, 32, 8 * (36 - at)].filter(width => width > 0) }

fn header_with(number: Int, at: Int) -> [u8; 40] {
  var header = [u8(7); 40]
  header.store_be32(at, u32.wrap(number))
  header
}

// These deltas have 6 bits of the sequence, so 64 packets later, only the check can refuse one.
test "after an outage, a counter's wrong value doesn't pass its check" {
  link = Link(widths_around(14), window: 4)
  var sender = Compressor(link), receiver = Decompressor(link), wrong = 0
  for i in 0..32 * 128 {
    sent = header_with(1448 * i, at: 14)
    packet = sender.compress(0, sent)
    if 10 <= i % 128 < 15 { continue }
    if receive(edit receiver, packet, sent) is :wrong { wrong += 1 }
  }

  expect wrong == 0
}

// A delta here fills its byte, with one bit of the sequence, so only the check notices two losses.
test "wherever a counter is, about one outage in 256 fools the weakest check" {
  at = each(0..=36)
  link = Link(widths_around(at), window: 0, flows: 32, check: :crc8)
  for shift in 0..8 {
    var sender = Compressor(link, refresh_every: 4), receiver = Decompressor(link), wrong = 0
    for i in 0..4 * 256 {
      sent = header_with(i << shift, at)
      packet = sender.compress(0, sent)
      if i % 4 is 1 | 2 { continue }
      if receive(edit receiver, packet, sent) is :wrong { wrong += 1 }
    }

    expect wrong <= 10
  }
}

// Two flows take turns, and their headers differ by `gap`. Each of the first's packets is also
// tried with the second's number.
fn wrong_after_swaps(link: Link, at: Int, gap: Int, rounds: Int) -> Int {
  require link.flows == 2

  var sender = Compressor(link), receiver = Decompressor(link), header = [u8(0); 40], wrong = 0
  for _ in 0..rounds {
    var packet = copy sender.compress(0, header_with(0, at)), trial = copy receiver
    packet[0] ^= 0x40
    if receive(edit trial, packet, header_with(0, at)) is :wrong { wrong += 1 }
    _ = receiver.decompress(sender.compress(1, header_with(gap, at)), edit header)
  }

  wrong
}

test "a flipped bit seldom gives a packet another flow's header" {
  link = Link(widths_around(10), window: 4, flows: 2, check: :crc8)
  expect wrong_after_swaps(link, at: 10, gap: 0x8000, rounds: 256) <= 4
}

// One header is mistaken for another 1,024 times, in a delta and in an acknowledgment. Chance lets
// about 4 of each pass the weakest check, and breaks each limit less than once in a billion runs.
fn expect_chance(link: Link, held: [u8], sent: [u8]) {
  var earlier = Compressor(link, refresh_every: none), sender = copy earlier
  var receiver = Decompressor(link), header = copy held, deltas = 0, acknowledgments = 0
  _ = sender.compress(0, sent)
  for _ in 0..1024 {
    _ = receiver.decompress(earlier.compress(0, held), edit header)
    if is_accepted(edit sender, receiver.acknowledge(0)) { acknowledgments += 1 }
    var trial = copy receiver
    if receive(edit trial, sender.compress(0, sent), sent) is not :refused { deltas += 1 }
  }

  limit = match link.check {
    :crc8 => 22
    :crc16 => 4
    :crc32 => 1
  }

  expect deltas <= limit and acknowledgments <= limit
}

fn is_accepted(edit sender: Compressor, reply: [u8]) -> Bool {
  _ = sender.accept_reply(reply) catch _ { return false }
  true
}

// The ways in which two headers can be alike. Each of them blinds some kind of checksum.
type Likeness =
  | usual_crc
  | any_crc
  | same_sum
  | same_xor
  | repeated
  | swapped
  | two_flips
  | inverted

fn Likeness.pair(self, check: Check, edit rng: random.Rng) -> (List<u8>, List<u8>) {
  size = [1, 2, 4, 8, 16, rng.between(1, 20)][rng.below(6)]
  (a, b) = (rng.bytes(size), rng.bytes(size))
  match self {
    :usual_crc => (with_crc(a, check), with_crc(b, check))
    :any_crc => {
      other = crc.Crc.of(u32.wrap(rng.next()) | 0x8000_0000)
      (
        concat([a, other.update_raw(0, a).le_bytes()]),
        concat([b, other.update_raw(0, b).le_bytes()]),
      )
    }
    :same_sum => (a + [0 -% u8.wrap(a.sum(x => Int(x)))], b + [0 -% u8.wrap(b.sum(x => Int(x)))])
    :same_xor => (a + a.map(x => ~x), b + b.map(x => ~x))
    :repeated => (a + a + a + a, b + b + b + b)
    :swapped => (a + b, b + a)
    :two_flips => {
      var flipped = a + b
      bit = rng.below(8 * size)
      for at in [bit, bit + [1, 8 * size, rng.between(1, 8 * size)][rng.below(3)]] {
        flipped[at / 8] ^= u8(0x80) >> (at % 8)
      }

      (a + b, flipped)
    }
    :inverted => (List.filled(size, u8(0)), List.filled(size, u8(0xff)))
  }
}

test "however alike two headers are, one passes for the other only by chance" (
  seed: u32,
  likeness: Likeness,
  check: Check,
) {
  var rng = random.new(seed)
  (a, b) = likeness.pair(check, edit rng)
  if a == b { return }
  (head, tail) = (rng.bytes(rng.below(10)), rng.bytes(rng.below(10)))
  link = Link([8 * (head.size + a.size + tail.size)], window: 0, check: check)
  expect_chance(link, head + a + tail, head + b + tail)
}

// Tries random headers until two have the same check in a flow's first packet.
fn pair_that_passes(link: Link, edit rng: random.Rng) -> (List<u8>, List<u8>) {
  var seen = Map<List<u8>, List<u8>>()
  loop {
    header = rng.bytes(link.header_size)
    var sender = Compressor(link)
    check = copy sender.compress(0, header).last_items(link.check.size)
    if seen.get(check) is some(other) and other != header { return (other, header) }
    seen[check] = header
  }
}

test "a wrong header that has passed once is no likelier to pass again" (seed: u32) {
  var rng = random.new(seed)
  link = Link([8 * rng.between(3, 40)], window: 0, check: each(Check.crc8, Check.crc16))
  (held, sent) = pair_that_passes(link, edit rng)
  expect_chance(link, held, sent)
}

// It takes about 80,000 headers to find each pair.
test "nor is one that has passed the strongest check" {
  size = each(5, 12, 40)
  var rng = random.new(size)
  link = Link([8 * size], window: 0, check: :crc32)
  (held, sent) = pair_that_passes(link, edit rng)
  expect_chance(link, held, sent)
}

// There are more flows than the weakest check has values. Chance passes each number once in 256.
test "a refresh whose flow number is damaged doesn't keep passing as another flow's" {
  link = Link([64], window: 0, flows: 512, check: :crc8)
  var sender = Compressor(link, refresh_every: 1), receiver = Decompressor(link)
  var header = [u8(0); 8], passes = Map<Int, Int>()
  for _ in 0..64 {
    intact = copy sender.compress(0, "a header")
    for flow in 1..512 {
      var packet = copy intact
      packet.store_be16(0, packet.load_be16(0) | (u16(flow) << 6))
      restored = receiver.decompress(packet, edit header) catch _ { continue }
      passes.increment(restored.flow)
    }
  }

  for _, count in passes { expect count <= 8 }
}

// If two words drew the same masks, a flip in one would undo the same flip in the other.
test "no second flipped bit hides the first, however far along the header it is" {
  link = Link([4096], window: 0, check: :crc32)
  var sender = Compressor(link), receiver = Decompressor(link), header = [u8(1); 512]
  intact = copy sender.compress(0, [u8(0); 512])
  expect intact.size == 519

  // The header follows the packet's kind and its sequence.
  for other in 1..4096 {
    var packet = copy intact
    for bit in [17, 17 + other] { packet[bit / 8] ^= u8(0x80) >> (bit % 8) }
    expect receiver.decompress(packet, edit header) fails :failed_check(0)
  }

  _ = receiver.decompress(intact, edit header)
  expect header == [u8(0); 512]
}

test "damage that passes by chance passes again in the same packet, but not in the next" {
  link = Link(beacon_widths, window: 62)
  var sender = Compressor(link), receiver = Decompressor(link), header = [u8(0); 12]
  first = copy sender.compress(0, beacon(0))
  damaged = codec.from_hex("8000b13377f8b7b7169b80000000006fa7") else panic("it's hex")
  for _ in 0..2 {
    header.fill(0)
    _ = receiver.decompress(damaged, edit header)
    expect codec.hex(header) == "6266eff16f6e2d3700000000"
  }

  second = copy sender.compress(0, beacon(1))
  alike = List.filled_by(second.size, i => second[i] ^ first[i] ^ damaged[i])
  expect receiver.decompress(alike, edit header) fails :failed_check(0)
  _ = receiver.decompress(second, edit header)
  expect header == beacon(1)
}

// The receiver is left with an old address, and each header ends in its address's CRC.
fn old_header() -> List<u8> { with_crc("beacon-7", :crc16) }

fn new_header() -> List<u8> { with_crc("harbor-2", :crc16) }

// The sender restarts with a new header, and loses one more packet than a window of 4 allows.
fn after_restart(link: Link, before: [u8], after: [u8]) -> Text {
  var ends = Ends.on(link, refresh_every: 128)
  expect ends.marks(before, 20) == ".".repeat(20)
  ends.restart_sender()
  ends.lose(after, 5)
  ends.marks(after, 295)
}

test "a new address whose first run is lost is refused until its next refresh" {
  expect after_restart(Link([64, 16], window: 4), old_header(), new_header())
    == "x".repeat(127) + ".".repeat(168)
}

test "an acknowledgment of the old address doesn't end the new one's run" {
  var ends = Ends.on(Link([64, 16], window: 62), refresh_every: 128)
  expect ends.marks(old_header(), 3) == "..."
  stale = ends.acknowledgment()
  ends.restart_sender()
  ends.lose(new_header(), 3)
  expect ends.sender.accept_reply(stale) fails :failed_check(0)
  expect ends.marks(new_header(), 297) == ".".repeat(297)
}

test "after a repeat of the old address's refresh, the new one is refused until its next" {
  var ends = Ends.on(Link([64, 16], window: 62), refresh_every: 128), header = [u8(0); 10]
  first = copy ends.sender.compress(0, old_header())
  _ = ends.receiver.decompress(first, edit header)
  ends.accept(ends.acknowledgment())
  expect ends.marks(new_header(), 1) == "."
  ends.accept(ends.acknowledgment())

  _ = ends.receiver.decompress(first, edit header)
  expect ends.marks(new_header(), 300) == "x".repeat(127) + ".".repeat(173)
}

test "after a fresh start and a whole lap of losses, the new address waits for a refresh" {
  var ends = Ends.on(Link([64, 16], window: 4), refresh_every: 128)
  expect ends.marks(old_header(), 20) == ".".repeat(20)
  ends.sender.start_afresh(0)
  ends.lose(new_header(), 65_536)
  expect ends.marks(new_header(), 300) == "x".repeat(4) + ".".repeat(296)
}

// Each outage gives the check about 10 tries, so chance fools the weakest in about 40 of them.
test "of 1,000 pairs of addresses, few are mistaken for each other" {
  (check, limit) = each((Check.crc8, 80), (Check.crc16, 5), (Check.crc32, 0))
  tail = each("", "tail")
  link =
    Link([64, 8 * check.size, 8 * tail.size].filter(width => width > 0), window: 4, check: check)
  var rng = random.new(1), fooled = 0
  for _ in 0..1000 {
    before = concat([with_crc(rng.bytes(8), check), tail])
    after = concat([with_crc(rng.bytes(8), check), tail])
    if after_restart(link, before, after).has('!') { fooled += 1 }
  }

  expect fooled <= limit
}
