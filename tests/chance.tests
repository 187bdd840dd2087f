// A wrong header passes its check only by chance.

import codec
import crc
import random
import tersehead { Check, Compressor, Decompressor, Link }
import /demo/beacon { beacon, beacon_widths }
import ./helpers/checksums { with_crc }
import ./helpers/packets { receive }

// One header is mistaken for another 1,024 times, in a delta and in an acknowledgment. Chance lets
// about 4 of each pass the weakest check, and breaks each limit less than once in a billion runs.
fn expect_chance(link: Link, held: [u8], sent: [u8]) {
  var earlier = Compressor(link, refresh_every: none), sender = copy earlier
  var receiver = Decompressor(link), header = copy held, deltas = 0, acknowledgments = 0
  _ = sender.compress(0, sent)
  for _ in 0..1024 {
    _ = receiver.decompress(earlier.compress(0, held), edit header)
    if is_accepted(edit sender, receiver.acknowledge(0)) { acknowledgments += 1 }
    var trial = copy receiver
    if receive(edit trial, sender.compress(0, sent), sent) is not :refused { deltas += 1 }
  }

  limit = match link.check {
    :crc8 => 22
    :crc16 => 4
    :crc32 => 1
  }

  expect deltas <= limit and acknowledgments <= limit
}

fn is_accepted(edit sender: Compressor, reply: [u8]) -> Bool {
  _ = sender.accept_reply(reply) catch _ { return false }
  true
}

// The ways in which two headers can be alike. Each of them blinds some kind of checksum.
type Likeness =
  | usual_crc
  | any_crc
  | same_sum
  | same_xor
  | repeated
  | swapped
  | two_flips
  | inverted

fn Likeness.pair(self, check: Check, edit rng: random.Rng) -> (List<u8>, List<u8>) {
  size = [1, 2, 4, 8, 16, rng.between(1, 20)][rng.below(6)]
  (a, b) = (rng.bytes(size), rng.bytes(size))
  match self {
    :usual_crc => (with_crc(a, check), with_crc(b, check))
    :any_crc => {
      other = crc.Crc.of(u32.wrap(rng.next()) | 0x8000_0000)
      (
        concat([a, other.update_raw(0, a).le_bytes()]),
        concat([b, other.update_raw(0, b).le_bytes()]),
      )
    }
    :same_sum => (a + [0 -% u8.wrap(a.sum(x => Int(x)))], b + [0 -% u8.wrap(b.sum(x => Int(x)))])
    :same_xor => (a + a.map(x => ~x), b + b.map(x => ~x))
    :repeated => (a + a + a + a, b + b + b + b)
    :swapped => (a + b, b + a)
    :two_flips => {
      var flipped = a + b
      bit = rng.below(8 * size)
      for at in [bit, bit + [1, 8 * size, rng.between(1, 8 * size)][rng.below(3)]] {
        flipped[at / 8] ^= u8(0x80) >> (at % 8)
      }

      (a + b, flipped)
    }
    :inverted => (List.filled(size, u8(0)), List.filled(size, u8(0xff)))
  }
}

test "however alike two headers are, one passes for the other only by chance" (
  seed: u32,
  likeness: Likeness,
  check: Check,
) {
  var rng = random.new(seed)
  (a, b) = likeness.pair(check, edit rng)
  if a == b { return }
  (head, tail) = (rng.bytes(rng.below(10)), rng.bytes(rng.below(10)))
  link = Link([8 * (head.size + a.size + tail.size)], window: 0, check: check)
  expect_chance(link, head + a + tail, head + b + tail)
}

// Tries random headers until two have the same check in a flow's first packet.
fn pair_that_passes(link: Link, edit rng: random.Rng) -> (List<u8>, List<u8>) {
  var seen = Map<List<u8>, List<u8>>()
  loop {
    header = rng.bytes(link.header_size)
    var sender = Compressor(link)
    check = copy sender.compress(0, header).last_items(link.check.size)
    if seen.get(check) is some(other) and other != header { return (other, header) }
    seen[check] = header
  }
}

test "a wrong header that has passed once is no likelier to pass again" (seed: u32) {
  var rng = random.new(seed)
  link = Link([8 * rng.between(3, 40)], window: 0, check: each(Check.crc8, Check.crc16))
  (held, sent) = pair_that_passes(link, edit rng)
  expect_chance(link, held, sent)
}

// It takes about 80,000 headers to find each pair.
test "nor is one that has passed the strongest check" {
  size = each(5, 12, 40)
  var rng = random.new(size)
  link = Link([8 * size], window: 0, check: :crc32)
  (held, sent) = pair_that_passes(link, edit rng)
  expect_chance(link, held, sent)
}

// There are more flows than the weakest check has values. Chance passes each number once in 256.
test "a refresh whose flow number is damaged doesn't keep passing as another flow's" {
  link = Link([64], window: 0, flows: 512, check: :crc8)
  var sender = Compressor(link, refresh_every: 1), receiver = Decompressor(link)
  var header = [u8(0); 8], passes = Map<Int, Int>()
  for _ in 0..64 {
    intact = copy sender.compress(0, "a header")
    for flow in 1..512 {
      var packet = copy intact
      packet.store_be16(0, packet.load_be16(0) | (u16(flow) << 6))
      restored = receiver.decompress(packet, edit header) catch _ { continue }
      passes.increment(restored.flow)
    }
  }

  for _, count in passes { expect count <= 8 }
}

// If two words drew the same masks, a flip in one would undo the same flip in the other.
test "no second flipped bit hides the first, however far along the header it is" {
  link = Link([4096], window: 0, check: :crc32)
  var sender = Compressor(link), receiver = Decompressor(link), header = [u8(1); 512]
  intact = copy sender.compress(0, [u8(0); 512])
  expect intact.size == 519

  // The header follows the packet's kind and its sequence.
  for other in 1..4096 {
    var packet = copy intact
    for bit in [17, 17 + other] { packet[bit / 8] ^= u8(0x80) >> (bit % 8) }
    expect receiver.decompress(packet, edit header) fails :failed_check(0)
  }

  _ = receiver.decompress(intact, edit header)
  expect header == [u8(0); 512]
}

test "damage that passes by chance passes again in the same packet, but not in the next" {
  link = Link(beacon_widths, window: 62)
  var sender = Compressor(link), receiver = Decompressor(link), header = [u8(0); 12]
  first = copy sender.compress(0, beacon(0))
  damaged = codec.from_hex("8000b13377f8b7b7169b80000000006fa7") else panic("it's hex")
  for _ in 0..2 {
    header.fill(0)
    _ = receiver.decompress(damaged, edit header)
    expect codec.hex(header) == "6266eff16f6e2d3700000000"
  }

  second = copy sender.compress(0, beacon(1))
  alike = List.filled_by(second.size, i => second[i] ^ first[i] ^ damaged[i])
  expect receiver.decompress(alike, edit header) fails :failed_check(0)
  _ = receiver.decompress(second, edit header)
  expect header == beacon(1)
}
