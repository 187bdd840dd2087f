import random
import ./patterns { Patterns }
import ./lsb { BitCount }

test "the CRCs give their published check values" {
  expect request_crc(:crc8, 0xff, "123456789") == 0xd0
  expect request_crc(:crc16, 0xffff, "123456789") == 0x6f91
  expect ~request_crc(:crc32, 0xffff_ffff, "123456789") == 0xe306_9283
}

test "every bit of the window and of the number of flows is in the fingerprint" {
  base = Link([8], window: 0, flows: 1, check: :crc32).fingerprint
  for bit in 0..16 { expect Link([8], 1 << bit, 1, :crc32).fingerprint != base }
  for bit in 0..32 {
    expect Link([8], 0, (1 << bit) + 1, :crc32).fingerprint != base
  }
}

test "every bit of the flow's number is in the digest" {
  link = Link([8], window: 0, flows: 1 << 32, check: :crc32)
  for bit in 0..32 {
    expect Patterns(link, 1 << bit).digest != Patterns(link, 0).digest
  }
}

// The ways in which a receiver can be wrong about a packet, apart from its header.
data Mistake { sequence: u16, flow: u8, stride: u64, usual_bits: BitCount }

// If a mistake often changed the check by the same bits, damage to those bits would often hide it.
test "no mistake changes the check by the same bits more often than by chance" (mistake: Mistake) {
  // Of 1,024 tries, chance gives 4 for the weakest check, and next to none for the others.
  (check, limit) = each((Check.crc8, 32), (Check.crc16, 8), (Check.crc32, 3))
  link = Link([64], window: 0, flows: 256, check: check)
  right = Patterns(link, 0)
  var wrong = Patterns(link, mistake.flow)
  wrong.of_field[0] = Pattern { stride: mistake.stride, usual_bits: mistake.usual_bits }
  wrong.summarize(link, mistake.flow)

  if mistake == Mistake { sequence: 0, flow: 0, stride: 0, usual_bits: 0 } { return }

  var changes = Map<u32, Int>()
  for sequence in u16(0)..1024 {
    sent = header_check(link, right.digest, sequence, "a header")
    changes.increment(
      sent ^ header_check(link, wrong.digest, sequence +% mistake.sequence, "a header")
    )
  }

  for _, count in changes { expect count <= limit }
}

type Difference = window | flows | flow | stride

// Returns the checks of 16 packets, for the nth of many contexts that differ in one way.
fn checks_with(difference: Difference, n: Int, check: Check) -> List<u32> {
  link = Link(
    [64],
    if difference is :window { n } else { 0 },
    if difference is :flows { n } else { 1 << 32 },
    check,
  )
  flow = if difference is :flow { n } else { 0 }
  var patterns = Patterns(link, flow)
  if difference is :stride { patterns.of_field[0] = Pattern { stride: u64(n) } }
  patterns.summarize(link, flow)
  List.filled_by(16, sequence => header_check(link, patterns.digest, u16(sequence), "a header"))
}

// Among 1,000 of them, several share the check of any one packet.
test "no two links, flows or patterns share the check of packet after packet" {
  (difference, check) = (each(Difference.all), each(Check.crc8, Check.crc16))
  var rng = random.new(1)
  numbers = Set.of(
    List.filled_by(1000, _ => rng.between(1, if difference is :window { 65_534 } else { 1 << 31 }))
  )
  expect Set.of(numbers.map(n => checks_with(difference, n, check))).size == numbers.size
}
