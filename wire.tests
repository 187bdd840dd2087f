import random
import ./link { Check }

// The longest that a field can be: a patch that has the longest pattern, and then every bit.
test "max_size is just enough for a delta that patches everything at full length" {
  (width, count) = (each(1, 7, 8, 33, 64), each(8, 304))
  link = Link(List.filled(count, width), window: 65_534, flows: 1 << 32, check: each(Check.all))
  var writer = Writer(max_size(link))
  writer.put(0, 1 + link.flow_bits() + link.sequence_bits())
  for index, field in link.fields {
    put_item(edit writer, link, index)
    writer.put_flag(true)
    put_pattern(edit writer, field, Pattern { stride: u64(1) << (width - 1), usual_bits: width })
    put_count(edit writer, field, width)
    writer.put(0, width)
  }

  put_list_end(edit writer)
  put_ending(edit writer, link, 0, 0)
  expect writer.bytes().size == max_size(link)
}

// The ways in which a receiver can be wrong about a packet, apart from its header.
data Mistake { sequence: u16, flow: u8, stride: u64, usual_bits: BitCount }

// If a mistake often changed the check by the same bits, damage to those bits would often hide it.
test "no mistake changes the check by the same bits more often than by chance" (mistake: Mistake) {
  // Of 1,024 tries, chance gives 4 for the weakest check, and next to none for the others.
  (check, limit) = each((Check.crc8, 32), (Check.crc16, 8), (Check.crc32, 3))
  link = Link([64], window: 0, flows: 256, check: check)
  right = Patterns(link, 0)
  var wrong = Patterns(link, mistake.flow)
  wrong.of_field[0] = Pattern { stride: mistake.stride, usual_bits: mistake.usual_bits }
  wrong.summarize(link, mistake.flow)

  if mistake == Mistake { sequence: 0, flow: 0, stride: 0, usual_bits: 0 } { return }

  var changes = Map<u32, Int>()
  for sequence in u16(0)..1024 {
    sent = check_of(link, right, sequence, "a header")
    changes.increment(sent ^ check_of(link, wrong, sequence +% mistake.sequence, "a header"))
  }

  for _, count in changes { expect count <= limit }
}

type Difference = window | flows | flow | stride

// Returns the checks of 16 packets, for the nth of many contexts that differ in one way.
fn checks_with(difference: Difference, n: Int, check: Check) -> List<u32> {
  link = Link(
    [64],
    if difference is :window { n } else { 0 },
    if difference is :flows { n } else { 1 << 32 },
    check,
  )
  flow = if difference is :flow { n } else { 0 }
  var patterns = Patterns(link, flow)
  if difference is :stride { patterns.of_field[0] = Pattern { stride: u64(n) } }
  patterns.summarize(link, flow)
  List.filled_by(16, sequence => check_of(link, patterns, u16(sequence), "a header"))
}

// Among 1,000 of them, several share the check of any one packet.
test "no two links, flows or patterns share the check of packet after packet" {
  (difference, check) = (each(Difference.all), each(Check.crc8, Check.crc16))
  var rng = random.new(1)
  numbers = Set.of(
    List.filled_by(1000, _ => rng.between(1, if difference is :window { 65_534 } else { 1 << 31 }))
  )
  expect Set.of(numbers.map(n => checks_with(difference, n, check))).size == numbers.size
}
