import ./link { Check }

// The longest that a field can be: a patch that has the longest pattern, and then every bit.
test "max_size is just enough for a delta that patches everything at full length" {
  (width, count) = (each(1, 7, 8, 33, 64), each(8, 304))
  link = Link(List.filled(count, width), window: 65_534, flows: 1 << 32, check: each(Check.all))
  var writer = Writer(max_size(link))
  writer.put(0, 1 + link.flow_bits() + link.sequence_bits())
  for index, field in link.fields {
    put_item(edit writer, link, index)
    writer.put_flag(true)
    put_pattern(edit writer, field, Pattern { stride: u64(1) << (width - 1), usual_bits: width })
    put_count(edit writer, field, width)
    writer.put(0, width)
  }

  put_list_end(edit writer)
  put_ending(edit writer, link, 0, 0)
  expect writer.bytes().size == max_size(link)
}

// The ways in which a receiver can be wrong about a packet, apart from its header.
data Mistake { sequence: u16, flow: u8, stride: u64, usual_bits: BitCount }

// If a mistake often changed the check by the same bits, damage to those bits would often hide it.
test "no mistake changes the check by the same bits more often than by chance" (mistake: Mistake) {
  // Of 1,024 tries, chance gives 4 for the weakest check, and next to none for the others.
  (check, limit) = each((Check.crc8, 32), (Check.crc16, 8), (Check.crc32, 3))
  link = Link([64], window: 0, flows: 256, check: check)
  right = Patterns(link, 0)
  var wrong = Patterns(link, mistake.flow)
  wrong.of_field[0] = Pattern { stride: mistake.stride, usual_bits: mistake.usual_bits }
  wrong.summarize(link, mistake.flow)

  // Digests are as short as the check, so two can be equal. That leaves only the header to tell by.
  if mistake.sequence == 0 and wrong.digest == right.digest { return }

  var changes = Map<u32, Int>()
  for sequence in u16(0)..1024 {
    sent = check_of(link, right, sequence, "a header")
    changes.increment(sent ^ check_of(link, wrong, sequence +% mistake.sequence, "a header"))
  }

  for _, count in changes { expect count <= limit }
}
