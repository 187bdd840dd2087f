import cursor
import random

fn bit_at(bytes: [u8], at: Int) -> u64 { u64(bytes[at / 8] >> (7 - at % 8)) & 1 }

test "a field of any width is read and changed in any place" (seed: u32) {
  var rng = random.new(seed)
  before = rng.bytes(rng.between(8, 25))
  width = rng.between(1, 64)
  at = rng.between(0, 8 * before.size - width)
  var words = List.filled(word_count(before.size), u64(0))
  for i in 0..words.size - 1 { words[i] = load_word(before, i) }

  var value = u64(0)
  for bit in at..at + width { value = (value << 1) | bit_at(before, bit) }
  expect get(words, at, width) == value

  change = rng.next()
  flip(edit words, at, width, change)
  var after = List.filled(8 * words.size, u8(0))
  to_bytes(words, edit after)
  for bit in 0..8 * before.size {
    flipped = if at <= bit < at + width { (change >> (at + width - 1 - bit)) & 1 } else { 0 }
    expect bit_at(after, bit) == bit_at(before, bit) ^ flipped
  }
}

test "bits are written highest first" {
  var writer = Writer(2)
  writer.put_flag(true)
  writer.put(0xf2, 3)
  writer.put(0xabc, 12)
  expect writer.bytes() == [0xaa, 0xbc]
}

test "what's written reads back, even from a buffer that was used before" (
  fields: List<(u64, BitCount)>,
) {
  var writer = Writer(8 * fields.size + 1)
  for _ in fields { writer.put(u64.max_value(), 64) }
  writer.clear()
  for (value, count) in fields { writer.put(value, count) }
  writer.put(0, 7)

  var reader = bits.reader(writer.bytes())
  for (value, count) in fields { expect read(edit reader, count) == value & mask(count) }
  expect read(edit reader, 8) fails cursor.Error { .. }
}
