part of packing

pub proof fn xor_bit(a: u64, b: u64, k: Int) {
  claim has_bit(a ^ b, k) == (has_bit(a, k) != has_bit(b, k)) by bits
}

pub proof fn or_bit(a: u64, b: u64, k: Int) {
  claim has_bit(a | b, k) == (has_bit(a, k) or has_bit(b, k)) by bits
}

proof fn left_bit(word: u64, shift: Int, k: Int) {
  require 0 <= shift < 64, -200 < k < 200

  claim has_bit(word <<% shift, k) == (k < 64 and has_bit(word, k - shift)) by bits
}

pub proof fn right_bit(word: u64, shift: Int, k: Int) {
  require 0 <= shift < 64, -200 < k < 200

  claim has_bit(word >> shift, k) == (k >= 0 and has_bit(word, k + shift)) by bits
}

proof fn extracted_bit(high: u64, low: u64, at: Size, width: Width, k: Int) {
  require 0 <= k < 64

  spec place = at % 64 + width - 1 - k
  claim has_bit(extract(high, low, at, width), k)
    == (k < width
      and if place < 64 { has_bit(high, 63 - place) } else { has_bit(low, 127 - place) })

  shift = at % 64
  top = k + 64 - width
  right_bit((high <<% shift) | (low >> 1 >> (63 - shift)), 64 - width, k)
  or_bit(high <<% shift, low >> 1 >> (63 - shift), top)
  left_bit(high, shift, top)
  right_bit(low >> 1, 63 - shift, top)
  right_bit(low, 1, top + 63 - shift)
}

pub proof fn get_has_bits(words: [u64], at: Size, width: Width) {
  require at / 64 + 1 < words.size

  claim every k in 0..64 {
    has_bit(get(words, at, width), k) == (k < width and word_bit(words, at + width - 1 - k))
  }
}

// A field that's taken from a header's words is the one in its bytes.
pub proof fn extracts_number(header: [u8], at: Size, width: Width) {
  spec field = extract(word_of(header, at / 64), word_of(header, at / 64 + 1), at, width)
  claim field == number(header, at, width)

  bitstring.number_has_bits(header, 64 * (at / 64), 64)
  bitstring.number_has_bits(header, 64 * (at / 64 + 1), 64)
  bitstring.number_has_bits(header, at, width)
  prove every k in 0..64 { has_bit(field, k) == has_bit(number(header, at, width), k) } by {
    extracted_bit(word_of(header, at / 64), word_of(header, at / 64 + 1), at, width, k)
  }

  bitstring.same_bits(field, number(header, at, width))
}

proof fn flips(words: [u64], before: [u64], at: Size, width: Width, change: u64) {
  spec first = at / 64
  spec high = change <<% (64 - width) >> (at % 64)
  spec low = change <<% (64 - width) <<% 1 <<% (63 - at % 64)

  require first + 1 < before.size
  require words == before
    .with_item_at(first, before[first] ^ high)
    .with_item_at(first + 1, before[first + 1] ^ low)

  claim is_flipped(words, before, at, width, change)

  prove every bit in 0..64 * words.size {
    word_bit(words, bit)
      == (word_bit(before, bit) != (bit >= at and has_bit(change, at + width - 1 - bit)))
  } by {
    placed_bits(at % 64, width, change, bit % 64)
    xor_bit(before[first], high, 63 - bit % 64)
    xor_bit(before[first + 1], low, 63 - bit % 64)
  }
}

// Where the bits of a change land in the two words that `flip` edits.
proof fn placed_bits(shift: Int, width: Width, change: u64, bit: Int) {
  require 0 <= shift < 64, 0 <= bit < 64

  spec top = change <<% (64 - width)
  claim has_bit(top >> shift, 63 - bit)
    == (bit >= shift and has_bit(change, shift + width - 1 - bit))
  claim has_bit(top <<% 1 <<% (63 - shift), 63 - bit) == has_bit(change, shift + width - 65 - bit)

  right_bit(top, shift, 63 - bit)
  left_bit(change, 64 - width, 63 - bit + shift)
  left_bit(top <<% 1, 63 - shift, 63 - bit)
  left_bit(top, 1, shift - bit)
  left_bit(change, 64 - width, shift - bit - 1)
}

proof fn loaded_bit(bytes: [u8], at: Int, bit: Int) {
  require 0 <= at, at + 8 <= bytes.size, 0 <= bit < 64

  claim has_bit(bytes.load_be64(at), 63 - bit) == is_set(bytes, 8 * at + bit)

  word = bytes.load_be64(at)
  prove u8.wrap(word >> (56 - 8 * (bit / 8))) == bytes[at + bit / 8]
}

proof fn loaded_word(header: [u8], index: Int) {
  require 0 <= index, 8 * index + 8 <= header.size

  claim header.load_be64(8 * index) == word_of(header, index)

  word = header.load_be64(8 * index)
  bitstring.number_has_bits(header, 64 * index, 64)
  prove every k in 0..64 { has_bit(word, k) == has_bit(word_of(header, index), k) } by {
    loaded_bit(header, 8 * index, 63 - k)
  }
}

proof fn swapped_word(header: [u8], index: Int, word: u64) {
  require 0 <= index, 8 * index < header.size
  require every k in 0..8 {
    u8.wrap(word >> (8 * k)) == (header[8 * index..].get(k) else 0)
  }

  claim word.swap_bytes() == word_of(header, index)

  bitstring.number_has_bits(header, 64 * index, 64)
  prove every k in 0..64 {
    has_bit(word.swap_bytes(), k) == has_bit(word_of(header, index), k)
  } by {
    prove has_bit(word.swap_bytes(), k)
      == has_bit(u8.wrap(word >> (8 * (7 - k / 8))), k % 8) by bits
    unfold is_set(header, 64 * index + 63 - k)
  }

  bitstring.same_bits(word.swap_bytes(), word_of(header, index))
}

proof fn in_halves(value: u64, count: BitCount) {
  require count > 32

  spec halves = bits_of(value >> 32, count - 32) + bits_of(value, 32)
  claim bits_of(value, count) == halves

  prove every i in 0..count { bits_of(value, count)[i] == halves[i] } by {
    right_bit(value, 32, count - 33 - i)
  }
}

// What `put_short` does to the bits that have been written.
proof fn stored(before: Writer, after: Writer, value: u64, count: BitCount) {
  spec byte = before.position / 8
  spec word = after.recent <<% 1 <<% (63 - before.position % 8 - count)

  require count <= 32, after.position == before.position + count
  require after.recent == (before.recent <<% count) | (value & mask(count))
  require after.buffer[..byte] == before.buffer[..byte], after.buffer.load_be64(byte) == word

  spec expected = before.written() + bits_of(value, count)
  claim after.written() == expected

  unfold before.written()
  bitstring.masked_bits(value, count)
  prove every at in 0..after.position { after.bit(at) == expected[at] } by {
    if at < 8 * byte {
      prove after.buffer[..byte][at / 8] == before.buffer[..byte][at / 8]
    } else {
      k = after.position - 1 - at
      loaded_bit(after.buffer, byte, at - 8 * byte)
      prove after.bit(at) == has_bit(after.recent, k)
      if at >= before.position { bitstring.bit_of(value, count, at - before.position) }
    }
  }
}

// The bytes that a writer gives have its bits, whatever is put after them.
pub proof fn bytes_are_written(writer: Writer, rest: [u8]) {
  require writer.position % 8 == 0

  claim bitstring.has_bits(writer.bytes() + rest, 0, writer.written())
}

proof fn from_halves(bytes: [u8], at: Int, count: BitCount) {
  spec extra = max(count - 32, 0)
  spec high = number(bytes, at, extra)
  spec low = number(bytes, at + extra, count - extra)
  claim high == bits.number_at(bytes, at, extra) and high <= 0xffff_ffff
  claim low == bits.number_at(bytes, at + extra, count - extra)
  claim number(bytes, at, count) == (high <<% 32) | low

  bitstring.number_is_the_librarys(bytes, at, extra)
  bitstring.number_fits(bytes, at, extra)
  bitstring.number_has_bits(bytes, at, extra)
  bitstring.number_has_bits(bytes, at + extra, count - extra)
  bitstring.number_has_bits(bytes, at, count)

  bitstring.same_bits(number(bytes, at, count), (high <<% 32) | low)
}
