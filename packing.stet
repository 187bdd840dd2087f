// Reads and writes fields of up to 64 bits, highest bit first. Packets are bytes. A stored header
// is big-endian words, so that a field takes two aligned loads wherever it starts.

part proofs/packing

import cursor/bits
import ./bitstring { bits_of, is_set, number }
import ./lsb { BitCount, Width, mask }

// Returns how many words a header takes. The last is spare, so that every field's word has a next.
pub fn word_count(byte_count: Size) -> Size { byte_count.ceil_div(8) + 1 }

pub spec fn word_bit(words: [u64], at: Int) -> Bool {
  opaque

  0 <= at < 64 * words.size and has_bit(words[at / 64], 63 - at % 64)
}

// Returns one of a header's words.
pub spec fn word_of(header: [u8], index: Int) -> u64 { number(header, 64 * index, 64) }

// Returns the field that starts at bit `at`.
pub fn get(words: [u64], at: Size, width: Width) -> u64 {
  require at / 64 + 1 < words.size

  extract(words[at / 64], words[at / 64 + 1], at, width)
}

// The same, given the word that the field starts in and the one after it.
pub fn extract(high: u64, low: u64, at: Size, width: Width) -> u64 {
  shift = at % 64
  ((high <<% shift) | (low >> 1 >> (63 - shift))) >> (64 - width)
}

pub spec fn is_flipped(words: [u64], before: [u64], at: Size, width: Width, change: u64) -> Bool {
  words.size == before.size and every bit in 0..64 * words.size {
    word_bit(words, bit)
      == (word_bit(before, bit) != (bit >= at and has_bit(change, at + width - 1 - bit)))
  }
}

// Inverts those bits of a field that are set in `change`.
pub fn flip(edit words: [u64], at: Size, width: Width, change: u64) {
  require at / 64 + 1 < words.size

  claim is_flipped(words, old words, at, width, change) by {
    flips(words, old words, at, width, change)
  }

  shift = at % 64
  top = change <<% (64 - width)
  words[at / 64] ^= top >> shift
  words[at / 64 + 1] ^= top <<% 1 <<% (63 - shift)
}

pub fn set(edit words: [u64], at: Size, width: Width, value: u64) {
  require at / 64 + 1 < words.size

  claim every bit in 0..64 * words.size {
    word_bit(words, bit)
      == if at <= bit < at + width {
        has_bit(value, at + width - 1 - bit)
      } else {
        word_bit(old words, bit)
      }
  } by {
    get_has_bits(old words, at, width)
  }

  flip(edit words, at, width, value ^ get(words, at, width))
}

// Returns one of a header's words. The last is padded with zeros.
pub inline fn load_word(header: [u8], index: Size) -> u64 {
  require 8 * index < header.size

  claim result == word_of(header, index)

  if 8 * index + 8 <= header.size {
    proof loaded_word(header, index)
    header.load_be64(8 * index)
  } else {
    word = header[8 * index..].load_le64_padded()
    proof swapped_word(header, index, word)
    word.swap_bytes()
  }
}

pub spec fn spells(bytes: [u8], words: [u64]) -> Bool {
  bytes.size == 8 * words.size
    and every bit in 0..64 * words.size { is_set(bytes, bit) == word_bit(words, bit) }
}

pub fn to_bytes(words: [u64], edit bytes: [u8]) {
  require bytes.size == 8 * words.size

  claim spells(bytes, words) by {
    prove every bit in 0..64 * words.size { is_set(bytes, bit) == word_bit(words, bit) } by {
      loaded_bit(bytes, 8 * (bit / 64), bit % 64)
    }
  }

  for i, word in words {
    invariant every done in 0..i { bytes.load_be64(8 * done) == words[done] }

    bytes.store_be64(8 * i, word)
  }
}

// Writes packets into a buffer that's made once, which the library's growing writer can't do.
pub type Writer {
  buffer: List<u8>,
  pub readonly position: Size = 0,  // In bits.
  recent: u64 = 0,                  // The bits that were written last.
} where position <= 8 * buffer.size

// In bits.
pub spec fn Writer.capacity(self) -> Int { 8 * (@buffer.size - 8) }

pub spec fn Writer.written(self) -> List<Bool> {
  opaque

  claim result.size == @position

  range_list(0, @position).map(at => @bit(at))
}

// The last byte is read from `recent` until it's whole.
spec fn Writer.bit(self, at: Int) -> Bool {
  if at / 8 < @position / 8 { is_set(@buffer, at) } else { has_bit(@recent, @position - 1 - at) }
}

pub spec fn Writer.has_room(self, count: Int) -> Bool { @position + count <= @capacity() }

// Whether this is the writer `before`, once it has written those bits.
pub spec fn Writer.appended(self, before: Writer, added: [Bool]) -> Bool {
  @capacity() == before.capacity()
    and @position == before.position + added.size
    and @written() == before.written() + added
}

pub fn Writer.new(max_bytes: Size) -> Writer {
  claim result.capacity() == 8 * max_bytes

  // Every write stores a whole word.
  Writer { buffer: List.filled(max_bytes + 8, u8(0)) }
}

pub fn Writer.clear(edit self) { @position = 0 }

// Writes the lowest `count` bits of the value.
pub fn Writer.put(edit self, value: u64, count: BitCount) {
  proved require @has_room(count)

  claim never panics
  claim @appended(old self, bits_of(value, count))

  if count > 32 {
    proof in_halves(value, count)
    @put_short(value >> 32, count - 32)
  }

  @put_short(value, min(count, 32))
}

pub spec fn flag_bits(flag: Bool) -> List<Bool> { bits_of(u64(Int(flag)), 1) }

pub fn Writer.put_flag(edit self, flag: Bool) {
  proved require @has_room(1)

  claim never panics
  claim @appended(old self, flag_bits(flag))

  @put_short(u64(Int(flag)), 1)
}

fn Writer.put_short(edit self, value: u64, count: BitCount) {
  require count <= 32
  proved require @has_room(count)

  claim never panics
  claim @appended(old self, bits_of(value, count)) by { stored(old self, self, value, count) }

  @recent = (@recent <<% count) | (value & mask(count))
  @buffer.store_be64(@position / 8, @recent <<% 1 <<% (63 - @position % 8 - count))
  @position += count
}

// Returns the whole bytes that have been written.
pub fn Writer.bytes(self) -> edit [u8] { @buffer[..@position / 8] }

// Returns all the bytes that a reader reads from.
pub spec fn source(reader: bits.Reader) -> [u8] {
  var ahead = reader
  ahead.skip(reader.remaining()) catch _ { return [] }
  ahead.bytes_read()
}

// Whether this is the reader `before`, once it has read `count` bits.
pub spec fn has_read(reader: bits.Reader, before: bits.Reader, count: Int) -> Bool {
  source(reader) == source(before) and reader.position == before.position + count
}

pub fn read(edit reader: bits.Reader, count: BitCount) -> u64 {
  spec bytes = source(old reader)
  spec at = old reader.position
  claim succeeds == (at + count <= 8 * bytes.size)
  claim if succeeds {
    has_read(reader, old reader, count) and result == number(bytes, at, count)
  }

  proof from_halves(bytes, at, count)
  high = if count > 32 { u64(reader.unsigned(count - 32)) } else { 0 }
  (high << 32) | u64(reader.unsigned(min(count, 32)))
}

pub fn read_flag(edit reader: bits.Reader) -> Bool { read(edit reader, 1) == 1 }
