// The words in which claims speak of bits. None of this is built. Bits go highest first.

import ./lsb { BitCount, mask }

// Past the end, every bit is 0.
pub spec fn is_set(bytes: [u8], at: Int) -> Bool {
  opaque

  0 <= at < 8 * bytes.size and has_bit(bytes[at / 8], 7 - at % 8)
}

// Returns the number that's in `count` bits.
pub spec fn number(bytes: [u8], at: Int, count: BitCount) -> u64 {
  opaque

  decreases count

  if count == 0 { return 0 }
  (number(bytes, at, count - 1) <<% 1) | u64(Int(is_set(bytes, at + count - 1)))
}

pub proof fn number_has_bits(bytes: [u8], at: Int, count: BitCount) {
  decreases count

  claim every k in 0..64 {
    has_bit(number(bytes, at, count), k) == (k < count and is_set(bytes, at + count - 1 - k))
  }

  unfold number(bytes, at, count)
  if count > 0 {
    number_has_bits(bytes, at, count - 1)
    shifted_in(number(bytes, at, count - 1), is_set(bytes, at + count - 1))
  }
}

proof fn shifted_in(word: u64, bit: Bool) {
  claim every k in 0..64 {
    has_bit((word <<% 1) | u64(Int(bit)), k) == if k == 0 { bit } else { has_bit(word, k - 1) }
  } by bits
}

pub proof fn same_bits(a: u64, b: u64) {
  require every k in 0..64 { has_bit(a, k) == has_bit(b, k) }

  claim a == b by bits
}

pub proof fn masked_bits(value: u64, count: BitCount) {
  claim every k in 0..64 {
    has_bit(value & mask(count), k) == (k < count and has_bit(value, k))
  } by bits
}

pub proof fn number_fits(bytes: [u8], at: Int, count: BitCount) {
  claim number(bytes, at, count) <= mask(count)

  value = number(bytes, at, count)
  number_has_bits(bytes, at, count)
  masked_bits(value, count)
  same_bits(value, value & mask(count))
}

pub proof fn same_bytes(a: [u8], b: [u8]) {
  require a.size == b.size, every at in 0..8 * a.size { is_set(a, at) == is_set(b, at) }

  claim a == b

  prove every i in 0..a.size { a[i] == b[i] } by {
    prove every k in 0..64 { has_bit(a[i], k) == has_bit(b[i], k) } by {
      unfold is_set(a, 8 * i + 7 - k)
      unfold is_set(b, 8 * i + 7 - k)
      byte_has_eight_bits(a[i], k)
      byte_has_eight_bits(b[i], k)
    }

    same_bits(a[i], b[i])
  }
}

proof fn byte_has_eight_bits(byte: u8, k: Int) {
  claim if k >= 8 { not has_bit(byte, k) } by bits
}
