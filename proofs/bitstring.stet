part of bitstring

pub proof fn number_has_bits(bytes: [u8], at: Int, count: BitCount) {
  decreases count

  claim every k in 0..64 {
    has_bit(number(bytes, at, count), k) == (k < count and is_set(bytes, at + count - 1 - k))
  }

  if count > 0 { number_has_bits(bytes, at, count - 1) }
}

pub proof fn same_bits(a: u64, b: u64) {
  require every k in 0..64 { has_bit(a, k) == has_bit(b, k) }

  claim a == b by bits
}

pub proof fn masked_bits(value: u64, count: BitCount) {
  claim every k in 0..64 {
    has_bit(value & mask(count), k) == (k < count and has_bit(value, k))
  } by bits
}

pub proof fn number_fits(bytes: [u8], at: Int, count: BitCount) {
  claim number(bytes, at, count) <= mask(count)
}

pub proof fn same_bytes(a: [u8], b: [u8]) {
  require a.size == b.size, every at in 0..8 * a.size { is_set(a, at) == is_set(b, at) }

  claim a == b

  prove every i in 0..a.size { a[i] == b[i] } by {
    prove every k in 0..64 { has_bit(a[i], k) == has_bit(b[i], k) }
  }
}

pub proof fn bit_of(value: u64, count: BitCount, i: Int) {
  require 0 <= i < count

  claim bits_of(value, count)[i] == has_bit(value, count - 1 - i)
}

pub proof fn has_both(bytes: [u8], at: Int, first: [Bool], second: [Bool]) {
  claim if has_bits(bytes, at, first + second) {
    has_bits(bytes, at, first) and has_bits(bytes, at + first.size, second)
  }
}

pub proof fn has_number(bytes: [u8], at: Int, value: u64, count: BitCount) {
  claim if has_bits(bytes, at, bits_of(value, count)) {
    0 <= at <= 8 * bytes.size - count and number(bytes, at, count) == value & mask(count)
  }

  if has_bits(bytes, at, bits_of(value, count)) {
    number_has_bits(bytes, at, count)
    prove every k in 0..count { is_set(bytes, at + count - 1 - k) == has_bit(value, k) } by {
      bit_of(value, count, count - 1 - k)
    }

    same_bits(number(bytes, at, count), value & mask(count))
  }
}

// The library's reader speaks of `number_at`.
pub proof fn number_is_the_librarys(bytes: [u8], at: Int, count: BitCount) {
  require count <= 32
  decreases count

  claim number(bytes, at, count) == bits.number_at(bytes, at, count)

  unfold number(bytes, at, count)
  if count > 0 { number_is_the_librarys(bytes, at, count - 1) }
}

pub proof fn same_numbers(a: [u8], b: [u8], at: Int, count: BitCount) {
  require every bit in at..at + count { is_set(a, bit) == is_set(b, bit) }

  claim number(a, at, count) == number(b, at, count)
}

// A number that's in whole bytes has those bytes.
pub proof fn number_has_bytes(bytes: [u8], at: Int, count: Int) {
  require 0 <= at, 0 <= count <= 8, at + count <= bytes.size

  spec whole = number(bytes, 8 * at, 8 * count)
  claim every i in 0..count { bytes[at + i] == u8.wrap(whole >> (8 * (count - 1 - i))) } by {
    byte = u8.wrap(whole >> (8 * (count - 1 - i)))

    same_bits(bytes[at + i], byte)
  }

  number_has_bits(bytes, 8 * at, 8 * count)
}

pub proof fn prefix_has_bits(bytes: [u8], size: Int) {
  require 0 <= size <= bytes.size

  claim every at in 0..8 * size { is_set(bytes[..size], at) == is_set(bytes, at) }
}
