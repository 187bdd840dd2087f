part of bitstring

pub proof fn number_has_bits(bytes: [u8], at: Int, count: BitCount) {
  decreases count

  claim every k in 0..64 {
    has_bit(number(bytes, at, count), k) == (k < count and is_set(bytes, at + count - 1 - k))
  }

  unfold number(bytes, at, count)
  if count > 0 {
    number_has_bits(bytes, at, count - 1)
    shifted_in(number(bytes, at, count - 1), is_set(bytes, at + count - 1))
  }
}

proof fn shifted_in(word: u64, bit: Bool) {
  claim every k in 0..64 {
    has_bit((word <<% 1) | u64(Int(bit)), k) == if k == 0 { bit } else { has_bit(word, k - 1) }
  } by bits
}

pub proof fn same_bits(a: u64, b: u64) {
  require every k in 0..64 { has_bit(a, k) == has_bit(b, k) }

  claim a == b by bits
}

pub proof fn masked_bits(value: u64, count: BitCount) {
  claim every k in 0..64 {
    has_bit(value & mask(count), k) == (k < count and has_bit(value, k))
  } by bits
}

pub proof fn number_fits(bytes: [u8], at: Int, count: BitCount) {
  claim number(bytes, at, count) <= mask(count)

  value = number(bytes, at, count)
  number_has_bits(bytes, at, count)
  masked_bits(value, count)
  same_bits(value, value & mask(count))
}

pub proof fn same_bytes(a: [u8], b: [u8]) {
  require a.size == b.size, every at in 0..8 * a.size { is_set(a, at) == is_set(b, at) }

  claim a == b

  prove every i in 0..a.size { a[i] == b[i] } by {
    prove every k in 0..64 { has_bit(a[i], k) == has_bit(b[i], k) } by {
      unfold is_set(a, 8 * i + 7 - k)
      unfold is_set(b, 8 * i + 7 - k)
      byte_has_eight_bits(a[i], k)
      byte_has_eight_bits(b[i], k)
    }

    same_bits(a[i], b[i])
  }
}

proof fn byte_has_eight_bits(byte: u8, k: Int) {
  claim if k >= 8 { not has_bit(byte, k) } by bits
}

pub proof fn bit_of(value: u64, count: BitCount, i: Int) {
  require 0 <= i < count

  claim bits_of(value, count)[i] == has_bit(value, count - 1 - i)

  unfold bits_of(value, count)
}

pub proof fn has_both(bytes: [u8], at: Int, first: [Bool], second: [Bool]) {
  claim if has_bits(bytes, at, first + second) {
    has_bits(bytes, at, first) and has_bits(bytes, at + first.size, second)
  }

  unfold has_bits(bytes, at, first + second)
  unfold has_bits(bytes, at, first)
  unfold has_bits(bytes, at + first.size, second)
  prove every i in 0..first.size { first[i] == (first + second)[i] }
  prove every i in 0..second.size { second[i] == (first + second)[first.size + i] }
}

pub proof fn has_number(bytes: [u8], at: Int, value: u64, count: BitCount) {
  claim if has_bits(bytes, at, bits_of(value, count)) {
    0 <= at <= 8 * bytes.size - count and number(bytes, at, count) == value & mask(count)
  }

  if has_bits(bytes, at, bits_of(value, count)) {
    unfold has_bits(bytes, at, bits_of(value, count))
    number_has_bits(bytes, at, count)
    masked_bits(value, count)
    prove every k in 0..count { is_set(bytes, at + count - 1 - k) == has_bit(value, k) } by {
      bit_of(value, count, count - 1 - k)
    }

    same_bits(number(bytes, at, count), value & mask(count))
  }
}

// The library's reader speaks of `number_at`.
pub proof fn number_is_the_librarys(bytes: [u8], at: Int, count: BitCount) {
  require count <= 32
  decreases count

  claim number(bytes, at, count) == bits.number_at(bytes, at, count)

  unfold number(bytes, at, count)
  if count > 0 {
    number_is_the_librarys(bytes, at, count - 1)
    number_fits(bytes, at, count - 1)
    last = at + count - 1
    unfold is_set(bytes, last)
    prove Int(is_set(bytes, last)) == bits.bit_at(bytes, last)
    doubled(number(bytes, at, count - 1), count - 1, is_set(bytes, last))
  }
}

proof fn doubled(value: u64, count: BitCount, bit: Bool) {
  require count <= 32, value <= mask(count)

  claim (value <<% 1) | u64(Int(bit)) == 2 * value + Int(bit) by bits
}

pub proof fn same_numbers(a: [u8], b: [u8], at: Int, count: BitCount) {
  require every bit in at..at + count { is_set(a, bit) == is_set(b, bit) }

  claim number(a, at, count) == number(b, at, count)

  number_has_bits(a, at, count)
  number_has_bits(b, at, count)
  same_bits(number(a, at, count), number(b, at, count))
}

// A number that's in whole bytes has those bytes.
pub proof fn number_has_bytes(bytes: [u8], at: Int, count: Int) {
  require 0 <= at, 0 <= count <= 8, at + count <= bytes.size

  spec whole = number(bytes, 8 * at, 8 * count)
  claim every i in 0..count { bytes[at + i] == u8.wrap(whole >> (8 * (count - 1 - i))) } by {
    byte = u8.wrap(whole >> (8 * (count - 1 - i)))
    prove every k in 0..64 { has_bit(bytes[at + i], k) == has_bit(byte, k) } by {
      bit_of_byte(whole, count - 1 - i, k)
      byte_has_eight_bits(bytes[at + i], k)
      unfold is_set(bytes, 8 * (at + i) + 7 - k)
    }

    same_bits(bytes[at + i], byte)
  }

  number_has_bits(bytes, 8 * at, 8 * count)
}

proof fn bit_of_byte(word: u64, place: Int, k: Int) {
  require 0 <= place < 8, 0 <= k < 64

  claim has_bit(u8.wrap(word >> (8 * place)), k) == (k < 8 and has_bit(word, 8 * place + k)) by bits
}

pub proof fn prefix_has_bits(bytes: [u8], size: Int) {
  require 0 <= size <= bytes.size

  claim every at in 0..8 * size { is_set(bytes[..size], at) == is_set(bytes, at) } by {
    unfold is_set(bytes[..size], at)
    unfold is_set(bytes, at)
  }
}
