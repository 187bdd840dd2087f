// The words in which claims speak of bits. None of this is built. Bits go highest first.

part proofs/bitstring

import cursor/bits
import ./lsb { BitCount, mask }

// Past the end, every bit is 0.
pub spec fn is_set(bytes: [u8], at: Int) -> Bool {
  opaque

  0 <= at < 8 * bytes.size and has_bit(bytes[at / 8], 7 - at % 8)
}

// Returns the number that's in `count` bits.
pub spec fn number(bytes: [u8], at: Int, count: BitCount) -> u64 {
  opaque

  decreases count

  if count == 0 { return 0 }
  (number(bytes, at, count - 1) <<% 1) | u64(Int(is_set(bytes, at + count - 1)))
}

// Returns the lowest `count` bits of the value.
pub spec fn bits_of(value: u64, count: BitCount) -> List<Bool> {
  opaque

  claim result.size == count

  range_list(0, count).map(i => has_bit(value, count - 1 - i))
}

// Whether the bytes have those bits, starting at bit `at`.
pub spec fn has_bits(bytes: [u8], at: Int, expected: [Bool]) -> Bool {
  opaque

  0 <= at <= 8 * bytes.size - expected.size
    and every i in 0..expected.size { is_set(bytes, at + i) == expected[i] }
}
