// The last step of a header's check, after those in checks.stet. Each bit of the check is the
// parity of a random half of the header's bits, and the seed picks the halves. So whatever bits of
// a header are wrong, each parity has an even chance of showing it, and the next seed gives it a
// new chance. With a CRC, some errors would pass under every seed.
//
// The halves are drawn from SplitMix64, which starts at the seed. The header is read as big-endian
// words of 64 bits, and the last is padded with zeros. Each word in turn draws a mask for each bit
// of the check, lowest first. A bit that's in none of its masks is added to the lowest parity, so
// that one flipped bit always shows. The check is the parities, XORed with the seed's low bits.

part proofs/parity

import splitmix
import ./bitstring { is_set }
import ./checks { Check }
import ./lsb
import ./packing { word_of }

pub simd fn seeded(check: Check, seed: u64, header: [u8]) -> u32 {
  claim never panics
  claim terminates
  claim result == defined(check, seed, header)

  var sums = [u64(0); 32], left_out = u64(0)
  for index in 0..header.size.ceil_div(8) {
    invariant has_sums(sums, left_out, check, seed, header, index)

    proof takes_word(sums, left_out, check, seed, header, index)
    left_out ^= add_word(edit sums, check, seed, index, packing.load_word(header, index))
  }

  sums[0] ^= left_out
  var parities = u64(0)
  for bit in 0..check.bits() {
    invariant parities == parities_of(check, seed, header, bit)

    parities |= parity(sums[bit]) << bit
  }

  u32((parities ^ seed) & lsb.mask(check.bits()))
}

// XORs each sum with the bits of the word that are in its mask. Returns those that are in none.
inline fn add_word(edit sums: [u64; 32], check: Check, seed: u64, index: Size, word: u64) -> u64 {
  claim result == word & ~union_of(check, seed, index, check.bits())
  claim every bit in 0..check.bits() {
    sums[bit] == (old sums)[bit] ^ (word & drawn(check, seed, index, bit))
  }

  var union = u64(0)
  for bit in 0..check.bits() {
    invariant union == union_of(check, seed, index, bit)

    mask = drawn(check, seed, index, bit)
    sums[bit] ^= word & mask
    union |= mask
  }

  word & ~union
}

// How far SplitMix64's state moves in 1 to 32 draws.
const steps = List.filled_by(32, i => splitmix.increment *% u64(i + 1))

// Returns the mask that a word draws for a bit of the check. SplitMix64 can skip to any of its
// numbers, so a word's are worked out side by side.
inline fn drawn(check: Check, seed: u64, index: Size, bit: Int) -> u64 {
  require 0 <= bit < check.bits()

  splitmix.mix(seed +% splitmix.increment *% u64.wrap(check.bits() * index) +% steps[bit])
}

inline fn parity(word: u64) -> u64 { u64(word.count_ones() & 1) }

// The check as it's defined, one parity at a time.
pub spec fn defined(check: Check, seed: u64, header: [u8]) -> u32 {
  opaque

  claim check.fits(result)

  u32((parities_of(check, seed, header, check.bits()) ^ seed) & lsb.mask(check.bits()))
}

// Returns the lowest `count` parities.
spec fn parities_of(check: Check, seed: u64, header: [u8], count: Int) -> u64 {
  opaque

  require 0 <= count <= check.bits()
  decreases count

  if count == 0 { return 0 }
  bit = count - 1
  sum = sum_of(check, seed, header, bit, header.size.ceil_div(8))
  parities_of(check, seed, header, bit) | (parity(sum) << bit)
}

// Returns the XOR of the header's first `count` words, with just the bits that one parity covers.
spec fn sum_of(check: Check, seed: u64, header: [u8], bit: Int, count: Int) -> u64 {
  opaque

  require 0 <= bit < check.bits(), 0 <= count
  decreases count

  index = Size.of(count - 1) else return 0
  sum_of(check, seed, header, bit, index) ^ (word_of(header, index) & half(check, seed, index, bit))
}

// Returns the bits of a word that one parity covers.
spec fn half(check: Check, seed: u64, index: Size, bit: Int) -> u64 {
  require 0 <= bit < check.bits()

  drawn(check, seed, index, bit)
    ^ if bit == 0 { ~union_of(check, seed, index, check.bits()) } else { 0 }
}

// Returns the bits that are in any of a word's first `count` masks.
spec fn union_of(check: Check, seed: u64, index: Size, count: Int) -> u64 {
  opaque

  require 0 <= count <= check.bits()
  decreases count

  if count == 0 {
    0
  } else {
    union_of(check, seed, index, count - 1) | drawn(check, seed, index, count - 1)
  }
}
