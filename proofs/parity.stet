part of parity

// Whether those are the sums of the first `count` words, once `left_out` is added to the lowest.
spec fn has_sums(
  sums: [u64; 32],
  left_out: u64,
  check: Check,
  seed: u64,
  header: [u8],
  count: Size,
) -> Bool {
  every bit in 0..check.bits() {
    sums[bit] ^ (if bit == 0 { left_out } else { 0 }) == sum_of(check, seed, header, bit, count)
  }
}

proof fn takes_word(
  sums: [u64; 32],
  left_out: u64,
  check: Check,
  seed: u64,
  header: [u8],
  index: Size,
) {
  require has_sums(sums, left_out, check, seed, header, index)

  spec word = word_of(header, index)
  spec union = union_of(check, seed, index, check.bits())
  claim every bit in 0..check.bits() {
    (sums[bit] ^ (word & drawn(check, seed, index, bit)))
        ^ (if bit == 0 { left_out ^ (word & ~union) } else { 0 })
      == sum_of(check, seed, header, bit, index + 1)
  } by {
    regroups(sums[bit], left_out, word, drawn(check, seed, index, bit), union)
  }
}

// The bits that were left out can be added to the lowest sum at any time.
proof fn regroups(sum: u64, left_out: u64, word: u64, mask: u64, union: u64) {
  claim (sum ^ (word & mask)) ^ (left_out ^ (word & ~union))
    == (sum ^ left_out) ^ (word & (mask ^ ~union)) by bits
}

// Whether the headers differ in that bit, and in no other.
spec fn differ_only_at(a: [u8], b: [u8], at: Int) -> Bool {
  a.size == b.size
    and 0 <= at < 8 * a.size
    and every bit in 0..8 * a.size { (is_set(a, bit) != is_set(b, bit)) == (bit == at) }
}

// Returns where a bit of the header is in its word.
spec fn place_of(at: Size) -> u64 { u64(1) << (63 - at % 64) }

// Under every seed, one flipped bit changes a header's check.
pub proof fn shows_one_flip(check: Check, seed: u64, a: [u8], b: [u8], at: Size) {
  require differ_only_at(a, b, at)

  claim defined(check, seed, a) != defined(check, seed, b)

  bit = covering(check, seed, at, check.bits())
  words = a.size.ceil_div(8)
  flips_sum(check, seed, a, b, at, bit, words)
  flips_parity(sum_of(check, seed, a, bit, words), half(check, seed, at / 64, bit), 63 - at % 64)
  has_parity(check, seed, a, bit, check.bits())
  has_parity(check, seed, b, bit, check.bits())
  keeps_difference(
    parities_of(check, seed, a, check.bits()),
    parities_of(check, seed, b, check.bits()),
    seed,
    bit,
    check.bits(),
  )
}

// Returns the last of the first `count` masks that has a bit of the header, or else the lowest.
spec fn covering(check: Check, seed: u64, at: Size, count: Int) -> Int {
  require 0 <= count <= check.bits()
  decreases count

  claim 0 <= result < check.bits()
  claim if has_bit(union_of(check, seed, at / 64, count), 63 - at % 64) {
    has_bit(drawn(check, seed, at / 64, result), 63 - at % 64)
  } else {
    result == 0 and (count == 0 or not has_bit(drawn(check, seed, at / 64, 0), 63 - at % 64))
  }

  if count == 0 { return 0 }
  if has_bit(drawn(check, seed, at / 64, count - 1), 63 - at % 64) {
    count - 1
  } else {
    covering(check, seed, at, count - 1)
  }
}

proof fn flips_word(a: [u8], b: [u8], at: Size, index: Size) {
  require differ_only_at(a, b, at)

  spec expected = if index == at / 64 {
    word_of(a, index) ^ place_of(at)
  } else {
    word_of(a, index)
  }

  claim word_of(b, index) == expected

  bitstring.number_has_bits(a, 64 * index, 64)
  bitstring.number_has_bits(b, 64 * index, 64)
  bitstring.same_bits(word_of(b, index), expected)
}

proof fn flips_sum(check: Check, seed: u64, a: [u8], b: [u8], at: Size, bit: Int, count: Int) {
  require differ_only_at(a, b, at), 0 <= bit < check.bits(), 0 <= count <= a.size.ceil_div(8)
  decreases count

  spec sum = sum_of(check, seed, a, bit, count)
  spec change = place_of(at) & half(check, seed, at / 64, bit)
  claim sum_of(check, seed, b, bit, count) == if count > at / 64 { sum ^ change } else { sum }

  if Size.of(count - 1) is some(index) {
    flips_sum(check, seed, a, b, at, bit, index)
    flips_word(a, b, at, index)
    carries_change(
      sum_of(check, seed, a, bit, index),
      word_of(a, index),
      half(check, seed, index, bit),
      place_of(at),
      place_of(at) & half(check, seed, at / 64, bit),
    )
  }
}

// A change to the word, or to the sum so far, reaches the next sum.
proof fn carries_change(sum: u64, word: u64, mask: u64, to_word: u64, to_sum: u64) {
  spec next = sum ^ (word & mask)
  claim sum ^ ((word ^ to_word) & mask) == next ^ (to_word & mask) by bits
  claim (sum ^ to_sum) ^ (word & mask) == next ^ to_sum by bits
}

proof fn flips_parity(sum: u64, mask: u64, k: Int) {
  require 0 <= k < 64

  claim if has_bit(mask, k) { parity(sum ^ ((u64(1) << k) & mask)) != parity(sum) } by bits
}

proof fn has_parity(check: Check, seed: u64, header: [u8], bit: Int, count: Int) {
  require 0 <= bit < check.bits(), 0 <= count <= check.bits()
  decreases count

  claim has_bit(parities_of(check, seed, header, count), bit)
    == (bit < count and parity(sum_of(check, seed, header, bit, header.size.ceil_div(8))) == 1)

  if count > 0 { has_parity(check, seed, header, bit, count - 1) }
}

proof fn keeps_difference(a: u64, b: u64, seed: u64, bit: Int, count: Int) {
  require 0 <= bit < count <= 32

  claim if has_bit(a, bit) != has_bit(b, bit) {
    (a ^ seed) & lsb.mask(count) != (b ^ seed) & lsb.mask(count)
  } by bits
}
