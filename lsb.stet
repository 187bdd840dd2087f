// Sends a number as just its low bits, to a receiver that can guess it roughly. The receiver takes
// the number nearest to its guess that ends in those bits. So n bits reach from 2^(n-1) below the
// guess to just under 2^(n-1) above it, and a field's numbers wrap around at its width.

must not panic

pub type Width = Int where 1 <= it <= 64
pub type BitCount = Int where 0 <= it <= 64

// Returns a word whose lowest `count` bits are set.
pub fn mask(count: BitCount) -> u64 {
  if count == 64 { u64.max_value() } else { (u64(1) << count) - 1 }
}

// Reads the lowest `count` bits as a two's complement number.
pub fn signed(bits: u64, count: BitCount) -> Int {
  sign = mask(count) ^ (mask(count) >> 1)
  Int.wrap(((bits & mask(count)) ^ sign) -% sign)
}

// Returns the number that the receiver takes, given `count` low bits.
pub fn restore(low_bits: u64, count: BitCount, guess: u64, width: Width) -> u64 {
  (guess +% u64.wrap(signed(low_bits -% guess, count))) & mask(width)
}

// Returns the fewest low bits from which `restore` gets the value back.
pub fn bits_needed(value: u64, guess: u64, width: Width) -> BitCount {
  claim result <= width

  miss(value, guess, width).bit_width()
}

// Returns how far off a guess is, as a number with just as many bits as are needed. The errors
// 0, -1, 1, -2, 2… give 0, 1, 2, 3, 4…
pub fn miss(value: u64, guess: u64, width: Width) -> u64 {
  error = Int.wrap((value -% guess) <<% (64 - width)) >> (64 - width)
  (u64.wrap(error) <<% 1) ^ u64.wrap(error >> 63)
}

// That many bits or more always restore the value, and fewer never do.
pub proof fn needs_exactly(value: u64, guess: u64, width: Width, count: BitCount) {
  require value <= mask(width), count <= width

  claim (restore(value & mask(count), count, guess, width) == value)
    == (count >= bits_needed(value, guess, width))

  error = value -% guess
  prove signed((value & mask(count)) -% guess, count) == signed(error, count) by bits
  prove (((guess +% u64.wrap(signed(error, count))) & mask(width)) == value)
    == ((u64.wrap(signed(error, count)) & mask(width)) == (error & mask(width))) by bits
  fits_exactly(error, width, count)
}

proof fn fits_exactly(error: u64, width: Width, count: BitCount) {
  require count <= width

  claim ((u64.wrap(signed(error, count)) & mask(width)) == (error & mask(width)))
    == (count >= miss(error, 0, width).bit_width()) by bits
}

pub proof fn needs_nothing(value: u64, guess: u64, width: Width) {
  claim (bits_needed(value, guess, width) == 0) == ((value -% guess) & mask(width) == 0) by bits
}

// A guess that was exact still is, once it has taken the same step as the value.
pub proof fn steps_together(value: u64, last: u64, guess: u64, width: Width) {
  spec step = (value -% last) & mask(width)
  claim if (last -% guess) & mask(width) == 0 { bits_needed(value, guess +% step, width) == 0 }

  needs_nothing(value, guess +% step, width)
}

// The bits that hold a number also hold any smaller one.
pub proof fn keeps_smaller(value: u64, limit: u64) {
  require value <= limit

  claim value & mask(limit.bit_width()) == value by bits
}

pub proof fn keeps_fitting(value: u64, count: BitCount) {
  require value <= mask(count)

  claim value & mask(count) == value by bits
}
