// The sender's record of a flow's newest header, and of each earlier one that the receiver might
// hold in its place.

import ./link { Field, Link }
import ./lsb { BitCount }
import ./packing
import ./patterns { Pattern }

// A ring of headers, in which each slot is followed by an older one. It's stored as a row for each
// word of the header, so that a field's past values are side by side and can be tested as vectors.
pub type History { rows: List<u64>, slots: Size, newest: Size = 0, previous: Size = 1 }

pub fn History.new(link: Link) -> History {
  slots = link.references() + 1
  History { rows: List.filled(packing.word_count(link.header_size) * slots, u64(0)), slots }
}

// Adds a header, and forgets the oldest.
pub fn History.push(edit self, header: [u8]) {
  require @fits(header)

  @previous = @newest
  @newest = (if @newest == 0 { @slots } else { @newest }) - 1
  for row in 0..header.size.ceil_div(8) {
    @rows[row * @slots + @newest] = packing.load_word(header, row)
  }
}

// Begins with a header, as if it had always been that. Otherwise the learner would take the first
// header for a jump in every field.
pub fn History.fill(edit self, header: [u8]) {
  require @fits(header)

  for row in 0..header.size.ceil_div(8) {
    @rows[row * @slots..(row + 1) * @slots].fill(packing.load_word(header, row))
  }
}

pub fn History.fits(self, header: [u8]) -> Bool {
  packing.word_count(header.size) * @slots == @rows.size
}

pub fn History.value(self, field: Field) -> u64 { @value_in(@newest, field) }

// Returns the bits of one word that differ from the header before.
pub fn History.changes(self, row: Size) -> u64 {
  @rows[row * @slots + @newest] ^ @rows[row * @slots + @previous]
}

// Returns how far the field moved from the header before.
pub fn History.step(self, field: Field) -> u64 {
  (@value(field) -% @value_in(@previous, field)) & lsb.mask(field.width)
}

// Returns the fewest low bits that restore the newest value from every reference.
pub fn History.bits_needed(self, field: Field, pattern: Pattern) -> BitCount {
  claim result <= field.width
  claim every slot in 0..@slots {
    slot == @newest or @needed_from(slot, field, pattern) <= result
  }

  claim result == 0 or any slot in 0..@slots {
    slot != @newest and @needed_from(slot, field, pattern) == result
  }

  start = field.at / 64 * @slots
  (high, low) = (@rows[start..start + @slots], @rows[start + @slots..start + 2 * @slots])
  value = @value(field)
  recent = widest_miss(high[@newest + 1..], low[@newest + 1..], 1, field, pattern, value)
  older = widest_miss(high[..@newest], low[..@newest], @slots - @newest, field, pattern, value)
  max(recent, older)
}

spec fn History.needed_from(self, slot: Int, field: Field, pattern: Pattern) -> Int {
  distance = if slot > @newest { slot - @newest } else { slot + @slots - @newest }
  guess = pattern.guess(@value_in(slot, field), u64.wrap(distance))
  lsb.bits_needed(@value(field), guess, field.width)
}

// Returns the most bits that any of a run of references needs. The first is `distance` packets
// back.
simd fn widest_miss(
  high: [u64],
  low: [u64],
  distance: Size,
  field: Field,
  pattern: Pattern,
  value: u64,
) -> BitCount {
  require low.size == high.size

  claim result <= field.width
  claim every i in 0..high.size {
    needed_in(high[i], low[i], distance + i, field, pattern, value) <= result
  }

  claim result == 0 or any i in 0..high.size {
    needed_in(high[i], low[i], distance + i, field, pattern, value) == result
  }

  var merged = u64(0), advance = pattern.guess(0, u64(distance))
  for i in 0..high.size {
    invariant advance == pattern.stride *% u64.wrap(distance + i)

    reference = packing.extract(high[i], low[i], field.at, field.width)
    miss = lsb.miss(value, reference +% advance, field.width)
    prove miss.bit_width() == needed_in(high[i], low[i], distance + i, field, pattern, value)
    prove (merged | miss).bit_width() == max(merged.bit_width(), miss.bit_width()) by bits
    merged |= miss
    advance +%= pattern.stride
  }

  merged.bit_width()
}

spec fn needed_in(
  high: u64,
  low: u64,
  distance: Int,
  field: Field,
  pattern: Pattern,
  value: u64,
) -> Int {
  reference = packing.extract(high, low, field.at, field.width)
  lsb.bits_needed(value, pattern.guess(reference, u64.wrap(distance)), field.width)
}

fn History.value_in(self, slot: Size, field: Field) -> u64 {
  at = field.at / 64 * @slots + slot
  packing.extract(@rows[at], @rows[at + @slots], field.at, field.width)
}
