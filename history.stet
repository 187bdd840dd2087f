// The sender's record of a flow's newest header, and of each earlier one that the receiver might
// hold in its place.

import ./link { Field, Link }
import ./lsb { BitCount }
import ./packing
import ./patterns { Pattern }

// A ring of headers, each of `slot_size` words. `newest` is the index of a header's first word.
pub type History { words: List<u64>, pub readonly slot_size: Size, newest: Size = 0 }

pub fn History.new(link: Link) -> History {
  slot_size = packing.word_count(link.header_size)
  History { words: List.filled((link.references() + 1) * slot_size, u64(0)), slot_size }
}

// Adds a header, and forgets the oldest.
pub fn History.push(edit self, header: [u8]) {
  require packing.word_count(header.size) == @slot_size

  @newest = if @newest + @slot_size == @words.size { 0 } else { @newest + @slot_size }
  packing.to_words(header, edit @words[@newest..@newest + @slot_size])
}

// Begins with a header, as if it had always been that. Otherwise the learner would take the first
// header for a jump in every field.
pub fn History.fill(edit self, header: [u8]) {
  for _ in 0..@words.size / @slot_size { @push(header) }
}

pub fn History.value(self, field: Field) -> u64 { @value_in(@newest, field) }

// Returns the bits of one word that differ from the header before.
pub fn History.changes(self, word: Size) -> u64 {
  @words[@newest + word] ^ @words[@before(@newest) + word]
}

// Returns how far the field moved from the header before.
pub fn History.step(self, field: Field) -> u64 {
  (@value(field) -% @value_in(@before(@newest), field)) & lsb.mask(field.width)
}

// Returns the fewest low bits that restore the newest value from every reference.
pub fn History.bits_needed(self, field: Field, pattern: Pattern) -> BitCount {
  value = @value(field)
  var needed: BitCount = 0, slot = @before(@newest), distance = u64(1)
  while slot != @newest {
    guess = pattern.guess(@value_in(slot, field), distance)
    needed = max(needed, lsb.bits_needed(value, guess, field.width))
    distance += 1
    slot = @before(slot)
  }

  needed
}

fn History.before(self, slot: Size) -> Size {
  (if slot == 0 { @words.size } else { slot }) - @slot_size
}

fn History.value_in(self, slot: Size, field: Field) -> u64 {
  packing.get(@words, 64 * slot + field.at, field.width)
}
