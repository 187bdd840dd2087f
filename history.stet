// The sender's record of a flow's newest header, and of each earlier one that the receiver might
// hold in its place.

part proofs/history

import ./bitstring
import ./link { Field, Link }
import ./lsb { BitCount }
import ./packing { word_of }
import ./patterns { Pattern }

// A ring of headers, in which each slot is followed by an older one. It's stored as a row for each
// word of the header, so that a field's past values are side by side and can be tested as vectors.
pub type History {
  rows: List<u64>,
  slots: Size,
  newest: Size = 0,
  previous: Size = 1,
  // What the rows stand for. A header's index is its age, so the newest comes first.
  pub readonly headers: ProofOnly<List<List<u8>>>,
}
  claim 2 <= @slots <= 1 << 16 and @headers.size == @slots
  claim @newest < @slots and @previous == slot_of(1, @newest, @slots)
  claim @headers[0].size <= 1 << 29 and every header in @headers { header.size == @headers[0].size }
  claim @rows.size == row_count(@headers[0].size) * @slots
  claim stores(@rows, @newest, @headers)

pub spec fn History.header_size(self) -> Int { @headers[0].size }

pub spec fn History.suits(self, link: Link) -> Bool {
  @headers.size == link.window + 2 and @header_size() == link.header_size
}

pub spec fn value_of(header: [u8], field: Field) -> u64 {
  bitstring.number(header, field.at, field.width)
}

pub spec fn step_of(headers: [List<u8>], field: Field) -> u64 {
  require headers.size >= 2

  (value_of(headers[0], field) -% value_of(headers[1], field)) & lsb.mask(field.width)
}

// Returns how many low bits restore the newest value from the header of that age.
pub spec fn needed_from(headers: [List<u8>], age: Int, field: Field, pattern: Pattern) -> Int {
  opaque

  require 0 < age < headers.size
  claim 0 <= result <= field.width

  guess = pattern.guess(value_of(headers[age], field), u64.wrap(age))
  lsb.bits_needed(value_of(headers[0], field), guess, field.width)
}

// Whether that many bits are enough for every reference, and fewer wouldn't be.
pub spec fn is_fewest(count: Int, headers: [List<u8>], field: Field, pattern: Pattern) -> Bool {
  (every age in 1..headers.size { needed_from(headers, age, field, pattern) <= count })
    and any age in 1..headers.size { needed_from(headers, age, field, pattern) == count }
}

pub fn History.new(link: Link) -> History {
  claim result.suits(link)

  slots = link.max_references() + 1
  rows = List.filled(packing.word_count(link.header_size) * slots, u64(0))
  spec zeros = range_list(0, link.header_size).map(_ => u8(0))
  spec headers = range_list(0, slots).map(_ => zeros)
  proof stores_zeros(rows, headers)
  History { rows, slots, headers: proof_only(headers) }
}

// Adds a header, and forgets the oldest.
pub fn History.push(edit self, header: [u8]) {
  // `stet test --thorough` calls this with headers of other sizes, unless a `require` that it can
  // run rules them out. It can't run the second, since only proofs know `header_size`.
  require packing.word_count(header.size) * @slots == @rows.size
  proved require header.size == @header_size()

  claim never panics
  claim @headers == [header] + (old @headers)[..@slots - 1]

  @previous = @newest
  @newest = (if @newest == 0 { @slots } else { @newest }) - 1
  for row in 0..header.size.ceil_div(8) {
    // Only the newest slot changes, in the rows so far.
    invariant is_overwritten(@rows, old @rows, @slots, row, @newest, @newest + 1, header)

    spec before = @rows
    @rows[row * @slots + @newest] = packing.load_word(header, row)
    proof overwrites_row(@rows, before, old @rows, @slots, row, @newest, @newest + 1, header)
  }

  proof stores_pushed(@rows, @newest, old @rows, @previous, @headers, header)
  @headers = proof_only([header] + @headers[..@slots - 1])
}

// Begins with a header, as if it had always been that. Otherwise the learner would take the first
// header for a jump in every field.
pub fn History.fill(edit self, header: [u8]) {
  proved require header.size == @header_size()

  claim never panics
  claim @headers.size == old @headers.size and every each in @headers { each == header }

  for row in 0..header.size.ceil_div(8) {
    // Every slot has the header, in the rows so far.
    invariant is_overwritten(@rows, old @rows, @slots, row, 0, @slots, header)

    spec before = @rows
    @rows[row * @slots..(row + 1) * @slots].fill(packing.load_word(header, row))
    proof overwrites_row(@rows, before, old @rows, @slots, row, 0, @slots, header)
  }

  proof stores_filled(@rows, old @rows, @newest, @headers, header)
  @headers = proof_only(@headers.map(_ => header))
}

pub fn History.value(self, field: Field) -> u64 {
  proved require field.end() <= 8 * @header_size()

  claim never panics
  claim result == value_of(@headers[0], field)

  proof stores_field(self, 0, field)
  @value_in(@newest, field)
}

// Returns the bits of one word that differ from the header before.
pub fn History.changes(self, row: Size) -> u64 {
  proved require 8 * row < @header_size()

  claim never panics
  claim result == word_of(@headers[0], row) ^ word_of(@headers[1], row)

  proof { stores_word(self, 0, row) }

  @rows[row * @slots + @newest] ^ @rows[row * @slots + @previous]
}

// Returns how far the field moved from the header before.
pub fn History.step(self, field: Field) -> u64 {
  proved require field.end() <= 8 * @header_size()

  claim never panics
  claim result == step_of(@headers, field)

  proof stores_field(self, 1, field)
  (@value(field) -% @value_in(@previous, field)) & lsb.mask(field.width)
}

// Returns the fewest low bits that restore the newest value from each of the `references`
// headers before it.
pub fn History.bits_needed(self, field: Field, pattern: Pattern, references: Size) -> BitCount {
  require 1 <= references < @slots
  proved require field.end() <= 8 * @header_size()

  claim never panics
  claim result <= field.width
  claim is_fewest(result, @headers[..references + 1], field, pattern)

  start = field.at / 64 * @slots
  (high, low) = (@rows[start..start + @slots], @rows[start + @slots..start + 2 * @slots])
  value = @value(field)
  end = min(@newest + 1 + references, @slots)
  wrapped = @newest + 1 + references - end
  recent = widest_miss(high[@newest + 1..end], low[@newest + 1..end], 1, field, pattern, value)
  older = widest_miss(high[..wrapped], low[..wrapped], @slots - @newest, field, pattern, value)
  prove every age in 1..references + 1 {
    slot = slot_of(age, @newest, @slots)
    needed_from(@headers[..references + 1], age, field, pattern)
      == needed_in(high[slot], low[slot], age, field, pattern, value)
  } by {
    stores_field(self, age, field)
  }

  max(recent, older)
}

// Returns the most bits that any of a run of references needs. The first is `distance` packets
// back.
simd fn widest_miss(
  high: [u64],
  low: [u64],
  distance: Size,
  field: Field,
  pattern: Pattern,
  value: u64,
) -> BitCount {
  require low.size == high.size

  claim result <= field.width
  claim every i in 0..high.size {
    needed_in(high[i], low[i], distance + i, field, pattern, value) <= result
  }

  claim result == 0 or any i in 0..high.size {
    needed_in(high[i], low[i], distance + i, field, pattern, value) == result
  }

  var merged = u64(0), advance = pattern.guess(0, u64(distance))
  for i in 0..high.size {
    invariant advance == pattern.stride *% u64.wrap(distance + i)

    reference = packing.extract(high[i], low[i], field.at, field.width)
    miss = lsb.miss(value, reference +% advance, field.width)
    prove miss.bit_width() == needed_in(high[i], low[i], distance + i, field, pattern, value)
    prove (merged | miss).bit_width() == max(merged.bit_width(), miss.bit_width()) by bits
    merged |= miss
    advance +%= pattern.stride
  }

  merged.bit_width()
}

spec fn needed_in(
  high: u64,
  low: u64,
  distance: Int,
  field: Field,
  pattern: Pattern,
  value: u64,
) -> Int {
  reference = packing.extract(high, low, field.at, field.width)
  lsb.bits_needed(value, pattern.guess(reference, u64.wrap(distance)), field.width)
}

fn History.value_in(self, slot: Size, field: Field) -> u64 {
  at = field.at / 64 * @slots + slot
  packing.extract(@rows[at], @rows[at + @slots], field.at, field.width)
}
