part of history

spec fn row_count(header_size: Int) -> Int { (header_size + 7) / 8 + 1 }

spec fn slot_of(age: Int, newest: Int, slots: Int) -> Int {
  if newest + age < slots { newest + age } else { newest + age - slots }
}

spec fn cell(rows: [u64], slots: Int, row: Int, slot: Int) -> u64 {
  opaque

  rows.get(row * slots + slot) else 0
}

spec fn stores(rows: [u64], newest: Int, headers: [List<u8>]) -> Bool {
  opaque

  every age, header in headers {
    every row in 0..row_count(header.size) {
      cell(rows, headers.size, row, slot_of(age, newest, headers.size)) == word_of(header, row)
    }
  }
}

// Whether the header has been written to the slots `from..to` of the first `done` rows.
spec fn is_overwritten(
  rows: [u64],
  before: [u64],
  slots: Int,
  done: Int,
  from: Int,
  to: Int,
  header: [u8],
) -> Bool {
  rows.size == before.size and every row in 0..row_count(header.size) {
    every slot in 0..slots {
      cell(rows, slots, row, slot)
        == if row < done and from <= slot < to {
          word_of(header, row)
        } else {
          cell(before, slots, row, slot)
        }
    }
  }
}

proof fn cell_is_inside(row: Int, slot: Int, rows: Int, slots: Int) {
  require 0 <= row < rows, 0 <= slot < slots

  claim 0 <= row * slots and row * slots + slot < rows * slots
}

proof fn overwrites_row(
  rows: [u64],
  before: [u64],
  first: [u64],
  slots: Int,
  done: Int,
  from: Int,
  to: Int,
  header: [u8],
) {
  require 0 <= from <= to <= slots, 0 <= done, rows.size == before.size
  require rows.size == row_count(header.size) * slots
  require is_overwritten(before, first, slots, done, from, to, header)
  require every i in 0..rows.size {
    rows[i] == if from <= i - done * slots < to { word_of(header, done) } else { before[i] }
  }

  claim is_overwritten(rows, first, slots, done + 1, from, to, header)
}

proof fn blank_word(header: [u8], row: Int) {
  require 8 * row >= header.size or every byte in header { byte == 0 }

  claim word_of(header, row) == 0

  bitstring.number_has_bits(header, 64 * row, 64)
  prove every k in 0..64 { has_bit(word_of(header, row), k) == has_bit(0, k) } by {
    unfold bitstring.is_set(header, 64 * row + 63 - k)
  }

  bitstring.same_bits(word_of(header, row), 0)
}

proof fn stores_zeros(rows: [u64], headers: [List<u8>]) {
  require every word in rows { word == 0 }
  require every header in headers {
    every byte in header { byte == 0 }
  }

  claim stores(rows, 0, headers)

  prove every age, header in headers {
    every row in 0..row_count(header.size) {
      cell(rows, headers.size, row, age) == word_of(header, row)
    }
  } by {
    blank_word(header, row)
  }
}

proof fn stores_pushed(
  rows: [u64],
  newest: Int,
  before: [u64],
  previous: Int,
  headers: [List<u8>],
  header: [u8],
) {
  spec slots = headers.size
  spec spare = row_count(header.size) - 1

  require 2 <= slots, 0 <= newest < slots, previous == slot_of(1, newest, slots)
  require stores(before, previous, headers), every each in headers { each.size == header.size }
  require is_overwritten(rows, before, slots, spare, newest, newest + 1, header)

  spec pushed = [header] + headers[..slots - 1]
  claim stores(rows, newest, pushed)

  blank_word(headers[slots - 1], spare)
}

proof fn stores_filled(rows: [u64], before: [u64], newest: Int, headers: [List<u8>], header: [u8]) {
  spec slots = headers.size
  spec spare = row_count(header.size) - 1

  require 0 <= newest < slots
  require stores(before, newest, headers), every each in headers { each.size == header.size }
  require is_overwritten(rows, before, slots, spare, 0, slots, header)

  claim stores(rows, newest, headers.map(_ => header))

  blank_word(header, spare)
}

proof fn stores_word(history: History, age: Int, row: Int) {
  require 0 <= age < history.slots, 0 <= row < row_count(history.header_size())

  spec slot = slot_of(age, history.newest, history.slots)
  spec at = row * history.slots + slot
  claim 0 <= at < history.rows.size and history.rows[at] == word_of(history.headers[age], row)

  cell_is_inside(row, slot, row_count(history.header_size()), history.slots)
  unfold cell(history.rows, history.slots, row, slot)
}

proof fn stores_field(history: History, age: Int, field: Field) {
  require 0 <= age < history.slots, field.end() <= 8 * history.header_size()

  spec at = field.at / 64 * history.slots + slot_of(age, history.newest, history.slots)
  claim 0 <= at and at + history.slots < history.rows.size
  claim packing.extract(history.rows[at], history.rows[at + history.slots], field.at, field.width)
    == value_of(history.headers[age], field)

  stores_word(history, age, field.at / 64)
  packing.extracts_number(history.headers[age], field.at, field.width)
}

pub proof fn constant_needs_nothing(headers: [List<u8>], field: Field) {
  require headers.size >= 2, every header in headers { header == headers[0] }

  claim is_fewest(0, headers, field, Pattern {})
}

// If every reference led to the last value, one more stride leads from them all to the next.
pub proof fn stride_carries_on(
  before: [List<u8>],
  after: [List<u8>],
  field: Field,
  pattern: Pattern,
) {
  require 2 <= before.size <= 1 << 16, 2 <= after.size <= before.size + 1
  require after[1..] == before[..after.size - 1]

  claim if is_fewest(0, before, field, pattern) and step_of(after, field) == pattern.stride {
    is_fewest(0, after, field, pattern)
  }

  if is_fewest(0, before, field, pattern) and step_of(after, field) == pattern.stride {
    prove every age in 1..after.size { needed_from(after, age, field, pattern) == 0 } by {
      prove after[1] == before[0] and after[age] == before[age - 1]
      (value, last) = (value_of(after[0], field), value_of(before[0], field))
      reference = value_of(after[age], field)
      old_guess = pattern.guess(reference, u64.wrap(age - 1))
      if age > 1 { unfold needed_from(before, age - 1, field, pattern) }
      lsb.needs_nothing(last, old_guess, field.width)
      lsb.steps_together(value, last, old_guess, field.width)
    }
  }
}
