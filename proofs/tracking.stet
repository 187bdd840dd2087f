// Why the sender always knows what each field needs, though it skips most of them.

part of tracking

// What holds between packets.
pub spec fn Tracking.is_sound(self, link: Link, flow: Int, references: References) -> Bool {
  1 <= references.count <= link.max_references()
    and if references.is_started() {
      @is_current(link, flow) and references.count <= @served + 1
    } else {
      @is_blank(link, flow)
    }
}

// Every field has been brought up to the newest header.
pub spec fn Tracking.is_current(self, link: Link, flow: Int) -> Bool {
  @is_tracked(link, link.fields.size) and @patterns.is_summarized(link, flow)
}

pub spec fn Tracking.suits(self, link: Link) -> Bool {
  @history.suits(link)
    and 1 <= @served <= link.max_references()
    and @patterns.suits(link)
    and @trackers.size == link.fields.size
    and @watched.size == packing.word_count(link.header_size)
    and @patch_count <= @patched_fields.size
    and @patched_fields.size == link.fields.size
    and @earlier_patterns.size == link.max_references()
    and every each in @earlier_patterns { each.size == link.fields.size }
}

// Nothing has been learned.
pub spec fn Tracking.is_blank(self, link: Link, flow: Int) -> Bool {
  @suits(link)
    and @patterns.is_summarized(link, flow)
    and @patch_count == 0
    and (every tracker in @trackers { tracker == Tracker {} })
    and (every pattern in @patterns.of_field { pattern.is_constant() })
    and every word in @watched { word == 0 }
}

// Returns `earlier_patterns` as the next header finds them. A first header fills them, as it does
// the history.
pub spec fn Tracking.next_earlier_patterns(
  self,
  link: Link,
  references: References,
) -> List<List<Pattern>> {
  require @earlier_patterns.size == link.max_references()

  if not references.is_started() { return for_each_reference(link, @patterns.of_field) }
  [@patterns.of_field] + @earlier_patterns[..link.window]
}

spec fn for_each_reference(link: Link, of_field: [Pattern]) -> List<List<Pattern>> {
  range_list(0, link.max_references()).map(_ => of_field)
}

// The first `done` fields have been brought up to the newest header, and the rest are one behind.
spec fn Tracking.is_tracked(self, link: Link, done: Int) -> Bool {
  @suits(link)
    and @patch_count <= done <= link.fields.size
    and lists_patched(@patched_fields[..@patch_count], @trackers, done)
    and is_watching(@watched, link, @trackers, @patterns.of_field)
    and every index in 0..link.fields.size {
      if index < done {
        @view(link, index).is_current(link)
      } else {
        @view(link, index).is_due(link)
      }
    }
}

spec fn lists_patched(indexes: [Size], trackers: [Tracker], count: Int) -> Bool {
  opaque

  count <= trackers.size
    and patterns.is_ascending(indexes, count)
    and every index in 0..count { indexes.has(index) == trackers[index].is_patched }
}

spec fn is_watching(watched: [u64], link: Link, trackers: [Tracker], of_field: [Pattern]) -> Bool {
  opaque

  every bit in 0..64 * watched.size {
    packing.word_bit(watched, bit)
      == (link.field_of_bit.get(bit) is some(index) and needs_watching(trackers, of_field, index))
  }
}

spec fn needs_watching(trackers: [Tracker], of_field: [Pattern], index: Int) -> Bool {
  0 <= index < min(trackers.size, of_field.size)
    and not (trackers[index].is_settled and of_field[index].is_constant())
}

spec fn Tracking.is_pending(self, bit: Int) -> Bool {
  packing.word_bit(@watched, bit)
    or bitstring.is_set(@history.headers[0], bit) != bitstring.is_set(@history.headers[1], bit)
}

// All that a flow knows of one field.
pub spec data View {
  index: Int,
  field: Field,
  tracker: Tracker,
  pattern: Pattern,
  headers: List<List<u8>>,  // The newest, and then its references.
  earlier_patterns: List<List<Pattern>>,
}

pub spec fn Tracking.view(self, link: Link, index: Int) -> View {
  require @suits(link), 0 <= index < link.fields.size

  View {
    index,
    field: link.fields[index],
    tracker: @trackers[index],
    pattern: @patterns.of_field[index],
    headers: @history.headers[..@served + 1],
    earlier_patterns: @earlier_patterns,
  }
}

pub spec fn View.is_current(self, link: Link) -> Bool {
  opaque

  @is_consistent(link)
    and history.is_fewest(@tracker.needed, @headers, @field, @pattern)
    and @owes(@tracker.announcements_owed)
}

spec fn View.is_due(self, link: Link) -> Bool {
  opaque

  owed = max(@tracker.announcements_owed - 1, 0)
  @is_consistent(link)
    and (if @tracker.needed == 0 and @keeps_stride() {
      history.is_fewest(0, @headers, @field, @pattern)
    } else {
      true
    })
    and @earlier_patterns.first()?.get(@index) == @pattern
    and @owes(if @earlier_patterns.size - owed < @headers.size - 1 { owed } else { 0 })
}

spec fn View.is_consistent(self, link: Link) -> Bool {
  takes_patch = wire.takes_patch(link, @field, @pattern.usual_bits, @tracker.needed)
  @pattern.fits(@field)
    and @tracker.needed <= @field.width
    and @tracker.learner.suits(link, @field)
    and @tracker.is_patched == (@tracker.announcements_owed > 0 or takes_patch)
    and (not @tracker.is_settled or (not @tracker.is_patched and @pattern.usual_bits == 0))
}

spec fn View.keeps_stride(self) -> Bool {
  @headers.size >= 2 and history.step_of(@headers, @field) == @pattern.stride
}

// The newest reference that has another pattern leaves the window in that many packets.
spec fn View.owes(self, owed: Int) -> Bool {
  agreeing = @earlier_patterns.size - owed
  references = @headers.size - 1
  0 <= agreeing <= @earlier_patterns.size
    and (every back in 0..min(agreeing, references) {
      @earlier_patterns[back].get(@index) == @pattern
    })
    and (owed == 0
      or (agreeing < references and @earlier_patterns[agreeing].get(@index) != @pattern))
}

// A new header leaves every field one behind.
proof fn falls_due(
  before: Tracking,
  after: Tracking,
  link: Link,
  flow: Int,
  references: References,
) {
  spec headers = after.history.headers

  require before.is_sound(link, flow, references), after.suits(link), after.patch_count == 0
  require after.served == references.count
  require after.trackers == before.trackers, after.watched == before.watched
  require after.patterns.of_field == before.patterns.of_field
  require after.earlier_patterns == before.next_earlier_patterns(link, references)
  require if references.is_started() {
    headers[1..] == before.history.headers[..link.max_references()]
  } else {
    every header in headers { header == headers[0] }
  }

  claim after.is_tracked(link, 0)

  if not references.is_started() {
    prove every bit in 0..64 * after.watched.size { not packing.word_bit(after.watched, bit) }
  }

  prove every index in 0..link.fields.size { after.view(link, index).is_due(link) } by {
    view = after.view(link, index)
    unfold view.is_due(link)
    if references.is_started() {
      history.stride_carries_on(
        before.view(link, index).headers,
        view.headers,
        view.field,
        view.pattern,
      )
    } else {
      history.constant_needs_nothing(view.headers, view.field)
    }
  }
}

proof fn tracks_one(before: Tracking, after: Tracking, link: Link, index: Int) {
  require 0 <= index < link.fields.size, before.is_tracked(link, index), after.suits(link)
  require after.history.headers == before.history.headers, after.served == before.served
  require after.earlier_patterns == before.earlier_patterns
  require every other in 0..link.fields.size {
    other == index
      or (after.trackers[other] == before.trackers[other]
        and after.patterns.of_field[other] == before.patterns.of_field[other])
  }

  require after.view(link, index).is_current(link)
  require after.patched()
    == before.patched() + if after.trackers[index].is_patched { [index] } else { [] }
  require every bit in 0..64 * after.watched.size {
    packing.word_bit(after.watched, bit)
      == if link.fields[index].at <= bit < link.fields[index].end() {
        needs_watching(after.trackers, after.patterns.of_field, index)
      } else {
        packing.word_bit(before.watched, bit)
      }
  }

  claim after.is_tracked(link, index + 1)

  link.has_bits(index)
  prove lists_patched(after.patched(), after.trackers, index + 1)
}

proof fn pending_word(fields: Tracking, link: Link, word: Int) {
  require fields.suits(link), 0 <= word < fields.watched.size

  spec headers = fields.history.headers
  spec changes = packing.word_of(headers[0], word) ^ packing.word_of(headers[1], word)
  claim every bit in 64 * word..64 * (word + 1) {
    fields.is_pending(bit) == has_bit(fields.watched[word] | changes, 64 * word + 63 - bit)
  } by {
    bitstring.number_has_bits(headers[0], 64 * word, 64)
    bitstring.number_has_bits(headers[1], 64 * word, 64)
  }
}

// The search finds the first pending bit from `next_bit` on, or the end of the word.
proof fn first_pending(pending: u64, word: Int, next_bit: Int) {
  require next_bit < 64 * (word + 1)

  spec from = max(next_bit - 64 * word, 0)
  spec left = pending & (u64.max_value() >> from)
  spec zeros = left.leading_zeros()
  claim if left == 0 { zeros == 64 } else { from <= zeros < 64 and has_bit(pending, 63 - zeros) }
  claim every bit in next_bit..64 * word + zeros { not has_bit(pending, 64 * word + 63 - bit) } by {
    if bit >= 64 * word { leading_bit(pending, from, bit - 64 * word) }
  }

  leading_bit(pending, from, 0)
}

proof fn leading_bit(pending: u64, from: Int, k: Int) {
  require 0 <= from < 64, 0 <= k < 64

  spec left = pending & (u64.max_value() >> from)
  spec zeros = left.leading_zeros()
  claim if left == 0 {
    zeros == 64
  } else {
    from <= zeros < 64 and has_bit(pending, 63 - zeros)
  } by bits

  claim if from <= k < zeros { not has_bit(pending, 63 - k) } by bits
}

// A settled field that keeps to its stride is already up to date.
proof fn skips_quiet(fields: Tracking, link: Link, done: Int, next: Int) {
  require fields.is_tracked(link, done), done <= next <= link.fields.size
  require every index in done..next {
    fields.trackers[index].is_settled and fields.view(link, index).keeps_stride()
  }

  claim fields.is_tracked(link, next)
}

// A field with no pending bit is a settled constant that hasn't changed.
proof fn is_quiet(fields: Tracking, link: Link, index: Int) {
  require fields.suits(link), 0 <= index < link.fields.size
  require is_watching(fields.watched, link, fields.trackers, fields.patterns.of_field)
  require every bit in link.fields[index].at..link.fields[index].end() {
    not fields.is_pending(bit)
  }

  claim fields.trackers[index].is_settled and fields.view(link, index).keeps_stride()

  field = link.fields[index]
  link.has_bits(index)
  prove not fields.is_pending(field.at)
  bitstring.same_numbers(
    fields.history.headers[0],
    fields.history.headers[1],
    field.at,
    field.width,
  )
}

// The fields before the first pending bit can be skipped.
proof fn skips_to(fields: Tracking, link: Link, done: Int, found: Int) {
  require fields.is_tracked(link, done),
    bits_before(link.fields, done) <= found < 64 * fields.watched.size
  require fields.is_pending(found)
  require every bit in bits_before(link.fields, done)..found { not fields.is_pending(bit) }

  claim found < 8 * link.header_size

  spec next = link.field_of_bit[found]
  claim done <= next < link.fields.size and found < link.fields[next].end()
  claim fields.is_tracked(link, next)

  link.is_split_at(done)
  link.is_split_at(next)
  prove every index in done..next {
    fields.trackers[index].is_settled and fields.view(link, index).keeps_stride()
  } by {
    is_quiet(fields, link, index)
  }

  skips_quiet(fields, link, done, next)
}

proof fn skips_the_rest(fields: Tracking, link: Link, done: Int) {
  require fields.is_tracked(link, done)
  require every bit in bits_before(link.fields, done)..8 * link.header_size {
    not fields.is_pending(bit)
  }

  claim fields.is_tracked(link, link.fields.size)

  link.is_split_at(done)
  prove every index in done..link.fields.size {
    fields.trackers[index].is_settled and fields.view(link, index).keeps_stride()
  } by {
    is_quiet(fields, link, index)
  }
}
