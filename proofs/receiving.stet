// Why the receiver restores each packet that's safe for its context.

part of decompressor

// Whether the flow's context is the one that a packet left.
internal spec fn Decompressor.holds(self, snapshot: Snapshot) -> Bool {
  @contexts.get(snapshot.flow) is some(context)
    and context.sequence == snapshot.sequence
    and context.check == snapshot.check(@link)
    and values_in(@link, context.words) == snapshot.values(@link)
    and context.patterns.of_field == snapshot.patterns
    and context.patterns.is_summarized(@link, snapshot.flow)
}

internal spec fn Decompressor.can_restore(self, message: Message) -> Bool {
  message.suits(@link) and @contexts[message.next.flow].can_restore(@link, message)
}

spec fn Context.can_restore(self, link: Link, message: Message) -> Bool {
  require @suits(link), message.suits(link)

  message.is_refresh
    or (@sequence is some(sequence)
      and @patterns.is_summarized(link, message.next.flow)
      and message.is_safe_from(link, sequence, values_in(link, @words), @patterns.of_field))
}

spec fn values_in(link: Link, words: [u64]) -> List<u64> {
  opaque

  require words.size == packing.word_count(link.header_size)
  claim result.size == link.fields.size

  link.fields.map(field => packing.get(words, field.at, field.width))
}

spec fn Draft.patterns_for(self, context: Context) -> List<Pattern> {
  if @has_patterns { @patterns.of_field } else { context.patterns.of_field }
}

spec fn Draft.holds(self, link: Link, context: Context, snapshot: Snapshot) -> Bool {
  require @suits(link)

  @sequence == snapshot.sequence
    and values_in(link, @words) == snapshot.values(link)
    and @patterns_for(context) == snapshot.patterns
}

spec fn Draft.is_copy_of(self, context: Context) -> Bool {
  @words == context.words and not @has_patterns and every flag in @is_patched { not flag }
}

// A packet that's being read as a delta.
spec data Delta { link: Link, context: Context, distance: u64, packet: List<u8> }

spec fn Delta.says(self, message: Message) -> Bool {
  @context.suits(@link)
    and message.is_in(@link, @packet)
    and not message.is_refresh
    and @context.can_restore(@link, message)
    and @context.sequence is some(sequence)
    and @distance == message.next.sequence -% sequence
}

// The first `patched` fields have had their patches, and the first `usual` their usual bits.
spec fn Draft.has_restored(self, delta: Delta, message: Message, patched: Int, usual: Int) -> Bool {
  require @suits(delta.link), delta.says(message)

  (link, context) = (delta.link, delta.context)
  every index in 0..link.fields.size {
    @is_patched[index] == (index < patched and message.has_item(index))
      and values_in(link, @words)[index]
        == (if @is_patched[index] or index < usual {
          message.next.values(link)[index]
        } else {
          values_in(link, context.words)[index]
        })
      and @patterns_for(context)[index]
        == if index < patched {
          message.next.patterns[index]
        } else {
          context.patterns.of_field[index]
        }
  }
}

// All the patches have been read, and the usual bits of the first `usual` fields.
spec fn Draft.has_reached(self, delta: Delta, message: Message, position: Int, usual: Int) -> Bool {
  require @suits(delta.link), delta.says(message), 0 <= usual <= delta.link.fields.size

  position == message.position(delta.link, :usual_bits, usual)
    and @has_restored(delta, message, delta.link.fields.size, usual)
}

// The field's low bits give its value, and its pattern is known unless it's announced.
spec fn Delta.gives_value(self, message: Message, index: Int) -> Bool {
  require @says(message), 0 <= index < @link.fields.size

  (value, count) = (message.next.values(@link)[index], message.count(index))
  pattern = message.next.patterns[index]
  guess = pattern.guess(values_in(@link, @context.words)[index], @distance)
  lsb.restore(value & lsb.mask(count), count, guess, @link.fields[index].width) == value
    and (@context.patterns.of_field[index] == pattern
      or (message.patches[index] is some(patch) and patch.has_pattern))
}

spec fn Delta.has_usual_bits(self, message: Message, index: Int) -> Bool {
  require @says(message), 0 <= index < @link.fields.size

  at = message.position(@link, :usual_bits, index)
  count = if message.has_item(index) { 0 } else { message.count(index) }
  low_bits = message.next.values(@link)[index] & lsb.mask(count)
  @gives_value(message, index)
    and format.has_number(@packet, at, count, low_bits)
    and message.position(@link, :usual_bits, index + 1) == at + count
}

proof fn gives_value(delta: Delta, message: Message, index: Int) {
  require delta.says(message), 0 <= index < delta.link.fields.size

  claim delta.gives_value(message, index)

  (link, context) = (delta.link, delta.context)
  field = link.fields[index]
  values = values_in(link, context.words)
  bitstring.number_fits(message.next.header, field.at, field.width)
  guess = message.next.patterns[index].guess(values[index], delta.distance)
  lsb.needs_exactly(value_of(message.next.header, field), guess, field.width, message.count(index))
}

proof fn finds_any_opening(link: Link, packet: [u8]) {
  claim every message: Message {
    if message.is_in(link, packet) {
      count = if message.is_refresh { 16 } else { link.sequence_bits() }
      format.has_number(packet, 0, 1, u64(Int(message.is_refresh)))
        and format.has_number(packet, 1, link.flow_bits(), u64(message.next.flow))
        and format.has_number(
          packet,
          1 + link.flow_bits(),
          count,
          u64(message.next.sequence) & lsb.mask(count),
        )
        and every section: format.Section { message.parts(link, section, 0).is_empty() }
    }
  } by {
    message.finds_opening(link, packet)
  }
}

proof fn finds_any_value(link: Link, packet: [u8], index: Int) {
  require 0 <= index < link.fields.size

  spec field = link.fields[index]
  claim every message: Message {
    if message.is_refresh_in(link, packet) {
      at = message.position(link, :values, index)
      format.has_number(packet, at, field.width, value_of(message.next.header, field))
        and message.position(link, :values, index + 1) == at + field.width
    }
  } by {
    value = value_of(message.next.header, field)
    message.finds_part(link, packet, :values, index)
    bitstring.has_number(packet, message.position(link, :values, index), value, field.width)
    bitstring.number_fits(message.next.header, field.at, field.width)
    lsb.keeps_fitting(value, field.width)
  }
}

proof fn finds_any_contents(link: Link, packet: [u8], index: Int) {
  require 0 <= index < link.fields.size

  claim every message: Message {
    if message.is_refresh_in(link, packet) and message.has_item(index) {
      at = message.position(link, :patterns, index) + 1 + link.index_bits()
      contents = format.pattern_bits(link.fields[index], message.next.patterns[index])
      bitstring.has_bits(packet, at, contents)
        and message.position(link, :patterns, index + 1) == at + contents.size
    }
  } by {
    message.finds_contents(link, packet, index)
  }
}

// The sequence's low bits tell every distance in the window.
proof fn finds_any_distance(link: Link, packet: [u8], context: Context, last: u16) {
  require context.suits(link), context.sequence == last

  spec count = link.sequence_bits()
  spec low_bits = bitstring.number(packet, 1 + link.flow_bits(), count)
  spec distance = (low_bits -% u64(last)) & lsb.mask(count)
  claim every message: Message {
    if message.is_in(link, packet)
        and not message.is_refresh
        and context.can_restore(link, message) {
      1 + link.flow_bits() + count <= 8 * packet.size
        and 1 <= distance <= link.max_references()
        and distance == message.next.sequence -% last
    }
  } by {
    message.finds_opening(link, packet)
    tells_distance(message.next.sequence, last, u64(link.max_references()))
  }
}

proof fn tells_distance(sequence: u16, last: u16, most: u64) {
  require sequence -% last <= most <= 0xffff

  spec mask = lsb.mask(most.bit_width())
  claim ((u64(sequence) & mask) -% u64(last)) & mask == sequence -% last by bits
}

proof fn finds_patch(delta: Delta, message: Message, index: Int) {
  require delta.says(message), 0 <= index < delta.link.fields.size, message.has_item(index)

  spec link = delta.link
  spec field = link.fields[index]
  spec pattern = message.next.patterns[index]
  spec patch = message.patches[index] else never
  spec at = message.position(link, :patches, index) + 1 + link.index_bits()
  spec bits = format.patch_bits(field, pattern, patch, value_of(message.next.header, field))
  claim delta.gives_value(message, index)
  claim format.has_patch(
    delta.packet,
    at,
    field,
    pattern,
    patch,
    value_of(message.next.header, field),
  )
  claim message.position(link, :patches, index + 1) == at + bits.size

  gives_value(delta, message, index)
  message.finds_contents(link, delta.packet, index)
  format.finds_patch(delta.packet, at, field, pattern, patch, value_of(message.next.header, field))
}

proof fn finds_usual_bits(delta: Delta, message: Message, index: Int) {
  require delta.says(message), 0 <= index < delta.link.fields.size

  claim delta.has_usual_bits(message, index)

  link = delta.link
  at = message.position(link, :usual_bits, index)
  count = if message.has_item(index) { 0 } else { message.count(index) }
  value = message.next.values(link)[index]
  gives_value(delta, message, index)
  message.finds_part(link, delta.packet, :usual_bits, index)
  bitstring.has_number(delta.packet, at, value, count)
}

// A field that has no patch keeps its pattern.
proof fn skips_unpatched(draft: Draft, delta: Delta, message: Message, from: Int, to: Int) {
  require draft.suits(delta.link), delta.says(message), draft.has_restored(delta, message, from, 0)
  require 0 <= from <= delta.link.fields.size, to == message.next_item(delta.link, from)

  claim draft.has_restored(delta, message, to, 0)
}

// A constant that has no patch has no bits, and keeps its value.
proof fn skips_constants(draft: Draft, delta: Delta, message: Message, position: Int, passes: Int) {
  spec link = delta.link
  spec moving = delta.context.patterns.moving()

  require draft.suits(link), delta.says(message), 0 <= passes <= moving.size
  require draft.has_reached(delta, message, position, passed(moving, passes))

  spec next = format.reached(moving, passes, link.fields.size)
  claim draft.has_reached(delta, message, position, next)

  format.skipped_are_unlisted(moving, passes, link.fields.size)
  prove every index in passed(moving, passes)..next {
    message.part(link, :usual_bits, index).is_empty()
      and (message.has_item(index)
        or message.next.values(link)[index] == values_in(link, delta.context.words)[index])
  } by {
    gives_value(delta, message, index)
    value_fits(link, delta.context.words, index)
    lsb.keeps_fitting(values_in(link, delta.context.words)[index], link.fields[index].width)
  }

  message.skips_parts(link, :usual_bits, passed(moving, passes), next)
}

proof fn value_has_bits(link: Link, words: [u64], index: Int) {
  require words.size == packing.word_count(link.header_size), 0 <= index < link.fields.size

  spec field = link.fields[index]
  claim every k in 0..64 {
    has_bit(values_in(link, words)[index], k)
      == (k < field.width and packing.word_bit(words, field.end() - 1 - k))
  }
}

proof fn value_fits(link: Link, words: [u64], index: Int) {
  require words.size == packing.word_count(link.header_size), 0 <= index < link.fields.size

  spec value = values_in(link, words)[index]
  claim value <= lsb.mask(link.fields[index].width)

  value_has_bits(link, words, index)
}

// Changing one field leaves the others alone.
proof fn replaces_value(link: Link, words: [u64], before: [u64], index: Int, value: u64) {
  require before.size == packing.word_count(link.header_size), 0 <= index < link.fields.size

  spec field = link.fields[index]
  spec reference = values_in(link, before)[index]

  require value <= lsb.mask(field.width)
  require packing.is_flipped(words, before, field.at, field.width, value ^ reference)

  spec expected = values_in(link, before).with_item_at(index, value)
  claim values_in(link, words) == expected

  link.is_split_at(index)
  link.is_split_at(index + 1)
  prove every other in 0..link.fields.size { values_in(link, words)[other] == expected[other] } by {
    value_has_bits(link, words, other)
    value_has_bits(link, before, other)

    bitstring.same_bits(values_in(link, words)[other], expected[other])
  }
}

// The fields cover the header, so it's right if they all are.
proof fn restores_header(link: Link, words: [u64], bytes: [u8], snapshot: Snapshot) {
  require words.size == packing.word_count(link.header_size), packing.spells(bytes, words)
  require snapshot.suits(link), values_in(link, words) == snapshot.values(link)

  claim bytes[..link.header_size] == snapshot.header

  prove every bit in 0..8 * link.header_size {
    bitstring.is_set(bytes, bit) == bitstring.is_set(snapshot.header, bit)
  } by {
    index = link.field_of_bit[bit]
    field = link.fields[index]
    value_has_bits(link, words, index)
    bitstring.number_has_bits(snapshot.header, field.at, field.width)
    prove has_bit(values_in(link, words)[index], field.end() - 1 - bit)
      == packing.word_bit(words, bit)
  }

  bitstring.same_bytes(bytes[..link.header_size], snapshot.header)
}

proof fn sends_its_check(link: Link, packet: [u8], message: Message) {
  require message.is_in(link, packet)

  spec size = message.bits(link).size / 8
  spec at = 8 * (size - link.check.size)
  claim link.check.size <= size <= packet.size
  claim bitstring.number(packet[..size], at, 8 * link.check.size) == message.next.check(link)

  message.finds_ending(link, packet)
  bitstring.prefix_has_bits(packet, size)
}
