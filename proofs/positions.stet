// Where a reader finds each piece of a message.

part of format

// Returns where a field's part of a section starts, or with the number of fields, where it ends.
pub spec fn Message.position(self, link: Link, section: Section, index: Int) -> Int {
  require @suits(link), 0 <= index <= link.fields.size

  @opening(link).size + @parts(link, section, index).size + match section {
    :values | :patches => 0
    :patterns => @whole(link, :values).size
    :usual_bits => @whole(link, :patches).size + 1
  }
}

spec fn Message.has_section(self, section: Section) -> Bool {
  @is_refresh == (section is :values | :patterns)
}

// Either form has one list.
pub spec fn Message.list(self) -> Section {
  if @is_refresh { :patterns } else { :patches }
}

pub spec fn Message.has_item(self, index: Int) -> Bool {
  require 0 <= index < @patches.size, index < @next.patterns.size

  if @is_refresh { not @next.patterns[index].is_constant() } else { @patches[index] is not none }
}

// Returns the first field from this one on that's in the list, or else the number of fields.
pub spec fn Message.next_item(self, link: Link, from: Int) -> Int {
  opaque

  require @suits(link), 0 <= from <= link.fields.size
  decreases link.fields.size - from
  claim from <= result <= link.fields.size and (result == link.fields.size or @has_item(result))
  claim every index in from..result { not @has_item(index) }

  if from == link.fields.size or @has_item(from) { from } else { @next_item(link, from + 1) }
}

// Whether the packet has that number at that position.
pub spec fn has_number(packet: [u8], at: Int, count: BitCount, value: u64) -> Bool {
  0 <= at <= 8 * packet.size - count and number(packet, at, count) == value
}

pub proof fn Message.finds_opening(self, link: Link, packet: [u8]) {
  require @is_in(link, packet)

  spec sequence_bits = if @is_refresh { 16 } else { link.sequence_bits() }
  claim has_number(packet, 0, 1, u64(Int(@is_refresh)))
  claim has_number(packet, 1, link.flow_bits(), u64(@next.flow))
  claim has_number(
    packet,
    1 + link.flow_bits(),
    sequence_bits,
    u64(@next.sequence) & lsb.mask(sequence_bits),
  )
  claim every section: Section { @parts(link, section, 0).is_empty() }

  @finds_sections(link, packet)
  flow = bits_of(u64(@next.flow), link.flow_bits())
  bitstring.has_both(
    packet,
    0,
    flag_bits(@is_refresh) + flow,
    bits_of(@next.sequence, sequence_bits),
  )
  bitstring.has_both(packet, 0, flag_bits(@is_refresh), flow)
  bitstring.has_number(packet, 0, u64(Int(@is_refresh)), 1)
  lsb.keeps_smaller(u64(@next.flow), u64(link.flows - 1))
}

proof fn Message.finds_sections(self, link: Link, packet: [u8]) {
  require @is_in(link, packet)

  spec ending = ending_bits(link, @body(link).size, @next.sequence, @next.check(link))
  claim has_bits(packet, 0, @opening(link)) and has_bits(packet, @body(link).size, ending)
  claim has_bits(packet, @position(link, @list(), link.fields.size), flag_bits(false))
  claim every section: Section {
    not @has_section(section)
      or has_bits(packet, @position(link, section, 0), @whole(link, section))
  }
}

proof fn Message.finds_parts(self, link: Link, packet: [u8], section: Section, count: Int) {
  require @is_in(link, packet), @has_section(section), 0 <= count <= link.fields.size
  decreases link.fields.size - count

  claim has_bits(packet, @position(link, section, 0), @parts(link, section, count))

  if count == link.fields.size {} else { @finds_parts(link, packet, section, count + 1) }
}

pub proof fn Message.finds_part(self, link: Link, packet: [u8], section: Section, index: Int) {
  require @is_in(link, packet), @has_section(section), 0 <= index < link.fields.size

  spec part = @part(link, section, index)
  claim has_bits(packet, @position(link, section, index), part)
  claim @position(link, section, index + 1) == @position(link, section, index) + part.size

  @finds_parts(link, packet, section, index + 1)
}

// After one item comes the next, or else the end of the list.
pub proof fn Message.finds_item(self, link: Link, packet: [u8], from: Int) {
  require @is_in(link, packet), 0 <= from <= link.fields.size

  spec at = @position(link, @list(), from)
  spec next = @next_item(link, from)
  claim at == @position(link, @list(), next)
  claim has_number(packet, at, 1, u64(Int(next < link.fields.size)))
  claim next == link.fields.size or has_number(packet, at + 1, link.index_bits(), u64(next))

  prove every index in from..next { @part(link, @list(), index).is_empty() }

  if next == link.fields.size {
    bitstring.has_number(packet, at, 0, 1)
  } else {
    @finds_contents(link, packet, next)
    bitstring.has_both(packet, at, flag_bits(true), bits_of(u64(next), link.index_bits()))
    bitstring.has_number(packet, at, 1, 1)
    lsb.keeps_smaller(u64(next), u64(link.fields.size - 1))
  }
}

// Returns what an item has after its field's index.
pub spec fn Message.contents(self, link: Link, index: Int) -> List<Bool> {
  require @suits(link), 0 <= index < link.fields.size

  (field, pattern) = (link.fields[index], @next.patterns[index])
  if not @is_refresh and @patches[index] is some(patch) {
    patch_bits(field, pattern, patch, value_of(@next.header, field))
  } else {
    pattern_bits(field, pattern)
  }
}

pub proof fn Message.finds_contents(self, link: Link, packet: [u8], index: Int) {
  require @is_in(link, packet), 0 <= index < link.fields.size, @has_item(index)

  spec at = @position(link, @list(), index)
  spec contents = @contents(link, index)
  claim has_bits(packet, at, item_bits(link, index))
  claim has_bits(packet, at + 1 + link.index_bits(), contents)
  claim @position(link, @list(), index + 1) == at + 1 + link.index_bits() + contents.size

  @finds_part(link, packet, @list(), index)
}

pub proof fn finds_count(packet: [u8], at: Int, field: Field, count: BitCount) {
  require count <= field.width, has_bits(packet, at, count_bits(field, count))

  claim has_number(packet, at, field.width.bit_width(), u64(count))

  bitstring.has_number(packet, at, u64(count), field.width.bit_width())
}

pub proof fn finds_pattern(packet: [u8], at: Int, field: Field, pattern: Pattern) {
  require pattern.fits(field), has_bits(packet, at, pattern_bits(field, pattern))

  spec digits = field.width.bit_width()
  spec count = lsb.bits_needed(pattern.stride, 0, field.width)
  claim has_number(packet, at, digits, u64(count))
  claim has_number(packet, at + digits, count, pattern.stride & lsb.mask(count))
  claim has_number(packet, at + digits + count, digits, u64(pattern.usual_bits))
  claim pattern_bits(field, pattern).size == 2 * digits + count

  stride = bits_of(pattern.stride, count)
  bitstring.has_both(
    packet,
    at,
    count_bits(field, count) + stride,
    count_bits(field, pattern.usual_bits),
  )
  finds_count(packet, at, field, count)
  bitstring.has_number(packet, at + digits, pattern.stride, count)
}

pub spec fn has_patch(
  packet: [u8],
  at: Int,
  field: Field,
  pattern: Pattern,
  patch: Patch,
  value: u64,
) -> Bool {
  digits = field.width.bit_width()
  announced = if patch.has_pattern { pattern_bits(field, pattern) } else { [] }
  count_at = at + 1 + announced.size
  has_number(packet, at, 1, u64(Int(patch.has_pattern)))
    and has_bits(packet, at + 1, announced)
    and has_number(packet, count_at, digits, u64(patch.count))
    and has_number(packet, count_at + digits, patch.count, value & lsb.mask(patch.count))
}

pub proof fn finds_patch(
  packet: [u8],
  at: Int,
  field: Field,
  pattern: Pattern,
  patch: Patch,
  value: u64,
) {
  require patch.count <= field.width, has_bits(packet, at, patch_bits(field, pattern, patch, value))

  claim has_patch(packet, at, field, pattern, patch, value)

  announced = if patch.has_pattern { pattern_bits(field, pattern) } else { [] }
  count_at = at + 1 + announced.size
  flag = flag_bits(patch.has_pattern)
  bitstring.has_both(
    packet,
    at,
    flag + announced + count_bits(field, patch.count),
    bits_of(value, patch.count),
  )
  bitstring.has_number(packet, at, u64(Int(patch.has_pattern)), 1)
  finds_count(packet, count_at, field, patch.count)
}

pub proof fn Message.finds_ending(self, link: Link, packet: [u8]) {
  require @is_in(link, packet)

  spec at = @body(link).size
  spec padding = (8 - at % 8) % 8
  spec high_bits = u64(@next.sequence) >> link.sequence_bits()
  claim has_number(packet, at, padding, high_bits & lsb.mask(padding))
  claim has_number(packet, at + padding, 8 * link.check.size, @next.check(link))
  claim @bits(link).size == at + padding + 8 * link.check.size

  @finds_sections(link, packet)
  check = @next.check(link)
  bitstring.has_both(packet, at, bits_of(high_bits, padding), bits_of(check, 8 * link.check.size))
  bitstring.has_number(packet, at, high_bits, padding)
  prove u64(check) & lsb.mask(8 * link.check.size) == check
}
