part of format

// The most bits that a field can add to a packet.
pub spec fn most_bits(link: Link, field: Field) -> Int {
  2 + link.index_bits() + 3 * field.width.bit_width() + 2 * field.width
}

// The most that it can add to a refresh.
pub spec fn most_refresh_bits(link: Link, field: Field) -> Int {
  1 + link.index_bits() + 2 * field.width.bit_width() + 2 * field.width
}

pub proof fn Message.is_bounded(self, link: Link) {
  require @suits(link)

  claim @body(link).size <= 18 + link.flow_bits() + link.fields.sum(field => most_bits(link, field))
  claim if @is_refresh {
    @body(link).size
      <= 18 + link.flow_bits() + link.fields.sum(field => most_refresh_bits(link, field))
  }

  @parts_are_bounded(link, link.fields.size)
}

proof fn Message.parts_are_bounded(self, link: Link, count: Int) {
  require @suits(link), 0 <= count <= link.fields.size
  decreases count

  spec most = link.fields[..count].sum(field => most_bits(link, field))
  claim @parts(link, :values, count).size + @parts(link, :patterns, count).size <= most
  claim @parts(link, :patches, count).size + @parts(link, :usual_bits, count).size <= most
  claim @parts(link, :values, count).size + @parts(link, :patterns, count).size
    <= link.fields[..count].sum(field => most_refresh_bits(link, field))

  if count > 0 { @parts_are_bounded(link, count - 1) }
}

// A field's part comes straight after those before it, and lies inside the section.
pub proof fn Message.adds_part(self, link: Link, section: Section, index: Int) {
  require @suits(link), 0 <= index < link.fields.size

  claim @parts(link, section, index + 1)
    == @parts(link, section, index) + @part(link, section, index)
  claim @parts(link, section, index + 1).size <= @whole(link, section).size

  @parts_grow(link, section, index + 1, link.fields.size)
}

proof fn Message.parts_grow(self, link: Link, section: Section, from: Int, to: Int) {
  require @suits(link), 0 <= from <= to <= link.fields.size
  decreases to

  claim @parts(link, section, from).size <= @parts(link, section, to).size

  if from < to { @parts_grow(link, section, from, to - 1) }
}

pub proof fn Message.skips_parts(self, link: Link, section: Section, from: Int, to: Int) {
  require @suits(link), 0 <= from <= to <= link.fields.size
  require every index in from..to { @part(link, section, index).is_empty() }
  decreases to

  claim @parts(link, section, from) == @parts(link, section, to)

  if from < to { @skips_parts(link, section, from, to - 1) }
}

// Whether a loop over those indexes would reach every part that isn't empty.
pub spec fn Message.is_listed(self, link: Link, section: Section, indexes: [Size]) -> Bool {
  opaque

  require @suits(link)

  patterns.is_ascending(indexes, link.fields.size) and every index in 0..link.fields.size {
    indexes.has(index) or @part(link, section, index).is_empty()
  }
}

// Returns how many fields such a loop has got past, after `passes` passes.
pub spec fn passed(indexes: [Size], passes: Int) -> Int {
  if 0 < passes <= indexes.size { indexes[passes - 1] + 1 } else { 0 }
}

// Returns the field that it reaches next, or `end` if there's none.
pub spec fn reached(indexes: [Size], passes: Int, end: Int) -> Int { indexes.get(passes) else end }

pub proof fn skipped_are_unlisted(indexes: [Size], passes: Int, end: Int) {
  require patterns.is_ascending(indexes, end), 0 <= passes <= indexes.size, 0 <= end <= 1 << 32

  claim passed(indexes, passes) <= reached(indexes, passes, end) <= end
  claim every index in passed(indexes, passes)..reached(indexes, passes, end) {
    not indexes.has(index)
  }
}

pub proof fn Message.skips_unlisted(
  self,
  link: Link,
  section: Section,
  indexes: [Size],
  passes: Int,
) {
  require @suits(link), @is_listed(link, section, indexes), 0 <= passes <= indexes.size

  spec next = reached(indexes, passes, link.fields.size)
  claim passed(indexes, passes) <= next <= link.fields.size
  claim passes == indexes.size or next < link.fields.size
  claim @parts(link, section, passed(indexes, passes)) == @parts(link, section, next)

  @skips_parts(link, section, passed(indexes, passes), next)
}

pub proof fn item_is_one_number(link: Link, index: Size) {
  require index < link.fields.size

  spec count = link.index_bits()
  spec joined = (u64(1) << count) | u64(index)
  claim bits_of(joined, 1 + count) == item_bits(link, index)
}

pub proof fn Message.is_whole_bytes(self, link: Link) {
  require @suits(link)

  claim @bits(link).size == 8 * ((@body(link).size + 7) / 8 + link.check.size)
}

pub proof fn Message.has_whole_header(self, link: Link) {
  require @suits(link), @is_refresh

  claim @bits(link).size > 8 * link.header_size

  @has_values(link, link.fields.size)
}

proof fn Message.has_values(self, link: Link, count: Int) {
  require @suits(link), 0 <= count <= link.fields.size
  decreases count

  claim @parts(link, :values, count).size == bits_before(link.fields, count)

  if count > 0 { @has_values(link, count - 1) }
}
