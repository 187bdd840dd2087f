// The format that wire.stet describes, in the words that claims use. None of this is built. The
// sender is proved to write these bits, and the receiver to read them.

part proofs/format, proofs/positions

import ./bitstring { bits_of, has_bits, number }
import ./checks
import ./history { value_of }
import ./link { Field, Link, bits_before }
import ./lsb { BitCount }
import ./packing { flag_bits }
import ./parity
import ./patterns { Pattern }
import ./wire

// What a packet leaves in the receiver's context.
pub spec data Snapshot { flow: Int, sequence: u16, header: List<u8>, patterns: List<Pattern> }

pub spec data Patch { has_pattern: Bool, count: BitCount }

// All that a packet says. `patches` has an item for each field, and only a delta uses it.
pub spec data Message { next: Snapshot, is_refresh: Bool, patches: List<Patch?> }

pub spec fn Snapshot.suits(self, link: Link) -> Bool {
  0 <= @flow < link.flows
    and @header.size == link.header_size
    and @patterns.size == link.fields.size
}

pub spec fn Message.suits(self, link: Link) -> Bool {
  @next.suits(link) and @patches.size == link.fields.size and every index, field in link.fields {
    @next.patterns[index].fits(field) and @count(index) <= field.width
  }
}

// Returns how many low bits of a field a delta has.
pub spec fn Message.count(self, index: Int) -> BitCount {
  require 0 <= index < @patches.size, index < @next.patterns.size

  if @patches[index] is some(patch) { patch.count } else { @next.patterns[index].usual_bits }
}

// Whether a receiver that holds the reference would end up with the right header and patterns.
pub spec fn Message.is_safe_for(self, link: Link, reference: Snapshot) -> Bool {
  require @suits(link), reference.suits(link)

  @is_refresh or @is_safe_from(link, reference.sequence, reference.values(link), reference.patterns)
}

pub spec fn Message.is_safe_from(
  self,
  link: Link,
  sequence: u16,
  values: [u64],
  held: [Pattern],
) -> Bool {
  opaque

  require @suits(link), values.size == link.fields.size, held.size == link.fields.size

  distance = @next.sequence -% sequence
  1 <= distance <= link.window + 1 and every index in 0..link.fields.size {
    @is_safe_at(link, index, values[index], held[index], distance)
  }
}

pub spec fn Message.is_safe_at(
  self,
  link: Link,
  index: Int,
  value: u64,
  held: Pattern,
  distance: u64,
) -> Bool {
  require @suits(link), 0 <= index < link.fields.size

  (field, pattern) = (link.fields[index], @next.patterns[index])
  guess = pattern.guess(value, distance)
  (held == pattern or (@patches[index] is some(patch) and patch.has_pattern))
    and lsb.bits_needed(value_of(@next.header, field), guess, field.width) <= @count(index)
}

pub spec fn Snapshot.values(self, link: Link) -> List<u64> {
  link.fields.map(field => value_of(@header, field))
}

pub spec fn Message.bits(self, link: Link) -> List<Bool> {
  opaque

  require @suits(link)

  @body(link) + ending_bits(link, @body(link).size, @next.sequence, @next.check(link))
}

// Whether a packet starts with this message.
pub spec fn Message.is_in(self, link: Link, packet: [u8]) -> Bool {
  @suits(link) and has_bits(packet, 0, @bits(link))
}

pub spec fn Message.is_refresh_in(self, link: Link, packet: [u8]) -> Bool {
  @is_refresh and @is_in(link, packet)
}

pub spec fn Message.body(self, link: Link) -> List<Bool> {
  require @suits(link)

  if @is_refresh {
    @opening(link) + @whole(link, :values) + @whole(link, :patterns) + flag_bits(false)
  } else {
    @opening(link) + @whole(link, :patches) + flag_bits(false) + @whole(link, :usual_bits)
  }
}

pub spec fn Message.opening(self, link: Link) -> List<Bool> {
  require @next.suits(link)

  flag_bits(@is_refresh)
    + bits_of(u64(@next.flow), link.flow_bits())
    + bits_of(@next.sequence, if @is_refresh { 16 } else { link.sequence_bits() })
}

// Each section has a part for each field, which may be empty.
pub spec type Section = values | patterns | patches | usual_bits

pub spec fn Message.part(self, link: Link, section: Section, index: Int) -> List<Bool> {
  opaque

  require @suits(link), 0 <= index < link.fields.size

  (field, pattern) = (link.fields[index], @next.patterns[index])
  value = value_of(@next.header, field)
  match section {
    :values => bits_of(value, field.width)
    :patterns => if pattern.is_constant() {
      []
    } else {
      item_bits(link, index) + pattern_bits(field, pattern)
    }
    :patches => {
      patch = @patches[index] else return []
      item_bits(link, index) + patch_bits(field, pattern, patch, value)
    }
    :usual_bits => if @patches[index] is none { bits_of(value, pattern.usual_bits) } else { [] }
  }
}

// Returns the parts of the first `count` fields.
pub spec fn Message.parts(self, link: Link, section: Section, count: Int) -> List<Bool> {
  opaque

  require @suits(link), 0 <= count <= link.fields.size
  decreases count

  if count == 0 {
    []
  } else {
    @parts(link, section, count - 1) + @part(link, section, count - 1)
  }
}

pub spec fn Message.whole(self, link: Link, section: Section) -> List<Bool> {
  require @suits(link)

  @parts(link, section, link.fields.size)
}

pub spec fn item_bits(link: Link, index: Size) -> List<Bool> {
  flag_bits(true) + bits_of(u64(index), link.index_bits())
}

pub spec fn count_bits(field: Field, count: BitCount) -> List<Bool> {
  bits_of(u64(count), field.width.bit_width())
}

pub spec fn pattern_bits(field: Field, pattern: Pattern) -> List<Bool> {
  opaque

  claim result.size <= 2 * field.width.bit_width() + field.width

  count = lsb.bits_needed(pattern.stride, 0, field.width)
  count_bits(field, count) + bits_of(pattern.stride, count) + count_bits(field, pattern.usual_bits)
}

pub spec fn patch_bits(field: Field, pattern: Pattern, patch: Patch, value: u64) -> List<Bool> {
  flag_bits(patch.has_pattern)
    + (if patch.has_pattern { pattern_bits(field, pattern) } else { [] })
    + count_bits(field, patch.count)
    + bits_of(value, patch.count)
}

// Returns the padding and the check, for a packet that has `size` bits so far.
pub spec fn ending_bits(link: Link, size: Int, sequence: u16, check: u32) -> List<Bool> {
  require size >= 0

  bits_of(u64(sequence) >> link.sequence_bits(), (8 - size % 8) % 8)
    + bits_of(check, 8 * link.check.size)
}

pub spec fn Snapshot.check(self, link: Link) -> u32 {
  digest = checks.digest_of(link, @flow, @patterns, @patterns.size)
  parity.defined(link.check, checks.seed_of(digest, @sequence), @header)
}
