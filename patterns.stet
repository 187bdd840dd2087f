// What both ends know about how each field of a flow behaves.

import ./link { Check, Field, Link }
import ./lsb { BitCount }

// The field goes up by `stride` with each packet, and wraps at its width. So a stride can also
// count down, and a constant has a stride of 0.
// A field that seldom keeps exactly to its stride also has `usual_bits` low bits in every delta.
pub data Pattern { stride: u64 = 0, usual_bits: BitCount = 0 }

pub fn Pattern.is_constant(self) -> Bool { self == Pattern {} }

// Only such a pattern can be sent.
pub spec fn Pattern.fits(self, field: Field) -> Bool {
  @stride <= lsb.mask(field.width) and @usual_bits <= field.width
}

// Returns the value that's expected `distance` packets after a reference.
pub fn Pattern.guess(self, reference: u64, distance: u64) -> u64 {
  reference +% @stride *% distance
}

// After changing `of_field`, call `summarize`. The rest is only worked out there, to save doing it
// for each packet.
pub type Patterns {
  pub of_field: List<Pattern>,
  // The CRC-32C of the link's settings, the flow's number and the patterns. Equal digests give
  // equal seeds in every packet, so it has 32 bits even if the check has fewer.
  pub readonly digest: u32 = 0,
  moving_fields: List<Size>,
  moving_count: Size = 0,
}
  claim @moving_count <= @moving_fields.size
  claim every index in @moving_fields { index < @moving_fields.size }

pub fn Patterns.suits(self, link: Link) -> Bool {
  @of_field.size == link.fields.size and @moving_fields.size == link.fields.size
}

// Whether `summarize` has been called since `of_field` last changed.
pub spec fn Patterns.is_summarized(self, link: Link, flow: Int) -> Bool {
  @digest == digest_of(link, flow, @of_field, @of_field.size)
    and lists_moving(@moving(), @of_field, @of_field.size)
}

// Returns the digest of the first `count` patterns.
pub spec fn digest_of(link: Link, flow: Int, patterns: [Pattern], count: Int) -> u32 {
  opaque

  decreases count

  if not (0 < count <= patterns.size) {
    return Check.crc32.crc(link.fingerprint, big_endian_bytes(max(flow, 0), 4))
  }

  index = count - 1
  before = digest_of(link, flow, patterns, index)
  if patterns[index].is_constant() { return before }
  Check.crc32.crc(before, digested_bytes(index, patterns[index]))
}

spec fn digested_bytes(index: Int, pattern: Pattern) -> List<u8> {
  require index >= 0

  big_endian_bytes(256 * index + pattern.usual_bits, 8) + big_endian_bytes(pattern.stride, 8)
}

pub spec fn lists_moving(indexes: [Size], patterns: [Pattern], count: Int) -> Bool {
  count <= patterns.size
    and is_ascending(indexes, count)
    and every index in 0..count { indexes.has(index) == not patterns[index].is_constant() }
}

// Whether the indexes go up, and stay below the limit.
pub spec fn is_ascending(indexes: [Size], limit: Int) -> Bool {
  (every index in indexes { index < limit }) and every later in 0..indexes.size {
    every earlier in 0..later { indexes[earlier] < indexes[later] }
  }
}

// Every field starts as a constant.
pub fn Patterns.new(link: Link, flow: Int) -> Patterns {
  claim result.suits(link) and result.is_summarized(link, flow)
  claim every pattern in result.of_field { pattern.is_constant() }

  var patterns = Patterns {
    of_field: List.filled(link.fields.size, Pattern {}),
    moving_fields: List.filled(link.fields.size, 0),
  }

  patterns.summarize(link, flow)
  patterns
}

// Makes every field a constant again.
pub fn Patterns.clear(edit self, link: Link, flow: Int) {
  require @suits(link)

  claim @suits(link) and @is_summarized(link, flow)
  claim every pattern in @of_field { pattern.is_constant() }

  @of_field.fill(Pattern {})
  @summarize(link, flow)
}

pub fn Patterns.summarize(edit self, link: Link, flow: Int) {
  require @suits(link)

  claim @is_summarized(link, flow)

  prove if 0 <= flow < 1 << 32 { u32(flow).be_bytes() == big_endian_bytes(flow, 4) }
  @digest = Check.crc32.update(link.fingerprint, u32(flow).be_bytes())
  @moving_count = 0
  for index, pattern in @of_field {
    invariant @moving_count <= index
    invariant @digest == digest_of(link, flow, @of_field, index)
    invariant lists_moving(@moving_fields[..@moving_count], @of_field, index)

    proof unfold digest_of(link, flow, @of_field, index + 1)
    if pattern.is_constant() { continue }
    spec listed = @moving_fields[..@moving_count]
    @moving_fields[@moving_count] = index
    @moving_count += 1
    prove @moving_fields[..@moving_count] == listed + [index]

    var bytes = [u8(0); 16]
    bytes.store_be64(0, (u64(index) << 8) | u64(pattern.usual_bits))
    bytes.store_be64(8, pattern.stride)
    prove (u64(index) << 8) | u64(pattern.usual_bits) == 256 * index + pattern.usual_bits
    @digest = Check.crc32.update(@digest, bytes)
  }
}

// Returns the indexes of the fields that aren't constant, in order.
pub fn Patterns.moving(self) -> [Size] { @moving_fields[..@moving_count] }
