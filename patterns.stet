// What both ends know about how each field of a flow behaves.

import ./checks { digest_of }
import ./link { Field, Link }
import ./lsb { BitCount }

// The field goes up by `stride` with each packet, and wraps at its width. So a stride can also
// count down, and a constant has a stride of 0.
// A field that seldom keeps exactly to its stride also has `usual_bits` low bits in every delta.
pub data Pattern { stride: u64 = 0, usual_bits: BitCount = 0 }

pub fn Pattern.is_constant(self) -> Bool { self == Pattern {} }

// Only such a pattern can be sent.
pub spec fn Pattern.fits(self, field: Field) -> Bool {
  @stride <= lsb.mask(field.width) and @usual_bits <= field.width
}

// Returns the value that's expected `distance` packets after a reference.
pub fn Pattern.guess(self, reference: u64, distance: u64) -> u64 {
  reference +% @stride *% distance
}

// After changing `of_field`, call `summarize`. The rest is only worked out there, to save doing it
// for each packet.
pub type Patterns {
  pub of_field: List<Pattern>,
  pub readonly digest: u32 = 0,  // Stands for the link, the flow and the patterns in a check.
  moving_fields: List<Size>,
  moving_count: Size = 0,
}
  claim @moving_count <= @moving_fields.size
  claim every index in @moving_fields { index < @moving_fields.size }

pub fn Patterns.suits(self, link: Link) -> Bool {
  @of_field.size == link.fields.size and @moving_fields.size == link.fields.size
}

// Whether `summarize` has been called since `of_field` last changed.
pub spec fn Patterns.is_summarized(self, link: Link, flow: Int) -> Bool {
  @digest == digest_of(link, flow, @of_field, @of_field.size)
    and lists_moving(@moving(), @of_field, @of_field.size)
}

pub spec fn lists_moving(indexes: [Size], patterns: [Pattern], count: Int) -> Bool {
  count <= patterns.size
    and is_ascending(indexes, count)
    and every index in 0..count { indexes.has(index) == not patterns[index].is_constant() }
}

// Whether the indexes go up, and stay below the limit.
pub spec fn is_ascending(indexes: [Size], limit: Int) -> Bool {
  (every index in indexes { index < limit }) and every later in 0..indexes.size {
    every earlier in 0..later { indexes[earlier] < indexes[later] }
  }
}

// Every field starts as a constant.
pub fn Patterns.new(link: Link, flow: Int) -> Patterns {
  claim result.suits(link) and result.is_summarized(link, flow)
  claim every pattern in result.of_field { pattern.is_constant() }

  var patterns = Patterns {
    of_field: List.filled(link.fields.size, Pattern {}),
    moving_fields: List.filled(link.fields.size, 0),
  }

  patterns.summarize(link, flow)
  patterns
}

// Makes every field a constant again.
pub fn Patterns.clear(edit self, link: Link, flow: Int) {
  require @suits(link)

  claim @suits(link) and @is_summarized(link, flow)
  claim every pattern in @of_field { pattern.is_constant() }

  @of_field.fill(Pattern {})
  @summarize(link, flow)
}

// It's inline because a call would add about 2% to the time that it takes to make the two ends.
pub inline fn Patterns.summarize(edit self, link: Link, flow: Int) {
  require @suits(link)

  claim @is_summarized(link, flow)

  @digest = checks.start_digest(link, flow)
  @moving_count = 0
  for index, pattern in @of_field {
    // The digest and the list both cover just the fields so far.
    invariant @digest == digest_of(link, flow, @of_field, index)
    invariant lists_moving(@moving_fields[..@moving_count], @of_field, index)

    proof unfold digest_of(link, flow, @of_field, index + 1)
    if pattern.is_constant() { continue }
    spec listed = @moving_fields[..@moving_count]
    @moving_fields[@moving_count] = index
    @moving_count += 1
    prove @moving_fields[..@moving_count] == listed + [index]
    @digest = checks.add_to_digest(@digest, index, pattern)
  }
}

// Returns the indexes of the fields that aren't constant, in order.
pub fn Patterns.moving(self) -> [Size] { @moving_fields[..@moving_count] }
