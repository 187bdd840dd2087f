// What both ends know about how each field of a flow behaves.

import ./link { Link }
import ./lsb { BitCount }

// The field goes up by `stride` with each packet, and wraps at its width. So a stride can also
// count down, and a constant has a stride of 0.
// A field that seldom keeps exactly to its stride also has `usual_bits` low bits in every delta.
pub data Pattern { stride: u64 = 0, usual_bits: BitCount = 0 }

pub fn Pattern.is_constant(self) -> Bool { self == Pattern {} }

// Returns the value that's expected `distance` packets after a reference.
pub fn Pattern.guess(self, reference: u64, distance: u64) -> u64 {
  reference +% @stride *% distance
}

// After changing `of_field`, call `summarize`. The rest is only worked out there, to save doing it
// for each packet.
pub type Patterns {
  pub of_field: List<Pattern>,
  // The CRC of the link's settings, the flow's number and the patterns.
  pub readonly digest: u32 = 0,
  moving_fields: List<Size>,
  moving_count: Size = 0,
}
  claim @moving_count <= @moving_fields.size
  claim every index in @moving_fields { index < @moving_fields.size }

pub fn Patterns.suits(self, link: Link) -> Bool {
  @of_field.size == link.fields.size and @moving_fields.size == link.fields.size
}

// Every field starts as a constant.
pub fn Patterns.new(link: Link, flow: Int) -> Patterns {
  var patterns = Patterns {
    of_field: List.filled(link.fields.size, Pattern {}),
    moving_fields: List.filled(link.fields.size, 0),
  }

  patterns.summarize(link, flow)
  patterns
}

pub fn Patterns.summarize(edit self, link: Link, flow: Int) {
  require @suits(link)

  @digest = link.check.update(link.fingerprint, u32(flow).be_bytes())
  @moving_count = 0
  for index, pattern in @of_field {
    invariant @moving_count <= index

    if pattern.is_constant() { continue }
    @moving_fields[@moving_count] = index
    @moving_count += 1

    var bytes = [u8(0); 16]
    bytes.store_be64(0, (u64(index) << 8) | u64(pattern.usual_bits))
    bytes.store_be64(8, pattern.stride)
    @digest = link.check.update(@digest, bytes)
  }
}

// Returns the indexes of the fields that aren't constant, in order.
pub fn Patterns.moving(self) -> [Size] { @moving_fields[..@moving_count] }
