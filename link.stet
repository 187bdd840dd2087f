// What the two ends of a link agree on before they start.

part proofs/link

import ./checks { Check }
import ./lsb { BitCount, Width }
import ./reply_format
import ./wire

// A sequence number has 16 bits, and has to tell a repeat from each distance up to window + 1.
internal const max_window = 65_534

// A check covers the flow's number as 32 bits.
internal const max_flows = 1 << 32

// A field's index is kept in 32 bits, and a field can be a single bit.
internal const max_header_bits = 1 << 32

pub type BadLink =
  | no_fields
  | empty_field(Size)
  | too_large
  | partial_byte
  | bad_window
  | bad_flow_count

BadLink is Shown {
  fn text(self) -> Text {
    match self {
      :no_fields => "a header needs at least one field"
      :empty_field(index) => "field {index} needs at least one bit"
      :too_large => "a header can have at most {max_header_bits} bits"
      :partial_byte => "the fields have to add up to whole bytes"
      :bad_window => "the window has to be from 0 to {max_window}"
      :bad_flow_count => "the number of flows has to be from 1 to {max_flows}"
    }
  }
}

// `at` counts bits from the start of the header.
pub data Field { at: Size, width: Width }

pub spec fn Field.end(self) -> Int { @at + @width }

// Returns how many bits the first `count` fields take.
pub spec fn bits_before(fields: [Field], count: Int) -> Int {
  if 0 < count <= fields.size { fields[count - 1].end() } else { 0 }
}

// The fields follow one another, with no gap and no overlap, and take `bits` in all.
spec fn is_layout(fields: [Field], bits: Int) -> Bool {
  bits == bits_before(fields, fields.size)
    and every i in 0..fields.size { fields[i].at == bits_before(fields, i) }
}

// The field is inside one of the caller's, and is all that's left of it or 64 bits, counting from
// its low end.
spec fn is_piece(field: Field, widths: [Int]) -> Bool {
  any i in 0..widths.size {
    (start, end) = (widths[..i].sum(), widths[..i].sum() + widths[i])
    field.end() <= end
      and (end - field.end()) % 64 == 0
      and field.at == max(start, field.end() - 64)
  }
}

spec fn is_index(field_of_bit: [u32], fields: [Field]) -> Bool {
  every bit, index in field_of_bit {
    index < fields.size and fields[index].at <= bit < fields[index].end()
  }
}

pub type Link {
  internal readonly fields: List<Field>,
  internal readonly field_of_bit: List<u32>,  // For each bit of the header, its field's index.
  pub readonly header_size: Size,             // In bytes.
  pub readonly window: Int where 0 <= it <= max_window,
  pub readonly flows: Int where 1 <= it <= max_flows,
  pub readonly check: Check,
  internal readonly fingerprint: u32,  // Stands for all of the above in every check.
}
  claim 1 <= @fields.size <= 8 * @header_size <= max_header_bits
  claim every field in @fields { field.at + field.width <= 8 * @header_size }
  claim @field_of_bit.size == 8 * @header_size
  claim is_covered(@fields, @field_of_bit)
  claim @fingerprint == checks.defined_fingerprint(@fields, @window, @flows, @check)

spec fn is_covered(fields: [Field], field_of_bit: [u32]) -> Bool {
  opaque

  is_layout(fields, field_of_bit.size) and is_index(field_of_bit, fields)
}

// `widths` has the size in bits of each of the header's fields, in order. Fields are big-endian.
// `window` is how many packets of a flow may be lost in a row. Flows are numbered from 0.
pub fn Link.new(widths: [Int], window: Int, flows: Int = 1, check: Check = :crc16) -> Link
    fails BadLink {
  claim never panics
  claim succeeds
    == (widths.size >= 1
      and (every width in widths { width >= 1 })
      and widths.sum() <= max_header_bits
      and widths.sum() % 8 == 0
      and 0 <= window <= max_window
      and 1 <= flows <= max_flows)
  claim if succeeds {
    8 * result.header_size == widths.sum()
      and (every field in result.fields { is_piece(field, widths) })
      and (result.window, result.flows, result.check) == (window, flows, check)
  }

  if widths.is_empty() { fail :no_fields }
  if widths.find_where(width => width < 1) is some(index) { fail :empty_field(index) }
  if widths.sum(width => i128(width)) > max_header_bits { fail :too_large }
  if widths.sum() % 8 != 0 { fail :partial_byte }
  if not (0 <= window <= max_window) { fail :bad_window }
  if not (1 <= flows <= max_flows) { fail :bad_flow_count }

  fields = split_into_fields(widths)
  fingerprint = checks.fingerprint_of(fields, window, flows, check)
  field_of_bit = field_of_each_bit(fields)
  Link { fields, field_of_bit, header_size: widths.sum() / 8, window, flows, check, fingerprint }
}

// Returns the most bytes that `compress` can return on this link, with the check and without the
// payload. A delta is only sent if it's shorter than a refresh, so that's the longest refresh.
pub fn Link.max_compressed_size(self) -> Size {
  claim never panics

  wire.max_refresh_size(self)
}

// Returns the most bytes that a reply takes on this link.
pub fn Link.max_reply_size(self) -> Size {
  claim never allocates
  claim never panics
  claim if @flows <= 128 and @check is :crc16 { result == 5 }

  reply_format.acknowledgment_size(self)
}

fn field_of_each_bit(fields: [Field]) -> List<u32> {
  spec bits = bits_before(fields, fields.size)
  proved require fields.size <= max_header_bits, is_layout(fields, bits)

  claim never panics
  claim result.size == bits and is_index(result, fields)

  var indexes = List<u32>()
  for index, field in fields { indexes.grow_by(field.width, u32(index)) }

  indexes
}

// A field of over 64 bits becomes several. Its lowest 64 stay together, in case it's a counter.
fn split_into_fields(widths: [Int]) -> List<Field> {
  require every width in widths { width >= 1 }

  proved require widths.sum() <= max_header_bits

  claim never panics
  claim widths.size <= result.size <= widths.sum()
  claim every field in result { field.at + field.width <= widths.sum() }
  claim is_layout(result, widths.sum())
  claim every field in result { is_piece(field, widths) }

  var fields = List<Field>(), at = 0
  for i, whole_width in widths {
    invariant at == widths[..i].sum() and i <= fields.size <= at and is_layout(fields, at)
    invariant every field in fields { is_piece(field, widths) }

    end = at + whole_width
    while at < end {
      invariant at == end - whole_width or (at > end - whole_width and (end - at) % 64 == 0)

      width = (end - at - 1) % 64 + 1
      fields.push(Field { at, width })
      at += width
    }
  }

  fields
}

// A reference is a packet that might be the last that the receiver restored. A flow has this many
// unless an acknowledgment has ruled some out: its last packet, and one before each possible loss.
internal fn Link.max_references(self) -> Size { @window + 1 }

// A refresh or a new pattern is sent in this many packets in a row, so that one outlasts the
// losses.
internal fn Link.run_length(self) -> Size { @window + 1 }

internal fn Link.flow_bits(self) -> BitCount { (@flows - 1).bit_width() }

internal fn Link.sequence_bits(self) -> BitCount { @max_references().bit_width() }

internal fn Link.index_bits(self) -> BitCount { (@fields.size - 1).bit_width() }
