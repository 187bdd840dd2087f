// The format of a compressed header, which format.stet restates for proofs. Bits go highest first.
//
//   is a refresh    1 bit
//   flow number     as many bits as the link's last flow needs
//   a refresh or a delta
//   padding         up to a whole byte: the bits of the sequence above its low ones, as a free check
//   check           1, 2 or 4 bytes, which checks.stet describes
//
// A refresh needs no context:
//
//   sequence        16 bits. It counts the flow's packets
//   header          all of it
//   patterns        a list, of the fields that aren't constant. Each has its pattern
//
// A delta is restored from the last header that arrived:
//
//   sequence        its low bits, which say how many packets ago that was
//   patches         a list. Each has a 0, or a 1 and a new pattern. Then it has a count, and that
//                   many low bits of the field
//   usual bits      for each field that has no patch, as many low bits as its pattern says
//
// A list is about some of the fields, in order. Each item starts with a 1 and the field's index,
// and a 0 follows the last. A count takes as many bits as the field's width does, written in
// binary.
//
// A pattern is a count, that many bits of its stride in two's complement, and then its usual bits
// as another count.

import cursor/bits
import ./bitstring { has_bits, number }
import ./format { Message, has_number }
import ./link { Field, Link }
import ./lsb { BitCount }
import ./packing { Writer, has_read, source }
import ./patterns { Pattern }

// The parts of a packet that have the same size on every link. A reply has the first two as well.
pub const kind_bits = 1
pub const whole_sequence_bits = 16
const item_flag_bits = 1
const list_end_bits = 1
const has_pattern_bits = 1

// The number is the flow that the packet names, which damage may have changed.
pub type Refused = truncated | malformed | no_context(Int) | out_of_window(Int) | failed_check(Int)

Refused is Shown {
  fn text(self) -> Text {
    match self {
      :truncated => "the packet ends inside its compressed header"
      :malformed => "the packet names a flow, a field or a size that the link doesn't have"
      :no_context(flow) => "flow {flow} is waiting for its first refresh"
      :out_of_window(flow) => "a packet of flow {flow} is a repeat, or follows too many losses"
      :failed_check(flow) => "a header of flow {flow} failed its check"
    }
  }
}

// Whether a packet that starts with that byte is a refresh.
pub fn marks_refresh(first_byte: u8) -> Bool { first_byte >= 0x80 }

// Returns the room that the sender needs to write either form. A delta can be longer than any
// packet that's sent, since it's only compared with a refresh once it has been written.
pub fn buffer_size(link: Link) -> Size {
  claim never panics
  claim is_enough(link, 8 * result) by {
    prove every message: Message {
      not message.suits(link) or message.bits(link).size <= 8 * result
    } by {
      if message.suits(link) { message.is_bounded(link) }
    }
  }

  // A field is longest in a patch that has the longest pattern, and then every bit.
  packet_size(
    link,
    link.fields.sum(field => patch_size(link, field, field.width) + longest_pattern(field)),
  )
}

// Returns the size in bytes of a refresh in which every field has a stride as wide as itself.
pub fn max_refresh_size(link: Link) -> Size {
  claim never panics
  claim every message: Message {
    if message.suits(link) and message.is_refresh { message.bits(link).size <= 8 * result }
  } by {
    message.is_bounded(link)
  }

  packet_size(
    link,
    link.fields.sum(field => field.width + item_bits(link) + longest_pattern(field)),
  )
}

// Returns the size in bytes of a packet that has the whole sequence, and whose fields add that many
// bits. Either form has one list.
fn packet_size(link: Link, field_bits: Size) -> Size {
  size = kind_bits + link.flow_bits() + whole_sequence_bits + field_bits + list_end_bits
  size.ceil_div(8) + link.check.size
}

// Returns how many bits start an item of a list.
fn item_bits(link: Link) -> BitCount { item_flag_bits + link.index_bits() }

// Returns how many bits a pattern takes, if its stride is as wide as its field.
fn longest_pattern(field: Field) -> Size { count_bits(field) + field.width + count_bits(field) }

// Whether every packet of the link fits in that many bits.
pub spec fn is_enough(link: Link, size: Int) -> Bool {
  opaque

  every message: Message { not message.suits(link) or message.bits(link).size <= size }
}

pub proof fn has_room_for(link: Link, size: Int, message: Message) {
  require is_enough(link, size), message.suits(link)

  claim message.bits(link).size <= size
}

// Returns how many bits a patch takes, if it has no pattern.
pub fn patch_size(link: Link, field: Field, count: BitCount) -> Size {
  item_bits(link) + has_pattern_bits + count_bits(field) + count
}

// A field is patched if its usual bits are too few, or so many that a patch is shorter.
pub fn takes_patch(link: Link, field: Field, usual_bits: BitCount, needed: BitCount) -> Bool {
  needed > usual_bits or patch_size(link, field, needed) < usual_bits
}

// Returns how many bits a field adds to a delta, if its pattern isn't new.
pub fn field_size(link: Link, field: Field, usual_bits: BitCount, needed: BitCount) -> Size {
  if takes_patch(link, field, usual_bits, needed) {
    patch_size(link, field, needed)
  } else {
    usual_bits
  }
}

pub fn put_item(edit writer: Writer, link: Link, index: Size) {
  proved require index < link.fields.size, writer.has_room(1 + link.index_bits())

  claim never panics
  claim writer.appended(old writer, format.item_bits(link, index))

  proof format.item_is_one_number(link, index)
  writer.put((u64(1) << link.index_bits()) | u64(index), item_bits(link))
}

pub fn put_list_end(edit writer: Writer) {
  proved require writer.has_room(1)

  writer.put_flag(false)
}

// Reads the start of a list's next item, and returns its field's index, or none at the list's end.
pub inline fn read_item(edit reader: bits.Reader, link: Link, first_allowed: Size) -> Size? {
  spec packet = source(old reader)
  spec at = old reader.position
  proved require first_allowed <= link.fields.size

  claim if succeeds and result is some(index) { first_allowed <= index < link.fields.size }
  claim if succeeds {
    has_read(reader, old reader, if result is none { 1 } else { 1 + link.index_bits() })
  }

  claim every message: Message {
    if message.is_in(link, packet) and at == message.position(link, message.list(), first_allowed) {
      next = message.next_item(link, first_allowed)
      succeeds
        and (result else link.fields.size) == next
        and at == message.position(link, message.list(), next)
    }
  } by {
    message.finds_item(link, packet, first_allowed)
  }

  if not packing.read_flag(edit reader) { return none }
  index = Int(packing.read(edit reader, link.index_bits()))
  if index < first_allowed or index >= link.fields.size { fail Refused.malformed }
  index
}

pub fn put_count(edit writer: Writer, field: Field, count: BitCount) {
  proved require writer.has_room(count_bits(field))

  writer.put(u64(count), count_bits(field))
}

pub fn read_count(edit reader: bits.Reader, field: Field) -> BitCount {
  spec packet = source(old reader)
  spec at = old reader.position
  spec found = number(packet, at, count_bits(field))
  claim succeeds == (at + count_bits(field) <= 8 * packet.size and found <= field.width)
  claim if succeeds {
    result == found and has_read(reader, old reader, count_bits(field))
  }

  count = packing.read(edit reader, count_bits(field))
  if count > u64(field.width) { fail Refused.malformed }
  Int(count)
}

fn count_bits(field: Field) -> BitCount { field.width.bit_width() }

pub fn put_pattern(edit writer: Writer, field: Field, pattern: Pattern) {
  proved require writer.has_room(format.pattern_bits(field, pattern).size)

  claim never panics
  claim writer.appended(old writer, format.pattern_bits(field, pattern))

  stride_bits = lsb.bits_needed(pattern.stride, 0, field.width)
  put_count(edit writer, field, stride_bits)
  writer.put(pattern.stride, stride_bits)
  put_count(edit writer, field, pattern.usual_bits)
}

pub fn read_pattern(edit reader: bits.Reader, field: Field) -> Pattern {
  spec packet = source(old reader)
  claim if succeeds { source(reader) == packet }
  claim every pattern: Pattern {
    if pattern.fits(field)
        and has_bits(packet, old reader.position, format.pattern_bits(field, pattern)) {
      succeeds
        and result == pattern
        and has_read(reader, old reader, format.pattern_bits(field, pattern).size)
    }
  } by {
    format.finds_pattern(packet, old reader.position, field, pattern)
    lsb.needs_exactly(
      pattern.stride,
      0,
      field.width,
      lsb.bits_needed(pattern.stride, 0, field.width),
    )
  }

  stride_bits = read_count(edit reader, field)
  stride = lsb.restore(packing.read(edit reader, stride_bits), stride_bits, 0, field.width)
  Pattern { stride, usual_bits: read_count(edit reader, field) }
}

pub fn put_ending(edit writer: Writer, link: Link, sequence: u16, check: u32) {
  spec ending = format.ending_bits(link, old writer.position, sequence, check)
  proved require writer.has_room(ending.size)

  claim never panics
  claim writer.appended(old writer, ending)

  writer.put(u64(sequence) >> link.sequence_bits(), padding_after(writer.position))
  writer.put(check, 8 * link.check.size)
}

// Moves past the padding and the check. Returns whether the padding agrees with the sequence.
pub fn read_ending(edit reader: bits.Reader, link: Link, sequence: u16) -> Bool {
  spec packet = source(old reader)
  claim if succeeds { reader.position >= 8 * link.check.size }
  claim every message: Message {
    if message.is_in(link, packet)
        and old reader.position == message.body(link).size
        and sequence == message.next.sequence {
      succeeds and result and reader.position == message.bits(link).size
    }
  } by {
    message.finds_ending(link, packet)
  }

  padding = padding_after(reader.position)
  sent_sequence = packing.read(edit reader, padding)
  reader.skip(8 * link.check.size)
  sent_sequence == (u64(sequence) >> link.sequence_bits()) & lsb.mask(padding)
}

// Returns the check at the end of a compressed header.
pub fn sent_check(link: Link, compressed: [u8]) -> u32 {
  require compressed.size >= link.check.size

  spec at = compressed.size - link.check.size
  claim result == number(compressed, 8 * at, 8 * link.check.size)

  proof { bitstring.number_has_bytes(compressed, at, link.check.size) }

  match link.check {
    :crc8 => compressed[compressed.size - 1]
    :crc16 => compressed.load_be16(compressed.size - 2)
    :crc32 => compressed.load_be32(compressed.size - 4)
  }
}

fn padding_after(position: Size) -> Int { (8 - position % 8) % 8 }
