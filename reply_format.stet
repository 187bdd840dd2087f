// The format of a reply, which the receiver sends back. Bits go highest first.
//
//   is an acknowledgment    1 bit. Otherwise it's a request for refreshes
//   flow number             as many bits as the link's last flow needs, and then up to a whole byte
//   sequence                16 bits, only in an acknowledgment. It's that of the packet it names
//   check                   1, 2 or 4 bytes, which checks.stet describes

import cursor
import cursor/bits
import ./bitstring { bits_of, has_bits, number }
import ./checks
import ./link { Link }
import ./lsb { BitCount }
import ./packing { Writer, flag_bits }
import ./wire { kind_bits, whole_sequence_bits }

// `sequence` is none in a request.
pub data Reply { flow: Int, sequence: u16?, check: u32 }

// Returns what the bytes say, if they have a reply's form. Its check may still be wrong.
pub spec fn reply_in(link: Link, bytes: [u8]) -> Reply? {
  opaque

  claim if result is some(reply) {
    0 <= reply.flow < link.flows and bytes.size <= acknowledgment_size(link)
  }

  is_acknowledgment = number(bytes, 0, 1) == 1
  flow = number(bytes, 1, padded_flow_bits(link))
  check_at = 1 + padded_flow_bits(link) + if is_acknowledgment { 16 } else { 0 }
  if 8 * bytes.size != check_at + 8 * link.check.size or flow >= link.flows { return none }
  Reply {
    flow: Int(flow),
    sequence: if is_acknowledgment { u16.wrap(number(bytes, check_at - 16, 16)) } else { none },
    check: u32.wrap(number(bytes, check_at, 8 * link.check.size)),
  }
}

pub fn Reply.request(link: Link, flow: Int) -> Reply {
  require 0 <= flow < link.flows

  Reply { flow, sequence: none, check: checks.request_check(link, flow) }
}

// Returns the size in bytes of an acknowledgment, which is the longer kind.
pub fn acknowledgment_size(link: Link) -> Size {
  (kind_bits + padded_flow_bits(link) + whole_sequence_bits) / 8 + link.check.size
}

// The flow's number takes all that the kind leaves of their bytes, so that the rest is whole bytes.
fn padded_flow_bits(link: Link) -> BitCount {
  (kind_bits + link.flow_bits()).round_up(8) - kind_bits
}

pub fn Reply.write(self, edit writer: Writer, link: Link) {
  proved require 0 <= @flow < link.flows, link.check.fits(@check)
  proved require writer.capacity() == 8 * acknowledgment_size(link)

  claim never panics
  claim writer.capacity() == old writer.capacity()
  claim reply_in(link, writer.bytes()) == self

  writer.clear()
  writer.put_flag(@sequence is not none)
  writer.put(u64(@flow), padded_flow_bits(link))
  if @sequence is some(sequence) { writer.put(sequence, whole_sequence_bits) }
  writer.put(@check, 8 * link.check.size)
  proof {
    packing.bytes_are_written(writer, [])
    @is_read_back(link, writer.bytes())
  }
}

// Returns none if the bytes don't have a reply's form.
pub fn Reply.read(link: Link, bytes: [u8]) -> Reply? {
  claim never panics
  claim result == reply_in(link, bytes)

  var reader = bits.reader(bytes)
  reply = read_fields(edit reader, link) catch cursor.Error(_) { return none }
  if reader.remaining() == 0 and reply.flow < link.flows { reply } else { none }
}

fn read_fields(edit reader: bits.Reader, link: Link) -> Reply {
  is_acknowledgment = packing.read_flag(edit reader)
  flow = Int(packing.read(edit reader, padded_flow_bits(link)))
  sequence: u16? = if is_acknowledgment {
    u16(packing.read(edit reader, whole_sequence_bits))
  } else {
    none
  }

  Reply { flow, sequence, check: u32(packing.read(edit reader, 8 * link.check.size)) }
}

proof fn Reply.is_read_back(self, link: Link, bytes: [u8]) {
  require 0 <= @flow < link.flows, link.check.fits(@check)

  spec kind = flag_bits(@sequence is not none)
  spec flow = bits_of(u64(@flow), padded_flow_bits(link))
  spec named = if @sequence is some(sequence) { bits_of(sequence, 16) } else { [] }
  spec check = bits_of(@check, 8 * link.check.size)
  spec whole = kind + flow + named + check

  require has_bits(bytes, 0, whole), 8 * bytes.size == whole.size

  claim reply_in(link, bytes) == self

  bitstring.has_both(bytes, 0, kind + flow + named, check)
  bitstring.has_both(bytes, 0, kind + flow, named)
  bitstring.has_number(bytes, 0, u64(Int(@sequence is not none)), 1)
  bitstring.has_number(bytes, 1, u64(@flow), flow.size)
  lsb.keeps_fitting(u64(@flow), flow.size)
  if @sequence is some(sequence) {
    bitstring.has_number(bytes, 1 + flow.size, sequence, 16)
    lsb.keeps_fitting(sequence, 16)
  }

  bitstring.has_number(bytes, whole.size - check.size, @check, check.size)
  lsb.keeps_fitting(@check, check.size)
}
