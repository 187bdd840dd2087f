// The format of a compressed header. Bits go highest first.
//
//   flow number     as many bits as the link's last flow needs
//   sequence        16 bits. It counts the flow's packets
//   header          all of it
//   padding         up to a whole byte: the bits of the sequence above its low ones, as a free check
//   check           1, 2 or 4 bytes
//
// The check is a CRC of the context that the receiver is left with, and not of the packet, so it
// catches a wrong reference as well as damage. It covers the link's settings, the flow number, the
// sequence and the header.

import cursor/bits
import ./link { Link }
import ./lsb
import ./packing { Writer }

pub type Refused = truncated | malformed | failed_check(Int)

Refused is Shown {
  fn text(self) -> Text {
    match self {
      :truncated => "the packet ends inside its compressed header"
      :malformed => "the packet names a flow, a field or a size that the link doesn't have"
      :failed_check(flow) => "a header of flow {flow} failed its check"
    }
  }
}

// Returns the most bytes that a compressed header can take.
pub fn max_size(link: Link) -> Size {
  (link.flow_bits() + 16).ceil_div(8) + link.header_size + link.check.size
}

// Returns the part of the check that seldom changes.
pub fn digest(link: Link, flow: Int) -> u32 {
  link.check.update(link.fingerprint, u32(flow).be_bytes())
}

pub fn check_of(link: Link, digest: u32, sequence: u16, header: [u8]) -> u32 {
  link.check.update(link.check.update(digest, sequence.be_bytes()), header)
}

pub fn put_ending(edit writer: Writer, link: Link, sequence: u16, check: u32) {
  writer.put(u64(sequence) >> link.sequence_bits(), padding_after(writer.position))
  writer.put(check, 8 * link.check.size)
}

// Reads the padding and the check, and returns whether they're the ones that were expected.
pub fn read_ending(edit reader: bits.Reader, link: Link, sequence: u16, check: u32) -> Bool {
  padding = padding_after(reader.position)
  sent_sequence = packing.read(edit reader, padding)
  sent_check = packing.read(edit reader, 8 * link.check.size)
  sent_sequence == (u64(sequence) >> link.sequence_bits()) & lsb.mask(padding)
    and sent_check == check
}

fn padding_after(position: Size) -> Int { (8 - position % 8) % 8 }
