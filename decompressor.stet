// The receiving end of a link.

import cursor
import cursor/bits
import ./link { Link }
import ./packing
import ./wire { Refused }

// `payload` is the rest of the packet.
pub data Restored { flow: Int, payload: [u8] }

pub type Decompressor { pub readonly link: Link, header: List<u8> }

pub fn Decompressor.new(take link: Link) -> Decompressor {
  Decompressor { header: List.filled(link.header_size, u8(0)), link }
}

// Restores the header at the start of a packet into `header`, which has to be of the link's size.
pub fn Decompressor.decompress(edit self, packet: [u8], edit header: [u8]) -> Restored
    fails Refused {
  from packet
  require header.size == @link.header_size

  var reader = bits.reader(packet)
  flow = @read(edit reader) catch cursor.Error(_) { fail :truncated }
  header.copy_from(@header)
  Restored { flow, payload: packet[reader.position / 8..] }
}

fn Decompressor.read(edit self, edit reader: bits.Reader) -> Int {
  flow = reader.unsigned(@link.flow_bits())
  if flow >= @link.flows { fail Refused.malformed }
  sequence = u16(reader.unsigned(16))
  for edit byte in @header { byte = u8(reader.unsigned(8)) }
  check = wire.check_of(@link, wire.digest(@link, flow), sequence, @header)
  if not wire.read_ending(edit reader, @link, sequence, check) { fail Refused.failed_check(flow) }
  flow
}
