// The sending end of a link.

import ./link { Link }
import ./packing { Writer }
import ./wire

pub type BadHeader = unknown_flow(Int) | wrong_size(Size)

BadHeader is Shown {
  fn text(self) -> Text {
    match self {
      :unknown_flow(flow) => "the link has no flow {flow}"
      :wrong_size(size) => "the link's fields don't add up to a header of {size} bytes"
    }
  }
}

pub type Compressor { link: Link, flows: List<Flow>, writer: Writer }

type Flow { sequence: u16 = 0, digest: u32 }

pub fn Compressor.new(take link: Link) -> Compressor {
  Compressor {
    flows: List.filled_by(link.flows, flow => Flow { digest: wire.digest(link, flow) }),
    writer: Writer(wire.max_size(link)),
    link,
  }
}

// Returns the bytes to send in place of the header. The payload can follow them directly.
pub fn Compressor.compress(edit self, flow: Int, header: [u8]) -> edit [u8] fails BadHeader {
  if header.size != @link.header_size { fail :wrong_size(header.size) }
  edit context = @flows.get(flow) else fail :unknown_flow(flow)

  context.sequence +%= 1
  @writer.clear()
  @writer.put(u64(flow), @link.flow_bits())
  @writer.put(context.sequence, 16)
  for byte in header { @writer.put(byte, 8) }
  check = wire.check_of(@link, context.digest, context.sequence, header)
  wire.put_ending(edit @writer, @link, context.sequence, check)
  @writer.bytes()
}
