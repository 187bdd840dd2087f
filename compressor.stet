// The sending end of a link.

import ./history { History }
import ./link { Link }
import ./packing { Writer }
import ./wire

pub type BadHeader = unknown_flow(Int) | wrong_size(Size)

BadHeader is Shown {
  fn text(self) -> Text {
    match self {
      :unknown_flow(flow) => "the link has no flow {flow}"
      :wrong_size(size) => "the link's fields don't add up to a header of {size} bytes"
    }
  }
}

pub type Compressor {
  pub readonly link: Link,
  flows: List<Flow>,
  packet: Writer,
  alternative: Writer,  // Holds a refresh while it's compared with a delta.
}

type Flow {
  number: Int,
  sequence: u16 = 0,
  history: History,
  digest: u32,
  // While this is above 0, the receiver may have no context.
  refreshes_owed: Size,
}

pub fn Compressor.new(take link: Link) -> Compressor {
  Compressor {
    flows: List.filled_by(link.flows, number => Flow(link, number)),
    packet: Writer(wire.max_size(link)),
    alternative: Writer(wire.max_size(link)),
    link,
  }
}

// Returns the bytes to send in place of the header. The payload can follow them directly.
pub fn Compressor.compress(edit self, flow: Int, header: [u8]) -> edit [u8] fails BadHeader {
  if header.size != @link.header_size { fail :wrong_size(header.size) }
  edit context = @flows.get(flow) else fail :unknown_flow(flow)

  context.sequence +%= 1
  context.history.push(header)
  check = wire.check_of(@link, context.digest, context.sequence, header)
  if context.refreshes_owed > 0 {
    context.refreshes_owed -= 1
    context.write_refresh(edit @packet, @link, check)
    return @packet.bytes()
  }

  context.write_delta(edit @packet, @link, check)

  // When most of a header changes, a refresh can be as short. It wins a tie, as it also repairs.
  if @packet.bytes().size > header.size {
    context.write_refresh(edit @alternative, @link, check)
    if @alternative.position <= @packet.position { swap(edit @packet, edit @alternative) }
  }

  @packet.bytes()
}

fn Flow.new(link: Link, number: Int) -> Flow {
  Flow {
    number,
    history: History(link),
    digest: wire.digest(link, number),
    refreshes_owed: link.references(),
  }
}

fn Flow.write_refresh(self, edit writer: Writer, link: Link, check: u32) {
  writer.clear()
  writer.put_flag(true)
  writer.put(u64(@number), link.flow_bits())
  writer.put(@sequence, 16)
  for field in link.fields { writer.put(@history.value(field), field.width) }
  wire.put_ending(edit writer, link, @sequence, check)
}

fn Flow.write_delta(self, edit writer: Writer, link: Link, check: u32) {
  writer.clear()
  writer.put_flag(false)
  writer.put(u64(@number), link.flow_bits())
  writer.put(@sequence, link.sequence_bits())
  for index, field in link.fields {
    needed = @history.bits_needed(field)
    if needed == 0 { continue }
    wire.put_item(edit writer, link, index)
    wire.put_count(edit writer, field, needed)
    writer.put(@history.value(field), needed)
  }

  wire.put_list_end(edit writer)
  wire.put_ending(edit writer, link, @sequence, check)
}
