// The receiving end of a link.

import cursor
import cursor/bits
import ./link { Field, Link }
import ./lsb { BitCount }
import ./packing
import ./wire { Refused }

// `payload` is the rest of the packet.
pub data Restored { flow: Int, payload: [u8] }

pub type Decompressor { pub readonly link: Link, contexts: List<Context>, draft: Draft }

// What the last good packet of a flow left behind. `sequence` is none until there has been one.
type Context { sequence: u16? = none, words: List<u64> }

// A packet is restored here, so that nothing else changes until it has passed its check.
type Draft { sequence: u16 = 0, words: List<u64>, bytes: List<u8> }

pub fn Decompressor.new(take link: Link) -> Decompressor {
  words = List.filled(packing.word_count(link.header_size), u64(0))
  Decompressor {
    contexts: List.filled_by(link.flows, _ => Context { words }),
    draft: Draft { words, bytes: List.filled(8 * words.size, u8(0)) },
    link,
  }
}

// Restores the header at the start of a packet into `header`, which has to be of the link's size.
// If the packet is refused, neither `header` nor any context changes.
pub fn Decompressor.decompress(edit self, packet: [u8], edit header: [u8]) -> Restored
    fails Refused {
  from packet
  require header.size == @link.header_size

  var reader = bits.reader(packet)
  flow = @draft.read(edit reader, @link, @contexts) catch cursor.Error(_) { fail :truncated }
  @contexts[flow].adopt(edit @draft)
  header.copy_from(@draft.bytes[..header.size])
  Restored { flow, payload: packet[reader.position / 8..] }
}

fn Context.adopt(edit self, edit draft: Draft) {
  @sequence = draft.sequence
  swap(edit @words, edit draft.words)
}

// Restores a header and checks it. Returns its flow.
fn Draft.read(edit self, edit reader: bits.Reader, link: Link, contexts: [Context]) -> Int {
  is_refresh = packing.read_flag(edit reader)
  flow = reader.unsigned(link.flow_bits())
  context = contexts.get(flow) else fail Refused.malformed
  if is_refresh {
    @read_refresh(edit reader, link)
  } else {
    @read_delta(edit reader, link, context, flow)
  }

  packing.to_bytes(@words, edit @bytes)
  check = wire.check_of(link, wire.digest(link, flow), @sequence, @bytes[..link.header_size])
  if not wire.read_ending(edit reader, link, @sequence, check) { fail Refused.failed_check(flow) }
  flow
}

fn Draft.read_refresh(edit self, edit reader: bits.Reader, link: Link) {
  @sequence = u16(reader.unsigned(16))
  @words.fill(0)
  for field in link.fields {
    packing.flip(edit @words, field.at, field.width, packing.read(edit reader, field.width))
  }
}

fn Draft.read_delta(edit self, edit reader: bits.Reader, link: Link, context: Context, flow: Int) {
  last_sequence = context.sequence else fail Refused.no_context(flow)
  low_sequence = packing.read(edit reader, link.sequence_bits())
  distance = (low_sequence -% u64(last_sequence)) & lsb.mask(link.sequence_bits())
  if distance == 0 or distance > u64(link.references()) { fail Refused.out_of_window(flow) }

  @sequence = last_sequence +% u16(distance)
  @words.copy_from(context.words)
  wire.read_list(edit reader, link, (edit item, index) => {
    field = link.fields[index]
    count = wire.read_count(edit item, field)
    @restore(field, packing.read(edit item, count), count)
  })
}

// Replaces a field's value in the reference with its new one.
fn Draft.restore(edit self, field: Field, low_bits: u64, count: BitCount) {
  reference = packing.get(@words, field.at, field.width)
  value = lsb.restore(low_bits, count, reference, field.width)
  packing.flip(edit @words, field.at, field.width, value ^ reference)
}
