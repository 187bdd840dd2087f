// The receiving end of a link.

import cursor
import cursor/bits
import ./link { Field, Link }
import ./lsb { BitCount }
import ./packing
import ./patterns { Pattern, Patterns }
import ./wire { Refused }

// `payload` is the rest of the packet.
pub data Restored { flow: Int, payload: [u8] }

pub type Decompressor { pub readonly link: Link, contexts: List<Context>, draft: Draft }
  claim @contexts.size == @link.flows and @draft.suits(@link)
  claim every context in @contexts { context.suits(@link) }

// What the last good packet of a flow left behind. `sequence` is none until there has been one.
type Context { sequence: u16? = none, words: List<u64>, patterns: Patterns }

// A packet is restored here, so that nothing else changes until it has passed its check.
type Draft {
  sequence: u16 = 0,
  words: List<u64>,
  bytes: List<u8>,
  is_patched: List<Bool>,
  // Most packets leave the context's patterns as they are, and then `patterns` isn't used.
  has_patterns: Bool = false,
  patterns: Patterns,
}

spec fn Context.suits(self, link: Link) -> Bool {
  @words.size == packing.word_count(link.header_size) and @patterns.suits(link)
}

spec fn Draft.suits(self, link: Link) -> Bool {
  @words.size == packing.word_count(link.header_size)
    and @bytes.size == 8 * @words.size
    and @is_patched.size == link.fields.size
    and @patterns.suits(link)
}

pub fn Decompressor.new(take link: Link) -> Decompressor {
  claim never panics

  words = List.filled(packing.word_count(link.header_size), u64(0))
  Decompressor {
    contexts: List.filled_by(link.flows, flow => Context { words, patterns: Patterns(link, flow) }),
    draft: Draft {
      words,
      bytes: List.filled(8 * words.size, u8(0)),
      is_patched: List.filled(link.fields.size, false),
      patterns: Patterns(link, 0),
    },
    link,
  }
}

// Restores the header at the start of a packet into `header`, which has to be of the link's size.
// If the packet is refused, neither `header` nor any context changes.
pub fn Decompressor.decompress(edit self, packet: [u8], edit header: [u8]) -> Restored
    fails Refused {
  from packet
  require header.size == @link.header_size

  claim never allocates
  claim never panics
  claim terminates

  // A packet that's refused is as good as lost, and one that isn't only touches its own flow.
  claim if fails { header == old header and identical(@contexts, old @contexts) }
  claim if succeeds {
    every other in 0..@contexts.size {
      other == result.flow or identical(@contexts[other], (old @contexts)[other])
    }
  }

  // What's delivered is followed in the packet by its own check.
  claim if succeeds {
    context = @contexts[result.flow]
    context.sequence is some(sequence)
      and wire.check_of(@link, context.patterns, sequence, header)
        == wire.sent_check(@link, packet[..packet.size - result.payload.size])
  }

  var reader = bits.reader(packet)
  flow = @draft.read(edit reader, @link, @contexts) catch cursor.Error(_) { fail :truncated }
  size = reader.position / 8
  restored = @draft.bytes[..header.size]
  patterns = if @draft.has_patterns { @draft.patterns } else { @contexts[flow].patterns }
  check = wire.check_of(@link, patterns, @draft.sequence, restored)
  if check != wire.sent_check(@link, packet[..size]) { fail :failed_check(flow) }

  header.copy_from(restored)
  @contexts[flow].adopt(edit @draft)
  Restored { flow, payload: packet[size..] }
}

fn Context.adopt(edit self, edit draft: Draft) {
  @sequence = draft.sequence
  swap(edit @words, edit draft.words)
  if draft.has_patterns { swap(edit @patterns, edit draft.patterns) }
}

// Reads a whole compressed header, and returns its flow.
fn Draft.read(edit self, edit reader: bits.Reader, link: Link, contexts: [Context]) -> Int {
  is_refresh = packing.read_flag(edit reader)
  flow = reader.unsigned(link.flow_bits())
  context = contexts.get(flow) else fail Refused.malformed
  if is_refresh {
    @read_refresh(edit reader, link)
  } else {
    @read_delta(edit reader, link, context, flow)
  }

  if not wire.read_ending(edit reader, link, @sequence) { fail Refused.failed_check(flow) }
  packing.to_bytes(@words, edit @bytes)
  if @has_patterns { @patterns.summarize(link, flow) }
  flow
}

fn Draft.read_refresh(edit self, edit reader: bits.Reader, link: Link) {
  @sequence = u16(reader.unsigned(16))
  @words.fill(0)
  for field in link.fields {
    packing.flip(edit @words, field.at, field.width, packing.read(edit reader, field.width))
  }

  @has_patterns = true
  @patterns.of_field.fill(Pattern {})
  var next = 0
  while wire.read_item(edit reader, link, next) is some(index) {
    decreases link.fields.size - next

    @patterns.of_field[index] = wire.read_pattern(edit reader, link.fields[index])
    next = index + 1
  }
}

fn Draft.read_delta(edit self, edit reader: bits.Reader, link: Link, context: Context, flow: Int) {
  last_sequence = context.sequence else fail Refused.no_context(flow)
  low_sequence = packing.read(edit reader, link.sequence_bits())
  distance = (low_sequence -% u64(last_sequence)) & lsb.mask(link.sequence_bits())
  if distance == 0 or distance > u64(link.references()) { fail Refused.out_of_window(flow) }

  @sequence = last_sequence +% u16(distance)
  @words.copy_from(context.words)
  @has_patterns = false
  @is_patched.fill(false)
  var next = 0
  while wire.read_item(edit reader, link, next) is some(index) {
    decreases link.fields.size - next

    field = link.fields[index]
    var pattern = context.patterns.of_field[index]
    if packing.read_flag(edit reader) {
      pattern = wire.read_pattern(edit reader, field)
      @set_pattern(context, index, pattern)
    }

    count = wire.read_count(edit reader, field)
    @restore(field, pattern, distance, packing.read(edit reader, count), count)
    @is_patched[index] = true
    next = index + 1
  }

  for index in context.patterns.moving() {
    if @is_patched[index] { continue }
    pattern = context.patterns.of_field[index]
    low_bits = packing.read(edit reader, pattern.usual_bits)
    @restore(link.fields[index], pattern, distance, low_bits, pattern.usual_bits)
  }
}

fn Draft.set_pattern(edit self, context: Context, index: Size, pattern: Pattern) {
  require index < context.patterns.of_field.size
  require @patterns.of_field.size == context.patterns.of_field.size

  if not @has_patterns { @patterns.of_field.copy_from(context.patterns.of_field) }
  @has_patterns = true
  @patterns.of_field[index] = pattern
}

// Replaces a field's value in the reference with its new one.
fn Draft.restore(
  edit self,
  field: Field,
  pattern: Pattern,
  distance: u64,
  low_bits: u64,
  count: BitCount,
) {
  require field.at / 64 + 1 < @words.size

  reference = packing.get(@words, field.at, field.width)
  value = lsb.restore(low_bits, count, pattern.guess(reference, distance), field.width)
  packing.flip(edit @words, field.at, field.width, value ^ reference)
}
