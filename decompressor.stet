// The receiving end of a link.

part proofs/receiving

import cursor
import cursor/bits
import ./bitstring
import ./checks
import ./format { Message, Snapshot, passed }
import ./history { value_of }
import ./link { Field, Link }
import ./lsb { BitCount }
import ./packing { Writer, source }
import ./patterns { Pattern, Patterns }
import ./reply_format { Reply, reply_in }
import ./wire { Refused }

// `payload` is the rest of the packet.
pub data Restored { flow: Int, payload: [u8] }

pub type CannotReply = unknown_flow(Int) | no_context(Int)

CannotReply is Shown {
  fn text(self) -> Text {
    match self {
      :unknown_flow(flow) => "the link has no flow {flow}"
      :no_context(flow) => "flow {flow} has restored no packet to acknowledge"
    }
  }
}

pub type Decompressor {
  pub readonly link: Link,
  contexts: List<Context>,
  draft: Draft,
  reply: Writer,
}
  claim @reply.capacity() == 8 * reply_format.acknowledgment_size(@link)
  claim @contexts.size == @link.flows and @draft.suits(@link)
  claim every context in @contexts { context.suits(@link) and @link.check.fits(context.check) }
  claim every flow, context in @contexts { context.patterns.is_summarized(@link, flow) }

// What the last good packet of a flow left behind. `sequence` is none until there has been one.
type Context { sequence: u16? = none, check: u32 = 0, words: List<u64>, patterns: Patterns }

// A packet is restored here, so that nothing else changes until it has passed its check.
type Draft {
  sequence: u16 = 0,
  words: List<u64>,
  bytes: List<u8>,
  is_patched: List<Bool>,
  // Most packets leave the context's patterns as they are, and then `patterns` isn't used.
  has_patterns: Bool = false,
  patterns: Patterns,
}

spec fn Context.suits(self, link: Link) -> Bool {
  @words.size == packing.word_count(link.header_size) and @patterns.suits(link)
}

spec fn Draft.suits(self, link: Link) -> Bool {
  @words.size == packing.word_count(link.header_size)
    and @bytes.size == 8 * @words.size
    and @is_patched.size == link.fields.size
    and @patterns.suits(link)
}

pub fn Decompressor.new(take link: Link) -> Decompressor {
  claim never panics
  claim identical(result.link, link)

  words = List.filled(packing.word_count(link.header_size), u64(0))
  Decompressor {
    contexts: List.filled_by(link.flows, flow => Context { words, patterns: Patterns(link, flow) }),
    draft: Draft {
      words,
      bytes: List.filled(8 * words.size, u8(0)),
      is_patched: List.filled(link.fields.size, false),
      patterns: Patterns(link, 0),
    },
    reply: Writer(reply_format.acknowledgment_size(link)),
    link,
  }
}

// Restores the header at the start of a packet into `header`, which has to be of the link's size.
// If the packet is refused, neither `header` nor any context changes.
pub fn Decompressor.decompress(edit self, packet: [u8], edit header: [u8]) -> Restored
    fails Refused {
  from packet
  require header.size == @link.header_size

  claim never allocates
  claim never panics
  claim terminates

  // A packet that's refused is as good as lost, and one that isn't only touches its own flow.
  claim if fails { header == old header and identical(@contexts, old @contexts) }
  claim if succeeds {
    every other in 0..@contexts.size {
      other == result.flow or identical(@contexts[other], (old @contexts)[other])
    }
  }

  // What's delivered is followed in the packet by its own check, worked out from scratch.
  claim if succeeds {
    context = @contexts[result.flow]
    check_at = 8 * (packet.size - result.payload.size - @link.check.size)
    context.sequence is some(sequence)
      and Snapshot {
        flow: result.flow,
        sequence,
        header,
        patterns: context.patterns.of_field,
      }.check(@link) == bitstring.number(packet, check_at, 8 * @link.check.size)
  }

  // A packet that's safe for its flow's context is always restored, whatever payload follows it.
  claim every message: Message {
    if message.is_in(@link, packet) and (old self).can_restore(message) {
      succeeds
        and header == message.next.header
        and result.flow == message.next.flow
        and 8 * (packet.size - result.payload.size) == message.bits(@link).size
        and @holds(message.next)
    }
  }

  claim if succeeds {
    result.flow == bitstring.number(packet, 1, @link.flow_bits())
      and result.payload == packet[packet.size - result.payload.size..]
  }

  var reader = bits.reader(packet)
  flow = @draft.read(edit reader, @link, @contexts) catch cursor.Error(_) { fail :truncated }
  size = reader.position / 8
  restored = @draft.bytes[..header.size]
  patterns = if @draft.has_patterns { @draft.patterns } else { @contexts[flow].patterns }
  check = checks.header_check(@link, patterns.digest, @draft.sequence, restored)
  prove every message: Message {
    if message.is_in(@link, packet) and (old self).can_restore(message) {
      restored == message.next.header and check == wire.sent_check(@link, packet[..size])
    }
  } by {
    restores_header(@link, @draft.words, @draft.bytes, message.next)
    sends_its_check(@link, packet, message)
  }

  if check != wire.sent_check(@link, packet[..size]) { fail :failed_check(flow) }

  proof {
    bitstring.prefix_has_bits(packet, size)
    bitstring.same_numbers(
      packet[..size],
      packet,
      8 * (size - @link.check.size),
      8 * @link.check.size,
    )
  }

  header.copy_from(restored)
  @contexts[flow].adopt(edit @draft, check)
  Restored { flow, payload: packet[size..] }
}

// Returns a reply that names the last packet that the flow restored.
pub fn Decompressor.acknowledge(edit self, flow: Int) -> edit [u8] fails CannotReply {
  @write_acknowledgment(flow)
  @reply.bytes()
}

fn Decompressor.write_acknowledgment(edit self, flow: Int) fails CannotReply {
  claim never allocates
  claim never panics
  claim terminates
  claim identical(@contexts, old @contexts)
  claim succeeds == (0 <= flow < @link.flows and @contexts[flow].sequence is not none)
  claim if succeeds { @reply.bytes().size <= @link.max_reply_size() }
  claim if succeeds {
    held = @contexts[flow]
    reply_in(@link, @reply.bytes()) == Reply { flow, sequence: held.sequence, check: held.check }
  }

  context = @contexts.get(flow) else fail :unknown_flow(flow)
  if context.sequence is none { fail :no_context(flow) }
  Reply { flow, sequence: context.sequence, check: context.check }.write(edit @reply, @link)
}

// Returns a reply that asks the sender for a run of refreshes. It needs no context.
pub fn Decompressor.request_refresh(edit self, flow: Int) -> edit [u8] fails CannotReply {
  @write_request(flow)
  @reply.bytes()
}

fn Decompressor.write_request(edit self, flow: Int) fails CannotReply {
  claim never allocates
  claim never panics
  claim terminates
  claim identical(@contexts, old @contexts)
  claim fails == not (0 <= flow < @link.flows)
  claim if succeeds { @reply.bytes().size <= @link.max_reply_size() }
  claim if succeeds {
    reply_in(@link, @reply.bytes()) == Reply.request(@link, flow)
  }

  if not (0 <= flow < @link.flows) { fail :unknown_flow(flow) }
  Reply.request(@link, flow).write(edit @reply, @link)
}

fn Context.adopt(edit self, edit draft: Draft, check: u32) {
  @sequence = draft.sequence
  @check = check
  swap(edit @words, edit draft.words)
  if draft.has_patterns { swap(edit @patterns, edit draft.patterns) }
}

// Reads a whole compressed header, and returns its flow.
fn Draft.read(edit self, edit reader: bits.Reader, link: Link, contexts: [Context]) -> Int {
  spec packet = source(old reader)
  proved require reader.position == 0, @suits(link), contexts.size == link.flows
  proved require every context in contexts { context.suits(link) }

  claim never panics
  claim @suits(link)
  claim if succeeds { result == bitstring.number(packet, 1, link.flow_bits()) }
  claim if succeeds {
    0 <= result < link.flows and reader.position >= 8 * link.check.size
  }

  claim if succeeds {
    packing.spells(@bytes, @words) and (not @has_patterns or @patterns.is_summarized(link, result))
  }

  claim every message: Message {
    if message.is_in(link, packet) and contexts[message.next.flow].can_restore(link, message) {
      succeeds
        and result == message.next.flow
        and reader.position == message.bits(link).size
        and @holds(link, contexts[result], message.next)
    }
  }

  proof finds_any_opening(link, packet)
  is_refresh = packing.read_flag(edit reader)
  flow = Int(packing.read(edit reader, link.flow_bits()))
  context = contexts.get(flow) else fail Refused.malformed
  if is_refresh {
    @read_refresh(edit reader, link)
  } else {
    @read_delta(edit reader, link, context, flow)
  }

  if not wire.read_ending(edit reader, link, @sequence) { fail Refused.failed_check(flow) }
  packing.to_bytes(@words, edit @bytes)
  if @has_patterns { @patterns.summarize(link, flow) }
  flow
}

fn Draft.read_refresh(edit self, edit reader: bits.Reader, link: Link) {
  spec packet = source(old reader)
  proved require @suits(link), reader.position == 1 + link.flow_bits()

  claim never panics
  claim @suits(link)
  claim if succeeds { source(reader) == packet and @has_patterns }
  claim every message: Message {
    if message.is_refresh_in(link, packet) {
      succeeds
        and reader.position == message.body(link).size
        and @sequence == message.next.sequence
        and values_in(link, @words) == message.next.values(link)
        and @patterns.of_field == message.next.patterns
    }
  }

  proof finds_any_opening(link, packet)
  @sequence = u16(packing.read(edit reader, wire.whole_sequence_bits))

  // All of the sequence is sent. Saying so here saves a long search.
  prove every message: Message {
    if message.is_refresh_in(link, packet) { @sequence == message.next.sequence }
  }

  @has_patterns = true
  read_values(edit reader, link, edit @words)
  read_patterns(edit reader, link, edit @patterns.of_field)
}

fn read_values(edit reader: bits.Reader, link: Link, edit words: [u64]) {
  spec packet = source(old reader)
  proved require words.size == packing.word_count(link.header_size)
  proved require reader.position == 17 + link.flow_bits()

  claim never panics
  claim if succeeds { source(reader) == packet }
  claim every message: Message {
    if message.is_refresh_in(link, packet) {
      succeeds
        and reader.position == message.position(link, :values, link.fields.size)
        and values_in(link, words) == message.next.values(link)
    }
  }

  words.fill(0)
  for index, field in link.fields {
    invariant source(reader) == packet
    invariant every later in index..link.fields.size { values_in(link, words)[later] == 0 }
    invariant every message: Message {
      if message.is_refresh_in(link, packet) {
        reader.position == message.position(link, :values, index) and every done in 0..index {
          values_in(link, words)[done] == message.next.values(link)[done]
        }
      }
    }

    proof finds_any_value(link, packet, index)
    spec before = words
    proof bitstring.number_fits(packet, reader.position, field.width)
    value = packing.read(edit reader, field.width)
    packing.flip(edit words, field.at, field.width, value)
    proof replaces_value(link, words, before, index, value)
  }
}

fn read_patterns(edit reader: bits.Reader, link: Link, edit of_field: [Pattern]) {
  spec packet = source(old reader)
  proved require of_field.size == link.fields.size

  claim never panics
  claim if succeeds { source(reader) == packet }
  claim every message: Message {
    if message.is_refresh_in(link, packet)
        and old reader.position == message.position(link, :patterns, 0) {
      succeeds and reader.position == message.body(link).size and of_field == message.next.patterns
    }
  }

  of_field.fill(Pattern {})
  var next = 0
  while wire.read_item(edit reader, link, next) is some(index) {
    decreases link.fields.size - next
    invariant source(reader) == packet and 0 <= next <= link.fields.size
    invariant every later in next..link.fields.size { of_field[later].is_constant() }
    invariant every message: Message {
      if message.is_refresh_in(link, packet)
          and old reader.position == message.position(link, :patterns, 0) {
        reader.position == message.position(link, :patterns, next)
          and every done in 0..next { of_field[done] == message.next.patterns[done] }
      }
    }

    proof finds_any_contents(link, packet, index)
    of_field[index] = wire.read_pattern(edit reader, link.fields[index])
    next = index + 1
  }
}

fn Draft.read_delta(edit self, edit reader: bits.Reader, link: Link, context: Context, flow: Int) {
  spec packet = source(old reader)
  proved require @suits(link), context.suits(link), reader.position == 1 + link.flow_bits()

  claim never panics
  claim @suits(link)
  claim if succeeds { source(reader) == packet }
  claim every message: Message {
    if message.is_in(link, packet)
        and not message.is_refresh
        and context.can_restore(link, message) {
      succeeds
        and reader.position == message.body(link).size
        and @holds(link, context, message.next)
    }
  }

  last_sequence = context.sequence else fail Refused.no_context(flow)
  proof finds_any_distance(link, packet, context, last_sequence)
  low_sequence = packing.read(edit reader, link.sequence_bits())
  distance = (low_sequence -% u64(last_sequence)) & lsb.mask(link.sequence_bits())
  if distance == 0 or distance > u64(link.max_references()) { fail Refused.out_of_window(flow) }

  @sequence = last_sequence +% u16(distance)
  @words.copy_from(context.words)
  @has_patterns = false
  @is_patched.fill(false)
  @read_patches(edit reader, link, context, distance)
  @read_usual_bits(edit reader, link, context, distance)
}

fn Draft.read_patches(
  edit self,
  edit reader: bits.Reader,
  link: Link,
  context: Context,
  distance: u64,
) {
  spec delta = Delta { link, context, distance, packet: source(old reader) }
  proved require @suits(link), context.suits(link), @is_copy_of(context)
  proved require reader.position == 1 + link.flow_bits() + link.sequence_bits()

  claim never panics
  claim @suits(link)
  claim if succeeds { source(reader) == delta.packet }
  claim every message: Message {
    if delta.says(message) {
      succeeds
        and reader.position == message.position(link, :usual_bits, 0)
        and @has_restored(delta, message, link.fields.size, 0)
    }
  }

  proof finds_any_opening(link, delta.packet)
  var next = 0
  while wire.read_item(edit reader, link, next) is some(index) {
    decreases link.fields.size - next
    invariant @suits(link) and source(reader) == delta.packet and 0 <= next <= link.fields.size
    invariant every message: Message {
      if delta.says(message) {
        reader.position == message.position(link, :patches, next)
          and @has_restored(delta, message, next, 0)
      }
    }

    prove every message: Message {
      if delta.says(message) { @has_restored(delta, message, index, 0) }
    } by {
      skips_unpatched(self, delta, message, next, index)
    }

    @read_patch(edit reader, link, context, distance, index)
    next = index + 1
  }
}

fn Draft.read_patch(
  edit self,
  edit reader: bits.Reader,
  link: Link,
  context: Context,
  distance: u64,
  index: Size,
) {
  spec delta = Delta { link, context, distance, packet: source(old reader) }
  proved require @suits(link), context.suits(link), index < link.fields.size

  claim never panics
  claim @suits(link)
  claim if succeeds { source(reader) == delta.packet }
  claim every message: Message {
    if delta.says(message)
        and message.has_item(index)
        and old reader.position == message.position(link, :patches, index) + 1 + link.index_bits()
        and (old self).has_restored(delta, message, index, 0) {
      succeeds
        and reader.position == message.position(link, :patches, index + 1)
        and @has_restored(delta, message, index + 1, 0)
    }
  } by {
    finds_patch(delta, message, index)
  }

  field = link.fields[index]
  var pattern = context.patterns.of_field[index]
  if packing.read_flag(edit reader) {
    pattern = wire.read_pattern(edit reader, field)
    @set_pattern(context, index, pattern)
  }

  count = wire.read_count(edit reader, field)
  @restore(link, index, pattern, distance, packing.read(edit reader, count), count)
  @is_patched[index] = true
}

fn Draft.read_usual_bits(
  edit self,
  edit reader: bits.Reader,
  link: Link,
  context: Context,
  distance: u64,
) {
  spec delta = Delta { link, context, distance, packet: source(old reader) }
  spec moving = context.patterns.moving()
  proved require @suits(link), context.suits(link)

  claim never panics
  claim @suits(link)
  claim if succeeds { source(reader) == delta.packet }
  claim every message: Message {
    if delta.says(message) and (old self).has_reached(delta, message, old reader.position, 0) {
      succeeds and @has_reached(delta, message, reader.position, link.fields.size)
    }
  } by {
    if succeeds {
      skips_constants(self, delta, message, reader.position, moving.size)
    }
  }

  for i, index in context.patterns.moving() {
    invariant @suits(link)
      and source(reader) == delta.packet
      and passed(moving, i) <= link.fields.size
    invariant every message: Message {
      if delta.says(message) and (old self).has_reached(delta, message, old reader.position, 0) {
        @has_reached(delta, message, reader.position, passed(moving, i))
      }
    }

    prove every message: Message {
      if delta.says(message) and (old self).has_reached(delta, message, old reader.position, 0) {
        @has_reached(delta, message, reader.position, index)
          and delta.has_usual_bits(message, index)
      }
    } by {
      skips_constants(self, delta, message, reader.position, i)
      finds_usual_bits(delta, message, index)
    }

    if @is_patched[index] { continue }
    pattern = context.patterns.of_field[index]
    low_bits = packing.read(edit reader, pattern.usual_bits)
    @restore(link, index, pattern, distance, low_bits, pattern.usual_bits)
  }
}

fn Draft.set_pattern(edit self, context: Context, index: Size, pattern: Pattern) {
  require index < context.patterns.of_field.size
  require @patterns.of_field.size == context.patterns.of_field.size

  if not @has_patterns { @patterns.of_field.copy_from(context.patterns.of_field) }
  @has_patterns = true
  @patterns.of_field[index] = pattern
}

// Replaces a field's value in the reference with its new one.
fn Draft.restore(
  edit self,
  link: Link,
  index: Size,
  pattern: Pattern,
  distance: u64,
  low_bits: u64,
  count: BitCount,
) {
  spec before = values_in(link, old @words)
  proved require index < link.fields.size, @words.size == packing.word_count(link.header_size)

  claim never panics
  claim values_in(link, @words) == before.with_item_at(
    index,
    lsb.restore(low_bits, count, pattern.guess(before[index], distance), link.fields[index].width),
  )

  field = link.fields[index]
  reference = packing.get(@words, field.at, field.width)
  value = lsb.restore(low_bits, count, pattern.guess(reference, distance), field.width)
  packing.flip(edit @words, field.at, field.width, value ^ reference)
  proof { replaces_value(link, @words, old @words, index, value) }
}
