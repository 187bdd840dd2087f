// The sending end of a link.

part proofs/sending, proofs/shortest

import ./bitstring
import ./checks
import ./format { Message, Patch, Snapshot, passed }
import ./history
import ./link { Link }
import ./packing { Writer }
import ./reply_format { Reply, reply_in }
import ./schedule { RefreshInterval, Schedule }
import ./sent { RecentPackets, References }
import ./tracking { Tracker, Tracking }
import ./wire

pub type BadInput = unknown_flow(Int) | wrong_size(Size)

BadInput is Shown {
  fn text(self) -> Text {
    match self {
      :unknown_flow(flow) => "the link has no flow {flow}"
      :wrong_size(size) => "the link's fields don't add up to a header of {size} bytes"
    }
  }
}

// The number is the flow that the reply names, which damage may have changed.
pub type BadReply = malformed | out_of_window(Int) | failed_check(Int)

BadReply is Shown {
  fn text(self) -> Text {
    match self {
      :malformed => "the reply has the wrong size, or names a flow that the link doesn't have"
      :out_of_window(flow) => "an acknowledgment names none of flow {flow}'s recent packets"
      :failed_check(flow) => "a reply for flow {flow} failed its check"
    }
  }
}

pub type Compressor {
  pub readonly link: Link,
  refresh_every: RefreshInterval?,
  flows: List<Flow>,
  packet: Writer,
  alternative: Writer,  // Holds a refresh while it's compared with a delta.
}
  claim @flows.size == @link.flows
  claim every number, flow in @flows { flow.number == number and flow.is_sound(@link) }
  claim every flow in @flows {
    flow.schedule.phase == phase_of(flow.sent.fresh, @link, @refresh_every)
  }
  claim every flow in @flows { flow.is_ready_for_replies(@link) }
  claim wire.is_enough(@link, @packet.capacity()) and @alternative.capacity() == @packet.capacity()

type Flow {
  number: Int,
  fields: Tracking,
  schedule: Schedule,
  references: References,
  recent: RecentPackets,
  sent: ProofOnly<Packets> = proof_only(Packets { count: 0, fresh: 0, forgotten: [] }),
}

// A spec type's Int has no limit.
spec data Packets {
  count: Int,
  fresh: Int,                 // How many were sent since the flow was made, or last started afresh.
  forgotten: List<Snapshot>,  // Up to `window + 1` from before those, newest first.
}

// At least one in every `refresh_every` packets of a flow is a refresh, so that it can recover from
// a long outage by itself. Losses could keep time with those, so a run of `window + 1` also starts
// at each multiple of `(window + 1) * refresh_every`. Pass none if the receiver can ask for
// refreshes.
pub fn Compressor.new(take link: Link, refresh_every: RefreshInterval? = 128) -> Compressor {
  claim never panics
  claim identical(result.link, link) and result.refresh_every == refresh_every
  claim every flow in result.flows { flow.is_fresh(link) and flow.sent.count == 0 }

  Compressor {
    refresh_every,
    flows: List.filled_by(link.flows, number => Flow(link, number)),
    packet: Writer(wire.buffer_size(link)),
    alternative: Writer(wire.buffer_size(link)),
    link,
  }
}

// Returns the bytes to send in place of the header. The payload can follow them directly.
pub fn Compressor.compress(edit self, flow: Int, header: [u8]) -> edit [u8] fails BadInput {
  @write_packet(flow, header)
  @packet.bytes()
}

fn Compressor.write_packet(edit self, flow: Int, header: [u8]) fails BadInput {
  claim never allocates
  claim never panics
  claim terminates
  claim fails == (header.size != @link.header_size or not (0 <= flow < @flows.size))
  claim every other in 0..@flows.size {
    (succeeds and other == flow) or identical(@flows[other], (old @flows)[other])
  }

  // The packet says the header, in a form that's safe for each reference that was left.
  claim if succeeds {
    message = @last_message(flow)
    message.suits(@link)
      and message.next.header == header
      and @packet.written() == message.bits(@link)
      and @packet.position % 8 == 0
      and @is_safe(flow, message)
  }

  claim if succeeds {
    @flows[flow].follows((old @flows)[flow], @link, @refresh_every)
  }

  // Unless a refresh is due, no other safe packet that has the same patterns is shorter.
  claim if succeeds and not (old @flows)[flow].is_due(@link, @refresh_every) {
    @flows[flow].is_shortest(@link, @last_message(flow))
  }

  if header.size != @link.header_size { fail :wrong_size(header.size) }
  edit context = @flows.get(flow) else fail :unknown_flow(flow)

  context.fields.advance(@link, context.number, context.references, header)
  sequence = context.recent.next_sequence()
  check = checks.header_check(@link, context.fields.patterns.digest, sequence, header)
  context.recent.push(check)
  var is_refresh = context.schedule.is_refresh_due(@refresh_every, context.references)
  if is_refresh {
    context.write_refresh(edit @packet, @link, check)
  } else {
    context.write_delta(edit @packet, @link, check)

    // A refresh is longer than the header, so it can't beat a delta that isn't.
    proof context.message(true).has_whole_header(@link)

    // When most of a header changes, a refresh can be as short. It wins a tie, as it also repairs.
    if @packet.bytes().size > header.size {
      context.write_refresh(edit @alternative, @link, check)
      is_refresh = @alternative.position <= @packet.position
      if is_refresh { swap(edit @packet, edit @alternative) }
    }

    proof shorter_form_is_shortest(context, @link, is_refresh)
  }

  prove context.schedule.phase == phase_of(context.sent.fresh, @link, @refresh_every)
  context.note_sent(@link, @refresh_every, is_refresh)
  prove (context.schedule.deltas_in_a_row == 0) == is_refresh
  proof {
    is_safe_for_all(context, @link, is_refresh)
    context.message(is_refresh).is_whole_bytes(@link)
  }
}

// Makes a flow's next packets refreshes, and enough of them that one outlasts a window of losses.
// They stop early if one is acknowledged. Call it when the receiver is known to have lost its
// context.
pub fn Compressor.refresh(edit self, flow: Int) fails BadInput {
  claim never allocates
  claim never panics
  claim fails == not (0 <= flow < @flows.size)
  claim every number, context in old @flows {
    owed = if number == flow { @link.window + 1 } else { context.schedule.refreshes_owed }
    identical(@flows[number], context.owing(owed))
  }

  edit context = @flows.get(flow) else fail :unknown_flow(flow)
  context.schedule.begin_run(@link)
}

// Makes a flow forget what it has learned, so that its packets have the kinds and sizes that an
// unused flow's would. That usually saves bytes if its number goes to traffic that's unlike the
// last.
pub fn Compressor.start_afresh(edit self, flow: Int) fails BadInput {
  claim never allocates
  claim never panics
  claim terminates
  claim fails == not (0 <= flow < @flows.size)

  // It touches only that flow, and a call that fails touches none.
  claim if fails { identical(self, old self) }
  claim every other in 0..@flows.size { other == flow or @has_same_context(old self, other) }

  // Nor does a call on an unused flow, or a second one in a row.
  claim if succeeds and (old self).fresh_packets(flow) == 0 { identical(self, old self) }

  // The flow is as a new one is, but still knows its last packets when they're acknowledged.
  claim if succeeds {
    @flows[flow].is_fresh(@link) and @flows[flow].has_same_packets((old @flows)[flow], @link)
  }

  edit context = @flows.get(flow) else fail :unknown_flow(flow)
  if context.references.is_started() { context.start_afresh(@link) }
}

// Takes a reply that the receiver made, and returns its flow.
pub fn Compressor.accept_reply(edit self, bytes: [u8]) -> Int fails BadReply {
  claim never allocates
  claim never panics
  claim terminates

  // A reply touches only its own flow, and a refused one touches none.
  claim if fails { identical(self, old self) }
  claim if succeeds {
    every other in 0..@flows.size { other == result or @has_same_context(old self, other) }
  }

  claim succeeds == (reply_in(@link, bytes) is some(said) and (old self).recognizes(said))
  claim if succeeds and reply_in(@link, bytes) is some(said) {
    result == said.flow and @flows[result].has_heeded((old @flows)[result], @link, said)
  }

  reply = Reply.read(@link, bytes) else fail :malformed
  edit context = @flows[reply.flow]
  if reply.sequence is some(sequence) {
    age = context.recent.age_of(sequence)
    check = context.recent.check(age) else fail :out_of_window(reply.flow)
    if reply.check != check { fail :failed_check(reply.flow) }
    context.note_acknowledged(@link, age)
  } else {
    if reply != Reply.request(@link, reply.flow) { fail :failed_check(reply.flow) }
    context.schedule.begin_run(@link)
  }

  reply.flow
}

// The receiver has restored the packet that `age` others have followed.
fn Flow.note_acknowledged(edit self, link: Link, age: Size) {
  @references.note_acknowledged(age)
  @schedule.note_acknowledged(link, @references)
}

fn Flow.new(link: Link, number: Int) -> Flow {
  proved require 0 <= number < link.flows

  claim result.number == number and result.is_fresh(link) and result.sent.count == 0
  claim result.is_sound(link) and result.is_ready_for_replies(link)

  Flow {
    number,
    fields: Tracking(link, number),
    schedule: Schedule(link),
    references: References(link),
    recent: RecentPackets(link),
  }
}

// The recent packets carry on, with their sequence, or a late acknowledgment of an old packet could
// pass for one of a new packet that was lost.
fn Flow.start_afresh(edit self, link: Link) {
  proved require @is_ready_for_replies(link)

  claim never panics
  claim @is_sound(link) and @is_ready_for_replies(link)
  claim @is_fresh(link) and @has_same_packets(old self, link)

  spec forgotten = range_list(0, min(@sent.count, link.max_references())).map(age => @packet(age))
  @sent = proof_only(Packets { count: @sent.count, fresh: 0, forgotten })
  @fields.clear(link, @number)
  @schedule = Schedule(link)
  @references = References(link)
}

fn Flow.note_sent(edit self, link: Link, refresh_every: RefreshInterval?, is_refresh: Bool) {
  @references.note_sent(link)
  @schedule.note_sent(link, refresh_every, is_refresh)
  proof phase_advances(@sent.fresh, link, refresh_every)
  @sent = proof_only(Packets { ..@sent, count: @sent.count + 1, fresh: @sent.fresh + 1 })
}

fn Flow.write_refresh(self, edit writer: Writer, link: Link, check: u32) {
  spec message = @message(true)
  proved require @is_current(link), check == message.next.check(link)
  proved require wire.is_enough(link, writer.capacity())

  claim never panics
  claim writer.capacity() == old writer.capacity()
  claim message.suits(link) and writer.written() == message.bits(link)

  proof {
    lists_its_parts(self, link, true)
    wire.has_room_for(link, writer.capacity(), message)
    unfold message.bits(link)
  }

  writer.clear()
  writer.put_flag(true)
  writer.put(u64(@number), link.flow_bits())
  writer.put(@recent.sequence, wire.whole_sequence_bits)
  spec opened = writer
  for index, field in link.fields {
    invariant writer.appended(opened, message.parts(link, :values, index))

    proof {
      message.adds_part(link, :values, index)
      unfold message.part(link, :values, index)
    }

    writer.put(@fields.history.value(field), field.width)
  }

  spec before_list = writer
  for i, index in @fields.patterns.moving() {
    invariant passed(@fields.patterns.moving(), i) <= link.fields.size
    invariant writer.appended(
      before_list,
      message.parts(link, :patterns, passed(@fields.patterns.moving(), i)),
    )

    proof {
      message.skips_unlisted(link, :patterns, @fields.patterns.moving(), i)
      message.adds_part(link, :patterns, index)
      unfold message.part(link, :patterns, index)
    }

    wire.put_item(edit writer, link, index)
    wire.put_pattern(edit writer, link.fields[index], @fields.patterns.of_field[index])
  }

  proof message.skips_unlisted(
    link,
    :patterns,
    @fields.patterns.moving(),
    @fields.patterns.moving().size,
  )
  wire.put_list_end(edit writer)
  prove writer.written() == message.body(link)
  wire.put_ending(edit writer, link, @recent.sequence, check)
}

fn Flow.write_delta(self, edit writer: Writer, link: Link, check: u32) {
  spec message = @message(false)
  spec patched = @fields.patched()
  proved require @is_current(link), check == message.next.check(link)
  proved require wire.is_enough(link, writer.capacity())

  claim never panics
  claim writer.capacity() == old writer.capacity()
  claim message.suits(link) and writer.written() == message.bits(link)

  proof {
    lists_its_parts(self, link, false)
    wire.has_room_for(link, writer.capacity(), message)
    unfold message.bits(link)
  }

  writer.clear()
  writer.put_flag(false)
  writer.put(u64(@number), link.flow_bits())
  writer.put(@recent.sequence, link.sequence_bits())
  spec opened = writer
  for i, index in @fields.patched() {
    invariant passed(patched, i) <= link.fields.size
    invariant writer.appended(opened, message.parts(link, :patches, passed(patched, i)))

    proof {
      message.skips_unlisted(link, :patches, patched, i)
      message.adds_part(link, :patches, index)
      unfold message.part(link, :patches, index)
    }

    field = link.fields[index]
    tracker = @fields.trackers[index]
    has_pattern = tracker.announcements_owed > 0
    wire.put_item(edit writer, link, index)
    writer.put_flag(has_pattern)
    if has_pattern {
      wire.put_pattern(edit writer, field, @fields.patterns.of_field[index])
    }

    wire.put_count(edit writer, field, tracker.needed)
    writer.put(@fields.history.value(field), tracker.needed)
  }

  proof message.skips_unlisted(link, :patches, patched, patched.size)
  wire.put_list_end(edit writer)
  spec after_list = writer
  for i, index in @fields.patterns.moving() {
    invariant passed(@fields.patterns.moving(), i) <= link.fields.size
    invariant writer.appended(
      after_list,
      message.parts(link, :usual_bits, passed(@fields.patterns.moving(), i)),
    )

    proof {
      message.skips_unlisted(link, :usual_bits, @fields.patterns.moving(), i)
      message.adds_part(link, :usual_bits, index)
      unfold message.part(link, :usual_bits, index)
    }

    if @fields.trackers[index].is_patched { continue }
    writer.put(
      @fields.history.value(link.fields[index]),
      @fields.patterns.of_field[index].usual_bits,
    )
  }

  proof message.skips_unlisted(
    link,
    :usual_bits,
    @fields.patterns.moving(),
    @fields.patterns.moving().size,
  )
  prove writer.written() == message.body(link)
  wire.put_ending(edit writer, link, @recent.sequence, check)
}
