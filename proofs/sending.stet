// What the sender's packets say.

part of compressor

internal spec fn Compressor.last_message(self, flow: Int) -> Message {
  require 0 <= flow < @link.flows

  @flows[flow].message(@deltas_in_a_row(flow) == 0)
}

// Whether the message is safe for each reference that a receiver might have had for the last one.
internal spec fn Compressor.is_safe(self, flow: Int, message: Message) -> Bool {
  require 0 <= flow < @link.flows, message.suits(@link)

  @flows[flow].is_safe(@link, message)
}

internal spec fn Compressor.sent(self, flow: Int, age: Int) -> Snapshot {
  require 0 <= flow < @link.flows, 0 <= age <= @link.max_references()

  @flows[flow].packet(age)
}

internal spec fn Compressor.refreshes_owed(self, flow: Int) -> Int {
  require 0 <= flow < @link.flows

  @flows[flow].schedule.refreshes_owed
}

internal spec fn Compressor.references(self, flow: Int) -> Int {
  require 0 <= flow < @link.flows

  @flows[flow].references.count
}

internal spec fn Compressor.deltas_in_a_row(self, flow: Int) -> Int {
  require 0 <= flow < @link.flows

  @flows[flow].schedule.deltas_in_a_row
}

internal spec fn Compressor.packets_sent(self, flow: Int) -> Int {
  require 0 <= flow < @link.flows

  @flows[flow].sent.count
}

internal spec fn Compressor.fresh_packets(self, flow: Int) -> Int {
  require 0 <= flow < @link.flows

  @flows[flow].sent.fresh
}

internal spec fn Compressor.phase(self, flow: Int) -> Int {
  require 0 <= flow < @link.flows

  phase_of(@fresh_packets(flow), @link, @refresh_every)
}

internal spec fn Compressor.interval(self) -> RefreshInterval? { @refresh_every }

internal spec fn Compressor.is_due(self, flow: Int) -> Bool {
  require 0 <= flow < @link.flows

  @flows[flow].is_due(@link, @refresh_every)
}

internal spec fn Compressor.has_same_context(self, before: Compressor, flow: Int) -> Bool {
  identical(@flows.get(flow), before.flows.get(flow))
}

// What holds of a flow between packets.
spec fn Flow.is_sound(self, link: Link) -> Bool {
  @suits(link) and @fields.is_sound(link, @number, @references)
}

spec fn Flow.suits(self, link: Link) -> Bool { 0 <= @number < link.flows and @fields.suits(link) }

// The flow is ready to write a packet for its newest header.
spec fn Flow.is_current(self, link: Link) -> Bool {
  @suits(link) and @fields.is_current(link, @number)
}

// The flow has learned nothing, and is at the start of its first run and of its cycle.
spec fn Flow.is_fresh(self, link: Link) -> Bool {
  @fields.is_blank(link, @number)
    and @references == References { count: link.window + 1, fresh: 0 }
    and @schedule == Schedule { refreshes_owed: link.window + 1, deltas_in_a_row: 0, phase: 0 }
}

spec fn Flow.is_safe(self, link: Link, message: Message) -> Bool {
  require @suits(link), message.suits(link)

  every age in 1..@fields.served + 1 { message.is_safe_for(link, @snapshot(age)) }
}

// Whether the next packet has to be a refresh.
spec fn Flow.is_due(self, link: Link, interval: RefreshInterval?) -> Bool {
  @schedule.refreshes_owed > 0
    or (interval is some(most) and @schedule.deltas_in_a_row + 1 >= most)
    or (interval is not none and phase_of(@sent.fresh, link, interval) < @references.count)
}

// Returns how far a packet's number is past the last one at which a run of refreshes starts.
spec fn phase_of(number: Int, link: Link, interval: RefreshInterval?) -> Int {
  opaque

  claim result >= 0 and (number != 0 or result == 0)
  claim if interval is some(most) { result < (link.window + 1) * most }

  if interval is some(most) { number.floor_mod((link.window + 1) * most) } else { 0 }
}

internal proof fn phase_is_remainder(number: Int, link: Link, interval: RefreshInterval) {
  require number >= 0

  claim phase_of(number, link, interval) == number % ((link.window + 1) * interval)
}

internal proof fn phase_advances(number: Int, link: Link, interval: RefreshInterval?) {
  spec next = phase_of(number, link, interval) + 1
  claim phase_of(number + 1, link, interval)
    == if interval is some(most) and next < (link.window + 1) * most { next } else { 0 }
}

// Whether this is the flow `before`, once it has sent another packet.
spec fn Flow.follows(self, before: Flow, link: Link, interval: RefreshInterval?) -> Bool {
  require @suits(link), before.suits(link)

  @references.is_started()
    and @sent.count == before.sent.count + 1
    and @sent.fresh == before.sent.fresh + 1
    and @fields.served == before.references.count
    and @references.count == min(before.references.count + 1, link.window + 1)
    and @schedule.refreshes_owed == max(before.schedule.refreshes_owed - 1, 0)
    and (@schedule.deltas_in_a_row == 0
      or (not before.is_due(link, interval)
        and @schedule.deltas_in_a_row == min(before.schedule.deltas_in_a_row + 1, Int.max_value())))
    and (not before.references.is_started()
      or every age in 0..link.max_references() { @snapshot(age + 1) == before.snapshot(age) })
}

// The flow has the check of each of its last `window + 1` packets, and owes no refreshes for a run
// that has been acknowledged. It does owe some while a reference is from before a fresh start.
spec fn Flow.is_ready_for_replies(self, link: Link) -> Bool {
  @suits(link)
    and 0 <= @sent.fresh <= @sent.count
    and (@sent.fresh > 0 or @is_fresh(link))
    and @references.fresh == min(@sent.fresh, link.window + 1)
    and @sent.forgotten.size == min(@sent.count - @sent.fresh, link.window + 1)
    and (every back, one in @sent.forgotten {
      one.flow == @number and one.sequence == (@sent.count - @sent.fresh - back) % 65_536
    })
    and @recent.sequence == @sent.count % 65_536
    and @schedule.refreshes_owed <= link.window + 1
    and (@schedule.refreshes_owed == 0
      or @schedule.refreshes_owed + @references.count > link.window + 1)
    and (@references.count <= @sent.fresh or @schedule.refreshes_owed + @sent.fresh > link.window)
    and @recent.capacity() == link.window + 1
    and every age in 0..link.window + 1 {
      @recent.check(age) == if age < @sent.count { @packet(age).check(link) } else { none }
    }
}

// Whether it's a request of this link, or has the sequence and check of one of its flow's last
// `window + 1` packets.
internal spec fn Compressor.recognizes(self, reply: Reply) -> Bool {
  require 0 <= reply.flow < @link.flows

  sequence = reply.sequence else return reply == Reply.request(@link, reply.flow)
  age = (@packets_sent(reply.flow) - sequence).floor_mod(65_536)
  age <= @link.window
    and age < @packets_sent(reply.flow)
    and reply.check == @sent(reply.flow, age).check(@link)
}

// Whether this is the flow `before`, once it has accepted the reply.
spec fn Flow.has_heeded(self, before: Flow, link: Link, reply: Reply) -> Bool {
  run = link.window + 1
  sequence = reply.sequence else return identical(self, before.owing(run))
  age = (before.sent.count - sequence).floor_mod(65_536)
  if age + 1 >= before.references.count or age >= before.sent.fresh {
    return identical(self, before)
  }

  owed = if age < run - before.schedule.refreshes_owed { 0 } else { before.schedule.refreshes_owed }
  references = References { ..before.references, count: age + 1 }
  identical(self, Flow { ..before.owing(owed), references })
}

// Returns the same flow, but for the refreshes that it owes.
spec fn Flow.owing(self, refreshes_owed: Size) -> Flow {
  Flow { ..self, schedule: Schedule { ..@schedule, refreshes_owed } }
}

// Returns what the packet for the newest header says, in either form.
spec fn Flow.message(self, is_refresh: Bool) -> Message {
  Message {
    next: @snapshot(0),
    is_refresh,
    patches: @fields.trackers.map(tracker => patch_of(tracker)),
  }
}

// Returns what the packet that was sent `age` packets ago left a receiver with.
spec fn Flow.packet(self, age: Int) -> Snapshot {
  require 0 <= age < @fields.history.headers.size, age <= @fields.earlier_patterns.size

  if age < @sent.fresh { return @snapshot(age) }
  @sent.forgotten.get(age - @sent.fresh) else @snapshot(age)
}

spec fn Flow.has_same_packets(self, before: Flow, link: Link) -> Bool {
  require @suits(link), before.suits(link)

  @sent.count == before.sent.count
    and every age in 0..min(@sent.count, link.window + 1) { @packet(age) == before.packet(age) }
}

// Returns what the flow's history has for that packet, which is only right if it's a fresh one.
spec fn Flow.snapshot(self, age: Int) -> Snapshot {
  require 0 <= age < @fields.history.headers.size, age <= @fields.earlier_patterns.size

  Snapshot {
    flow: @number,
    sequence: @recent.sequence -% u16.wrap(age),
    header: @fields.history.headers[age],
    patterns: if age == 0 { @fields.patterns.of_field } else { @fields.earlier_patterns[age - 1] },
  }
}

spec fn patch_of(tracker: Tracker) -> Patch? {
  if tracker.is_patched {
    Patch { has_pattern: tracker.announcements_owed > 0, count: tracker.needed }
  } else {
    none
  }
}

// The flow's lists of fields leave out no part of its packet.
proof fn lists_its_parts(flow: Flow, link: Link, is_refresh: Bool) {
  require flow.is_current(link)

  spec message = flow.message(is_refresh)
  spec moving = flow.fields.patterns.moving()
  spec patched = flow.fields.patched()
  claim message.suits(link)
  claim every section: format.Section { message.parts(link, section, 0).is_empty() }

  claim message.is_listed(link, :patterns, moving) and message.is_listed(link, :usual_bits, moving)
  claim message.is_listed(link, :patches, patched)
  claim every index in patched {
    index < link.fields.size and flow.fields.trackers[index].is_patched
  }

  prove every index, field in link.fields {
    message.next.patterns[index].fits(field) and message.count(index) <= field.width
  }

  prove every index in 0..link.fields.size {
    (moving.has(index) or message.part(link, :patterns, index).is_empty())
      and (moving.has(index) or message.part(link, :usual_bits, index).is_empty())
      and (patched.has(index) or message.part(link, :patches, index).is_empty())
  }
}

proof fn is_safe_for_all(flow: Flow, link: Link, is_refresh: Bool) {
  require flow.is_current(link)

  spec message = flow.message(is_refresh)
  claim message.suits(link) and flow.is_safe(link, message)

  lists_its_parts(flow, link, is_refresh)
  prove every age in 1..flow.fields.served + 1 {
    message.is_safe_for(link, flow.snapshot(age))
  } by {
    reference = flow.snapshot(age)
    values = reference.values(link)
    prove every index in 0..link.fields.size {
      message.is_safe_at(link, index, values[index], reference.patterns[index], u64(age))
    } by {
      view = flow.fields.view(link, index)
      unfold view.is_current(link)
      unfold history.needed_from(view.headers, age, view.field, view.pattern)
    }
  }
}

// What a receiver finds in the bytes that `compress` has just returned, and a payload after them.
internal proof fn Compressor.has_written(self, flow: Int, payload: [u8]) {
  require 0 <= flow < @link.flows

  spec message = @last_message(flow)

  require message.suits(@link), @packet.written() == message.bits(@link)

  spec packet = @packet.bytes() + payload
  claim message.is_in(@link, packet) and 8 * @packet.bytes().size == message.bits(@link).size
  claim bitstring.number(packet, 1, @link.flow_bits()) == flow
  claim wire.marks_refresh(packet[0]) == message.is_refresh

  packing.bytes_are_written(@packet, payload)
  message.finds_opening(@link, packet)
}
