// The promises that take both ends, proved for every link and every run of events. Nothing here is
// for callers. It makes the calls that they would, and returns whether each promise was kept.

import ./compressor { Compressor }
import ./decompressor { Decompressor }
import ./format { Message }
import ./link { Link }
import ./schedule { RefreshInterval }
import ./way_back { WayBack, age_named }
import ./wire

pub data Send { flow: Int, header: List<u8>, payload: List<u8>, is_lost: Bool }

pub type Event =
  | send(Send)
  | ask_for_refresh(Int)
  | start_afresh(Int)
  | stray(List<u8>)  // Any bytes at all arrive, such as a damaged, repeated or late packet.
  | reply(List<u8>)  // Any bytes at all come back to the sender.
  | restart_sender
  | restart_receiver

// A packet of the watched flow that arrives is restored, with its flow and payload, if no more were
// lost in a row than the window allows, or if it's a refresh. Other flows may lose any number.
// None of the receiver's replies changes that, and nor does any that the sender refuses. But only a
// refresh is promised after the receiver restarts, or after a wrong acknowledgment is accepted.
pub fn restores_every_header(
  link: Link,
  refresh_every: RefreshInterval?,
  watched: Int,
  events: [Event],
) -> Bool {
  require 0 <= watched < link.flows

  claim result

  var sender = Compressor(link, refresh_every), receiver = Decompressor(link)
  var header = List.filled(link.header_size, u8(0))

  // The watched flow's losses in a row, up to `too_many`, at which only a refresh is promised.
  var lost = 0, back = WayBack { flow: watched }
  too_many = link.window + 1
  for event in events {
    invariant identical(sender.link, link) and identical(receiver.link, link)
    invariant 0 <= lost <= too_many and header.size == link.header_size
    invariant back.flow == watched and back.suits(sender, if lost < too_many { lost } else { 0 })
    invariant lost == too_many or is_in_step(sender, receiver, watched, lost)

    match event {
      :send(send) => {
        if not (0 <= send.flow < link.flows) or send.header.size != link.header_size { continue }
        spec before = sender
        var packet = copy (sender.compress(send.flow, send.header) catch _ { return false })

        // What the receiver holds is now one packet older, unless this one is another flow's.
        prove if lost < min(too_many, before.fresh_packets(watched)) {
          sender.sent(watched, lost + Int(send.flow == watched)) == before.sent(watched, lost)
        }

        packet.extend(send.payload)
        proof sender.has_written(send.flow, send.payload)
        if send.flow == watched { back.sent += 1 }
        if send.is_lost {
          if send.flow == watched { lost = min(lost + 1, too_many) }
          continue
        }

        is_promised = send.flow == watched and (lost < too_many or is_refresh(packet))
        prove if is_promised { receiver.can_restore(sender.last_message(watched)) }
        is_right = restores(edit receiver, packet, edit header, send)
        if is_promised and not is_right { return false }
        if is_promised { lost = 0 }
        if send.flow == watched and is_right {
          age = back.acknowledge(edit receiver)
          if is_promised and age != 0 { return false }
        }
      }
      :ask_for_refresh(flow) => {
        sender.refresh(flow) catch _ { continue }
        if flow == watched { lost = 0 }
      }
      :start_afresh(flow) => {
        sender.start_afresh(flow) catch _ { continue }
        if flow == watched { lost = 0 }
      }
      :stray(bytes) => {
        // Only one that's delivered as the watched flow's can put that out of step.
        restored = receiver.decompress(bytes, edit header) catch _ { continue }
        if restored.flow != watched { continue }
        lost = too_many
        _ = back.acknowledge(edit receiver)
      }
      :reply(bytes) => {
        // The same goes for an acknowledgment that's accepted, though it's forged or past the
        // limit.
        flow = sender.accept_reply(bytes) catch _ { continue }
        if flow != watched or back.has(bytes) { continue }
        lost = if age_named(link, bytes, back.sent) is none { 0 } else { too_many }
      }
      :restart_sender => {
        sender = Compressor(link, refresh_every)
        lost = 0
        back = WayBack { flow: watched }
      }
      :restart_receiver => {
        receiver = Decompressor(link)
        lost = too_many
      }
    }
  }

  true
}

// Takes two ends in any state at all, with acknowledgments of any earlier packets on their way. If
// the watched flow then loses no more in a row than the window allows, one of its next
// `longest_wait` packets is restored, and so is each that arrives after that one.
pub fn ends_every_outage(
  edit sender: Compressor,
  edit receiver: Decompressor,
  edit back: WayBack,
  interval: RefreshInterval,
  watched: Int,
  events: [Event],
) -> Bool {
  require 0 <= watched < sender.link.flows
  proved require identical(sender.link, receiver.link), sender.interval() == interval
  proved require back.flow == watched, back.suits(sender, 0)

  claim result

  link = sender.link
  longest_wait = i128(link.window + 1) * interval + link.window
  var header = List.filled(link.header_size, u8(0))
  var waited = 0, lost = 0, is_repaired = false
  for event in events {
    invariant identical(sender.link, link) and identical(receiver.link, link)
    invariant sender.interval() == interval and header.size == link.header_size
    invariant 0 <= lost <= link.window and lost < sender.references(watched)
    invariant back.flow == watched and back.suits(sender, lost)
    invariant if is_repaired {
      is_in_step(sender, receiver, watched, lost)
    } else {
      waited + wait_for_refresh(sender, interval, watched, lost) <= longest_wait
    }

    match event {
      :send(send) => {
        proof compressor.phase_advances(sender.packets_sent(watched), link, interval)
        var packet = copy (sender.compress(send.flow, send.header) catch _ { continue })
        packet.extend(send.payload)
        proof sender.has_written(send.flow, send.payload)
        if send.flow == watched {
          waited += 1
          back.sent += 1
          lost = if send.is_lost { lost + 1 } else { 0 }
          if lost > link.window { return true }
          if not send.is_lost and is_refresh(packet) { is_repaired = true }
          if not is_repaired and waited >= longest_wait { return false }
        }

        if send.is_lost { continue }
        prove if send.flow == watched and is_repaired {
          receiver.can_restore(sender.last_message(watched))
        }

        is_right = restores(edit receiver, packet, edit header, send)
        if send.flow == watched and is_repaired and not is_right { return false }
        if send.flow == watched and is_right { _ = back.acknowledge(edit receiver) }
      }
      :ask_for_refresh(flow) => sender.refresh(flow) catch _ {}
      :start_afresh(flow) => sender.start_afresh(flow) catch _ {}
      :restart_sender => {
        sender = Compressor(link, interval)
        back = WayBack { flow: watched }
      }

      // These can begin another outage.
      :stray(bytes) => {
        restored = receiver.decompress(bytes, edit header) catch _ { continue }
        if restored.flow == watched { return true }
      }
      :reply(bytes) => {
        flow = sender.accept_reply(bytes) catch _ { continue }
        if flow != watched or back.has(bytes) { continue }
        if age_named(link, bytes, back.sent) is not none { return true }
      }
      :restart_receiver => return true
    }
  }

  true
}

// At least one in every `interval` packets of the watched flow is a refresh, and so are the
// `window + 1` from each multiple of `(window + 1) * interval`, until one of those is
// acknowledged. They may be lost, and are counted from the last fresh start.
pub fn refreshes_in_time(
  link: Link,
  interval: RefreshInterval,
  watched: Int,
  events: [Event],
) -> Bool {
  require 0 <= watched < link.flows

  claim result

  cycle = i128(link.window + 1) * interval
  var sender = Compressor(link, interval), deltas = 0, sent = 0
  var start = 0          // The number of the first packet since the last fresh start.
  var acknowledged = -1  // The number of the newest packet that has been.
  for event in events {
    invariant identical(sender.link, link) and sender.interval() == interval
    invariant deltas == sender.deltas_in_a_row(watched) and deltas < interval
    invariant sent == sender.packets_sent(watched) and sent - start == sender.fresh_packets(watched)
    invariant acknowledged < sent
    invariant sender.references(watched)
      == if acknowledged < start {
        link.window + 1
      } else {
        min(sent - acknowledged, link.window + 1)
      }

    match event {
      :send(send) => {
        packet = copy (sender.compress(send.flow, send.header) catch _ { continue })
        proof sender.has_written(send.flow, [])
        if send.flow == watched {
          proof compressor.phase_is_remainder(sent - start, link, interval)
          phase = (sent - start) % cycle
          is_in_run = phase <= link.window and acknowledged < sent - phase
          if is_in_run and not is_refresh(packet) { return false }
          deltas = if is_refresh(packet) { 0 } else { deltas + 1 }
          sent += 1
        }

        if deltas >= interval { return false }
      }
      :ask_for_refresh(flow) => sender.refresh(flow) catch _ {}
      :start_afresh(flow) => {
        sender.start_afresh(flow) catch _ { continue }
        if flow != watched { continue }
        deltas = 0
        start = sent
      }
      :restart_sender => {
        sender = Compressor(link, interval)
        deltas = 0
        start = 0
        sent = 0
        acknowledged = -1
      }
      :reply(bytes) => {
        flow = sender.accept_reply(bytes) catch _ { continue }
        if flow == watched and age_named(link, bytes, sent) is some(age) {
          acknowledged = max(acknowledged, sent - 1 - age)
        }
      }
      :stray(_) | :restart_receiver => {}
    }
  }

  true
}

// `compress` lends its result, so it can't have these claims itself.
pub fn compressed_size(edit sender: Compressor, flow: Int, header: [u8]) -> Size {
  claim never allocates
  claim never panics
  claim terminates
  claim every other in 0..sender.link.flows {
    (succeeds and other == flow) or sender.has_same_context(old sender, other)
  }

  // Compressing asks for no refresh, and unless one was due, no safe packet is shorter.
  claim if succeeds {
    sender.refreshes_owed(flow) == max((old sender).refreshes_owed(flow) - 1, 0)
  }

  claim if succeeds and not (old sender).is_due(flow) {
    every other: Message {
      if other.suits(sender.link)
          and other.next == sender.sent(flow, 0)
          and sender.is_safe(flow, other) {
        8 * result <= other.bits(sender.link).size
      }
    }
  }

  // A frame that has room for `max_compressed_size` never overruns.
  claim if succeeds { result <= sender.link.max_compressed_size() } by {
    refresh = Message { ..sender.last_message(flow), is_refresh: true }
    prove refresh.suits(sender.link) and 8 * result <= refresh.bits(sender.link).size
  }

  sender.compress(flow, header).size
}

// A request is always accepted, and begins a whole run.
pub fn carry_request(edit sender: Compressor, edit receiver: Decompressor, flow: Int) -> Int {
  proved require identical(sender.link, receiver.link)

  claim never allocates
  claim never panics
  claim succeeds == (0 <= flow < sender.link.flows)
  claim if succeeds {
    result == flow and sender.refreshes_owed(flow) == sender.link.window + 1
  }

  sender.accept_reply(receiver.request_refresh(flow))
}

// An acknowledgment is accepted if the receiver holds one of the flow's last `window + 1` packets,
// and then no older one is a reference. One from before a fresh start leaves the references alone.
pub fn carry_acknowledgment(
  edit sender: Compressor,
  edit receiver: Decompressor,
  flow: Int,
) -> Int {
  proved require identical(sender.link, receiver.link), 0 <= flow < sender.link.flows

  claim never allocates
  claim never panics
  claim every age in 0..min(sender.packets_sent(flow), sender.link.window + 1) {
    if (old receiver).holds((old sender).sent(flow, age)) {
      before = (old sender).references(flow)
      left = if age < sender.fresh_packets(flow) { min(before, age + 1) } else { before }
      succeeds and result == flow and sender.references(flow) == left
    }
  }

  sender.accept_reply(receiver.acknowledge(flow))
}

fn restores(edit receiver: Decompressor, packet: [u8], edit header: [u8], send: Send) -> Bool {
  restored = receiver.decompress(packet, edit header) catch _ { return false }
  header == send.header and restored.flow == send.flow and restored.payload == send.payload
}

fn is_refresh(packet: [u8]) -> Bool { wire.marks_refresh(packet[0]) }

// The references go back past the losses. The receiver holds what the last packet that arrived
// left, or a refresh is sure to reach it.
spec fn is_in_step(sender: Compressor, receiver: Decompressor, flow: Int, lost: Int) -> Bool {
  require 0 <= flow < sender.link.flows, 0 <= lost <= sender.link.window

  lost < sender.references(flow)
    and (sender.refreshes_owed(flow) + lost > sender.link.window
      or (lost < sender.fresh_packets(flow) and receiver.holds(sender.sent(flow, lost))))
}

// Returns the most packets that a flow can send before a refresh has arrived. Either enough are
// owed to outlast the losses, or enough of a run is left, or the flow waits for the next run.
spec fn wait_for_refresh(sender: Compressor, interval: Int, flow: Int, lost: Int) -> Int {
  require 0 <= flow < sender.link.flows

  run = sender.link.window + 1
  if sender.refreshes_owed(flow) + lost >= run or sender.phase(flow) <= lost {
    run - lost
  } else {
    run * interval - sender.phase(flow) + run
  }
}
