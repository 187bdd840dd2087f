// Runs the widest window, many flows and a large header, which are too slow for an ordinary test.

import random
import tersehead { Compressor, Decompressor, Link }

fn main() {
  widest_window()
  longest_run()
  many_flows()
  large_header()
  longest_packet()
  oldest_acknowledgment()
  replies_for_each(Link([32, 32], window: 3, flows: 70_000))
  replies_for_each(Link(List.filled(70_000, 8), window: 3))
  each_afresh(Link([32, 32], window: 65_534))
  each_afresh(Link([32, 32], window: 3, flows: 70_000))
  each_afresh(Link(List.filled(70_000, 8), window: 3))
}

// A script can't import the tests' helpers.
fn is_refresh(packet: [u8]) -> Bool { packet[0] >= 0x80 }

fn deliver(edit receiver: Decompressor, packet: [u8], flow: Int, sent: [u8]) {
  var header = List.filled(sent.size, u8(0))
  restored = receiver.decompress(packet, edit header)
  if restored.flow != flow or header != sent { panic("a header came back wrong") }
}

// Only one packet arrives in each window, and the stride changes in the third.
fn widest_window() {
  link = Link([32, 32], window: 65_534)
  var sender = Compressor(link, refresh_every: none), receiver = Decompressor(link)
  var counter = u64(0)
  for stride in [u64(0), 0, 5] {
    for lost in 0..=link.window {
      counter += stride
      packet = sender.compress(0, counter.be_bytes())
      if lost == link.window { deliver(edit receiver, packet, 0, counter.be_bytes()) }
    }
  }
}

// Nothing arrives until the last packet of the second run of refreshes.
fn longest_run() {
  link = Link([32, 32], window: 65_534)
  var sender = Compressor(link, refresh_every: 128), receiver = Decompressor(link)
  for _ in 0..65_535 * 128 + 65_534 { _ = sender.compress(0, "constant") }
  for _ in 0..2 {
    deliver(edit receiver, sender.compress(0, "constant"), 0, "constant")
  }
}

fn many_flows() {
  link = Link([32, 32], window: 1, flows: 70_000)
  var sender = Compressor(link), receiver = Decompressor(link)
  for round in 0..6 {
    for flow in 0..link.flows {
      header = u64(flow * round).be_bytes()
      packet = sender.compress(flow, header)
      if round % 2 == 1 { deliver(edit receiver, packet, flow, header) }
    }
  }
}

// Over 2^16 fields. Noise makes the longest deltas, and then the header settles.
fn large_header() {
  link = Link(List.filled(70_000, 8), window: 1)
  var sender = Compressor(link), receiver = Decompressor(link), rng = random.new(1)
  var header = List<u8>()
  for round in 0..120 {
    if round < 40 { header = rng.bytes(link.header_size) } else { header[69_999] +%= 1 }
    packet = sender.compress(0, header)
    if round % 2 == 1 { deliver(edit receiver, packet, 0, header) }
  }
}

// Every field flips its top bit in each header, and has learned that stride by the fourth.
fn longest_packet() {
  link = Link(List.filled(70_000, 8), window: 3)
  var sender = Compressor(link), size = 0
  for byte in [u8(0), 0x80, 0, 0x80] { size = sender.compress(0, List.filled(70_000, byte)).size }
  if size != link.max_compressed_size() { panic("the longest packet isn't the link's most") }
}

// At the widest window, all but one of the sequences name a packet that can be acknowledged.
fn oldest_acknowledgment() {
  link = Link([32, 32], window: 65_534)
  var sender = Compressor(link, refresh_every: none), receiver = Decompressor(link)
  deliver(edit receiver, sender.compress(0, "constant"), 0, "constant")
  for _ in 0..link.window { _ = sender.compress(0, "constant") }
  _ = sender.accept_reply(receiver.acknowledge(0))
  stale = copy receiver.acknowledge(0)
  deliver(edit receiver, sender.compress(0, "changed!"), 0, "changed!")
  _ = sender.accept_reply(stale) catch :out_of_window(_) { return }
  panic("an acknowledgment was accepted from outside the window")
}

// Each flow's first run is ended by an acknowledgment, and then it asks for another.
fn replies_for_each(link: Link) {
  var sender = Compressor(link), receiver = Decompressor(link)
  header = List.filled(link.header_size, u8(7))
  for flow in 0..link.flows {
    deliver(edit receiver, sender.compress(flow, header), flow, header)
    _ = sender.accept_reply(receiver.acknowledge(flow))
    if is_refresh(sender.compress(flow, header)) { panic("an acknowledgment didn't end its run") }
    _ = sender.accept_reply(receiver.request_refresh(flow))
    if not is_refresh(sender.compress(flow, header)) { panic("a request didn't begin a run") }
  }
}

// Each flow learns strides, is started afresh, and loses all but the last packet of its new run.
fn each_afresh(link: Link) {
  var sender = Compressor(link), unused = Compressor(link), receiver = Decompressor(link)
  header = List.filled(link.header_size, u8(7))
  for flow in 0..link.flows {
    for i in 0..6 {
      earlier = List.filled(link.header_size, u8(i))
      deliver(edit receiver, sender.compress(flow, earlier), flow, earlier)
    }

    sender.start_afresh(flow)
    _ = sender.accept_reply(receiver.acknowledge(flow))
    for i in 0..link.window + 3 {
      packet = sender.compress(flow, header)
      if packet.size != unused.compress(flow, header).size { panic("a flow kept its habits") }
      if i >= link.window { deliver(edit receiver, packet, flow, header) }
    }
  }
}
