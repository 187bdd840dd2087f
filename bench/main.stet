// Times both ends on 40-byte headers, and checks that every header comes back.

import random
import tersehead { Compressor, Decompressor, Link }
import ../demo/voice { Call }

const header_size = 40

fn main() {
  count = 1_000_000
  for (window, flows) in [(4, 1), (4, 1000), (62, 1)] {
    var calls = List.filled_by(flows, id => Call(u32(id))), headers = List<u8>()
    for i in 0..count { headers.extend(calls[i % flows].next_header()) }
    measure("voice", Link(voice.widths, window, flows), headers)
  }

  var rng = random.new(1)
  measure("noise", Link(voice.widths, window: 4), rng.bytes(count * header_size))
  for packets in [500, count] { measure_with_replies(packets) }

  var earlier = Call(1)
  measure_reuse("noise", () => rng.bytes(header_size))
  measure_reuse("voice", () => earlier.next_header())
}

fn measure(name: Str, link: Link, headers: [u8]) {
  count = headers.size / header_size
  var sender = Compressor(link), receiver = Decompressor(link)
  var stream = List.filled(2 * headers.size, u8(0)), header = [u8(0); header_size]
  stream.clear()

  start = Clock.monotonic()
  var flow = 0
  for original in headers.chunks(header_size) {
    stream.extend(sender.compress(flow, original))
    flow = if flow + 1 == link.flows { 0 } else { flow + 1 }
  }

  middle = Clock.monotonic()
  var rest = stream[..]
  for original in headers.chunks(header_size) {
    rest = receiver.decompress(rest, edit header).payload
    if header != original { panic("a header came back wrong") }
  }

  end = Clock.monotonic()
  size = (F64(stream.size) / F64(count)).to_fixed(2)
  Console.print(
    "{name}, window {link.window}, {link.flows.with_noun("flow", "flows")}: {size} bytes, "
      + "{nanoseconds(middle - start, count)} ns to compress, "
      + "{nanoseconds(end - middle, count)} ns to restore"
  )
}

fn measure_with_replies(count: Size) {
  link = Link(voice.widths, window: 62)
  var sender = Compressor(link), receiver = Decompressor(link), call = Call(0)
  size = size_with_replies(edit sender, edit receiver, count, () => call.next_header()).to_fixed(2)
  Console.print("voice with replies, window 62, {count.with_commas()} packets: {size} bytes")
}

// A voice call's first 500 packets, on a flow that has carried 2,000 other headers.
fn measure_reuse(name: Str, earlier_header: fn() -> List<u8>) {
  link = Link(voice.widths, window: 62)
  var used = Compressor(link), held = Decompressor(link)
  _ = size_with_replies(edit used, edit held, 2000, earlier_header)
  for starts_afresh in [false, true] {
    var sender = copy used, receiver = copy held, call = Call(0)
    if starts_afresh { sender.start_afresh(0) }
    size = size_with_replies(edit sender, edit receiver, 500, () => call.next_header()).to_fixed(2)
    how = if starts_afresh { "started afresh" } else { "carried on" }
    Console.print("voice with replies after {name}, {how}: {size} bytes")
  }
}

// Every fourth packet is acknowledged, and the reply to packet n comes just before packet n + 4.
// The ends take turns, so they aren't timed. Returns the mean size.
fn size_with_replies(
  edit sender: Compressor,
  edit receiver: Decompressor,
  count: Size,
  next_header: fn() -> List<u8>,
) -> F64 {
  var header = [u8(0); header_size], reply = List<u8>(), total = 0
  for i in 0..count {
    if i > 0 and i % 4 == 0 { _ = sender.accept_reply(reply) }
    original = next_header()
    packet = sender.compress(0, original)
    total += packet.size
    _ = receiver.decompress(packet, edit header)
    if header != original { panic("a header came back wrong") }
    if i % 4 == 0 { reply = receiver.acknowledge(0) }
  }

  F64(total) / F64(count)
}

fn nanoseconds(total: Duration, count: Size) -> Int { total.micros() * 1000 / count }
