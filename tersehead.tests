import random
import ./tests/helpers/packets { is_refresh }

test "a header comes back with its flow and its payload" {
  link = Link([4, 12, 16], window: 2, flows: 3, check: each(Check.all))
  var sender = Compressor(link), receiver = Decompressor(link)
  packet = concat([sender.compress(2, [1, 2, 3, 4]), "hello"])
  var header = [u8(0); 4]
  restored = receiver.decompress(packet, edit header)
  expect restored.flow == 2 and header == [1, 2, 3, 4] and restored.payload == "hello"
}

test "a header that isn't the link's is refused" {
  var sender = Compressor(Link([16], window: 2, flows: 2))
  expect sender.compress(0, [1, 2, 3]) fails :wrong_size(3)
  expect sender.compress(2, [1, 2]) fails :unknown_flow(2)
  expect sender.refresh(2) fails :unknown_flow(2)
  expect sender.compress(-1, [1, 2]) fails :unknown_flow(-1)
}

test "a packet of a flow that the link doesn't have is refused" {
  var receiver = Decompressor(Link([8], window: 2, flows: 3))
  var header = [u8(0)]
  expect receiver.decompress([0xff; 8], edit header) fails :malformed
}

test "ends that disagree about the fields deliver nothing" {
  var sender = Compressor(Link([8, 24], window: 2))
  var receiver = Decompressor(Link([24, 8], window: 2))
  var header = [u8(0); 4]
  expect receiver.decompress(sender.compress(0, [1, 2, 3, 4]), edit header) fails :failed_check(0)
  expect header == [0, 0, 0, 0]
}

// Returns the packets of one flow whose header is a 32-bit constant and then each of the numbers.
fn packets_of(link: Link, numbers: [u32]) -> List<List<u8>> {
  var sender = Compressor(link, refresh_every: none)
  numbers.map(number => copy sender.compress(0, header_of(number)))
}

fn header_of(number: u32) -> List<u8> { concat(["STET", number.be_bytes()]) }

test "a header that doesn't change takes one byte and its check" {
  packets = packets_of(Link([32, 32], window: 2), [7, 7, 7, 7, 7])
  expect packets.map(packet => packet.size) == [13, 13, 13, 3, 3]
}

test "a field that advances by a stride soon costs nothing, up or down, and as it wraps" {
  stride = u32.wrap(each(1, 160, -7, 1 << 30))
  packets = packets_of(Link([32, 32], window: 2), List.filled_by(40, i => 99 +% u32(i) *% stride))
  expect packets[6..].all(packet => packet.size == 3)
}

test "after a jump, a stride carries on" {
  numbers = List.filled_by(16, i => u32(160 * i + if i < 10 { 0 } else { 1000 }))
  sizes = packets_of(Link([32, 32], window: 2), numbers).map(packet => packet.size)
  expect sizes[9..] == [3, 5, 5, 5, 3, 3, 3]
}

fn sizes_of(numbers: [u32]) -> List<Size> {
  packets_of(Link([32, 32], window: 2), numbers).map(packet => packet.size)
}

test "a random field costs its own bits, and nothing once it settles" {
  var rng = random.new(1)
  sizes = sizes_of(List.filled_by(300, i => if i < 200 { u32(rng.below(4096)) } else { 77 }))
  expect sizes[40..200].all(size => size <= 5)
  expect sizes[270..].all(size => size == 3)
}

test "a clock that jitters around a stride costs just its jitter" {
  var rng = random.new(2)
  sizes = sizes_of(List.filled_by(300, i => u32(1_000_000 + 90_000 * i + rng.below(4))))
  expect sizes[80..].all(size => size == 3)
}

test "rare jumps don't make a steady field dearer" {
  sizes = sizes_of(List.filled_by(500, i => u32(160 * i + 100_000 * (i / 50))))
  for i in 50..500 { expect (sizes[i] == 3) == (i % 50 > 2) }
}

test "every pattern of losses within the window is survived" {
  window = each(0..4)
  link = Link([32, 32], window)
  numbers: List<u32> = [5, 5, 900, 5, 6, 7, 8, 9, 10, 0xffff_ffff, 0]
  packets = packets_of(link, numbers)
  for losses in 0..1 << packets.size {
    var receiver = Decompressor(link), header = [u8(0); 8], in_a_row = 0
    for i, packet in packets {
      in_a_row = if (losses >> i) & 1 == 1 { in_a_row + 1 } else { 0 }
      if in_a_row > window { break }
      if in_a_row > 0 { continue }
      _ = receiver.decompress(packet, edit header)
      expect header == header_of(numbers[i])
    }
  }
}

test "a delta is refused without a context, twice, or after too many losses" {
  link = Link([32, 32], window: 1)
  packets = packets_of(link, [1, 1, 1, 1, 1, 1])
  var receiver = Decompressor(link), header = [u8(0); 8]
  expect receiver.decompress(packets[2], edit header) fails :no_context(0)
  _ = receiver.decompress(packets[1], edit header)
  _ = receiver.decompress(packets[2], edit header)
  expect receiver.decompress(packets[2], edit header) fails :out_of_window(0)
  expect receiver.decompress(packets[5], edit header) fails :out_of_window(0)
  expect receiver.decompress(packets[4], edit header) succeeds
}

test "refreshes come at the start, at the interval, and when they're asked for" {
  var sender = Compressor(Link([32, 32], window: 1), refresh_every: 5), forms = ""
  for i in 0..20 {
    if i == 9 { sender.refresh(0) }
    forms.add(if is_refresh(sender.compress(0, header_of(7))) { "R" } else { "." })
  }

  expect forms == "RR....R..RRR....R..."
}

test "after an outage of any length, nothing wrong is delivered, and the next refresh repairs it" {
  link = Link([32, 32], window: 2)
  outage = each(3..40)
  var sender = Compressor(link, refresh_every: 25), receiver = Decompressor(link)
  var header = [u8(0); 8], is_repaired = false
  for i in 0..90 {
    // The stride changes during the outage.
    sent = header_of(u32(if i < 11 { 160 * i } else { 320 * i }))
    packet = copy sender.compress(0, sent)
    if 10 <= i < 10 + outage { continue }
    if i >= 10 and is_refresh(packet) { is_repaired = true }
    if i < 10 or is_repaired {
      _ = receiver.decompress(packet, edit header)
      expect header == sent
    } else {
      expect receiver.decompress(packet, edit header) fails _
    }
  }

  expect is_repaired
}

test "either end can start again while the other carries on" {
  link = Link([32, 32], window: 1)
  var sender = Compressor(link), receiver = Decompressor(link), header = [u8(0); 8]
  for i in 0..60 {
    if i == 20 { sender = Compressor(link) }
    if i == 40 { receiver = Decompressor(link) }
    if i == 41 { sender.refresh(0) }
    packet = copy sender.compress(0, header_of(u32(3 * i)))
    if i == 20 or i == 41 { continue }  // The first refresh is lost.
    if i == 40 {
      expect receiver.decompress(packet, edit header) fails :no_context(0)
    } else {
      _ = receiver.decompress(packet, edit header)
      expect header == header_of(u32(3 * i))
    }
  }
}

test "a refresh is sent whenever it's no longer than the delta" {
  var sender = Compressor(Link([8, 8, 8, 8], window: 0), refresh_every: none)
  _ = sender.compress(0, [0, 0, 0, 0])
  expect not is_refresh(sender.compress(0, [128, 128, 0, 0]))
  expect is_refresh(sender.compress(0, [0, 0, 128, 128]))
}

test "a delta that patches a field twice is refused" {
  link = Link([32, 32], window: 0)
  var receiver = Decompressor(link), header = [u8(0); 8]
  _ = receiver.decompress(packets_of(link, [7])[0], edit header)

  // Each patch is of field 1, with no pattern and no low bits.
  twice: List<u8> = [0b0_0_110_000, 0b000_110_00, 0b0000_0_000, 0, 0]
  expect receiver.decompress(twice, edit header) fails :malformed
}

fn text_of_failure<E: Shown>(call: fn() fails E) -> Text {
  call() catch failure { return "{failure}" }
  "it succeeded"
}

test "each failure is shown in words" {
  link = Link([64, 32], window: 62, flows: 3)
  var sender = Compressor(link), receiver = Decompressor(link), header = [u8(0); 12]
  expect text_of_failure(() => { _ = sender.compress(3, header) }) == "the link has no flow 3"
  expect text_of_failure(() => { _ = sender.compress(0, "short") })
    == "the link's fields don't add up to a header of 5 bytes"
  expect text_of_failure(() => { _ = receiver.acknowledge(1) })
    == "flow 1 has restored no packet to acknowledge"
  expect text_of_failure(() => { _ = receiver.decompress([], edit header) })
    == "the packet ends inside its compressed header"
  expect text_of_failure(() => { _ = sender.accept_reply([]) })
    == "the reply has the wrong size, or names a flow that the link doesn't have"
  expect text_of_failure(() => { _ = Link([64, 32], window: 65_535, flows: 3) })
    == "the window has to be from 0 to 65534"
}
