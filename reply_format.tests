import ./checks { Check }

fn bytes_of(reply: Reply, link: Link) -> List<u8> {
  var writer = Writer(acknowledgment_size(link))
  reply.write(edit writer, link)
  writer.bytes()
}

test "a reply has its kind and flow, a sequence if it's an acknowledgment, and a check" {
  link = Link([8], window: 2, flows: 128)
  expect bytes_of(Reply { flow: 5, sequence: 0x1234, check: 0xabcd }, link)
    == [0x85, 0x12, 0x34, 0xab, 0xcd]
  expect bytes_of(Reply { flow: 127, sequence: none, check: 0xabcd }, link) == [0x7f, 0xab, 0xcd]
}

test "a reply is read back at just its own size, and an acknowledgment's is the link's most" {
  (flows, flow_size) = each((1, 1), (128, 1), (129, 2), (1 << 15, 2), (1 << 31, 4), (1 << 32, 5))
  link = Link([8], window: 2, flows, check: each(Check.all))
  expect link.max_reply_size() == flow_size + 2 + link.check.size

  sequences: List<u16?> = [none, 0, 0xffff]
  reply = Reply { flow: flows - 1, sequence: each(sequences), check: 0xa5 }
  bytes = bytes_of(reply, link)
  expect bytes.size == link.max_reply_size() - if reply.sequence is none { 2 } else { 0 }
  expect Reply.read(link, bytes) == reply
  expect Reply.read(link, bytes + [0]) is none
  for size in 0..bytes.size { expect Reply.read(link, bytes[..size]) is none }
}

expect Reply.read(Link([8], window: 2, flows: 3), [3, 0, 0]) is none
