test "a header comes back with its flow and its payload" {
  link = Link([4, 12, 16], window: 2, flows: 3, check: each(Check.all))
  var sender = Compressor(link), receiver = Decompressor(link)
  packet = concat([sender.compress(2, [1, 2, 3, 4]), "hello"])
  var header = [u8(0); 4]
  restored = receiver.decompress(packet, edit header)
  expect restored.flow == 2 and header == [1, 2, 3, 4] and restored.payload == "hello"
}

test "a header that isn't the link's is refused" {
  var sender = Compressor(Link([16], window: 2, flows: 2))
  expect sender.compress(0, [1, 2, 3]) fails :wrong_size(3)
  expect sender.compress(2, [1, 2]) fails :unknown_flow(2)
  expect sender.compress(-1, [1, 2]) fails :unknown_flow(-1)
}

test "a packet of a flow that the link doesn't have is refused" {
  var receiver = Decompressor(Link([8], window: 2, flows: 3))
  var header = [u8(0)]
  expect receiver.decompress([0xff; 8], edit header) fails :malformed
}

test "ends that disagree about the fields deliver nothing" {
  var sender = Compressor(Link([8, 24], window: 2))
  var receiver = Decompressor(Link([24, 8], window: 2))
  var header = [u8(0); 4]
  expect receiver.decompress(sender.compress(0, [1, 2, 3, 4]), edit header) fails :failed_check(0)
  expect header == [0, 0, 0, 0]
}
