// Bytes that an end which is already in use sends and expects, so they mustn't change.

import codec
import tersehead { Check, Compressor, Decompressor, Link }
import /demo/beacon { beacon, beacon_widths }

// Returns packet 0, its acknowledgment, packet 1 and a request, in hex.
fn first_exchange(check: Check) -> List<Text> {
  link = Link(beacon_widths, window: 62, check: check)
  var sender = Compressor(link), receiver = Decompressor(link), header = [u8(0); 12]
  first = copy sender.compress(0, beacon(0))
  _ = receiver.decompress(first, edit header)
  acknowledgment = copy receiver.acknowledge(0)
  _ = sender.accept_reply(acknowledgment)
  second = copy sender.compress(0, beacon(1))
  [first, acknowledgment, second, copy receiver.request_refresh(0)].map(bytes => codec.hex(bytes))
}

test "a flow's first packets and replies are the known bytes, with each check" {
  expect first_exchange(:crc8)
    == ["8000b132b0b1b7b7169b8000000000c0", "800001c0", "0589500010", "006c"]
  expect first_exchange(:crc16)
    == ["8000b132b0b1b7b7169b80000000006fa7", "8000016fa7", "058950005053", "00c531"]
  expect first_exchange(:crc32) == [
    "8000b132b0b1b7b7169b8000000000a8d72adc", "800001a8d72adc", "058950003cba6214", "00f82b3266",
  ]
}
