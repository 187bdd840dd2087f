// A flow comes back by itself after more losses than its window allows.

import tersehead { Compressor, Decompressor, Link }
import ./traffic { beacon, beacon_widths }

test "an outage ends, though every other packet is lost after it" {
  link = Link(beacon_widths, window: 4)
  var sender = Compressor(link), receiver = Decompressor(link), header = [u8(0); 12]
  for i in 0..60_000 {
    packet = sender.compress(0, beacon(i))
    if i >= 20 and (i < 30 or i % 2 == 0) { continue }
    if 31 <= i <= 639 {
      expect receiver.decompress(packet, edit header) fails _
    } else {
      expect receiver.decompress(packet, edit header) succeeds
      expect header == beacon(i)
    }
  }
}
