// A flow's patterns follow its traffic, whatever it carried before.

import random
import tersehead { Compressor, Link }

test "a field that was random takes up a stride, though it skips a step now and then" {
  var sender = Compressor(Link([32, 32], window: 2), refresh_every: none), rng = random.new(1)
  for _ in 0..100 { _ = sender.compress(0, u64(rng.below(4096)).be_bytes()) }
  for i in 0..1000 {
    size = sender.compress(0, u64(1460 * (i + i / 30)).be_bytes()).size
    if i >= 100 and i % 30 > 2 { expect size == 3 }
  }
}
