// A flow's patterns follow its traffic, whatever it carried before.

import random
import tersehead { Compressor, Link }
import ./helpers/plain
import ./helpers/traffic { Settings, Source }

test "a field that was random takes up a stride, though it skips a step now and then" {
  var sender = Compressor(Link([32, 32], window: 2), refresh_every: none), rng = random.new(1)
  for _ in 0..100 { _ = sender.compress(0, u64(rng.below(4096)).be_bytes()) }
  for i in 0..1000 {
    size = sender.compress(0, u64(1460 * (i + i / 30)).be_bytes()).size
    if i >= 100 and i % 30 > 2 { expect size == 3 }
  }
}

fn any_size(edit rng: random.Rng) -> u64 {
  size = rng.next() >> rng.below(64)
  [0, 1, size, u64(0) -% size][rng.below(4)]
}

test "after any traffic, each field learns a stride that it seldom leaves" (seed: u32) {
  var rng = random.new(seed)
  settings = Settings { ..Settings.random(edit rng), flows: 1 }
  var sender = Compressor(settings.link(), refresh_every: 1)
  var source = Source(settings.widths, edit rng)
  for _ in 0..rng.below(200) { _ = sender.compress(0, source.next(edit rng)) }

  strides = settings.widths.map(width => i128(any_size(edit rng)) % (i128(1) << width))
  gaps = settings.widths.map(_ => rng.between(8, 60))
  var fields = settings.widths.map(_ => plain.Field { value: rng.next() })
  for i in 0..160 {
    for index, edit field in fields {
      field.value += strides[index]
      if i % gaps[index] == 0 { field.value += any_size(edit rng) }
    }

    header = plain.header_of(settings, plain.Context { flow: 0, sequence: 0, fields })
    packet = sender.compress(0, header)
    if i < 120 { continue }

    // Every packet is a refresh, so it has the patterns.
    (learned, _) = plain.decode(settings, [none], packet) else panic("the plain decoder refused")
    expect learned.fields.map(field => field.stride) == strides
  }
}
