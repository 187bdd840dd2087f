// How long a packet can be.

import random
import tersehead { Compressor, Link }
import /demo/beacon { beacon_widths }
import ./helpers/plain
import ./helpers/traffic { Settings, Source }

// Returns header i of a flow that starts from zeros, and flips each field's top bit every time.
fn flipping(settings: Settings, i: Int) -> List<u8> {
  fields = settings.widths.map(width => plain.Field { value: i128(i % 2) << (width - 1) })
  plain.header_of(settings, plain.Context { flow: 0, sequence: 0, fields })
}

fn expect_longest(widths: [Int], size: Int) {
  settings = Settings { widths, window: 4, flows: 1, check: :crc16 }
  expect settings.link().max_compressed_size() == size
  var sender = Compressor(settings.link())
  for i in 0..3 { _ = sender.compress(0, flipping(settings, i)) }
  expect sender.compress(0, flipping(settings, 3)).size == size
}

test "fields that flip their top bits make the longest packet" {
  expect_longest(beacon_widths, 32)
  expect_longest([32; 10], 106)
  expect_longest([8; 40], 160)
  expect_longest([1; 320], 565)
}

test "the longest packet counts the flow's number, the check and each piece of a wide field" {
  link = Link([128], window: 4, flows: 300, check: :crc32)
  expect link.max_compressed_size() == 44
  var sender = Compressor(link), size = 0
  for half in [u64(0), 1 << 63, 0, 1 << 63] {
    size = sender.compress(299, concat([half.be_bytes(), half.be_bytes()])).size
  }

  expect size == 44
}

test "on any link, some packet is as long as the link says" (seed: u32) {
  var rng = random.new(seed)
  settings = Settings.random(edit rng)
  var sender = Compressor(settings.link())
  for i in 0..3 { _ = sender.compress(0, flipping(settings, i)) }
  sender.refresh(0)
  expect sender.compress(0, flipping(settings, 3)).size == settings.link().max_compressed_size()
}

test "no packet is longer than the link says" (seed: u32) {
  var rng = random.new(seed)
  settings = Settings.random(edit rng)
  most = settings.link().max_compressed_size()
  var sender = Compressor(settings.link()), source = Source(settings.widths, edit rng)
  for i in 0..200 {
    header = if i % 50 < 40 { source.next(edit rng) } else { flipping(settings, i) }
    expect sender.compress(0, header).size <= most
  }
}
