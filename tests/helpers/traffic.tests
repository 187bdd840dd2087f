// Makes up links and the headers that cross them.

import random
import tersehead { Check, Link }

pub data Settings { widths: List<Int>, window: Int, flows: Int, check: Check }

pub fn Settings.random(edit rng: random.Rng) -> Settings {
  var widths = List<Int>()
  for _ in 0..rng.between(1, 6) {
    widths.push(if rng.chance(0.5) { [1, 8, 16, 32, 64][rng.below(5)] } else { rng.between(1, 64) })
  }

  if widths.sum() % 8 != 0 { widths.push(8 - widths.sum() % 8) }
  Settings {
    widths,
    window: rng.below(5),
    flows: rng.between(1, 3),
    check: Check.all[rng.below(3)],
  }
}

pub fn Settings.link(self) -> Link { Link(@widths, @window, @flows, @check) }

// The headers of one flow. Each field has a habit, and takes up another now and then.
pub type Source { widths: List<Int>, values: List<u64>, habits: List<Habit> }

data Habit { stride: u64, jitter: u64, chance_of_jitter: F64 }

fn Habit.random(edit rng: random.Rng) -> Habit {
  size = rng.next() >> rng.below(64)
  Habit {
    stride: [0, 0, 1, size, u64(0) -% size][rng.below(5)],
    jitter: u64.max_value() >> [0, 56, 62, rng.below(64)][rng.below(4)],
    chance_of_jitter: [0.0, 0.0, 0.05, 1.0][rng.below(4)],
  }
}

pub fn Source.new(widths: [Int], edit rng: random.Rng) -> Source {
  Source {
    widths,
    values: widths.map(_ => rng.next()),
    habits: widths.map(_ => Habit.random(edit rng)),
  }
}

pub fn Source.next(edit self, edit rng: random.Rng) -> List<u8> {
  var header = List.filled(@widths.sum() / 8, u8(0)), at = 0
  for i, width in @widths {
    if rng.chance(0.015) { @habits[i] = Habit.random(edit rng) }
    @values[i] +%= @habits[i].stride
    jitter = if rng.chance(@habits[i].chance_of_jitter) {
      rng.next() & @habits[i].jitter
    } else {
      0
    }

    for bit in reverse 0..width {
      header[at / 8] |= u8(((@values[i] +% jitter) >> (bit % 64)) & 1) << (7 - at % 8)
      at += 1
    }
  }

  header
}

pub fn damaged(packet: [u8], edit rng: random.Rng) -> List<u8> {
  var bytes = copy packet
  match rng.below(4) {
    0 => bytes.truncate(rng.below(bytes.size))
    1 => bytes = rng.bytes(rng.below(40))
    else => for _ in 0..rng.between(1, 3) { bytes[rng.below(bytes.size)] ^= u8(1) << rng.below(8) }
  }

  bytes
}

// Picks a reply to arrive. Recent ones are likelier, since the others are mostly refused.
pub fn any_of(replies: [List<u8>], edit rng: random.Rng) -> List<u8>? {
  recent = replies.last_items(1 << rng.below(6))
  if recent.is_empty() { none } else { recent[rng.below(recent.size)] }
}

// Both sides of each size at which the sequence takes another bit, and some in between.
// `Settings.random` only draws narrow ones.
pub const wide_windows: List<Int> = [0, 1, 2, 3, 4, 5, 6, 7, 14, 15, 30, 31, 254, 255, 300]
