// An invented 40-byte header for a voice call, and a caller who makes them.

import random

pub const widths: List<Int> = [
  4,   // version
  4,   // priority
  8,   // hops left
  16,  // payload size
  96,  // source address
  96,  // destination address
  16,  // packet number
  1,   // whether the caller has just started to speak
  7,   // codec
  8,   // loudness
  32,  // audio clock
  32,  // call id
]

pub type Call { rng: random.Rng, id: u32, number: u16 = 0, clock: u32 = 0, loudness: u8 = 128 }

pub fn Call.new(id: u32) -> Call { Call { rng: random.new(id), id } }

pub fn Call.next_header(edit self) -> List<u8> {
  // Nothing is sent during a silence, so the clock jumps after one.
  follows_silence = @rng.chance(0.01)
  @clock +%= 160 * u32(if follows_silence { @rng.between(10, 100) } else { 1 })
  @number +%= 1
  @loudness = u8((Int(@loudness) + @rng.between(-1, 1)).clamp(0, 255))

  var header: List<u8> = [0x15, 64]
  header.put_be16(20)
  header.extend("lighthouse-7harbor-radio")
  header.put_be16(@number)
  header.push(if follows_silence { 0x83 } else { 0x03 })
  header.push(@loudness)
  header.put_be32(@clock)
  header.put_be32(@id)
  header
}
