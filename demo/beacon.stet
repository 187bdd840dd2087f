// The header of README.md's examples: a 64-bit address and a 32-bit clock.

pub const beacon_widths: List<Int> = [64, 32]

pub fn beacon(i: Int) -> List<u8> { concat(["beacon-7", u32.wrap(160 * i).be_bytes()]) }
