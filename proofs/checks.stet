// The same checks, in the words that claims use. A CRC goes a bit at a time here.

part of checks

internal spec fn Check.fits(self, value: u32) -> Bool {
  match self {
    :crc8 => value <= 0xff
    :crc16 => value <= 0xffff
    :crc32 => true
  }
}

pub spec fn defined_fingerprint(fields: [Field], window: Int, flows: Int, check: Check) -> u32 {
  opaque

  require window >= 0, flows >= 1

  widths = fields.map(field => u8(field.width))
  settings = widths + big_endian_bytes(window, 2) + big_endian_bytes(flows - 1, 4)
  defined_crc32c(0xffff_ffff, settings + [u8(check.size)])
}

// Returns the digest of the first `count` patterns.
pub spec fn digest_of(link: Link, flow: Int, patterns: [Pattern], count: Int) -> u32 {
  opaque

  decreases count

  if not (0 < count <= patterns.size) {
    return defined_crc32c(link.fingerprint, big_endian_bytes(max(flow, 0), 4))
  }

  index = count - 1
  before = digest_of(link, flow, patterns, index)
  if patterns[index].is_constant() { return before }
  defined_crc32c(before, digested_bytes(index, patterns[index]))
}

spec fn digested_bytes(index: Int, pattern: Pattern) -> List<u8> {
  require index >= 0

  big_endian_bytes(256 * index + pattern.usual_bits, 8) + big_endian_bytes(pattern.stride, 8)
}

spec fn defined_crc32c(register: u32, bytes: [u8]) -> u32 {
  opaque

  crc.Crc.register_after(register, 0x82f6_3b78, bytes, bytes.size)
}

spec fn defined_request_crc(check: Check, register: u32, bytes: [u8]) -> u32 {
  opaque

  claim if check.fits(register) { check.fits(result) } by {
    crc_fits(check, register, bytes, bytes.size)
  }

  crc.Crc.register_after(register, request_polynomial(check), bytes, bytes.size)
}

spec fn request_polynomial(check: Check) -> u32 {
  match check {
    :crc8 => 0xe0
    :crc16 => 0x8408
    :crc32 => 0x82f6_3b78
  }
}

proof fn crc_fits(check: Check, register: u32, bytes: [u8], count: Int) {
  require count <= bytes.size
  decreases count

  claim if check.fits(register) {
    check.fits(crc.Crc.register_after(register, request_polynomial(check), bytes, count))
  }

  if count > 0 {
    crc_fits(check, register, bytes, count - 1)
    before = crc.Crc.register_after(register, request_polynomial(check), bytes, count - 1)
    shift_fits(check, before ^ u32(bytes[count - 1]), 8)
  }
}

proof fn shift_fits(check: Check, register: u32, count: Int) {
  decreases count

  claim if check.fits(register) {
    check.fits(crc.Crc.shift_bits(register, request_polynomial(check), count))
  }

  if count > 0 { shift_fits(check, register, count - 1) }
}
