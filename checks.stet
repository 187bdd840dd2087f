// The checks in packets and replies, and all that goes into them.
//
// A header's check covers the context that the receiver is left with, and not the packet, so it
// catches a wrong reference as well as damage. It's worked out in four steps:
//
//   fingerprint    the CRC-32C of the link's settings, so that ends which disagree fail each check
//   digest         that CRC, carried on over the flow's number and each pattern but the constants
//   seed           SplitMix64's mix of the digest followed by the packet's sequence
//   check          parities of the header's bits, which the seed picks, as parity.stet describes
//
// An acknowledgment repeats the check of the packet that it names. A request has no header, and
// only its check is a CRC.

part proofs/checks

import crc
import splitmix
import ./link { Field, Link, max_flows, max_header_bits, max_window }
import ./lsb
import ./parity
import ./patterns { Pattern }

// The size of the check in each packet and reply. A wrong header passes one of n bits about once in
// 2^n tries. Despite the names, a header's check isn't a CRC.
pub table Check | size: Size {
  crc8          | 1
  crc16         | 2
  crc32         | 4
}

internal fn Check.bits(self) -> Int { 8 * @size }

const rohc_crc8 = crc.Crc.of(0xe0)
const hdlc_crc16 = crc.Crc.of(0x8408)
const crc32c = crc.Crc.of(0x82f6_3b78)

pub fn fingerprint_of(fields: [Field], window: Int, flows: Int, check: Check) -> u32 {
  proved require fields.size <= max_header_bits
  proved require 0 <= window <= max_window, 1 <= flows <= max_flows

  claim never panics
  claim result == defined_fingerprint(fields, window, flows, check)

  var settings = fields.map(field => u8(field.width))
  settings.put_be16(u16(window))
  settings.put_be32(u32(flows - 1))
  settings.push(u8(check.size))
  crc32c.update_raw(0xffff_ffff, settings)
}

// Returns the digest of a flow whose fields are all constants. Equal digests give equal seeds in
// every packet, so a digest has 32 bits even if the check has fewer.
pub fn start_digest(link: Link, flow: Int) -> u32 {
  require 0 <= flow < max_flows

  claim result == digest_of(link, flow, [], 0)

  prove u32(flow).be_bytes() == big_endian_bytes(flow, 4)
  crc32c.update_raw(link.fingerprint, u32(flow).be_bytes())
}

// Carries a digest on over the pattern of the next field that isn't constant.
pub fn add_to_digest(digest: u32, index: Size, pattern: Pattern) -> u32 {
  claim result == defined_crc32c(digest, digested_bytes(index, pattern))

  var bytes = [u8(0); 16]
  bytes.store_be64(0, (u64(index) << 8) | u64(pattern.usual_bits))
  bytes.store_be64(8, pattern.stride)
  prove (u64(index) << 8) | u64(pattern.usual_bits) == 256 * index + pattern.usual_bits
  crc32c.update_raw(digest, bytes)
}

// Each packet has a new seed, so a wrong header that passes one's check has no better chance at the
// next one's.
pub fn seed_of(digest: u32, sequence: u16) -> u64 { splitmix.mix((u64(digest) << 16) | sequence) }

pub fn header_check(link: Link, digest: u32, sequence: u16, header: [u8]) -> u32 {
  claim result == parity.defined(link.check, seed_of(digest, sequence), header)

  parity.seeded(link.check, seed_of(digest, sequence), header)
}

// Returns the CRC of the flow's number, which starts from the low bits of the fingerprint.
pub fn request_check(link: Link, flow: Int) -> u32 {
  require 0 <= flow < link.flows

  start = u32(link.fingerprint & lsb.mask(link.check.bits()))
  request_crc(link.check, start, u32(flow).be_bytes())
}

fn request_crc(check: Check, register: u32, bytes: [u8]) -> u32 {
  claim never panics
  claim terminates
  claim result == defined_request_crc(check, register, bytes)

  match check {
    :crc8 => rohc_crc8.update_raw(register, bytes)
    :crc16 => hdlc_crc16.update_raw(register, bytes)
    :crc32 => crc32c.update_raw(register, bytes)
  }
}
