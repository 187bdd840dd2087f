// Headers that end in a checksum of their own, as many protocols' do.

import crc
import tersehead { Check }

const rohc = crc.Crc.of(0xe0)
const hdlc = crc.Crc.of(0x8408)

// Returns the bytes and then the usual CRC of the check's size, low byte first. That's ROHC's
// CRC-8, CRC-16/X-25 or CRC-32C.
pub fn with_crc(bytes: [u8], check: Check) -> List<u8> {
  sum = match check {
    :crc8 => rohc.update_raw(0xff, bytes)
    :crc16 => ~hdlc.update_raw(0xffff, bytes)
    :crc32 => crc.crc32c(0, bytes)
  }

  concat([bytes, sum.le_bytes()[..check.size]])
}

expect with_crc("beacon-7", :crc16)[8..] == [0xe2, 0xd8]
expect with_crc("harbor-2", :crc16)[8..] == [0x55, 0xa3]
expect with_crc("123456789", :crc8)[9..] == [0xd0]
expect with_crc("123456789", :crc32)[9..] == [0x83, 0x92, 0x06, 0xe3]
