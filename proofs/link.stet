part of link

// Each field starts where the one before it ends.
pub proof fn fields_adjoin(link: Link, index: Int) {
  require 0 <= index < link.fields.size

  claim link.fields[index].at == bits_before(link.fields, index)
  claim bits_before(link.fields, link.fields.size) == 8 * link.header_size

  unfold is_covered(link.fields, link.field_of_bit)
}

pub proof fn fields_are_in_order(link: Link, first: Int, second: Int) {
  require 0 <= first < second < link.fields.size
  decreases second

  claim link.fields[first].end() <= link.fields[second].at

  fields_adjoin(link, second)
  if first < second - 1 { fields_are_in_order(link, first, second - 1) }
}

pub proof fn bit_is_in_its_field(link: Link, bit: Int) {
  require 0 <= bit < 8 * link.header_size

  spec index = link.field_of_bit[bit]
  claim index < link.fields.size and link.fields[index].at <= bit < link.fields[index].end()

  unfold is_covered(link.fields, link.field_of_bit)
}

proof fn crc_fits(check: Check, register: u32, bytes: [u8], count: Int) {
  require count <= bytes.size
  decreases count

  claim if check.fits(register) {
    check.fits(crc.Crc.register_after(register, check.polynomial(), bytes, count))
  }

  if count > 0 {
    crc_fits(check, register, bytes, count - 1)
    before = crc.Crc.register_after(register, check.polynomial(), bytes, count - 1)
    shift_fits(check, before ^ u32(bytes[count - 1]), 8)
  }
}

proof fn shift_fits(check: Check, register: u32, count: Int) {
  decreases count

  claim if check.fits(register) {
    check.fits(crc.Crc.shift_bits(register, check.polynomial(), count))
  }

  if count > 0 { shift_fits(check, register, count - 1) }
}
