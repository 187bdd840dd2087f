part of link

// Each field starts where the one before it ends.
internal proof fn Link.adjoins(self, index: Int) {
  require 0 <= index < @fields.size

  claim @fields[index].at == bits_before(@fields, index)
  claim bits_before(@fields, @fields.size) == 8 * @header_size

  unfold is_covered(@fields, @field_of_bit)
}

proof fn Link.is_in_order(self, first: Int, second: Int) {
  require 0 <= first < second < @fields.size
  decreases second

  claim @fields[first].end() <= @fields[second].at

  @adjoins(second)
  if first < second - 1 { @is_in_order(first, second - 1) }
}

// The first `count` fields have the bits before a boundary, and the rest have those after it.
internal proof fn Link.is_split_at(self, count: Int) {
  require 0 <= count <= @fields.size

  spec boundary = bits_before(@fields, count)
  claim every index, field in @fields {
    if index < count { field.end() <= boundary } else { boundary <= field.at }
  } by {
    if index < count - 1 { @is_in_order(index, count - 1) }
    if 0 < count <= index { @is_in_order(count - 1, index) }
  }
}

internal proof fn Link.has_field_at(self, bit: Int) {
  require 0 <= bit < 8 * @header_size

  spec index = @field_of_bit[bit]
  claim index < @fields.size and @fields[index].at <= bit < @fields[index].end()

  unfold is_covered(@fields, @field_of_bit)
}

internal proof fn Link.has_bits(self, index: Int) {
  require 0 <= index < @fields.size

  claim every bit, owner in @field_of_bit {
    (owner == index) == (@fields[index].at <= bit < @fields[index].end())
  } by {
    @has_field_at(bit)
    if owner < index { @is_in_order(owner, index) }
    if index < owner { @is_in_order(index, owner) }
  }
}

proof fn crc_fits(check: Check, register: u32, bytes: [u8], count: Int) {
  require count <= bytes.size
  decreases count

  claim if check.fits(register) {
    check.fits(crc.Crc.register_after(register, check.polynomial(), bytes, count))
  }

  if count > 0 {
    crc_fits(check, register, bytes, count - 1)
    before = crc.Crc.register_after(register, check.polynomial(), bytes, count - 1)
    shift_fits(check, before ^ u32(bytes[count - 1]), 8)
  }
}

proof fn shift_fits(check: Check, register: u32, count: Int) {
  decreases count

  claim if check.fits(register) {
    check.fits(crc.Crc.shift_bits(register, check.polynomial(), count))
  }

  if count > 0 { shift_fits(check, register, count - 1) }
}
