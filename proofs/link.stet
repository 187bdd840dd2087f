part of link

// The first `count` fields have the bits before a boundary, and the rest have those after it.
internal proof fn Link.is_split_at(self, count: Int) {
  require 0 <= count <= @fields.size

  spec boundary = bits_before(@fields, count)
  claim every index, field in @fields {
    if index < count { field.end() <= boundary } else { boundary <= field.at }
  }
}

internal proof fn Link.has_bits(self, index: Int) {
  require 0 <= index < @fields.size

  claim every bit, owner in @field_of_bit {
    (owner == index) == (@fields[index].at <= bit < @fields[index].end())
  }
}
