import ./checks { Check }

// The longest that a field can be: a patch that has the longest pattern, and then every bit.
test "buffer_size is just enough for a delta that patches everything at full length" {
  (width, count) = (each(1, 7, 8, 33, 64), each(8, 304))
  link = Link(List.filled(count, width), window: 65_534, flows: 1 << 32, check: each(Check.all))
  var writer = Writer(buffer_size(link))
  writer.put(0, 1 + link.flow_bits() + link.sequence_bits())
  for index, field in link.fields {
    put_item(edit writer, link, index)
    writer.put_flag(true)
    put_pattern(edit writer, field, Pattern { stride: u64(1) << (width - 1), usual_bits: width })
    put_count(edit writer, field, width)
    writer.put(0, width)
  }

  put_list_end(edit writer)
  put_ending(edit writer, link, 0, 0)
  expect writer.bytes().size == buffer_size(link)
}
