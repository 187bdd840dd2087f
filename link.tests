test "fields follow one another, and a wide one is split" {
  link = Link([4, 12, 136, 64], window: 3)
  expect link.header_size == 27
  expect link.fields.map(field => (field.at, field.width))
    == [(0, 4), (4, 12), (16, 8), (24, 64), (88, 64), (152, 64)]
}

test "impossible settings are refused" {
  expect Link([], 1) fails :no_fields
  expect Link([8, 0], 1) fails :empty_field(1)
  expect Link([-8, 16], 1) fails :empty_field(0)
  expect Link([8, each(1 << 32, Int.max_value())], 1) fails :too_large
  expect Link([8, 7], 1) fails :partial_byte
  expect Link([8], each(-1, 65_535)) fails :bad_window
  expect Link([8], 1, flows: each(0, (1 << 32) + 1)) fails :bad_flow_count
}

test "numbers take no more bits than they need" {
  expect [1, 2, 4, 5, 1 << 32].map(flows => Link([8], 0, flows).flow_bits()) == [0, 1, 2, 3, 32]
  expect [0, 2, 3, 6, 65_534].map(window => Link([8], window).sequence_bits()) == [1, 2, 3, 3, 16]
}
