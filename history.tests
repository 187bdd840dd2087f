test "the bits are enough for the oldest reference, until it leaves the window" {
  link = Link([8], window: 2)
  var history = History(link)
  var needed = List<Int>()
  for value in [u8(100), 0, 0, 0, 0, 1] {
    history.push([value])
    needed.push(history.bits_needed(link.fields[0], Pattern {}, 3))
  }

  expect needed == [8, 8, 8, 8, 0, 2]
}

test "a field that keeps to its stride needs no bits, even as it wraps" {
  link = Link([8], window: 2)
  var history = History(link)
  for value in [u8(230), 240, 250, 4] { history.push([value]) }
  expect history.step(link.fields[0]) == 10
  expect history.bits_needed(link.fields[0], Pattern { stride: 10 }, 3) == 0
  expect history.bits_needed(link.fields[0], Pattern { stride: 9 }, 3) == 3
}

test "only the references that are left count, wherever the ring has got to" {
  link = Link([8], window: 3)
  var history = History(link)
  for _ in 0..each(0..5) { history.push([0]) }
  for value in [u8(64), 16, 4, 1, 0] { history.push([value]) }
  expect [1, 2, 3, 4].map(left => history.bits_needed(link.fields[0], Pattern {}, left))
    == [1, 3, 5, 7]
}
