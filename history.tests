test "the bits are enough for the oldest reference, until it leaves the window" {
  link = Link([8], window: 2)
  var history = History(link)
  var needed = List<Int>()
  for value in [u8(100), 0, 0, 0, 0, 1] {
    history.push([value])
    needed.push(history.bits_needed(link.fields[0], Pattern {}))
  }

  expect needed == [8, 8, 8, 8, 0, 2]
}

test "a field that keeps to its stride needs no bits, even as it wraps" {
  link = Link([8], window: 2)
  var history = History(link)
  for value in [u8(230), 240, 250, 4] { history.push([value]) }
  expect history.step(link.fields[0]) == 10
  expect history.bits_needed(link.fields[0], Pattern { stride: 10 }) == 0
  expect history.bits_needed(link.fields[0], Pattern { stride: 9 }) == 3
}
