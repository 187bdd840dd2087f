test "the bits are enough for the oldest reference, until it leaves the window" {
  link = Link([8], window: 2)
  var history = History(link)
  var needed = List<Int>()
  for value in [u8(100), 0, 0, 0, 0, 1] {
    history.push([value])
    needed.push(history.bits_needed(link.fields[0]))
  }

  expect needed == [8, 8, 8, 8, 0, 2]
}
