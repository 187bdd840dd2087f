test bits_needed {
  100, 100, 16                 => 0
  99, 100, 16                  => 1
  101, 100, 16                 => 2
  107, 100, 16                 => 4
  108, 100, 16                 => 5
  92, 100, 16                  => 4
  1, 0xffff, 16                => 3
  0x8000, 0, 16                => 16
  1, 0, 1                      => 1
  0, 0xffff_ffff_ffff_ffff, 64 => 2
  0x8000_0000_0000_0000, 0, 64 => 64
}

test "the receiver takes the nearest number that ends in the bits" {
  expect restore(0b011, 3, 16, 8) == 19
  expect restore(0b100, 3, 16, 8) == 12
  expect restore(0b001, 3, 254, 8) == 1
  expect restore(0, 0, 300, 8) == 44
}
