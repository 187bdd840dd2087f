test "every bit of the flow's number is in the digest" {
  link = Link([8], window: 0, flows: 1 << 32, check: :crc32)
  for bit in 0..32 {
    expect Patterns(link, 1 << bit).digest != Patterns(link, 0).digest
  }
}
