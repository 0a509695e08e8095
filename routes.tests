test "a block has no bits set after its length" {
  expect is_block(:v4(0xC000_0200), 24) and is_block(:v4(0), 0) and is_block(:v4(1), 32)
  expect not is_block(:v4(0xC000_0201), 24) and not is_block(:v4(0), 33)
  expect is_block(:v6(0x2001_0DB8 << 32, 0), 32) and is_block(:v6(1, 1), 128)
  expect not is_block(:v6(0, 1), 127) and not is_block(:v6(0, 0), 129)
}

test "an IPv6 block that's spelled like an IPv4 one is still a block" {
  expect is_block(:v6(0, 0xFFFF_0000_0000), each(96, 104, 128))
}

test "a path may have 255 networks, however it's padded, and a loop counts each time" {
  (variety, padding) = (each(2, 1000), each(1, 3))
  longer = List.filled_by(256 * padding, n => Network(n / padding % variety))
  expect is_too_long(longer) and not is_too_long(longer[padding..]) and not is_too_long([])
}
