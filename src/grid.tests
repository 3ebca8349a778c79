test "every cell's name reads back" {
  for number in 0..256 { expect parse_cell(name(u8(number))) == u8(number) }
  expect name(0) == "a1" and name(0x2f) == "p3" and name(0xf0) == "a16"
}

test "a name that's off the board is refused" {
  expect parse_cell(each("", "a", "a0", "a01", "a17", "a20", "a100", "q1", "A1", "1a")) is none
}
