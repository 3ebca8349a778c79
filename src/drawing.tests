test "edges are taken off, and spaces don't matter" {
  drawn = parse("\n# # # #\r\n# . X ?\r\n# o * O\r\n")
  expect drawn == parse("####/#.X?/#o*O")
  expect drawn == parse("\u{feff}####/#.X?/#o*O")
  expect drawn.height == 2 and drawn.width == 3
  expect drawn.edges == Edges { top: true, bottom: false, left: true, right: false }
  expect drawn.marks == [:empty, :x_stone, :anything, :o_or_empty, :any_stone, :o_stone]
  expect parse("x#/##").edges == Edges { top: false, bottom: true, left: false, right: true }
}

test "every row is a row of its own, whatever ends it" (rows: [[Mark; 3]; 4], ends: [u8; 4]) {
  row_ends = ["/", "\n", "\r\n", "\n\r", "\r", " \r "]
  var text = List<u8>()
  for at, row in rows {
    text.append(concat(["X", row.map(mark => mark.symbol), row_ends[ends[at] % 6]]))
  }

  drawn = parse(text)
  expect drawn.height == 4 and drawn.width == 4
  for at, row in rows { expect drawn.marks.chunk(at, 4)[1..] == row[..] }
}

test "a drawing may be as large as the board" {
  row = "#{".".repeat(16)}#/"
  edge = "{"#".repeat(18)}/"
  expect parse("{edge}{row.repeat(16)}{edge}").marks.size == 256
}

test "a bad drawing is refused" {
  expect parse(each("", " \n", "#", "##/##")) fails :blank
  expect parse("XO/X") fails :ragged
  expect parse(each("XB", "X\u{e9}/XO")) fails :unknown_symbol
  expect parse(each("X#O", "#X/XX", "##/##/XO")) fails :stray_edge
  expect parse(each("X".repeat(17), "X/".repeat(17))) fails :too_large
  expect parse(each("#XO#", "#/X/#")) fails :too_narrow
  expect parse("###/#??") fails :only_wildcards
}
