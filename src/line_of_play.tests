import ./drawing

test "a line is read whatever its spaces" {
  expect parse(each("O c2, X d10", "Oc2,Xd10", " O c 2 ,\tX d1 0 "))
    == [Move { player: :o, cell: 0x12 }, Move { player: :x, cell: 0x93 }]
}

test "moves are read back from their names" (first: Move, others: List<Move>) {
  line = [first].list() + others
  expect parse(line.map(move => move.name()).join(", ")) == line
}

test "a bad line is refused" {
  expect parse(each("", "  ")) fails :blank
  expect parse(each(",", ", O c2")) fails :empty_move(1)
  expect parse(each("O c2,", "O c2, , X d2")) fails :empty_move(2)
  expect parse(
    each("x c2", "c2", "X", "* c2", "X C2", "X c0", "X c02", "X c2 O d2", "X \u{e9}2")
  ) fails :malformed(1)
  expect parse(each("O c2, X q1", "O c2, X a17")) fails :malformed(2)
}

test "a line has to stay inside the drawing, whose edges aren't cells" {
  drawn = drawing.parse("####/#..?/#XO?")
  check_inside(parse("X a1, O c2"), drawn)
  expect check_inside(parse(each("X a1, O d1", "X a3")), drawn) fails :outside(_)
}

fn symbols_after(drawn: Str, line: Str) -> Text {
  parsed = drawing.parse(drawn)
  symbols = marks_after(parse(line), parsed).map(mark => mark.symbol)
  symbols.chunks(parsed.width).map(row => row.utf8_lossy()).join("/")
}

test symbols_after {
  "?x./o*X", "O a1, X b2"         => "Ox./oXX"
  "XOO./???O/???X", "X d1"        => "X..X/???./???X"
  "XO.", "X c1, O b1"             => "XOX"          // It's safe to play between two enemy stones.
  "X*./?.O/?.x", "X c1"           => "X*X/?.O/?.x"  // Only X and O are stones.
  "Xo.", "X c1"                   => "XoX"
  "X??", "O b1, X c1"             => "X.X"
  "*O.", "X c1, X b1"             => "*XX"  // This O was captured in the game.
  "O*O./.???", "X d1, X b1, O c1" => "O.OX/.???"
}
