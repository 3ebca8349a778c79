// Why a board follows the rules.
part of board

spec fn lines_show(lines: [Bitboard; 2], position: [Color?], is_row: Bool) -> Bool {
  every line in 0..side {
    every place in 0..side {
      stone = rules.stone_in(position, is_row, line, place)
      has_bit(lines[0][line], place) == (stone is some(:black))
        and has_bit(lines[1][line], place) == (stone is some(:white))
    }
  }
}

spec fn is_changed(
  lines: [Bitboard; 2],
  before: [Bitboard; 2],
  color: Color,
  line: Line,
  place: Line,
  along: u16,
  across: u16,
) -> Bool {
  (own, enemy) = (Int(color), 1 - Int(color))
  every l in 0..side {
    every p in 0..side {
      is_taken = (l == line and has_bit(along, p)) or (p == place and has_bit(across, l))
      has_bit(lines[own][l], p) == (has_bit(before[own][l], p) or (l == line and p == place))
        and has_bit(lines[enemy][l], p) == (has_bit(before[enemy][l], p) and not is_taken)
    }
  }
}

proof fn line_follows_rules(
  lines: [Bitboard; 2],
  position: [Color?],
  is_row: Bool,
  color: Color,
  line: Line,
  place: Line,
) {
  require lines_show(lines, position, is_row)

  spec (own, enemy) = (lines[Int(color)][line], lines[1 - Int(color)][line])
  claim rules.are_trapped(position, color, is_row, line, place, pinched(own, enemy, place))

  rules.pinched_is_trapped(position, color, is_row, line, place, own, enemy)
}

proof fn move_follows_rules(
  before: [Bitboard; 2],
  after: [Bitboard; 2],
  crossing: [Bitboard; 2],
  position: [Color?],
  is_row: Bool,
  color: Color,
  move: Cell,
) {
  spec line = if is_row { row_of(move) } else { column_of(move) }
  spec place = if is_row { column_of(move) } else { row_of(move) }
  spec (own, enemy) = (Int(color), 1 - Int(color))
  spec along = pinched(before[own][line], before[enemy][line], place)
  spec across = pinched(crossing[own][place], crossing[enemy][place], line)

  require lines_show(before, position, is_row),
    lines_show(crossing, position, not is_row),
    rules.is_free(position, move)
  require is_changed(after, before, color, line, place, along, across)

  claim lines_show(after, rules.after_move(position, color, move), is_row)

  line_follows_rules(before, position, is_row, color, line, place)
  line_follows_rules(crossing, position, not is_row, color, place, line)
  rules.lines_after_move(position, color, move, is_row, line, place, along, across)
}
