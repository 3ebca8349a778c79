// Why a board follows the rules.
part of board

spec fn strips_show(strips: [Bitboard; 2], position: [Color?], is_row: Bool) -> Bool {
  every strip in 0..side {
    every place in 0..side {
      stone = rules.stone_in(position, is_row, strip, place)
      has_bit(strips[0][strip], place) == (stone is some(:black))
        and has_bit(strips[1][strip], place) == (stone is some(:white))
    }
  }
}

spec fn is_changed(
  strips: [Bitboard; 2],
  before: [Bitboard; 2],
  color: Color,
  strip: Coordinate,
  place: Coordinate,
  along: u16,
  across: u16,
) -> Bool {
  (own, enemy) = (Int(color), 1 - Int(color))
  every l in 0..side {
    every p in 0..side {
      is_taken = (l == strip and has_bit(along, p)) or (p == place and has_bit(across, l))
      has_bit(strips[own][l], p) == (has_bit(before[own][l], p) or (l == strip and p == place))
        and has_bit(strips[enemy][l], p) == (has_bit(before[enemy][l], p) and not is_taken)
    }
  }
}

proof fn strip_follows_rules(
  strips: [Bitboard; 2],
  position: [Color?],
  is_row: Bool,
  color: Color,
  strip: Coordinate,
  place: Coordinate,
) {
  require strips_show(strips, position, is_row)

  spec (own, enemy) = (strips[Int(color)][strip], strips[1 - Int(color)][strip])
  claim rules.are_trapped(position, color, is_row, strip, place, pinched(own, enemy, place))

  rules.pinched_is_trapped(position, color, is_row, strip, place, own, enemy)
}

proof fn move_follows_rules(
  before: [Bitboard; 2],
  after: [Bitboard; 2],
  crossing: [Bitboard; 2],
  position: [Color?],
  is_row: Bool,
  color: Color,
  move: Cell,
) {
  spec strip = if is_row { row_of(move) } else { column_of(move) }
  spec place = if is_row { column_of(move) } else { row_of(move) }
  spec (own, enemy) = (Int(color), 1 - Int(color))
  spec along = pinched(before[own][strip], before[enemy][strip], place)
  spec across = pinched(crossing[own][place], crossing[enemy][place], strip)

  require strips_show(before, position, is_row),
    strips_show(crossing, position, not is_row),
    rules.is_free(position, move)
  require is_changed(after, before, color, strip, place, along, across)

  claim strips_show(after, rules.after_move(position, color, move), is_row)

  strip_follows_rules(before, position, is_row, color, strip, place)
  strip_follows_rules(crossing, position, not is_row, color, place, strip)
  rules.strips_after_move(position, color, move, is_row, strip, place, along, across)
}
