// The rules of Pinch, a cell at a time, as README.md gives them. Only claims use this.
import ./board { Color, is_between }
import ./grid { Cell, cell_count, side }

// A position has each cell's stone, in reading order.
pub spec fn stone_at(position: [Color?], row: Int, column: Int) -> Color? {
  at = side * row + column
  if 0 <= row < side and 0 <= column < side and at < position.size { position[at] } else { none }
}

// A strip is a row or a column.
pub spec fn stone_in(position: [Color?], is_row: Bool, strip: Int, place: Int) -> Color? {
  if is_row { stone_at(position, strip, place) } else { stone_at(position, place, strip) }
}

// In one row or column, the stone is between the new one and another of the mover's, with only
// enemy stones between those two.
pub spec fn is_trapped(
  position: [Color?],
  color: Color,
  is_row: Bool,
  strip: Int,
  at: Int,
  stone: Int,
) -> Bool {
  opaque

  claim if result {
    stone != at and stone_in(position, is_row, strip, stone) is some(it) and it != color
  }

  0 <= at < side and any end in 0..side {
    stone_in(position, is_row, strip, end) == color
      and is_between(stone, at, end)
      and every place in 0..side {
        if is_between(place, at, end) {
          stone_in(position, is_row, strip, place) is some(it) and it != color
        }
      }
  }
}

pub spec fn stone_after(
  position: [Color?],
  color: Color,
  move: Cell,
  row: Int,
  column: Int,
) -> Color? {
  (move_row, move_column) = (move / side, move % side)
  if row == move_row and column == move_column { return color }
  if row == move_row and is_trapped(position, color, true, row, move_column, column) { return none }
  if column == move_column and is_trapped(position, color, false, column, move_row, row) {
    return none
  }

  stone_at(position, row, column)
}

pub spec fn after_move(position: [Color?], color: Color, move: Cell) -> [Color?] {
  opaque

  claim result.size == cell_count
  claim every row in 0..side {
    every column in 0..side {
      stone_at(result, row, column) == stone_after(position, color, move, row, column)
    }
  }

  range_list(0, cell_count).map(at => stone_after(position, color, move, at / side, at % side))
}

pub spec fn color_of(made: Int) -> Color {
  if made % 2 == 0 { :black } else { :white }
}

// Returns the position after a game's first `made` moves.
pub spec fn position_at(moves: [Cell], made: Int) -> [Color?] {
  claim result.size <= cell_count
  decreases max(made, 0)

  if not (0 < made <= moves.size) { return [] }
  after_move(position_at(moves, made - 1), color_of(made - 1), moves[made - 1])
}

pub spec fn is_free(position: [Color?], cell: Int) -> Bool {
  stone_at(position, cell / side, cell % side) is none
}

// None of the first `count` moves is on top of a stone.
pub spec fn is_legal(moves: [Cell], count: Int) -> Bool {
  every made in 0..min(count, moves.size) { is_free(position_at(moves, made), moves[made]) }
}

// The two words have the mover's stones and the enemy's, in one row or column.
pub spec fn has_strip(
  position: [Color?],
  color: Color,
  is_row: Bool,
  strip: Int,
  own: u16,
  enemy: u16,
) -> Bool {
  every place in 0..side {
    stone = stone_in(position, is_row, strip, place)
    grid.has_bit(own, place) == (stone == color)
      and grid.has_bit(enemy, place) == (stone is some(it) and it != color)
  }
}

// The word has the stones that a move captures in one row or column.
pub spec fn are_trapped(
  position: [Color?],
  color: Color,
  is_row: Bool,
  strip: Int,
  at: Int,
  word: u16,
) -> Bool {
  every stone in 0..side {
    grid.has_bit(word, stone) == is_trapped(position, color, is_row, strip, at, stone)
  }
}

pub proof fn pinched_is_trapped(
  position: [Color?],
  color: Color,
  is_row: Bool,
  strip: grid.Coordinate,
  at: grid.Coordinate,
  own: u16,
  enemy: u16,
) {
  require has_strip(position, color, is_row, strip, own, enemy)
  claim every stone in 0..side {
    board.is_pinched(own, enemy, at, stone) == is_trapped(position, color, is_row, strip, at, stone)
  }
}

// A stone on the board was put there by one of its color's moves.
pub proof fn stone_was_played(moves: [Cell], made: Size, row: Int, column: Int) {
  claim if stone_at(position_at(moves, made), row, column) is some(color) {
    any earlier in 0..moves.size {
      color_of(earlier) == color and moves[earlier] == side * row + column
    }
  }

  if made > 0 { stone_was_played(moves, made - 1, row, column) }
}

// What a move does to the rows, or to the columns. It's at `place` in `strip`.
pub proof fn strips_after_move(
  position: [Color?],
  color: Color,
  move: Cell,
  is_row: Bool,
  strip: grid.Coordinate,
  place: grid.Coordinate,
  along: u16,
  across: u16,
) {
  require move == (if is_row { side * strip + place } else { side * place + strip })
  require are_trapped(position, color, is_row, strip, place, along),
    are_trapped(position, color, not is_row, place, strip, across)
  claim every l in 0..side {
    every p in 0..side {
      is_taken = (l == strip and grid.has_bit(along, p)) or (p == place and grid.has_bit(across, l))
      stone = stone_in(position, is_row, l, p)
      (not is_taken or (stone is some(it) and it != color))
        and stone_in(after_move(position, color, move), is_row, l, p)
          == if l == strip and p == place { some(color) } else if is_taken { none } else { stone }
    }
  }
}
