// What it means for a drawing to be on the board, in README.md's terms. Only claims use this. It
// shares no code with the search, so that one slip can't change both.
import ./board { Color }
import ./drawing { Drawing, Mark }
import ./grid { side }
import ./rules
import ./turn { Turn }

// A way to lay a drawing on the board. Its first cell lands at this row and column, which may be
// off the board.
pub spec data Placement { turn: Turn, x_color: Color, row: Int, column: Int }

pub spec data Step { down: Int, right: Int }

// Takes a step from the first cell of a turned drawing, and says what it was in the drawing itself.
pub spec fn turned_back(turn: Turn, down: Int, right: Int) -> Step {
  match turn {
    :as_drawn => Step { down, right }
    :left_right => Step { down, right: -right }
    :top_bottom => Step { down: -down, right }
    :half_turn => Step { down: -down, right: -right }
    :quarter_right => Step { down: -right, right: down }
    :quarter_left => Step { down: right, right: -down }
    :diagonal => Step { down: right, right: down }
    :other_diagonal => Step { down: -right, right: -down }
  }
}

// Returns the drawing's row and column that lie on a cell of the board.
pub spec fn Placement.over(self, row: Int, column: Int) -> Step {
  turned_back(@turn, row - @row, column - @column)
}

pub spec fn is_inside(drawn: Drawing, at: Step) -> Bool {
  0 <= at.down < drawn.height and 0 <= at.right < drawn.width
}

// Returns the mark at a step from the first cell of a turned drawing. Outside it are wildcards.
pub spec fn turned_mark(drawn: Drawing, turn: Turn, down: Int, right: Int) -> Mark {
  opaque

  claim result is :anything or is_inside(drawn, turned_back(turn, down, right))

  at = turned_back(turn, down, right)
  if not is_inside(drawn, at) { return :anything }
  drawn.marks.get(at.down * drawn.width + at.right) else :anything
}

pub spec fn is_on_board(row: Int, column: Int) -> Bool { 0 <= row < side and 0 <= column < side }

// Only wildcards hang off the board, and the drawing's edges lie along the board's.
pub spec fn Placement.fits(self, drawn: Drawing) -> Bool {
  @is_within_board(drawn) and @meets_edges(drawn)
}

pub spec fn Placement.is_within_board(self, drawn: Drawing) -> Bool {
  every down in 1 - side..side {
    every right in 1 - side..side {
      turned_mark(drawn, @turn, down, right) is :anything
        or is_on_board(@row + down, @column + right)
    }
  }
}

// Seen from the drawing, the board is the square between these two of its corners.
pub spec fn Placement.meets_edges(self, drawn: Drawing) -> Bool {
  one = @over(0, 0)
  other = @over(side - 1, side - 1)
  (not drawn.edges.top or min(one.down, other.down) == 0)
    and (not drawn.edges.left or min(one.right, other.right) == 0)
    and (not drawn.edges.bottom or max(one.down, other.down) == drawn.height - 1)
    and (not drawn.edges.right or max(one.right, other.right) == drawn.width - 1)
}

// What a cell of the board may have in it.
pub spec data Allowed { empty: Bool, black: Bool, white: Bool }

// This is README.md's table of symbols.
pub spec fn allowed_by(mark: Mark, x_color: Color) -> Allowed {
  x = mark is :x_stone | :x_or_empty | :any_stone | :anything
  o = mark is :o_stone | :o_or_empty | :any_stone | :anything
  empty = mark is :empty | :x_or_empty | :o_or_empty | :anything
  if x_color is :black {
    Allowed { empty, black: x, white: o }
  } else {
    Allowed { empty, black: o, white: x }
  }
}

pub spec fn Placement.asks(self, drawn: Drawing, row: Int, column: Int) -> Allowed {
  allowed_by(turned_mark(drawn, @turn, row - @row, column - @column), @x_color)
}

// Two placements are at the same place if they ask the same of the same cells.
pub spec fn is_same_place(drawn: Drawing, one: Placement, other: Placement) -> Bool {
  every row in 0..side {
    every column in 0..side {
      one.asks(drawn, row, column) == other.asks(drawn, row, column)
    }
  }
}

pub spec fn Allowed.admits(self, stone: Color?) -> Bool {
  match stone {
    some(:black) => @black
    some(:white) => @white
    none => @empty
  }
}

// The position has the drawing in it, laid like this.
pub spec fn Placement.is_shown(self, drawn: Drawing, position: [Color?]) -> Bool {
  every row in 0..side {
    every column in 0..side {
      @asks(drawn, row, column).admits(rules.stone_at(position, row, column))
    }
  }
}
