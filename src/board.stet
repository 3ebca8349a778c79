// The rules of Pinch, on bitboards.
//
// Black and White take turns to put a stone on an empty cell. An unbroken run of enemy stones,
// along a row or a column, is captured if it has the new stone at one end and another of the
// mover's stones at the other.
//
// Rows and columns are treated alike, and either one is called a strip.
part board_proofs

import ./grid { Bitboard, Cell, Coordinate, bit, column_of, each_bit, has_bit, row_of, side }
import ./rules

pub type Color = black | white

pub inline fn Color.other(self) -> Color {
  if self is :black { :white } else { :black }
}

// Says who makes a game's next move.
pub inline fn mover(moves_made: Size) -> Color {
  if moves_made % 2 == 0 { :black } else { :white }
}

// Each color's stones are kept twice, by rows and by columns, so that a capture in either
// direction is a few operations on one word.
pub type Board {
  pub readonly rows: [Bitboard; 2] = [grid.no_cells; 2],
  columns: [Bitboard; 2] = [grid.no_cells; 2],
}

pub fn Board.new() -> Board {
  claim result.shows([])

  Board {}
}

pub spec fn Board.shows(self, position: [Color?]) -> Bool {
  strips_show(@rows, position, true) and strips_show(@columns, position, false)
}

pub inline fn Board.has(self, color: Color, cell: Cell) -> Bool {
  has_bit(@rows[Int(color)][row_of(cell)], column_of(cell))
}

pub inline fn Board.is_free(self, cell: Cell) -> Bool {
  not has_bit(@rows[0][row_of(cell)] | @rows[1][row_of(cell)], column_of(cell))
}

// Puts a stone on a free cell, without capturing any.
pub fn Board.set_up(edit self, color: Color, cell: Cell) {
  @rows[Int(color)][row_of(cell)] |= bit(column_of(cell))
  @columns[Int(color)][column_of(cell)] |= bit(row_of(cell))
}

// Puts a stone on a free cell, and returns how many stones it captured.
pub inline fn Board.play(edit self, color: Color, cell: Cell) -> Int {
  // It's the move that the rules describe.
  claim every position: List<Color?> {
    if (old self).shows(position) and rules.is_free(position, cell) {
      @shows(rules.after_move(position, color, cell))
    }
  } by {
    move_follows_rules((old self).rows, @rows, (old self).columns, position, true, color, cell)
    move_follows_rules((old self).columns, @columns, (old self).rows, position, false, color, cell)
  }

  (row, column) = (row_of(cell), column_of(cell))
  (in_row, in_column) = @pinched_by(color, cell)
  change(edit @rows, color, row, column, in_row, in_column)
  change(edit @columns, color, column, row, in_column, in_row)
  in_row.count_ones() + in_column.count_ones()
}

// Adds a stone to one strip, and takes off those that it captured along that strip and across it.
inline fn change(
  edit strips: [Bitboard; 2],
  color: Color,
  strip: Coordinate,
  place: Coordinate,
  along: u16,
  across: u16,
) {
  claim is_changed(strips, old strips, color, strip, place, along, across)

  strips[Int(color)][strip] |= bit(place)
  if along | across == 0 { return }
  edit enemy = strips[Int(color.other())]
  enemy[strip] &= ~along
  take_across(edit enemy, place, across)
}

inline fn take_across(edit stones: Bitboard, place: Coordinate, across: u16) {
  claim every strip in 0..side {
    every at in 0..side {
      has_bit(stones[strip], at)
        == (has_bit((old stones)[strip], at) and not (at == place and has_bit(across, strip)))
    }
  }

  each_bit(across, strip => { stones[strip] &= ~bit(place) })
}

pub fn position_after(moves: [Cell]) -> Board {
  claim if rules.is_legal(moves, moves.size) { result.shows(rules.position_at(moves, moves.size)) }

  var position = Board.new()
  for made, cell in moves {
    invariant if rules.is_legal(moves, moves.size) {
      position.shows(rules.position_at(moves, made))
    }

    _ = position.play(mover(made), cell)
  }

  position
}

pub inline fn Board.would_capture(self, color: Color, cell: Cell) -> Int {
  (in_row, in_column) = @pinched_by(color, cell)
  in_row.count_ones() + in_column.count_ones()
}

// Returns the stones that a move would capture in its row, and those in its column.
inline fn Board.pinched_by(self, color: Color, cell: Cell) -> (u16, u16) {
  own = Int(color)
  enemy = Int(color.other())
  row = row_of(cell)
  column = column_of(cell)
  (
    pinched(@rows[own][row], @rows[enemy][row], column),
    pinched(@columns[own][column], @columns[enemy][column], row),
  )
}

// Returns the enemy stones in one strip that a new stone captures.
inline fn pinched(own: u16, enemy: u16, at: Coordinate) -> u16 {
  claim if own & enemy == 0 {
    every stone in 0..16 { has_bit(result, stone) == is_pinched(own, enemy, at, stone) }
  } by bits

  // Adding 1 just above the new stone carries through the enemy's run, and stops at its end.
  above = u32(2) << at
  upper_end = (u32(enemy) + above) & ~u32(enemy) & u32(own)
  upper = if upper_end != 0 { upper_end -% above } else { 0 }

  // The lower run ends at the highest cell below the new stone that isn't the enemy's.
  here = u32(1) << at
  past_lower_end = u32(1) << (~u32(enemy) & (here - 1)).bit_width()
  lower = if (past_lower_end >> 1) & u32(own) != 0 { here -% past_lower_end } else { 0 }
  u16.wrap(upper | lower)
}

// The rule, a cell at a time: the stone is between the new one and another of the mover's, with
// only enemy stones between those two.
pub spec fn is_pinched(own: u16, enemy: u16, at: Coordinate, stone: Coordinate) -> Bool {
  any end in 0..16 {
    has_bit(own, end) and is_between(stone, at, end) and every cell in 0..16 {
      if is_between(cell, at, end) { has_bit(enemy, cell) }
    }
  }
}

pub spec fn is_between(cell: Int, one_end: Int, other_end: Int) -> Bool {
  one_end < cell < other_end or other_end < cell < one_end
}
