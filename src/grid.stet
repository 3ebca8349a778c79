// The board's cells, and sets of them as bitboards.

pub const side = 16
pub const cell_count = side * side

// A row, counted from the top, or a column, counted from the left.
pub type Coordinate = Int where 0 <= it < side

// The row is the high four bits and the column is the low four, so every byte is a cell.
pub type Cell = u8

// A word for each row and a bit for each column. It fills one 32-byte vector.
pub type Bitboard = [u16; side]

pub const no_cells: Bitboard = [0; side]

pub inline fn cell_at(row: Coordinate, column: Coordinate) -> Cell { u8(side * row + column) }
pub inline fn row_of(cell: Cell) -> Coordinate { Int(cell >> 4) }
pub inline fn column_of(cell: Cell) -> Coordinate { Int(cell & 15) }

pub inline fn bit(at: Coordinate) -> u16 { u16(1) << at }
pub inline fn has_bit(word: u16, at: Coordinate) -> Bool { (word >> at) & 1 == 1 }

pub spec fn has(cells: Bitboard, row: Int, column: Int) -> Bool {
  0 <= row < side and 0 <= column < side and has_bit(cells[row], column)
}

pub inline fn each_bit(word: u16, visit: fn(Coordinate)) {
  var remaining = word
  while remaining != 0 {
    visit(remaining.trailing_zeros())
    remaining &= remaining - 1  // This clears the lowest bit that's set.
  }
}

// Visits the cells in reading order.
pub inline fn each_cell(cells: Bitboard, visit: fn(Cell)) {
  var rows_in_use: u16 = 0
  for row in 0..side {
    rows_in_use |= if cells[row] != 0 { bit(row) } else { 0 }
  }

  each_bit(rows_in_use, row => each_bit(cells[row], column => visit(cell_at(row, column))))
}

pub inline fn without(cells: Bitboard, removed: Bitboard) -> Bitboard {
  var left = cells
  for row in 0..side { left[row] &= ~removed[row] }
  left
}

pub fn column_letter(column: Coordinate) -> Char { Char(u8(Int('a') + column)) }

// Names run from a1, at the top left, to p16.
pub fn name(cell: Cell) -> Text { "{column_letter(column_of(cell))}{row_of(cell) + 1}" }

pub inline fn parse_cell(word: [u8]) -> Cell? {
  match word {
    [letter, digit] if letter is 'a'..='p' and digit is '1'..='9' => {
      cell_at(Int(digit - '1'), Int(letter - 'a'))
    }
    [letter, '1', digit] if letter is 'a'..='p' and digit is '0'..='6' => {
      cell_at(9 + Int(digit - '0'), Int(letter - 'a'))
    }
    else => none
  }
}
