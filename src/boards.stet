// The rules of Pinch on 32 boards at once, with a game in each lane of a vector.
import ./board
import ./grid { side }

pub const lanes = 32

// A number for each game.
pub type Words = [u16; lanes]

pub const zeros: Words = [0; lanes]

// A move in each game. `white` has all its bits set where it's White's move.
pub data Moves { row: Words, column: Words, white: Words }

// What some moves would do. `stone` is 1 where the cell already has one.
pub data Effects { stone: Words, in_row: Words, in_column: Words }

// The stones in some rows or columns. A bit of `white` means nothing unless that cell is filled.
type Lines<count> {
  filled: [Words; count] = [zeros; count],
  white: [Words; count] = [zeros; count],
}

// As in a Board, the stones are kept both by rows and by columns.
pub type Boards { rows: Lines<side> = Lines {}, columns: Lines<side> = Lines {} }

// Eight of each board's rows and eight of its columns. Line n is kept at n % 8.
pub type Areas { rows: Lines<8>, columns: Lines<8> }

pub inline fn Boards.new() -> Boards { Boards {} }

// Returns the lines from three before a cell to four after it.
pub inline fn Boards.around(self, row: Words, column: Words) -> Areas {
  Areas {
    rows: Lines { filled: near(@rows.filled, row), white: near(@rows.white, row) },
    columns: Lines { filled: near(@columns.filled, column), white: near(@columns.white, column) },
  }
}

inline fn near(lines: [Words; side], middle: Words) -> [Words; 8] {
  var chosen = [zeros; 8]
  for line in 0..8 {
    for k in 0..lanes {
      chosen[line][k] = if middle[k] >= u16(line + 4) { lines[line + 8][k] } else { lines[line][k] }
    }
  }

  chosen
}

// The moves have to be in the areas.
pub inline fn Areas.effects_of(self, moves: Moves) -> Effects {
  filled_row = pick(@rows.filled, moves.row)
  white_row = pick(@rows.white, moves.row)
  filled_column = pick(@columns.filled, moves.column)
  white_column = pick(@columns.white, moves.column)
  var effects = Effects { stone: zeros, in_row: zeros, in_column: zeros }
  for k in 0..lanes {
    column = bit_at(moves.column[k])
    effects.stone[k] = min(filled_row[k] & column, 1)
    effects.in_row[k] = pinched(filled_row[k], white_row[k] ^ moves.white[k], column)
    effects.in_column[k] =
      pinched(filled_column[k], white_column[k] ^ moves.white[k], bit_at(moves.row[k]))
  }

  effects
}

inline fn bit_at(line: u16) -> u16 { u16(1) << Int(line & 15) }

// Each lane takes its own line, by halving the choice three times.
inline fn pick(lines: [Words; 8], at: Words) -> Words {
  var left = lines
  for half in [4, 2, 1] {
    for line in 0..half {
      for k in 0..lanes {
        left[line][k] = if at[k] & u16(half) != 0 { left[line + half][k] } else { left[line][k] }
      }
    }
  }

  left[0]
}

// Returns the stones in one line that a stone at the bit `here` captures. Unlike board.pinched,
// it needs no count of leading zeros, which vectors of words don't have.
inline fn pinched(filled: u16, is_enemy: u16, here: u16) -> u16 {
  claim every at in 0..16 {
    every stone in 0..16 {
      if here == grid.bit(at) {
        grid.has_bit(result, stone)
          == board.is_pinched(filled & ~is_enemy, filled & is_enemy, at, stone)
      }
    }
  } by bits

  enemy = filled & is_enemy
  own = filled & ~is_enemy
  above = here <<% 1
  upper_end = (enemy +% above) & own
  upper = if upper_end != 0 { upper_end -% above } else { 0 }

  // The lower run ends at the highest cell that isn't the enemy's, so that's the mover's if the
  // mover's stones make a greater number than the empty cells.
  below = here -% 1
  var ended = own & below
  is_closed = ended > ~filled & below
  ended |= ended >> 1
  ended |= ended >> 2
  ended |= ended >> 4
  ended |= ended >> 8
  upper | if is_closed { below & ~ended } else { 0 }
}

// Makes the moves whose `is_played` is 1, and takes off what they capture.
pub inline fn Boards.play(edit self, moves: Moves, effects: Effects, is_played: Words) {
  change(
    edit @rows,
    moves.row,
    moves.column,
    moves.white,
    effects.in_row,
    effects.in_column,
    is_played,
  )
  change(
    edit @columns,
    moves.column,
    moves.row,
    moves.white,
    effects.in_column,
    effects.in_row,
    is_played,
  )
}

inline fn change(
  edit lines: Lines<side>,
  line: Words,
  place: Words,
  white: Words,
  along: Words,
  across: Words,
  is_played: Words,
) {
  // A line is chosen by its quarter of the board and its place in that, which takes 8 tests,
  // not 16.
  var stone = zeros, crossing = zeros
  var in_quarter = [zeros; 4], placed = [zeros; 4], toggled = [zeros; 4]
  for k in 0..lanes {
    stone[k] = is_played[k] <<% Int(place[k] & 15)
    crossing[k] = across[k].rotate_left(Int(place[k] & 15))
  }

  for n in 0..4 {
    for k in 0..lanes {
      in_quarter[n][k] = if line[k] >> 2 == u16(n) { 0 -% is_played[k] } else { 0 }
      placed[n][k] = if line[k] & 3 == u16(n) { stone[k] } else { 0 }
      toggled[n][k] = if line[k] & 3 == u16(n) { stone[k] | along[k] } else { 0 }
    }
  }

  for at in 0..side {
    for k in 0..lanes {
      in_line = toggled[at % 4][k] & in_quarter[at / 4][k]
      lines.filled[at][k] =
        (lines.filled[at][k] ^ in_line) ^ (crossing[k].rotate_right(at) & stone[k])
      new_stone = placed[at % 4][k] & in_quarter[at / 4][k]
      lines.white[at][k] = (lines.white[at][k] & ~new_stone) | (white[k] & new_stone)
    }
  }
}
