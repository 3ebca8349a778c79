// The rules of Pinch on 32 boards at once, with a game in each lane of a vector.
part boards_proofs

import ./board { Color }
import ./grid { Cell, has_bit, side }
import ./rules

pub const lanes = 32

pub type Lane = Int where 0 <= it < lanes

// A number for each game.
pub type Words = [u16; lanes]

pub const zeros: Words = [0; lanes]

// A move in each game. `white` has all its bits set where it's White's move.
pub data Moves { row: Words, column: Words, white: Words }

// What some moves would do. `stone` is 1 where the cell already has one.
pub data Effects { stone: Words, in_row: Words, in_column: Words }

// The stones in some strips, which are rows or columns. A bit of `white` means nothing unless that
// cell is filled.
type Strips<count> {
  filled: [Words; count] = [zeros; count],
  white: [Words; count] = [zeros; count],
}

// As in a Board, the stones are kept both by rows and by columns.
pub type Boards { rows: Strips<side> = Strips {}, columns: Strips<side> = Strips {} }

// Eight of each board's rows and eight of its columns. Strip n is kept at n % 8.
pub type Areas { rows: Strips<8>, columns: Strips<8> }

pub inline fn Boards.new() -> Boards {
  claim every k in 0..lanes { result.show(k, []) }

  Boards {}
}

// Makes the moves whose `is_played` is 1, and returns what they did.
pub inline fn Boards.make_moves(edit self, moves: Moves, is_played: Words) -> Effects {
  claim every k in 0..lanes {
    every position: List<Color?> {
      if is_played[k] == 1 and moves.is_valid(k) and (old self).show(k, position) {
        result.are_right(k, position, moves.color(k), moves.cell(k))
          and (result.stone[k] == 1
            or @show(k, rules.after_move(position, moves.color(k), moves.cell(k))))
      }
    }
  } by {
    effects_are_right(old self, moves, result, k, position)
    move_is_made(old self, self, moves, result, is_played, k, position)
  }

  effects = @around(moves.row, moves.column).effects_of(moves)
  @play(moves, effects, is_played)
  effects
}

// Returns the strips from three before a cell to four after it.
pub inline fn Boards.around(self, row: Words, column: Words) -> Areas {
  claim every k in 0..lanes {
    has_strip(result.rows, @rows, row[k], k) and has_strip(result.columns, @columns, column[k], k)
  }

  Areas {
    rows: Strips { filled: near(@rows.filled, row), white: near(@rows.white, row) },
    columns: Strips { filled: near(@columns.filled, column), white: near(@columns.white, column) },
  }
}

inline fn near(strips: [Words; side], middle: Words) -> [Words; 8] {
  claim every k in 0..lanes {
    middle[k] >= side or result[middle[k] % 8][k] == strips[middle[k]][k]
  }

  var chosen = [zeros; 8]
  for strip in 0..8 {
    for k in 0..lanes {
      chosen[strip][k] = if middle[k] >= u16(strip + 4) {
        strips[strip + 8][k]
      } else {
        strips[strip][k]
      }
    }
  }

  chosen
}

// The moves have to be in the areas.
pub inline fn Areas.effects_of(self, moves: Moves) -> Effects {
  claim every k in 0..lanes {
    (row, column) = (moves.row[k] % 8, moves.column[k] % 8)
    result.follow_from(
      k,
      moves,
      @rows.filled[row][k],
      @rows.white[row][k],
      @columns.filled[column][k],
      @columns.white[column][k],
    )
  }

  filled_row = pick(@rows.filled, moves.row)
  white_row = pick(@rows.white, moves.row)
  filled_column = pick(@columns.filled, moves.column)
  white_column = pick(@columns.white, moves.column)
  var effects = Effects { stone: zeros, in_row: zeros, in_column: zeros }
  for k in 0..lanes {
    column = bit_at(moves.column[k])
    effects.stone[k] = min(filled_row[k] & column, 1)
    effects.in_row[k] = pinched(filled_row[k], white_row[k] ^ moves.white[k], column)
    effects.in_column[k] =
      pinched(filled_column[k], white_column[k] ^ moves.white[k], bit_at(moves.row[k]))
  }

  effects
}

inline fn bit_at(strip: u16) -> u16 { u16(1) << Int(strip & 15) }

// Each lane takes its own strip, by halving the choice three times.
inline fn pick(strips: [Words; 8], at: Words) -> Words {
  claim every k in 0..lanes { result[k] == strips[at[k] % 8][k] }

  var left = strips
  halve(edit left, at, 4)
  halve(edit left, at, 2)
  halve(edit left, at, 1)
  left[0]
}

inline fn halve(edit left: [Words; 8], at: Words, half: Size) {
  require half <= 4
  claim every strip in 0..half {
    every k in 0..lanes {
      left[strip][k] == (old left)[if at[k] & u16(half) != 0 { strip + half } else { strip }][k]
    }
  }

  for strip in 0..half {
    for k in 0..lanes {
      left[strip][k] = if at[k] & u16(half) != 0 { left[strip + half][k] } else { left[strip][k] }
    }
  }
}

// Returns the stones in one strip that a stone at the bit `here` captures. Unlike board.pinched,
// it needs no count of leading zeros, which vectors of words don't have.
inline fn pinched(filled: u16, is_enemy: u16, here: u16) -> u16 {
  claim every at in 0..16 {
    every stone in 0..16 {
      if here == grid.bit(at) {
        grid.has_bit(result, stone)
          == board.is_pinched(filled & ~is_enemy, filled & is_enemy, at, stone)
      }
    }
  } by bits

  enemy = filled & is_enemy
  own = filled & ~is_enemy
  above = here <<% 1
  upper_end = (enemy +% above) & own
  upper = if upper_end != 0 { upper_end -% above } else { 0 }

  // The lower run ends at the highest cell that isn't the enemy's, so that's the mover's if the
  // mover's stones make a greater number than the empty cells.
  below = here -% 1
  var ended = own & below
  is_closed = ended > ~filled & below
  ended |= ended >> 1
  ended |= ended >> 2
  ended |= ended >> 4
  ended |= ended >> 8
  upper | if is_closed { below & ~ended } else { 0 }
}

// Makes the moves whose `is_played` is 1, and takes off what they capture.
pub inline fn Boards.play(edit self, moves: Moves, effects: Effects, is_played: Words) {
  claim every k in 0..lanes { @are_changed(old self, moves, effects, is_played, k) }

  change(
    edit @rows,
    moves.row,
    moves.column,
    moves.white,
    effects.in_row,
    effects.in_column,
    is_played,
  )
  change(
    edit @columns,
    moves.column,
    moves.row,
    moves.white,
    effects.in_column,
    effects.in_row,
    is_played,
  )
}

inline fn change(
  edit strips: Strips<side>,
  strip: Words,
  place: Words,
  white: Words,
  along: Words,
  across: Words,
  is_played: Words,
) {
  claim every k in 0..lanes {
    if is_played[k] == 1 {
      strips_are_changed(strips, old strips, k, strip[k], place[k], white[k], along[k], across[k])
    }
  }

  planned = Change.of(strip, place, along, across, is_played)
  apply(edit strips, planned, white)
  prove every k in 0..lanes {
    is_played[k] != 1
      or strips_are_changed(
        strips,
        old strips,
        k,
        strip[k],
        place[k],
        white[k],
        along[k],
        across[k],
      )
  } by {
    change_is_made(
      strips,
      old strips,
      planned,
      k,
      strip[k],
      place[k],
      white[k],
      along[k],
      across[k],
      is_played[k],
    )
  }
}

// A strip is chosen by its quarter of the board and its place in that, which takes 8 tests, not 16.
type Change {
  stone: Words,
  crossing: Words,
  in_quarter: [Words; 4],
  placed: [Words; 4],
  toggled: [Words; 4],
}

inline fn Change.of(
  strip: Words,
  place: Words,
  along: Words,
  across: Words,
  is_played: Words,
) -> Change {
  claim every k in 0..lanes {
    result.is_for(k, strip[k], place[k], along[k], across[k], is_played[k])
  }

  var stone = zeros, crossing = zeros
  var in_quarter = [zeros; 4], placed = [zeros; 4], toggled = [zeros; 4]
  for k in 0..lanes {
    stone[k] = is_played[k] <<% Int(place[k] & 15)
    crossing[k] = across[k].rotate_left(Int(place[k] & 15))
  }

  for n in 0..4 {
    for k in 0..lanes {
      in_quarter[n][k] = if strip[k] >> 2 == u16(n) { 0 -% is_played[k] } else { 0 }
      placed[n][k] = if strip[k] & 3 == u16(n) { stone[k] } else { 0 }
      toggled[n][k] = if strip[k] & 3 == u16(n) { stone[k] | along[k] } else { 0 }
    }
  }

  Change { stone, crossing, in_quarter, placed, toggled }
}

inline fn apply(edit strips: Strips<side>, planned: Change, white: Words) {
  claim every at in 0..side {
    every k in 0..lanes {
      strips.filled[at][k] == planned.filled((old strips).filled[at][k], at, k)
        and strips.white[at][k] == planned.colored((old strips).white[at][k], white[k], at, k)
    }
  }

  for at in 0..side {
    for k in 0..lanes {
      strips.filled[at][k] = planned.filled(strips.filled[at][k], at, k)
      strips.white[at][k] = planned.colored(strips.white[at][k], white[k], at, k)
    }
  }
}

inline fn Change.filled(self, before: u16, at: grid.Coordinate, k: Lane) -> u16 {
  in_strip = @toggled[at % 4][k] & @in_quarter[at / 4][k]
  (before ^ in_strip) ^ (@crossing[k].rotate_right(at) & @stone[k])
}

inline fn Change.colored(self, before: u16, white: u16, at: grid.Coordinate, k: Lane) -> u16 {
  new_stone = @placed[at % 4][k] & @in_quarter[at / 4][k]
  (before & ~new_stone) | (white & new_stone)
}
