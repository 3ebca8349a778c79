// Why each lane's board follows the rules.
part of boards

// The board in lane `k` has this position.
pub spec fn Boards.show(self, k: Int, position: [Color?]) -> Bool {
  opaque

  0 <= k < lanes
    and strips_show(@rows, k, position, true)
    and strips_show(@columns, k, position, false)
}

spec fn strips_show(strips: Strips<side>, k: Int, position: [Color?], is_row: Bool) -> Bool {
  0 <= k < lanes and every strip in 0..side {
    every place in 0..side {
      stone = rules.stone_in(position, is_row, strip, place)
      has_bit(strips.filled[strip][k], place) == (stone is not none)
        and (stone is none or has_bit(strips.white[strip][k], place) == (stone is some(:white)))
    }
  }
}

pub spec fn Moves.is_valid(self, k: Lane) -> Bool {
  @row[k] < side and @column[k] < side and @white[k] is 0 | 0xffff
}

spec fn color_for(white: u16) -> Color {
  if white == 0 { :black } else { :white }
}

pub spec fn Moves.color(self, k: Lane) -> Color { color_for(@white[k]) }
pub spec fn Moves.cell(self, k: Lane) -> Cell { u8((side * @row[k] + @column[k]) % 256) }

pub spec fn Effects.are_right(self, k: Lane, position: [Color?], color: Color, move: Cell) -> Bool {
  (row, column) = (move / side, move % side)
  @stone[k] == Int(not rules.is_free(position, move))
    and rules.are_trapped(position, color, true, row, column, @in_row[k])
    and rules.are_trapped(position, color, false, column, row, @in_column[k])
}

spec fn has_strip(some_strips: Strips<8>, all: Strips<side>, strip: u16, k: Lane) -> Bool {
  strip >= side
    or (some_strips.filled[strip % 8][k] == all.filled[strip][k]
      and some_strips.white[strip % 8][k] == all.white[strip][k])
}

spec fn are_pinched(word: u16, filled: u16, is_enemy: u16, at: grid.Coordinate) -> Bool {
  opaque

  every stone in 0..side {
    has_bit(word, stone) == board.is_pinched(filled & ~is_enemy, filled & is_enemy, at, stone)
  }
}

// The effects are those of a move in a row and a column that have these stones.
spec fn Effects.follow_from(
  self,
  k: Lane,
  moves: Moves,
  filled_row: u16,
  white_row: u16,
  filled_column: u16,
  white_column: u16,
) -> Bool {
  (row, column) = (Int(moves.row[k] & 15), Int(moves.column[k] & 15))
  @stone[k] == Int(has_bit(filled_row, column))
    and are_pinched(@in_row[k], filled_row, white_row ^ moves.white[k], column)
    and are_pinched(@in_column[k], filled_column, white_column ^ moves.white[k], row)
}

// The move's strip has gained the new stone, and each strip has lost those that were captured.
spec fn strips_are_changed(
  strips: Strips<side>,
  before: Strips<side>,
  k: Lane,
  strip: u16,
  place: u16,
  white: u16,
  along: u16,
  across: u16,
) -> Bool {
  every at in 0..side {
    is_toggled(
      strips.filled[at][k],
      before.filled[at][k],
      at == strip,
      place & 15,
      along,
      has_bit(across, at),
    ) and is_colored(strips.white[at][k], before.white[at][k], at == strip, place & 15, white)
  }
}

spec fn is_toggled(
  filled: u16,
  before: u16,
  is_own: Bool,
  place: Int,
  along: u16,
  is_crossed: Bool,
) -> Bool {
  opaque

  every bit in 0..16 {
    is_along = is_own and (bit == place or has_bit(along, bit))
    has_bit(filled, bit) == (has_bit(before, bit) != (is_along != (is_crossed and bit == place)))
  }
}

spec fn is_colored(whites: u16, before: u16, is_own: Bool, place: Int, white: u16) -> Bool {
  opaque

  every bit in 0..16 {
    has_bit(whites, bit) == has_bit(if is_own and bit == place { white } else { before }, bit)
  }
}

proof fn toggles(
  filled: u16,
  in_strip: u16,
  crossing: u16,
  stone: u16,
  at: grid.Coordinate,
  is_own: Bool,
  place: grid.Coordinate,
  along: u16,
  across: u16,
) {
  require stone == u16(1) <<% place, crossing == across.rotate_left(place)
  require if is_own { in_strip == stone | along } else { in_strip == 0 }
  claim is_toggled(
    (filled ^ in_strip) ^ (crossing.rotate_right(at) & stone),
    filled,
    is_own,
    place,
    along,
    has_bit(across, at),
  ) by bits
}

spec fn Change.is_for(
  self,
  k: Lane,
  strip: u16,
  place: u16,
  along: u16,
  across: u16,
  is_played: u16,
) -> Bool {
  @stone[k] == is_played <<% Int(place & 15)
    and @crossing[k] == across.rotate_left(Int(place & 15))
    and every n in 0..4 {
      @in_quarter[n][k] == (if strip >> 2 == n { 0 -% is_played } else { 0 })
        and @placed[n][k] == (if strip & 3 == n { @stone[k] } else { 0 })
        and @toggled[n][k] == (if strip & 3 == n { @stone[k] | along } else { 0 })
    }
}

proof fn change_is_made(
  strips: Strips<side>,
  before: Strips<side>,
  planned: Change,
  k: Lane,
  strip: u16,
  place: u16,
  white: u16,
  along: u16,
  across: u16,
  is_played: u16,
) {
  require planned.is_for(k, strip, place, along, across, is_played)
  require every at in 0..side {
    strips.filled[at][k] == planned.filled(before.filled[at][k], at, k)
      and strips.white[at][k] == planned.colored(before.white[at][k], white, at, k)
  }

  claim is_played != 1 or strips_are_changed(strips, before, k, strip, place, white, along, across)

  if is_played == 1 {
    prove every at in 0..side {
      is_toggled(
        planned.filled(before.filled[at][k], at, k),
        before.filled[at][k],
        at == strip,
        place & 15,
        along,
        has_bit(across, at),
      )
        and is_colored(
          planned.colored(before.white[at][k], white, at, k),
          before.white[at][k],
          at == strip,
          place & 15,
          white,
        )
    } by {
      strip_is_changed(
        before.filled[at][k],
        before.white[at][k],
        planned,
        at,
        k,
        strip,
        place,
        white,
        along,
        across,
      )
    }
  }
}

proof fn strip_is_changed(
  filled: u16,
  whites: u16,
  planned: Change,
  at: grid.Coordinate,
  k: Lane,
  strip: u16,
  place: u16,
  white: u16,
  along: u16,
  across: u16,
) {
  require planned.is_for(k, strip, place, along, across, 1)
  claim is_toggled(
    planned.filled(filled, at, k),
    filled,
    at == strip,
    place & 15,
    along,
    has_bit(across, at),
  )
  claim is_colored(planned.colored(whites, white, at, k), whites, at == strip, place & 15, white)

  in_strip = planned.toggled[at % 4][k] & planned.in_quarter[at / 4][k]
  prove (at == strip) == (strip >> 2 == at / 4 and strip & 3 == at % 4)
  toggles(
    filled,
    in_strip,
    planned.crossing[k],
    planned.stone[k],
    at,
    at == strip,
    Int(place & 15),
    along,
    across,
  )
}

spec fn Boards.are_changed(
  self,
  before: Boards,
  moves: Moves,
  effects: Effects,
  is_played: Words,
  k: Lane,
) -> Bool {
  (row, column, white) = (moves.row[k], moves.column[k], moves.white[k])
  (in_row, in_column) = (effects.in_row[k], effects.in_column[k])
  is_played[k] != 1
    or (strips_are_changed(@rows, before.rows, k, row, column, white, in_row, in_column)
      and strips_are_changed(@columns, before.columns, k, column, row, white, in_column, in_row))
}

proof fn strip_is_trapped(
  strips: Strips<side>,
  k: Lane,
  position: [Color?],
  is_row: Bool,
  strip: grid.Coordinate,
  at: grid.Coordinate,
  white: u16,
  word: u16,
) {
  require strips_show(strips, k, position, is_row), white is 0 | 0xffff
  require are_pinched(word, strips.filled[strip][k], strips.white[strip][k] ^ white, at)

  claim rules.are_trapped(position, color_for(white), is_row, strip, at, word)

  (filled, whites) = (strips.filled[strip][k], strips.white[strip][k])
  (own, enemy) = (filled & ~(whites ^ white), filled & (whites ^ white))

  rules.pinched_is_trapped(position, color_for(white), is_row, strip, at, own, enemy)
}

proof fn effects_are_right(
  positions: Boards,
  moves: Moves,
  effects: Effects,
  k: Lane,
  position: [Color?],
) {
  require moves.is_valid(k), positions.show(k, position)

  spec (row, column) = (Int(moves.row[k]), Int(moves.column[k]))

  require effects.follow_from(
    k,
    moves,
    positions.rows.filled[row][k],
    positions.rows.white[row][k],
    positions.columns.filled[column][k],
    positions.columns.white[column][k],
  )

  claim effects.are_right(k, position, moves.color(k), moves.cell(k))

  strip_is_trapped(
    positions.rows,
    k,
    position,
    true,
    row,
    column,
    moves.white[k],
    effects.in_row[k],
  )
  strip_is_trapped(
    positions.columns,
    k,
    position,
    false,
    column,
    row,
    moves.white[k],
    effects.in_column[k],
  )
}

proof fn move_is_made(
  before: Boards,
  after: Boards,
  moves: Moves,
  effects: Effects,
  is_played: Words,
  k: Lane,
  position: [Color?],
) {
  require moves.is_valid(k), is_played[k] == 1, before.show(k, position)
  require effects.are_right(k, position, moves.color(k), moves.cell(k))
  require after.are_changed(before, moves, effects, is_played, k)

  spec next = rules.after_move(position, moves.color(k), moves.cell(k))
  claim effects.stone[k] == 1 or after.show(k, next)

  if effects.stone[k] != 1 {
    strips_follow(
      before.rows,
      after.rows,
      k,
      position,
      true,
      moves.color(k),
      moves.cell(k),
      moves.white[k],
      effects.in_row[k],
      effects.in_column[k],
    )
    strips_follow(
      before.columns,
      after.columns,
      k,
      position,
      false,
      moves.color(k),
      moves.cell(k),
      moves.white[k],
      effects.in_column[k],
      effects.in_row[k],
    )
  }
}

proof fn strips_follow(
  before: Strips<side>,
  after: Strips<side>,
  k: Lane,
  position: [Color?],
  is_row: Bool,
  color: Color,
  move: Cell,
  white: u16,
  along: u16,
  across: u16,
) {
  spec strip = if is_row { move / side } else { move % side }
  spec place = if is_row { move % side } else { move / side }

  require strips_show(before, k, position, is_row), rules.is_free(position, move)
  require white == (if color is :black { 0 } else { 0xffff })
  require rules.are_trapped(position, color, is_row, strip, place, along)
  require rules.are_trapped(position, color, not is_row, place, strip, across)
  require strips_are_changed(after, before, k, u16(strip), u16(place), white, along, across)

  claim strips_show(after, k, rules.after_move(position, color, move), is_row)

  prove every at in 0..side {
    every bit in 0..side {
      rules.stone_in(rules.after_move(position, color, move), is_row, at, bit)
        == if at == strip and bit == place {
          some(color)
        } else if (at == strip and has_bit(along, bit)) or (bit == place and has_bit(across, at)) {
          none
        } else {
          rules.stone_in(position, is_row, at, bit)
        }
    }
  }

  prove not has_bit(along, place)
    and not has_bit(across, strip)
    and not has_bit(before.filled[strip][k], place)
  prove every bit in 0..side {
    not has_bit(along, bit) or has_bit(before.filled[strip][k], bit)
  }
}
