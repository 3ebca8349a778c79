// A batch of games, laid out so that the screening reads only their masks.
import bytes { Bytes }
import ./board { mover }
import ./grid { Bitboard, Cell, bit, column_of, has, row_of }

pub table Outcome | letter: Str {
  black_won       | "B"
  white_won       | "W"
  drawn           | "D"
}

// For each color, the cells that it ever filled in a game. That's 64 bytes, or one cache line.
pub type Masks = [Bitboard; 2]

pub fn masks_of(moves: [Cell]) -> Masks {
  claim every made, cell in moves { has(result[Int(mover(made))], row_of(cell), column_of(cell)) }

  var masks = [grid.no_cells; 2]
  for made, cell in moves {
    masks[Int(mover(made))][row_of(cell)] |= bit(column_of(cell))
  }

  masks
}

// The games' moves are end to end in one list, and `ends` says where each game's moves stop.
pub type Games {
  pub readonly masks: List<Masks> = [],
  pub readonly outcomes: List<Outcome> = [],
  ends: List<Size> = [],
  moves: List<Cell> = [],
}
  claim @masks.size == @ends.size and @outcomes.size == @ends.size
  claim every end in @ends { end <= @moves.size }
  claim every game in 1..@ends.size { @ends[game - 1] <= @ends[game] }

pub Games is Bytes { is_saved = true }

pub fn Games.new() -> Games { Games {} }

pub fn Games.size(self) -> Size { @ends.size }

pub fn Games.moves_of(self, game: Size) -> [Cell] {
  @moves[(if game == 0 { 0 } else { @ends[game - 1] })..@ends[game]]
}

pub fn Games.add(edit self, outcome: Outcome, moves: [Cell]) {
  @masks.push(masks_of(moves))
  @outcomes.push(outcome)
  @moves.extend(moves)
  @ends.push(@moves.size)
}
