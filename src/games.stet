// A batch of games, laid out so that the screening reads only their masks.
import bytes { Bytes }
import ./board { mover }
import ./grid { Bitboard, Cell, bit, column_of, has, row_of }

pub table Outcome | letter: Str {
  black_won       | "B"
  white_won       | "W"
  drawn           | "D"
}

// For each color, the cells that it ever filled in a game. That's 64 bytes, or one cache line.
pub type Masks = [Bitboard; 2]

pub fn masks_of(moves: [Cell]) -> Masks {
  claim every made, cell in moves { has(result[Int(mover(made))], row_of(cell), column_of(cell)) }

  var masks = [grid.no_cells; 2]
  for made, cell in moves {
    masks[Int(mover(made))][row_of(cell)] |= bit(column_of(cell))
  }

  masks
}

// The games' moves are end to end in one list, and `ends` says where each game's moves stop.
pub type Games {
  pub readonly masks: List<Masks> = [],
  pub readonly outcomes: List<Outcome> = [],
  ends: List<Size> = [],
  moves: List<Cell> = [],
}
  claim @masks.size == @ends.size and @outcomes.size == @ends.size
  claim every end in @ends { end <= @moves.size }
  claim every game in 1..@ends.size { @ends[game - 1] <= @ends[game] }

pub Games is Bytes { is_saved = true }

pub fn Games.new() -> Games { Games {} }

pub fn Games.size(self) -> Size { @ends.size }

pub fn Games.moves_of(self, game: Size) -> [Cell] {
  @moves[(if game == 0 { 0 } else { @ends[game - 1] })..@ends[game]]
}

// The game is there, and its masks have each of its moves.
pub spec fn Games.has_game(self, game: Int, outcome: Outcome, moves: [Cell]) -> Bool {
  0 <= game < @size()
    and @outcomes[game] == outcome
    and @moves_of(game) == moves
    and has_moves(@masks[game], moves)
}

pub spec fn has_moves(masks: Masks, moves: [Cell]) -> Bool {
  every made, cell in moves { has(masks[made % 2], row_of(cell), column_of(cell)) }
}

// Games that were read from a file may have moves after their last end, which `add` would take in.
pub spec fn Games.has_no_spare_moves(self) -> Bool { @moves.size == (@ends.last() else 0) }

pub fn Games.add(edit self, outcome: Outcome, moves: [Cell]) {
  proved require @has_no_spare_moves()
  claim @has_no_spare_moves()
  claim @size() == old @size() + 1 and @has_game(old @size(), outcome, moves)
  claim every game in 0..old @size() {
    @masks[game] == (old @masks)[game]
      and @outcomes[game] == (old @outcomes)[game]
      and @moves_of(game) == (old self).moves_of(game)
  }

  @masks.push(masks_of(moves))
  @outcomes.push(outcome)
  @moves.extend(moves)
  @ends.push(@moves.size)
}
