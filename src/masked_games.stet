// Games that each have their own masks. A batch keeps its long games like this, and the first
// version of the index kept all its games so.
import bytes { Bytes }
import ./board { mover }
import ./grid { Bitboard, Cell, bit, column_of, has, row_of }
import ./transcripts { Outcome, Transcripts, moves_in }

// For each color, the cells that it ever filled in a game. That's 64 bytes, or one cache line.
pub type Masks = [Bitboard; 2]

pub fn masks_of(moves: [Cell]) -> Masks {
  claim every made, cell in moves { has(result[Int(mover(made))], row_of(cell), column_of(cell)) }

  var masks = [grid.no_cells; 2]
  for made, cell in moves {
    masks[Int(mover(made))][row_of(cell)] |= bit(column_of(cell))
  }

  masks
}

pub type MaskedGames {
  pub readonly played: Transcripts = Transcripts {},
  pub readonly masks: List<Masks> = [],
}
  claim @masks.size == @played.size() and @played.is_consistent()

pub fn MaskedGames.new() -> MaskedGames { MaskedGames {} }

pub fn MaskedGames.size(self) -> Size { @played.size() }

// The game is there, and its masks have each of its moves.
pub spec fn MaskedGames.has_game(self, game: Int, outcome: Outcome, moves: [Cell]) -> Bool {
  0 <= game < @size()
    and @played.outcomes[game] == outcome
    and moves_in(@played, game) == moves
    and has_moves(@masks[game], moves)
}

pub spec fn has_moves(masks: Masks, moves: [Cell]) -> Bool {
  every made, cell in moves { has(masks[made % 2], row_of(cell), column_of(cell)) }
}

pub fn MaskedGames.add(edit self, outcome: Outcome, moves: [Cell]) {
  proved require @played.has_no_spare_moves()
  claim @played.has_no_spare_moves()
  claim @size() == old @size() + 1 and @has_game(old @size(), outcome, moves)
  claim every game in 0..old @size() {
    @masks[game] == (old @masks)[game]
      and @played.outcomes[game] == (old @played).outcomes[game]
      and moves_in(@played, game) == moves_in(old @played, game)
  }

  @masks.push(masks_of(moves))
  @played.add(outcome, moves)
}

// The record that an index has for some MaskedGames. It can't hold a Transcripts, since that would
// change its bytes. Bytes that break its claims aren't decoded.
type SavedGames {
  masks: List<Masks> = [],
  outcomes: List<Outcome> = [],
  ends: List<Size> = [],
  moves: List<Cell> = [],
}
  claim @masks.size == @ends.size and @outcomes.size == @ends.size
  claim every end in @ends { end <= @moves.size }
  claim every game in 1..@ends.size { @ends[game - 1] <= @ends[game] }

SavedGames is Bytes { is_saved = true }

pub fn MaskedGames.encode(self) -> List<u8> {
  Transcripts { outcomes, ends, moves } = @played
  bytes.encode(SavedGames { masks: @masks, outcomes, ends, moves })
}

pub fn MaskedGames.decode(saved: [u8]) -> MaskedGames? {
  SavedGames { masks, outcomes, ends, moves } = try bytes.try_decode<SavedGames>(saved)
  MaskedGames { played: Transcripts { outcomes, ends, moves }, masks }
}
