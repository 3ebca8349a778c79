// Games as they're written down, with only their results and moves.
import ./grid { Cell }

pub table Outcome | letter: Str {
  black_won       | "B"
  white_won       | "W"
  drawn           | "D"
}

// The games' moves are end to end in one list, and `ends` says where each game's moves stop.
pub data Transcripts { outcomes: List<Outcome> = [], ends: List<Size> = [], moves: List<Cell> = [] }

pub inline fn Transcripts.size(self) -> Size { @ends.size }

pub inline fn Transcripts.start_of(self, game: Size) -> Size {
  if game == 0 { 0 } else { @ends[game - 1] }
}

pub inline fn Transcripts.moves_of(self, game: Size) -> [Cell] {
  claim game < @size() and result == moves_in(self, game)

  @moves[@start_of(game)..@ends[game]]
}

// This is `moves_of` for claims, since it can't panic.
pub spec fn moves_in(played: Transcripts, game: Int) -> [Cell] {
  opaque

  if not (0 <= game < played.ends.size) { return [] }
  (start, end) = (if game == 0 { 0 } else { played.ends[game - 1] }, played.ends[game])
  if start <= end <= played.moves.size { played.moves[start..end] } else { [] }
}

// Each game has a result, and its moves come after those of the game before.
pub spec fn Transcripts.is_consistent(self) -> Bool {
  @outcomes.size == @ends.size
    and (every end in @ends { end <= @moves.size })
    and every game in 1..@ends.size { @ends[game - 1] <= @ends[game] }
}

// Games that were read from a file may have moves after their last end, which `add` would take in.
pub spec fn Transcripts.has_no_spare_moves(self) -> Bool { @moves.size == (@ends.last() else 0) }

pub fn Transcripts.add(edit self, outcome: Outcome, moves: [Cell]) {
  @outcomes.push(outcome)
  @moves.extend(moves)
  @ends.push(@moves.size)
}
