// Games as they're written down, with only their results and moves.
import ./games { Games, Outcome }
import ./grid { Cell }

// The games' moves are end to end in one list, and `ends` says where each game's moves stop.
pub data Transcripts { outcomes: List<Outcome> = [], ends: List<Size> = [], moves: List<Cell> = [] }

pub inline fn Transcripts.size(self) -> Size { @ends.size }

pub inline fn Transcripts.start_of(self, game: Size) -> Size {
  if game == 0 { 0 } else { @ends[game - 1] }
}

pub inline fn Transcripts.moves_of(self, game: Size) -> [Cell] {
  claim game < @size() and result == moves_in(self, game)

  @moves[@start_of(game)..@ends[game]]
}

// This is `moves_of` for claims, since it can't panic.
pub spec fn moves_in(played: Transcripts, game: Int) -> [Cell] {
  opaque

  if not (0 <= game < played.ends.size) { return [] }
  (start, end) = (if game == 0 { 0 } else { played.ends[game - 1] }, played.ends[game])
  if start <= end <= played.moves.size { played.moves[start..end] } else { [] }
}

pub fn Transcripts.add(edit self, outcome: Outcome, moves: [Cell]) {
  @outcomes.push(outcome)
  @moves.extend(moves)
  @ends.push(@moves.size)
}

pub fn Transcripts.with_masks(self) -> Games {
  var batch = Games.new()
  for game, outcome in @outcomes { batch.add(outcome, @moves_of(game)) }
  batch
}

pub fn Transcripts.of(batch: Games) -> Transcripts {
  var written = Transcripts {}
  for game, outcome in batch.outcomes { written.add(outcome, batch.moves_of(game)) }
  written
}
