// Games as they're written down, with only their results and moves.
import ./games { Games, Outcome }
import ./grid { Cell }

// The games' moves are end to end in one list, and `ends` says where each game's moves stop.
pub data Transcripts { outcomes: List<Outcome> = [], ends: List<Size> = [], moves: List<Cell> = [] }

pub inline fn Transcripts.size(self) -> Size { @ends.size }

pub inline fn Transcripts.start_of(self, game: Size) -> Size {
  if game == 0 { 0 } else { @ends[game - 1] }
}

pub inline fn Transcripts.moves_of(self, game: Size) -> [Cell] {
  @moves[@start_of(game)..@ends[game]]
}

pub fn Transcripts.add(edit self, outcome: Outcome, moves: [Cell]) {
  @outcomes.push(outcome)
  @moves.extend(moves)
  @ends.push(@moves.size)
}

pub fn Transcripts.with_masks(self) -> Games {
  var batch = Games.new()
  for game, outcome in @outcomes { batch.add(outcome, @moves_of(game)) }
  batch
}

pub fn Transcripts.of(batch: Games) -> Transcripts {
  var written = Transcripts {}
  for game, outcome in batch.outcomes { written.add(outcome, batch.moves_of(game)) }
  written
}
