import random
import ./model

// Lists each event's cell, and whether its move goes on.
fn plain_history(moves: [Cell]) -> List<(Cell, Bool)> {
  var position = model.empty_position(), events = List<(Cell, Bool)>()
  for made, cell in moves {
    before = copy position
    model.play(edit position, if made % 2 == 0 { 'B' } else { 'W' }, cell)
    gone = List.filled_by(256, at => u8(at)).filter(at => before[at] != '.' and position[at] == '.')
    changed = [cell].list() + gone.sorted_by(at => at / 16 != cell / 16)
    for at, it in changed { events.push((it, at + 1 < changed.size)) }
  }

  events
}

fn Histories.of_game(self, game: Size) -> List<(Cell, Bool)>? {
  if @sizes[game] == long { return none }
  written = @bytes[@starts[game]..]
  List.filled_by(
    @sizes[game],
    at => (written[flag_bytes + at], (written[at / 8] >> (at % 8)) & 1 == 1),
  )
}

test "a history has just what the plain rules say" (seed: u64, count: u8) {
  var rng = random.new(seed), games = Transcripts {}
  for _ in 0..count % 70 { games.add(:drawn, model.any_game(edit rng, 3)) }
  found = histories_of(games) else panic("the games are legal")
  for game in 0..games.size() {
    expected = plain_history(games.moves_of(game))
    expect found.of_game(game) == if expected.size > 248 { none } else { expected }
  }
}

test "a move on top of a stone is refused, in a game of any length" (seed: u64) {
  var rng = random.new(seed), games = Transcripts {}
  var moves = model.any_game(edit rng, 30) + [0, 0]
  for _ in 0..rng.below(40) {
    games.add(:drawn, List.filled_by(rng.below(4), at => u8(at)))
  }

  games.add(:drawn, moves)
  expect histories_of(games) is none
}
