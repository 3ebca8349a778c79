import ./model

test "games are legal, and whoever captured more has won" (seed: Int) {
  batch = generate(seed, 0, 3)
  for game, outcome in batch.outcomes {
    var position = model.empty_position()
    moves = batch.moves_of(game)
    expect 30 <= moves.size <= 90
    for made, cell in moves {
      expect position[cell] == '.'
      model.play(edit position, if made % 2 == 0 { 'B' } else { 'W' }, cell)
    }

    black_lost = (moves.size + 1) / 2 - position.count(stone => stone == 'B')
    white_lost = moves.size / 2 - position.count(stone => stone == 'W')
    expect (outcome is :black_won) == (white_lost > black_lost)
    expect (outcome is :white_won) == (black_lost > white_lost)
  }
}

test "a game depends on its seed and number, and not on its batch" {
  expect generate(7, 0, 5).moves_of(3) == generate(7, 3, 1).moves_of(0)
  expect generate(7, 0, 1) != generate(8, 0, 1)
}
