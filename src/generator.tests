import ./model
import ./records

test "games are legal, and whoever captured more has won" (seed: Int) {
  played = generate(seed, 0, 3)
  for game, outcome in played.outcomes {
    var position = model.empty_position()
    moves = played.moves_of(game)
    expect 30 <= moves.size <= 90
    for made, cell in moves {
      expect position[cell] == '.'
      model.play(edit position, if made % 2 == 0 { 'B' } else { 'W' }, cell)
    }

    black_lost = (moves.size + 1) / 2 - position.count(stone => stone == 'B')
    white_lost = moves.size / 2 - position.count(stone => stone == 'W')
    expect (outcome is :black_won) == (white_lost > black_lost)
    expect (outcome is :white_won) == (black_lost > white_lost)
  }
}

test "a game depends on its seed and number, and not on its batch" {
  expect generate(7, 0, 5).moves_of(3) == generate(7, 3, 1).moves_of(0)
  expect generate(7, 0, 1) != generate(8, 0, 1)
}

test "the lanes make the same games as the plain generator" (seed: Int, first: u32, count: u8) {
  expect generate(seed, first, count % 70) == plain_generate(seed, first, count % 70)
}

test "a game with a draw that may be thrown away is left to the plain generator" {
  seed = -0x3c6e_f372_fe94_f82a  // Its first draw is 0.
  expect open_game(seed, 0).die.is_doubtful
  expect generate(seed, 0, 3) == plain_generate(seed, 0, 3)
}

test "a seed gives the games that it always has" {
  expect records.format(generate(1, 1, 1))
    .starts_with("W d4 m14 c14 n4 m5 l7 m8 m9 l9 k9 l10 k7 j7 ")
}
