import random
import ./model

fn cell(name: Str) -> Cell { grid.parse_cell(name) else panic("not a cell") }

// Returns how many stones a black stone captures, once the other stones are in place.
fn captured_by(move: Str, black: Str, white: Str) -> Int {
  var board = Board.new()
  for name in black.words() { _ = board.play(:black, cell(name)) }
  for name in white.words() { _ = board.play(:white, cell(name)) }
  board.play(:black, cell(move))
}

test captured_by {
  "c1", "a1", "b1"                    => 1
  "a1", "d1", "b1 c1"                 => 2
  "p16", "p13", "p14 p15"             => 2
  "h8", "f8 j8 h6 h10", "g8 i8 h7 h9" => 4
  "d1", "a1", "b1"                    => 0  // There's a gap.
  "b1", "", "a1"                      => 0  // The edge doesn't pinch.
  "o1", "a2", "p1"                    => 0  // A run doesn't go on to the next row.
  "c3", "a1", "b2"                    => 0  // Diagonals don't count.
  "b1", "", "a1 c1"                   => 0
}

test "it agrees with the plain rules" (seed: u64, corner: u8) {
  var rng = random.new(seed), board = Board.new(), position = model.empty_position()
  for made, move in model.crowded_game(rng.bytes(80), corner) {
    free_before = position.count(stone => stone == '.')
    model.play(edit position, if made % 2 == 0 { 'B' } else { 'W' }, move)
    captured = board.would_capture(mover(made), move)
    expect board.play(mover(made), move) == captured
    expect position.count(stone => stone == '.') == free_before - 1 + captured
    for at, stone in position {
      expect board.has(:black, u8(at)) == (stone == 'B')
      expect board.has(:white, u8(at)) == (stone == 'W')
    }
  }
}
