// Makes up games between two casual players. They open in the corners, mostly answer close to the
// last move, and like to capture, so the same shapes come up again and again.
part generator_lanes

import masks
import random
import ./board { Board, Color, mover }
import ./boards { Boards, Effects, Moves, Words, lanes, zeros }
import ./dice { Dice, Die, Throw }
import ./grid { Cell, Coordinate, cell_at, column_of, row_of }
import ./order
import ./transcripts { Outcome, Transcripts }

const shortest_game = 30
const longest_game = 90

// A player looks at this many cells, and prefers the one that captures most.
const cells_considered = 4

// On one move in this many, a player goes back to an earlier fight.
const moves_per_switch = 6

// The steps from a stone to a reply, as (down, right). The likelier ones are listed more than once.
const quarter_of_steps = [(0, 1), (0, 1), (0, 1), (1, 1), (1, 1), (0, 2), (1, 2), (2, 1)]

const reply_steps: List<(Int, Int)> = quarter_of_steps.flat_map(((down, right)) => {
  [(down, right), (right, -down), (-down, -right), (-right, down)]
})

const step_count = u64(reply_steps.size)

const corner_cells: [Cell; 4] = [0x00, 0x0f, 0xf0, 0xff]

// This defines the games. `generate` makes the same ones, much faster.
fn plain_generate(seed: Int, first: Size, count: Size) -> Transcripts {
  var played = Transcripts {}, moves = List<Cell>()
  for number in first..first + count {
    var rng = random.stream(seed, number)
    outcome = play_game(edit rng, edit moves)
    played.add(outcome, moves)
  }

  played
}

fn play_game(edit rng: random.Rng, edit moves: List<Cell>) -> Outcome {
  var position = Board.new(), captures = [0; 2], corners = corner_cells
  rng.shuffle(edit corners)
  moves.clear()
  for made in 0..rng.between(shortest_game, longest_game) {
    color = mover(made)
    cell = if corners.get(made) is some(corner) {
      // The xor mirrors a cell near the top left into the chosen corner.
      cell_at(rng.between(2, 3), rng.between(2, 3)) ^ corner
    } else {
      choose_reply(edit rng, position, color, moves)
    }

    captures[Int(color)] += position.play(color, cell)
    moves.push(cell)
  }

  outcome_of(captures[0] - captures[1])
}

inline fn outcome_of(black_lead: Int) -> Outcome {
  if black_lead > 0 { :black_won } else if black_lead < 0 { :white_won } else { :drawn }
}

fn choose_reply(edit rng: random.Rng, position: Board, color: Color, moves: [Cell]) -> Cell {
  require moves.size > 0

  var focus = moves[moves.size - 1]
  if rng.below(moves_per_switch) == 0 { focus = moves[rng.below(moves.size)] }
  loop {
    var best = focus, most_captured = -1, dice = rng.next()
    for _ in 0..cells_considered {
      (down, right) = reply_steps[Int(dice % step_count)]
      dice /= step_count
      row = Coordinate.of(row_of(focus) + down) else continue
      column = Coordinate.of(column_of(focus) + right) else continue
      cell = cell_at(row, column)
      captured = if position.is_free(cell) { position.would_capture(color, cell) } else { -1 }
      if captured > most_captured { (best, most_captured) = (cell, captured) }
    }

    if most_captured >= 0 { return best }
    focus = moves[rng.below(moves.size)]  // It's crowded here, so try somewhere else.
  }
}
