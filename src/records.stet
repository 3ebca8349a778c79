// Game records as text. Each line has a result and then the moves, as in `B d4 m13 d5`.
import arrays
import ./board { Board, mover }
import ./games { Games, Outcome }
import ./grid { Cell }
import ./transcripts { Transcripts }

// Moves are counted from 1.
pub type Problem = no_result | not_a_cell(move: Int) | occupied(move: Int, cell: Cell)

// Lines are counted from 1.
pub data BadRecord { line: Int, problem: Problem }

pub fn BadRecord.message(self) -> Text {
  reason = match @problem {
    :no_result => "a game has to begin with its result: B, W or D"
    :not_a_cell(move) => "move {move} isn't a cell from a1 to p16"
    :occupied(move, cell) => "move {move} is at {grid.name(cell)}, which already has a stone"
  }

  "line {@line}: {reason}"
}

// Reads whole lines, and replays each game to see that it's legal. A file may begin with a
// byte-order mark.
pub fn parse(text: [u8], starts_file: Bool = true) -> Games {
  var parsed = Games.new(), moves = List<Cell>(), line_number = 1
  unmarked = if starts_file { text.strip_prefix("\u{feff}") else text } else { text }
  for line in unmarked.split('\n') {
    (record, _comment) = line.cut('#')
    outcome = parse_game(record, edit moves) catch problem {
      fail BadRecord { line: line_number, problem }
    }

    if outcome is some(known) { parsed.add(known, moves) }
    line_number += 1
  }

  parsed
}

// Returns none for a blank line.
fn parse_game(record: [u8], edit moves: List<Cell>) -> Outcome? {
  var words = record.words(), position = Board.new()
  first = try words.next()
  outcome =
    Outcome.all.first_where(each_one => each_one.letter.bytes == first) else fail Problem.no_result
  moves.clear()
  while words.next() is some(word) {
    cell = grid.parse_cell(word) else fail Problem.not_a_cell(moves.size + 1)
    if not position.is_free(cell) { fail Problem.occupied(moves.size + 1, cell) }
    _ = position.play(mover(moves.size), cell)
    moves.push(cell)
  }

  outcome
}

// A space and a cell's name take three or four bytes, which are kept with the first one lowest.
const spaced_names: [u32; 256] =
  arrays.filled_by(cell => { u32(" {grid.name(u8(cell))}".bytes.load_le64_padded()) })

pub fn format(batch: Transcripts) -> List<u8> {
  var text = List.filled(4 * batch.moves.size + 2 * batch.size(), u8(0)), at: Size = 0
  for game, outcome in batch.outcomes {
    moves = batch.moves_of(game)
    text[at] = outcome.letter[0]
    at += 1 + format_moves(moves, edit text[at + 1..at + 1 + 4 * moves.size])
    text[at] = '\n'
    at += 1
  }

  text.truncate(at)
  text
}

// Returns how many bytes it wrote.
inline fn format_moves(moves: [Cell], edit text: [u8]) -> Size {
  require text.size == 4 * moves.size

  var at: Size = 0
  for made, cell in moves {
    invariant at <= 4 * made

    text.store_le32(at, spaced_names[cell])
    at += 3 + Int(cell >= grid.cell_at(9, 0))
  }

  at
}
