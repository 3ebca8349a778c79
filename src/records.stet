// Game records as text. Each line has a result and then the moves, as in `B d4 m13 d5`.
import masks
import ./batch { Batch }
import ./board { Board, mover }
import ./grid { Cell }
import ./rows { Row, lanes }
import ./transcripts { Outcome, Transcripts }

// Moves are counted from 1.
pub type Problem =
  | run_together
  | no_result
  | not_a_cell(move: Int)
  | occupied(move: Int, cell: Cell)

// Lines are counted from 1.
pub data BadRecord { line: Int, problem: Problem }

pub fn BadRecord.message(self) -> Text {
  reason = match @problem {
    :run_together => "there's a carriage return or a zero byte in the middle of the line"
    :no_result => "a game has to begin with its result: B, W or D"
    :not_a_cell(move) => "move {move} isn't a cell from a1 to p16"
    :occupied(move, cell) => "move {move} is at {grid.name(cell)}, which already has a stone"
  }

  "line {@line}: {reason}"
}

// Reads whole lines, and replays each game to see that it's legal. Returns the games, and how many
// newlines there were.
pub fn read_batch(text: [u8]) -> (Batch, Int) {
  if transcribe(text) is some((played, newlines)) and batch.pack(played) is some(packed) {
    return (packed, newlines)
  }

  _ = parse(text)
  panic("the plain parser finds every mistake")
}

// The plain parser, which says what the first mistake is.
pub fn parse(text: [u8]) -> Transcripts {
  var parsed = Transcripts {}, moves = List<Cell>(), line_number = 1
  for line in text.split('\n') {
    var position = Board.new()
    moves.clear()
    outcome = parse_line(line, cell => {
      if not position.is_free(cell) { fail Problem.occupied(moves.size + 1, cell) }
      _ = position.play(mover(moves.size), cell)
      moves.push(cell)
    }) catch problem {
      fail BadRecord { line: line_number, problem }
    }

    if outcome is some(known) { parsed.add(known, moves) }
    line_number += 1
  }

  parsed
}

// A line with one of these inside it may be several, or not text, and a comment would hide the
// rest.
const breaks = ascii_set("\r\u{0}")

// Returns none for a blank line. Any line may begin with a byte-order mark, since files get joined.
inline fn parse_line(written: [u8], play: fn(Cell) fails Problem) -> Outcome? {
  line = written.strip_prefix("\u{feff}") else written
  if line.trim().find_in(breaks) is not none { fail Problem.run_together }
  (record, _comment) = line.cut('#')
  var words = record.words(), made = 0
  first = try words.next()
  [letter] = first else fail Problem.no_result
  outcome = outcome_for(letter) else fail Problem.no_result
  while words.next() is some(word) {
    made += 1
    play(grid.parse_cell(word) else fail Problem.not_a_cell(made))
  }

  outcome
}

const outcomes_by_letter: List<Outcome?> = List.filled_by(256, letter => {
  Outcome.all.first_where(outcome => outcome.letter[0] == letter)
})

inline fn outcome_for(letter: u8) -> Outcome? { outcomes_by_letter[letter] }

// Reads the games without replaying them, and counts the newlines. Returns none if there's a
// mistake.
simd fn transcribe(text: [u8]) -> (Transcripts, Int)? {
  // A move takes at least three bytes, and moves are written a row at a time.
  var played = Transcripts { moves: List.filled(text.size / 3 + lanes, 0) }
  var at: Size = 0, made: Size = 0, newlines = 0
  while at < text.size {
    var outcome = outcome_for(text[at]), end: Size = 0
    if outcome is not none and usual_moves(text, at + 1, edit played.moves[made..]) is some(found) {
      made += found.0
      end = found.1
    } else {
      end = at + text[at..].find_or_end('\n')
      outcome = parse_line(text[at..end], cell => {
        played.moves[made] = cell
        made += 1
      }) catch _ {
        return none
      }
    }

    if outcome is some(known) {
      played.outcomes.push(known)
      played.ends.push(made)
    }

    newlines += Int(end < text.size)
    at = end + 1
  }

  played.moves.truncate(made)
  (played, newlines)
}

// A move that starts in a row's last lane is told by the four bytes after it.
const window = lanes + 4

// Reads the rest of a line that has just one space before each move, a row of bytes at a time.
// Returns how many moves it has and where its newline is. It returns none for any other line, and
// near the end of the text.
inline fn usual_moves(text: [u8], start: Size, edit moves: [Cell]) -> (Size, Size)? {
  var at = start, count: Size = 0
  if text.size - at < window or text[at] > ' ' { return none }
  loop {
    if text.size - at < window { return none }
    bytes = text[at..at + window]
    var cells = rows.zeros, next = rows.zeros, faults = rows.zeros
    for k in 0..lanes {
      column = bytes[k + 1] -% 'a'
      (digit, second_digit) = (bytes[k + 2] -% '1', bytes[k + 3] -% '0')
      is_short = bytes[k + 3] <= ' '
      long_fault = digit | second_digit.saturating_sub(6) | bytes[k + 4].saturating_sub(' ')
      faults[k] = (column & 0xf0) | if is_short { digit.saturating_sub(8) } else { long_fault }
      cells[k] = ((if is_short { digit } else { second_digit +% 9 }) <<% 4) | column
      next[k] = u8(k) + if is_short { 3 } else { 4 }
    }

    controls = masks.bitmask_x64(k => bytes[k] < ' ')
    spaces = masks.bitmask_x64(k => bytes[k] == ' ') & (controls -% 1) & ~controls
    if spaces & masks.bitmask_x64(k => faults[k] != 0) != 0 { return none }
    rows.store(edit moves, count, rows.look_up(cells, chain(u8(spaces.trailing_zeros()), next)))
    count += spaces.count_ones()
    if controls != 0 {
      end = at + controls.trailing_zeros()
      newline = end + Int(text[end] == '\r')
      return if text[newline] == '\n' { (count, newline) } else { none }
    }

    at += lanes
  }
}

// Returns `first`, the lane that's next after it, the one after that and so on, in 32 lanes. Each
// pass doubles the length of a jump.
inline fn chain(first: u8, next: Row) -> Row {
  var reached = [first; lanes], jump = next
  for bit in 0..5 {
    farther = rows.look_up(jump, reached)
    for k in 0..lanes {
      reached[k] = if (k >> bit) & 1 == 1 { farther[k] } else { reached[k] }
    }

    jump = rows.look_up(jump, jump)
  }

  reached
}

// A space and a cell's name take three or four bytes, which are kept with the first one lowest.
const spaced_names: List<u32> =
  List.filled_by(256, cell => u32(" {grid.name(u8(cell))}".bytes.load_le64_padded()))

pub fn format(played: Transcripts) -> List<u8> {
  var text = List.filled(4 * played.moves.size + 2 * played.size(), u8(0)), at: Size = 0
  for game, outcome in played.outcomes {
    moves = played.moves_of(game)
    text[at] = outcome.letter[0]
    at += 1 + format_moves(moves, edit text[at + 1..at + 1 + 4 * moves.size])
    text[at] = '\n'
    at += 1
  }

  text.truncate(at)
  text
}

// Returns how many bytes it wrote.
inline fn format_moves(moves: [Cell], edit text: [u8]) -> Size {
  require text.size == 4 * moves.size

  var at: Size = 0
  for made, cell in moves {
    // So there's always room to store four bytes, even for a name of three.
    invariant at <= 4 * made

    text.store_le32(at, spaced_names[cell])
    at += 3 + Int(cell >= grid.cell_at(9, 0))
  }

  at
}
