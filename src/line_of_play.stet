// A line of play that a student follows from a drawing, such as "O c2, X d2".
import ./board { Board, Color }
import ./drawing { Drawing, Mark }
import ./follow { Player }
import ./grid { Cell, cell_at, column_of, row_of }

// The cell is the drawing's.
pub data Move { player: Player, cell: Cell }

pub fn Move.name(self) -> Text { "{@player.symbol} {grid.name(@cell)}" }

// Moves are numbered from 1.
pub type Problem = blank | empty_move(number: Int) | malformed(number: Int) | outside(Move)

pub fn Problem.message(self) -> Text {
  match self {
    :blank => "the line has no moves"
    :empty_move(number) => "move {number} is empty"
    :malformed(number) => "move {number} isn't X or O and then a cell of the drawing, as in O c2"
    :outside(move) => "{move.name()} is outside the drawing"
  }
}

// Commas separate the moves, and spaces are ignored.
pub fn parse(text: [u8]) -> List<Move> {
  symbols = text.filter(symbol => not symbol.is_space())
  if symbols.is_empty() { fail Problem.blank }

  var line = List<Move>()
  for word in symbols.split(',') {
    number = line.size + 1
    if word.is_empty() { fail Problem.empty_move(number) }
    line.push(parse_move(word) else fail Problem.malformed(number))
  }

  line
}

fn parse_move(word: [u8]) -> Move? {
  player = try Player.all.first_where(it => word.starts_with(it.symbol))
  Move { player, cell: try grid.parse_cell(word[1..]) }
}

pub fn check_inside(line: [Move], drawn: Drawing) {
  for move in line {
    if row_of(move.cell) >= drawn.height or column_of(move.cell) >= drawn.width {
      fail Problem.outside(move)
    }
  }
}

// Plays the line on the drawing's marks, of which only X and O count as stones.
pub fn marks_after(line: [Move], drawn: Drawing) -> List<Mark> {
  cells = List.filled_by(drawn.marks.size, at => cell_at(at / drawn.width, at % drawn.width))
  var marks = copy drawn.marks
  for move in line {
    // A game may have captured a stone that's still drawn, so the move can be on top of one.
    var stones = Board.new()
    for at, cell in cells {
      if cell != move.cell and color_of(marks[at]) is some(color) { stones.set_up(color, cell) }
    }

    _ = stones.play(if move.player is :x { :black } else { :white }, move.cell)
    for at, cell in cells {
      if cell == move.cell {
        marks[at] = if move.player is :x { :x_stone } else { :o_stone }
      } else if color_of(marks[at]) is not none and stones.is_free(cell) {
        marks[at] = :empty
      }
    }
  }

  marks
}

table color_of(mark: Mark) -> Color? {
  :x_stone => :black
  :o_stone => :white
  else     => none
}
