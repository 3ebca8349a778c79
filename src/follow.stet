// Works out what was played after a sighting, in the orientation and colors of the drawing.
import ./board { Color, mover }
import ./drawing { Drawing }
import ./games { Outcome }
import ./grid { Cell, Line, column_of, has_bit, row_of }
import ./scan { Sighting }
import ./shape { Reading, Shape }
import ./turn { Point, Turn }

pub table Player | symbol: Str {
  x              | "X"
  o              | "O"
}

// The first later move inside the drawing. Its row and column are the drawing's, and `move` and
// `cell` say when and where it was in the game.
pub data Reply { player: Player, row: Line, column: Line, move: Size, cell: Cell }

// A sighting, as the student reads it. A drawn game has no winner.
pub data Match { sighting: Sighting, turn: Turn, x_color: Color, reply: Reply?, winner: Player? }

// A symmetric drawing can be read in several ways at one place. X is Black if any of those allows
// it, and then a reply is put at the earliest cell that it can be. So moves that mirror each other
// are counted together.
pub fn follow(wanted: Shape, sighting: Sighting, moves: [Cell], outcome: Outcome) -> Match {
  readings = wanted.variants[sighting.variant].readings
  origin = sighting.origin
  first = readings.first_where(reading => fits_at(reading, origin)) else panic("no reading fits")
  x_color: Color = if first.swaps_colors { :white } else { :black }
  var turn = first.turn, reply: Reply? = none
  for made in sighting.move..moves.size {
    cell = moves[made]
    for reading in readings {
      (row, column) = in_drawing(wanted.drawing, reading, origin, cell) else continue
      if reading.swaps_colors != first.swaps_colors or not fits_at(reading, origin) { continue }
      if reply is some(best) and (best.row, best.column) <= (row, column) { continue }
      reply = Reply { player: player_of(mover(made), x_color), row, column, move: made + 1, cell }
      turn = reading.turn
    }

    if reply is not none { break }
  }

  Match { sighting, turn, x_color, reply, winner: winner_of(outcome, x_color) }
}

inline fn fits_at(reading: Reading, origin: Cell) -> Bool {
  has_bit(reading.origins[row_of(origin)], column_of(origin))
}

// Returns the row and column of the drawing that lie on a cell of the board.
inline fn in_drawing(drawn: Drawing, reading: Reading, origin: Cell, cell: Cell) -> (Line, Line)? {
  Point { row, column } = reading.turn.undo(Point {
    row: row_of(cell) - row_of(origin) + reading.anchor.row,
    column: column_of(cell) - column_of(origin) + reading.anchor.column,
  })

  if 0 <= row < drawn.height and 0 <= column < drawn.width { (row, column) } else { none }
}

inline fn player_of(color: Color, x_color: Color) -> Player {
  if color == x_color { :x } else { :o }
}

fn winner_of(outcome: Outcome, x_color: Color) -> Player? {
  match outcome {
    :black_won => player_of(:black, x_color)
    :white_won => player_of(:white, x_color)
    :drawn => none
  }
}
