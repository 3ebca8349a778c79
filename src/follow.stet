// Works out what was played after a sighting, in the orientation and colors of the drawing.
import ./board { Color, mover }
import ./drawing { Drawing }
import ./games { Outcome }
import ./grid { Bitboard, Cell, Line, bit, cell_count, column_of, has_bit, row_of }
import ./scan { Capture, Sighting }
import ./shape { Reading, Shape, Variant }
import ./turn { Point, Turn }

pub table Player | symbol: Str {
  x              | "X"
  o              | "O"
}

// The first later move inside the drawing. Its row and column are the drawing's, and `move` and
// `cell` say when and where it was in the game.
pub data Reply { player: Player, row: Line, column: Line, move: Size, cell: Cell }

// The shape is broken if a move outside the drawing captures one of its stones before any reply.
pub type Next = reply(Reply) | broken(move: Size) | nothing

// A sighting, as the student reads it. A drawn game has no winner.
pub data Match { sighting: Sighting, turn: Turn, x_color: Color, next: Next, winner: Player? }

// How to read the drawing at one origin of a variant. The numbers are positions in the variant's
// readings: `usual` is for a match with no reply, and `by_cell` for a reply at each cell.
// `stones` has the cells where the shape needs a stone.
type Place {
  usual: u8 = outside,
  by_cell: [u8; cell_count] = [outside; cell_count],
  stones: Bitboard = grid.no_cells,
}

const outside: u8 = 255

// A common shape has millions of matches, so each place is worked out once, before the search.
pub type Places { by_variant: List<List<Place>> }

pub fn Places.new(wanted: Shape) -> Places {
  Places {
    by_variant: wanted.variants.map(variant => {
      List.filled_by(cell_count, origin => place_at(wanted.drawing, variant, u8(origin)))
    }),
  }
}

// A symmetric drawing can be read in several ways at one place. X is Black if any of those allows
// it, and then a reply is put at the earliest cell of the drawing that it can be. So moves that
// mirror each other are counted together.
fn place_at(drawn: Drawing, variant: Variant, origin: Cell) -> Place {
  readings = variant.readings
  usual = readings.find_where(reading => fits_at(reading, origin)) else return Place {}
  var place = Place { usual: u8(usual) }
  for probe in variant.pattern.required {
    place.stones[row_of(origin) + probe.row] |= bit(column_of(origin) + probe.column)
  }

  for row in 0..drawn.height {
    for column in 0..drawn.width {
      for index, reading in readings {
        if reading.swaps_colors != readings[usual].swaps_colors { continue }
        if not fits_at(reading, origin) { continue }
        cell = on_board(reading, origin, Point { row, column }) else continue
        if place.by_cell[cell] == outside { place.by_cell[cell] = u8(index) }
      }
    }
  }

  place
}

pub inline fn Places.follow(
  self,
  wanted: Shape,
  sighting: Sighting,
  moves: [Cell],
  captures: [Capture],
  outcome: Outcome,
) -> Match {
  readings = wanted.variants[sighting.variant].readings
  place = @by_variant[sighting.variant][sighting.origin]
  usual = readings[place.usual]
  x_color: Color = if usual.swaps_colors { :white } else { :black }
  winner = winner_of(outcome, x_color)
  var made = sighting.move
  while made < moves.size and place.by_cell[moves[made]] == outside { made += 1 }

  // The moves so far were outside the drawing, so only a capture can have changed it.
  for capture in captures {
    if capture.move > made { break }
    is_in_shape = has_bit(place.stones[row_of(capture.cell)], column_of(capture.cell))
    if is_in_shape and capture.move > sighting.move {
      return Match { sighting, turn: usual.turn, x_color, next: :broken(capture.move), winner }
    }
  }

  cell = moves.get(made)
    else return Match { sighting, turn: usual.turn, x_color, next: :nothing, winner }
  reading = readings[place.by_cell[cell]]
  Point { row, column } = in_drawing(reading, sighting.origin, cell)
  reply = Reply { player: player_of(mover(made), x_color), row, column, move: made + 1, cell }
  Match { sighting, turn: reading.turn, x_color, next: :reply(reply), winner }
}

inline fn fits_at(reading: Reading, origin: Cell) -> Bool {
  has_bit(reading.origins[row_of(origin)], column_of(origin))
}

// Returns the cell that a point of the drawing lies on, or none if it hangs off the board.
fn on_board(reading: Reading, origin: Cell, point: Point) -> Cell? {
  claim if result is some(cell) { in_drawing(reading, origin, cell) == point }

  turned = reading.turn.apply(point)
  row = try Line.of(row_of(origin) + turned.row - reading.anchor.row)
  column = try Line.of(column_of(origin) + turned.column - reading.anchor.column)
  grid.cell_at(row, column)
}

inline fn in_drawing(reading: Reading, origin: Cell, cell: Cell) -> Point {
  reading.turn.undo(Point {
    row: row_of(cell) - row_of(origin) + reading.anchor.row,
    column: column_of(cell) - column_of(origin) + reading.anchor.column,
  })
}

inline fn player_of(color: Color, x_color: Color) -> Player {
  if color == x_color { :x } else { :o }
}

fn winner_of(outcome: Outcome, x_color: Color) -> Player? {
  match outcome {
    :black_won => player_of(:black, x_color)
    :white_won => player_of(:white, x_color)
    :drawn => none
  }
}
