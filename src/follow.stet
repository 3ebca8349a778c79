// Works out what was played after a sighting, in the orientation and colors of the drawing.
import ./board { Color, mover }
import ./drawing { Drawing }
import ./games { Outcome }
import ./grid { Bitboard, Cell, Line, bit, cell_count, column_of, has_bit, row_of }
import ./scan { Capture, Sighting }
import ./shape { Pattern, Reading, Shape }
import ./turn { Point, Turn }

pub table Player | symbol: Str {
  x              | "X"
  o              | "O"
}

// The first later move inside the drawing. Its row and column are the drawing's, and `move` and
// `cell` say when and where it was in the game.
pub data Reply { player: Player, row: Line, column: Line, move: Size, cell: Cell }

// The shape is broken if a move outside the drawing captures one of its stones before any reply.
pub type Next = reply(Reply) | broken(move: Size) | nothing

// A sighting, as the student reads it. A drawn game has no winner.
pub data Match { sighting: Sighting, turn: Turn, x_color: Color, next: Next, winner: Player? }

// Returns the number of the move that came next, or else of the one that made the shape.
pub inline fn Match.last_move(self) -> Size {
  match @next {
    :reply(Reply { move, .. }) | :broken(move) => move
    :nothing => @sighting.move
  }
}

// What a cell of the board is to the drawing. The shape needs a stone at some of its cells.
pub type Role = outside | open | stone

// `cell` is the drawing's cell, in the orientation `turn`. It takes four bytes, to be quick to
// index.
pub data Spot { role: Role = :outside, turn: Turn = :as_drawn, cell: u16 = 0 }

// A cell is up to 15 rows and columns from an origin, either way.
const offset_count = 32 * 32

// How to read the board at an origin of a variant. `usual` is for a match with no reply.
pub type Layout { pub readonly x_color: Color, usual: Turn, by_offset: [Spot; offset_count] }

inline fn offset_of(row: Int, column: Int) -> Int { 32 * (row + 15) + column + 15 }

pub inline fn Layout.spot_at(self, origin: Cell, cell: Cell) -> Spot {
  @by_offset[offset_of(row_of(cell) - row_of(origin), column_of(cell) - column_of(origin))]
}

// A common shape has millions of matches, so the layouts are worked out before the search. Origins
// share one if the same readings fit there, as they all do for a drawing with no edges.
pub type Places { layouts: List<Layout> = [], by_origin: List<[u16; cell_count]> = [] }

pub fn Places.new(wanted: Shape) -> Places {
  var places = Places {}
  for variant in wanted.variants {
    var known = Map<u16, u16>(), numbers = [u16(0); cell_count]
    grid.each_cell(variant.origins, origin => {
      var fitting: u16 = 0
      for at, reading in variant.readings { fitting |= u16(fits_at(reading, origin)) << at }
      if not known.has(fitting) {
        known[fitting] = u16(places.layouts.size)
        readings = variant.readings.filter(reading => fits_at(reading, origin))
        places.layouts.push(layout_of(wanted.drawing, variant.pattern, readings))
      }

      numbers[origin] = known.get(fitting) else panic("it was just added")
    })

    places.by_origin.push(numbers)
  }

  places
}

pub inline fn Places.layout_at(self, variant: Size, origin: Cell) -> read Layout {
  @layouts[@by_origin[variant][origin]]
}

// A symmetric drawing can be read in several ways at one place. X is Black if any of those allows
// it, and then a reply is put at the earliest cell of the drawing that it can be. So moves that
// mirror each other are counted together.
fn layout_of(drawn: Drawing, pattern: Pattern, readings: [Reading]) -> Layout {
  usual = readings[0]
  var by_offset = [Spot {}; offset_count]
  for row in 0..drawn.height {
    for column in 0..drawn.width {
      for reading in readings {
        if reading.swaps_colors != usual.swaps_colors { continue }
        offset = from_origin(reading, Point { row, column })
        edit spot = by_offset[offset_of(offset.row, offset.column)]
        if spot.role is :outside {
          spot = Spot { role: :open, turn: reading.turn, cell: grid.cell_at(row, column) }
        }
      }
    }
  }

  for probe in pattern.required { by_offset[offset_of(probe.row, probe.column)].role = :stone }
  Layout { x_color: if usual.swaps_colors { :white } else { :black }, usual: usual.turn, by_offset }
}

inline fn fits_at(reading: Reading, origin: Cell) -> Bool {
  has_bit(reading.origins[row_of(origin)], column_of(origin))
}

// Says how far below and to the right of the origin a point of the drawing lies.
pub fn from_origin(reading: Reading, point: Point) -> Point {
  claim in_drawing(reading, result) == point

  turned = reading.turn.apply(point)
  Point { row: turned.row - reading.anchor.row, column: turned.column - reading.anchor.column }
}

spec fn in_drawing(reading: Reading, offset: Point) -> Point {
  reading.turn.undo(Point {
    row: offset.row + reading.anchor.row,
    column: offset.column + reading.anchor.column,
  })
}

// What came after a sighting, as it was in the game.
pub type Sequel = played(move: Size, cell: Cell) | captured(move: Size) | nothing

pub fn Layout.sequel_of(self, sighting: Sighting, moves: [Cell], captures: [Capture]) -> Sequel {
  var made = sighting.move
  while made < moves.size and @spot_at(sighting.origin, moves[made]).role is :outside { made += 1 }

  // The moves so far were outside the drawing, so only a capture can have changed it.
  for capture in captures {
    if capture.move > made { break }
    if capture.move > sighting.move and @spot_at(sighting.origin, capture.cell).role is :stone {
      return :captured(capture.move)
    }
  }

  if moves.get(made) is some(cell) { :played(made + 1, cell) } else { :nothing }
}

pub inline fn Layout.match_for(
  self,
  sighting: Sighting,
  sequel: Sequel,
  outcome: Outcome,
) -> Match {
  var turn = @usual
  next: Next = match sequel {
    :played(move, cell) => {
      spot = @spot_at(sighting.origin, cell)
      turn = spot.turn
      (row, column) = (row_of(u8(spot.cell)), column_of(u8(spot.cell)))
      :reply(Reply { player: player_of(mover(move - 1), @x_color), row, column, move, cell })
    }
    :captured(move) => :broken(move)
    :nothing => :nothing
  }

  Match { sighting, turn, x_color: @x_color, next, winner: winner_of(outcome, @x_color) }
}

inline fn player_of(color: Color, x_color: Color) -> Player {
  if color == x_color { :x } else { :o }
}

fn winner_of(outcome: Outcome, x_color: Color) -> Player? {
  match outcome {
    :black_won => player_of(:black, x_color)
    :white_won => player_of(:white, x_color)
    :drawn => none
  }
}
