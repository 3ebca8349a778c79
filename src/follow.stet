// Works out what was played after a sighting, in the orientation and colors of the drawing.
import ./board { Color, mover }
import ./drawing { Drawing }
import ./games { Outcome }
import ./grid { Bitboard, Cell, Line, bit, cell_count, column_of, has_bit, row_of }
import ./scan { Capture, Sighting }
import ./shape { Pattern, Reading, Shape }
import ./turn { Point, Turn }

pub table Player | symbol: Str {
  x              | "X"
  o              | "O"
}

// The first later move inside the drawing. Its row and column are the drawing's, and `move` and
// `cell` say when and where it was in the game.
pub data Reply { player: Player, row: Line, column: Line, move: Size, cell: Cell }

// The shape is broken if a move outside the drawing captures one of its stones before any reply.
pub type Next = reply(Reply) | broken(move: Size) | nothing

// A sighting, as the student reads it. A drawn game has no winner.
pub data Match { sighting: Sighting, turn: Turn, x_color: Color, next: Next, winner: Player? }

// Returns the number of the move that came next, or else of the one that made the shape.
pub inline fn Match.last_move(self) -> Size {
  match @next {
    :reply(Reply { move, .. }) | :broken(move) => move
    :nothing => @sighting.move
  }
}

// What a cell of the board is to the drawing. The shape needs a stone at some of its cells.
pub type Role = outside | open | stone

// A variant's number and an origin.
pub type Place = u16 where it < most_places

// A shape has at most 8 orientations in 2 colorings.
pub const most_places = 16 * cell_count

pub inline fn place_of(variant: Size, origin: Cell) -> Place { u16(cell_count * variant + origin) }
pub inline fn variant_of(place: Place) -> Size { place >> 8 }
pub inline fn origin_of(place: Place) -> Cell { u8.wrap(place) }

// How to read a cell of the board, for a match at some place. `cell` is the drawing's, in the
// orientation `turn`.
pub data Spot { role: Role, turn: Turn, cell: Cell, x_color: Color }

// A layout has a spot for each offset from an origin, which is up to 15 rows and columns either
// way.
const layout_size = 32 * 32

inline fn offset_of(row: Int, column: Int) -> Int { 32 * (row + 15) + column + 15 }

// A common shape has millions of matches, so the layouts are worked out before the search. Origins
// share one if the same readings fit there, as they all do for a drawing with no edges. `starts`
// says where each place has the spot for a1.
pub type Places { spots: List<Spot> = [], starts: [u32; most_places] = [0; most_places] }

pub fn Places.new(wanted: Shape) -> Places {
  var places = Places {}
  for number, variant in wanted.variants {
    var layouts = Map<u16, Size>()
    grid.each_cell(variant.origins, origin => {
      var fitting: u16 = 0
      for at, reading in variant.readings { fitting |= u16(fits_at(reading, origin)) << at }
      start = layouts.get_or_insert(fitting, places.spots.size)
      if start == places.spots.size {
        readings = variant.readings.filter(reading => fits_at(reading, origin))
        places.spots.extend(layout_of(wanted.drawing, variant.pattern, readings))
      }

      places.starts[place_of(number, origin)] =
        u32(start + offset_of(-row_of(origin), -column_of(origin)))
    })
  }

  places
}

pub inline fn Places.spot_at(self, place: Place, cell: Cell) -> Spot {
  @spots[Int(@starts[place]) + 32 * row_of(cell) + column_of(cell)]
}

// A layout's last spot is never on the board, so it has the reading for a match with no reply.
inline fn Places.usual_spot(self, place: Place) -> Spot {
  @spots[@starts[place] | (layout_size - 1)]
}

// A symmetric drawing can be read in several ways at one place. X is Black if any of those allows
// it, and then a reply is put at the earliest cell of the drawing that it can be. So moves that
// mirror each other are counted together.
fn layout_of(drawn: Drawing, pattern: Pattern, readings: [Reading]) -> [Spot; layout_size] {
  usual = readings[0]
  x_color: Color = if usual.swaps_colors { :white } else { :black }
  var by_offset = [Spot { role: :outside, turn: usual.turn, cell: 0, x_color }; layout_size]
  for row in 0..drawn.height {
    for column in 0..drawn.width {
      for reading in readings {
        if reading.swaps_colors != usual.swaps_colors { continue }
        offset = from_origin(reading, Point { row, column })
        edit spot = by_offset[offset_of(offset.row, offset.column)]
        if spot.role is :outside {
          spot = Spot { role: :open, turn: reading.turn, cell: grid.cell_at(row, column), x_color }
        }
      }
    }
  }

  for probe in pattern.required { by_offset[offset_of(probe.row, probe.column)].role = :stone }
  by_offset
}

inline fn fits_at(reading: Reading, origin: Cell) -> Bool {
  has_bit(reading.origins[row_of(origin)], column_of(origin))
}

// Says how far below and to the right of the origin a point of the drawing lies.
pub fn from_origin(reading: Reading, point: Point) -> Point {
  claim in_drawing(reading, result) == point

  turned = reading.turn.apply(point)
  Point { row: turned.row - reading.anchor.row, column: turned.column - reading.anchor.column }
}

spec fn in_drawing(reading: Reading, offset: Point) -> Point {
  reading.turn.undo(Point {
    row: offset.row + reading.anchor.row,
    column: offset.column + reading.anchor.column,
  })
}

// What came after a sighting, as it was in the game.
pub type Sequel = played(move: Size, cell: Cell) | captured(move: Size) | nothing

pub fn Places.sequel_of(self, sighting: Sighting, moves: [Cell], captures: [Capture]) -> Sequel {
  place = place_of(sighting.variant, sighting.origin)
  var made = sighting.move
  while made < moves.size and @spot_at(place, moves[made]).role is :outside { made += 1 }

  // The moves so far were outside the drawing, so only a capture can have changed it.
  for capture in captures {
    if capture.move > made { break }
    if capture.move > sighting.move and @spot_at(place, capture.cell).role is :stone {
      return :captured(capture.move)
    }
  }

  if moves.get(made) is some(cell) { :played(made + 1, cell) } else { :nothing }
}

pub inline fn Places.match_for(
  self,
  sighting: Sighting,
  sequel: Sequel,
  outcome: Outcome,
) -> Match {
  place = place_of(sighting.variant, sighting.origin)
  usual = @usual_spot(place)
  var turn = usual.turn
  next: Next = match sequel {
    :played(move, cell) => {
      spot = @spot_at(place, cell)
      turn = spot.turn
      (row, column) = (row_of(spot.cell), column_of(spot.cell))
      :reply(Reply { player: player_of(mover(move - 1), usual.x_color), row, column, move, cell })
    }
    :captured(move) => :broken(move)
    :nothing => :nothing
  }

  Match { sighting, turn, x_color: usual.x_color, next, winner: winner_of(outcome, usual.x_color) }
}

inline fn player_of(color: Color, x_color: Color) -> Player {
  if color == x_color { :x } else { :o }
}

fn winner_of(outcome: Outcome, x_color: Color) -> Player? {
  match outcome {
    :black_won => player_of(:black, x_color)
    :white_won => player_of(:white, x_color)
    :drawn => none
  }
}
