// Works out what was played after a sighting, in the orientation and colors of the drawing.
part follow_line, follow_proofs

import cli
import ./board { Color, mover }
import ./drawing { Drawing }
import ./grid { Bitboard, Cell, Coordinate, bit, cell_count, column_of, has_bit, row_of }
import ./line_of_play { Move }
import ./long_game
import ./placement { Placement, Step, is_inside }
import ./shape { Reading, Shape, Variant }
import ./transcripts { Outcome }
import ./turn { Point, Turn }

pub table Player | symbol: Str {
  x              | "X"
  o              | "O"
}

pub Player is cli.Cli { x as "X", o as "O" }

// A variant's first appearance at an origin, once `move` moves had been made.
pub data Sighting { move: Size, variant: Size, origin: Cell }

// A stone that was taken off the board by move number `move`.
pub data Capture { move: Size, cell: Cell }

// The first later move inside the drawing. Its row and column are the drawing's, and `move` and
// `cell` say when and where it was in the game.
pub data Reply { player: Player, row: Coordinate, column: Coordinate, move: Size, cell: Cell }

// The shape is broken if a move outside the drawing captures one of its stones before any reply.
pub type Next = reply(Reply) | broken(move: Size) | nothing

// A sighting, as the student reads it. A drawn game has no winner. `move` is the number of the
// line's last move, or of the sighting's if there's no line.
pub data Match {
  sighting: Sighting,
  move: Size,
  turn: Turn,
  x_color: Color,
  next: Next,
  winner: Player?,
}

// Returns the number of the move that came next, or else the match's own.
pub inline fn Match.last_move(self) -> Size {
  match @next {
    :reply(Reply { move, .. }) | :broken(move) => move
    :nothing => @move
  }
}

// What a cell of the board is to the drawing. The shape needs a stone at some of its cells.
pub type Role = outside | open | stone

// A variant's number and an origin.
pub type Place = u16 where it < most_places

// A shape has at most 8 orientations in 2 colorings.
pub const most_places = 16 * cell_count

pub inline fn place_of(variant: Size, origin: Cell) -> Place { u16(cell_count * variant + origin) }
pub inline fn variant_of(place: Place) -> Size { place >> 8 }
pub inline fn origin_of(place: Place) -> Cell { u8.wrap(place) }

// How to read a cell of the board, for a match at some place. `cell` is the drawing's, in the
// orientation `turn`.
pub data Spot { role: Role, turn: Turn, cell: Cell, x_color: Color }

// A layout has a spot for each offset from an origin, which is up to 15 rows and columns either
// way.
const layout_size = 32 * 32

inline fn offset_of(row: Int, column: Int) -> Int { 32 * (row + 15) + column + 15 }

// A common shape has millions of matches, so the layouts are worked out before the search. Origins
// share one if the same readings fit there, as they all do for a drawing with no edges. `starts`
// says where each place has the spot for a1.
pub type Places { spots: List<Spot> = [], starts: [u32; most_places] = [0; most_places] }

pub fn Places.new(wanted: Shape) -> Places {
  claim result.are_for(wanted)

  var places = Places {}
  for number, variant in wanted.variants {
    var layouts = Map<u16, Size>()
    for at in 0..cell_count {
      invariant places.has_layouts(wanted, cell_count * number + at)
      invariant every fitting, start in layouts {
        every other: Cell {
          if are_fitting(variant, other, fitting) {
            is_layout(wanted.drawing, readings_at(variant, other), places.spots, start)
          }
        }
      }

      origin = u8(at)
      if not has_origin(variant.origins, origin) { continue }
      fitting = fitting_at(variant, origin)
      if not layouts.has(fitting) {
        layouts[fitting] = places.spots.size
        readings = variant.readings.filter(reading => has_origin(reading.origins, origin))
        add_layout(wanted.drawing, readings, edit places.spots)
        prove every other: Cell {
          if are_fitting(variant, other, fitting) { readings_at(variant, other) == readings }
        } by {
          same_readings_fit(variant, origin, other, fitting)
        }
      }

      places.starts[place_of(number, origin)] =
        u32(layouts[fitting] + offset_of(-row_of(origin), -column_of(origin)))
    }
  }

  places
}

// Returns a bit for each reading that fits.
fn fitting_at(variant: Variant, origin: Cell) -> u16 {
  claim are_fitting(variant, origin, result)

  var fitting: u16 = 0
  for at, reading in variant.readings {
    invariant at <= 16 and every done in 0..16 {
      has_bit(fitting, done) == (done < at and has_origin(variant.readings[done].origins, origin))
    }

    fitting |= u16(has_origin(reading.origins, origin)) << at
  }

  fitting
}

pub inline fn Places.spot_at(self, place: Place, cell: Cell) -> Spot {
  claim result == @spot(place, cell)

  @spots[Int(@starts[place]) + 32 * row_of(cell) + column_of(cell)]
}

// The shape is at this place when its drawing is laid like this.
pub spec fn lies_at(wanted: Shape, laid: Placement, place: Place) -> Bool {
  wanted.permits(laid) and wanted.looks_for(laid, place / cell_count, place / 16 % 16, place % 16)
}

pub spec fn is_searched(wanted: Shape, place: Place) -> Bool {
  place / cell_count < wanted.variants.size
    and grid.has(wanted.variants[place / cell_count].origins, place / 16 % 16, place % 16)
}

// At any place, the table reads a cell of the board back as the cell of the drawing that lies on
// it.
pub proof fn cell_reads_back(wanted: Shape, places: Places, place: Place, cell: Cell) {
  require places.are_for(wanted), is_searched(wanted, place)

  spec spot = places.spot(place, cell)
  spec (row, column) = (row_of(cell), column_of(cell))

  // The drawing can be laid at the place in the spot's orientation and colors, and then the spot
  // has its cell, and says whether that needs a stone.
  claim any laid: Placement {
    lies_at(wanted, laid, place)
      and laid.turn == spot.turn
      and laid.x_color == spot.x_color
      and (spot.role is :outside or spot.is_under(wanted.drawing, laid, row, column))
  }

  // Of all the ways to lay it there, none has X as Black unless the spot does. None with the spot's
  // colors covers the cell with an earlier one of its own, or covers a cell that's called outside.
  claim every laid: Placement {
    if lies_at(wanted, laid, place) {
      under = laid.over(row, column)
      is_covered = laid.x_color == spot.x_color and is_inside(wanted.drawing, under)
      (laid.x_color is :white or spot.x_color is :black)
        and (not is_covered
          or (spot.role is not :outside and spot.cell <= 16 * under.down + under.right))
    }
  } by {
    placement_is_reading(wanted, laid, place)
  }

  spot_is_in_table(wanted, places, place, cell)
  readings = readings_at(wanted.variants[place / cell_count], origin_of(place))
  (top, left) = (place / 16 % 16, place % 16)
  prove every reading in readings { lies_at(wanted, reading.placed_at(top, left), place) } by {
    reading_lies_at(wanted, reading, place)
  }

  prove any reading in readings {
    laid = reading.placed_at(top, left)
    laid.turn == spot.turn
      and laid.x_color == spot.x_color
      and (spot.role is :outside or spot.is_under(wanted.drawing, laid, row, column))
  }
}

// A layout's last spot is never on the board, so it has the reading for a match with no reply.
inline fn Places.usual_spot(self, place: Place) -> Spot {
  claim result == @usual(place)

  @spots[@starts[place] | (layout_size - 1)]
}

// Says whose turn it was when the shape appeared.
pub fn Places.to_play(self, sighting: Sighting) -> Player {
  player_after(sighting.move, @usual_spot(place_of(sighting.variant, sighting.origin)).x_color)
}

// A symmetric drawing can be read in several ways at one place. X is Black if any of those allows
// it, and then a reply is put at the earliest cell of the drawing that it can be. So moves that
// mirror each other are counted together.
fn spot_for(drawn: Drawing, readings: [Reading], offset: Point) -> Spot {
  claim is_spot(drawn, readings, readings.size, offset.row, offset.column, result)

  usual = readings[0]
  var spot = spot_outside(usual)
  for done, reading in readings {
    // The spot is the best that the readings so far give.
    invariant is_spot(drawn, readings, done, offset.row, offset.column, spot)

    if reading.swaps_colors != usual.swaps_colors { continue }
    Point { row, column } = in_drawing(reading, offset)
    if not (0 <= row < drawn.height and 0 <= column < drawn.width) { continue }
    cell = grid.cell_at(row, column)
    if spot.role is not :outside and spot.cell <= cell { continue }
    needs_stone = drawn.mark_at(row, column) is :x_stone | :o_stone | :any_stone
    spot = Spot {
      role: if needs_stone { :stone } else { :open },
      turn: reading.turn,
      cell,
      x_color: spot.x_color,
    }
  }

  spot
}

inline fn spot_outside(reading: Reading) -> Spot {
  x_color: Color = if reading.swaps_colors { :white } else { :black }
  Spot { role: :outside, turn: reading.turn, cell: 0, x_color }
}

fn add_layout(drawn: Drawing, readings: [Reading], edit spots: List<Spot>) {
  claim (old spots).is_prefix_of(spots) and spots.size == old spots.size + layout_size
  claim if old spots.size % layout_size == 0 { is_layout(drawn, readings, spots, old spots.size) }

  for at in 0..layout_size {
    spots.push(spot_for(drawn, readings, Point { row: at / 32 - 15, column: at % 32 - 15 }))
  }
}

inline fn has_origin(origins: Bitboard, origin: Cell) -> Bool {
  has_bit(origins[row_of(origin)], column_of(origin))
}

// Says how far below and to the right of the origin a point of the drawing lies.
pub fn from_origin(reading: Reading, point: Point) -> Point {
  claim reading.placed_at(0, 0).over(result.row, result.column)
    == Step { down: point.row, right: point.column }

  turned = reading.turn.apply(point)
  Point { row: turned.row - reading.anchor.row, column: turned.column - reading.anchor.column }
}

inline fn in_drawing(reading: Reading, offset: Point) -> Point {
  claim Step { down: result.row, right: result.column }
    == reading.placed_at(0, 0).over(offset.row, offset.column)

  reading.turn.undo(Point {
    row: offset.row + reading.anchor.row,
    column: offset.column + reading.anchor.column,
  })
}

// What came after a sighting, as it was in the game.
pub type Sequel = played(move: Size, cell: Cell) | captured(move: Size) | nothing

pub fn Places.sequel_of(self, sighting: Sighting, moves: [Cell], captures: [Capture]) -> Sequel {
  place = place_of(sighting.variant, sighting.origin)
  sequel_after(sighting.move, moves, captures, cell => @spot_at(place, cell).role)
}

inline fn sequel_after(
  start: Size,
  moves: [Cell],
  captures: [Capture],
  role_of: fn(Cell) -> Role,
) -> Sequel {
  var made = start
  while made < moves.size and role_of(moves[made]) is :outside { made += 1 }

  // The moves so far were outside the drawing, so only a capture can have changed it.
  for capture in captures {
    if capture.move > made { break }
    if capture.move > start and role_of(capture.cell) is :stone { return :captured(capture.move) }
  }

  if moves.get(made) is some(cell) { :played(made + 1, cell) } else { :nothing }
}

pub inline fn Places.match_for(
  self,
  sighting: Sighting,
  sequel: Sequel,
  outcome: Outcome,
) -> Match {
  spec listed_at = place_of(sighting.variant, sighting.origin)
  claim result.sighting == sighting
    and result.move == sighting.move
    and result.x_color == @usual(listed_at).x_color
  claim is_winner(result.winner, outcome, result.x_color)
  claim match sequel {
    :played(move, cell) => {
      spot = @spot(listed_at, cell)
      result.turn == spot.turn
        and result.next is :reply(reply)
        and reply.move == move
        and reply.cell == cell
        and is_player(reply.player, move, result.x_color)
        and reply.row == row_of(spot.cell)
        and reply.column == column_of(spot.cell)
    }
    :captured(move) => result.turn == @usual(listed_at).turn and result.next == :broken(move)
    :nothing => result.turn == @usual(listed_at).turn and result.next == :nothing
  }

  place = place_of(sighting.variant, sighting.origin)
  read_match(
    sighting,
    sighting.move,
    sequel,
    outcome,
    @usual_spot(place),
    cell => @spot_at(place, cell),
  )
}

// `usual` is how the match is read if it has no reply.
inline fn read_match(
  sighting: Sighting,
  start: Size,
  sequel: Sequel,
  outcome: Outcome,
  usual: Spot,
  spot_of: fn(Cell) -> Spot,
) -> Match {
  var turn = usual.turn
  next: Next = match sequel {
    :played(move, cell) => {
      spot = spot_of(cell)
      turn = spot.turn
      (row, column) = (row_of(spot.cell), column_of(spot.cell))
      :reply(Reply { player: player_of(mover(move - 1), usual.x_color), row, column, move, cell })
    }
    :captured(move) => :broken(move)
    :nothing => :nothing
  }

  Match {
    sighting,
    move: start,
    turn,
    x_color: usual.x_color,
    next,
    winner: winner_of(outcome, usual.x_color),
  }
}

// Black makes moves 1, 3, 5 and so on.
pub spec fn is_player(player: Player, move: Int, x_color: Color) -> Bool {
  (player is :x) == ((move % 2 == 1) == (x_color is :black))
}

pub spec fn is_winner(winner: Player?, outcome: Outcome, x_color: Color) -> Bool {
  match winner {
    some(:x) => if x_color is :black { outcome is :black_won } else { outcome is :white_won }
    some(:o) => if x_color is :black { outcome is :white_won } else { outcome is :black_won }
    none => outcome is :drawn
  }
}

// A match is listed in an orientation and colors in which the drawing really lies at its place, and
// its reply, its player and its winner are all given in those.
pub proof fn match_is_as_drawn(
  wanted: Shape,
  places: Places,
  sighting: Sighting,
  sequel: Sequel,
  outcome: Outcome,
) {
  require sighting.variant < 16

  spec place = place_of(sighting.variant, sighting.origin)

  require places.are_for(wanted), is_searched(wanted, place)
  require not (sequel is :played(_, cell) and places.spot(place, cell).role is :outside)

  claim if places.match_for(sighting, sequel, outcome) returns found {
    any laid: Placement {
      lies_at(wanted, laid, place)
        and laid.turn == found.turn
        and laid.x_color == found.x_color
        and is_winner(found.winner, outcome, laid.x_color)
        and if found.next is :reply(reply) {
          is_player(reply.player, reply.move, laid.x_color)
            and laid.over(row_of(reply.cell), column_of(reply.cell))
              == Step { down: reply.row, right: reply.column }
        }
    }
  }

  if sequel is :played(_, cell) {
    cell_reads_back(wanted, places, place, cell)
    colors_agree(wanted, places, place, cell)
  } else {
    usual_reading_lies_at(wanted, places, place)
  }
}

// Says whose turn it is after this many moves.
pub inline fn player_after(made: Size, x_color: Color) -> Player { player_of(mover(made), x_color) }

inline fn player_of(color: Color, x_color: Color) -> Player {
  if color == x_color { :x } else { :o }
}

fn winner_of(outcome: Outcome, x_color: Color) -> Player? {
  match outcome {
    :black_won => player_of(:black, x_color)
    :white_won => player_of(:white, x_color)
    :drawn => none
  }
}
