// A drawing in every orientation and coloring, ready to be looked for.
//
// Orientations that ask the same of the same cells are merged into one variant. That's why a
// symmetric drawing counts once at each place.
import ./drawing { Drawing, Mark }
import ./grid { Bitboard, Line, bit, side }
import ./turn { Point, Turn }

pub type Layer = black | white | either

// A test for a stone, some rows below and columns to the right of a variant's origin. The origin is
// the top left of the smallest rectangle that holds all the probes.
pub data Probe { row: Line, column: Line, layer: Layer }

// Each list is in reading order, so that two patterns that ask for the same are equal.
pub data Pattern { required: List<Probe>, forbidden: List<Probe> }

// One way to read a variant as the student's drawing.
pub data Reading {
  turn: Turn,
  swaps_colors: Bool,  // X is White, if this is true.
  anchor: Point,       // This point of the turned drawing lies on the origin.
  origins: Bitboard,   // The drawing fits at these, and its edges lie along the board's.
}

// The readings in which X is Black come first, and `origins` has those of all the readings.
pub data Variant { pattern: Pattern, origins: Bitboard, readings: List<Reading> }

pub type Shape { pub readonly drawing: Drawing, pub readonly variants: List<Variant> }
  // No two variants ask for the same, so no place can be found by two of them.
  claim every later in 0..@variants.size {
    every earlier in 0..later { @variants[earlier].pattern != @variants[later].pattern }
  }

pub fn Shape.new(take drawn: Drawing, may_swap_colors: Bool) -> Shape {
  var shape = Shape { drawing: drawn, variants: [] }
  for swaps_colors in [false, true] {
    if swaps_colors and not may_swap_colors { continue }
    for turn in Turn.all {
      (pattern, reading) = orient(shape.drawing, turn, swaps_colors)
      shape.add(pattern, reading)
    }
  }

  shape
}

fn Shape.add(edit self, take pattern: Pattern, reading: Reading) {
  if @variants.find_where(variant => variant.pattern == pattern) is some(at) {
    edit known = @variants[at]
    for row in 0..side { known.origins[row] |= reading.origins[row] }
    known.readings.push(reading)
  } else {
    @variants.push(Variant { pattern, origins: reading.origins, readings: [reading] })
  }
}

// Says where a mark looks for a stone if X is Black, and whether it has to find one.
table test_for(mark: Mark) -> (Layer, Bool)? {
  :x_stone    => (:black, true)
  :o_stone    => (:white, true)
  :any_stone  => (:either, true)
  :x_or_empty => (:white, false)
  :o_or_empty => (:black, false)
  :empty      => (:either, false)
  :anything   => none
}

data CellTest { at: Point, layer: Layer, is_required: Bool }

fn orient(drawn: Drawing, turn: Turn, swaps_colors: Bool) -> (Pattern, Reading) {
  var tests = List<CellTest>()
  for index, mark in drawn.marks {
    (layer, is_required) = test_for(if swaps_colors { mark.swapped } else { mark }) else continue
    at = turn.apply(Point { row: index / drawn.width, column: index % drawn.width })
    tests.push(CellTest { at, layer, is_required })
  }

  tests.sort_by(each_test => (each_test.at.row, each_test.at.column))
  anchor = Point {
    row: tests[0].at.row,
    column: tests.map(each_test => each_test.at.column).min() else panic("only wildcards"),
  }

  var pattern = Pattern { required: [], forbidden: [] }
  for CellTest { at, layer, is_required } in tests {
    edit probes = if is_required { pattern.required } else { pattern.forbidden }
    probes.push(Probe { row: at.row - anchor.row, column: at.column - anchor.column, layer })
  }

  (
    pattern,
    Reading { turn, swaps_colors, anchor, origins: origins_of(drawn, pattern, turn, anchor) },
  )
}

// Returns the pattern's last row and column.
pub fn Pattern.far_corner(self) -> Point {
  var far = Point { row: 0, column: 0 }
  for probe in @required + @forbidden {
    far = Point { row: max(far.row, probe.row), column: max(far.column, probe.column) }
  }

  far
}

// Every probe has to be on the board, but a margin of wildcards may hang off it.
fn origins_of(drawn: Drawing, pattern: Pattern, turn: Turn, anchor: Point) -> Bitboard {
  far = pattern.far_corner()
  var origins = grid.no_cells
  for row in 0..side - far.row {
    for column in 0..side - far.column {
      top_left = Point { row: row - anchor.row, column: column - anchor.column }
      if meets_edges(drawn, turn, top_left) { origins[row] |= bit(column) }
    }
  }

  origins
}

// `top_left` is where the drawing's first cell lands on the board.
fn meets_edges(drawn: Drawing, turn: Turn, top_left: Point) -> Bool {
  // Turn the board back, so that it lies as the drawing does.
  Point { row, column } = turn.undo(Point {
    row: top_left.row - if turn.reverses_rows { side - 1 } else { 0 },
    column: top_left.column - if turn.reverses_columns { side - 1 } else { 0 },
  })

  (not drawn.edges.top or row == 0)
    and (not drawn.edges.left or column == 0)
    and (not drawn.edges.bottom or row + drawn.height == side)
    and (not drawn.edges.right or column + drawn.width == side)
}
