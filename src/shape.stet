// A drawing in every orientation and coloring, ready to be looked for.
//
// Orientations that ask the same of the same cells are merged into one variant. That's why a
// symmetric drawing counts once at each place.
part shape_proofs

import ./board { Color }
import ./drawing { Drawing, Mark }
import ./grid { Bitboard, Coordinate, bit, has, side }
import ./placement { Allowed, Placement, is_on_board, turned_mark }
import ./rules
import ./turn { Point, Turn }

pub type Layer = black | white | either

// A test for a stone, some rows below and columns to the right of a variant's origin. The origin is
// the top left of the smallest rectangle that holds all the probes.
pub data Probe { row: Coordinate, column: Coordinate, layer: Layer }

// Each list is in reading order, so that two patterns that ask for the same are equal.
pub data Pattern { required: List<Probe>, forbidden: List<Probe> }

// One way to read a variant as the student's drawing.
pub data Reading {
  turn: Turn,
  swaps_colors: Bool,  // X is White, if this is true.
  anchor: Point,       // This point of the turned drawing lies on the origin.
  origins: Bitboard,   // The drawing fits at these, and its edges lie along the board's.
}

// The readings in which X is Black come first, and `origins` has those of all the readings.
pub data Variant { pattern: Pattern, origins: Bitboard, readings: List<Reading> }

pub type Shape {
  pub readonly drawing: Drawing,
  pub readonly may_swap_colors: Bool,
  pub readonly variants: List<Variant>,
}
  // No two variants ask for the same, so no place can be found by two of them.
  claim every later in 0..@variants.size {
    every earlier in 0..later { @variants[earlier].pattern != @variants[later].pattern }
  }
  // The variants are the drawing in every orientation and permitted coloring, and nothing else.
  claim every variant in @variants { is_variant(@drawing, variant) }
  claim every turn: Turn {
    is_read(@variants, turn, false) and is_read(@variants, turn, true) == @may_swap_colors
  }

pub fn Shape.new(take drawn: Drawing, may_swap_colors: Bool) -> Shape {
  claim result.drawing == old drawn and result.may_swap_colors == may_swap_colors

  var variants = List<Variant>()
  add_turns(drawn, false, edit variants)
  if may_swap_colors { add_turns(drawn, true, edit variants) }
  Shape { drawing: drawn, may_swap_colors, variants }
}

fn add_turns(drawn: Drawing, swaps_colors: Bool, edit variants: List<Variant>) {
  proved require are_variants(drawn, variants)
  proved require every turn: Turn { not is_read(variants, turn, true) }
  claim are_variants(drawn, variants)
  claim every turn: Turn {
    is_read(variants, turn, swaps_colors)
      and is_read(variants, turn, not swaps_colors) == is_read(old variants, turn, not swaps_colors)
  }

  for done, turn in Turn.all {
    invariant every other: Turn {
      (Int(other) >= done or is_read(variants, other, swaps_colors))
        and is_read(variants, other, not swaps_colors)
          == is_read(old variants, other, not swaps_colors)
    }

    (pattern, reading) = orient(drawn, turn, swaps_colors)
    add(proof_only(drawn), pattern, reading, edit variants)
  }
}

fn add(
  drawn: ProofOnly<Drawing>,
  take pattern: Pattern,
  reading: Reading,
  edit variants: List<Variant>,
) {
  proved require are_variants(drawn, variants) and is_reading(drawn, pattern, reading)
  proved require reading.swaps_colors or every turn: Turn { not is_read(variants, turn, true) }
  claim are_variants(drawn, variants)
  claim every turn: Turn {
    every swaps_colors: Bool {
      is_read(variants, turn, swaps_colors)
        == (is_read(old variants, turn, swaps_colors)
          or (turn == reading.turn and swaps_colors == reading.swaps_colors))
    }
  }

  if variants.find_where(variant => variant.pattern == pattern) is some(at) {
    variants[at].add(drawn, reading)
  } else {
    variants.push(Variant { pattern, origins: reading.origins, readings: [reading] })
  }
}

fn Variant.add(edit self, drawn: ProofOnly<Drawing>, reading: Reading) {
  proved require is_variant(drawn, self) and is_reading(drawn, @pattern, reading)
  proved require reading.swaps_colors or every earlier in @readings { not earlier.swaps_colors }
  claim is_variant(drawn, self)
    and @pattern == old @pattern
    and @readings == old @readings + [reading]

  for row in 0..side { @origins[row] |= reading.origins[row] }
  @readings.push(reading)
}

// Says where a mark looks for a stone if X is Black, and whether it has to find one.
table test_for(mark: Mark) -> (Layer, Bool)? {
  :x_stone    => (:black, true)
  :o_stone    => (:white, true)
  :any_stone  => (:either, true)
  :x_or_empty => (:white, false)
  :o_or_empty => (:black, false)
  :empty      => (:either, false)
  :anything   => none
}

fn orient(drawn: Drawing, turn: Turn, swaps_colors: Bool) -> (Pattern, Reading) {
  claim is_reading(drawn, result.0, result.1)
  claim result.1.turn == turn and result.1.swaps_colors == swaps_colors

  anchor = anchor_of(drawn, turn)
  pattern = pattern_of(drawn, turn, swaps_colors, anchor)
  far = pattern.far_corner()
  reading = Reading { turn, swaps_colors, anchor, origins: origins_of(drawn, far, turn, anchor) }
  prove every row in 0..side {
    every column in 0..side {
      has(reading.origins, row, column) == reading.placed_at(row, column).fits(drawn)
    }
  } by {
    far_corner_is_on_board(drawn, pattern, reading, far, row, column)
  }

  (pattern, reading)
}

// Returns the mark at a point of the turned drawing, or a wildcard if that's outside it.
fn mark_after(drawn: Drawing, turn: Turn, point: Point) -> Mark {
  claim result == turned_mark(drawn, turn, point.row, point.column)

  Point { row, column } = turn.undo(point)
  if 0 <= row < drawn.height and 0 <= column < drawn.width {
    drawn.mark_at(row, column)
  } else {
    :anything
  }
}

fn anchor_of(drawn: Drawing, turn: Turn) -> Point {
  claim is_anchor(drawn, turn, result)

  var top = side, left = side
  for row in 1 - side..side {
    for column in 1 - side..side {
      invariant is_anchor_so_far(drawn, turn, top, left, row, column)

      if mark_after(drawn, turn, Point { row, column }) is :anything { continue }
      (top, left) = (min(top, row), min(left, column))
    }
  }

  if top == side { panic("only wildcards") }
  Point { row: top, column: left }
}

fn pattern_of(drawn: Drawing, turn: Turn, swaps_colors: Bool, anchor: Point) -> Pattern {
  claim is_in_order(result.required) and is_in_order(result.forbidden)
  claim has_tests(drawn, turn, swaps_colors, anchor, result)

  var pattern = Pattern { required: [], forbidden: [] }
  for offset in 0..grid.cell_count {
    invariant every probe: Probe {
      pattern.required.has(probe)
        == (side * probe.row + probe.column < offset
          and test_at(drawn, turn, swaps_colors, anchor, probe.row, probe.column)
            == (probe.layer, true))
    }

    invariant every probe: Probe {
      pattern.forbidden.has(probe)
        == (side * probe.row + probe.column < offset
          and test_at(drawn, turn, swaps_colors, anchor, probe.row, probe.column)
            == (probe.layer, false))
    }

    (row, column) = (offset / side, offset % side)
    mark = mark_after(drawn, turn, Point { row: anchor.row + row, column: anchor.column + column })
    (layer, is_required) = test_for(if swaps_colors { mark.swapped } else { mark }) else continue
    probe = Probe { row, column, layer }
    if is_required { pattern.required.push(probe) } else { pattern.forbidden.push(probe) }
  }

  pattern
}

// Returns the pattern's last row and column.
pub fn Pattern.far_corner(self) -> Point {
  claim is_far_corner(self, result)

  var far = Point { row: 0, column: 0 }
  for probe in @required + @forbidden {
    far = Point { row: max(far.row, probe.row), column: max(far.column, probe.column) }
  }

  far
}

// Every probe has to be on the board, but a margin of wildcards may hang off it.
fn origins_of(drawn: Drawing, far: Point, turn: Turn, anchor: Point) -> Bitboard {
  claim every row in 0..side {
    every column in 0..side {
      has(result, row, column) == is_origin(drawn, far, turn, anchor, row, column)
    }
  }

  var origins = grid.no_cells
  for row in 0..side {
    var word: u16 = 0
    for column in 0..side {
      top_left = Point { row: row - anchor.row, column: column - anchor.column }
      if row + far.row < side
          and column + far.column < side
          and meets_edges(drawn, turn, top_left) {
        word |= bit(column)
      }
    }

    origins[row] = word
  }

  origins
}

// `top_left` is where the drawing's first cell lands on the board.
fn meets_edges(drawn: Drawing, turn: Turn, top_left: Point) -> Bool {
  claim result
    == Placement { turn, x_color: :black, row: top_left.row, column: top_left.column }.meets_edges(
      drawn
    )

  // Turn the board back, so that it lies as the drawing does.
  Point { row, column } = turn.undo(Point {
    row: top_left.row - if turn.reverses_rows { side - 1 } else { 0 },
    column: top_left.column - if turn.reverses_columns { side - 1 } else { 0 },
  })

  (not drawn.edges.top or row == 0)
    and (not drawn.edges.left or column == 0)
    and (not drawn.edges.bottom or row + drawn.height == side)
    and (not drawn.edges.right or column + drawn.width == side)
}

pub spec fn Reading.x_color(self) -> Color {
  if @swaps_colors { :white } else { :black }
}

// How the drawing lies when it's read this way at an origin.
pub spec fn Reading.placed_at(self, row: Int, column: Int) -> Placement {
  Placement {
    turn: @turn,
    x_color: @x_color(),
    row: row - @anchor.row,
    column: column - @anchor.column,
  }
}

// What a pattern asks of the cell that's some rows and columns from its origin.
pub spec fn Pattern.asks(self, row: Int, column: Int) -> Allowed {
  opaque

  Allowed {
    empty: @allows(row, column, none),
    black: @allows(row, column, :black),
    white: @allows(row, column, :white),
  }
}

spec fn Pattern.allows(self, row: Int, column: Int, stone: Color?) -> Bool {
  (every probe in @required {
    if probe.row == row and probe.column == column { probe.sees(stone) }
  })
    and every probe in @forbidden {
      if probe.row == row and probe.column == column { not probe.sees(stone) }
    }
}

pub spec fn Probe.sees(self, stone: Color?) -> Bool {
  match @layer {
    :black => stone is some(:black)
    :white => stone is some(:white)
    :either => stone is not none
  }
}

// The search looks for this variant at this origin, and there it asks just what the placement does.
pub spec fn Shape.looks_for(self, laid: Placement, number: Int, row: Int, column: Int) -> Bool {
  0 <= number < @variants.size
    and has(@variants[number].origins, row, column)
    and asks_the_same(@drawing, laid, @variants[number].pattern, row, column)
}

pub spec fn asks_the_same(
  drawn: Drawing,
  laid: Placement,
  pattern: Pattern,
  row: Int,
  column: Int,
) -> Bool {
  every r in 0..side {
    every c in 0..side { laid.asks(drawn, r, c) == pattern.asks(r - row, c - column) }
  }
}

pub spec fn Shape.permits(self, laid: Placement) -> Bool {
  laid.fits(@drawing) and (@may_swap_colors or laid.x_color is :black)
}

// Wherever the drawing fits, in any orientation and permitted coloring, the search looks for it.
pub proof fn every_place_is_searched(wanted: Shape, laid: Placement) {
  require wanted.permits(laid)
  claim any number in 0..wanted.variants.size {
    any row in 0..side {
      any column in 0..side { wanted.looks_for(laid, number, row, column) }
    }
  }

  found = located(wanted, laid)
  prove wanted.looks_for(laid, found.number, found.row, found.column) by {
    is_located(wanted, laid)
  }
}

// A symmetric drawing is looked for once at each place. If two placements ask the same of the same
// cells, there's only one variant and one origin for them both.
pub proof fn each_place_is_searched_once(
  wanted: Shape,
  laid: Placement,
  number: Size,
  row: Coordinate,
  column: Coordinate,
  other_laid: Placement,
  other_number: Size,
  other_row: Coordinate,
  other_column: Coordinate,
) {
  require wanted.looks_for(laid, number, row, column)
  require wanted.looks_for(other_laid, other_number, other_row, other_column)
  claim placement.is_same_place(wanted.drawing, laid, other_laid)
    == (number == other_number and row == other_row and column == other_column)

  if placement.is_same_place(wanted.drawing, laid, other_laid) {
    one = wanted.variants[number].pattern
    other = wanted.variants[other_number].pattern
    pattern_is_canonical(wanted, number, row, column)
    has_its_probes(one, row, column, other, other_row, other_column)
    has_its_probes(other, other_row, other_column, one, row, column)

    // Each pattern has a probe in its first row and its first column, so the origins are the same.
    prove row == other_row and column == other_column

    // Their probes are in reading order, so the same tests make the same lists.
    same_members_are_equal(one.required, other.required)
    same_members_are_equal(one.forbidden, other.forbidden)
  }
}

// Whatever the search looks for is the drawing, somewhere that it fits.
pub proof fn only_places_are_searched(
  wanted: Shape,
  number: Size,
  row: Coordinate,
  column: Coordinate,
) {
  require number < wanted.variants.size, has(wanted.variants[number].origins, row, column)
  claim any laid: Placement {
    wanted.permits(laid) and wanted.looks_for(laid, number, row, column)
  }

  variant = wanted.variants[number]
  if variant.readings.find_where(reading => has(reading.origins, row, column)) is some(at) {
    reading_is_placement(wanted, number, at, row, column)
  }
}
