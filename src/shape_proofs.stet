// Why a shape's variants and origins are just the places where its drawing can be.
part of shape

// The anchor is in the first row and the first column that aren't all wildcards.
spec fn is_anchor(drawn: Drawing, turn: Turn, anchor: Point) -> Bool {
  anchor.row < side and is_anchor_so_far(drawn, turn, anchor.row, anchor.column, side, 1 - side)
}

// Of the marks before this row and column, that is. While all are wildcards, it's past the last.
spec fn is_anchor_so_far(
  drawn: Drawing,
  turn: Turn,
  top: Int,
  left: Int,
  row: Int,
  column: Int,
) -> Bool {
  is_before_all = every down in 1 - side..side {
    every right in 1 - side..side {
      if down < row or (down == row and right < column) {
        turned_mark(drawn, turn, down, right) is :anything or (top <= down and left <= right)
      }
    }
  }

  has_top = any right in 1 - side..side { turned_mark(drawn, turn, top, right) is not :anything }
  has_left = any down in 1 - side..side { turned_mark(drawn, turn, down, left) is not :anything }
  is_before_all and ((top == side and left == side) or (has_top and has_left))
}

spec fn test_at(
  drawn: Drawing,
  turn: Turn,
  swaps_colors: Bool,
  anchor: Point,
  row: Int,
  column: Int,
) -> (Layer, Bool)? {
  mark = turned_mark(drawn, turn, anchor.row + row, anchor.column + column)
  test_for(if swaps_colors { mark.swapped } else { mark })
}

spec fn has_tests(
  drawn: Drawing,
  turn: Turn,
  swaps_colors: Bool,
  anchor: Point,
  pattern: Pattern,
) -> Bool {
  every probe: Probe {
    wanted = test_at(drawn, turn, swaps_colors, anchor, probe.row, probe.column)
    pattern.required.has(probe) == (wanted == (probe.layer, true))
      and pattern.forbidden.has(probe) == (wanted == (probe.layer, false))
  }
}

spec fn is_in_order(probes: [Probe]) -> Bool {
  every later in 0..probes.size {
    every earlier in 0..later {
      side * probes[earlier].row + probes[earlier].column
        < side * probes[later].row + probes[later].column
    }
  }
}

// The pattern has just the tests of the turned drawing, and the origins are just where that fits.
spec fn is_reading(drawn: Drawing, pattern: Pattern, reading: Reading) -> Bool {
  opaque

  is_anchor(drawn, reading.turn, reading.anchor)
    and has_tests(drawn, reading.turn, reading.swaps_colors, reading.anchor, pattern)
    and is_in_order(pattern.required)
    and is_in_order(pattern.forbidden)
    and every row in 0..side {
      every column in 0..side {
        has(reading.origins, row, column) == reading.placed_at(row, column).fits(drawn)
      }
    }
}

spec fn is_far_corner(pattern: Pattern, far: Point) -> Bool {
  probes = pattern.required + pattern.forbidden
  (every probe in probes { probe.row <= far.row and probe.column <= far.column })
    and (far.row == 0 or any probe in probes { probe.row == far.row })
    and (far.column == 0 or any probe in probes { probe.column == far.column })
}

spec fn is_origin(
  drawn: Drawing,
  far: Point,
  turn: Turn,
  anchor: Point,
  row: Int,
  column: Int,
) -> Bool {
  laid = Placement { turn, x_color: :black, row: row - anchor.row, column: column - anchor.column }
  row + far.row < side and column + far.column < side and laid.meets_edges(drawn)
}

spec fn is_probed(pattern: Pattern, row: Int, column: Int) -> Bool {
  any probe in pattern.required + pattern.forbidden { probe.row == row and probe.column == column }
}

spec fn is_variant(drawn: Drawing, variant: Variant) -> Bool {
  opaque

  readings = variant.readings
  is_black_first = every later in 0..readings.size {
    every earlier in 0..later {
      readings[later].swaps_colors or not readings[earlier].swaps_colors
    }
  }

  has_all_origins = every row in 0..side {
    every column in 0..side {
      has(variant.origins, row, column)
        == any reading in readings { has(reading.origins, row, column) }
    }
  }

  is_black_first
    and has_all_origins
    and every reading in readings { is_reading(drawn, variant.pattern, reading) }
}

spec fn are_variants(drawn: Drawing, variants: [Variant]) -> Bool {
  every later, variant in variants {
    is_variant(drawn, variant)
      and every earlier in 0..later { variants[earlier].pattern != variant.pattern }
  }
}

spec fn is_read(variants: [Variant], turn: Turn, swaps_colors: Bool) -> Bool {
  any variant in variants {
    any reading in variant.readings {
      reading.turn == turn and reading.swaps_colors == swaps_colors
    }
  }
}

// A pattern has a probe for each mark that isn't a wildcard.
proof fn marks_are_probed(
  drawn: Drawing,
  pattern: Pattern,
  reading: Reading,
  down: Int,
  right: Int,
) {
  require is_anchor(drawn, reading.turn, reading.anchor)
  require has_tests(drawn, reading.turn, reading.swaps_colors, reading.anchor, pattern)
  claim (turned_mark(drawn, reading.turn, down, right) is not :anything)
    == is_probed(pattern, down - reading.anchor.row, right - reading.anchor.column)

  row = down - reading.anchor.row
  column = right - reading.anchor.column
  if test_at(drawn, reading.turn, reading.swaps_colors, reading.anchor, row, column)
      is some((layer, _)) {
    prove 1 - side <= down < side and 1 - side <= right < side
    prove is_on_board(row, column)
    probe = Probe { row, column, layer }
    prove pattern.required.has(probe) or pattern.forbidden.has(probe)
  } else {
    prove every probe in pattern.required { probe.row != row or probe.column != column } by {
      prove pattern.required.has(probe)
    }

    prove every probe in pattern.forbidden { probe.row != row or probe.column != column } by {
      prove pattern.forbidden.has(probe)
    }
  }
}

proof fn far_corner_is_on_board(
  drawn: Drawing,
  pattern: Pattern,
  reading: Reading,
  far: Point,
  row: Coordinate,
  column: Coordinate,
) {
  require is_anchor(drawn, reading.turn, reading.anchor), is_far_corner(pattern, far)
  require has_tests(drawn, reading.turn, reading.swaps_colors, reading.anchor, pattern)
  claim reading.placed_at(row, column).is_within_board(drawn)
    == (row + far.row < side and column + far.column < side)

  anchor = reading.anchor
  if row + far.row < side and column + far.column < side {
    prove every down in 1 - side..side {
      every right in 1 - side..side {
        turned_mark(drawn, reading.turn, down, right) is :anything
          or is_on_board(row - anchor.row + down, column - anchor.column + right)
      }
    } by {
      marks_are_probed(drawn, pattern, reading, down, right)
    }
  } else if reading.placed_at(row, column).is_within_board(drawn) {
    prove every probe in pattern.required + pattern.forbidden {
      row + probe.row < side and column + probe.column < side
    }
  }
}

proof fn reading_asks_the_same(
  drawn: Drawing,
  pattern: Pattern,
  reading: Reading,
  row: Int,
  column: Int,
) {
  require is_reading(drawn, pattern, reading)
  claim pattern.asks(row, column) == placement.allowed_by(
    turned_mark(drawn, reading.turn, reading.anchor.row + row, reading.anchor.column + column),
    reading.x_color(),
  )

  marks_are_probed(
    drawn,
    pattern,
    reading,
    reading.anchor.row + row,
    reading.anchor.column + column,
  )
  wanted = test_at(drawn, reading.turn, reading.swaps_colors, reading.anchor, row, column)
  prove every probe in pattern.required {
    if probe.row == row and probe.column == column { wanted == (probe.layer, true) }
  }

  prove every probe in pattern.forbidden {
    if probe.row == row and probe.column == column { wanted == (probe.layer, false) }
  }
}

pub proof fn reading_is_placement(
  wanted: Shape,
  number: Size,
  at: Size,
  row: Coordinate,
  column: Coordinate,
) {
  require number < wanted.variants.size, at < wanted.variants[number].readings.size
  require has(wanted.variants[number].readings[at].origins, row, column)

  spec variant = wanted.variants[number]
  spec reading = variant.readings[at]
  spec laid = reading.placed_at(row, column)
  claim wanted.permits(laid) and wanted.looks_for(laid, number, row, column)

  prove every r in 0..side {
    every c in 0..side {
      laid.asks(wanted.drawing, r, c) == variant.pattern.asks(r - row, c - column)
    }
  } by {
    reading_asks_the_same(wanted.drawing, variant.pattern, reading, r - row, c - column)
  }
}

// A variant, one of its readings and an origin.
pub spec data Location { number: Int, reading: Int, row: Int, column: Int }

spec fn is_alike(reading: Reading, laid: Placement) -> Bool {
  reading.turn == laid.turn and reading.x_color() == laid.x_color
}

pub spec fn located(wanted: Shape, laid: Placement) -> Location {
  opaque

  nowhere = Location { number: 0, reading: 0, row: 0, column: 0 }
  number = wanted.variants.find_where(variant => variant.readings.any(it => is_alike(it, laid)))
    else return nowhere
  reading =
    wanted.variants[number].readings.find_where(it => is_alike(it, laid)) else return nowhere
  anchor = wanted.variants[number].readings[reading].anchor
  Location { number, reading, row: laid.row + anchor.row, column: laid.column + anchor.column }
}

pub proof fn is_located(wanted: Shape, laid: Placement) {
  require wanted.permits(laid)

  spec found = located(wanted, laid)
  claim wanted.looks_for(laid, found.number, found.row, found.column)
  claim 0 <= found.reading < wanted.variants[found.number].readings.size
  claim wanted.variants[found.number].readings[found.reading].placed_at(found.row, found.column)
    == laid
  claim has(wanted.variants[found.number].readings[found.reading].origins, found.row, found.column)

  prove is_read(wanted.variants, laid.turn, laid.x_color is :white)
  variant = wanted.variants[found.number]
  reading = variant.readings[found.reading]
  prove reading.placed_at(found.row, found.column) == laid
  prove is_reading(wanted.drawing, variant.pattern, reading)
  prove is_on_board(found.row, found.column)
  reading_is_placement(wanted, found.number, found.reading, found.row, found.column)
}

spec fn Probe.asks(self, is_required: Bool) -> Allowed {
  Allowed {
    empty: @sees(none) == is_required,
    black: @sees(:black) == is_required,
    white: @sees(:white) == is_required,
  }
}

// A pattern can be rebuilt from what it asks of each cell. Its probes are also all on the board.
spec fn is_canonical(pattern: Pattern, row: Int, column: Int) -> Bool {
  has_just_its_tests = every probe: Probe {
    asked = pattern.asks(probe.row, probe.column)
    pattern.required.has(probe) == (asked == probe.asks(true))
      and pattern.forbidden.has(probe) == (asked == probe.asks(false))
  }

  has_just_its_tests
    and is_in_order(pattern.required)
    and is_in_order(pattern.forbidden)
    and is_probed_in_first_lines(pattern)
    and pattern.lies_on_board(row, column)
}

spec fn is_probed_in_first_lines(pattern: Pattern) -> Bool {
  probes = pattern.required + pattern.forbidden
  (any probe in probes { probe.row == 0 }) and any probe in probes { probe.column == 0 }
}

pub spec fn Pattern.lies_on_board(self, row: Int, column: Int) -> Bool {
  every probe in @required + @forbidden { is_on_board(row + probe.row, column + probe.column) }
}

pub proof fn pattern_is_canonical(
  wanted: Shape,
  number: Size,
  row: Coordinate,
  column: Coordinate,
) {
  require number < wanted.variants.size, has(wanted.variants[number].origins, row, column)
  claim is_canonical(wanted.variants[number].pattern, row, column)

  (drawn, variant) = (wanted.drawing, wanted.variants[number])
  pattern = variant.pattern
  if variant.readings.first_where(reading => has(reading.origins, row, column)) is some(reading) {
    prove is_reading(drawn, pattern, reading)
    anchor = reading.anchor
    prove every probe: Probe {
      asked = pattern.asks(probe.row, probe.column)
      pattern.required.has(probe) == (asked == probe.asks(true))
        and pattern.forbidden.has(probe) == (asked == probe.asks(false))
    } by {
      reading_asks_the_same(drawn, pattern, reading, probe.row, probe.column)
    }

    prove reading.placed_at(row, column).is_within_board(drawn)
    prove every probe in pattern.required + pattern.forbidden {
      is_on_board(row + probe.row, column + probe.column)
    } by {
      marks_are_probed(
        drawn,
        pattern,
        reading,
        anchor.row + probe.row,
        anchor.column + probe.column,
      )
    }

    prove every at in 1 - side..side {
      if turned_mark(drawn, reading.turn, anchor.row, at) is not :anything {
        is_probed(pattern, 0, at - anchor.column)
      }
    }

    prove every at in 1 - side..side {
      if turned_mark(drawn, reading.turn, at, anchor.column) is not :anything {
        is_probed(pattern, at - anchor.row, 0)
      }
    }

    prove is_probed_in_first_lines(pattern)
  }
}

spec fn ask_alike(
  one: Pattern,
  row: Int,
  column: Int,
  other: Pattern,
  other_row: Int,
  other_column: Int,
) -> Bool {
  every r in 0..side {
    every c in 0..side {
      one.asks(r - row, c - column) == other.asks(r - other_row, c - other_column)
    }
  }
}

// If two patterns ask alike, the second's origin can't be below or to the right of the first's. If
// they're at the same origin, the second has all the first's probes.
proof fn has_its_probes(
  one: Pattern,
  row: Coordinate,
  column: Coordinate,
  other: Pattern,
  other_row: Coordinate,
  other_column: Coordinate,
) {
  require is_canonical(one, row, column), is_canonical(other, other_row, other_column)
  require ask_alike(one, row, column, other, other_row, other_column)
  claim other_row <= row and other_column <= column
  claim if row == other_row and column == other_column {
    (every probe in one.required { other.required.has(probe) })
      and every probe in one.forbidden { other.forbidden.has(probe) }
  }

  prove every probe in one.required + one.forbidden {
    is_on_board(row + probe.row - other_row, column + probe.column - other_column)
      and one.asks(probe.row, probe.column)
        == other.asks(row + probe.row - other_row, column + probe.column - other_column)
  }
}

proof fn same_members_are_equal(one: [Probe], other: [Probe]) {
  require is_in_order(one), is_in_order(other)
  require every probe in one { other.has(probe) }, every probe in other { one.has(probe) }
  claim one == other
}

pub proof fn black_comes_first(wanted: Shape, number: Size) {
  require number < wanted.variants.size

  spec readings = wanted.variants[number].readings
  claim every later in 0..readings.size {
    every earlier in 0..later {
      readings[later].swaps_colors or not readings[earlier].swaps_colors
    }
  }
}

// With its origin at this row and column, the pattern is on the board and passes all its tests.
pub spec fn Pattern.is_met(self, position: [Color?], row: Int, column: Int) -> Bool {
  @lies_on_board(row, column)
    and (every probe in @required {
      probe.sees(rules.stone_at(position, row + probe.row, column + probe.column))
    })
    and every probe in @forbidden {
      not probe.sees(rules.stone_at(position, row + probe.row, column + probe.column))
    }
}

pub proof fn shown_drawing_meets_pattern(
  wanted: Shape,
  laid: Placement,
  number: Size,
  row: Coordinate,
  column: Coordinate,
  position: [Color?],
) {
  require wanted.looks_for(laid, number, row, column), laid.is_shown(wanted.drawing, position)
  claim wanted.variants[number].pattern.is_met(position, row, column)

  pattern_is_canonical(wanted, number, row, column)
}
