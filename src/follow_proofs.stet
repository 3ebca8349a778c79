// Why the table of spots reads each cell of the board back as the right cell of the drawing.
part of follow

const no_spot = Spot { role: :outside, turn: :as_drawn, cell: 0, x_color: :black }

// These two are what `spot_at` and `usual_spot` return, but they can't panic.
pub spec fn Places.spot(self, place: Place, cell: Cell) -> Spot {
  @spots.get(@starts[place] + 32 * row_of(cell) + column_of(cell)) else no_spot
}

pub spec fn Places.usual(self, place: Place) -> Spot {
  @spots.get(@starts[place] | (layout_size - 1)) else no_spot
}

// The spot is right for a cell that's `down` and `right` from the origin, going by the first
// `count` readings.
spec fn is_spot(
  drawn: Drawing,
  readings: [Reading],
  count: Int,
  down: Int,
  right: Int,
  spot: Spot,
) -> Bool {
  opaque

  if not (0 < readings.size and 0 <= count <= readings.size) { return false }
  is_earliest = every at in 0..count {
    under = readings[at].placed_at(0, 0).over(down, right)
    if readings[at].x_color() == spot.x_color and is_inside(drawn, under) {
      spot.role is not :outside and spot.cell <= 16 * under.down + under.right
    }
  }

  is_read = any reading in readings {
    laid = reading.placed_at(0, 0)
    laid.turn == spot.turn
      and laid.x_color == spot.x_color
      and spot.is_under(drawn, laid, down, right)
  }

  spot.x_color == readings[0].x_color()
    and is_earliest
    and (if spot.role is :outside { spot.turn == readings[0].turn } else { is_read })
}

pub spec fn Spot.is_under(self, drawn: Drawing, laid: Placement, row: Int, column: Int) -> Bool {
  under = laid.over(row, column)
  is_inside(drawn, under)
    and under == Step { down: row_of(@cell), right: column_of(@cell) }
    and (@role is :stone) == not laid.asks(drawn, row, column).empty
}

spec fn is_layout(drawn: Drawing, readings: [Reading], spots: [Spot], start: Int) -> Bool {
  0 <= start <= spots.size - layout_size
    and start % layout_size == 0
    and every at in 0..layout_size {
      is_spot(drawn, readings, readings.size, at / 32 - 15, at % 32 - 15, spots[start + at])
    }
}

spec fn readings_at(variant: Variant, origin: Cell) -> [Reading] {
  variant.readings.filter(reading => has_origin(reading.origins, origin))
}

spec fn are_fitting(variant: Variant, origin: Cell, fitting: u16) -> Bool {
  opaque

  variant.readings.size <= 16 and every at, reading in variant.readings {
    has_bit(fitting, at) == has_origin(reading.origins, origin)
  }
}

proof fn same_readings_fit(variant: Variant, origin: Cell, other: Cell, fitting: u16) {
  require are_fitting(variant, origin, fitting), are_fitting(variant, other, fitting)
  claim readings_at(variant, origin) == readings_at(variant, other)

  prove every reading in variant.readings {
    has_origin(reading.origins, origin) == has_origin(reading.origins, other)
  }
}

// Each of the first `count` places that's searched has its layout.
spec fn Places.has_layouts(self, wanted: Shape, count: Int) -> Bool {
  @spots.size % layout_size == 0 and every number, variant in wanted.variants {
    every origin: Cell {
      place = cell_count * number + origin
      if place < count and has_origin(variant.origins, origin) {
        place < most_places
          and is_layout(
            wanted.drawing,
            readings_at(variant, origin),
            @spots,
            @starts[place] - 32 * (15 - row_of(origin)) - (15 - column_of(origin)),
          )
      }
    }
  }
}

pub spec fn Places.are_for(self, wanted: Shape) -> Bool {
  opaque

  @has_layouts(wanted, cell_count * wanted.variants.size)
}

proof fn spot_is_in_table(wanted: Shape, places: Places, place: Place, cell: Cell) {
  require places.are_for(wanted), is_searched(wanted, place)

  spec readings = readings_at(wanted.variants[place / cell_count], origin_of(place))
  spec down = row_of(cell) - place / 16 % 16
  spec right = column_of(cell) - place % 16
  claim is_spot(wanted.drawing, readings, readings.size, down, right, places.spot(place, cell))
  claim is_spot(wanted.drawing, readings, readings.size, 16, 16, places.usual(place))

  origin = origin_of(place)
  start = places.starts[place] - 32 * (15 - row_of(origin)) - (15 - column_of(origin))
  prove is_layout(wanted.drawing, readings, places.spots, start)
  prove places.starts[place] | (layout_size - 1) == start + layout_size - 1
}

proof fn reading_lies_at(wanted: Shape, reading: Reading, place: Place) {
  require place / cell_count < wanted.variants.size
  require readings_at(wanted.variants[place / cell_count], origin_of(place)).has(reading)
  claim lies_at(wanted, reading.placed_at(place / 16 % 16, place % 16), place)

  if wanted.variants[place / cell_count].readings.find(reading) is some(at) {
    shape.reading_is_placement(wanted, place / cell_count, at, place / 16 % 16, place % 16)
  }
}

// Every way to lay the drawing at a place is one of the readings that fit there.
proof fn placement_is_reading(wanted: Shape, laid: Placement, place: Place) {
  require lies_at(wanted, laid, place)

  spec readings = readings_at(wanted.variants[place / cell_count], origin_of(place))
  claim any reading in readings { reading.placed_at(place / 16 % 16, place % 16) == laid }
  claim laid.x_color is :white or readings[0].x_color() is :black

  found = shape.located(wanted, laid)
  shape.is_located(wanted, laid)
  shape.each_place_is_searched_once(
    wanted,
    laid,
    found.number,
    found.row,
    found.column,
    laid,
    place / cell_count,
    place / 16 % 16,
    place % 16,
  )
  variant = wanted.variants[found.number]
  prove readings.has(variant.readings[found.reading])
  shape.black_comes_first(wanted, found.number)
}

pub proof fn colors_agree(wanted: Shape, places: Places, place: Place, cell: Cell) {
  require places.are_for(wanted), is_searched(wanted, place)
  claim places.spot(place, cell).x_color == places.usual(place).x_color

  spot_is_in_table(wanted, places, place, cell)
}

proof fn usual_reading_lies_at(wanted: Shape, places: Places, place: Place) {
  require places.are_for(wanted), is_searched(wanted, place)
  claim any laid: Placement {
    lies_at(wanted, laid, place)
      and laid.turn == places.usual(place).turn
      and laid.x_color == places.usual(place).x_color
  }

  spot_is_in_table(wanted, places, place, 0)
  readings = readings_at(wanted.variants[place / cell_count], origin_of(place))
  (top, left) = (place / 16 % 16, place % 16)
  prove every reading in readings { lies_at(wanted, reading.placed_at(top, left), place) } by {
    reading_lies_at(wanted, reading, place)
  }
}

spec fn lies_on(laid: Placement, of_drawing: Cell, of_board: Cell) -> Bool {
  laid.over(row_of(of_board), column_of(of_board))
    == Step { down: row_of(of_drawing), right: column_of(of_drawing) }
}

// With the drawing laid like this, the game's move with that number is this one.
spec fn is_move_of(laid: Placement, move: Move, moves: [Cell], number: Int) -> Bool {
  1 <= number <= moves.size
    and is_player(move.player, number, laid.x_color)
    and lies_on(laid, move.cell, moves[number - 1])
}

// The first `count` stages were played in order after move `start`, and the last was move `end`.
spec fn has_played(
  laid: Placement,
  stages: [Stage],
  count: Int,
  moves: [Cell],
  start: Int,
  end: Int,
) -> Bool {
  decreases max(count, 0)

  if not (0 < count <= stages.size) { return end == start }
  is_move_of(laid, stages[count - 1].move, moves, end)
    and any earlier in start..end { has_played(laid, stages, count - 1, moves, start, earlier) }
}

spec fn Match.is_read_as(self, laid: Placement, moves: [Cell], outcome: Outcome) -> Bool {
  laid.turn == @turn
    and laid.x_color == @x_color
    and is_winner(@winner, outcome, laid.x_color)
    and if @next is :reply(it) {
      it.move > @move
        and is_move_of(
          laid,
          Move { player: it.player, cell: grid.cell_at(it.row, it.column) },
          moves,
          it.move,
        )
        and it.cell == moves[it.move - 1]
    }
}

proof fn one_more_is_played(
  laid: Placement,
  stages: [Stage],
  count: Size,
  moves: [Cell],
  start: Int,
  earlier: Int,
  end: Int,
) {
  require count < stages.size, start <= earlier < end
  require has_played(laid, stages, count, moves, start, earlier)
  require is_move_of(laid, stages[count].move, moves, end)
  claim has_played(laid, stages, count + 1, moves, start, end)
}

// A reply is one of the game's later moves, and one of the readings has it inside the drawing.
spec fn is_later_inside(
  sequel: Sequel,
  drawn: Drawing,
  readings: [Reading],
  origin: Cell,
  made: Int,
  moves: [Cell],
) -> Bool {
  if sequel is :played(move, cell) {
    0 <= made < move <= moves.size and moves[move - 1] == cell and any reading in readings {
      laid = reading.placed_at(row_of(origin), column_of(origin))
      is_inside(drawn, laid.over(row_of(cell), column_of(cell)))
    }
  }
}
