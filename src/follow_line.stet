// Follows a line of play on from a sighting.
//
// A symmetric drawing has several readings at one place. Each move of the line leaves only the
// readings that put it on the cell that was named.
part of follow

// A move of a line, and the cell that the statistics count it at.
pub data Stage { move: Move, counted_at: Cell }

// Returns a place's readings before any line. X has the same color in them all.
fn first_readings(variant: Variant, origin: Cell) -> List<Reading> {
  spec fitting = readings_at(variant, origin)
  claim fitting.size > 0
  claim every reading in result {
    fitting.has(reading) and reading.swaps_colors == fitting[0].swaps_colors
  }

  var readings = variant.readings.filter(reading => has_origin(reading.origins, origin))
  swaps_colors = readings[0].swaps_colors
  readings.retain(reading => reading.swaps_colors == swaps_colors)
  readings
}

// Returns the cell of the board that a cell of the drawing lies on, unless it hangs off.
inline fn on_board(reading: Reading, origin: Cell, cell: Cell) -> Cell? {
  claim every under: Cell {
    (result == under) == lies_on(reading.placed_at(row_of(origin), column_of(origin)), cell, under)
  }

  offset = from_origin(reading, Point { row: row_of(cell), column: column_of(cell) })
  row = try Coordinate.of(row_of(origin) + offset.row)
  column = try Coordinate.of(column_of(origin) + offset.column)
  grid.cell_at(row, column)
}

inline fn spot_among(drawn: Drawing, readings: [Reading], origin: Cell, cell: Cell) -> Spot {
  spot_for(drawn, readings, Point {
    row: row_of(cell) - row_of(origin),
    column: column_of(cell) - column_of(origin),
  })
}

// A place, and the readings of it that some game may have left after part of a line.
data Branch { origin: Cell, readings: List<Reading> }

// Returns the cells of the board that a cell of the drawing may lie on, in order.
fn Branch.cells_under(self, cell: Cell) -> List<Cell> {
  var cells = @readings.filter_map(reading => on_board(reading, @origin, cell))
  cells.sort()
  cells.dedup()
  cells
}

fn Branch.after(self, drawn: Drawing, stage: Stage) -> List<Branch> {
  @cells_under(stage.move.cell)
    .filter(cell => spot_among(drawn, @readings, @origin, cell).cell == stage.counted_at)
    .map(cell => Branch {
      origin: @origin,
      readings: @readings.filter(reading => on_board(reading, @origin, stage.move.cell) == cell),
    })
}

fn first_branches(wanted: Shape) -> List<Branch> {
  var branches = List<Branch>()
  for variant in wanted.variants {
    grid.each_cell(variant.origins, origin => {
      branches.push(Branch { origin, readings: first_readings(variant, origin) })
    })
  }

  branches
}

// Returns the first of the cells that are always counted together with this one. It isn't enough
// that they are at some places, as when a drawing of one edge lies in a corner.
fn first_alike(drawn: Drawing, branches: [Branch], named: Cell) -> Cell {
  for cell in 0..named {
    if column_of(cell) < drawn.width
        and branches.all(branch => branch.cells_under(cell) == branch.cells_under(named)) {
      return cell
    }
  }

  named
}

pub fn stages_of(wanted: Shape, line: [Move]) -> List<Stage> {
  claim result.size == line.size and every at, stage in result { stage.move == line[at] }

  if line.is_empty() { return [] }

  var stages = List<Stage>(), branches = first_branches(wanted), named = Set<Cell>()
  for move in line {
    // All the readings that are left agree on a cell that was named before.
    if named.has(move.cell) {
      stages.push(Stage { move, counted_at: move.cell })
      continue
    }

    stage = Stage { move, counted_at: first_alike(wanted.drawing, branches, move.cell) }
    branches = branches.flat_map(branch => branch.after(wanted.drawing, stage))
    named.add(move.cell)
    stages.push(stage)
  }

  stages
}

// Says whether the statistics would count a game's move, at this spot, in the stage's row.
pub inline fn Stage.counts(self, move: Size, spot: Spot) -> Bool {
  spot.cell == @counted_at and player_of(mover(move - 1), spot.x_color) == @move.player
}

// A game, with the stones that its moves captured, in order.
pub data Played { moves: [Cell], captures: [Capture], outcome: Outcome }

// Returns none unless the game goes on to play the whole line.
pub fn Places.match_after(
  self,
  wanted: Shape,
  stages: [Stage],
  sighting: Sighting,
  game: Played,
) -> Match? {
  spec listed_at = place_of(sighting.variant, sighting.origin)

  // The drawing has a placement at the place, in the listed orientation and colors, in which the
  // game played the line. The reply and the winner are given in that same placement.
  claim if result is some(found) {
    found.sighting == sighting and any laid: Placement {
      lies_at(wanted, laid, listed_at)
        and has_played(laid, stages, stages.size, game.moves, sighting.move, found.move)
        and found.is_read_as(laid, game.moves, game.outcome)
    }
  }

  // X has the color that it has without a line.
  claim if result is some(found) and @are_for(wanted) { found.x_color == @usual(listed_at).x_color }

  drawn = wanted.drawing
  origin = sighting.origin
  place = place_of(sighting.variant, origin)
  var readings = first_readings(wanted.variants[sighting.variant], origin), made = sighting.move
  spec fitting = readings_at(wanted.variants[sighting.variant], origin)
  spec (top, left) = (row_of(origin), column_of(origin))
  for done, stage in stages {
    invariant sighting.move <= made
    invariant every reading in readings {
      fitting.has(reading) and reading.swaps_colors == fitting[0].swaps_colors
    }

    invariant every reading in readings {
      has_played(reading.placed_at(top, left), stages, done, game.moves, sighting.move, made)
    }

    sequel = @sequel_among(drawn, readings, place, stages[..done], made, game)
    :played(move, cell) = sequel else return none
    if not stage.counts(move, spot_among(drawn, readings, origin, cell)) { return none }
    readings.retain(reading => on_board(reading, origin, stage.move.cell) == cell)
    prove every reading in readings {
      has_played(reading.placed_at(top, left), stages, done + 1, game.moves, sighting.move, move)
    } by {
      laid = reading.placed_at(top, left)
      one_more_is_played(laid, stages, done, game.moves, sighting.move, made, move)
    }

    made = move
  }

  sequel = @sequel_among(drawn, readings, place, stages, made, game)
  found = read_among(drawn, readings, sighting, made, sequel, game)
  prove every reading in readings { lies_at(wanted, reading.placed_at(top, left), place) } by {
    reading_lies_at(wanted, reading, place)
  }

  prove if @are_for(wanted) { found.x_color == @usual(place).x_color } by {
    spot_is_in_table(wanted, self, place, 0)
  }

  found
}

inline fn read_among(
  drawn: Drawing,
  readings: [Reading],
  sighting: Sighting,
  made: Size,
  sequel: Sequel,
  game: Played,
) -> Match {
  proved require every reading in readings { reading.swaps_colors == readings[0].swaps_colors }
  proved require is_later_inside(sequel, drawn, readings, sighting.origin, made, game.moves)
  claim result.sighting == sighting and result.move == made
  claim any reading in readings {
    laid = reading.placed_at(row_of(sighting.origin), column_of(sighting.origin))
    result.is_read_as(laid, game.moves, game.outcome)
  }

  read_match(sighting, made, sequel, game.outcome, spot_outside(readings[0]), cell => {
    spot_among(drawn, readings, sighting.origin, cell)
  })
}

// Finds what came after a game's first `made` moves, which played the stages that are `done`.
inline fn Places.sequel_among(
  self,
  drawn: Drawing,
  readings: [Reading],
  place: Place,
  done: [Stage],
  made: Size,
  game: Played,
) -> Sequel {
  claim is_later_inside(result, drawn, readings, origin_of(place), made, game.moves)

  later = game.captures[game.captures.partition_point(capture => capture.move <= made)..]
  sequel_after(made, game.moves, later, cell => {
    // Most cells are outside however the place is read, and the table is quick to say so.
    if @spot_at(place, cell).role is :outside { return :outside }
    spot = spot_among(drawn, readings, origin_of(place), cell)
    if spot.role is :open and done.any(stage => stage.move.cell == spot.cell) {
      :stone
    } else {
      spot.role
    }
  })
}
