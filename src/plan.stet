// A shape as the tables that a replay in lanes needs.
//
// Each lane turns its game's board back, so that its variant lies as the drawing does. Then all the
// lanes look for the same pattern, and share these tables.
import ./follow
import ./grid { Cell, cell_at }
import ./rows { Row }
import ./shape { Probe, Shape }
import ./turn { Point }

// A byte of the bitboard that a lane keeps, which has a bit for each cell that the drawing asks
// about. The bit is set while the cell isn't as it's drawn, so the shape is there when none are.
//
// This byte's cells are within 63 of `first`, counting from the origin, and `bits` has theirs.
// A stone that comes or goes flips the bit if it's in `for_x` or `for_o`, whichever is its color.
pub data Plane { first: u8, bits: Row = rows.zeros, for_x: u8 = 0, for_o: u8 = 0, at_start: u8 = 0 }

// The last of a plane's `bits` stands for all other cells.
pub const elsewhere: u8 = 63

// How far the drawing may reach from the origin, however it's read.
pub data Reach { up: u8 = 0, down: u8 = 0, left: u8 = 0, right: u8 = 0 }

// The rows have a byte for each variant. To turn a cell back, exchange its row and column if the
// variant `transposes`, and then xor it with `flips`. `corners` has the offset from the variant's
// origin to the cell that becomes the drawing's.
pub data Plan {
  planes: List<Plane>,
  reach: Reach,
  needs_stones: Bool,
  transposes: Row = rows.zeros,
  swaps_colors: Row = rows.zeros,
  flips: Row = rows.zeros,
  corners: Row = rows.zeros,
}

pub inline fn transposed(cell: Cell) -> Cell { cell.rotate_left(4) }

pub fn Plan.new(wanted: Shape) -> Plan {
  as_drawn = wanted.variants[0].pattern
  var plan = Plan {
    planes: planes_of(as_drawn.required, as_drawn.forbidden),
    reach: reach_of(wanted),
    needs_stones: not as_drawn.required.is_empty(),
  }

  for number, variant in wanted.variants {
    reading = variant.readings[0]
    far = variant.pattern.far_corner()
    flip = cell_at(15 * Int(reading.turn.reverses_rows), 15 * Int(reading.turn.reverses_columns))
    plan.transposes[number] = if reading.turn.transposes { 0xff } else { 0 }
    plan.swaps_colors[number] = if reading.swaps_colors { 0xff } else { 0 }
    plan.flips[number] = if reading.turn.transposes { transposed(flip) } else { flip }
    plan.corners[number] = cell_at(far.row, far.column) & flip
  }

  plan
}

fn planes_of(required: [Probe], forbidden: [Probe]) -> List<Plane> {
  tests = required.map(probe => (probe, true)) + forbidden.map(probe => (probe, false))
  var planes = List<Plane>(), bit: u8 = 0
  for (probe, is_required) in tests.sorted_by(((it, _)) => cell_at(it.row, it.column)) {
    offset = cell_at(probe.row, probe.column)
    if bit == 0 or offset - planes[planes.size - 1].first >= elsewhere {
      planes.push(Plane { first: offset })
      bit = 1
    }

    edit plane = planes[planes.size - 1]
    plane.bits[offset - plane.first] = bit
    if probe.layer is not :white { plane.for_x |= bit }
    if probe.layer is not :black { plane.for_o |= bit }
    if is_required { plane.at_start |= bit }
    bit = bit <<% 1
  }

  planes
}

fn reach_of(wanted: Shape) -> Reach {
  last = Point { row: wanted.drawing.height - 1, column: wanted.drawing.width - 1 }
  var (up, down, left, right) = (0, 0, 0, 0)
  for reading in wanted.variants[0].readings {
    for corner in [Point { row: 0, column: 0 }, last] {
      Point { row, column } = follow.from_origin(reading, corner)
      (up, down) = (max(up, -row), max(down, row))
      (left, right) = (max(left, -column), max(right, column))
    }
  }

  Reach { up: u8(up), down: u8(down), left: u8(left), right: u8(right) }
}
