// Finds a shape in one game: a quick screening of its masks, and then a replay.
//
// Both test a pattern at all 256 origins at once. Each probe shifts a bitboard, so that the cell
// that it looks at lies on the origin, and ands that with the origins that are left.
import ./board { Board, mover }
import ./games { Masks }
import ./grid { Bitboard, Cell, cell_at, column_of, each_bit, has_bit, row_of, side }
import ./shape { Pattern, Probe, Shape }

// A bitboard for each Layer. The empty rows below it let one load do a shift by rows.
type Layers = [[u16; 2 * side]; 3]

inline fn layers_of(stones: [Bitboard; 2]) -> Layers {
  var layers = [[u16(0); 2 * side]; 3]
  for row in 0..side {
    layers[0][row] = stones[0][row]
    layers[1][row] = stones[1][row]
    layers[2][row] = stones[0][row] | stones[1][row]
  }

  layers
}

inline fn seen_by(probe: Probe, layers: Layers, row: grid.Line) -> u16 {
  layers[Int(probe.layer)][row + probe.row] >> probe.column
}

inline fn keep_filled(origins: Bitboard, probes: [Probe], layers: Layers) -> Bitboard {
  var kept = origins
  for probe in probes {
    for row in 0..side { kept[row] &= seen_by(probe, layers, row) }
  }

  kept
}

inline fn keep_unfilled(origins: Bitboard, probes: [Probe], layers: Layers) -> Bitboard {
  var kept = origins
  for probe in probes {
    for row in 0..side { kept[row] &= ~seen_by(probe, layers, row) }
  }

  kept
}

inline fn is_empty(cells: Bitboard) -> Bool {
  var merged: u16 = 0
  for row in 0..side { merged |= cells[row] }
  merged == 0
}

// The origins at which a variant may yet appear in a game.
pub data Candidate { variant: Size, origins: Bitboard }

// Lists the places where every stone of the shape was played at some time. It ignores the cells
// that have to be free, since a cell that was filled may have been free earlier or later.
pub simd fn screen(wanted: Shape, masks: Masks, edit candidates: List<Candidate>) {
  ever_filled = layers_of(masks)
  candidates.clear()
  for index, variant in wanted.variants {
    origins = keep_filled(variant.origins, variant.pattern.required, ever_filled)
    if not is_empty(origins) { candidates.push(Candidate { variant: index, origins }) }
  }
}

// A variant's first appearance at an origin, once `move` moves had been made.
pub data Sighting { move: Size, variant: Size, origin: Cell }

// Lists where and when the candidates appear, in order of time. It uses up their origins.
pub simd fn replay(
  wanted: Shape,
  moves: [Cell],
  edit candidates: List<Candidate>,
  edit sightings: List<Sighting>,
) {
  var position = Board.new()
  useful = useful_moves(wanted, candidates)
  sightings.clear()
  for made in 0..=moves.size {
    if made > 0 {
      color = mover(made - 1)
      cell = moves[made - 1]
      captured = position.play(color, cell)

      // A move can only complete the shape by adding one of its stones, or by freeing a cell.
      is_useful = has_bit(useful[Int(color)][row_of(cell)], column_of(cell))
      if captured == 0 and not is_useful { continue }
    }

    stones = layers_of(position.rows)
    for edit candidate in candidates {
      found = matches(wanted.variants[candidate.variant].pattern, candidate.origins, stones)
      if is_empty(found) { continue }
      for row in 0..side {
        candidate.origins[row] &= ~found[row]
        each_bit(found[row], column => {
          sightings.push(Sighting {
            move: made,
            variant: candidate.variant,
            origin: cell_at(row, column),
          })
        })
      }
    }
  }
}

// Returns, for each color, the cells where some candidate needs its stone.
inline fn useful_moves(wanted: Shape, candidates: [Candidate]) -> [Bitboard; 2] {
  var needed: Layers = [[0; 2 * side]; 3], useful = [grid.no_cells; 2]
  for candidate in candidates {
    for probe in wanted.variants[candidate.variant].pattern.required {
      edit layer = needed[Int(probe.layer)]
      for row in 0..side {
        layer[row + probe.row] |= candidate.origins[row] <<% probe.column
      }
    }
  }

  for row in 0..side {
    useful[0][row] = needed[0][row] | needed[2][row]
    useful[1][row] = needed[1][row] | needed[2][row]
  }

  useful
}

inline fn matches(pattern: Pattern, origins: Bitboard, stones: Layers) -> Bitboard {
  keep_unfilled(keep_filled(origins, pattern.required, stones), pattern.forbidden, stones)
}
