// Finds a shape in a game that's too long for a lane: a quick screening of its masks, and then a
// replay.
//
// Both test a pattern at all 256 origins at once. Each probe shifts a bitboard, so that the cell
// that it looks at lies on the origin, and ands that with the origins that are left.
import ./board { Board, mover }
import ./follow { Capture, Sighting }
import ./grid { Bitboard, Cell, column_of, each_cell, has, has_bit, row_of, side, without }
import ./masked_games { Masks }
import ./shape { Pattern, Probe, Shape }

// A bitboard for each Layer. The empty rows below it let one load do a shift by rows.
type Layers = [[u16; 2 * side]; 3]

inline fn layers_of(stones: [Bitboard; 2]) -> Layers {
  claim holds(result, stones)

  var layers = [[u16(0); 2 * side]; 3]
  for row in 0..side {
    layers[0][row] = stones[0][row]
    layers[1][row] = stones[1][row]
    layers[2][row] = stones[0][row] | stones[1][row]
  }

  layers
}

inline fn seen_by(probe: Probe, layers: Layers, row: grid.Coordinate) -> u16 {
  layers[Int(probe.layer)][row + probe.row] >> probe.column
}

inline fn keep_filled(origins: Bitboard, probes: [Probe], layers: Layers) -> Bitboard {
  claim every row in 0..side {
    every column in 0..side {
      has(result, row, column)
        == (has(origins, row, column)
          and every probe in probes { has_bit(seen_by(probe, layers, row), column) })
    }
  }

  var kept = origins
  for probe in probes {
    for row in 0..side { kept[row] &= seen_by(probe, layers, row) }
  }

  kept
}

inline fn keep_unfilled(origins: Bitboard, probes: [Probe], layers: Layers) -> Bitboard {
  claim every row in 0..side {
    every column in 0..side {
      has(result, row, column)
        == (has(origins, row, column)
          and every probe in probes { not has_bit(seen_by(probe, layers, row), column) })
    }
  }

  var kept = origins
  for probe in probes {
    for row in 0..side { kept[row] &= ~seen_by(probe, layers, row) }
  }

  kept
}

inline fn is_empty(cells: Bitboard) -> Bool {
  claim result == every row in 0..side { cells[row] == 0 }

  var merged: u16 = 0
  for row in 0..side { merged |= cells[row] }
  merged == 0
}

// The origins at which a variant may yet appear in a game.
pub data Candidate { variant: Size, origins: Bitboard }

// Lists the places where every stone of the shape was played at some time. It ignores the cells
// that have to be free, since a cell that was filled may have been free earlier or later.
pub simd fn screen(wanted: Shape, masks: Masks, edit candidates: List<Candidate>) {
  claim every index, variant in wanted.variants {
    every row in 0..side {
      every column in 0..side {
        is_listed(candidates, index, row, column)
          == (has(variant.origins, row, column)
            and has_all(masks, variant.pattern.required, row, column))
      }
    }
  }

  ever_filled = layers_of(masks)
  candidates.clear()
  for index, variant in wanted.variants {
    invariant every candidate in candidates { candidate.variant < index }
    invariant every done in 0..index {
      every row in 0..side {
        every column in 0..side {
          is_listed(candidates, done, row, column)
            == (has(wanted.variants[done].origins, row, column)
              and has_all(masks, wanted.variants[done].pattern.required, row, column))
        }
      }
    }

    origins = keep_filled(variant.origins, variant.pattern.required, ever_filled)
    if not is_empty(origins) { candidates.push(Candidate { variant: index, origins }) }
  }
}

// What a replay saw. Both lists are in order of time.
pub data Observations { sightings: List<Sighting> = [], captures: List<Capture> = [] }

// Finds where and when the candidates appear. It uses up their origins.
pub simd fn replay(
  wanted: Shape,
  moves: [Cell],
  edit candidates: List<Candidate>,
  edit seen: Observations,
) {
  var position = Board.new()
  useful = useful_moves(wanted, candidates)
  seen.sightings.clear()
  seen.captures.clear()
  for made in 0..=moves.size {
    if made > 0 {
      color = mover(made - 1)
      cell = moves[made - 1]
      enemy_before = position.rows[Int(color.other())]
      captured = position.play(color, cell)
      if captured > 0 {
        each_cell(without(enemy_before, position.rows[Int(color.other())]), taken => {
          seen.captures.push(Capture { move: made, cell: taken })
        })
      }

      // A move can only complete the shape by adding one of its stones, or by freeing a cell.
      is_useful = has_bit(useful[Int(color)][row_of(cell)], column_of(cell))
      if captured == 0 and not is_useful { continue }
    }

    stones = layers_of(position.rows)
    for edit candidate in candidates {
      found = matches(wanted.variants[candidate.variant].pattern, candidate.origins, stones)
      if is_empty(found) { continue }
      candidate.origins = without(candidate.origins, found)
      each_cell(found, origin => {
        seen.sightings.push(Sighting { move: made, variant: candidate.variant, origin })
      })
    }
  }
}

// Returns, for each color, the cells where some candidate needs its stone.
inline fn useful_moves(wanted: Shape, candidates: [Candidate]) -> [Bitboard; 2] {
  var needed: Layers = [[0; 2 * side]; 3], useful = [grid.no_cells; 2]
  for candidate in candidates {
    for probe in wanted.variants[candidate.variant].pattern.required {
      edit layer = needed[Int(probe.layer)]
      for row in 0..side {
        layer[row + probe.row] |= candidate.origins[row] <<% probe.column
      }
    }
  }

  for row in 0..side {
    useful[0][row] = needed[0][row] | needed[2][row]
    useful[1][row] = needed[1][row] | needed[2][row]
  }

  useful
}

inline fn matches(pattern: Pattern, origins: Bitboard, stones: Layers) -> Bitboard {
  var kept = keep_filled(origins, pattern.required, stones)

  // A large drawing is mostly free cells, and the first few usually settle it.
  for probes in pattern.forbidden.chunks(8) {
    if is_empty(kept) { break }
    kept = keep_unfilled(kept, probes, stones)
  }

  kept
}

spec fn holds(layers: Layers, stones: [Bitboard; 2]) -> Bool {
  every row in 0..2 * side {
    layers[0][row] == (if row < side { stones[0][row] } else { 0 })
      and layers[1][row] == (if row < side { stones[1][row] } else { 0 })
      and layers[2][row] == layers[0][row] | layers[1][row]
  }
}

// Says whether a probe finds its stone, when the pattern's origin is at this row and column.
pub spec fn finds(stones: [Bitboard; 2], probe: Probe, row: Int, column: Int) -> Bool {
  black = has(stones[0], row + probe.row, column + probe.column)
  white = has(stones[1], row + probe.row, column + probe.column)
  match probe.layer {
    :black => black
    :white => white
    :either => black or white
  }
}

spec fn has_all(stones: [Bitboard; 2], probes: [Probe], row: Int, column: Int) -> Bool {
  every probe in probes { finds(stones, probe, row, column) }
}

pub spec fn is_listed(candidates: [Candidate], variant: Int, row: Int, column: Int) -> Bool {
  any candidate in candidates {
    candidate.variant == variant and has(candidate.origins, row, column)
  }
}
