// The quick screening, for 64 games at once. It keeps the places where every stone of the shape was
// played at some time. It ignores the cells that have to be free, since a cell that was filled may
// have been free earlier or later.
import masks
import ./batch { Group }
import ./grid { Cell, cell_count }
import ./shape { Probe, Shape }

// A shape has at most 8 orientations in 2 colorings.
pub const most_places = 16 * cell_count

// A variant's number and an origin.
pub type Place = u16

pub inline fn variant_of(place: Place) -> u8 { u8(place >> 8) }
pub inline fn origin_of(place: Place) -> Cell { u8.wrap(place) }

// The first `count` places are those where the shape may appear, in order. Each has a bit for each
// game in which it may.
pub data Survivors {
  count: Size = 0,
  places: [Place; most_places] = [0; most_places],
  games: [u64; most_places] = [0; most_places],
}

// The games' masks for each Layer, one after another. A probe may look past the last of them, from
// an origin where its shape doesn't fit.
pub type Layers = [u64; 4 * cell_count]

// Origins are tested four rows at a time.
const band_size = 64

type Band = Int where 0 <= it < cell_count / band_size

// Returns a bit for each game that isn't ruled out.
pub inline fn screen(
  wanted: Shape,
  group: Group,
  edit layers: Layers,
  edit kept: Survivors,
) -> u64 {
  saved = group.masks()
  for cell in 0..cell_count {
    (black, white) = (saved.load_le64(8 * cell), saved.load_le64(8 * (cell_count + cell)))
    layers[cell] = black
    layers[cell_count + cell] = white
    layers[2 * cell_count + cell] = black | white
  }

  every_game = u64.max_value() >> (64 - group.count)
  var count: Size = 0, in_any: u64 = 0
  for number, variant in wanted.variants {
    for band in 0..cell_count / band_size {
      var origins: u64 = 0
      for row in 0..4 {
        origins |= u64(variant.origins[4 * band + row]) << (16 * row)
      }

      if origins == 0 { continue }
      games = games_with(variant.pattern.required, layers, band, every_game)
      origins &= masks.bitmask_x64(at => games[at] != 0)
      while origins != 0 {
        at = origins.trailing_zeros()
        origins &= origins - 1
        kept.places[count] = u16(cell_count * number + band_size * band + at)
        kept.games[count] = games[at]
        in_any |= games[at]
        count += 1
      }
    }
  }

  kept.count = count
  in_any
}

// For each origin in a band, returns the games that ever had each of the stones.
inline fn games_with(
  stones: [Probe],
  layers: Layers,
  band: Band,
  every_game: u64,
) -> [u64; band_size] {
  var games = [every_game; band_size]
  for probe in stones {
    first = cell_count * Int(probe.layer) + 16 * probe.row + probe.column + band_size * band
    for at in 0..band_size { games[at] &= layers[first + at] }
  }

  games
}
