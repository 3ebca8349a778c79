// The quick screening, for 64 games at once. It keeps the places where every stone of the shape was
// played at some time. It ignores the cells that have to be free, since a cell that was filled may
// have been free earlier or later.
import ./batch { Group }
import ./grid { cell_count }
import ./shape { Probe, Shape }

// Origins are tested four rows at a time.
pub const band_size = 64

pub type Quarter = Int where 0 <= it < cell_count / band_size

// Four rows of a variant's origins, with a bit for each one where it fits.
pub data Band { variant: Size, quarter: Quarter, origins: u64 }

// A shape has at most 8 orientations in 2 colorings.
pub const most_bands = 16 * cell_count / band_size

// Leaves out the bands where a variant can't be, as most are for a corner.
pub fn bands_of(wanted: Shape) -> List<Band> {
  var bands = List<Band>()
  for number, variant in wanted.variants {
    for quarter in 0..4 {
      var origins: u64 = 0
      for row in 0..4 {
        origins |= u64(variant.origins[4 * quarter + row]) << (16 * row)
      }

      if origins != 0 { bands.push(Band { variant: number, quarter, origins }) }
    }
  }

  bands
}

// For each origin in a band, a bit for each game in which the shape may appear there.
pub type Kept = [u64; band_size]

// The games' masks for each Layer, one after another. A probe may look past the last of them, from
// an origin where its shape doesn't fit.
pub type Layers = [u64; 4 * cell_count]

// Returns a bit for each game that isn't ruled out.
pub inline fn screen(
  wanted: Shape,
  bands: [Band],
  group: Group,
  edit layers: Layers,
  edit kept: [Kept],
) -> u64 {
  saved = group.masks()
  for cell in 0..cell_count {
    (black, white) = (saved.load_le64(8 * cell), saved.load_le64(8 * (cell_count + cell)))
    layers[cell] = black
    layers[cell_count + cell] = white
    layers[2 * cell_count + cell] = black | white
  }

  every_game = u64.max_value() >> (64 - group.count)
  var in_any = [u64(0); 8]
  for number, band in bands {
    games = games_with(wanted.variants[band.variant].pattern.required, layers, band, every_game)
    kept[number] = games
    for part in 0..8 {
      for k in 0..8 { in_any[k] |= games[8 * part + k] }
    }
  }

  var passed: u64 = 0
  for k in 0..8 { passed |= in_any[k] }
  passed
}

// For each origin in a band, returns the games that ever had each of the stones.
inline fn games_with(stones: [Probe], layers: Layers, band: Band, every_game: u64) -> Kept {
  var games = [u64(0); band_size]
  origins = band.origins
  for at in 0..band_size {
    games[at] = if (origins >> at) & 1 == 1 { every_game } else { 0 }
  }

  for probe in stones {
    first = cell_count * Int(probe.layer) + 16 * probe.row + probe.column + band_size * band.quarter
    for at in 0..band_size { games[at] &= layers[first + at] }
  }

  games
}
