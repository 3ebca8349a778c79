// The quick screening, for 64 games at once. It keeps the places where every stone of the shape was
// played at some time. It ignores the cells that have to be free, since a cell that was filled may
// have been free earlier or later.
import ./grid { Cell, cell_count }
import ./rows { Lane, lanes }
import ./rules
import ./shape { Layer, Pattern, Probe, Shape }
import ./transcripts { Transcripts, moves_in }

// A group's masks have a word for each color and then each cell, with a bit for each game that ever
// had such a stone. So a game's masks take 64 bytes.
const mask_words = 2 * cell_count
pub const masks_size = 8 * mask_words

pub spec fn has_lane(word: u64, lane: Lane) -> Bool { (word >> lane) & 1 == 1 }

spec fn word_for(made: Size, cell: Cell) -> Int { cell_count * (made % 2) + cell }

// The masks have each of the game's moves, in its lane.
pub spec fn has_moves(saved: [u8], lane: Lane, moves: [Cell]) -> Bool {
  saved.size == masks_size
    and every made, cell in moves { has_lane(saved.load_le64(8 * word_for(made, cell)), lane) }
}

// The members are the positions of the games for each lane.
pub inline fn write_masks(played: Transcripts, members: [u32], edit saved: [u8]) {
  require members.size <= lanes, saved.size == masks_size
  claim every lane, game in members { has_moves(saved, lane, moves_in(played, game)) }

  var words = [u64(0); mask_words]
  for lane, game in members {
    invariant every done in 0..lane {
      every made, cell in moves_in(played, members[done]) {
        has_lane(words[word_for(made, cell)], done)
      }
    }

    add_game(played.moves_of(game), lane, edit words)
  }

  store_words(words, edit saved)
}

inline fn store_words(words: [u64; mask_words], edit saved: [u8]) {
  require saved.size == masks_size
  claim every at in 0..mask_words { saved.load_le64(8 * at) == words[at] }

  for at in 0..mask_words { saved.store_le64(8 * at, words[at]) }
}

inline fn add_game(moves: [Cell], lane: Lane, edit words: [u64; mask_words]) {
  claim every made, cell in moves { has_lane(words[word_for(made, cell)], lane) }
  claim every at in 0..mask_words {
    every other in 0..lanes {
      if has_lane((old words)[at], other) { has_lane(words[at], other) }
    }
  }

  for pair in 0..moves.size / 2 {
    words[moves[2 * pair]] = with_lane(words[moves[2 * pair]], lane)
    white = cell_count + Int(moves[2 * pair + 1])
    words[white] = with_lane(words[white], lane)
  }

  if moves.size % 2 == 1 {
    last = moves[moves.size - 1]
    words[last] = with_lane(words[last], lane)
  }
}

inline fn with_lane(word: u64, lane: Lane) -> u64 {
  claim every other in 0..lanes {
    has_lane(result, other) == (other == lane or has_lane(word, other))
  } by bits

  word | (u64(1) << lane)
}

// Origins are tested four rows at a time.
pub const band_size = 64

pub type Quarter = Int where 0 <= it < cell_count / band_size

// Four rows of a variant's origins, with a bit for each one where it fits.
pub data Band { variant: Size, quarter: Quarter, origins: u64 }

// A shape has at most 8 orientations in 2 colorings.
pub const most_bands = 16 * cell_count / band_size

// Every origin of every variant is in a band.
pub spec fn are_bands(bands: [Band], wanted: Shape) -> Bool {
  every number, variant in wanted.variants {
    every quarter in 0..4 {
      every at in 0..band_size {
        if grid.has(variant.origins, 4 * quarter + at / 16, at % 16) {
          any band in bands {
            band.variant == number and band.quarter == quarter and has_lane(band.origins, at)
          }
        }
      }
    }
  }
}

// The band has only origins of its variant.
pub spec fn Band.is_of(self, wanted: Shape) -> Bool {
  @variant < wanted.variants.size and every at in 0..band_size {
    if has_lane(@origins, at) {
      grid.has(wanted.variants[@variant].origins, 4 * @quarter + at / 16, at % 16)
    }
  }
}

pub proof fn origin_is_in_a_band(
  bands: [Band],
  wanted: Shape,
  number: Size,
  quarter: Quarter,
  at: Lane,
) {
  require are_bands(bands, wanted), number < wanted.variants.size
  require grid.has(wanted.variants[number].origins, 4 * quarter + at / 16, at % 16)
  claim any band in bands {
    band.variant == number and band.quarter == quarter and has_lane(band.origins, at)
  }
}

// Leaves out the bands where a variant can't be, as most are for a corner.
pub fn bands_of(wanted: Shape) -> List<Band> {
  claim are_bands(result, wanted)
  claim every band in result { band.is_of(wanted) }

  var bands = List<Band>()
  for number, variant in wanted.variants {
    for quarter in 0..4 {
      first = 4 * quarter
      origins = joined(
        variant.origins[first],
        variant.origins[first + 1],
        variant.origins[first + 2],
        variant.origins[first + 3],
      )
      if origins != 0 { bands.push(Band { variant: number, quarter, origins }) }
    }
  }

  bands
}

inline fn joined(first: u16, second: u16, third: u16, fourth: u16) -> u64 {
  claim every column in 0..16 {
    has_lane(result, column) == grid.has_bit(first, column)
      and has_lane(result, 16 + column) == grid.has_bit(second, column)
      and has_lane(result, 32 + column) == grid.has_bit(third, column)
      and has_lane(result, 48 + column) == grid.has_bit(fourth, column)
  } by bits

  u64(first) | (u64(second) << 16) | (u64(third) << 32) | (u64(fourth) << 48)
}

// For each origin in a band, a bit for each game in which the shape may appear there.
pub type Kept = [u64; band_size]

// The games' masks for each Layer, one after another. A probe may look past the last of them, from
// an origin where its shape doesn't fit.
pub type Layers = [u64; 4 * cell_count]

// Places are kept only at the bands' origins, and only for the first `count` games.
pub spec fn is_within(kept: [Kept], bands: [Band], count: Int) -> Bool {
  bands.size <= kept.size and every number, band in bands {
    every at in 0..band_size {
      every lane in 0..lanes {
        if has_lane(kept[number][at], lane) { has_lane(band.origins, at) and lane < count }
      }
    }
  }
}

// Screens a group of `count` games, and returns a bit for each one that isn't ruled out.
pub inline fn screen(
  wanted: Shape,
  bands: [Band],
  saved: [u8],
  count: Size,
  edit layers: Layers,
  edit kept: [Kept],
) -> u64 {
  require 1 <= count <= lanes, saved.size == masks_size
  claim every number, band in bands {
    every at in 0..band_size {
      every lane in 0..count {
        if may_appear(wanted.variants[band.variant].pattern.required, band, at, saved, lane) {
          has_lane(kept[number][at], lane) and has_lane(result, lane)
        }
      }
    }
  }

  claim is_within(kept, bands, count)

  fill_layers(saved, edit layers)
  every_game = first_lanes(count)
  var passed: u64 = 0
  for number, band in bands {
    games = games_with(wanted.variants[band.variant].pattern.required, layers, band, every_game)
    kept[number] = games
    passed |= any_of(games)
  }

  passed
}

pub inline fn first_lanes(count: Size) -> u64 {
  require 1 <= count <= lanes
  claim every lane in 0..lanes { has_lane(result, lane) == (lane < count) } by bits

  u64.max_value() >> (lanes - count)
}

inline fn any_of(games: Kept) -> u64 {
  claim every at in 0..band_size {
    every lane in 0..lanes {
      if has_lane(games[at], lane) { has_lane(result, lane) }
    }
  }

  var merged: u64 = 0
  for at in 0..band_size { merged |= games[at] }
  merged
}

spec fn mask_of(saved: [u8], layer: Layer, cell: Int) -> u64 {
  black = saved.load_le64(8 * cell)
  white = saved.load_le64(8 * (cell_count + cell))
  match layer {
    :black => black
    :white => white
    :either => black | white
  }
}

inline fn fill_layers(saved: [u8], edit layers: Layers) {
  require saved.size == masks_size
  claim every cell in 0..cell_count {
    layers[cell] == mask_of(saved, :black, cell)
      and layers[cell_count + cell] == mask_of(saved, :white, cell)
      and layers[2 * cell_count + cell] == mask_of(saved, :either, cell)
  }

  for cell in 0..cell_count {
    (black, white) = (saved.load_le64(8 * cell), saved.load_le64(8 * (cell_count + cell)))
    layers[cell] = black
    layers[cell_count + cell] = white
    layers[2 * cell_count + cell] = black | white
  }
}

// Returns the cell that a probe looks at from a band's first origin.
inline fn first_cell(probe: Probe, band: Band) -> Int {
  band_size * band.quarter + 16 * probe.row + probe.column
}

// For each origin in a band, returns the games that ever had each of the stones.
inline fn games_with(stones: [Probe], layers: Layers, band: Band, every_game: u64) -> Kept {
  claim every at in 0..band_size {
    every lane in 0..lanes {
      has_lane(result[at], lane)
        == (has_lane(band.origins, at) and has_lane(every_game, lane) and every probe in stones {
          has_lane(layers[cell_count * Int(probe.layer) + first_cell(probe, band) + at], lane)
        })
    }
  }

  var games = [u64(0); band_size]
  origins = band.origins
  for at in 0..band_size {
    games[at] = if (origins >> at) & 1 == 1 { every_game } else { 0 }
  }

  for probe in stones {
    first = cell_count * Int(probe.layer) + first_cell(probe, band)
    for at in 0..band_size { games[at] &= layers[first + at] }
  }

  games
}

// The variant fits at this origin, and the game's masks have each of its stones.
pub spec fn may_appear(stones: [Probe], band: Band, at: Lane, saved: [u8], lane: Lane) -> Bool {
  has_lane(band.origins, at) and every probe in stones {
    first_cell(probe, band) + at < cell_count
      and has_lane(mask_of(saved, probe.layer, first_cell(probe, band) + at), lane)
  }
}

// If a pattern is on the board after some of a game's moves, the game's masks have its stones.
pub proof fn masks_have_pattern(
  pattern: Pattern,
  band: Band,
  at: Lane,
  saved: [u8],
  lane: Lane,
  moves: [Cell],
  made: Size,
) {
  spec (row, column) = (4 * band.quarter + at / 16, at % 16)

  require has_moves(saved, lane, moves),
    has_lane(band.origins, at),
    pattern.is_met(rules.position_at(moves, made), row, column)

  claim may_appear(pattern.required, band, at, saved, lane)

  prove every probe in pattern.required {
    first_cell(probe, band) + at < cell_count
      and has_lane(mask_of(saved, probe.layer, first_cell(probe, band) + at), lane)
  } by {
    cell = first_cell(probe, band) + at
    stone = rules.stone_at(rules.position_at(moves, made), row + probe.row, column + probe.column)
    prove cell == 16 * (row + probe.row) + column + probe.column
    rules.stone_was_played(moves, made, row + probe.row, column + probe.column)
    prove if stone is some(:black) { has_lane(saved.load_le64(8 * cell), lane) }
    prove if stone is some(:white) { has_lane(saved.load_le64(8 * (cell_count + cell)), lane) }
  }
}
