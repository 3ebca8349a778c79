// A second test, for shapes whose stones are in nearly every game. A shape can't appear at a place
// if one of its empty cells was filled for good before the last of its stones was first played.
//
// The replay would find that out too. This is quicker when the screening has left many places.
part sieve_proofs

import masks
import ./grid { Cell, cell_at, cell_count }
import ./replay { Events }
import ./rows { Lane, Row, lanes }
import ./screen { Band, Kept, band_size, has_lane }
import ./shape { Pattern, Shape }

// The offsets of a variant's stones and empty cells, and some of its origins. The same test serves
// all the `bands` with this outline, whatever their colors.
data Outline { stones: List<Cell>, gaps: List<Cell>, quarter: screen.Quarter, origins: u64 }

// A search sieves a group when that looks quicker. Its findings are the same either way.
pub type Policy = when_it_pays | always | off

pub type Sieve { outlines: List<(Outline, List<Size>)>, cycles: Int, policy: Policy }

// Origins are tested this many at a time.
const run = 8

pub fn Sieve.new(wanted: Shape, bands: [Band], policy: Policy) -> Sieve {
  claim result.is_for(wanted, bands)

  var outlines = Map<Outline, List<Size>>(), cycles = 0
  for number, band in bands {
    invariant every outline, numbers in outlines { outline.serves(wanted, bands, numbers) }

    pattern = wanted.variants[band.variant].pattern
    stones = pattern.required.map(probe => cell_at(probe.row, probe.column))
    gaps = pattern.forbidden
      .filter(probe => probe.layer is :either)
      .map(probe => cell_at(probe.row, probe.column))
    if stones.is_empty() or gaps.is_empty() { continue }
    runs = band.origins.le_bytes().count(origins => origins != 0)
    outline = Outline { stones, gaps, quarter: band.quarter, origins: band.origins }
    prove outline.is_of(pattern)
    if not outlines.has(outline) {
      cycles += runs * run * (outline.stones.size + outline.gaps.size + 5) / 2
    }

    outlines.get_or_insert(outline, []).push(number)
  }

  Sieve { outlines: outlines.map((outline, numbers) => (outline, numbers)), cycles, policy }
}

pub spec fn Sieve.is_for(self, wanted: Shape, bands: [Band]) -> Bool {
  every entry in @outlines { entry.0.serves(wanted, bands, entry.1) }
}

// Compares rough counts of cycles. The sieve usually saves the replay about two places in three.
pub inline fn Sieve.pays(self, kept: [Kept], events: Size, plane_count: Size) -> Bool {
  if @policy is not :when_it_pays { return @policy is :always }
  if @outlines.is_empty() { return false }
  cycles_per_place = 8 + events * (18 + 6 * plane_count) / (2 * lanes)
  2 * estimate_places(kept) * cycles_per_place / 3 > @cycles + 3 * lanes * events
}

// It counts a quarter of the games, since vectors can count the bits of 16-bit words.
inline fn estimate_places(kept: [Kept]) -> Int {
  var counts = [u16(0); band_size], total = 0
  for games in kept {
    for at in 0..band_size { counts[at] +%= u16.wrap(u16.wrap(games[at]).count_ones()) }
  }

  for count in counts { total += count }
  4 * total
}

const too_late: u8 = 255

// For each cell and game, the event that first filled it, and the one that filled it for good. A
// run may reach past the board, from an origin where its shape doesn't fit.
pub type Times { first: Table = [0; table_size], for_good: Table = [0; table_size] }

const table_size = (cell_count + run) * lanes

type Table = [u8; table_size]

pub inline fn Times.new() -> Times { Times {} }

// The first times aren't cleared, since the screening only keeps places whose stones were played.
inline fn Times.note(edit self, events: Events) {
  claim @are_of(events)

  @for_good.fill(too_late)
  for event in reverse 0..Int(events.count) {
    invariant @are_first(events, event)

    write_times(edit @first, events.cells[event], [u8(event); lanes])
  }

  for event in 0..Int(events.count) {
    invariant @are_last(events, u8(event))

    var times = rows.zeros
    for k in 0..lanes {
      times[k] = if events.kinds[event][k] == replay.a_move { u8(event) } else { too_late }
    }

    write_times(edit @for_good, events.cells[event], times)
  }
}

// Sets each game's time for one cell.
inline fn write_times(edit table: Table, cells: Row, times: Row) {
  claim every slot in 0..table.size {
    table[slot]
      == if slot / lanes == cells[slot % lanes] { times[slot % lanes] } else { (old table)[slot] }
  }

  var slots = [u16(0); lanes]
  for k in 0..lanes { slots[k] = u16(cells[k]) * lanes + u16(k) }
  for k in 0..lanes {
    invariant every slot in 0..table.size {
      table[slot]
        == if slot % lanes < k and slot / lanes == cells[slot % lanes] {
          times[slot % lanes]
        } else {
          (old table)[slot]
        }
    }

    table[Int(slots[k] & 0x3fff)] = times[k]
  }
}

// After some of a game's events, the pattern's stones are all there and its empty cells are empty.
// Their colors don't matter here.
pub spec fn appears(pattern: Pattern, origin: Int, events: Events, lane: Lane, done: Int) -> Bool {
  (every probe in pattern.required {
    events.is_filled(lane, done, origin + 16 * probe.row + probe.column)
  })
    and every probe in pattern.forbidden {
      probe.layer is not :either
        or not events.is_filled(lane, done, origin + 16 * probe.row + probe.column)
    }
}

// For a run of origins, returns the games in which the outline may appear.
inline fn Times.test_run(self, outline: Outline, origin: Size, edit in_time: [u64]) {
  require in_time.size == run
  claim every at in 0..run {
    every lane in 0..lanes {
      if @allow(outline, origin + at, lane) { has_lane(in_time[at], lane) }
    }
  }

  var complete = [rows.zeros; run], spoiled = [[too_late; lanes]; run]
  for stone in outline.stones {
    invariant every at in 0..run {
      every k in 0..lanes {
        complete[at][k] == 0 or any earlier in outline.stones {
          @first.get(lanes * (origin + at + earlier) + k) == complete[at][k]
        }
      }
    }

    keep_later(edit complete, @first[lanes * (origin + stone)..][..lanes * run])
  }

  for gap in outline.gaps {
    invariant every at in 0..run {
      every k in 0..lanes {
        spoiled[at][k] == too_late or any earlier in outline.gaps {
          @for_good.get(lanes * (origin + at + earlier) + k) == spoiled[at][k]
        }
      }
    }

    keep_earlier(edit spoiled, @for_good[lanes * (origin + gap)..][..lanes * run])
  }

  for at in 0..run {
    in_time[at] = masks.bitmask_x64(k => complete[at][k] < spoiled[at][k])
  }
}

inline fn keep_later(edit kept: [Row; run], times: [u8]) {
  require times.size == lanes * run
  claim every at in 0..run {
    every k in 0..lanes { kept[at][k] == max((old kept)[at][k], times[lanes * at + k]) }
  }

  for at in 0..run {
    for k in 0..lanes { kept[at][k] = max(kept[at][k], times[lanes * at + k]) }
  }
}

inline fn keep_earlier(edit kept: [Row; run], times: [u8]) {
  require times.size == lanes * run
  claim every at in 0..run {
    every k in 0..lanes { kept[at][k] == min((old kept)[at][k], times[lanes * at + k]) }
  }

  for at in 0..run {
    for k in 0..lanes { kept[at][k] = min(kept[at][k], times[lanes * at + k]) }
  }
}

inline fn Times.test_band(self, outline: Outline) -> Kept {
  claim every at in 0..band_size {
    every lane in 0..lanes {
      if has_lane(outline.origins, at) and @allow(outline, band_size * outline.quarter + at, lane) {
        has_lane(result[at], lane)
      }
    }
  }

  var in_time = [u64(0); band_size]
  for number in 0..band_size / run {
    start = run * number
    if is_run_empty(outline.origins, start) { continue }
    @test_run(outline, band_size * outline.quarter + start, edit in_time[start..start + run])
  }

  in_time
}

inline fn is_run_empty(origins: u64, start: Lane) -> Bool {
  claim every at in 0..band_size {
    not (result and start <= at < start + run and has_lane(origins, at))
  } by bits

  u8.wrap(origins >> start) == 0
}

// The variant is at this origin of its band, at some time in a game.
pub spec fn ever_appears(wanted: Shape, band: Band, at: Lane, events: Events, lane: Lane) -> Bool {
  opaque

  has_lane(band.origins, at)
    and wanted.variants.get(band.variant) is some(variant)
    and any done: u8 {
      appears(variant.pattern, band_size * band.quarter + at, events, lane, done)
    }
}

// Places have only been dropped, and none at which the shape appears.
pub spec fn is_thinned(
  kept: [Kept],
  before: [Kept],
  wanted: Shape,
  bands: [Band],
  events: Events,
) -> Bool {
  kept.size == before.size and every number in 0..min(bands.size, kept.size) {
    every at in 0..band_size {
      every lane in 0..lanes {
        if has_lane(before[number][at], lane) {
          has_lane(kept[number][at], lane)
            or not ever_appears(wanted, bands[number], at, events, lane)
        } else {
          not has_lane(kept[number][at], lane)
        }
      }
    }
  }
}

pub inline fn Sieve.thin_out(
  self,
  wanted: ProofOnly<Shape>,
  bands: ProofOnly<List<Band>>,
  events: Events,
  edit times: Times,
  edit kept: [Kept],
) {
  proved require @is_for(wanted, bands)
  claim is_thinned(kept, old kept, wanted, bands, events)

  times.note(events)
  for (outline, numbers) in @outlines {
    in_time = times.test_band(outline)
    for number in numbers {
      prove every at in 0..band_size {
        every lane in 0..lanes {
          if ever_appears(wanted, bands[number], at, events, lane) { has_lane(in_time[at], lane) }
        }
      } by {
        prove every done: u8 {
          if appears(
            wanted.variants[bands[number].variant].pattern,
            band_size * outline.quarter + at,
            events,
            lane,
            done,
          ) {
            times.allow(outline, band_size * outline.quarter + at, lane)
          }
        } by {
          appearance_is_allowed(
            times,
            events,
            outline,
            wanted.variants[bands[number].variant].pattern,
            band_size * outline.quarter + at,
            lane,
            done,
          )
        }
      }

      keep_both(edit kept[number], in_time)
    }
  }
}

inline fn keep_both(edit games: Kept, others: Kept) {
  claim every at in 0..band_size {
    every lane in 0..lanes {
      has_lane(games[at], lane) == (has_lane((old games)[at], lane) and has_lane(others[at], lane))
    }
  }

  for at in 0..band_size { games[at] &= others[at] }
}
