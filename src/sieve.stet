// A second test, for shapes whose stones are in nearly every game. A shape can't appear at a place
// if one of its empty cells was filled for good before the last of its stones was first played.
//
// The replay would find that out too. This is quicker when the screening has left many places.
import masks
import ./grid { Cell, cell_at, cell_count }
import ./replay { Events }
import ./rows { Row, lanes }
import ./screen { Band, Kept, band_size }
import ./shape { Shape }

// The offsets of a variant's stones and empty cells, and some of its origins. The same test serves
// all the `bands` with this outline, whatever their colors.
data Outline { stones: List<Cell>, gaps: List<Cell>, quarter: screen.Quarter, origins: u64 }

// A search sieves a group when that looks quicker. Its findings are the same either way.
pub type Policy = when_it_pays | always | off

pub type Sieve { outlines: List<(Outline, List<Size>)>, cycles: Int, policy: Policy }

// Origins are tested this many at a time.
const run = 8

pub fn Sieve.new(wanted: Shape, bands: [Band], policy: Policy) -> Sieve {
  var outlines = Map<Outline, List<Size>>(), cycles = 0
  for number, band in bands {
    pattern = wanted.variants[band.variant].pattern
    stones = pattern.required.map(probe => cell_at(probe.row, probe.column))
    gaps = pattern.forbidden
      .filter(probe => probe.layer is :either)
      .map(probe => cell_at(probe.row, probe.column))
    if stones.is_empty() or gaps.is_empty() { continue }
    runs = band.origins.le_bytes().count(origins => origins != 0)
    outline = Outline { stones, gaps, quarter: band.quarter, origins: band.origins }
    if not outlines.has(outline) {
      cycles += runs * run * (outline.stones.size + outline.gaps.size + 5) / 2
    }

    outlines.get_or_insert(outline, []).push(number)
  }

  Sieve { outlines: outlines.map((outline, numbers) => (outline, numbers)), cycles, policy }
}

// Compares rough counts of cycles. The sieve usually saves the replay about two places in three.
pub inline fn Sieve.pays(self, kept: [Kept], events: Size, plane_count: Size) -> Bool {
  if @policy is not :when_it_pays { return @policy is :always }
  if @outlines.is_empty() { return false }
  cycles_per_place = 8 + events * (18 + 6 * plane_count) / (2 * lanes)
  2 * estimate_places(kept) * cycles_per_place / 3 > @cycles + 3 * lanes * events
}

// It counts a quarter of the games, since vectors can count the bits of 16-bit words.
inline fn estimate_places(kept: [Kept]) -> Int {
  var counts = [u16(0); band_size], total = 0
  for games in kept {
    for at in 0..band_size { counts[at] +%= u16.wrap(u16.wrap(games[at]).count_ones()) }
  }

  for count in counts { total += count }
  4 * total
}

const too_late: u8 = 255

// For each cell and game, the event that first filled it, and the one that filled it for good. A
// run may reach past the board, from an origin where its shape doesn't fit.
pub type Times {
  first: [u8; (cell_count + run) * lanes] = [0; (cell_count + run) * lanes],
  for_good: [u8; (cell_count + run) * lanes] = [0; (cell_count + run) * lanes],
}

pub inline fn Times.new() -> Times { Times {} }

// The first times aren't cleared, since the screening only keeps places whose stones were played.
inline fn Times.note(edit self, events: Events) {
  @for_good.fill(too_late)
  for event in reverse 0..Int(events.count) {
    slots = slots_of(events.cells[event])
    for k in 0..lanes { @first[Int(slots[k] & 0x3fff)] = u8(event) }
  }

  for event in 0..Int(events.count) {
    slots = slots_of(events.cells[event])
    var times = rows.zeros
    for k in 0..lanes {
      times[k] = if events.kinds[event][k] == replay.a_move { u8(event) } else { too_late }
    }

    for k in 0..lanes { @for_good[Int(slots[k] & 0x3fff)] = times[k] }
  }
}

inline fn slots_of(cells: Row) -> [u16; lanes] {
  var slots = [u16(0); lanes]
  for k in 0..lanes { slots[k] = u16(cells[k]) * lanes + u16(k) }
  slots
}

pub inline fn Sieve.thin_out(self, events: Events, edit times: Times, edit kept: [Kept]) {
  times.note(events)
  for (outline, bands) in @outlines {
    var in_time = [u64(0); band_size]
    for start in 0..band_size by run {
      if u8.wrap(outline.origins >> start) == 0 { continue }
      origin = band_size * outline.quarter + start
      var complete = [rows.zeros; run], spoiled = [[too_late; lanes]; run]
      for stone in outline.stones {
        cells = times.first[lanes * (origin + stone)..][..lanes * run]
        for at in 0..run {
          for k in 0..lanes {
            complete[at][k] = max(complete[at][k], cells[lanes * at + k])
          }
        }
      }

      for gap in outline.gaps {
        cells = times.for_good[lanes * (origin + gap)..][..lanes * run]
        for at in 0..run {
          for k in 0..lanes { spoiled[at][k] = min(spoiled[at][k], cells[lanes * at + k]) }
        }
      }

      for at in 0..run {
        in_time[start + at] = masks.bitmask_x64(k => complete[at][k] < spoiled[at][k])
      }
    }

    for band in bands {
      edit games = kept[band]
      for at in 0..band_size { games[at] &= in_time[at] }
    }
  }
}
