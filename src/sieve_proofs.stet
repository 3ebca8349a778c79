// Why the times that the sieve compares never rule out a place where the shape appears.
part of sieve

// It asks for a stone only where the pattern does, and for a gap only where that has an empty cell.
spec fn Outline.is_of(self, pattern: Pattern) -> Bool {
  opaque

  has_its_stones = every stone in @stones {
    any probe in pattern.required { stone == 16 * probe.row + probe.column }
  }

  has_its_gaps = every gap in @gaps {
    any probe in pattern.forbidden {
      probe.layer is :either and gap == 16 * probe.row + probe.column
    }
  }

  @stones.size > 0 and has_its_stones and has_its_gaps
}

spec fn Outline.serves(self, wanted: Shape, bands: [Band], numbers: [Size]) -> Bool {
  every number in numbers {
    bands.get(number) is some(band)
      and band.quarter == @quarter
      and band.origins == @origins
      and wanted.variants.get(band.variant) is some(variant)
      and @is_of(variant.pattern)
  }
}

// No event came to a cell before its first time. If it was filled for good, that was by a move, and
// no event came to it afterward.
spec fn Times.are_of(self, events: Events) -> Bool {
  @are_first(events, 0) and @are_last(events, events.count)
}

spec fn Times.are_first(self, events: Events, from: Int) -> Bool {
  every event in max(from, 0)..Int(events.count) {
    every lane in 0..lanes { @first[lanes * events.cells[event][lane] + lane] <= event }
  }
}

spec fn Times.are_last(self, events: Events, done: u8) -> Bool {
  every slot in 0..table_size { is_last(events, done, slot, @for_good[slot]) }
}

spec fn is_last(events: Events, done: u8, slot: Size, time: u8) -> Bool {
  (cell, lane) = (slot / lanes, slot % lanes)
  time == too_late
    or (time < done
      and events.cells[time][lane] == cell
      and events.kinds[time][lane] == replay.a_move
      and every later in time + 1..done { events.cells[later][lane] != cell })
}

// Each stone was first played before any gap was filled for good.
spec fn Times.allow(self, outline: Outline, origin: Int, lane: Lane) -> Bool {
  opaque

  any time in 0..Int(too_late) {
    (every stone in outline.stones {
      @first.get(lanes * (origin + stone) + lane) is some(first) and first <= time
    })
      and every gap in outline.gaps {
        (@for_good.get(lanes * (origin + gap) + lane) else too_late) > time
      }
  }
}

proof fn appearance_is_allowed(
  times: Times,
  events: Events,
  outline: Outline,
  pattern: Pattern,
  origin: Size,
  lane: Lane,
  done: u8,
) {
  require times.are_of(events), outline.is_of(pattern), appears(pattern, origin, events, lane, done)
  claim times.allow(outline, origin, lane)

  time = min(done, events.count) - 1

  // Each stone had been played by the last event that was done.
  prove every stone in outline.stones {
    times.first.get(lanes * (origin + stone) + lane) is some(first) and first <= time
  }

  // A gap that had been filled for good by then wouldn't be empty.
  prove every gap in outline.gaps {
    (times.for_good.get(lanes * (origin + gap) + lane) else too_late) > time
  }
}
