// Runs a search on all cores, and prints its matches in order and then its statistics.
import io
import ./lines { Lines }
import ./report
import ./search { Findings, Query, Totals }
import ./shape { Shape }
import ./source { Source }

// How many more matches may be listed. A core asks as it starts on a batch, so that it doesn't
// collect matches that won't be printed.
type Allowance { left: Int }

fn Allowance.get(self) -> Int { @left }
fn Allowance.set(edit self, left: Int) { @left = left }

locked port Room = Allowance { get, set }

// The first matches wait for this many batches or bytes, so that a small file with a mistake in it
// prints nothing but the mistake.
const batches_held = 32
const bytes_held = 1 << 16

type Listing {
  totals: Totals = Totals.new(),
  listed: Int = 0,
  batches: Int = 0,
  held: List<u8> = [],
}

fn Listing.add(edit self, totals: Totals, take new_lines: Lines, most_listed: Int) {
  count = min(new_lines.size(), most_listed - @listed)
  if count > 0 and @listed == 0 { @held.extend(report.match_heading()) }
  text = new_lines.numbered(@totals.games + 1, count)
  @listed += count
  @totals.add(totals)
  @batches += 1
  waiting = @held.size + text.size
  if waiting < (if @batches < batches_held { bytes_held } else { 1 }) {
    @held.extend(text)
  } else {
    @print(text)
  }
}

fn Listing.print(edit self, text: [u8]) {
  io.with_stdout(add => {
    add(@held)
    add(text)
  })

  @held.clear()
}

fn Listing.finish(take self, wanted: Shape) {
  unlisted = @totals.overall().matches() - @listed
  if @listed > 0 {
    @held.extend(if unlisted > 0 { "...and {unlisted.with_commas()} more.\n\n" } else { "\n" })
  }

  @print(report.summary(wanted.drawing, @totals))
}

pub fn print_search(wanted: Shape, take games: Source, most_listed: Int) {
  query = Query(wanted)
  corners = lines.far_corners(wanted)
  with Room = Allowance { left: most_listed } {
    listing = games.fold(
      Listing {},
      (take batch) => {
        Findings { totals, listed } = query.search(batch, Room.get())
        (totals, Lines(wanted, corners, listed))
      },
      (edit so_far, take found) => {
        (totals, new_lines) = take found
        has_lines = new_lines.size() > 0
        so_far.add(totals, new_lines, most_listed)
        if has_lines { Room.set(most_listed - so_far.listed) }
      },
    )

    listing.finish(wanted)
  }
}
