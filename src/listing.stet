// Runs a search on all cores, and prints its matches in order and then its statistics.
import io
import ./report
import ./search { Findings, Query, Totals }
import ./shape { Shape }
import ./source { Source }

// How many more matches may be listed. A core asks as it starts on a batch, so that it doesn't
// collect matches that won't be printed.
type Allowance { left: Int }

fn Allowance.get(self) -> Int { @left }
fn Allowance.set(edit self, left: Int) { @left = left }

locked port Room = Allowance { get, set }

// The first matches wait for this many batches or bytes, so that a small file with a mistake in it
// prints nothing but the mistake.
const batches_held = 64
const bytes_held = 1 << 16

type Listing { totals: Totals = Totals.new(), listed: Int = 0, batches: Int = 0, held: Text = "" }

fn Listing.add(edit self, wanted: Shape, findings: Findings, most_listed: Int) {
  for (game, found) in findings.listed.first_items(most_listed - @listed) {
    if @listed == 0 { @held.add(report.match_heading()) }
    @held.add(report.match_line(wanted, @totals.games + game + 1, found))
    @listed += 1
  }

  @totals.add(findings.totals)
  @batches += 1
  if @held.size >= (if @batches < batches_held { bytes_held } else { 1 }) { @print_held() }
}

fn Listing.print_held(edit self) {
  io.with_stdout(add => add(@held))
  @held.clear()
}

fn Listing.finish(take self, wanted: Shape) {
  unlisted = @totals.overall().matches() - @listed
  if @listed > 0 {
    @held.add(if unlisted > 0 { "...and {unlisted.with_commas()} more.\n\n" } else { "\n" })
  }

  @held.add(report.summary(wanted.drawing, @totals))
  @print_held()
}

pub fn print_search(wanted: Shape, take games: Source, most_listed: Int) {
  query = Query(wanted)
  with Room = Allowance { left: most_listed } {
    games
      .fold(
        Listing {},
        (take batch) => query.search(batch, Room.get()),
        (edit listing, take findings) => {
          listing.add(wanted, findings, most_listed)
          if not findings.listed.is_empty() { Room.set(most_listed - listing.listed) }
        },
      )
      .finish(wanted)
  }
}
