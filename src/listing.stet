// Runs a search on all cores, and prints its matches in order and then its statistics.
import io
import ./batch { Batch }
import ./entries { Entries, most_entries }
import ./findings { Findings }
import ./follow
import ./grid { Cell }
import ./index
import ./report
import ./search { Query }
import ./source { Source }
import ./statistics { Totals }
import ./transcripts { Transcripts }

// How many more matches may be listed. A core asks as it starts on a batch, so that it doesn't
// collect matches that won't be printed.
type Allowance { left: Int }

fn Allowance.get(self) -> Int { @left }
fn Allowance.set(edit self, left: Int) { @left = left }

locked port Room = Allowance { get, set }

type Lister { query: Query, corners: List<Cell> }

// A batch that has too many entries to build at once is handed back, to be listed a run at a time.
type Listed = built(Entries) | crowded(Batch)

// Counts every match, and lists the first `room`.
fn Lister.search(self, take games: Batch, room: Int) -> (Totals, Listed) {
  Findings { totals, listed } = @query.search(games, min(room, most_entries))
  if listed.size < min(room, totals.overall().matches()) { return (totals, :crowded(games)) }
  (totals, :built(Entries(@query.wanted, @corners, listed)))
}

// A game matches at most once at each place, so a run of this many is never crowded.
const games_per_run = most_entries / follow.most_places

// The first matches wait for this many batches or bytes, so that a small file with a mistake in it
// prints nothing but the mistake.
const batches_held = 32
const bytes_held = 1 << 16

type Listing {
  most_listed: Int,
  totals: Totals = Totals.new(),
  listed: Int = 0,
  batches: Int = 0,
  held: List<u8> = [],
}

fn Listing.room(self) -> Int { @most_listed - @listed }

fn Listing.add(edit self, lister: Lister, totals: Totals, take listed: Listed) {
  first_game = @totals.games + 1
  @totals.add(totals)
  @batches += 1
  match take listed {
    :built(new_entries) => @add_entries(new_entries, first_game)
    :crowded(games) => @add_runs(lister, games, first_game)
  }
}

fn Listing.add_runs(edit self, lister: Lister, games: Batch, first_game: Int) {
  for number, run in games.unpack().chunks(games_per_run) {
    if @room() == 0 { break }
    var played = Transcripts {}
    for (outcome, moves) in run { played.add(outcome, moves) }

    // Only an index can have games that weren't checked as they were read.
    packed = batch.pack(played) else fail index.Damaged {}
    (_, :built(new_entries)) = lister.search(packed, @room()) else panic("a run's entries fit")
    @add_entries(new_entries, first_game + games_per_run * number)
  }
}

fn Listing.add_entries(edit self, take new_entries: Entries, first_game: Int) {
  count = min(new_entries.size(), @room())
  if count > 0 and @listed == 0 { @held.extend(report.match_heading()) }
  text = new_entries.numbered(first_game, count)
  @listed += count
  waiting = @held.size + text.size
  if waiting < (if @batches < batches_held { bytes_held } else { 1 }) {
    @held.extend(text)
  } else {
    @print(text)
  }
}

fn Listing.print(edit self, text: [u8]) {
  io.with_stdout(add => {
    add(@held)
    add(text)
  })

  @held.clear()
}

fn Listing.finish(take self, query: Query) {
  unlisted = @totals.overall().matches() - @listed
  if @listed > 0 {
    @held.extend(if unlisted > 0 { "...and {unlisted.with_commas()} more.\n\n" } else { "\n" })
  }

  @print(report.summary(query, @totals))
}

pub fn print_search(take query: Query, take games: Source, most_listed: Int) {
  lister = Lister { corners: entries.far_corners(query.wanted), query }
  with Room = Allowance { left: most_listed } {
    listing = games.fold(
      Listing { most_listed },
      (take batch) => lister.search(batch, Room.get()),
      (edit so_far, take found) => {
        (totals, listed) = take found
        room = so_far.room()
        so_far.add(lister, totals, listed)
        if so_far.room() < room { Room.set(so_far.room()) }
      },
    )

    listing.finish(lister.query)
  }
}
