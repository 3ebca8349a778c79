// Collects what a search finds in a batch, as its statistics and the matches to list.
import ./follow { Match, Places }
import ./replay { Hit }
import ./rows { Lane }
import ./shortlist { Ranked, Shortlist, rank_of }
import ./statistics { Totals }

// `game` is a position in the batch.
pub data GameMatch { game: Size, found: Match }

pub data Findings { totals: Totals, listed: List<GameMatch> }

// A hit is far smaller than its match, and quicker to sort, so it only becomes one if it's listed.
pub data GameHit { game: u32, outcome: u8, hit: Hit }

GameMatch is Ranked {
  fn rank(self) -> Int { rank_of(@game, @found.move, @found.sighting) }
}

GameHit is Ranked {
  fn rank(self) -> Int { rank_of(@game, @hit.move, @hit.sighting()) }
}

// For the games that are being replayed, `kept` has a bit for each lane with a match that counts,
// and `dropped` for each with one that the line dropped.
pub type Collector {
  totals: Totals,
  hits: Shortlist<GameHit>,
  matches: Shortlist<GameMatch>,
  kept: u64 = 0,
  dropped: u64 = 0,
}

pub fn Collector.new(games: Size, most_listed: Int) -> Collector {
  Collector { totals: Totals(games), hits: Shortlist(most_listed), matches: Shortlist(most_listed) }
}

// Adds a match, which is none if the line dropped it.
pub inline fn Collector.add(edit self, game: u32, lane: Lane, after_line: Match?) {
  if after_line is some(found) {
    @kept |= u64(1) << lane
    @totals.count(found)
    @matches.offer(game, GameMatch { game, found })
  } else {
    @dropped |= u64(1) << lane
    @totals.count_dropped_match()
  }
}

// This is a quicker way to add a hit's match, when there's no line.
pub inline fn Collector.add_hit(edit self, found: GameHit) {
  @kept |= u64(1) << found.hit.lane
  @totals.count_hit(found.hit, found.outcome)
  @hits.offer(found.game, found)
}

// Counts the games whose matches have just been added. `replayed` has a bit for each one's lane.
pub inline fn Collector.end_games(edit self, replayed: u64) {
  @totals.count_games(
    replayed.count_ones(),
    matched: (@kept | @dropped).count_ones(),
    dropped: (@dropped & ~@kept).count_ones(),
  )
  (@kept, @dropped) = (0, 0)
  @hits.trim()
  @matches.trim()
}

pub fn Collector.finish(take self, places: Places) -> Findings {
  var listed = (take @hits).into_list().map(it => {
    GameMatch { game: it.game, found: it.hit.as_match(places, it.outcome) }
  })

  // Without a line, these are the long games' matches, which go in among the hits.
  if not @matches.is_empty() {
    for it in listed { @matches.offer(it.game, it) }
    listed = (take @matches).into_list()
  }

  Findings { totals: @totals, listed }
}
