// Searches a batch of games: its groups 64 games at a time, and then each long game by itself.
part search_proofs

import ./batch { Batch, Group }
import ./findings { Collector, Findings, GameHit }
import ./follow { Capture, Match, Places, Played, Player, Sighting, Stage }
import ./grid { Cell, cell_count }
import ./history
import ./line_of_play { Move }
import ./long_game { Candidate }
import ./masked_games { MaskedGames }
import ./placement { Placement }
import ./plan { Plan }
import ./replay { Hit, Replayer }
import ./rows { Lane, lanes }
import ./rules
import ./screen { Band, Kept, band_size, has_lane, most_bands }
import ./shape { Shape }
import ./sieve { Sieve, Times }
import ./statistics { Totals }
import ./transcripts { Outcome, Transcripts, moves_in }

// A shape, any player who has to be to move and any line to follow, with all that's worked out
// about them before a search.
pub type Query {
  pub readonly wanted: Shape,
  pub readonly to_play: Player?,
  stages: List<Stage>,
  places: Places,
  plan: Plan,
  bands: List<Band>,
  sieve: Sieve,
}
  claim @places.are_for(@wanted) and @sieve.is_for(@wanted, @bands)
  claim screen.are_bands(@bands, @wanted) and every band in @bands { band.is_of(@wanted) }

pub fn Query.new(
  take wanted: Shape,
  sieving: sieve.Policy = :when_it_pays,
  line: [Move] = [],
  to_play: Player? = none,
) -> Query {
  claim result.wanted == old wanted and result.to_play == to_play

  bands = screen.bands_of(wanted)
  Query {
    stages: follow.stages_of(wanted, line),
    places: Places(wanted),
    plan: Plan(wanted),
    sieve: Sieve(wanted, bands, sieving),
    bands,
    wanted,
    to_play,
  }
}

pub fn Query.line(self) -> List<Move> { @stages.map(stage => stage.move) }

// Says whether a match counts, given whose turn it was when the shape appeared. That's before any
// line, so that a line still keeps just the matches in its rows.
inline fn Query.keeps(self, player: Player) -> Bool { @to_play is none or @to_play == player }

// Counts every match, and lists the first `most_listed`.
pub fn Query.search(self, batch: Batch, most_listed: Int) -> Findings {
  claim result.listed.size <= most_listed

  var collector = Collector(batch.size(), most_listed)
  if @stages.is_empty() {
    @add_hits(batch, edit collector)
  } else {
    @follow_hits(batch, edit collector)
  }

  for at, game in batch.long_positions {
    @search_long_game(batch.long_games, at, game, edit collector)
  }

  collector.finish(@places)
}

// This is apart from `follow_hits` so that millions of hits needn't each ask if there's a line.
simd fn Query.add_hits(self, batch: Batch, edit collector: Collector) {
  @search_groups(batch, edit collector, (edit so_far, found, _events) => so_far.add_hit(found))
}

// A line is followed a move at a time, so each lane's latest game is copied out for that.
type GameCopy { game: u32? = none, moves: List<Cell> = [], captures: List<Capture> = [] }

simd fn Query.follow_hits(self, batch: Batch, edit collector: Collector) {
  var copies = List.filled(lanes, GameCopy {})
  first_stage = @stages[0]
  @search_groups(batch, edit collector, (edit so_far, found, events) => {
    GameHit { game, outcome, hit } = found

    // Most hits don't even start the line, and their reply says so.
    after_line: Match? = if hit.is_answered() and first_stage.counts(hit.next_move, hit.spot) {
      edit copied = copies[hit.lane]
      if copied.game != game {
        events.copy_game(hit.lane, edit copied.moves, edit copied.captures)
      }

      copied.game = game
      played = Played {
        moves: copied.moves,
        captures: copied.captures,
        outcome: Outcome.all[outcome],
      }

      @match_in(played, hit.sighting())
    } else {
      none
    }

    so_far.add(game, hit.lane, after_line)
  })
}

// Searches the games that are in lanes, and has `add` pass each hit that counts to the collector.
inline fn Query.search_groups(
  self,
  batch: Batch,
  edit collector: Collector,
  add: fn(edit Collector, GameHit, replay.Events),
) {
  var layers: screen.Layers = [0; 4 * cell_count], kept = [[u64(0); band_size]; most_bands]
  var events = replay.Events.new(), replayer = Replayer.new(), times = Times.new()
  for number in 0..batch.group_count() {
    group = batch.group(number)
    passed = @sift(group, edit layers, edit times, edit events, edit kept)
    if passed == 0 { continue }
    outcomes = group.outcomes()
    replayer.run(proof_only(@wanted), @plan, @places, events, @bands, kept, hit => {
      if not @keeps(hit.to_play()) { return }
      found = GameHit { game: group.position(hit.lane), outcome: outcomes[hit.lane], hit }
      add(edit collector, found, events)
    })

    collector.end_games(passed)
  }
}

// All that drops places before a replay. Returns a bit for each game that passed the screening, and
// if there are any, unpacks the group's events.
inline fn Query.sift(
  self,
  group: Group,
  edit layers: screen.Layers,
  edit times: Times,
  edit events: replay.Events,
  edit kept: [Kept],
) -> u64 {
  claim result == 0
    or (@bands.size <= kept.size
      and events.count == group.steps
      and events.are_unpacked(group, group.steps))
  claim screen.is_within(kept, @bands, group.count)
  claim every number, band in @bands {
    every at in 0..band_size {
      every lane in 0..group.count {
        if screen.may_appear(
          @wanted.variants[band.variant].pattern.required,
          band,
          at,
          group.masks_part(),
          lane,
        ) {
          has_lane(result, lane)
            and (has_lane(kept[number][at], lane)
              or not sieve.ever_appears(@wanted, band, at, events, lane))
        }
      }
    }
  }

  passed = screen.screen(@wanted, @bands, group.masks(), group.count, edit layers, edit kept)
  if passed == 0 { return 0 }
  events.unpack(group)
  if @sieve.pays(kept[..@bands.size], group.steps, @plan.planes.size) {
    @sieve.thin_out(proof_only(@wanted), proof_only(@bands), events, edit times, edit kept)
  }

  passed
}

// Reads a match from its game's moves. Returns none unless the game goes on to play any line.
inline fn Query.match_in(self, game: Played, sighting: Sighting) -> Match? {
  if not @stages.is_empty() { return @places.match_after(@wanted, @stages, sighting, game) }
  @places.match_for(sighting, @places.sequel_of(sighting, game.moves, game.captures), game.outcome)
}

// Searches one game by itself, as a group of just one lane. It's number `game` in its batch.
fn Query.search_long_game(
  self,
  among: MaskedGames,
  at: Size,
  game: u32,
  edit collector: Collector,
) {
  var candidates = List<Candidate>(), seen = long_game.Observations {}
  long_game.screen(@wanted, among.masks[at], edit candidates)
  if candidates.is_empty() { return }
  moves = among.played.moves_of(at)
  long_game.replay(@wanted, moves, edit candidates, edit seen)
  seen.sightings.retain(sighting => @keeps(@places.to_play(sighting)))

  // Only the captures after a sighting matter to it, and skipping the others saves time.
  var captures = seen.captures[..]
  var matches = seen.sightings.map(sighting => {
    while captures.first() is some(it) and it.move <= sighting.move { captures = captures[1..] }
    @match_in(Played { moves, captures, outcome: among.played.outcomes[at] }, sighting)
  })

  // A line's last moves may come in any order, and the shortlist can't rank late ones.
  if not @stages.is_empty() { matches.sort_by_int(found => found?.move else 0) }
  for found in matches { collector.add(game, 0, found) }
  collector.end_games(replayed: 1)
}
