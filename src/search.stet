// Searches a batch of games, and adds up what it finds.
part search_proofs

import ./batch { Batch, Group }
import ./follow { Capture, Match, Places, Played, Player, Reply, Sighting, Stage }
import ./grid { Cell, Coordinate, cell_count, side }
import ./history
import ./line_of_play { Move }
import ./long_game { Candidate }
import ./masked_games
import ./placement { Placement }
import ./plan { Plan }
import ./replay { Hit, Replayer }
import ./rows { Lane, lanes }
import ./rules
import ./screen { Band, Kept, band_size, has_lane, most_bands }
import ./shape { Shape }
import ./sieve { Sieve, Times }
import ./transcripts { Outcome, Transcripts, moves_in }

// `at_once` counts the matches that were answered or broken by the very next move.
pub data Tally { x_wins: Int = 0, o_wins: Int = 0, draws: Int = 0, at_once: Int = 0 }

pub fn Tally.matches(self) -> Int { @x_wins + @o_wins + @draws }

inline fn Tally.count(edit self, x_won: Bool, o_won: Bool, is_at_once: Bool) {
  @x_wins += Int(x_won)
  @o_wins += Int(o_won)
  @draws += Int(not (x_won | o_won))
  @at_once += Int(is_at_once)
}

// It has one more match than before if `is_counted`, and is otherwise the same.
spec fn Tally.has_gained(self, before: Tally, found: Match, is_counted: Bool) -> Bool {
  is_at_once = found.next is :reply(Reply { move, .. }) | :broken(move) and move == found.move + 1
  @x_wins == before.x_wins + Int(is_counted and found.winner is some(:x))
    and @o_wins == before.o_wins + Int(is_counted and found.winner is some(:o))
    and @draws == before.draws + Int(is_counted and found.winner is none)
    and @at_once == before.at_once + Int(is_counted and is_at_once)
}

spec fn Tally.is_sum(self, one: Tally, other: Tally) -> Bool {
  @x_wins == one.x_wins + other.x_wins
    and @o_wins == one.o_wins + other.o_wins
    and @draws == one.draws + other.draws
    and @at_once == one.at_once + other.at_once
}

fn Tally.add(edit self, other: Tally) {
  @x_wins += other.x_wins
  @o_wins += other.o_wins
  @draws += other.draws
  @at_once += other.at_once
}

// There's a tally for each player's reply at each cell, and then these two.
const unanswered_slot = 2 * cell_count
const broken_slot = unanswered_slot + 1

// The tallies leave out the matches that a line drops. A game is dropped if all its matches are.
// A match with the wrong player to move isn't counted at all.
pub type Totals {
  pub readonly games: Int = 0,
  pub readonly games_replayed: Int = 0,
  pub readonly games_matched: Int = 0,
  pub readonly games_dropped: Int = 0,
  pub readonly matches_dropped: Int = 0,
  tallies: List<Tally> = List.filled(broken_slot + 1, Tally {}),
}
  claim @tallies.size == broken_slot + 1

pub fn Totals.new() -> Totals { Totals {} }

fn slot_of(player: Player, row: Coordinate, column: Coordinate) -> Size {
  (Int(player) * side + row) * side + column
}

pub fn Totals.after(self, player: Player, row: Coordinate, column: Coordinate) -> Tally {
  @tallies[slot_of(player, row, column)]
}

pub fn Totals.broken(self) -> Tally { @tallies[broken_slot] }
pub fn Totals.unanswered(self) -> Tally { @tallies[unanswered_slot] }

pub fn Totals.overall(self) -> Tally {
  var sum = Tally {}
  for tally in @tallies { sum.add(tally) }
  sum
}

pub fn Totals.add(edit self, other: Totals) {
  claim every slot, tally in @tallies { tally.is_sum((old @tallies)[slot], other.tallies[slot]) }
  claim @games == old @games + other.games
    and @games_replayed == old @games_replayed + other.games_replayed
    and @games_matched == old @games_matched + other.games_matched
    and @games_dropped == old @games_dropped + other.games_dropped
    and @matches_dropped == old @matches_dropped + other.matches_dropped

  @games += other.games
  @games_replayed += other.games_replayed
  @games_matched += other.games_matched
  @games_dropped += other.games_dropped
  @matches_dropped += other.matches_dropped
  for slot, tally in other.tallies { @tallies[slot].add(tally) }
}

// The match has been added to its own row of the statistics, and to no other.
spec fn Totals.has_counted(self, before: Totals, found: Match) -> Bool {
  has_replies = every player: Player {
    every row in 0..side {
      every column in 0..side {
        is_its_row =
          found.next is :reply(it) and it.player == player and it.row == row and it.column == column
        @after(player, row, column).has_gained(before.after(player, row, column), found, is_its_row)
      }
    }
  }

  has_replies
    and @broken().has_gained(before.broken(), found, found.next is :broken(_))
    and @unanswered().has_gained(before.unanswered(), found, found.next is :nothing)
}

fn Totals.count(edit self, found: Match) {
  claim @has_counted(old self, found)

  (slot, next_move) = match found.next {
    :reply(Reply { player, row, column, move, .. }) => (slot_of(player, row, column), move)
    :broken(move) => (broken_slot, move)
    :nothing => (unanswered_slot, 0)
  }

  @tallies[slot].count(found.winner == :x, found.winner == :o, next_move == found.move + 1)
}

// This counts a hit just as `count` would its match, but with no branch to mispredict.
inline fn Totals.count_hit(edit self, hit: Hit, outcome: u8) {
  x_color = u8(Int(hit.spot.x_color))
  player = ((hit.next_move ^ 1) & 1) ^ x_color
  reply_slot = cell_count * Int(player) + hit.spot.cell
  slot = if hit.is_answered() { reply_slot } else { unanswered_slot + Int(hit.is_broken()) }
  is_at_once = Int(hit.next_move) == Int(hit.move) + 1
  @tallies[slot].count(outcome == x_color, outcome == x_color ^ 1, is_at_once)
}

// The statistics count a hit under the same reply, player and winner that the list gives it.
pub fn hit_is_counted_as_listed(
  query: Query,
  totals: Totals,
  hit: Hit,
  outcome: u8,
) -> ProofOnly<Bool> {
  proved require hit.is_read_from(query.places) and follow.is_searched(query.wanted, hit.place)
  claim result

  found = query.match_for(GameHit { game: 0, outcome, hit })
  var counted = copy totals
  counted.count_hit(hit, outcome)
  proof follow.colors_agree(query.wanted, query.places, hit.place, hit.next_cell)
  proof_only(counted.has_counted(totals, found))
}

// Each listed match comes after its game's position in the batch.
pub data Findings { totals: Totals, listed: List<(Size, Match)> }

// A shape, any player who has to be to move and any line to follow, with all that's worked out
// about them before a search.
pub type Query {
  wanted: Shape,
  to_play: Player?,
  stages: List<Stage>,
  places: Places,
  plan: Plan,
  bands: List<Band>,
  sieve: Sieve,
}
  claim @places.are_for(@wanted) and @sieve.is_for(@wanted, @bands)
  claim screen.are_bands(@bands, @wanted) and every band in @bands { band.is_of(@wanted) }

pub fn Query.new(
  take wanted: Shape,
  sieving: sieve.Policy = :when_it_pays,
  line: [Move] = [],
  to_play: Player? = none,
) -> Query {
  claim result.wanted == old wanted and result.to_play == to_play

  bands = screen.bands_of(wanted)
  Query {
    stages: follow.stages_of(wanted, line),
    places: Places(wanted),
    plan: Plan(wanted),
    sieve: Sieve(wanted, bands, sieving),
    bands,
    wanted,
    to_play,
  }
}

// Says whether a match counts, given whose turn it was when the shape appeared. That's before any
// line, so that a line still keeps just the matches in its rows.
inline fn Query.keeps(self, player: Player) -> Bool { @to_play is none or @to_play == player }

// Counts every match, and lists the first `most_listed`.
pub fn Query.search(self, batch: Batch, most_listed: Int) -> Findings {
  claim result.listed.size <= most_listed

  var findings = Findings { totals: Totals { games: batch.size() }, listed: [] }
  if @stages.is_empty() {
    var hits = List<GameHit>()
    @search_groups(batch, most_listed, edit findings.totals, edit hits)
    keep_first(edit hits, most_listed)
    findings.listed = hits.map(it => (Size(it.game), @match_for(it)))
  } else {
    @follow_groups(batch, most_listed, edit findings)
    findings.keep_first(most_listed)
  }

  // The long games are in order among themselves.
  from_groups = findings.listed.size
  for at, game in batch.long_positions {
    is_listing = findings.listed.size - from_groups < most_listed
    @search_game(batch.long_games, at, game, is_listing, edit findings)
  }

  if not batch.long_positions.is_empty() {
    findings.listed.sort_by_int(((game, _)) => game)
    findings.listed.truncate(most_listed)
  }

  findings
}

// Puts the matches in order, and drops those that won't be listed. Those that finish a line at the
// same move stay as they would be without it.
fn Findings.keep_first(edit self, most_listed: Int) {
  claim @listed.size <= most_listed

  @listed.sort_by(
    ((game, it)) => (game, it.move, it.sighting.move, it.sighting.variant, it.sighting.origin)
  )
  @listed.truncate(most_listed)
}

data GameHit { game: u32, outcome: u8, hit: Hit }

// Puts the hits in order of their games, moves and places, and drops those that won't be listed.
fn keep_first(edit hits: List<GameHit>, most_listed: Int) {
  claim hits.size <= most_listed

  hits.sort_by_int(it => (Int(it.game) << 20) | (Int(it.hit.move) << 12) | it.hit.place)
  hits.truncate(most_listed)
}

inline fn Query.match_for(self, found: GameHit) -> Match {
  @places.match_for(found.hit.sighting(), found.hit.sequel(), Outcome.all[found.outcome])
}

simd fn Query.search_groups(
  self,
  batch: Batch,
  most_listed: Int,
  edit totals: Totals,
  edit hits: List<GameHit>,
) {
  var layers: screen.Layers = [0; 4 * cell_count], kept = [[u64(0); band_size]; most_bands]
  var events = replay.Events.new(), replayer = Replayer.new(), times = Times.new()

  // No match will be listed from this game on.
  var listed_before = if most_listed > 0 { batch.size() } else { 0 }
  for number in 0..batch.group_count() {
    group = batch.group(number)
    passed = @sift(group, edit layers, edit times, edit events, edit kept)
    if passed == 0 { continue }
    outcomes = group.outcomes()
    var matched: u64 = 0
    replayer.run(proof_only(@wanted), @plan, @places, events, @bands, kept, hit => {
      if not @keeps(hit.to_play()) { return }
      matched |= u64(1) << hit.lane
      totals.count_hit(hit, outcomes[hit.lane])
      if listed_before > 0 and group.position(hit.lane) < listed_before {
        hits.push(GameHit { game: group.position(hit.lane), outcome: outcomes[hit.lane], hit })
      }
    })

    if hits.size / 2 > max(most_listed, 1024) {
      keep_first(edit hits, most_listed)
      listed_before = Int(hits[hits.size - 1].game) + 1
    }

    totals.games_replayed += passed.count_ones()
    totals.games_matched += matched.count_ones()
  }
}

// Finds the same hits as `search_groups`, and follows the line from those that it starts with.
simd fn Query.follow_groups(self, batch: Batch, most_listed: Int, edit findings: Findings) {
  var layers: screen.Layers = [0; 4 * cell_count], kept = [[u64(0); band_size]; most_bands]
  var events = replay.Events.new(), replayer = Replayer.new(), times = Times.new()
  var moves = List.filled(lanes, List<Cell>())
  var captures = List.filled(lanes, List<Capture>())
  first_stage = @stages[0]
  for number in 0..batch.group_count() {
    group = batch.group(number)
    passed = @sift(group, edit layers, edit times, edit events, edit kept)
    if passed == 0 { continue }
    outcomes = group.outcomes()
    var matched: u64 = 0, copied: u64 = 0, followed: u64 = 0
    replayer.run(proof_only(@wanted), @plan, @places, events, @bands, kept, hit => {
      if not @keeps(hit.to_play()) { return }
      game_bit = u64(1) << hit.lane
      matched |= game_bit
      after_line: Match? = if hit.is_answered() and first_stage.counts(hit.next_move, hit.spot) {
        lane = hit.lane
        if copied & game_bit == 0 {
          events.copy_game(lane, edit moves[lane], edit captures[lane])
        }

        copied |= game_bit
        outcome = Outcome.all[outcomes[lane]]
        game = Played { moves: moves[lane], captures: captures[lane], outcome }
        @places.match_after(@wanted, @stages, hit.sighting(), game)
      } else {
        none
      }

      if after_line is not none { followed |= game_bit }
      findings.add(group.position(hit.lane), after_line, most_listed > 0)
    })

    if findings.listed.size / 2 > max(most_listed, 1024) { findings.keep_first(most_listed) }
    findings.totals.games_replayed += passed.count_ones()
    findings.totals.games_matched += matched.count_ones()
    findings.totals.games_dropped += (matched & ~followed).count_ones()
  }
}

// Counts a match, which is none if the line dropped it.
inline fn Findings.add(edit self, game: Size, found: Match?, is_listing: Bool) {
  if found is some(it) {
    @totals.count(it)
    if is_listing { @listed.push((game, it)) }
  } else {
    @totals.matches_dropped += 1
  }
}

// All that drops places before a replay. Returns a bit for each game that passed the screening, and
// if there are any, unpacks the group's events.
inline fn Query.sift(
  self,
  group: Group,
  edit layers: screen.Layers,
  edit times: Times,
  edit events: replay.Events,
  edit kept: [Kept],
) -> u64 {
  claim result == 0
    or (@bands.size <= kept.size
      and events.count == group.steps
      and events.are_unpacked(group, group.steps))
  claim screen.is_within(kept, @bands, group.count)
  claim every number, band in @bands {
    every at in 0..band_size {
      every lane in 0..group.count {
        if screen.may_appear(
          @wanted.variants[band.variant].pattern.required,
          band,
          at,
          group.masks_part(),
          lane,
        ) {
          has_lane(result, lane)
            and (has_lane(kept[number][at], lane)
              or not sieve.ever_appears(@wanted, band, at, events, lane))
        }
      }
    }
  }

  passed = screen.screen(@wanted, @bands, group.masks(), group.count, edit layers, edit kept)
  if passed == 0 { return 0 }
  events.unpack(group)
  if @sieve.pays(kept[..@bands.size], group.steps, @plan.planes.size) {
    @sieve.thin_out(proof_only(@wanted), proof_only(@bands), events, edit times, edit kept)
  }

  passed
}

// Searches one game by itself, however long it is. It's at `position` in its batch.
fn Query.search_game(
  self,
  among: masked_games.MaskedGames,
  game: Size,
  position: Size,
  is_listing: Bool,
  edit findings: Findings,
) {
  var candidates = List<Candidate>(), seen = long_game.Observations {}
  long_game.screen(@wanted, among.masks[game], edit candidates)
  if candidates.is_empty() { return }
  moves = among.played.moves_of(game)
  long_game.replay(@wanted, moves, edit candidates, edit seen)
  findings.totals.games_replayed += 1
  seen.sightings.retain(it => @keeps(@places.to_play(it)))
  if seen.sightings.is_empty() { return }
  findings.totals.games_matched += 1
  if @stages.is_empty() {
    for sighting in seen.sightings {
      sequel = @places.sequel_of(sighting, moves, seen.captures)
      findings.add(
        position,
        @places.match_for(sighting, sequel, among.played.outcomes[game]),
        is_listing,
      )
    }
  } else {
    played = Played { moves, captures: seen.captures, outcome: among.played.outcomes[game] }
    var followed = seen.sightings.map(it => @places.match_after(@wanted, @stages, it, played))
    followed.sort_by_int(found => found?.move else 0)
    for found in followed { findings.add(position, found, is_listing) }
    if followed.all(found => found is none) { findings.totals.games_dropped += 1 }
  }
}
