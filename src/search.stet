// Searches a batch of games, and adds up what it finds.
import ./follow { Match, Places, Player, Reply }
import ./games { Games }
import ./grid { Line, side }
import ./scan { Candidate, Events }
import ./shape { Shape }

// `at_once` counts the matches that were answered or broken by the very next move.
pub data Tally { x_wins: Int = 0, o_wins: Int = 0, draws: Int = 0, at_once: Int = 0 }

pub fn Tally.matches(self) -> Int { @x_wins + @o_wins + @draws }

fn Tally.count(edit self, found: Match) {
  match found.winner {
    some(:x) => @x_wins += 1
    some(:o) => @o_wins += 1
    none => @draws += 1
  }

  if found.next is :reply(Reply { move, .. }) | :broken(move) and move == found.sighting.move + 1 {
    @at_once += 1
  }
}

fn Tally.add(edit self, other: Tally) {
  @x_wins += other.x_wins
  @o_wins += other.o_wins
  @draws += other.draws
  @at_once += other.at_once
}

pub type Totals {
  pub readonly games: Int = 0,
  pub readonly games_replayed: Int = 0,
  pub readonly games_matched: Int = 0,
  pub readonly broken: Tally = Tally {},
  pub readonly unanswered: Tally = Tally {},
  by_reply: List<Tally> = List.filled(2 * side * side, Tally {}),
}

pub fn Totals.new() -> Totals { Totals {} }

fn slot_of(player: Player, row: Line, column: Line) -> Size {
  (Int(player) * side + row) * side + column
}

pub fn Totals.after(self, player: Player, row: Line, column: Line) -> Tally {
  @by_reply[slot_of(player, row, column)]
}

pub fn Totals.overall(self) -> Tally {
  var sum = @unanswered
  sum.add(@broken)
  for tally in @by_reply { sum.add(tally) }
  sum
}

pub fn Totals.add(edit self, other: Totals) {
  @games += other.games
  @games_replayed += other.games_replayed
  @games_matched += other.games_matched
  @broken.add(other.broken)
  @unanswered.add(other.unanswered)
  for slot, tally in other.by_reply { @by_reply[slot].add(tally) }
}

fn Totals.count(edit self, found: Match) {
  match found.next {
    :reply(reply) => @by_reply[slot_of(reply.player, reply.row, reply.column)].count(found)
    :broken(_) => @broken.count(found)
    :nothing => @unanswered.count(found)
  }
}

// Each listed match comes after its game's position in the batch.
pub data Findings { totals: Totals, listed: List<(Size, Match)> }

// Counts every match, and lists the first `most_listed`.
pub fn search(wanted: Shape, places: Places, batch: Games, most_listed: Int) -> Findings {
  var totals = Totals { games: batch.size() }, listed = List<(Size, Match)>()
  var candidates = List<Candidate>(), events = Events {}
  for game, masks in batch.masks {
    scan.screen(wanted, masks, edit candidates)
    if candidates.is_empty() { continue }
    moves = batch.moves_of(game)
    scan.replay(wanted, moves, edit candidates, edit events)
    totals.games_replayed += 1
    if not events.sightings.is_empty() { totals.games_matched += 1 }
    for sighting in events.sightings {
      layout = places.layout_at(sighting.variant, sighting.origin)
      sequel = layout.sequel_of(sighting, moves, events.captures)
      found = layout.match_for(sighting, sequel, batch.outcomes[game])
      totals.count(found)
      if listed.size < most_listed { listed.push((game, found)) }
    }
  }

  Findings { totals, listed }
}
