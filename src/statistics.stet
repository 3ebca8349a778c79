// Adds up a search's games and matches, by what came next and who won.
import ./follow { Match, Player, Reply }
import ./grid { Coordinate, cell_count, side }
import ./replay { Hit }

// `at_once` counts the matches that were answered or broken by the very next move.
pub data Tally { x_wins: Int = 0, o_wins: Int = 0, draws: Int = 0, at_once: Int = 0 }

pub fn Tally.matches(self) -> Int { @x_wins + @o_wins + @draws }

inline fn Tally.count(edit self, x_won: Bool, o_won: Bool, is_at_once: Bool) {
  @x_wins += Int(x_won)
  @o_wins += Int(o_won)
  @draws += Int(not (x_won | o_won))
  @at_once += Int(is_at_once)
}

// It has one more match than before if `is_counted`, and is otherwise the same.
spec fn Tally.has_gained(self, before: Tally, found: Match, is_counted: Bool) -> Bool {
  is_at_once = found.next is :reply(Reply { move, .. }) | :broken(move) and move == found.move + 1
  @x_wins == before.x_wins + Int(is_counted and found.winner is some(:x))
    and @o_wins == before.o_wins + Int(is_counted and found.winner is some(:o))
    and @draws == before.draws + Int(is_counted and found.winner is none)
    and @at_once == before.at_once + Int(is_counted and is_at_once)
}

spec fn Tally.is_sum(self, one: Tally, other: Tally) -> Bool {
  @x_wins == one.x_wins + other.x_wins
    and @o_wins == one.o_wins + other.o_wins
    and @draws == one.draws + other.draws
    and @at_once == one.at_once + other.at_once
}

fn Tally.add(edit self, other: Tally) {
  @x_wins += other.x_wins
  @o_wins += other.o_wins
  @draws += other.draws
  @at_once += other.at_once
}

// There's a tally for each player's reply at each cell, and then these two.
const unanswered_slot = 2 * cell_count
const broken_slot = unanswered_slot + 1

// The tallies leave out the matches that a line drops. A game is dropped if all its matches are.
// A match with the wrong player to move isn't counted at all.
pub type Totals {
  pub readonly games: Int = 0,
  pub readonly games_replayed: Int = 0,
  pub readonly games_matched: Int = 0,
  pub readonly games_dropped: Int = 0,
  pub readonly matches_dropped: Int = 0,
  tallies: List<Tally> = List.filled(broken_slot + 1, Tally {}),
}
  claim @tallies.size == broken_slot + 1

pub fn Totals.new(games: Int = 0) -> Totals { Totals { games } }

fn slot_of(player: Player, row: Coordinate, column: Coordinate) -> Size {
  (Int(player) * side + row) * side + column
}

pub fn Totals.after(self, player: Player, row: Coordinate, column: Coordinate) -> Tally {
  @tallies[slot_of(player, row, column)]
}

pub fn Totals.broken(self) -> Tally { @tallies[broken_slot] }
pub fn Totals.unanswered(self) -> Tally { @tallies[unanswered_slot] }

pub fn Totals.overall(self) -> Tally {
  var sum = Tally {}
  for tally in @tallies { sum.add(tally) }
  sum
}

pub fn Totals.add(edit self, other: Totals) {
  claim every slot, tally in @tallies { tally.is_sum((old @tallies)[slot], other.tallies[slot]) }
  claim @games == old @games + other.games
    and @games_replayed == old @games_replayed + other.games_replayed
    and @games_matched == old @games_matched + other.games_matched
    and @games_dropped == old @games_dropped + other.games_dropped
    and @matches_dropped == old @matches_dropped + other.matches_dropped

  @games += other.games
  @games_replayed += other.games_replayed
  @games_matched += other.games_matched
  @games_dropped += other.games_dropped
  @matches_dropped += other.matches_dropped
  for slot, tally in other.tallies { @tallies[slot].add(tally) }
}

// The match has been added to its own row of the statistics, and to no other.
pub spec fn Totals.has_counted(self, before: Totals, found: Match) -> Bool {
  has_replies = every player: Player {
    every row in 0..side {
      every column in 0..side {
        is_its_row =
          found.next is :reply(it) and it.player == player and it.row == row and it.column == column
        @after(player, row, column).has_gained(before.after(player, row, column), found, is_its_row)
      }
    }
  }

  has_replies
    and @broken().has_gained(before.broken(), found, found.next is :broken(_))
    and @unanswered().has_gained(before.unanswered(), found, found.next is :nothing)
}

pub fn Totals.count(edit self, found: Match) {
  claim @has_counted(old self, found)

  (slot, next_move) = match found.next {
    :reply(Reply { player, row, column, move, .. }) => (slot_of(player, row, column), move)
    :broken(move) => (broken_slot, move)
    :nothing => (unanswered_slot, 0)
  }

  @tallies[slot].count(found.winner == :x, found.winner == :o, next_move == found.move + 1)
}

// This counts a hit just as `count` would its match, but with no branch to mispredict.
pub inline fn Totals.count_hit(edit self, hit: Hit, outcome: u8) {
  x_color = u8(Int(hit.spot.x_color))
  player = ((hit.next_move ^ 1) & 1) ^ x_color
  reply_slot = cell_count * Int(player) + hit.spot.cell
  slot = if hit.is_answered() { reply_slot } else { unanswered_slot + Int(hit.is_broken()) }
  is_at_once = Int(hit.next_move) == Int(hit.move) + 1
  @tallies[slot].count(outcome == x_color, outcome == x_color ^ 1, is_at_once)
}

pub inline fn Totals.count_dropped_match(edit self) { @matches_dropped += 1 }

pub inline fn Totals.count_games(edit self, replayed: Int, matched: Int, dropped: Int) {
  @games_replayed += replayed
  @games_matched += matched
  @games_dropped += dropped
}
