// Words a search's findings for the student.
import unicode
import ./board
import ./drawing { Drawing }
import ./follow { Match, Player }
import ./grid { Cell, cell_at, column_of, row_of, side }
import ./line_of_play { Move }
import ./search { Query }
import ./shape { Shape }
import ./statistics { Tally, Totals }

// Matches are printed as they're found, so their columns have fixed widths.
fn match_row(cells: [Text; 7]) -> Text {
  [game, move, place, orientation, x_color, next, winner] = cells
  "{game.pad_start(8)}  {move.pad_start(4)}  {place.pad_end(7)}  {orientation.pad_end(19)}  "
    + "{x_color.pad_end(5)}  {next.pad_end(26)}  {winner}\n"
}

pub fn match_heading() -> Text {
  match_row(["game", "move", "place", "orientation", "X is", "next (in the game)", "winner"])
}

pub fn match_entry(wanted: Shape, game_number: Int, found: Match) -> Text {
  origin = found.sighting.origin
  far = wanted.variants[found.sighting.variant].pattern.far_corner()
  last = cell_at(row_of(origin) + far.row, column_of(origin) + far.column)
  next = match found.next {
    :reply(reply) => {
      in_drawing = grid.name(cell_at(reply.row, reply.column))
      "{reply.player.symbol} {in_drawing} ({grid.name(reply.cell)}, move {reply.move})"
    }
    :broken(move) => "broken (move {move})"
    :nothing => "none"
  }

  match_row([
    "{game_number}",
    "{found.move}",
    "{grid.name(origin)}-{grid.name(last)}",
    found.turn.label,
    if found.x_color is :black { "Black" } else { "White" },
    next,
    found.winner?.symbol else "draw",
  ])
}

// A following move, at a cell of the drawing.
data Continuation { player: Player, cell: Cell, tally: Tally }

// The commonest come first.
fn continuations(drawn: Drawing, totals: Totals) -> List<Continuation> {
  var played = List<Continuation>()
  for row in 0..drawn.height {
    for column in 0..drawn.width {
      for player in Player.all {
        tally = totals.after(player, row, column)
        if tally.matches() > 0 {
          played.push(Continuation { player, cell: cell_at(row, column), tally })
        }
      }
    }
  }

  played.sorted_by(it => -it.tally.matches())
}

pub fn summary(query: Query, totals: Totals) -> Text {
  drawn = query.wanted.drawing
  line = query.line()
  kept = totals.overall().matches()
  found = kept + totals.matches_dropped
  var text = "Searched {counted(totals.games, "game", "games")}. "
  text.add("The screening ruled out {(totals.games - totals.games_replayed).with_commas()}.\n")
  turn = if query.to_play is some(player) { " with {player.symbol} to play" } else { "" }
  text.add("Found {matches_in(found, totals.games_matched)}{turn}.\n")
  if found > 0 and not line.is_empty() {
    names = line.map(move => move.name()).join(", ")
    text.add("After {names}: {matches_in(kept, totals.games_matched - totals.games_dropped)}.\n")
  }

  if kept == 0 { return text }
  played = continuations(drawn, totals)
  "{text}\n{diagram(drawn, line, played)}\n{results_table(played, totals)}"
}

fn matches_in(matches: Int, games: Int) -> Text {
  if matches == 0 { return "no matches" }
  "{counted(matches, "match", "matches")} in {counted(games, "game", "games")}"
}

fn results_table(played: [Continuation], totals: Totals) -> Text {
  overall = totals.overall()
  var rows: List<List<Text>> = [
    ["", "next", "matches", "share", "at once", "X won", "O won", "drawn"],
  ]
  for rank, it in played {
    label = "{it.player.symbol} {grid.name(it.cell)}"
    rows.push(tally_row("{rank + 1}", label, it.tally, overall))
  }

  for (label, tally) in [
    ("broken", totals.broken()),
    ("none", totals.unanswered()),
    ("all", overall),
  ] {
    if tally.matches() > 0 { rows.push(tally_row("", label, tally, overall)) }
  }

  unicode.format_table(rows, [:right, :left, :right, :right, :right, :right, :right, :right])
}

fn tally_row(rank: Str, label: Str, tally: Tally, overall: Tally) -> List<Text> {
  count = tally.matches()
  [rank, label, count.with_commas(), percent(count, overall.matches())].list()
    + [tally.at_once, tally.x_wins, tally.o_wins, tally.draws].map(part => percent(part, count))
}

fn percent(part: Int, whole: Int) -> Text { "{(100.0 * F64(part) / F64(whole)).to_fixed(1)}%" }

fn counted(count: Int, one: Str, many: Str) -> Text {
  "{count.with_commas()} {if count == 1 { one } else { many }}"
}

// Repeats the drawing with its coordinates and the line played on it, and beside it numbers the
// cells of the nine commonest moves. A cell that both players chose has the better of their
// numbers.
fn diagram(drawn: Drawing, line: [Move], played: [Continuation]) -> Text {
  symbols = line_of_play.marks_after(line, drawn).map(mark => mark.symbol)
  var numbered = copy symbols
  for rank, it in reverse played.first_items(9) {
    numbered[row_of(it.cell) * drawn.width + column_of(it.cell)] = u8(Int('1') + rank)
  }

  left = picture(drawn, symbols)
  right = picture(drawn, numbered)
  width = left.map(row => row.size).max() else 0
  var text = ""
  for at, row in left { text.add("{row.pad_end(width)}    {right[at]}\n") }
  text
}

fn picture(drawn: Drawing, symbols: [u8]) -> List<Text> {
  left = if drawn.edges.left { " #" } else { "" }
  right = if drawn.edges.right { " #" } else { "" }
  edge = "  {left}{" #".repeat(drawn.width)}{right}"
  letters = List.filled_by(drawn.width, column => " {grid.column_letter(column)}").join("")
  var rows = ["  {" ".repeat(left.size)}{letters}"].list()
  if drawn.edges.top { rows.push(edge) }
  for row in 0..drawn.height {
    cells = symbols.chunk(row, drawn.width).map(symbol => " {Char(symbol)}").join("")
    rows.push("{"{row + 1}".pad_start(2)}{left}{cells}{right}")
  }

  if drawn.edges.bottom { rows.push(edge) }
  rows
}

// Draws the board after some moves. The last stone that was played is in brackets.
pub fn position(moves: [Cell]) -> Text {
  stones = board.position_after(moves)
  var text = "  {List.filled_by(side, column => "  {grid.column_letter(column)}").join("")}\n"
  for row in 0..side {
    cells = List.filled_by(side, column => {
      cell = cell_at(row, column)
      symbol = if stones.is_free(cell) { "." } else if stones.has(:black, cell) { "B" } else { "W" }
      if moves.last() == cell { "[{symbol}]" } else { " {symbol} " }
    })

    text.add("{"{row + 1}".pad_start(2)} {cells.join("").trim_end()}\n")
  }

  text
}
