import ./masked_games
import ./records

// Names the row of the statistics that each move of the line keeps.
fn rows_kept(drawn: Str, line: Str) -> Text {
  stages_of(Shape(drawing.parse(drawn), true), line_of_play.parse(line))
    .map(stage => grid.name(stage.counted_at))
    .join(" ")
}

test rows_kept {
  "###/#X./#..", "O a2"                   => "b1"
  "###/#X./#..", "O b2, X a2"             => "b2 b1"  // A move on the diagonal leaves the symmetry.
  "###/#X./#..", "O b1, X a2"             => "b1 a2"
  "???/?X?/???", "O b3, X c2, O a2, X b3" => "b1 a2 a2 b3"
  "?XX??", "O d1"                         => "a1"  // Wildcards don't spoil the symmetry.
  "?XO?", "O d1"                          => "d1"  // Its mirror image has X as White.
  "#X?/#??", "O a2"                       => "a2"  // It's only counted as b1 in a corner.
  "???/?X?/###", "O c2"                   => "a2"
}

test "a line that only fits in a corner has the corner's symmetry" {
  drawn = "#X{"?".repeat(15)}{"/#{"?".repeat(16)}".repeat(15)}"
  expect rows_kept(drawn, "O b2, X a2") == "b2 a2"
  expect rows_kept(drawn, "O p16, X a2") == "p16 b1"
}

// Lists each kept match's move, its orientation and what came next.
fn matches_after(drawn: Str, line: Str, record: Str) -> Text {
  wanted = Shape(drawing.parse(drawn), true)
  (places, stages) = (Places(wanted), stages_of(wanted, line_of_play.parse(line)))
  moves = records.parse(record).moves_of(0)
  var candidates = List<long_game.Candidate>(), seen = long_game.Observations {}
  long_game.screen(wanted, masked_games.masks_of(moves), edit candidates)
  long_game.replay(wanted, moves, edit candidates, edit seen)
  game = Played { moves, captures: seen.captures, outcome: :drawn }
  seen.sightings
    .filter_map(sighting => places.match_after(wanted, stages, sighting, game))
    .map(found => {
      next = match found.next {
        :reply(it) => Move { player: it.player, cell: grid.cell_at(it.row, it.column) }.name()
        :broken(move) => "broken by {move}"
        :nothing => "nothing"
      }

      "{found.move} {found.turn.name}: {next}"
    })
    .join("; ")
}

test matches_after {
  "###/#X./#..", "O b1", "D a1 a2 b1"             => "2 diagonal: X a2"
  "###/#X./#..", "O a2", "D a1 a2 b1"             => "2 as_drawn: X b1"
  "###/#X./#..", "X a2", "D a1 a2 b1"             => ""
  "###/#X./#..", "X b1", "D a1 b2 b1"             => ""  // Another move inside came first.
  "###/#X./#..", "X b2, X a2", "D a1 h8 b2 h9 b1" => "5 diagonal: nothing"
  "####/#X??", "O b1", "D a1 a2 b1 a3"            => "2 diagonal: O c1"  // The top row is no longer inside.
  "####/#XO.", "X c1, O b1", "D a1 b1 c1 b1"      => "4 as_drawn: nothing"
  "###/#XO", "O b1", "D a1 b1 c1 b1"              => ""  // It's broken first.
  "###/#X?", "O b1", "D a1 b1 c1"                 => "2 as_drawn: broken by 3"
  "###/#X?", "O b1, O b1", "D a1 b1 c1 b1"        => ""
  "###/#X?", "O b1", "D h8 b1 a1 h9 c1 b1"        => "6 as_drawn: nothing"  // The line hadn't played b1 yet.
}
