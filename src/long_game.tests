import ./drawing
import ./records

fn candidates_in(drawn: Str, record: Str) -> List<Candidate> {
  var candidates = List<Candidate>()
  screen(
    Shape(drawing.parse(drawn), true),
    masked_games.masks_of(records.parse(record).moves_of(0)),
    edit candidates,
  )
  candidates
}

// Lists each sighting as its move and its origin.
fn sightings_in(drawn: Str, record: Str) -> Text {
  var candidates = candidates_in(drawn, record), seen = Observations {}
  wanted = Shape(drawing.parse(drawn), true)
  replay(wanted, records.parse(record).moves_of(0), edit candidates, edit seen)
  seen.sightings.map(each_one => "{each_one.move}:{grid.name(each_one.origin)}").join(" ")
}

test "the screening rules out a game that never had the stones" {
  expect candidates_in("XX", "B a1 b1 c1 d1").is_empty()
  expect candidates_in("##/#X", "B a2 b1").is_empty()
  expect candidates_in("XO", "B p1 a2").is_empty()
}

test sightings_in {
  "XO", "B h8 h9"                       => "2:h8"
  "XX/XX", "B o15 a1 p15 a3 o16 a5 p16" => "7:o15"
  "XOX", "B a1 c1 h8 h1 b1"             => ""
  "XOX", "B a1 h8 c1 b1"                => "4:a1"
  "XOX", "B a1 b1 c1"                   => ""  // The middle stone is captured by the move that completes it.
  "X.X", "B a1 b1 c1"                   => "3:a1"  // The capture makes the gap.
  "#X.", "B a5 b5"                      => "1:a5"  // The gap is filled later.
  "XX", "B a1 b1 c1 h8 b1"              => "5:a1 5:b1"  // Both colors filled b1.
  "##/#.", "D"                          => "0:a1 0:p1 0:a16 0:p16"
  "##/#*", "B h8 p1"                    => "2:p1"
}

test "every free cell of a large drawing is looked at" {
  drawn = "######/#X..../#...../#...../#...../#....."
  expect sightings_in(drawn, "B h8 e5 h9 a1") == ""
  expect sightings_in(drawn, "B h8 e6 h9 a1") == "4:a1"
}

test "a shape that's broken up and rebuilt counts once" {
  expect sightings_in("#XO", "B a5 b5 c5 b5") == "2:a5"
}
