import ./model

fn error_in(text: Str) -> Text {
  _ = parse(text) catch e { return e.message() }
  "none"
}

test "comments, blank lines and any spacing are allowed" {
  expect format(Transcripts.of(parse("# club night\r\n\n B  d4\tp16 # resigned\r\nD\nW a1")))
    == "B d4 p16\nD\nW a1\n".bytes
  expect parse("").size() == 0
  expect parse("\u{feff}B a1").size() == 1
}

test error_in {
  "d4 d5"         => "line 1: a game has to begin with its result: B, W or D"
  "B a1\n\nBW a1" => "line 3: a game has to begin with its result: B, W or D"
  "B a1 q1"       => "line 1: move 2 isn't a cell from a1 to p16"
  "B a1b1"        => "line 1: move 1 isn't a cell from a1 to p16"
  "B a1 b1 a1"    => "line 1: move 3 is at a1, which already has a stone"
  "B a1 b1 c1 b1" => "none"  // The first stone at b1 was captured.
}

test "a game's masks keep the stones that were captured" {
  [black, white] = parse("B a1 b1 c1 p16 b1").masks[0]
  expect black[0] == 0b111 and white[0] == 0b010 and white[15] == 0x8000
}

test "what's written reads back" (drawn: List<(Outcome, List<u8>, u8)>) {
  var batch = Games.new()
  for (outcome, choices, corner) in drawn {
    batch.add(outcome, model.crowded_game(choices, corner))
  }

  expect parse(format(Transcripts.of(batch))) == batch
}
