import random
import ./model

fn error_in(text: Str) -> Text {
  _ = parse(text) catch e { return e.message() }
  "none"
}

test "comments, blank lines and any spacing are allowed" {
  expect format(parse("# club night\r\n\n B  d4\tp16 # resigned\r\nD\nW a1"))
    == "B d4 p16\nD\nW a1\n".bytes
  expect parse("").size() == 0
  expect parse("\u{feff}B a1").size() == 1
}

test error_in {
  "d4 d5"         => "line 1: a game has to begin with its result: B, W or D"
  "B a1\n\nBW a1" => "line 3: a game has to begin with its result: B, W or D"
  "B a1 q1"       => "line 1: move 2 isn't a cell from a1 to p16"
  "B a1b1"        => "line 1: move 1 isn't a cell from a1 to p16"
  "B #\rW a1"     => "line 1: there's a carriage return or a zero byte in the middle of the line"
  "B a1 b1 a1"    => "line 1: move 3 is at a1, which already has a stone"
  "B a1 b1 c1 b1" => "none"  // The first stone at b1 was captured.
}

test "what's written reads back" (drawn: List<(Outcome, List<u8>, u8)>) {
  var played = Transcripts {}
  for (outcome, choices, corner) in drawn {
    played.add(outcome, model.crowded_game(choices, corner))
  }

  expect parse(format(played)) == played
}

// Returns the games that are read, or the message for the mistake.
fn reading(read_games: fn() -> List<List<Cell>> fails BadRecord) -> Text {
  "{read_games() catch bad { return bad.message() }}"
}

const line_ends = ["\n", "\r\n", "\r\r\n", "\n\r", "\r", "\u{0}"]

test "no game is skipped, whatever ends the line before it" (seed: u64) {
  var rng = random.new(seed), games = List<List<Cell>>(), text = List<u8>(), has_newlines = true
  for _ in 0..rng.between(1, 4) {
    moves = model.any_game(edit rng, 0)
    comment = ["", "#", " # B a1", "\n# \u{e9}\t"][rng.below(4)]
    end = line_ends[rng.below(line_ends.size)]
    text.extend("D{moves.map(cell => " {grid.name(cell)}").join("")}{comment}{end}")
    games.push(moves)
    has_newlines = has_newlines and end.has('\n')
  }

  (packed, _) = read_batch(text) catch _ {
    expect not has_newlines
    return
  }

  expect List.filled_by(packed.size(), game => packed.moves_of(game)) == games
}

const noise = "  \t\r\n\n#BWDXapq`01679:\u{0}\u{e9}"

test "reading in rows agrees with the plain parser, whatever is changed" (seed: u64, changes: u8) {
  var rng = random.new(seed), played = Transcripts {}
  for _ in 0..rng.between(1, 5) {
    played.add(Outcome.all[rng.below(3)], model.any_game(edit rng, 2))
  }

  var text = format(played)
  if rng.chance(0.2) { text = text.replace("\n", "\r\n") }
  for _ in 0..changes % 3 {
    at = rng.below(text.size)
    if rng.chance(0.5) { text.remove(at) }
    if rng.chance(0.8) or text.is_empty() { text.insert(at, noise[rng.below(noise.size)]) }
  }

  if rng.chance(0.5) { text.extend("#".repeat(70)) }
  fast = reading(() => {
    (packed, newlines) = read_batch(text)
    expect newlines == text.count(byte => byte == '\n')
    expect transcribe(text)?.0 == parse(text)
    List.filled_by(packed.size(), game => packed.moves_of(game))
  })

  expect fast == reading(() => {
    plain = parse(text)
    List.filled_by(plain.size(), game => copy plain.moves_of(game))
  })
}

test "a row takes just the words that are cells" {
  var moves = [u8(0); 128]
  for letter in "`apq".bytes {
    for digits in ["", "0", "1", "9", ":", "1/", "10", "16", "17", "20", "01", "100", "1a1"] {
      word = concat([[letter], digits])
      found = usual_moves(concat([" ", word, "\n".repeat(70)]), 0, edit moves)
      expect (if found is none { none } else { moves[0] }) == grid.parse_cell(word)
    }
  }
}

const line_parts = ["", "\u{feff}", "\u{feff}", "B a1", "W", " c3", " ", "\r", "#"]

// Returns its games' moves, or else the line and the kind of its first mistake.
fn verdict_on(text: Str) -> (List<List<Cell>>, BadRecord?) {
  (packed, _) = read_batch(text) catch bad { return ([], bad) }
  (List.filled_by(packed.size(), game => packed.moves_of(game)), none)
}

test "a line means the same after other lines as it does in a file of its own" (
  choices: List<[u8; 3]>,
) {
  var joined = "", count = 0, games = List<List<Cell>>()
  for chosen in choices {
    line = chosen.map(choice => line_parts[choice % line_parts.size]).join("") + "\n"
    (own_games, mistake) = verdict_on(line)
    if mistake is some(bad) {
      expect verdict_on(joined + line) == ([], BadRecord { ..bad, line: count + 1 })
      continue
    }

    joined.add(line)
    count += 1
    games.extend(own_games)
    expect verdict_on(joined) == (games, none)
  }
}

test "a byte-order mark is only allowed at the start of a line, or in a comment" {
  expect read_batch("\u{feff}B a1\n\u{feff}W a1 #\u{feff}\n").0.size() == 2
  for line in [
    " \u{feff}B a1",
    "\u{feff}\u{feff}B a1",
    "B \u{feff}a1",
    "B a1\u{feff}",
    "\r\u{feff}B",
  ] {
    expect read_batch("B a1\n{line}\n") fails BadRecord { line: 2, .. }
  }
}
