// Generating records, and reading ones that are cut short or oddly written.
import random
import server/scenarios { CommandResult, read_file, read_file_bytes, run_command, write_file }
import ./grid
import ./main_helpers { club_games, run_search_of, with_tool }
import ./model
import ./records

const cut_warning =
  "shapes: warning: the records don't end in a newline, so they may have been cut short\n"

// Returns a few sound lines of every kind, each with its line feed.
fn any_records(edit rng: random.Rng) -> List<u8> {
  var text = List<u8>()
  if rng.chance(0.5) { text.extend("\u{feff}") }
  for _ in 0..rng.between(1, 4) {
    if rng.chance(0.7) {
      text.extend(["B", "W", " D"][rng.below(3)])
      for cell in model.any_game(edit rng, 0).first_items(rng.below(30)) {
        text.extend(" {grid.name(cell)}")
      }
    }

    text.extend(["", "", " ", "# caf\u{e9}"][rng.below(4)])
    text.extend(["\n", "\r\n"][rng.below(2)])
  }

  text
}

test "generate prints or saves the same games for the same seed" with scenarios {
  with_tool(() => {
    printed = run_command("generate 3 --seed 5").stdout
    expect records.parse(printed).size() == 3
    expect run_command("generate 3 --seed 5 -o made") == CommandResult {}
    expect read_file("made") == printed
    expect run_command("generate 3").stdout != printed
    expect run_command("generate 0") == CommandResult {}
    expect run_command("generate -1").exit_code == 2
  })
}

test "generate prints the games that a seed has always given" with scenarios {
  first = """
    B m13 n3 c3 d13 d11 d10 c8 l15 j16 i16 m12 k13 o4 n2 p3 p4 o3 n4 m4 p5 p6 o6 n6 n7 m3 n5 m5 n3
    o4 p4 o9 n11 m11 l11 j12 o2 m1 n1 o1 p2 p3 p1 m2 k1 j1 n4 l4 k4 l13 m15 l14 n15 o7 o5 k11 l12
    k12 c2 c1 l5 l6 m4 m5 n6 m8 l8 m7 n8 o6 p8 i1 l7 k5 k7 k6 l6 m6 n7 j3 i4 h2 h4 g5 h7 i7 j9 k8 p5
    m8
    """
  second = """
    W d4 m13 m3 d14 e15 d16 c15 a16 b15 b14 c14 d13 e14 e16 f15 g14 h14 i15 j15 i14 j13 l13 l15 d15
    e13 e12 d10 d11 c10 e11 d12 c12 b10 n14 m15 k15 j15 k15 c13 a12 b13 a15
    """
  stdout = "{first.replace("\n", " ")}\n{second.replace("\n", " ")}\n"
  with_tool(() => {
    expect run_command("generate 2 --seed 7") == CommandResult { stdout }
  })
}

test "searching made-up games is the same as searching their records" with scenarios {
  with_tool(() => {
    _ = run_command("generate 20 --seed 3 -o made")
    expect run_command("search - --generate 20 --seed 3", input: "?XO./?X..")
      == run_command("search - made", input: "?XO./?X..")
    _ = run_command("generate 20 -o made")
    expect run_command("search - --generate 20", input: "?XO./?X..")
      == run_command("search - made", input: "?XO./?X..")
  })
}

test "records without their last line feed are searched and indexed, with a warning"
    with scenarios {
  stdout = """
        game  move  place    orientation          X is   next (in the game)          winner
           1     2  c3-d3    as drawn             Black  none                        O
           2     2  a1-b1    as drawn             Black  none                        X

    Searched 2 games. The screening ruled out 0.
    Found 2 matches in 2 games.

       a b       a b
     1 X O     1 X O

      next  matches   share  at once  X won  O won  drawn
      none        2  100.0%     0.0%  50.0%  50.0%   0.0%
      all         2  100.0%     0.0%  50.0%  50.0%   0.0%

    """
  with_tool(() => {
    write_file("games", "W c3 d3\nB a1 b1")
    expect run_command("search - games", input: "XO")
      == CommandResult { stdout, stderr: cut_warning }
    expect run_command("index - -o saved", input: "W c3 d3\nB a1 b1")
      == CommandResult { stderr: cut_warning }
    expect run_command("search - saved", input: "XO") == CommandResult { stdout }
  })
}

test "wherever records are cut in a line, they're refused or get one warning" (seed: u64)
    with scenarios {
  var rng = random.new(seed)
  whole = any_records(edit rng)
  kept = whole[..rng.below(whole.size + 1)]
  is_between_lines = kept.is_empty() or kept.last() == '\n'
  completed = if is_between_lines { copy kept } else { concat([kept, "\n"]) }
  with_tool(() => {
    write_file("shape", "X")
    for command in [
      "search shape games",
      "search shape -",
      "index games -o saved",
      "index - -o saved",
    ] {
      write_file("games", completed)
      var expected = run_command(command, input: completed)
      saved = read_file_bytes("saved")
      if expected.exit_code == 0 {
        expected.stderr = if is_between_lines { "" } else { cut_warning }
      }

      write_file("games", kept)
      expect run_command(command, input: kept) == expected
      expect read_file_bytes("saved") == saved
    }
  })
}

test "records may have a byte-order mark at the start of any line" with scenarios {
  games = "\u{feff}B a1 b1\n\u{feff}W c3 d3\r\n\u{feff}# the third club\n\u{feff}\nD h8 h9\n"
  stdout = """
        game  move  place    orientation          X is   next (in the game)          winner
           1     2  a1-b1    as drawn             Black  none                        X
           2     2  c3-d3    as drawn             Black  none                        O
           3     2  h8-h9    turned right         Black  none                        draw

    Searched 3 games. The screening ruled out 0.
    Found 3 matches in 3 games.

       a b       a b
     1 X O     1 X O

      next  matches   share  at once  X won  O won  drawn
      none        3  100.0%     0.0%  33.3%  33.3%  33.3%
      all         3  100.0%     0.0%  33.3%  33.3%  33.3%

    """
  with_tool(() => {
    expect run_search_of("XO", games, "") == CommandResult { stdout }
  })
}

test "records whose lines end in a bare CR aren't taken for one comment" with scenarios {
  with_tool(() => {
    ran = run_command("search corner -", input: club_games.replace("\n", "\r"))
    expect ran.exit_code == 1 and ran.stdout == ""
  })
}
