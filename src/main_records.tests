// Generating records, and reading ones that are cut short or oddly written.
import random
import server/scenarios { CommandResult, read_file, read_file_bytes, run_command, write_file }
import ./grid
import ./main_helpers { club_games, run_search_of, with_tool }
import ./model
import ./records

const cut_warning =
  "shapes: warning: the records don't end in a newline, so they may have been cut short\n"

// Returns a few sound lines of every kind, each with its line feed.
fn any_records(edit rng: random.Rng) -> List<u8> {
  var text = List<u8>()
  if rng.chance(0.5) { text.extend("\u{feff}") }
  for _ in 0..rng.between(1, 4) {
    if rng.chance(0.7) {
      text.extend(["B", "W", " D"][rng.below(3)])
      for cell in model.any_game(edit rng, 0).first_items(rng.below(30)) {
        text.extend(" {grid.name(cell)}")
      }
    }

    text.extend(["", "", " ", "# caf\u{e9}"][rng.below(4)])
    text.extend(["\n", "\r\n"][rng.below(2)])
  }

  text
}

test "generate prints or saves the same games for the same seed" with scenarios {
  with_tool(() => {
    printed = run_command("generate 3 --seed 5").stdout
    expect records.parse(printed).size() == 3
    expect run_command("generate 3 --seed 5 -o made") == CommandResult {}
    expect read_file("made") == printed
    expect run_command("generate 3").stdout != printed
    expect run_command("generate 0") == CommandResult {}
    expect run_command("generate -1").exit_code == 2
  })
}

test "searching made-up games is the same as searching their records" with scenarios {
  with_tool(() => {
    _ = run_command("generate 20 --seed 3 -o made")
    expect run_command("search - --generate 20 --seed 3", input: "?XO./?X..")
      == run_command("search - made", input: "?XO./?X..")
    _ = run_command("generate 20 -o made")
    expect run_command("search - --generate 20", input: "?XO./?X..")
      == run_command("search - made", input: "?XO./?X..")
  })
}

test "records without their last line feed are searched and indexed, with a warning"
    with scenarios {
  stdout = """
        game  move  place    orientation          X is   next (in the game)          winner
           1     2  c3-d3    as drawn             Black  none                        O
           2     2  a1-b1    as drawn             Black  none                        X

    Searched 2 games. The screening ruled out 0.
    Found 2 matches in 2 games.

       a b       a b
     1 X O     1 X O

      next  matches   share  at once  X won  O won  drawn
      none        2  100.0%     0.0%  50.0%  50.0%   0.0%
      all         2  100.0%     0.0%  50.0%  50.0%   0.0%

    """
  with_tool(() => {
    write_file("games", "W c3 d3\nB a1 b1")
    expect run_command("search - games", input: "XO")
      == CommandResult { stdout, stderr: cut_warning }
    expect run_command("index - -o saved", input: "W c3 d3\nB a1 b1")
      == CommandResult { stderr: cut_warning }
    expect run_command("search - saved", input: "XO") == CommandResult { stdout }
  })
}

test "wherever records are cut in a line, they're refused or get one warning" (seed: u64)
    with scenarios {
  var rng = random.new(seed)
  whole = any_records(edit rng)
  kept = whole[..rng.below(whole.size + 1)]
  is_between_lines = kept.is_empty() or kept.last() == '\n'
  completed = if is_between_lines { copy kept } else { concat([kept, "\n"]) }
  with_tool(() => {
    write_file("shape", "X")
    for command in [
      "search shape games",
      "search shape -",
      "index games -o saved",
      "index - -o saved",
    ] {
      write_file("games", completed)
      var expected = run_command(command, input: completed)
      saved = read_file_bytes("saved")
      if expected.exit_code == 0 {
        expected.stderr = if is_between_lines { "" } else { cut_warning }
      }

      write_file("games", kept)
      expect run_command(command, input: kept) == expected
      expect read_file_bytes("saved") == saved
    }
  })
}

test "records may have a byte-order mark at the start of any line" with scenarios {
  games = "\u{feff}B a1 b1\n\u{feff}W c3 d3\r\n\u{feff}# the third club\n\u{feff}\nD h8 h9\n"
  stdout = """
        game  move  place    orientation          X is   next (in the game)          winner
           1     2  a1-b1    as drawn             Black  none                        X
           2     2  c3-d3    as drawn             Black  none                        O
           3     2  h8-h9    turned right         Black  none                        draw

    Searched 3 games. The screening ruled out 0.
    Found 3 matches in 3 games.

       a b       a b
     1 X O     1 X O

      next  matches   share  at once  X won  O won  drawn
      none        3  100.0%     0.0%  33.3%  33.3%  33.3%
      all         3  100.0%     0.0%  33.3%  33.3%  33.3%

    """
  with_tool(() => {
    expect run_search_of("XO", games, "") == CommandResult { stdout }
  })
}

test "records whose lines end in a bare CR aren't taken for one comment" with scenarios {
  with_tool(() => {
    ran = run_command("search corner -", input: club_games.replace("\n", "\r"))
    expect ran.exit_code == 1 and ran.stdout == ""
  })
}
