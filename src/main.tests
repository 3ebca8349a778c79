// A search's report and options. The other tests of whole commands are in the main_*.tests files.
import random
import server/scenarios { CommandResult, run_command, write_file }
import ./entries
import ./generator
import ./main_helpers {
  both_turns, club_games, corner, corner_report, fight, refusal, run_search_of, with_tool,
}
import ./model
import ./samples { batch_of }
import ./search { Query }

// O answers twice at the drawing's b1, X once at that cell, and X once at its far end.
const far_corner_games = """
  B p16 g15
  W p1 g2
  B a1 p1 j2
  D a16 p8 a15
  """

const far_corner_summary = """
  Searched 4 games. The screening ruled out 0.
  Found 4 matches in 4 games.

     a b c d e f g h i j k         a b c d e f g h i j k
   1 ? ? ? ? ? ? ? ? ? ? ? #     1 ? 1 ? ? ? ? ? ? ? ? 3 #
   2 ? ? ? ? ? ? ? ? ? ? X #     2 ? ? ? ? ? ? ? ? ? ? X #
     # # # # # # # # # # # #       # # # # # # # # # # # #

     next  matches   share  at once   X won  O won   drawn
  1  O b1        2   50.0%   100.0%   50.0%  50.0%    0.0%
  2  X b1        1   25.0%     0.0%  100.0%   0.0%    0.0%
  3  X k1        1   25.0%     0.0%    0.0%   0.0%  100.0%
     all         4  100.0%    50.0%   50.0%  25.0%   25.0%

  """

// Each is an option's name, one way to give it, and what the report says if it's used.
const some_options = [
  ("--then", "--then 'O c2'", "After O c2:"),
  ("--then", "--then='O c2'", "After O c2:"),
  ("--then", "--then 'X d2'", "After X d2:"),
  ("--turn", "--turn X", "with X to play."),
  ("--turn", "--turn=X", "with X to play."),
  ("--turn", "--turn O", "with O to play."),
  ("-n", "-n 1", ""),
  ("-n", "--list 2", ""),
  ("--fixed-colors", "--fixed-colors", ""),
]

test "search lists the matches, the following moves and their results" with scenarios {
  with_tool(() => {
    expected = CommandResult { stdout: corner_report }
    expect run_command("search corner club") == expected
    expect run_command("search - club", input: corner) == expected
    expect run_command("search corner -", input: club_games) == expected
    expect run_command("search - club", input: "XXX").stdout
      == "Searched 6 games. The screening ruled out 6.\nFound no matches.\n"
  })
}

test "a shape that's captured from outside has a row of its own" with scenarios {
  with_tool(() => {
    printed = run_command("search corner -", input: "W b2 c2 d2 c2").stdout
    expect printed.contains("Black  broken (move 3)             O\n")
    expect printed.contains("broken        1  100.0%   100.0%   0.0%  100.0%   0.0%\n")
  })
}

test "the diagram has its edges, and the better rank of a cell that both chose" with scenarios {
  with_tool(() => {
    write_file("games", far_corner_games)
    printed = run_command(
      "search - games -n 0 --fixed-colors",
      input: "???????????#/??????????X#/############",
    ).stdout
    expect printed == far_corner_summary
  })
}

test "a corner matches twice if the mirror image asks something else of it" with scenarios {
  games = "B a1 b1 a2\nW b1 a1 h8 b2\nD b2 p16 a1 o16\nB h8 h9\n"
  stdout = """
        game  move  place    orientation          X is   next (in the game)          winner
           1     1  a1-b2    as drawn             Black  O b1 (b1, move 2)           X
           1     1  a1-b2    mirrored on \\        Black  O a2 (b1, move 2)           X
           2     2  a1-b2    as drawn             Black  O b2 (b2, move 4)           O
           3     2  o15-p16  turned halfway       Black  O b1 (o16, move 4)          draw
           3     2  o15-p16  mirrored on /        Black  O a2 (o16, move 4)          draw

    Searched 4 games. The screening ruled out 1.
    Found 5 matches in 3 games.

         a b         a b
       # # #       # # #
     1 # * x     1 # * 1
     2 # o .     2 # 2 3

       next  matches   share  at once  X won   O won  drawn
    1  O b1        2   40.0%    50.0%  50.0%    0.0%  50.0%
    2  O a2        2   40.0%    50.0%  50.0%    0.0%  50.0%
    3  O b2        1   20.0%     0.0%   0.0%  100.0%   0.0%
       all         5  100.0%    40.0%  40.0%   20.0%  40.0%

    """
  with_tool(() => {
    expect run_search_of("###/#*x/#o.", games, "") == CommandResult { stdout }
  })
}

test "options shorten the list, and fix the colors" with scenarios {
  with_tool(() => {
    expect run_command("search corner club -n 2").stdout.contains("O\n...and 3 more.\n\nSearched")
    expect run_command("search corner club -n 0").stdout.starts_with("Searched")
    expect run_command("search corner club -n 0 --all").stdout == corner_report
    expect run_command("search corner club --fixed-colors").stdout.contains("4 matches in 4 games")
  })
}

test "a batch with too many matches to list at once is still listed in order" with scenarios {
  set_time_limit(120s)
  var rng = random.new(1), played = generator.generate(1, 0, 35)
  played.add(:white_won, model.long_game(edit rng))
  for _ in 0..5 { played.add(:drawn, model.any_game(edit rng, 0)) }
  wanted = Shape(drawing.parse("x.o/oxx"), true)
  packed = batch_of(played)
  listed = Query(wanted).search(packed, Int.max_value()).listed
  count = listed.size - 1
  expect count > entries.most_entries

  var expected = report.match_heading().into_bytes()
  expected.append(entries.Entries(wanted, entries.far_corners(wanted), listed).numbered(1, count))
  expected.extend("...and 1 more.\n")
  with_tool(() => {
    write_file("games", records.format(played))
    expect run_command("search - games -n {count}", input: "x.o/oxx").stdout.bytes
      .starts_with(expected)
  })
}

test "bad input is refused" with scenarios {
  with_tool(() => {
    expect run_command("search - club", input: "XO/X")
      == refusal(1, "the drawing's rows aren't all the same length")
    expect run_command("search - club", input: "#XO#\n")
      == refusal(1, "opposite edges of the board have to be 16 cells apart")
    expect run_command("search corner -", input: "B b2 c2\nW a1 a1")
      == refusal(1, "line 2: move 2 is at a1, which already has a stone")
    expect run_command("search corner -", input: "B a1 b1 c1 b1\n\nW a1 b1 a1\n")
      == refusal(1, "line 3: move 3 is at a1, which already has a stone")
    expect run_command("search corner lost") == refusal(2, "\"lost\": no such file or folder")
    for wrong in ["corner", "corner club --generate 1", "corner club --seed 1", "- -"] {
      expect run_command("search {wrong}").exit_code == 2
    }
  })
}

test "a drawing whose rows end in a bare CR isn't taken for one row" with scenarios {
  with_tool(() => {
    expect run_command("search - club", input: "XO\r.X\r")
      == run_command("search - club", input: "XO/.X")
  })
}

test "a second --then or --turn is refused, before any games are read" with scenarios {
  with_tool(() => {
    for (option, first, second) in [
      ("--then", "O c2", "X d2"),
      ("--turn", "X", "O"),
      ("--turn", "x", "O"),
    ] {
      options = "{option} '{first}' {option} '{second}'"
      ran = run_search_of(fight, both_turns, options)
      expect ran.exit_code == 2 and ran.stdout == "" and ran.stderr.contains(option)
      expect run_command("search - lost {options}", input: fight) == ran
    }

    // After `--`, the same word is a file's name.
    write_file("--turn", both_turns)
    expect run_command("search --turn O - -- --turn", input: fight)
      == run_search_of(fight, both_turns, "--turn O")
  })
}

test "each --then and --turn is used or refused, and other options may be repeated" (
  choices: List<u8>,
) with scenarios {
  given = choices.first_items(5).map(choice => some_options[choice % some_options.size])
  repeated = ["--then", "--turn"].filter(name => given.count(option => option.0 == name) > 1)
  with_tool(() => {
    ran = run_search_of(fight, both_turns, given.map(option => option.1).join(" "))
    if not repeated.is_empty() {
      expect ran.exit_code == 2 and ran.stdout == ""
      expect repeated.any(name => ran.stderr.contains(name))
      return
    }

    expect ran.exit_code == 0 and given.all(option => ran.stdout.contains(option.2))
    last_of_each = Map.of(given, option => (Text(option.0), Text(option.1))).values()
    expect run_search_of(fight, both_turns, last_of_each.join(" ")) == ran
  })
}
