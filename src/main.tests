// These tests run the real main on a simulated machine.
import random
import server/scenarios { CommandResult, run_command, write_file }
import ./batch
import ./main_helpers {
  club_games, corner, corner_report, fight, refusal, run_search_of, with_tool,
}
import ./generator
import ./lines
import ./model
import ./search { Query }

test "search lists the matches, the following moves and their results" with scenarios {
  with_tool(() => {
    expected = CommandResult { stdout: corner_report }
    expect run_command("search corner club") == expected
    expect run_command("search - club", input: corner) == expected
    expect run_command("search corner -", input: club_games) == expected
    expect run_command("search - club", input: "XXX").stdout
      == "Searched 6 games. The screening ruled out 6.\nFound no matches.\n"
  })
}

test "a shape that's captured from outside has a row of its own" with scenarios {
  with_tool(() => {
    printed = run_command("search corner -", input: "W b2 c2 d2 c2").stdout
    expect printed.contains("Black  broken (move 3)             O\n")
    expect printed.contains("broken        1  100.0%   100.0%   0.0%  100.0%   0.0%\n")
  })
}

// O answers twice at the drawing's b1, X once at that cell, and X once at its far end.
const far_corner_games = """
  B p16 g15
  W p1 g2
  B a1 p1 j2
  D a16 p8 a15
  """

const far_corner_summary = """
  Searched 4 games. The screening ruled out 0.
  Found 4 matches in 4 games.

     a b c d e f g h i j k         a b c d e f g h i j k
   1 ? ? ? ? ? ? ? ? ? ? ? #     1 ? 1 ? ? ? ? ? ? ? ? 3 #
   2 ? ? ? ? ? ? ? ? ? ? X #     2 ? ? ? ? ? ? ? ? ? ? X #
     # # # # # # # # # # # #       # # # # # # # # # # # #

     next  matches   share  at once   X won  O won   drawn
  1  O b1        2   50.0%   100.0%   50.0%  50.0%    0.0%
  2  X b1        1   25.0%     0.0%  100.0%   0.0%    0.0%
  3  X k1        1   25.0%     0.0%    0.0%   0.0%  100.0%
     all         4  100.0%    50.0%   50.0%  25.0%   25.0%

  """

test "the diagram has its edges, and the better rank of a cell that both chose" with scenarios {
  with_tool(() => {
    write_file("games", far_corner_games)
    printed = run_command(
      "search - games -n 0 --fixed-colors",
      input: "???????????#/??????????X#/############",
    ).stdout
    expect printed == far_corner_summary
  })
}

test "options shorten the list, and fix the colors" with scenarios {
  with_tool(() => {
    expect run_command("search corner club -n 2").stdout.contains("O\n...and 3 more.\n\nSearched")
    expect run_command("search corner club -n 0").stdout.starts_with("Searched")
    expect run_command("search corner club -n 0 --all").stdout == corner_report
    expect run_command("search corner club --fixed-colors").stdout.contains("4 matches in 4 games")
  })
}

test "a batch with too many matches to list at once is still listed in order" with scenarios {
  set_time_limit(120s)
  var rng = random.new(1), played = generator.generate(1, 0, 35)
  played.add(:white_won, model.long_game(edit rng))
  for _ in 0..5 { played.add(:drawn, model.any_game(edit rng, 0)) }
  wanted = Shape(drawing.parse("x.o/oxx"), true)
  packed = batch.pack(played) else panic("the games are legal")
  listed = Query(wanted).search(packed, Int.max_value()).listed
  count = listed.size - 1
  expect count > lines.most_lines

  var expected = report.match_heading().into_bytes()
  expected.append(lines.Lines(wanted, lines.far_corners(wanted), listed).numbered(1, count))
  expected.extend("...and 1 more.\n")
  with_tool(() => {
    write_file("games", records.format(played))
    expect run_command("search - games -n {count}", input: "x.o/oxx").stdout.bytes
      .starts_with(expected)
  })
}

test "bad input is refused" with scenarios {
  with_tool(() => {
    expect run_command("search - club", input: "XO/X")
      == refusal(1, "the drawing's rows aren't all the same length")
    expect run_command("search corner -", input: "B b2 c2\nW a1 a1")
      == refusal(1, "line 2: move 2 is at a1, which already has a stone")
    expect run_command("search corner lost") == refusal(2, "\"lost\": no such file or folder")
    for wrong in ["corner", "corner club --generate 1", "corner club --seed 1", "- -"] {
      expect run_command("search {wrong}").exit_code == 2
    }
  })
}

test "a drawing whose rows end in a bare CR isn't taken for one row" with scenarios {
  with_tool(() => {
    expect run_command("search - club", input: "XO\r.X\r")
      == run_command("search - club", input: "XO/.X")
  })
}

const both_turns = """
  W c3 d3 m13 c4 m12 c2
  W h8 c3 d3 h9 c4 h10 c2
  B h8 c4 h9 d3 c3 c2
  D n13 h8 m14 n14 n15
  B c3 d3 h8 c4 d2
  W h8 c4 h9 d3 c3 h1 d4
  B h8 h9

  """

test "a turn keeps the matches with that player to move, whoever replies" with scenarios {
  stdout = """
        game  move  place    orientation          X is   next (in the game)          winner
           1     4  a1-d4    as drawn             Black  O c2 (c2, move 6)           O
           2     5  a1-d4    as drawn             White  O c2 (c2, move 7)           X
           5     4  a1-d4    as drawn             Black  X d2 (d2, move 5)           X

    Searched 7 games. The screening ruled out 1.
    Found 3 matches in 3 games with X to play.

         a b c d         a b c d
       # # # # #       # # # # #
     1 # . . . .     1 # . . . .
     2 # . . . .     2 # . . 1 2
     3 # . . X O     3 # . . X O
     4 # . . O .     4 # . . O .

       next  matches   share  at once   X won  O won  drawn
    1  O c2        2   66.7%     0.0%   50.0%  50.0%   0.0%
    2  X d2        1   33.3%   100.0%  100.0%   0.0%   0.0%
       all         3  100.0%    33.3%   66.7%  33.3%   0.0%

    """
  with_tool(() => {
    expect run_search_of(fight, both_turns, "--turn X") == CommandResult { stdout }
  })
}

test "the other turn keeps the rest, and a short list counts only those" with scenarios {
  stdout = """
        game  move  place    orientation          X is   next (in the game)          winner
           3     5  a1-d4    as drawn             Black  O c2 (c2, move 6)           X
           4     4  m13-p16  turned halfway       White  O c2 (n15, move 5)          draw
    ...and 1 more.

    Searched 7 games. The screening ruled out 1.
    Found 3 matches in 3 games with O to play.

         a b c d         a b c d
       # # # # #       # # # # #
     1 # . . . .     1 # . . . .
     2 # . . . .     2 # . . 1 .
     3 # . . X O     3 # . . X O
     4 # . . O .     4 # . . O 2

       next  matches   share  at once  X won   O won  drawn
    1  O c2        2   66.7%   100.0%  50.0%    0.0%  50.0%
    2  X d4        1   33.3%     0.0%   0.0%  100.0%   0.0%
       all         3  100.0%    66.7%  33.3%   33.3%  33.3%

    """
  with_tool(() => {
    expect run_search_of(fight, both_turns, "--turn O -n 2") == CommandResult { stdout }
  })
}

test "a turn goes with fixed colors" with scenarios {
  stdout = """
        game  move  place    orientation          X is   next (in the game)          winner
           3     5  a1-d4    as drawn             Black  O c2 (c2, move 6)           X
           6     5  a1-d4    as drawn             Black  X d4 (d4, move 7)           O

    Searched 7 games. The screening ruled out 3.
    Found 2 matches in 2 games with O to play.

         a b c d         a b c d
       # # # # #       # # # # #
     1 # . . . .     1 # . . . .
     2 # . . . .     2 # . . 1 .
     3 # . . X O     3 # . . X O
     4 # . . O .     4 # . . O 2

       next  matches   share  at once   X won   O won  drawn
    1  O c2        1   50.0%   100.0%  100.0%    0.0%   0.0%
    2  X d4        1   50.0%     0.0%    0.0%  100.0%   0.0%
       all         2  100.0%    50.0%   50.0%   50.0%   0.0%

    """
  with_tool(() => {
    expect run_search_of(fight, both_turns, "--turn O --fixed-colors") == CommandResult { stdout }
  })
}

test "a match isn't kept for the other turn, even if its shape still stands" with scenarios {
  games = "W c3 d3 m13 c4 m12 m11 h8 c2\n"
  stdout = """
    Searched 1 game. The screening ruled out 0.
    Found no matches with O to play.

    """
  with_tool(() => {
    expect run_search_of(fight, games, "--turn O") == CommandResult { stdout }
  })
}

test "a turn doesn't change X's color where it could be either" with scenarios {
  games = "B d4 e4 h8 h9 h10\nW a1 k5 k6 k7\nD m2 m3\n"
  stdout = """
        game  move  place    orientation          X is   next (in the game)          winner
           2     3  k5-k6    turned left          Black  O a1 (k7, move 4)           O

    Searched 3 games. The screening ruled out 0.
    Found 1 match in 1 game with O to play.

       a b c d       a b c d
     1 ? X O ?     1 1 X O ?

       next  matches   share  at once  X won   O won  drawn
    1  O a1        1  100.0%   100.0%   0.0%  100.0%   0.0%
       all         1  100.0%   100.0%   0.0%  100.0%   0.0%

    """
  with_tool(() => {
    expect run_search_of("?XO?", games, "--turn O --all") == CommandResult { stdout }
  })
}

test "it's Black's turn on the empty board" with scenarios {
  stdout = """
        game  move  place    orientation          X is   next (in the game)          winner
           1     0  a1-a1    as drawn             Black  X a1 (a1, move 1)           X
           1     0  p1-p1    mirrored left-right  Black  none                        X
           1     0  a16-a16  mirrored top-bottom  Black  none                        X
           1     0  p16-p16  turned halfway       Black  O a1 (p16, move 2)          X

    Searched 1 game. The screening ruled out 0.
    Found 4 matches in 1 game with X to play.

         a         a
       # #       # #
     1 # .     1 # 1

       next  matches   share  at once   X won  O won  drawn
    1  X a1        1   25.0%   100.0%  100.0%   0.0%   0.0%
    2  O a1        1   25.0%     0.0%  100.0%   0.0%   0.0%
       none        2   50.0%     0.0%  100.0%   0.0%   0.0%
       all         4  100.0%    25.0%  100.0%   0.0%   0.0%

    """
  with_tool(() => {
    expect run_search_of("##/#.", "B a1 p16 h8\n", "--turn X") == CommandResult { stdout }
  })
}

// Games 1 and 2 also play O c2, but their shape appeared with X to play.
test "with a line, the turn is the one where the line starts" with scenarios {
  stdout = """
        game  move  place    orientation          X is   next (in the game)          winner
           3     6  a1-d4    as drawn             Black  none                        X
           4     5  m13-p16  turned halfway       White  none                        draw

    Searched 7 games. The screening ruled out 1.
    Found 3 matches in 3 games with O to play.
    After O c2: 2 matches in 2 games.

         a b c d         a b c d
       # # # # #       # # # # #
     1 # . . . .     1 # . . . .
     2 # . . O .     2 # . . O .
     3 # . . . O     3 # . . . O
     4 # . . O .     4 # . . O .

      next  matches   share  at once  X won  O won  drawn
      none        2  100.0%     0.0%  50.0%   0.0%  50.0%
      all         2  100.0%     0.0%  50.0%   0.0%  50.0%

    """
  with_tool(() => {
    expect run_search_of(fight, both_turns, "--turn O --then 'O c2'") == CommandResult { stdout }
    expect run_search_of(fight, both_turns, "--turn O --then 'X d2'").stdout
      .ends_with("Found 3 matches in 3 games with O to play.\nAfter X d2: no matches.\n")
    expect run_search_of(fight, "W c3 d3 m13 c4 m12 c2\n", "--turn O --then 'O c2'").stdout
      == "Searched 1 game. The screening ruled out 0.\nFound no matches with O to play.\n"
  })
}

test "a turn that isn't X or O is refused, and the help shows the option" with scenarios {
  with_tool(() => {
    for wrong in ["x", "o", "Black", "XO", "''", "'X '", "-X", ""] {
      ran = run_search_of(fight, both_turns, "--turn {wrong}")
      expect ran.exit_code == 2 and ran.stdout == "" and ran.stderr.contains("--turn")
    }

    expect run_command("search --help").stdout.contains("--turn PLAYER")
  })
}

test "a second --then or --turn is refused, before any games are read" with scenarios {
  with_tool(() => {
    for (option, first, second) in [
      ("--then", "O c2", "X d2"),
      ("--turn", "X", "O"),
      ("--turn", "x", "O"),
    ] {
      options = "{option} '{first}' {option} '{second}'"
      ran = run_search_of(fight, both_turns, options)
      expect ran.exit_code == 2 and ran.stdout == "" and ran.stderr.contains(option)
      expect run_command("search - lost {options}", input: fight) == ran
    }

    // After `--`, the same word is a file's name.
    write_file("--turn", both_turns)
    expect run_command("search --turn O - -- --turn", input: fight)
      == run_search_of(fight, both_turns, "--turn O")
  })
}

// Each is an option's name, one way to give it, and what the report says if it's used.
const some_options = [
  ("--then", "--then 'O c2'", "After O c2:"),
  ("--then", "--then='O c2'", "After O c2:"),
  ("--then", "--then 'X d2'", "After X d2:"),
  ("--turn", "--turn X", "with X to play."),
  ("--turn", "--turn=X", "with X to play."),
  ("--turn", "--turn O", "with O to play."),
  ("-n", "-n 1", ""),
  ("-n", "--list 2", ""),
  ("--fixed-colors", "--fixed-colors", ""),
]

test "each --then and --turn is used or refused, and other options may be repeated" (
  choices: List<u8>,
) with scenarios {
  given = choices.first_items(5).map(choice => some_options[choice % some_options.size])
  repeated = ["--then", "--turn"].filter(name => given.count(option => option.0 == name) > 1)
  with_tool(() => {
    ran = run_search_of(fight, both_turns, given.map(option => option.1).join(" "))
    if not repeated.is_empty() {
      expect ran.exit_code == 2 and ran.stdout == ""
      expect repeated.any(name => ran.stderr.contains(name))
      return
    }

    expect ran.exit_code == 0 and given.all(option => ran.stdout.contains(option.2))
    last_of_each = Map.of(given, option => (Text(option.0), Text(option.1))).values()
    expect run_search_of(fight, both_turns, last_of_each.join(" ")) == ran
  })
}
