// Following a line of play, with --then.
import server/scenarios { CommandResult, run_command }
import ./main_helpers { fight, refusal, run_search_of, with_tool }

const fights = """
  W c3 d3 m13 c4 m12 c2 c3 b3
  B c3 d3 m13 c4 m12 b3 h8 h9 b4
  B m14 n14 n13 h8 n15
  D c3 d3 m13 c4 d2 c2
  W h8 c2 h9 d3 h10 c4 c3
  B c3 d3 m13 c4 m12 b3 c3 h8 h9 c2

  """

test "a line keeps its row's matches, and the diagrams show its capture" with scenarios {
  stdout = """
        game  move  place    orientation          X is   next (in the game)          winner
           1     6  a1-d4    as drawn             Black  X c3 (c3, move 7)           O
           2     6  a1-d4    mirrored on \\        Black  X d2 (b4, move 9)           X
           3     5  m13-p16  turned halfway       White  none                        O
           6     6  a1-d4    mirrored on \\        Black  X c3 (c3, move 7)           X

    Searched 6 games. The screening ruled out 0.
    Found 5 matches in 5 games.
    After O c2: 4 matches in 4 games.

         a b c d         a b c d
       # # # # #       # # # # #
     1 # . . . .     1 # . . . .
     2 # . . O .     2 # . . O 2
     3 # . . . O     3 # . . 1 O
     4 # . . O .     4 # . . O .

       next  matches   share  at once   X won   O won  drawn
    1  X c3        2   50.0%   100.0%   50.0%   50.0%   0.0%
    2  X d2        1   25.0%     0.0%  100.0%    0.0%   0.0%
       none        1   25.0%     0.0%    0.0%  100.0%   0.0%
       all         4  100.0%    50.0%   50.0%   50.0%   0.0%

    """
  with_tool(() => {
    expect run_search_of(fight, fights, "--then 'O c2'") == CommandResult { stdout }
  })
}

test "naming the mirrored cell keeps the same matches, and mirrors them" with scenarios {
  stdout = """
        game  move  place    orientation          X is   next (in the game)          winner
           1     6  a1-d4    mirrored on \\        Black  X c3 (c3, move 7)           O
           2     6  a1-d4    as drawn             Black  X b4 (b4, move 9)           X
    ...and 2 more.

    Searched 6 games. The screening ruled out 0.
    Found 5 matches in 5 games.
    After O b3: 4 matches in 4 games.

         a b c d         a b c d
       # # # # #       # # # # #
     1 # . . . .     1 # . . . .
     2 # . . . .     2 # . . . .
     3 # . O . O     3 # . O 1 O
     4 # . . O .     4 # . 2 O .

       next  matches   share  at once   X won   O won  drawn
    1  X c3        2   50.0%   100.0%   50.0%   50.0%   0.0%
    2  X b4        1   25.0%     0.0%  100.0%    0.0%   0.0%
       none        1   25.0%     0.0%    0.0%  100.0%   0.0%
       all         4  100.0%    50.0%   50.0%   50.0%   0.0%

    """
  with_tool(() => {
    expect run_search_of(fight, fights, "--then 'O b3' -n 2") == CommandResult { stdout }
  })
}

test "a line may play a captured cell again, and goes with other options" with scenarios {
  stdout = """
        game  move  place    orientation          X is   next (in the game)          winner
           1     7  a1-d4    as drawn             Black  O b3 (b3, move 8)           O
           6     7  a1-d4    mirrored on \\        Black  O b3 (c2, move 10)          X

    Searched 6 games. The screening ruled out 1.
    Found 4 matches in 4 games.
    After O c2, X c3: 2 matches in 2 games.

         a b c d         a b c d
       # # # # #       # # # # #
     1 # . . . .     1 # . . . .
     2 # . . O .     2 # . . O .
     3 # . . X O     3 # . 1 X O
     4 # . . O .     4 # . . O .

       next  matches   share  at once  X won  O won  drawn
    1  O b3        2  100.0%    50.0%  50.0%  50.0%   0.0%
       all         2  100.0%    50.0%  50.0%  50.0%   0.0%

    """
  with_tool(() => {
    expect run_search_of(fight, fights, "--then 'Oc2,X c3' --all --fixed-colors")
      == CommandResult { stdout }
  })
}

test "a match is broken if a stone of the line is captured" with scenarios {
  games = "B a1 b2 b1 a2 a3\nW a1 b2 b1 h8 b3 a2\nW a1 b2 b1 a2 h8 h9\n"
  stdout = """
        game  move  place    orientation          X is   next (in the game)          winner
           1     4  a1-b2    as drawn             White  broken (move 5)             O
           3     4  a1-b2    as drawn             White  none                        X

    Searched 3 games. The screening ruled out 0.
    Found 3 matches in 3 games.
    After X a2: 2 matches in 2 games.

         a b         a b
       # # #       # # #
     1 # O O     1 # O O
     2 # X X     2 # X X

      next    matches   share  at once   X won   O won  drawn
      broken        1   50.0%   100.0%    0.0%  100.0%   0.0%
      none          1   50.0%     0.0%  100.0%    0.0%   0.0%
      all           2  100.0%    50.0%   50.0%   50.0%   0.0%

    """
  with_tool(() => {
    expect run_search_of("###/#OO/#.X", games, "--then 'X a2'") == CommandResult { stdout }
  })
}

test "one player may move twice running, and the last move orders the list" with scenarios {
  games = "B a1 p16 h8 o15 h9 p15 b2 h10 b1 a2\n"
  stdout = """
        game  move  place    orientation          X is   next (in the game)          winner
           1     6  o15-p16  mirrored on /        White  none                        O
           1     9  a1-b2    as drawn             Black  O a2 (a2, move 10)          X

    Searched 1 game. The screening ruled out 0.
    Found 2 matches in 1 game.
    After X b2, X b1: 2 matches in 1 game.

         a b         a b
       # # #       # # #
     1 # X X     1 # X X
     2 # . X     2 # 1 X

       next  matches   share  at once   X won   O won  drawn
    1  O a2        1   50.0%   100.0%  100.0%    0.0%   0.0%
       none        1   50.0%     0.0%    0.0%  100.0%   0.0%
       all         2  100.0%    50.0%   50.0%   50.0%   0.0%

    """
  with_tool(() => {
    expect run_search_of("###/#X./#..", games, "--then 'X b2, X b1'") == CommandResult { stdout }
  })
}

test "a cell that's only counted with another in a corner doesn't stand for it" with scenarios {
  games = "B a1 a2\nW a5 a4 b4\n"
  stdout = """
        game  move  place    orientation          X is   next (in the game)          winner
           2     2  a5-a5    mirrored top-bottom  Black  X b2 (b4, move 3)           O

    Searched 2 games. The screening ruled out 0.
    Found 4 matches in 2 games.
    After O a2: 1 match in 1 game.

         a b         a b
     1 # X ?     1 # X ?
     2 # O ?     2 # O 1

       next  matches   share  at once  X won   O won  drawn
    1  X b2        1  100.0%   100.0%   0.0%  100.0%   0.0%
       all         1  100.0%   100.0%   0.0%  100.0%   0.0%

    """
  with_tool(() => {
    expect run_search_of("#X?/#??", games, "--then 'O a2'") == CommandResult { stdout }
  })
}

// In the game, O a2 captures a1 with a stone outside the drawing, so X c1 doesn't capture b1.
test "the diagrams play a line on the drawing alone, so they may hide a stone" with scenarios {
  games = "B d4 d3 p16 e4 p1 d5 f4\n"
  stdout = """
        game  move  place    orientation          X is   next (in the game)          winner
           1     7  d4-f5    as drawn             Black  none                        X

    Searched 1 game. The screening ruled out 0.
    Found 8 matches in 1 game.
    After O a2, X c1: 1 match in 1 game.

       a b c       a b c
     1 X . X     1 X . X
     2 O . .     2 O . .

      next  matches   share  at once   X won  O won  drawn
      none        1  100.0%     0.0%  100.0%   0.0%   0.0%
      all         1  100.0%     0.0%  100.0%   0.0%   0.0%

    """
  with_tool(() => {
    expect run_search_of("XO./...", games, "--then 'O a2, X c1'") == CommandResult { stdout }
  })
}

test "the report ends early if the line or the drawing has no matches" with scenarios {
  stdout = """
    Searched 6 games. The screening ruled out 0.
    Found 5 matches in 5 games.
    After O c2, X d3: no matches.

    """
  with_tool(() => {
    expect run_search_of(fight, fights, "--then 'O c2, X d3'") == CommandResult { stdout }
    expect run_search_of("XXXX", fights, "--then 'O d1'") == run_search_of("XXXX", fights, "")
  })
}

test "a bad line is refused, and the help shows a good one" with scenarios {
  malformed = "isn't X or O and then a cell of the drawing, as in O c2"
  with_tool(() => {
    for (line, message) in [
      ("", "the line has no moves"),
      ("O c2,", "move 2 is empty"),
      ("x c2", "move 1 {malformed}"),
      ("O c2, c2", "move 2 {malformed}"),
      ("O c2, X e2", "X e2 is outside the drawing"),
    ] {
      expect run_search_of(fight, fights, "--then '{line}'") == refusal(2, "--then: {message}")
    }

    expect run_command("search --help").stdout.contains("--then LINE")
  })
}
