// Choosing whose turn it is, with --turn.
import server/scenarios { CommandResult, run_command }
import ./grid
import ./main_helpers { both_turns, fight, run_search_of, with_tool }

test "a turn keeps the matches with that player to move, whoever replies" with scenarios {
  stdout = """
        game  move  place    orientation          X is   next (in the game)          winner
           1     4  a1-d4    as drawn             Black  O c2 (c2, move 6)           O
           2     5  a1-d4    as drawn             White  O c2 (c2, move 7)           X
           5     4  a1-d4    as drawn             Black  X d2 (d2, move 5)           X

    Searched 7 games. The screening ruled out 1.
    Found 3 matches in 3 games with X to play.

         a b c d         a b c d
       # # # # #       # # # # #
     1 # . . . .     1 # . . . .
     2 # . . . .     2 # . . 1 2
     3 # . . X O     3 # . . X O
     4 # . . O .     4 # . . O .

       next  matches   share  at once   X won  O won  drawn
    1  O c2        2   66.7%     0.0%   50.0%  50.0%   0.0%
    2  X d2        1   33.3%   100.0%  100.0%   0.0%   0.0%
       all         3  100.0%    33.3%   66.7%  33.3%   0.0%

    """
  with_tool(() => {
    expect run_search_of(fight, both_turns, "--turn X") == CommandResult { stdout }
  })
}

test "the other turn keeps the rest, and a short list counts only those" with scenarios {
  stdout = """
        game  move  place    orientation          X is   next (in the game)          winner
           3     5  a1-d4    as drawn             Black  O c2 (c2, move 6)           X
           4     4  m13-p16  turned halfway       White  O c2 (n15, move 5)          draw
    ...and 1 more.

    Searched 7 games. The screening ruled out 1.
    Found 3 matches in 3 games with O to play.

         a b c d         a b c d
       # # # # #       # # # # #
     1 # . . . .     1 # . . . .
     2 # . . . .     2 # . . 1 .
     3 # . . X O     3 # . . X O
     4 # . . O .     4 # . . O 2

       next  matches   share  at once  X won   O won  drawn
    1  O c2        2   66.7%   100.0%  50.0%    0.0%  50.0%
    2  X d4        1   33.3%     0.0%   0.0%  100.0%   0.0%
       all         3  100.0%    66.7%  33.3%   33.3%  33.3%

    """
  with_tool(() => {
    expect run_search_of(fight, both_turns, "--turn O -n 2") == CommandResult { stdout }
  })
}

test "a turn goes with fixed colors" with scenarios {
  stdout = """
        game  move  place    orientation          X is   next (in the game)          winner
           3     5  a1-d4    as drawn             Black  O c2 (c2, move 6)           X
           6     5  a1-d4    as drawn             Black  X d4 (d4, move 7)           O

    Searched 7 games. The screening ruled out 3.
    Found 2 matches in 2 games with O to play.

         a b c d         a b c d
       # # # # #       # # # # #
     1 # . . . .     1 # . . . .
     2 # . . . .     2 # . . 1 .
     3 # . . X O     3 # . . X O
     4 # . . O .     4 # . . O 2

       next  matches   share  at once   X won   O won  drawn
    1  O c2        1   50.0%   100.0%  100.0%    0.0%   0.0%
    2  X d4        1   50.0%     0.0%    0.0%  100.0%   0.0%
       all         2  100.0%    50.0%   50.0%   50.0%   0.0%

    """
  with_tool(() => {
    expect run_search_of(fight, both_turns, "--turn O --fixed-colors") == CommandResult { stdout }
  })
}

test "a match isn't kept for the other turn, even if its shape still stands" with scenarios {
  games = "W c3 d3 m13 c4 m12 m11 h8 c2\n"
  stdout = """
    Searched 1 game. The screening ruled out 0.
    Found no matches with O to play.

    """
  with_tool(() => {
    expect run_search_of(fight, games, "--turn O") == CommandResult { stdout }
  })
}

test "a turn doesn't change X's color where it could be either" with scenarios {
  games = "B d4 e4 h8 h9 h10\nW a1 k5 k6 k7\nD m2 m3\n"
  stdout = """
        game  move  place    orientation          X is   next (in the game)          winner
           2     3  k5-k6    turned left          Black  O a1 (k7, move 4)           O

    Searched 3 games. The screening ruled out 0.
    Found 1 match in 1 game with O to play.

       a b c d       a b c d
     1 ? X O ?     1 1 X O ?

       next  matches   share  at once  X won   O won  drawn
    1  O a1        1  100.0%   100.0%   0.0%  100.0%   0.0%
       all         1  100.0%   100.0%   0.0%  100.0%   0.0%

    """
  with_tool(() => {
    expect run_search_of("?XO?", games, "--turn O --all") == CommandResult { stdout }
  })
}

test "it's Black's turn on the empty board" with scenarios {
  stdout = """
        game  move  place    orientation          X is   next (in the game)          winner
           1     0  a1-a1    as drawn             Black  X a1 (a1, move 1)           X
           1     0  p1-p1    mirrored left-right  Black  none                        X
           1     0  a16-a16  mirrored top-bottom  Black  none                        X
           1     0  p16-p16  turned halfway       Black  O a1 (p16, move 2)          X

    Searched 1 game. The screening ruled out 0.
    Found 4 matches in 1 game with X to play.

         a         a
       # #       # #
     1 # .     1 # 1

       next  matches   share  at once   X won  O won  drawn
    1  X a1        1   25.0%   100.0%  100.0%   0.0%   0.0%
    2  O a1        1   25.0%     0.0%  100.0%   0.0%   0.0%
       none        2   50.0%     0.0%  100.0%   0.0%   0.0%
       all         4  100.0%    25.0%  100.0%   0.0%   0.0%

    """
  with_tool(() => {
    expect run_search_of("##/#.", "B a1 p16 h8\n", "--turn X") == CommandResult { stdout }
  })
}

// Games 1 and 2 also play O c2, but their shape appeared with X to play.
test "with a line, the turn is the one where the line starts" with scenarios {
  stdout = """
        game  move  place    orientation          X is   next (in the game)          winner
           3     6  a1-d4    as drawn             Black  none                        X
           4     5  m13-p16  turned halfway       White  none                        draw

    Searched 7 games. The screening ruled out 1.
    Found 3 matches in 3 games with O to play.
    After O c2: 2 matches in 2 games.

         a b c d         a b c d
       # # # # #       # # # # #
     1 # . . . .     1 # . . . .
     2 # . . O .     2 # . . O .
     3 # . . . O     3 # . . . O
     4 # . . O .     4 # . . O .

      next  matches   share  at once  X won  O won  drawn
      none        2  100.0%     0.0%  50.0%   0.0%  50.0%
      all         2  100.0%     0.0%  50.0%   0.0%  50.0%

    """
  with_tool(() => {
    expect run_search_of(fight, both_turns, "--turn O --then 'O c2'") == CommandResult { stdout }
    expect run_search_of(fight, both_turns, "--turn O --then 'X d2'").stdout
      .ends_with("Found 3 matches in 3 games with O to play.\nAfter X d2: no matches.\n")
    expect run_search_of(fight, "W c3 d3 m13 c4 m12 c2\n", "--turn O --then 'O c2'").stdout
      == "Searched 1 game. The screening ruled out 0.\nFound no matches with O to play.\n"
  })
}

test "a turn that isn't X or O is refused, and the help shows the option" with scenarios {
  with_tool(() => {
    for wrong in ["x", "o", "Black", "XO", "''", "'X '", "-X", ""] {
      ran = run_search_of(fight, both_turns, "--turn {wrong}")
      expect ran.exit_code == 2 and ran.stdout == "" and ran.stderr.contains("--turn")
    }

    expect run_command("search --help").stdout.contains("--turn PLAYER")
  })
}

test "a turn, a line and a short list all apply to a long game too" with scenarios {
  // Black fills the left half of the board, and White answers each move at the opposite cell.
  left_half = List.filled_by(128, at => grid.cell_at(at / 8, at % 8))
  moves = left_half.map(cell => "{grid.name(cell)} {grid.name(255 - cell)}").join(" ")
  games = "W a1 h8 a2 b2\nB {moves}\nD h8 p1 h9 o1 p2\n"
  stdout = """
        game  move  place    orientation          X is   next (in the game)          winner
           1     3  a1-b2    mirrored on \\        Black  O b2 (b2, move 4)           O
           2     3  a1-b2    as drawn             Black  X a2 (a2, move 17)          X
           2     4  o15-p16  turned halfway       White  X a2 (p15, move 18)         O
    ...and 1 more.

    Searched 3 games. The screening ruled out 0.
    Found 4 matches in 3 games with O to play.
    After X b1: 4 matches in 3 games.

         a b         a b
       # # #       # # #
     1 # X X     1 # X X
     2 # . .     2 # 1 3

       next  matches   share  at once  X won   O won   drawn
    1  X a2        2   50.0%     0.0%  50.0%   50.0%    0.0%
    2  O a2        1   25.0%   100.0%   0.0%    0.0%  100.0%
    3  O b2        1   25.0%   100.0%   0.0%  100.0%    0.0%
       all         4  100.0%    50.0%  25.0%   50.0%   25.0%

    """
  with_tool(() => {
    expect run_search_of("###/#X./#..", games, "--turn O --then 'X b1' -n 1 -n 3")
      == CommandResult { stdout }
  })
}
