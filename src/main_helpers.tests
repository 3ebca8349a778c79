// What the tests of whole commands share. They run the real main on a simulated machine.
import server/scenarios { CommandResult, run_command, write_file }
import ./main

pub const club_games = """
  # The corner comes up in all but the third game.
  B b2 c2 c1
  W o2 o3 p3
  D h8 h9

  B c15 b15 h8 c16
  D b2 c2 h8 b1
  W b2 c2

  """

pub const corner = """
  # # # #
  # . . .
  # . X O
  """

pub const corner_report = """
      game  move  place    orientation          X is   next (in the game)          winner
         1     2  a1-c2    as drawn             Black  X c1 (c1, move 3)           X
         2     2  o1-p3    turned right         Black  X c1 (p3, move 3)           O
         4     2  a15-c16  mirrored top-bottom  White  X c1 (c16, move 4)          O
         5     2  a1-c2    as drawn             Black  O b1 (b1, move 4)           draw
         6     2  a1-c2    as drawn             Black  none                        O

  Searched 6 games. The screening ruled out 1.
  Found 5 matches in 5 games.

       a b c         a b c
     # # # #       # # # #
   1 # . . .     1 # . 2 1
   2 # . X O     2 # . X O

     next  matches   share  at once  X won   O won   drawn
  1  X c1        3   60.0%    66.7%  33.3%   66.7%    0.0%
  2  O b1        1   20.0%     0.0%   0.0%    0.0%  100.0%
     none        1   20.0%     0.0%   0.0%  100.0%    0.0%
     all         5  100.0%    40.0%  20.0%   60.0%   20.0%

  """

pub const fight = "#####/#..../#..../#..XO/#..O."

// The fight comes up three times with X to play, and three times with O.
pub const both_turns = """
  W c3 d3 m13 c4 m12 c2
  W h8 c3 d3 h9 c4 h10 c2
  B h8 c4 h9 d3 c3 c2
  D n13 h8 m14 n14 n15
  B c3 d3 h8 c4 d2
  W h8 c4 h9 d3 c3 h1 d4
  B h8 h9

  """

pub fn with_tool(scene: fn()) {
  scenarios.run(
    main.main,
    autostart: false,
    files: [("club", club_games), ("corner", corner)],
    scene,
  )
}

pub fn refusal(exit_code: u8, message: Str) -> CommandResult {
  CommandResult { exit_code, stderr: "shapes: {message}\n" }
}

// Searches the records, and expects the same from their index.
pub fn run_search_of(drawn: Str, games: Str, options: Str) -> CommandResult {
  write_file("games", games)
  ran = run_command("search - games {options}", input: drawn)
  expect run_command("index games -o saved") == CommandResult {}
  expect run_command("search - saved {options}", input: drawn) == ran
  ran
}
