// Showing a game's board.
import server/scenarios { CommandResult, run_command, write_file }
import ./main_helpers { refusal, with_tool }

test "show draws a game's board" with scenarios {
  with_tool(() => {
    expect run_command("show club 2 --move 2").stdout.lines()[..4] == [
      "    a  b  c  d  e  f  g  h  i  j  k  l  m  n  o  p",
      " 1  .  .  .  .  .  .  .  .  .  .  .  .  .  .  .  .",
      " 2  .  .  .  .  .  .  .  .  .  .  .  .  .  .  B  .",
      " 3  .  .  .  .  .  .  .  .  .  .  .  .  .  . [W] .",
    ]
    expect run_command("show - 1", input: "B a1 b1 c1").stdout.contains(" 1  B  . [B] .")
    expect run_command("show club {each(0, 7)}") == refusal(2, "there's no game with that number")
    expect run_command("show club 2 --move 4")
      == refusal(2, "the game doesn't have that many moves")
  })
}

test "show doesn't warn of a missing last line feed" with scenarios {
  stdout = """
        a  b  c  d  e  f  g  h  i  j  k  l  m  n  o  p
     1  .  .  .  .  .  .  .  .  .  .  .  .  .  .  .  .
     2  .  .  .  .  .  .  .  .  .  .  .  .  .  .  .  .
     3  .  .  .  .  .  .  .  .  .  .  .  .  .  .  .  .
     4  .  .  .  B  . [B] .  .  .  .  .  .  .  .  .  .
     5  .  .  .  .  .  .  .  .  .  .  .  .  .  .  .  .
     6  .  .  .  .  .  .  .  .  .  .  .  .  .  .  .  .
     7  .  .  .  .  .  .  .  .  .  .  .  .  .  .  .  .
     8  .  .  .  .  .  .  .  .  .  .  .  .  .  .  .  .
     9  .  .  .  .  .  .  .  .  .  .  .  .  .  .  .  .
    10  .  .  .  .  .  .  .  .  .  .  .  .  .  .  .  .
    11  .  .  .  .  .  .  .  .  .  .  .  .  .  .  .  .
    12  .  .  .  .  .  .  .  .  .  .  .  .  .  .  .  .
    13  .  .  .  .  .  .  .  .  .  .  .  .  .  .  .  .
    14  .  .  .  .  .  .  .  .  .  .  .  .  .  .  .  .
    15  .  .  .  .  .  .  .  .  .  .  .  .  .  .  .  .
    16  .  .  .  .  .  .  .  .  .  .  .  .  .  .  .  .

    """
  with_tool(() => {
    write_file("games", "D h8\n# the second game\nB d4 e4 f4 m13")
    expect run_command("show games 2 --move 3") == CommandResult { stdout }
  })
}
