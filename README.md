# shapes

Finds a pattern of stones in recorded games of Pinch, in any position, orientation and coloring,
and shows what was played next and who won.

    stet build -o tmp/shapes
    tmp/shapes generate 1000000 -o tmp/games.txt
    tmp/shapes index tmp/games.txt -o tmp/games.index
    tmp/shapes search examples/corner.txt tmp/games.index -n 3

That prints:

        game  move  place    orientation          X is   next (in the game)          winner
          88    61  m13-p16  turned halfway       White  none                        O
         146    41  a1-d4    as drawn             White  broken (move 42)            X
         357    23  m1-p4    mirrored left-right  White  broken (move 24)            O
    ...and 14,600 more.

    Searched 1,000,000 games. The screening ruled out 735,049.
    Found 14,603 matches in 14,536 games.

         a b c d         a b c d
       # # # # #       # # # # #
     1 # . . . .     1 # . . 9 7
     2 # . . . .     2 # . . 1 2
     3 # . . X O     3 # . . X O
     4 # . . O .     4 # . . O 3

        next    matches   share  at once  X won  O won  drawn
     1  O c2      2,658   18.2%    85.1%  35.2%  55.8%   9.0%
     2  X d2      1,247    8.5%    79.5%  41.4%  49.9%   8.7%
     3  X d4      1,061    7.3%    78.0%  42.8%  47.2%  10.0%
        ...
        broken    4,393   30.1%    71.1%  52.7%  38.1%   9.2%
        none      1,249    8.6%     0.0%  43.5%  45.6%  11.0%
        all      14,603  100.0%    68.4%  44.1%  46.2%   9.7%

In game 146, the shape stood in the top left corner after move 41, with White as X, and the next
move captured one of its stones. Overall the commonest reply was O at the drawing's c2, and O went
on to win 55.8% of those. To see game 146's position, or to search without any files:

    tmp/shapes show tmp/games.index 146 --move 41
    echo '?X?/X.X/?X?' | tmp/shapes search - --generate 100000

`search` takes records or an index. `--all` lists every match, `--fixed-colors` only lets X be
Black, `--turn` chooses whose turn it is, and `--then` follows a line of play. Each command has
`--help`. The exit code is 1 for a bad drawing, record or index, and 2 for a wrong argument or a
file that can't be read or written.

## Pinch, and its records
The board is 16 by 16, from a1 at the top left to p16. Black starts, and the players take turns to
put a stone on an empty cell. An unbroken line of enemy stones, along a row or a column, is captured
if it has the new stone at one end and another of the mover's stones at the other. It's safe to play
between two enemy stones. When the players agree to stop, whoever captured more wins, unless one has
resigned.

A record is one line, with the result (`B`, `W` or `D` for a draw) and then the moves. `#` starts a
comment. A byte-order mark at the start of a line is ignored. Games are numbered from 1.

    B d4 e4 f4 m13  # Black's second move captures e4.

If the last line has no newline, `search` and `index` still use it, but warn on standard error that
the records may have been cut short. A cut exactly between two lines can't be noticed.

## Indexes
Each of an index's checksums covers all of its games so far. So a file that's joined from two
indexes, as by a resumed download, is refused as damaged. So is the mixture that a search reads if
its index is overwritten meanwhile.

Older indexes, which begin with `SHAPES1` or `SHAPES2` after their first byte, still open. But they
**aren't protected against mixing until they're converted**, by `shapes index OLD -o NEW`. That
can't tell whether one was mixed already, so if in doubt, index the records again. A `SHAPES1` index
also takes as long to search as its records do.

## Drawings
A drawing is a rectangle of these symbols. Rows end at a newline or a `/`, and spaces are ignored.

| Symbol | Means |
|-|-|
| `X`, `O` | one player's stone, and the other's |
| `.` | an empty cell |
| `x`, `o` | that player's stone, or an empty cell |
| `*` | either player's stone |
| `?` | anything. A margin of these shows more of the following moves, and may hang off the board |
| `#` | the board's edge, as a whole outer row or column. With none, the shape may be anywhere |

A shape counts once in a game at each place, when it first appears. `next` is the first later move
inside the drawing, and `at once` is how often it was the very next move. A shape is `broken` if one
of its stones was captured from outside before that. If the drawing is symmetric, moves that mirror
each other are counted together, at the first of their cells.

## Following a line
To see how the fight went on, give one `--then` all the moves, as the table names them:

    tmp/shapes search examples/corner.txt tmp/games.index -n 2 --then "O c2, X d2"

That prints:

        game  move  place    orientation          X is   next (in the game)          winner
        2377    16  m13-p16  turned halfway       White  X d4 (m13, move 44)         O
        5138    11  a1-d4    as drawn             Black  broken (move 12)            O
    ...and 301 more.

    Searched 1,000,000 games. The screening ruled out 735,049.
    Found 14,603 matches in 14,536 games.
    After O c2, X d2: 303 matches in 303 games.

         a b c d         a b c d
       # # # # #       # # # # #
     1 # . . . .     1 # . 8 2 1
     2 # . . O X     2 # . 7 O X
     3 # . . . O     3 # . 6 4 O
     4 # . . O .     4 # . . O 3

        next    matches   share  at once   X won   O won  drawn
     1  O d1         84   27.7%    91.7%   32.1%   60.7%   7.1%
        ...
        all         303  100.0%    68.0%   28.7%   62.7%   8.6%

Each move in turn keeps just the matches in its row of the table. So moves elsewhere may come in
between, and one player may move twice running. `move` is now the line's last move, and `next` and
`at once` count from there. The line's stones become part of the shape, and a match that's broken
before the line is finished isn't kept. The diagrams have the line played on them: here, O c2
captured c3.

Where a symmetric drawing always counts several cells together, you may name any of them. `O b3`
keeps the same matches as `O c2`, and mirrors all that follows.

## Choosing whose turn it is
`--turn X` or `--turn O` keeps only the matches in which that player was to move:

    tmp/shapes search examples/corner.txt tmp/games.index -n 2 --turn O

That prints:

        game  move  place    orientation          X is   next (in the game)          winner
         489    56  a13-d16  turned left          White  O c1 (a14, move 57)         O
         496    26  a13-d16  turned left          White  O c2 (b14, move 27)         X
    ...and 4,689 more.

    Searched 1,000,000 games. The screening ruled out 735,049.
    Found 4,691 matches in 4,688 games with O to play.

         a b c d         a b c d
       # # # # #       # # # # #
     1 # . . . .     1 # . 7 4 5
     2 # . . . .     2 # . 6 1 2
     3 # . . X O     3 # . . X O
     4 # . . O .     4 # . . O 3

        next    matches   share  at once  X won  O won  drawn
     1  O c2      2,324   49.5%    97.4%  35.4%  55.7%   9.0%
        ...
        all       4,691  100.0%    74.9%  39.9%  51.0%   9.1%

The turn is the one after the move at which the shape first appeared: Black's after an even number,
and White's after an odd one. `next` may still be X's move, if O played elsewhere.

With `--then`, it's the turn where the line starts, and not after the line's last move. So adding
`--then "O c2"` here keeps that row's 2,324 matches.

## How it works
Games are sorted by length and handled side by side, one in each lane of a vector, on all cores.

1. **Checking** (history.stet) plays each record once, and writes down the stones that it captured.
   An index keeps those histories in groups of 64 games (batch.stet), in about 165 bytes a game.
2. **Screening** (screen.stet). Each game has two masks, 64 bytes in all, of the cells that each
   color ever filled. The shape's stones are tried against them at every place, and only the places
   that pass are replayed.
3. **Sieving** (sieve.stet). Masks say nothing about when a cell was empty, so a shape of only a few
   stones passes at dozens of places in a game. When that happens, places are also dropped if an
   empty cell was filled for good before the last stone came.
4. **Replaying** (replay.stet) gives each remaining place a bitboard of the drawing's cells, and
   plays its game's history on that.
5. **Following** (follow_line.stet). If a match's reply is the line's first move, the rest of its
   game is read a move at a time, in just the orientations that the line leaves.

A game with more than 248 moves and captured stones in all is screened and replayed by itself
(long_game.stet), which is much slower. A million games of about 250 moves take 1 s for
examples/corner.txt, about 10 s for `XO`, and up to 45 s for `x.o/o.*`.

A batch with more than 131,072 matches to list is listed a few games at a time, on one core
(listing.stet). So even a list of thousands of matches a game takes only about 120 MB.

A million games take about these times on four cores with AVX-512, and two to three times as long
with only AVX2. slow/load.sh times a longer list.

| Job | Ruled out | Time | Memory |
|-|-|-|-|
| Generating them | | 0.22 s | 10 MB |
| Indexing them | | 0.18 s | 19 MB |
| examples/corner.txt, in records | 73% | 0.15 s | 15 MB |
| The same, in an index, as are those below | 73% | 0.02 s | 7 MB |
| `XXXXX` | 58% | 0.03 s | 7 MB |
| `?X?/X.X/?X?` | 33% | 0.03 s | 7 MB |
| Listing a million matches in a corner, with `--all` | 6% | 0.06 s | 14 MB |
| `XO`, which has 28 million matches | none | 0.25 s | 7 MB |
| `.`, which has 256 million | none | 1.2 s | 9 MB |
| examples/corner.txt, with `--then "O c2"` | 73% | 0.02 s | 8 MB |
| `.` with `--then "X a1"`, which keeps 26 million | none | 2.7 s | 9 MB |

## What's proved
The claims are stated against rules.stet, which has the rules of Pinch, and placement.stet, which
says when a drawing is on the board. The search runs neither. A claim rules out a wrong answer, but
not a crash. Lemmas are in the files that end in `_proofs`.

The rules below rely on these jobs, which are **only tested**:
- Reading the options, the drawing and the records, and saving an index and reading it back.
- The replay: that it finds each appearance of the shape, once and at the right move, and no other.
- Picking out what came next, which is the first later move inside the drawing, or the capture that
  broke the shape.
- Joining the steps up: that every game is screened, that every place that's kept is replayed, and
  that each match gets its own game's moves and result, and is counted once.
- Printing the list, the diagrams and the table, with its `all` row and percentages.

These are proved, except where they say otherwise:
- **The screening never discards a game that contains the pattern, and nor does the sieve.** If the
  drawing is on the board after any move, in any position, orientation and permitted coloring, the
  game is kept for the replay at that place, however long it is (search_proofs.stet). That the
  screening rules anything out is only tested.
- **The search looks at every place where the drawing fits, and at no other** (shape.stet).
- **A symmetric drawing is looked for once at each place.** Two ways to lay it are searched as one
  exactly when they ask the same of the same cells.
- **A reply is given in the orientation and colors of the drawing** (follow.stet). It's named by the
  drawing's cell that it was played on. If a symmetric drawing leaves a choice, X is Black if it can
  be, and the reply is at the first of the mirrored cells.
- **The reply's player and the winner are right as X or O.** The statistics count a match under the
  same reply and winner that the list gives it (search.stet). The player is worked out from the
  reply's move number. In a game with more than 248 moves and captured stones, that number is only
  tested.
- **A match that a line keeps has played that line, in the orientation and colors that it's listed
  in** (follow_line.stet). The game has the line's moves in order, by those players and on the cells
  named, and `move` is the last of them. The reply and the winner are given in that same orientation
  and colors, and X has the color that it has without a line. It's only tested that a line keeps all
  of its row's matches and no others, and that mirrored cells can stand for each other in it.
- **`--turn` keeps a match exactly when that player was to move,** so exactly one of X and O keeps
  it. What's proved is the choice for one match, given X's color and the move at which the replay
  says that the shape appeared (search_proofs.stet). It's only tested that this is the right move,
  and that the search counts and lists just the matches that were chosen.
- **Packing games into a batch loses none, and keeps each with its own masks, moves and result**
  (batch.stet). Where a game's captures are stored too, they're just those that the rules give.
  Taking a game out again, for `show` or for a very long list, is only tested.
- **Games are checked by the rules of Pinch.** Each move captures just the stones that it should,
  and a game with a move on top of a stone never gets into a batch. It's only tested that legal
  games are accepted, and that `generate` writes legal games with the right results.
- **`index` doesn't save over the file that it's reading.** What's proved is that it only saves
  after comparing `--out` with some file, and finding that they aren't the same one (main.stet).
  That this file is its input is only tested. Records that come through a pipe aren't protected.
- **A list is built in parts of at most 131,072 lines** (entries.stet). Each core may hold a few
  parts, so this doesn't prove a limit on memory, which slow/memory.sh measures. That the list is
  whole and in order is only tested.

## What's tested or checked
- The matches, their orientations, following moves and results, and each row of the statistics are
  compared with a plain search that shares no code with the program (model.tests). That's done for
  drawings up to 16 by 16, symmetric ones, full groups of games, long games and games that only just
  fit in a lane. Each is searched with the sieve on, off, and left to the search to choose.
- Lines of up to four moves are compared with the plain search too, on drawings up to 4 by 4. On
  drawings of any size, adding a row's move is checked to keep just that row's matches and results.
- Each turn's matches are compared with the plain search too, with and without a line. On drawings
  of any size, the two turns are checked to share out the list and each row of the statistics, and a
  line to keep its row's matches under either.
- test/million.sh runs a million games through the built program. It only catches a search that has
  become far slower, and slow/load.sh gives the times.
- The generator, the reading and checking of records, the search of a group and the list's lines
  are each compared with a plain version that takes one game or line at a time.
- An index is checked against its checksums as it's read, and so is its layout. Its masks and
  histories are then trusted. The checksums are 64-bit CRCs, which catch accidents but not forgery.
- Small indexes are joined at every byte, and must be refused. test/joined.sh joins large ones, and
  overwrites one during a search.
- The warning for records that were cut short, the refusal of a second `--then` or `--turn`, and
  byte-order marks are tested on drawn cases. test/run.sh tries pairs of names for standard input.
