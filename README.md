# shapes

`shapes` is for students of Pinch, a game of placing and capturing stones. You draw a small pattern,
such as a corner that you often meet, and it finds that pattern in recorded games, in any position,
orientation and coloring. Then it shows what was played next and who won. It searches a million
games within seconds.

## A first search
The file examples/corner.txt has this drawing of a corner. `X` and `O` are the two players' stones,
`.` is an empty cell, and `#` is the edge of the board.

    # # # # #
    # . . . .
    # . . . .
    # . . X O
    # . . O .

These commands build the program, and look for that corner in eight short games:

    stet build -o tmp/shapes
    tmp/shapes search examples/corner.txt examples/games.txt

That prints:

        game  move  place    orientation          X is   next (in the game)          winner
           1     4  a1-d4    as drawn             Black  O c2 (c2, move 6)           O
           2     4  a1-d4    mirrored on \        Black  O c2 (b3, move 6)           X
           3     3  m13-p16  turned halfway       White  O c2 (n15, move 5)          O
           4     5  a1-d4    as drawn             Black  O c2 (c2, move 6)           draw
           5     4  a1-d4    as drawn             Black  X d2 (d2, move 5)           X
           6     4  a1-d4    as drawn             Black  broken (move 5)             X
           7     5  a1-d4    as drawn             Black  none                        O

    Searched 8 games. The screening ruled out 1.
    Found 7 matches in 7 games.

         a b c d         a b c d
       # # # # #       # # # # #
     1 # . . . .     1 # . . . .
     2 # . . . .     2 # . . 1 2
     3 # . . X O     3 # . . X O
     4 # . . O .     4 # . . O .

       next    matches   share  at once   X won   O won  drawn
    1  O c2          4   57.1%    25.0%   25.0%   50.0%  25.0%
    2  X d2          1   14.3%   100.0%  100.0%    0.0%   0.0%
       broken        1   14.3%   100.0%  100.0%    0.0%   0.0%
       none          1   14.3%     0.0%    0.0%  100.0%   0.0%
       all           7  100.0%    42.9%   42.9%   42.9%  14.3%

The report begins with a list of the matches. In game 3, the shape stood in the bottom right corner
after move 3, with White as X. O answered at n15, which is the drawing's c2, and went on to win.

The diagram on the right numbers the commonest replies, and the table says how each turned out. O
played at c2 in four of the seven matches, and won half of those.

- A shape counts once in a game at each place, when it first appears.
- `next` is the first later move inside the drawing, or `none` if there wasn't one. A shape is
  `broken` if one of its stones was captured from outside before that.
- `at once` is how often that happened on the very next move.
- If the drawing is symmetric, moves that mirror each other are counted together, at the first of
  their cells. That's why game 2's b3 counts as c2.

To look at a match, show its game's board at that move:

    tmp/shapes show examples/games.txt 3 --move 3

## Drawing a shape
A drawing is a rectangle of these symbols. Rows end at a newline or a `/`, and spaces are ignored.

| Symbol | Means |
|-|-|
| `X`, `O` | one player's stone, and the other's |
| `.` | an empty cell |
| `x`, `o` | that player's stone, or an empty cell |
| `*` | either player's stone |
| `?` | anything. A margin of these shows more of the following moves, and may hang off the board |
| `#` | the board's edge, as a whole outer row or column. With none, the shape may be anywhere |

A `-` in place of a file means standard input, so a small drawing needs no file:

    echo 'XO/O.' | tmp/shapes search - examples/games.txt

## Pinch, and its records
The board is 16 by 16, from a1 at the top left to p16. Black starts, and the players take turns to
put a stone on an empty cell. An unbroken run of enemy stones, along a row or a column, is captured
if it has the new stone at one end and another of the mover's stones at the other. It's safe to play
between two enemy stones. When the players agree to stop, whoever captured more wins, unless one has
resigned.

A record is one line, with the result (`B`, `W` or `D` for a draw) and then the moves. `#` starts a
comment. A byte-order mark at the start of a line is ignored. Games are numbered from 1.

    B d4 e4 f4 m13  # Black's second move captures e4.

If the last line has no newline, `search` and `index` still use it, but warn on standard error that
the records may have been cut short. A cut exactly between two lines can't be noticed.

## Narrowing a search
`search` lists the first ten matches, and counts them all. `-n` chooses how many to list, `--all`
lists every match, and `--fixed-colors` only lets X be Black. You may give `--then` and `--turn`
only once each. If you repeat any other option, the last one counts.

Each command has `--help`. The exit code is 1 for a bad drawing, record or index, and 2 for a wrong
argument or a file that can't be read or written.

### Following a line
To see how the fight went on, give `--then` a line of moves, as the table names them:

    tmp/shapes search examples/corner.txt examples/games.txt --then "O c2, X d2"

That prints:

        game  move  place    orientation          X is   next (in the game)          winner
           2     9  a1-d4    mirrored on \        Black  none                        X

    Searched 8 games. The screening ruled out 1.
    Found 7 matches in 7 games.
    After O c2, X d2: 1 match in 1 game.

         a b c d         a b c d
       # # # # #       # # # # #
     1 # . . . .     1 # . . . .
     2 # . . O X     2 # . . O X
     3 # . . . O     3 # . . . O
     4 # . . O .     4 # . . O .

      next  matches   share  at once   X won  O won  drawn
      none        1  100.0%     0.0%  100.0%   0.0%   0.0%
      all         1  100.0%     0.0%  100.0%   0.0%   0.0%

Each move in turn keeps just the matches in its row of the table. So moves elsewhere may come in
between, and one player may move twice running. `move` is now the line's last move, and `next` and
`at once` count from there. The line's stones become part of the shape, and a match that's broken
before the line is finished isn't kept. The diagrams have the line played on them: here, O c2
captured c3.

Where a symmetric drawing always counts several cells together, you may name any of them. `O b3`
keeps the same matches as `O c2`, and mirrors all that follows.

### Choosing whose turn it is
`--turn X` or `--turn O` keeps only the matches in which that player was to move:

    tmp/shapes search examples/corner.txt examples/games.txt --turn O

That prints:

        game  move  place    orientation          X is   next (in the game)          winner
           4     5  a1-d4    as drawn             Black  O c2 (c2, move 6)           draw
           7     5  a1-d4    as drawn             Black  none                        O

    Searched 8 games. The screening ruled out 1.
    Found 2 matches in 2 games with O to play.

         a b c d         a b c d
       # # # # #       # # # # #
     1 # . . . .     1 # . . . .
     2 # . . . .     2 # . . 1 .
     3 # . . X O     3 # . . X O
     4 # . . O .     4 # . . O .

       next  matches   share  at once  X won   O won   drawn
    1  O c2        1   50.0%   100.0%   0.0%    0.0%  100.0%
       none        1   50.0%     0.0%   0.0%  100.0%    0.0%
       all         2  100.0%    50.0%   0.0%   50.0%   50.0%

The turn is the one after the move at which the shape first appeared: Black's after an even number,
and White's after an odd one. `next` may still be X's move, if O played elsewhere.

With `--then`, it's the turn where the line starts, and not after the line's last move. So adding
`--then "O c2"` here keeps that row's one match.

## Searching many games
If you have no records, `generate` makes some up. `index` saves records in a form that's much
quicker to search, and `search` and `show` take either form.

    tmp/shapes generate 1000000 -o tmp/games.txt
    tmp/shapes index tmp/games.txt -o tmp/games.index
    tmp/shapes search examples/corner.txt tmp/games.index

That finds 14,603 matches in 14,536 games. You can also search made-up games without saving them:

    tmp/shapes search examples/corner.txt --generate 100000

A million games take about these times on four cores with AVX-512, and two to three times as long
with only AVX2. slow/load.sh times a longer list.

| Job | Ruled out | Time | Memory |
|-|-|-|-|
| Generating them | | 0.22 s | 10 MB |
| Indexing them | | 0.18 s | 19 MB |
| examples/corner.txt, in records | 73% | 0.15 s | 15 MB |
| The same, in an index, as are those below | 73% | 0.02 s | 7 MB |
| `XXXXX` | 58% | 0.03 s | 7 MB |
| `?X?/X.X/?X?` | 33% | 0.03 s | 7 MB |
| Listing a million matches in a corner, with `--all` | 6% | 0.06 s | 14 MB |
| `XO`, which has 28 million matches | none | 0.25 s | 7 MB |
| `.`, which has 256 million | none | 1.2 s | 9 MB |
| examples/corner.txt, with `--then "O c2"` | 73% | 0.02 s | 8 MB |
| `.` with `--then "X a1"`, which keeps 26 million | none | 2.7 s | 9 MB |

### Damaged and older indexes
An index is checked against its checksums as it's read, and so is its layout. What it says about
the games is then trusted. The checksums catch accidents, but not forgery.

Each of an index's checksums covers all of its games so far. So a file that's joined from two
indexes, as by a resumed download, is refused as damaged. So is the mixture that a search reads if
its index is overwritten meanwhile.

Older indexes, which begin with `SHAPES1` or `SHAPES2` after their first byte, still open. But they
**aren't protected against mixing until they're converted**, by `shapes index OLD -o NEW`. That
can't tell whether one was mixed already, so if in doubt, index the records again. A `SHAPES1` index
also takes as long to search as its records do.

## Limits
- **A line's diagram can hide a stone that's on the board, or show one that was captured.** The line
  is played on the drawing alone, with only `X` and `O` as stones. If you search the record
  `B d4 d3 p16 e4 p1 d5 f4` for `XO./...` with `--then "O a2, X c1"`, the diagram's top row is
  `X . X`, but the game's is `. O X`.
- **A drawing with no stones can be much slower than the slowest job in the table above.** On a
  million games, `x.o/oxx` has taken 8 to 13 s, and 12 to 17 s with `--then "X a1"`.
- **Long games are much slower to search.** A game is long if it has more than 248 moves and
  captured stones in all. A million games of about 250 moves take 1 s for examples/corner.txt, about
  10 s for `XO`, and up to 45 s for `x.o/o.*`.
- **Joining two files of records loses a game if the first ends in a comment with no newline.** The
  second file's first line becomes part of that comment, and there's no warning.

## What's proved
The compiler proves the rules below for every input. They're stated against rules.stet, which has
the rules of Pinch, and placement.stet, which says when a drawing is on the board. The search runs
neither. A proof rules out a wrong answer, but not a crash, and each relies on some of the jobs that
are only tested, which the next section lists.

- **The screening never discards a game that contains the pattern.** The screening is the quick test
  that rules games out before they're replayed. If the drawing is on the board after any move, in
  any position, orientation and permitted coloring, the game is kept for the replay at that place,
  however long it is. The same holds for a second quick test, the sieve (search_proofs.stet).
- **The search looks at every place where the drawing fits, and at no other** (shape.stet).
- **A symmetric drawing is looked for once at each place.** Two ways to lay it are searched as one
  exactly when they ask the same of the same cells.
- **A reply is given in the orientation and colors of the drawing** (follow.stet). It's named by the
  drawing's cell that it was played on. If a symmetric drawing leaves a choice, X is Black if it can
  be, and the reply is at the first of the mirrored cells.
- **The reply's player and the winner are right as X or O,** given the reply's move number. That
  number is proved to be right unless the game is long. The statistics count a match under the same
  reply and winner that the list gives it (statistics.stet and search_proofs.stet).
- **A match that a line keeps has played that line, in the orientation and colors that it's listed
  in** (follow_line.stet). The game has the line's moves in order, by those players and on the cells
  named, and `move` is the last of them. The reply and the winner are given in that same orientation
  and colors, and X has the color that it has without a line.
- **`--turn` keeps a match exactly when that player was to move,** so exactly one of X and O keeps
  it. What's proved is the choice for one match, given X's color and the move at which the replay
  says that the shape appeared (search_proofs.stet).
- **Packing games into a batch for the search loses none, and keeps each with its own masks, moves
  and result** (batch.stet). Where a game's captures are stored too, they're just those that the
  rules give.
- **Games are checked by the rules of Pinch.** Each move captures just the stones that it should,
  and a game with a move on top of a stone never gets into a batch.
- **`index` only saves after comparing `--out` with some file,** and finding that they aren't the
  same one (main.stet).
- **A list is built in parts of at most 131,072 matches** (entries.stet).

## What's only tested
- The options, the drawing and the records are read correctly, and legal games are accepted. This
  includes byte-order marks, the warning for records that were cut short, and the refusal of a
  second `--then` or `--turn`, or of standard input for both files.
- The replay finds each appearance of the shape, once and at the right move, and no other.
- What came next is the first later move inside the drawing, or the capture that broke the shape. In
  a long game, the reply has the right move number.
- The steps are joined up. Every game is screened, and every place that's kept is replayed. Each
  match gets its own game's moves and result, and is counted once, unless `--turn` leaves it out.
- A line keeps all of its row's matches and no others, and mirrored cells can stand for each other.
- The list is whole and in order. It's printed correctly, as are the diagrams and the table, with
  its `all` row and percentages.
- A game comes out of its batch as it went in, for `show` or for a very long list.
- An index reads back as it was saved, and older ones still open. One that's damaged, joined from
  two or overwritten during a search is refused.
- The file that `index` compares `--out` with is its input, so it doesn't save over that. Records
  that come through a pipe aren't protected.
- `generate` writes legal games with the right results.
- The screening rules games out, and the search is quick and needs little memory.

The main tests compare the matches and each row of the statistics with a plain search that shares no
code with the program (src/model.tests). They use drawings up to 16 by 16, and short and long games,
with the sieve on and off. Lines of up to four moves and both turns are compared with it on drawings
up to 4 by 4. The generator, the reading and checking of records and the printed list are each
compared with a plain version too.

The tests of whole commands are in src/main.tests and src/main_*.tests, and the scripts in test/ run
the built program, on up to a million games. These commands check all the proofs and tests:

    stet prove --thorough
    stet test --thorough --scripts

They only catch a search that has become far slower. To measure times and memory, run slow/load.sh
and slow/memory.sh by hand.

## How it works
Games are sorted by length and handled side by side, one in each lane of a vector, on all cores.

1. **Checking** (history.stet) plays each record once, and writes down the stones that it captured.
   An index keeps those histories in groups of 64 games (batch.stet), in about 165 bytes a game.
2. **Screening** (screen.stet). Each game has two masks, 64 bytes in all, of the cells that each
   color ever filled. The shape's stones are tried against them at every place, and only the places
   that pass are replayed.
3. **Sieving** (sieve.stet). Masks say nothing about when a cell was empty, so a shape of only a few
   stones passes at dozens of places in a game. When that happens, places are also dropped if an
   empty cell was filled for good before the last stone came.
4. **Replaying** (replay.stet) gives each remaining place a bitboard of the drawing's cells, and
   plays its game's history on that.
5. **Following** (follow_line.stet). If a match's reply is the line's first move, the rest of its
   game is read a move at a time, in just the orientations that the line leaves.
6. **Collecting** (findings.stet) counts each match (statistics.stet), and keeps the first few for
   the list (shortlist.stet).

search.stet takes a batch of games through steps 2 to 6. A long game doesn't fit in a lane, so it's
screened and replayed by itself (long_game.stet). Lemmas are in the files that end in `_proofs`.

A batch with more than 131,072 matches to list is listed a few games at a time, on one core
(listing.stet). So even a list of thousands of matches a game takes only about 120 MB.
