# Notes

## Rules that must always hold
1. The quick screening never discards a game that contains my pattern.
2. I get every place where my pattern appeared, in any position or orientation, and no place where
   it didn't.
3. A symmetric pattern counts once at each place it appears, with or without a line.
4. Following moves and results are reported in the orientation and colors of my drawing, and of my
   line if I give one.
5. A bad record or a damaged index is refused. It's never skipped, or searched as if it were sound.
6. A million games are searched within seconds, with or without a line. That means games like the
   generated ones, of 30 to 90 moves.
7. Adding a row's move to my line keeps exactly that row's matches, so the new `all` row has its
   count and its results.
8. Every match that I get without `--turn` is kept by exactly one of `--turn X` and `--turn O`.
9. Each `--then` or `--turn` that I give is used or refused. A second one is refused even if it has
   the same value, with exit code 2 and before any games are read.
10. If my records don't end in a line feed, `search` and `index` warn me or refuse them, even if
    they end in a comment or a CR. The warning comes before the last games' matches.
11. A newly saved index gives me the games of one save, or is refused.

## Other rules
### Records and drawings
- A record's result is taken as it's written, since a player may have resigned. There are no passes.
- A record's line ends in LF or CR LF. One with a CR or a zero byte inside it is refused, even if
  that's in a comment. A drawing's row may also end in a bare CR.
- Only one byte-order mark is ignored on a line of records, and only as its very first bytes. Any
  other is refused, unless it's in a comment. A drawing may only have one at the start of its file.
- A seed gives the same games in every version of the program.

### Matches
- Two matches are at the same place if they ask the same of the same cells. Wildcards don't count,
  so `XX?` finds a pair of stones once, and `#X` finds a corner stone once.
- If a place can be read with X as either color, as with `XO`, X is Black. So `--turn X` is Black's
  turn there.
- A shape with no stones may match the empty board, at move 0, when it's Black's turn.
- Matches are printed as they're found. So a bad record late in a large file can come after some
  have been listed, but no statistics are printed then.
- In the diagram, a cell that both players chose shows the better of their two ranks.

### Lines and turns
- An empty line, an empty or malformed move, a cell outside the drawing, or any `--turn` but `X` or
  `O` is refused with exit code 2, before any games are read.
- In a line, one cell stands for another only if they're counted together at every place where the
  line so far fits. `#X?/#??` counts a2 as b1 only in a corner, so there it's `O b1` that keeps it.
- With a line, a game's matches are listed by the number of the line's last move. Ties keep the
  order that they have without a line.
- If a line's diagram still shows a stone that the games captured, a later move there replaces it.
- A match that appeared with the other player to move is left out by `--turn`, even if the shape
  still stands a move later.
- The report's `Found` counts the matches that any turn keeps, and its `After` those of them that
  played the line. The report ends at the first of these that has `no matches`, with exit code 0,
  even if nobody could have played the line.

### Files
- An empty file is records with no games, even if it's an index that has been cut to nothing.
- The drawing and the games can't both be standard input, which is refused with exit code 2 before
  either is read. Any name for the same file counts, so `search - games < games` is refused too.
- `show` reads only a little past the game that it shows, so it doesn't notice damage after that.
  It never warns of a missing last line feed.
- A new index that becomes shorter while it's read is refused as damaged, even if `cp` was only
  copying the same index over it. Records or an older index get `it's busy`, and exit code 2.
- An earlier version of the program refuses a new index.
- `index` replaces any file but its input, and a file that's given as standard input counts as that.
  So `index - -o games < games` is refused, but `cat games | shapes index - -o games` loses them.
- A save that's interrupted leaves the old file as it was, and a hidden one beside it, which the
  next save removes.
