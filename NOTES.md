# Notes

## Open questions
SPEC.md is a short brief, so these were decided here.

- **Which game?** It names none. The game is Pinch, invented for this program: a 16 by 16 board,
  on which a line of stones that's trapped between two enemy stones is captured.
- **Does a shape count again if it's broken up and rebuilt in the same place?** No. It counts once
  in a game at each place, at the move where it first appears.
- **Is "what was played next" the very next move?** It's the first later move inside the drawing,
  however long the players stayed away. The report also says how often that was the very next move.
  If a move outside captures one of the shape's stones first, the match is counted as "broken".
- **Does "any orientation" include swapped colors?** Yes, since moves are reported in "the colors
  of the user's drawing". An option turns that off.
- **Does "within seconds" cover a million long games?** It's taken to mean games like the generated
  ones, of 30 to 90 moves. Games of about 250 moves take up to 45 s for a very common shape. Making
  those fast would need wider lanes, and a new index format.
- **Is an empty file a mistake?** No, it's records with no games. So an index that has been cut to
  nothing gives "Searched 0 games" and exit code 0. The alternative is to refuse an empty input.
- **Should `index` replace a file that isn't an index?** It does, unless that's its input. So
  `cat games | shapes index - -o games` loses the records. The alternative is to refuse any `--out`
  that has something else in it.

## Rules that must always hold
1. The quick screening never discards a game that contains my pattern.
2. I get every place where my pattern appeared, in any position or orientation, and no place where
   it didn't.
3. A symmetric pattern counts once at each place it appears.
4. Following moves and results are reported in the orientation and colors of my drawing.
5. A bad record or a damaged index is refused. It's never skipped, or searched as if it were sound.
6. A million games are searched within seconds.

## Other rules
- A record's result is taken as it's written, since a player may have resigned. There are no passes.
- A record's line ends in LF or CR LF. One with a CR or a zero byte inside it is refused, even if
  that's in a comment. A drawing's row may also end in a bare CR.
- Matches are printed as they're found. So a bad record late in a large file can come after some
  have been listed, but no statistics are printed then.
- Two matches are at the same place if they ask the same of the same cells. Wildcards don't count,
  so `XX?` finds a pair of stones once, and `#X` finds a corner stone once.
- If a place can be read with X as either color, as with `XO`, X is Black.
- A shape with no stones may match the empty board, at move 0.
- In the diagram, a cell that both players chose shows the better of their two ranks.
- `show` reads only a little past the game that it shows, so it doesn't notice damage after that.
- A seed gives the same games in every version of the program.
- An index that an earlier version saved can still be searched, but an earlier version refuses a new
  one.
- `index` refuses to save over the file that it's reading, even as standard input.
- A save that's interrupted leaves the old file as it was, and a hidden one beside it, which the
  next save removes.
