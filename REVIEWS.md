# Reviews

## 2027-01-07, at bab330e
No bug was found.

### What was tried
- About 13,000 searches, against a separate model of the rules in README.md and NOTES.md. Every
  listed match, count and table row agreed. They mixed drawings from 1 by 1 to 16 by 16, edges,
  margins, symmetries, `--fixed-colors`, `--turn`, lines of up to five moves and short lists, on
  records and indexes of empty, crowded and long games.
- 8,000 files of records with a few bytes changed, and 440 indexes with a bit flipped. No bad record
  or flipped bit was accepted. Also indexes cut short or joined, and one from the first version.
- Files reached through links, or replaced or emptied during a search; slow pipes, a named pipe and
  half-read standard input; the program piped into itself; and failed, killed and simultaneous saves.
- A million games from each source, a million long games, very long lists, and a line of 10,000
  moves. The most memory that was measured was 141 MB, for `*` with `--all`.

### Gaps for the owner to decide
None of these plainly breaks a rule in README.md or NOTES.md, but each could mislead or hold up a user.

1. **`--turn` with `--then` departs from the ticket's words** (open question 1 in NOTES.md). In the
   README's corner, `--turn O --then "O c2"` lists 2,324 matches, and X is to move after the `move`
   of every one. By the ticket's words it would list none. Today's answer keeps rule 7.
2. **A line's diagram can also hide a stone that's on the board.** NOTES.md only warns that it may
   show a captured one. Search the record `B d4 d3 p16 e4 p1 d5 f4` for `XO./...` with
   `--then "O a2, X c1"`. The diagram's top row is `X . X`, but in the only match it's `. O X`.
   That's the rule that the line's ticket asked for, and the report gives no warning.
3. **Records that are cut short are searched without a warning,** if the cut leaves a legal game.
   `B a1 b13` cut to `B a1 b1`, with no newline, has a match for `XO` that the game never had.
   NOTES.md says that a line ends in LF or CR LF, but hand-written files often lack the last one.
4. **A repeated option silently replaces the first.** In the README's corner,
   `--then "O c2" --then "X d2"` gives the 1,247 matches of `X d2` alone, and not the line's 303.
   `--turn x --turn O` is accepted.
5. **Standard input can be named twice.** `echo XO | shapes search /dev/stdin -` says
   `Searched 0 games`, with exit code 0. Only `- -` is refused.
6. **A drawing with no stones stretches "within seconds".** On an index of a million generated games
   and four cores, `x.o/oxx` took 11 to 13 s, and 18 to 22 s with `--then "X a1"`. It has 3.36
   billion matches. The slowest time in the README's table is 2.7 s.

These were seen too, but the owner has already settled them. `cat games | shapes index - -o games`
replaces the records, and an index that's cut to nothing is searched as no games. A million games of
250 moves take 41 s for `x.o/o.*` (51 s with a line). Where X could be either color, `--turn O` is
always White's turn, so it finds no empty corner.
