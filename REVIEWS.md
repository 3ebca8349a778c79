# Reviews

## 2027-01-07, at bab330e
No bug was found.

### What was tried
- About 13,000 searches, against a separate model of the rules in README.md and NOTES.md. Every
  listed match, count and table row agreed. They mixed drawings from 1 by 1 to 16 by 16, edges,
  margins, symmetries, `--fixed-colors`, `--turn`, lines of up to five moves and short lists, on
  records and indexes of empty, crowded and long games.
- 8,000 files of records with a few bytes changed, and 440 indexes with a bit flipped. No bad record
  or flipped bit was accepted. Also indexes cut short or joined, and one from the first version.
- Files reached through links, or replaced or emptied during a search; slow pipes, a named pipe and
  half-read standard input; the program piped into itself; and failed, killed and simultaneous saves.
- A million games from each source, a million long games, very long lists, and a line of 10,000
  moves. The most memory that was measured was 141 MB, for `*` with `--all`.

### Gaps for the owner to decide
None of these plainly breaks a rule in README.md or NOTES.md, but each could mislead or hold up a user.

1. **`--turn` with `--then` departs from the ticket's words** (open question 1 in NOTES.md). In the
   README's corner, `--turn O --then "O c2"` lists 2,324 matches, and X is to move after the `move`
   of every one. By the ticket's words it would list none. Today's answer keeps rule 7.
2. **A line's diagram can also hide a stone that's on the board.** NOTES.md only warns that it may
   show a captured one. Search the record `B d4 d3 p16 e4 p1 d5 f4` for `XO./...` with
   `--then "O a2, X c1"`. The diagram's top row is `X . X`, but in the only match it's `. O X`.
   That's the rule that the line's ticket asked for, and the report gives no warning.
3. **Records that are cut short are searched without a warning,** if the cut leaves a legal game.
   `B a1 b13` cut to `B a1 b1`, with no newline, has a match for `XO` that the game never had.
   NOTES.md says that a line ends in LF or CR LF, but hand-written files often lack the last one.
4. **A repeated option silently replaces the first.** In the README's corner,
   `--then "O c2" --then "X d2"` gives the 1,247 matches of `X d2` alone, and not the line's 303.
   `--turn x --turn O` is accepted.
5. **Standard input can be named twice.** `echo XO | shapes search /dev/stdin -` says
   `Searched 0 games`, with exit code 0. Only `- -` is refused.
6. **A drawing with no stones stretches "within seconds".** On an index of a million generated games
   and four cores, `x.o/oxx` took 11 to 13 s, and 18 to 22 s with `--then "X a1"`. It has 3.36
   billion matches. The slowest time in the README's table is 2.7 s.

These were seen too, but the owner has already settled them. `cat games | shapes index - -o games`
replaces the records, and an index that's cut to nothing is searched as no games. A million games of
250 moves take 41 s for `x.o/o.*` (51 s with a line). Where X could be either color, `--turn O` is
always White's turn, so it finds no empty corner.

## 2027-01-07, at fdb47cc
No bug was found. This review looked where the one above didn't.

### What was tried
- About 6,000 searches of files with up to 12,000 games, which mixed empty, short and long games,
  comments and line endings. Each list and each row's count agreed with what the same games give in
  a small file. `-n` was set on both sides of 131,072 and of the number of matches, and nearly 600
  lists were longer than 131,072.
- On those small files, turning or mirroring every game left the statistics as they were, and lines
  of up to 11 moves kept their row's count and results.
- Builds with and without AVX-512, on one to four cores, and `stet release`. Their answers agreed.
- 100,000 generated games from five seeds, replayed by a separate program for legal moves and the
  right result, and `show` on 1,000 of them. Also a game of 70,000 moves, and 100,000,002 games.
- Ctrl-C and other signals in 300 searches and saves, a full device, a limit on file size, and pipes
  that stalled for 400 s at either end. A save left the old file or the whole new one.
- Input typed at a terminal, sockets, closed and non-blocking streams, odd file names and numbers,
  and `index` reaching its own input through /dev/fd or /dev/stdout.
- Margins as large as the board, and loose drawings with one stone. The slowest with a stone took
  2.5 s on a million games, or 5 s to list 55 million matches.

### Gaps for the owner to decide
The six above are still open. These are new, and the first two give no warning.

7. **Two versions of an index can be mixed, and pass the checksums.** Generate 100,000 games and
   index them. Change the results of games 88 and 99,958 to `D`, and index them again. Join the first
   8,000,000 bytes of the old index to the rest of the new one, as a resumed download would. The
   README's corner then has game 88's old result and game 99,958's new one, with exit code 0.
   - The same happens if `cp` overwrites an index or records while `search --all` waits on a pipe.
     With results changed in a million games, X won 43.4%, where the two indexes give 44.1% and 42.8%.
   - It takes edits that keep the layout, and a join where the two files agree. Other joins that were
     tried were refused.
   - It's close to breaking rule 5. It isn't called a bug because the joined file is, byte for byte,
     the sound index of the records with just the second change.
8. **Joining records can lose a game in a comment.** If one file is `B a1 b1 # note` with no final
   newline, and the next is `W c3 d3`, then `cat` of the two is searched as 1 game.
9. **Joining records that begin with a byte-order mark gives a puzzling error.** Each file is
   accepted alone. Joined, the second's `W c3 d3` is refused with `a game has to begin with its
   result: B, W or D`, though on the screen it does.
