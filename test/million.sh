#!/bin/sh
# Searches a million games, which are read in many pieces, on all cores.
set -eu

fail() { echo "$1"; exit 1; }

# A search takes a few seconds at most, so this only catches one that has become far slower.
search() { timeout 60 "$PROGRAM" search "$@"; }

echo '#####/#..../#..../#..XO/#..O.' > corner
"$PROGRAM" generate 1000000 --seed 9 -o games
"$PROGRAM" index games -o index

# The first version of the program, which had no lanes, gave these games and this list.
echo '...../.X.../...O./.....' > knight
[ "$(cksum < games)" = '199078101 209138194' ] || fail "the games have changed"
[ "$(search knight index --all | cksum)" = '2075235439 62594479' ] || fail "the list has changed"

# The cores take turns to print, or to write through a link, in the same order as to a file.
"$PROGRAM" generate 1000000 --seed 9 | cmp - games
ln -s linked link
"$PROGRAM" index games -o link
cmp linked index

# Every source of the same games gives the same report.
search corner index --all > report
search corner games --all | cmp - report
search corner --generate 1000000 --seed 9 --all | cmp - report
cat index | search corner - --all | cmp - report
STET_CORES=1 "$PROGRAM" search corner index --all | cmp - report

# The cores share what's left of a list's length, and it still has the first matches.
head -n 5001 report > first
search corner index -n 5000 | sed '/^\.\.\.and /,$d' | cmp - first

# Two batches have too many matches to list at once, and the third doesn't. This is the list that
# the program gave when it built each batch's entries whole.
[ "$(echo . | search - --generate 2500 --seed 9 --all | cksum)" = '1559010782 53310943' ] \
  || fail "the list of a very common shape has changed"

# The screening rules out most games.
ruled_out=$(sed -n 's/^Searched 1,000,000 games. The screening ruled out \(.*\)\.$/\1/p' report)
[ "$(echo "$ruled_out" | tr -d ,)" -gt 500000 ] || fail "only $ruled_out games were ruled out"

# The last match has the number of the game that it's in.
last=$(sed -n '/^$/q;p' report | tail -n 1)
game=$(echo "$last" | awk '{ print $1 }')
sed -n "${game}p" games > alone
search corner alone --all | grep -qF -- "$(echo "$last" | cut -c 9-)" || fail "not found: $last"
"$PROGRAM" show alone 1 > board
"$PROGRAM" show index "$game" | cmp - board

# The commonest shape there is: every cell of every game starts out empty.
echo . | search - index | grep -qF 'Found 256,000,000 matches in 1,000,000 games.'

# A line keeps its row's matches and results, from every source and however many there are.
keeps_row() {
  move=$1
  shift
  row=$(search "$@" -n 0 | awk -v move="$move" '$2 " " $3 == move { print $4, $7, $8, $9 }')
  all=$(search "$@" --then "$move" | awk '$1 == "all" { print $2, $5, $6, $7 }')
  [ -n "$row" ] && [ "$row" = "$all" ] || fail "$move has $row, but its line has $all"
}

echo . > cell
keeps_row 'O c2' corner index
keeps_row 'X a1' cell index
search corner index --then 'O c2, X d2' --all > followed
search corner games --then 'O c2, X d2' --all | cmp - followed
search corner --generate 1000000 --seed 9 --then 'O c2, X d2' --all | cmp - followed

# This batch keeps too many matches to list at once, and they're still all there and in order.
echo x.o/oxx > common
search common --generate 1024 --all \
  | awk '/ X a1 \(/ { print $1, $(NF - 1) + 0, $3 }' \
  | sort -s -n -k 1,1 -k 2,2 > in_row
[ "$(wc -l < in_row)" -gt 131072 ] || fail "the batch isn't crowded"
search common --generate 1024 --all --then 'X a1' \
  | awk '$3 ~ /-/ { print $1, $2, $3 }' | cmp - in_row

# A turn keeps just its own entries of the whole list, from every source, and a line keeps its rows.
listed() { awk '$3 ~ /-/'; }
to_play() { listed | awk -v player="$1" '(($2 % 2 == 0) == / Black /) == (player == "X")'; }

for player in X O; do
  to_play "$player" < report > of_turn
  search corner index --turn "$player" --all > kept
  listed < kept | cmp - of_turn
  search corner games --turn "$player" --all | cmp - kept
  search corner --generate 1000000 --seed 9 --turn "$player" --all | cmp - kept
  keeps_row 'O c2' corner index --turn "$player"
done

# So it does in a batch that still has too many matches to list at once.
search common --generate 1024 --all | to_play X > of_turn
[ "$(wc -l < of_turn)" -gt 131072 ] || fail "the batch isn't crowded with X to play"
search common --generate 1024 --all --turn X | listed | cmp - of_turn

# A mistake far into the file is reported with its line.
echo 'B a1 a1' >> games
if search corner games > /dev/null 2> err; then fail "a bad record was accepted"; fi
grep -qF 'line 1000001: move 2' err
