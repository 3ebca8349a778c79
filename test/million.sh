#!/bin/sh
# Searches a million games, which are read in many pieces, on all cores.
set -eu

fail() { echo "$1"; exit 1; }

# A search takes a few seconds at most, so this only catches one that has become far slower.
search() { timeout 60 "$PROGRAM" search "$@"; }

echo '#####/#..../#..../#..XO/#..O.' > corner
"$PROGRAM" generate 1000000 --seed 9 -o games
"$PROGRAM" index games -o index

# The first version of the program, which had no lanes, gave these games and this list.
echo '...../.X.../...O./.....' > knight
[ "$(cksum < games)" = '199078101 209138194' ] || fail "the games have changed"
[ "$(search knight index --all | cksum)" = '2075235439 62594479' ] || fail "the list has changed"

# The cores take turns to print, or to write through a link, in the same order as to a file.
"$PROGRAM" generate 1000000 --seed 9 | cmp - games
ln -s linked link
"$PROGRAM" index games -o link
cmp linked index

# Every source of the same games gives the same report.
search corner index --all > report
search corner games --all | cmp - report
search corner --generate 1000000 --seed 9 --all | cmp - report
cat index | search corner - --all | cmp - report
STET_CORES=1 "$PROGRAM" search corner index --all | cmp - report

# The cores share what's left of a list's length, and it still has the first matches.
head -n 5001 report > first
search corner index -n 5000 | sed '/^\.\.\.and /,$d' | cmp - first

# Two batches have too many matches to list at once, and the third doesn't. This is the list that
# the program gave when it built each batch's lines whole.
[ "$(echo . | search - --generate 2500 --seed 9 --all | cksum)" = '1559010782 53310943' ] \
  || fail "the list of a very common shape has changed"

# The screening rules out most games.
ruled_out=$(sed -n 's/^Searched 1,000,000 games. The screening ruled out \(.*\)\.$/\1/p' report)
[ "$(echo "$ruled_out" | tr -d ,)" -gt 500000 ] || fail "only $ruled_out games were ruled out"

# The last match has the number of the game that it's in.
last=$(sed -n '/^$/q;p' report | tail -n 1)
game=$(echo "$last" | awk '{ print $1 }')
sed -n "${game}p" games > alone
search corner alone --all | grep -qF -- "$(echo "$last" | cut -c 9-)" || fail "not found: $last"
"$PROGRAM" show alone 1 > board
"$PROGRAM" show index "$game" | cmp - board

# The commonest shape there is: every cell of every game starts out empty.
echo . | search - index | grep -qF 'Found 256,000,000 matches in 1,000,000 games.'

# A mistake far into the file is reported with its line.
echo 'B a1 a1' >> games
if search corner games > /dev/null 2> err; then fail "a bad record was accepted"; fi
grep -qF 'line 1000001: move 2' err
