#!/bin/sh
# Checks that parts of two indexes never pass as one.
set -eu

fail() { echo "$1"; exit 1; }

# Expects that a command, which printed to the files out and err, refused an index as damaged.
expect_damaged() {
  [ "$1" -eq 1 ] && grep -qF damaged err || fail "$2: exit code $1: $(cat err)"
  if grep -q '^Searched' out; then fail "$2: there are statistics"; fi
}

refuses() {
  code=0
  "$PROGRAM" "$@" > out 2> err || code=$?
  expect_damaged "$code" "$*"
}

echo '#####/#..../#..../#..XO/#..O.' > corner
"$PROGRAM" generate 100000 -o games
"$PROGRAM" index games -o old
sed '88s/^./D/; 99958s/^./D/' games | "$PROGRAM" index - -o new

# A download of the old index was resumed from the new one.
{ head -c 8000000 old; tail -c +8000001 new; } > joined
refuses search corner joined
refuses index joined -o converted
[ ! -e converted ] || fail "the joined index was converted"
