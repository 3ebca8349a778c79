#!/bin/sh
# Checks that parts of two indexes never pass as one.
set -eu

fail() { echo "$1"; exit 1; }

# Expects that a command, which printed to the files out and err, refused an index as damaged.
expect_damaged() {
  [ "$1" -eq 1 ] && grep -qF damaged err || fail "$2: exit code $1: $(cat err)"
  if grep -q '^Searched' out; then fail "$2: there are statistics"; fi
}

refuses() {
  code=0
  "$PROGRAM" "$@" > out 2> err || code=$?
  expect_damaged "$code" "$*"
}

echo '#####/#..../#..../#..XO/#..O.' > corner
"$PROGRAM" generate 100000 -o games
"$PROGRAM" index games -o old
sed '88s/^./D/; 99958s/^./D/' games | "$PROGRAM" index - -o new

# A download of the old index was resumed from the new one.
{ head -c 8000000 old; tail -c +8000001 new; } > joined
refuses search corner joined
refuses index joined -o converted
[ ! -e converted ] || fail "the joined index was converted"

# The index is overwritten while the search waits to print its first matches. Two cores only read a
# few blocks ahead. The new file may be as long, longer, shorter, or not yet copied at all.
echo '...../.X.../...O./.....' > knight
{ sed '88s/^./D/' games; head -n 10000 games; } | "$PROGRAM" index - -o longer
sed '88s/^./D/' games | head -n 1000 | "$PROGRAM" index - -o shorter
: > empty

in_place() { dd if="$1" of="$2" bs=1048576 conv=notrunc 2> /dev/null; }

search_during() {
  cp old live
  { STET_CORES=2 "$PROGRAM" search knight live --all 2> err && echo 0 > code || echo $? > code; } \
    | { read -r _; "$@" live; cat > out; }
}

for change in 'in_place new' 'in_place longer' 'cp new' 'cp longer' 'cp shorter' 'cp empty'; do
  search_during $change
  expect_damaged "$(cat code)" "$change"
done

# Nothing is mixed if the bytes stay the same.
search_during in_place old
[ "$(cat code)" -eq 0 ] || fail "the same bytes were refused: $(cat err)"
