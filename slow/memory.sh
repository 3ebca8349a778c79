#!/bin/sh
# Checks that a long list doesn't need much memory. Run it in an empty folder, with the built
# program in $PROGRAM. It needs GNU time.
set -eu

# Each core holds a few batches' entries.
export STET_CORES=4
most_mb=400
failed=0

measure() {
  drawing=$1
  shift
  echo "$drawing" | env time -f %M -o peak "$PROGRAM" search - "$@" > /dev/null
  mb=$(($(cat peak) / 1024))
  printf '%6d MB  %s %s\n' "$mb" "$drawing" "$*"
  [ "$mb" -le "$most_mb" ] || failed=1
}

"$PROGRAM" generate 50000 -o games
"$PROGRAM" index games -o index
yes 'B d4 e4' | head -n 100000 > openings

measure XO games --all
measure . index --all
measure x.o/oxx games --all
measure x.o/oxx games -n 5000000
measure x.o/oxx games --all --then 'X a1'
measure x.o/oxx games --all --turn X
measure . openings --all
exit "$failed"
