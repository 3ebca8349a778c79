#!/bin/sh
# Tests the output and exit codes of the built program, $PROGRAM. It runs in an empty folder.
set -eu

# Runs a command, saves what it prints in the files out and err, and checks its exit code.
expect_exit() {
  expected_code=$1
  shift
  code=0
  "$@" > out 2> err || code=$?
  if [ "$code" != "$expected_code" ]; then
    echo "$*: expected exit code $expected_code, but got $code: $(cat err)"
    exit 1
  fi
}

expect_text() {
  grep -qF -- "$2" "$1" || { echo "expected '$2' in $1, but got: $(cat "$1")"; exit 1; }
}

expect_exit 0 "$PROGRAM" generate 70000 -o games
[ "$(sort -u games | wc -l)" -eq 70000 ]

expect_exit 2 "$PROGRAM" generate 1 -o missing/games
expect_text err 'no such file or folder'

echo 'B b2 c2 c1  # the only copy' > club
cp club original
expect_exit 2 "$PROGRAM" index - -o club < club
expect_text err '--out is the file of games itself'
cmp club original

# However the records get to index, and whatever --out calls their file, they're left as they were.
by_name() { "$PROGRAM" index club -o "$1"; }
by_link() { "$PROGRAM" index soft -o "$1"; }
by_device() { "$PROGRAM" index /dev/stdin -o "$1" < club; }
redirected() { "$PROGRAM" index - -o "$1" < club; }
open_to_write_too() { "$PROGRAM" index - -o "$1" <> club; }
partly_read() { { read -r _; "$PROGRAM" index - -o "$1"; } < club; }

ln -s club soft
ln club hard
for way in by_name by_link by_device redirected open_to_write_too partly_read; do
  for name in club ./club "$PWD/club" soft hard; do
    expect_exit 2 "$way" "$name"
    cmp club original
  done

  expect_exit 0 "$way" another
done

# Records are read in pieces of 524,288 bytes and the rest of a line. However they arrive, and
# wherever the last piece ends, there's one warning just if they end in the middle of a line.
echo XO > shape
from_file() { "$PROGRAM" "$@" cut; }
from_input() { "$PROGRAM" "$@" - < cut; }
from_pipe() { cat cut | "$PROGRAM" "$@" -; }

for size in 524287 524288 524289 524290 524295 524296 524297 1048591 1048592 1048593 8000004; do
  # These lines have 8 bytes, and are sound wherever they're cut.
  yes 'B    # ' | head -c "$size" > cut
  warnings=$((size % 8 != 0))
  for way in from_file from_input from_pipe; do
    for command in 'search shape' 'index -o saved'; do
      expect_exit 0 "$way" $command
      [ "$(wc -l < err)" -eq "$warnings" ] || { echo "$way $command, $size: $(cat err)"; exit 1; }
      [ "$warnings" -eq 0 ] || expect_text err 'cut short'
    done
  done
done

# The warning comes before the cut game's matches, so a reader that stops early can't lose it.
{ head -n 1000 games; printf 'B a1 b1'; } > cut
"$PROGRAM" search shape cut --all 2> err | head -n 1 > out
expect_text err 'cut short'

# Every line has a byte-order mark, so every piece begins with one too.
sed "s/^/$(printf '\357\273\277')/" games > marked
expect_exit 0 "$PROGRAM" search shape games
"$PROGRAM" search shape marked | cmp - out
cat marked | "$PROGRAM" search shape - | cmp - out

# The drawing and the games can't both be standard input.
echo XO | expect_exit 2 "$PROGRAM" search - /dev/stdin
expect_text err 'standard input'

# That's so whatever they call it, and whatever kind of file it is. Either one alone may be.
echo 'B a1 b1' > game
expect_exit 2 "$PROGRAM" search - - < shape
mv err refusal
expect_exit 0 "$PROGRAM" search shape game
mv out report

piped() { file=$1; shift; cat "$file" | "$PROGRAM" search "$@" 3<&0; }
given() { file=$1; shift; "$PROGRAM" search "$@" < "$file" 3<&0; }
given_to_write_too() { file=$1; shift; "$PROGRAM" search "$@" <> "$file" 3<&0; }

ln -s /dev/stdin input
names='- /dev/stdin /dev/fd/0 /dev/fd/3 /dev/../dev/stdin input'
for way in piped given given_to_write_too; do
  for name in $names; do
    for other in $names; do
      expect_exit 2 "$way" shape "$name" "$other"
      cmp err refusal
      cmp out /dev/null
    done

    expect_exit 0 "$way" shape "$name" game
    cmp out report
    expect_exit 0 "$way" game shape "$name"
    cmp out report
    expect_exit 0 "$way" shape "$name" --generate 1
  done
done

# Another pipe isn't standard input.
cat game | { cat shape | expect_exit 0 "$PROGRAM" search - /dev/fd/3; } 3<&0
cmp out report

expect_exit 0 "$PROGRAM" --help
expect_text out usage
