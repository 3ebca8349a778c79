#!/bin/sh
# Tests the output and exit codes of the built program, $PROGRAM. It runs in an empty folder.
set -eu

# Runs a command, saves what it prints in the files out and err, and checks its exit code.
expect_exit() {
  expected_code=$1
  shift
  code=0
  "$@" > out 2> err || code=$?
  if [ "$code" != "$expected_code" ]; then
    echo "$*: expected exit code $expected_code, but got $code: $(cat err)"
    exit 1
  fi
}

expect_text() {
  grep -qF -- "$2" "$1" || { echo "expected '$2' in $1, but got: $(cat "$1")"; exit 1; }
}

expect_exit 0 "$PROGRAM" generate 70000 -o games
[ "$(sort -u games | wc -l)" -eq 70000 ]

expect_exit 2 "$PROGRAM" generate 1 -o missing/games
expect_text err 'no such file or folder'

echo 'B b2 c2 c1  # the only copy' > club
cp club original
expect_exit 2 "$PROGRAM" index - -o club < club
expect_text err '--out is the file of games itself'
cmp club original

# However the records get to index, and whatever --out calls their file, they're left as they were.
by_name() { "$PROGRAM" index club -o "$1"; }
by_link() { "$PROGRAM" index soft -o "$1"; }
by_device() { "$PROGRAM" index /dev/stdin -o "$1" < club; }
redirected() { "$PROGRAM" index - -o "$1" < club; }
open_to_write_too() { "$PROGRAM" index - -o "$1" <> club; }
partly_read() { { read -r _; "$PROGRAM" index - -o "$1"; } < club; }

ln -s club soft
ln club hard
for way in by_name by_link by_device redirected open_to_write_too partly_read; do
  for name in club ./club "$PWD/club" soft hard; do
    expect_exit 2 "$way" "$name"
    cmp club original
  done

  expect_exit 0 "$way" another
done

expect_exit 0 "$PROGRAM" --help
expect_text out usage
