#!/bin/sh
# Times generating a million games, indexing them and searching them for a dozen drawings.
# Run it in an empty folder, with the built program in $PROGRAM.
# Each step leaves what it printed in a file, so the folders of two builds can be compared.
set -eu

total=0

timed() {
  name=$1
  label=$2
  shift 2
  start=$(date +%s%N)
  "$PROGRAM" "$@" > "$name.out"
  ms=$((($(date +%s%N) - start) / 1000000))
  total=$((total + ms))
  printf '%6d ms  %s\n' "$ms" "$label"
}

cat > drawings <<'END'
#####/#..../#..../#..XO/#..O.
######/#...../#...../#...../#...X./#.....
#######/#??????/#?..???/#?.XO??/#??OX??/#??????/#??????
#####/#..../#..../#..X./#...O
#####/...../.XO../..X..
#######/?x...o?/?.XXO.?/??OO???
XO/OX
?X?/X.X/?X?
XXX/OOO
?????/?XO.?/?.X.?/?????
...../.X.../...O./.....
......./......./......./...X.../......./......./.......
END

for number in $(seq 12); do sed -n "${number}p" drawings > "drawing$number"; done

timed generate generate generate 1000000 -o games
timed index index index games -o index
timed text 'search the records' search drawing1 games
for number in $(seq 12); do
  timed "search$number" "$(cat "drawing$number")" search "drawing$number" index
done
timed all 'list a million matches' search drawing2 index --all
printf '%6d ms  in all\n' "$total"
