#!/bin/sh
# Asks what is in reach from every spot of some large dens, in the built program, $PROGRAM.
set -eu

# She doesn't fit on most of these squares, and then the questions are about her last spot.
awk 'BEGIN {
  for (column = 0; column < 16; column++) for (row = 1; row <= 13; row++) {
    printf "sit %c%d\nreach\nreach 8\n", 97 + column, row
  }
  print "spots"
}' > questions

for den in 0 7 16 4294967295; do
  # A den takes about a second in all. The limit leaves room for a slow machine.
  timeout 60 "$PROGRAM" --size large --den "$den" < questions > out

  # She has sat everywhere by now, so each spot has a star.
  tail -n 2 out | grep -Eq '^Spots with every cluster in reach:( [a-p][0-9]+\*)+$' ||
    { echo "den $den has a spot with no star"; exit 1; }
done

# A very long line grows an arm like a short one.
awk 'BEGIN { printf "sit h6\ngrow 8"; for (i = 0; i < 200000; i++) printf " e6"; print "" }' |
  "$PROGRAM" --size large --den 7 > out
grep -q '^Length .* 3/9$' out
