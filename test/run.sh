#!/bin/sh
# Plays the largest dens in the built program, $PROGRAM. It runs in an empty folder.
set -eu

# Each run replays the moves so far and asks for the next, so a den has to be the same every time.
for den in 0 7 4294967295; do
  : > moves
  for _ in spot 1 2 3 4 5 6 7 8; do
    { cat moves; echo hint; echo hint; } | "$PROGRAM" --size large --den "$den" > out
    sed -n 's/^Try: //p' out >> moves
  done

  "$PROGRAM" --size large --den "$den" < moves > out
  grep -q 'Safe: 13 of 13' out || { echo "the hints didn't win den $den"; exit 1; }
done

# A long game, and then a very long line.
{
  cat moves
  awk 'NR == 2 { for (i = 0; i < 2000; i++) print "lift " $2 "\n" $0 }' moves
  awk 'NR == 2 { printf "%s", $0; for (i = 0; i < 200000; i++) printf " %s", $NF; print "" }' moves
} | "$PROGRAM" --size large --den "$den" > out
tail -n 2 out | grep -q 'Every cluster is safe'
