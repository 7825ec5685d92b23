#!/bin/sh
# Players share dens by size and number, so no later build may give them other ones. If this fails,
# undo the change to the builder, the rating or the solver's search order: don't renew the sums.
set -eu

# The picture and the arms' limits of dens 0 to LAST, and of the highest number of all.
check() {
  size=$1 last=$2 expected=$3
  for den in $(seq 0 "$last") 4294967295; do
    "$PROGRAM" --size "$size" --den "$den" < /dev/null
  done > screens
  sum=$(grep -E '^( ?[0-9]+|Length|Bends) ' screens | cksum)
  [ "$sum" = "$expected" ] || { echo "the $size dens have changed: $sum"; exit 1; }
}

check small 99 '2455134398 68971'
check medium 29 '605182896 31474'
check large 11 '2742072984 17232'
