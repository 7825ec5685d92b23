#!/bin/sh
# Runs the built program, $PROGRAM, in an empty folder.
set -eu

echo solution | "$PROGRAM" --size large --den 7 > first
echo solution | "$PROGRAM" --size large --den 7 > second
cmp first second
grep -q 'Safe: 13 of 13' first
