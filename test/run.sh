#!/bin/sh
# Plays the largest dens in the built program, $PROGRAM. It runs in an empty folder.
set -eu

# Reads the game's output, and types whatever the hints suggest until it has won.
follow_hints() {
  printf 'hint\nhint\n'
  while read -r line; do
    case $line in
      'Try: '*) echo "${line#Try: }" | tee -a moves; printf 'hint\nhint\n' ;;
      'Every cluster is safe'*) break ;;
    esac
    [ "$(wc -l < moves)" -le 9 ] || break
  done
  echo quit
  cat > /dev/null
}

mkfifo replies
for den in 0 7 4294967295; do
  : > moves
  follow_hints < replies | "$PROGRAM" --size large --den "$den" > replies

  # The same moves have to win in another run.
  "$PROGRAM" --size large --den "$den" < moves > out
  grep -q 'Safe: 13 of 13' out || { echo "the hints didn't win den $den"; exit 1; }
done

# A long game, and then a very long line.
{
  cat moves
  awk 'NR == 2 { for (i = 0; i < 2000; i++) print "lift " $2 "\n" $0 }' moves
  awk 'NR == 2 { printf "%s", $0; for (i = 0; i < 200000; i++) printf " %s", $NF; print "" }' moves
} | "$PROGRAM" --size large --den "$den" > out
tail -n 2 out | grep -q 'Every cluster is safe'

# Every pair of arms is swapped over and over. Whether a swap is made or refused, the den stays won.
{
  cat moves
  awk 'BEGIN { for (i = 0; i < 2048; i++) print "swap", i % 8 + 1, int(i / 8) % 8 + 1 }'
} | "$PROGRAM" --size large --den "$den" > out
wins=$(grep -c '^Every cluster is safe' out)
refusals=$(grep -c "^Arm [1-8]'s route takes " out)
[ $((wins + refusals)) = 2049 ] || { echo "swaps gave $wins wins and $refusals refusals"; exit 1; }

# Input that can't be read, such as a folder, ends it with 1.
status=0
"$PROGRAM" --den 3 < . > out 2> errors || status=$?
[ "$status" = 1 ] && grep -q '^octopus: ' errors || { echo "a folder as input gave $status"; exit 1; }
