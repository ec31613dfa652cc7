#!/bin/sh
# Plays whole games through the built program, $PROGRAM.
set -eu

# Names every stitch from the hem up, so the player always pulls the lowest blue one.
hem_first() {
  for row in 10 9 8 7 6 5 4 3 2 1; do
    for column in a b c d e f g h i j k l m n o p; do echo "$column$row"; done
  done
}

hem_first > pulls
for size in baby child adult; do
  "$PROGRAM" --seed 1 --size $size < pulls > out
  tail -n 1 out | grep -q 'nothing left to pull'
done

"$PROGRAM" --help | grep -q usage
