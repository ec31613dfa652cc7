#!/bin/sh
# Plays whole games of every size and edge, gentle or not, through the built program, $PROGRAM.
set -eu

# Names every stitch from the hem up, so the player always pulls the lowest blue one. Each is also
# tried and asked about.
hem_first() {
  for row in 10 9 8 7 6 5 4 3 2 1; do
    for column in a b c d e f g h i j k l m n o p; do
      printf 'try %s\nwhy %s\nhint\n%s\n' "$column$row" "$column" "$column$row"
    done
  done
}

{ hem_first; echo review; } > hem_first
printf 'finish\nreview\n' > finish

leaving='Type review, retry or quit.
You put the sweater down.'

play() {
  game=$1 player=$2
  "$PROGRAM" $game < $player > out
  ending='nothing left to pull'
  if grep -q 'my win is certain' out; then ending='Red wins'; fi
  grep -q "$ending" out || { echo "$game < $player: expected '$ending'"; exit 1; }
  [ "$(grep -c 'nothing left to pull' out)" = 1 ] || { echo "$game < $player: two endings"; exit 1; }
  [ "$(tail -n 2 out)" = "$leaving" ] || { echo "$game < $player: expected '$leaving'"; exit 1; }
  if grep '.\{81\}' out; then echo "$game < $player: that line is too wide"; exit 1; fi
}

for size in baby child adult; do
  for edge in 0 1 2 3; do
    for input in hem_first finish; do
      play "--seed $edge --size $size --edge $edge" $input
      play "--seed $edge --size $size --edge $edge --gentle" $input
    done
  done
done

"$PROGRAM" --help | grep -q usage

# Input that can't be read, here a folder, exits with 2.
code=0
"$PROGRAM" --seed 1 --size baby < . > out 2> error || code=$?
[ $code = 2 ] && grep -q '^thread: ' error || { echo "unreadable input: exit $code"; cat error; exit 1; }
