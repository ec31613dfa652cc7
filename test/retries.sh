#!/bin/sh
# Retries the largest sweater many times through the built program, $PROGRAM. Each game has to end,
# and the last review has to match that of a game with no retry.
set -eu

play() { "$PROGRAM" --seed 1 --size adult; }

{
  echo finish
  for number in $(seq 100); do printf 'retry %s\nfinish\n' $((number % 20 + 1)); done
  echo review
} | play > retried
printf 'finish\nreview\n' | play > fresh

endings=$(grep -c 'nothing left to pull' retried)
[ "$endings" = 101 ] || { echo "expected 101 endings, not $endings"; exit 1; }

sed -n '/^  Round  You/,$p' retried > retried_review
sed -n '/^  Round  You/,$p' fresh > fresh_review
[ -s fresh_review ] || { echo "there's no review"; exit 1; }
diff fresh_review retried_review
