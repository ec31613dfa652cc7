#!/bin/sh
# Checks that seeds of every size and edge still knit the sweaters that they always have. Players
# share seeds, so if this fails, mend the program and not the checksums. Knitting asks the solver,
# so even a better estimate would change the child and adult sweaters.
set -eu

# Prints just the rows of stitches, so that the words around them are free to change.
sweaters() {
  for edge in 0 1 2 3; do
    for seed in 0 1 2 999999 -1 9223372036854775807; do
      "$PROGRAM" --seed "$seed" --size "$1" --edge "$edge" < /dev/null | grep '^ *[0-9]'
    done
  done
}

check() {
  found=$(sweaters "$1" | cksum)
  [ "$found" = "$2" ] || { echo "the $1 sweaters have changed: got '$found', not '$2'"; exit 1; }
}

check baby '1686969368 2544'
check child '4161959613 6144'
check adult '3438045875 10080'
