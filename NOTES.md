# Notes

## Open questions about the spec
- **What does a stitch under a cable hang from?** The spec says that a run forks where cables cross.
  Here a cable crosses two neighboring stitches, and the stitch under each hangs from both. Losing
  either one is enough to make it fall.
- **How small is "small enough to solve"?** Here it's 40 stitches or fewer, whatever the pattern.
- **Do two people ever play each other?** The spec speaks of the computer as the opponent, so there
  is one person, who plays blue, against the computer, which plays red.
- **Must the player be able to win every sweater?** Here only a baby's is sure to be winnable. Of
  the child's seeds from 0 to 999, at least 9 are lost from the start at an edge of 0, and 2 at the
  default of 1. `--seed 88` is estimated at 1.38 for blue, and is really 0.90 for red. Solving a
  child's sweater while knitting it would take seconds, and an adult's far longer. That, or a better
  estimate, would also change what the seeds knit, against rule 6.
- **Should red gamble to avoid a certain loss?** Here it takes the best sum, even if that's an exact
  loss and another pull leaves only an estimate. So does `hint`. With `--seed 44 --edge 0`, red
  answers h3 with h2, which loses, though e7 would have won. It could rank every estimate above a
  certain loss instead. That would keep the sums inexact for longer, and may still miss the win.
- **Is there a longest line?** Here there's none, and a line takes up to about ten times its size
  in memory, so endless input with no line break would use it all. A limit would prevent that.

## Rules that must always hold
1. Players take turns, and nobody pulls a stitch that's gone or that isn't their own color.
2. A pull removes exactly the stitches that hang from it, and at least one.
3. Whoever has nothing left to pull on their turn loses, and the game ends in no other way, unless
   the player leaves.
4. A scrap that's small enough to solve gets its exact value, and every other value is labeled an
   estimate.
5. A win that the computer declares certain is never lost.
6. The same seed, size and edge always knit the same sweater.

## Other rules
- The player always pulls first, and a pull can't be undone.
- The sweater starts with the player ahead by the edge plus 1/4 to 3/4 of a move. On the child and
  adult sizes that's an estimate, which can be off by over two moves.
- The computer prefers a certain win to any estimate. Otherwise it leaves the best sum that it can,
  and of equal pulls it takes the lowest, and then the leftmost.
- The computer declares a certain win once, even if the tutor is off. It never resigns.
- The tutor gives a pull's cost as "unknown" in a scrap that's too large to solve.
- A cable is drawn only while it still ties two columns together.
- A line that isn't a command or a legal pull costs no turn. Case and extra spaces don't matter, and
  an empty line draws the sweater again.
- `pull c4` is the same as `c4`, and `?` as `help`. `why c-f` asks about column c, whatever follows
  the hyphen.
- The end of the input is the same as `quit`. The exit code is 0 whoever wins, and 2 for a bad option
  or input that can't be read.
- Stitches are colored only on a terminal, and not if it's a dumb one, or if NO_COLOR is set and
  isn't empty.
