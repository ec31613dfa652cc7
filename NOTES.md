# Notes

## Open questions about the spec
- **What does a stitch under a cable hang from?** The spec says that a run forks where cables cross.
  Here a cable crosses two neighboring stitches, and the stitch under each hangs from both. Losing
  either one is enough to make it fall.
- **How small is "small enough to solve"?** Here it's 40 stitches or fewer, whatever the pattern.
- **Do two people ever play each other?** The spec speaks of the computer as the opponent, so there
  is one person, who plays blue, against the computer, which plays red.

## Rules that must always hold
1. Players take turns, and nobody pulls a stitch that's gone or that isn't their own color.
2. A pull removes exactly the stitches that hang from it, and at least one.
3. Whoever has nothing left to pull on their turn loses, and the game ends in no other way, unless
   the player leaves.
4. A scrap that's small enough to solve gets its exact value, and every other value is labeled an
   estimate.
5. A win that the computer declares certain is never lost.
6. The same seed, size and edge always knit the same sweater.
