# Notes

## Open questions about the spec
None.

## Rules that must always hold
1. Players take turns, and nobody pulls a stitch that's gone or that isn't their own color.
2. A pull removes exactly the stitches that hang from it, and at least one. A stitch under a cable
   hangs from both of the crossed stitches, so losing either one makes it fall.
3. Whoever has nothing left to pull on their turn loses, and a game ends in no other way, unless
   the player leaves it by quitting or by `retry`.
4. A scrap of 40 stitches or fewer gets its exact value, whatever the pattern. A value or a sum, even
   in a verdict or a review, is labeled an estimate just when it includes a larger scrap.
5. A win that the computer declares certain is never lost. `retry` starts another game, to which
   the declaration carries over only if it was made in a kept round.
6. The same seed, size and edge always knit the same sweater, with or without `--gentle`.
7. A pull is called a blunder only if the player could force a win before it and can't after it.
   Once all scraps are small, every such pull is called one.
8. After `retry`, everything answers as in a fresh game in which only the kept rounds were played,
   with the tutor set the same.
9. Red goes easy only with `--gentle`, and the tutor says that it did only if red had a pull that
   left it a better sum.
10. No worth is ever split across lines, from its first digit through its side and any "(estimate)".
11. `hint` and `finish` choose a certain loss, which leaves an exact sum for red, only if all of the
    player's pulls are certain losses.
12. A sweater is called lost only if the player can't force a win on it.

## Other rules
### Knitting and choosing pulls
- The player's head start is the edge plus 1/4 to 3/4 of a move.
- Red ranks its certain wins first, and otherwise the best sum first. It doesn't gamble: a certain
  loss comes before an estimate that looks worse.
- Of equal pulls, either side's, the lowest is ranked first, and then the leftmost.
- Red declares by the pull that it makes, so an easy pull that still makes its win certain is
  declared as usual.
- A declaration that carries over a `retry` isn't said again. Red never resigns.

### What's printed
- If the first pull in a hint leaves an estimate, and a certain loss has a better sum, the hint calls
  it "the best that isn't a certain loss".
- A verdict names no other pull if the two sums would be printed with the same digits, side and label,
  even if they differ further down. That doesn't change its word.
- The tutor gives a pull's cost as "unknown" in a scrap that's too large to solve.
- A cable is drawn only while it still ties two columns together.
- The winner is announced once each time that a game ends.
- Sentences wrap at 78 columns, and are printed with ordinary spaces.
- Stitches are colored only on a terminal, and not if it's a dumb one, or if NO_COLOR is set and
  isn't empty.

### What's typed
- A line that isn't a command or a legal pull costs no turn.
- After a win or a loss, `hint`, `finish` and a pull of any stitch, even a red or missing one, get
  "The game is over." A line that isn't a command then gets "I don't know that command."
- Case and extra spaces don't matter, and an empty line draws the sweater again.
- `pull c4` is the same as `c4`, and `?` as `help`. `why c-f` asks about column c, whatever follows
  the hyphen.
- `retry` takes a round's number only in digits. Anything else after it, such as `+1` or `1 2`, is
  refused like a round that wasn't played.
- The end of the input is the same as `quit`. The exit code is 0 whoever wins, and 2 for a bad option
  or input that can't be read.
