# Notes

## Open questions about the spec
None.

## Rules that must always hold
1. Players take turns, and nobody pulls a stitch that's gone or that isn't their own color.
2. A pull removes exactly the stitches that hang from it, and at least one. A stitch under a cable
   hangs from both of the crossed stitches, so losing either one makes it fall.
3. Whoever has nothing left to pull on their turn loses, and a game ends in no other way, unless
   the player leaves it by quitting or by `retry`.
4. A scrap that's small enough to solve gets its exact value, and every other value is labeled an
   estimate. Small means 40 stitches or fewer, whatever the pattern.
5. A win that the computer declares certain is never lost. `retry` starts another game, to which
   the declaration carries over only if it was made in a kept round.
6. The same seed, size and edge always knit the same sweater.
7. A pull is called a blunder only if the player could force a win before it and can't after it.
   Once all scraps are small, every such pull is called one.
8. After `retry`, everything answers as in a fresh game in which only the kept rounds were played,
   with the tutor set the same.
9. Every sum in a verdict or a review is labeled an estimate just when it is one.
10. Without `--gentle`, red never goes easy, and every game goes as if there were no such option.
11. `--gentle` never changes the sweater that's knitted.
12. The tutor says that red went easy only if red had a pull that left it a better sum.
13. No worth is ever split across lines, from its first digit through its side and any "(estimate)".
14. `hint` and `finish` choose a certain loss, which leaves an exact sum for red, only if all of the
    player's pulls are certain losses.
15. A sweater is called lost only if the player can't force a win on it.

## Other rules
- One person plays blue against the computer, and always pulls first.
- The sweater starts with the player ahead by the edge plus 1/4 to 3/4 of a move. On the child and
  adult sizes that's an estimate, so a rare large sweater may be lost from the start.
- The computer prefers a certain win to any estimate. Otherwise it ranks the best sum first, and of
  equal pulls the lowest, and then the leftmost. It makes the first unless it goes easy. It doesn't
  gamble: a certain loss comes before an estimate that looks worse.
- With `--gentle`, red goes easy in each even-numbered round in which every scrap is small when its
  turn comes, even during `finish` or after `retry`. It makes the first of its ranked pulls that
  doesn't leave its best sum, unless there's none or that would lose a declared win.
- Red declares by the pull that it makes. So going easy can give away a win that it hasn't declared,
  and an easy pull that still makes its win certain is declared as usual. A gentle red never gives
  back a declared win, so a beginner can then recover only by `retry`.
- The tutor says that red went easy only in place of its reasoning and its table of pulls, so never
  when it's off or during `finish`.
- `hint`, `try`, `why` and the verdicts assume the best play by both sides, even if red is gentle. A
  gentle game can have several blunders. `review` marks each, and its last sentence names the latest.
- `hint`, its table, `finish` and the verdicts rank the player's certain wins first, then pulls that
  leave an estimate, and then certain losses. In each group the best sum comes first, and ties go as
  they do for red. If the first leaves an estimate and a certain loss has a better sum, `hint` calls
  it "the best that isn't a certain loss".
- The computer declares a certain win once, even if the tutor is off. A declaration that carries
  over a `retry` isn't said again. It never resigns.
- Each of the player's pulls, even one that `finish` makes, gets the first verdict that fits of
  `blunder`, `unsure`, `best` and `loose`. It's printed only for a typed pull with the tutor on, but
  `review` always has it.
- A verdict names the pull that `hint` would have put first, unless the two sums would be printed
  alike, digits, side and label, even if they differ further down. That doesn't change its word.
- `retry` takes a round's number in digits, or nothing for the latest round. Anything else after it,
  such as `+1` or `1 2`, is refused like a round that wasn't played. Retries have no limit.
- The program stays after a win or a loss, and announces the winner once each time that a game ends.
  `hint`, `finish` and a pull of any stitch, even a red or missing one, then get "The game is over."
  A line that isn't a command gets "I don't know that command."
- The tutor gives a pull's cost as "unknown" in a scrap that's too large to solve.
- A cable is drawn only while it still ties two columns together.
- A line that isn't a command or a legal pull costs no turn. Case and extra spaces don't matter, and
  an empty line draws the sweater again.
- A line of input has no longest length.
- Sentences wrap at 78 columns, and are printed with ordinary spaces. A worth that doesn't fit goes
  whole to the next line.
- `pull c4` is the same as `c4`, and `?` as `help`. `why c-f` asks about column c, whatever follows
  the hyphen.
- The end of the input is the same as `quit`. The exit code is 0 whoever wins, and 2 for a bad option
  or input that can't be read.
- Stitches are colored only on a terminal, and not if it's a dumb one, or if NO_COLOR is set and
  isn't empty.
