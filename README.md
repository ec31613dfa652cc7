# Pull a Loose Thread

A last-move game on a two-color sweater, played a line at a time. You pull blue stitches (`#`), and
the computer pulls red ones (`o`). A pulled stitch runs down its column, and where a cable (`><`)
crosses two stitches, the run goes on below both. Whoever has nothing left to pull loses.

As the sweater falls into scraps, the computer values each as spare moves for one side, by
combinatorial game theory, and adds them up. A tutor prints the scraps, their values and the
reasoning behind each choice.

## Playing

    stet build
    tmp/main --seed 3 --size baby

Type `f4`, and the computer replies. Loose yarn (`~`) shows what has just unraveled, and a bracket
runs under each scrap.

    You pull f4.
    Red pulls c4.
    Tutor: Of red's 13 pulls, none leaves it a better sum than c4. The sum is
    exact and favors blue, so after that blue can force a win.
      Pull  Scrap  Costs red  Leaves a sum of
      c4    a-h    1/32       1 3/8 for blue
      f3    a-h    1/32       1 3/8 for blue
      e4    a-h    1/16       1 13/32 for blue

         a  b  c  d  e  f  g  h
        ________\______/________
      1  #><#  o><#  o><#  o><o
      2  #  #><o  #  o  o><#  o
      3     #  #  o><o  o  #
      4     #  ~  #  o  ~  #
        [----------------------]

      Scrap  Stitches  Spare moves
      a-h          26  1 3/8 for blue

| Type | To |
|-|-|
| `c4` | pull the stitch in column c and row 4 |
| `try c4` | see what any stitch would unravel, without pulling it |
| `why c` | ask how the scrap in column c gets its worth |
| `hint` | ask for your best pulls |
| `finish` | let the tutor play the rest of the game for you |
| `tutor` | turn the tutor off or on |
| `show`, `help`, `quit` | draw the sweater again, read the rules, or leave |

| Option | Meaning |
|-|-|
| `--seed N` | Which sweater to knit. Without it, you get a random one. |
| `--size NAME` | `baby` has 28 stitches, `child` (the default) has 68, and `adult` has 112. |
| `--edge N` | Your head start in spare moves, from 0 to 3. The default is 1, and 0 forgives almost nothing. |

## What's proved
These hold for every pattern of colors and cables, and every line of play.
- A pull removes exactly the stitches that hang from it, and at least one.
- The two sides take turns, and each pulls only a stitch of its own color that's still there. Any
  such pull of yours is accepted. The game has a winner just when the side that's next has nothing to
  pull, and that side has lost.
- A pull in one scrap leaves the others alone, and their worths add up. A scrap can't be split any
  further: across each line between its columns, some stitch hangs from one on the other side.
- A scrap of up to 40 stitches gets its exact worth, by Conway's rule of the simplest number. A larger
  one is marked as an estimate, and so is any sum that includes it. The text for such a worth ends
  with "(estimate)".
- A win that the computer declares certain is never lost, and it's never taken back. Once all scraps
  are small, the computer finds and declares any win that it can force.

The proofs cover the calls that return, and don't rule out a crash. But they do show that some
number always fits between a small scrap's best pulls. src/theory.stet defines "exact worth" and
"force a win".

## What's only tested
- Reading your commands, and all the rest of what's printed: the picture, the digits of a worth, the
  tutor's words and tables, and the lines that announce a declaration or a winner.
- Knitting: a seed repeats its sweater, which starts in one piece and has the edge that you asked for.
- How close the estimates come, and that a computer with no certain win picks the best sum.
- Speed. A whole game on the largest sweater takes about a second of computing.
