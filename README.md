# Pull a Loose Thread

This is a game for the terminal, in which you and the computer take turns unraveling a two-color
sweater. It teaches a little combinatorial game theory. As the sweater falls into scraps, a tutor
values each as spare moves for one side, adds them up, explains the computer's choices and judges
yours.

## How to play
You go first and pull blue stitches (`#`), and the computer pulls red ones (`o`). A pulled stitch
runs down its column, and where a cable (`><`) crosses two stitches, the run goes on below both.
Whoever has nothing left to pull on their turn loses.

Build the game, and start it on a sweater of the smallest size.

    stet build
    tmp/main --seed 3 --size baby

Then type `f4` to pull the stitch in column f and row 4. Loose yarn (`~`) shows what has just
unraveled.

    Pull a Loose Thread (--seed 3 --size baby --edge 1)
    You are blue (#), and the computer is red (o). Type help for the rules.

         a  b  c  d  e  f  g  h
        ________\______/________
      1  #><#  o><#  o><#  o><o
      2  #  #><o  #  o  o><#  o
      3     #  #  o><o  o  #
      4     #  o  #  o  #  #
        [----------------------]

      Scrap  Stitches  Spare moves
      a-h          28  1 23/64 for blue

    Your pull?
    f4
    You pull f4.
    Round 1: best. f4 leaves 1 11/32 for blue.
    Red pulls c4.
    Tutor: Of red's 13 pulls, none leaves it a better sum than c4. The sum is
    exact and favors blue, so after that blue can force a win.
      Pull  Scrap  Costs red  Leaves a sum of
      c4    a-h    1/32       1 3/8 for blue
      f3    a-h    1/32       1 3/8 for blue
      e4    a-h    1/16       1 13/32 for blue

         a  b  c  d  e  f  g  h
        ________\______/________
      1  #><#  o><#  o><#  o><o
      2  #  #><o  #  o  o><#  o
      3     #  #  o><o  o  #
      4     #  ~  #  o  ~  #
        [----------------------]

      Scrap  Stitches  Spare moves
      a-h          26  1 3/8 for blue

    Your pull?

### Reading the numbers
A *scrap* is a group of columns that cables still tie together. A bracket runs under each one, and
it's named by its columns, as in a-h.

"1 3/8 for blue" is a scrap's *worth*. It means that you are ahead there by one and three eighths
spare moves. A lone blue stitch is worth 1 for blue, since you can spend it whenever you like. With
a red stitch hanging from it, it's worth only 1/2. The worths of all the scraps add up to the *sum*,
and every pull costs its side something.

A scrap is *small* if it has 40 stitches or fewer, and then its worth is exact. A larger scrap's
worth is labeled "(estimate)", and so is any sum that includes it.

If your pull leaves an exact sum of 0 or for blue, it's a *certain win*: you can force a win from
there. If it leaves an exact sum for red, it's a *certain loss*. When red's own pull makes its win
certain, red declares that once, even if the tutor is off.

### Commands and options
| Type | To |
|-|-|
| `c4` | pull the stitch in column c and row 4 |
| `try c4` | see what any stitch would unravel, without pulling it |
| `why c` | ask how the scrap in column c gets its worth |
| `hint` | ask for your best pulls |
| `finish` | let the tutor play the rest of the game for you |
| `review` | list the rounds, with a verdict on each of your pulls |
| `retry 2` | start again from just before round 2, or with no number the latest |
| `tutor` | turn the tutor off or on |
| `show`, `help`, `quit` | draw the sweater again, read the rules, or leave |

`hint` and `finish` put your certain wins first, then pulls that leave an estimate, and last your
certain losses. In each group, the best sum comes first.

| Option | Meaning |
|-|-|
| `--seed N` | This chooses the sweater. Without it, you get a random one. |
| `--size NAME` | `baby` has 28 stitches, `child` (the default) has 68, and `adult` has 112. |
| `--edge N` | This is your head start in spare moves, from 0 to 3. The default is 1, and 0 forgives almost nothing. It's exact on `baby`, and an estimate on `child` and `adult`. |
| `--gentle` | Red goes easy in some rounds. The sweater is the same. |

## Learning from your pulls
A *round* is your pull and any reply, and rounds are numbered from 1. Each of your pulls gets the
first verdict that fits.

| Verdict | Meaning |
|-|-|
| `blunder` | It's a certain loss, and another pull was a certain win. |
| `unsure` | Before it, some scrap was too large to solve. |
| `best` | No pull would have left you a better sum. |
| `loose` | Another pull would have left you a better sum. |

With the tutor on, a pull that you type is judged at once. The verdict names the pull that `hint`
would have put first, unless its sum would be printed just like yours. Go on with `a1` in the game
above, and you get this one.

    Round 2: blunder. a1 leaves 2 1/16 for red. I'd have pulled b4, which leaves
    1 5/16 for blue.

Now type `g4`, and then `review`. Leaves is the sum after your pull, Tutor is the pull that the
verdict names, and Red is the reply. A review has every verdict, even with the tutor off and for the
pulls that `finish` made.

      Round  You  Verdict  Leaves            Tutor  Red
          1  f4   best     1 11/32 for blue  -      c4
          2  a1   blunder  2 1/16 for red    b4     f3
          3  g4   best     2 1/16 for red    -      e4
    You threw away a win in round 2. Type retry 2 to try it again.

`retry 2` leaves this game, and starts another on the same sweater that keeps round 1 and forgets
the rest. Red's declaration carries over only if it was made in a kept round. You can review and
retry as often as you like, even after a win or a loss. Only `quit` or the end of the input leaves
the program.

## A gentle red
With `--gentle`, red goes easy in each even-numbered round in which every scrap is small when its
turn comes, even during `finish` or after `retry`. It passes over all the pulls that leave its best
sum, and makes the next one. If the tutor is on, it says so in place of its reasoning and its table,
except during `finish`. On the sweater above, that happens after `f4` and `b4`.

    Red pulls e4.
    Tutor: Red went easy. e4 leaves 1 3/8 for blue. Its best was f3, which leaves
    1 11/32 for blue.

Red makes its usual pull if they all leave the same sum, or if going easy would lose a win that it
has declared, so only `retry` can save you then. It can give away a win that it hasn't declared. A
game can therefore have several blunders, and a review's last sentence names the latest. `hint`,
`try`, `why` and the verdicts still assume the best play by both sides.

## A sweater that's lost from the start
An estimate has been off by nearly five moves (`--seed 1321 --edge 0`), so a rare `child` or `adult`
sweater looks good for you and is lost. If `try` of any red stitch in the whole sweater would show
an exact sum of 0 or for red, as `try g1` does with `--seed 88`, the opening warns you.

    Tutor: This sweater is lost against red's best play, whatever the estimate
    says. Try another seed.

That rule misses some lost sweaters. The warning is given with `--gentle` too, and `show` and `retry`
don't repeat it. It isn't a declaration by red, and you can play on as usual.

## What's proved
These hold for every pattern of colors and cables, and every line of play.

- **Pulls.** A pull removes exactly the stitches that hang from it, and at least one.
- **Turns.** The sides take turns pulling their own stitches, and whoever has none to pull loses.
  Only a legal pull or `finish` costs you a turn, and `retry` keeps just the earlier rounds.
- **Worths.** Each scrap is one whole piece, and worths add up. A small scrap gets its exact worth.
  A larger one counts as an estimate, and so does any sum that includes it.
- **Declarations.** A declared win is never lost. Once all scraps are small, red declares any win
  that it can force, unless it goes easy in that round.
- **Going easy.** Red goes easy just when this page says, and then leaves its second-best sum. The
  tutor's "Red went easy" line is reached only if red had a better pull.
- **Advice.** `hint` and `finish` choose a certain loss only if all your pulls are certain losses.
  The tutor is right when it explains that a side "can force a win", or warns that a sweater is lost.
- **Blunders.** A pull is judged a blunder only if it throws away a win that you could force. Once
  all scraps are small, none is missed.
- **Crashes.** Once the sweater is knitted, nothing that you type can make the program panic or
  overflow, and every reply comes to an end.

The proofs have these limits.

- They trust their definitions in src/fabric.stet and src/theory.stet, such as "hangs from", "one
  piece", "exact worth" and "force a win". Tests compare those with separate models.
- They don't rule out running out of memory or stack. The solver is under 300 calls deep, but a line
  of input is held whole, however long it is, and solved scraps are remembered across retries.
- Knitting isn't proved to end. Its arithmetic and its choice of a stitch are checked as it runs.

## What's only tested
- **Printing.** The proofs cover what the tutor works out, and a few of its phrases. Tests check
  what reaches the screen, such as pictures, digits, verdicts, reviews and line breaks, and that no
  other line promises a win or tells of going easy. They follow whole games in a separate model.
- **Choices.** Tests check the rest of the order of pulls, including ties, whether a pull is `best`
  or `loose`, which pull a verdict names, that `finish` plays the tutor's pulls, and that the warning
  of a lost sweater comes whenever its rule says.
- **Retries.** A retried game answers just as a fresh one with only the kept rounds does.
- **Knitting.** A sweater starts in one piece with the edge that you asked for, and a seed repeats it.
- **Estimates.** They come close on average, on fabric that's small enough to solve. Nothing limits
  the error on a large scrap.
- **The terminal.** Tests check commands, options, exit codes and colors.

Speed is measured by hand. A whole game on the largest sweater takes a second or two of computing.
