# Pull a Loose Thread

A last-move game on a two-color sweater, played a line at a time. You pull blue stitches (`#`), and
the computer pulls red ones (`o`). A pulled stitch runs down its column, and where a cable (`><`)
crosses two stitches, the run goes on below both. Whoever has nothing left to pull loses.

As the sweater falls into scraps, the computer values each as spare moves for one side, by
combinatorial game theory, and adds them up. A tutor prints the scraps, their values and the
reasoning behind each choice. It also judges your pulls, and you can try any round again.

## Playing

    stet build
    tmp/main --seed 3 --size baby

Type `f4`, and the computer replies. Loose yarn (`~`) shows what has just unraveled, and a bracket
runs under each scrap.

    You pull f4.
    Round 1: best. f4 leaves 1 11/32 for blue.
    Red pulls c4.
    Tutor: Of red's 13 pulls, none leaves it a better sum than c4. The sum is
    exact and favors blue, so after that blue can force a win.
      Pull  Scrap  Costs red  Leaves a sum of
      c4    a-h    1/32       1 3/8 for blue
      f3    a-h    1/32       1 3/8 for blue
      e4    a-h    1/16       1 13/32 for blue

         a  b  c  d  e  f  g  h
        ________\______/________
      1  #><#  o><#  o><#  o><o
      2  #  #><o  #  o  o><#  o
      3     #  #  o><o  o  #
      4     #  ~  #  o  ~  #
        [----------------------]

      Scrap  Stitches  Spare moves
      a-h          26  1 3/8 for blue

| Type | To |
|-|-|
| `c4` | pull the stitch in column c and row 4 |
| `try c4` | see what any stitch would unravel, without pulling it |
| `why c` | ask how the scrap in column c gets its worth |
| `hint` | ask for your best pulls |
| `finish` | let the tutor play the rest of the game for you |
| `review` | list the rounds, with a verdict on each of your pulls |
| `retry 2` | start again from just before round 2, or with no number the latest |
| `tutor` | turn the tutor off or on |
| `show`, `help`, `quit` | draw the sweater again, read the rules, or leave |

`hint` and `finish` put your certain wins first, then pulls that leave an estimate, and last certain
losses, which leave an exact sum for red. In each group, the best sum comes first.

| Option | Meaning |
|-|-|
| `--seed N` | Which sweater to knit. Without it, you get a random one. |
| `--size NAME` | `baby` has 28 stitches, `child` (the default) has 68, and `adult` has 112. |
| `--edge N` | Your head start in spare moves, from 0 to 3. The default is 1, and 0 forgives almost nothing. It's exact on `baby`. On `child` and `adult` it's an estimate, so a rare sweater is lost from the start. |
| `--gentle` | Red goes easy in some rounds. The sweater is the same. |

### A sweater that's lost from the start
An estimate has been off by nearly five moves (`--seed 1321 --edge 0`), so a sweater that looks good
for you may be lost. If `try` of any red stitch in the whole sweater would show an exact sum of 0 or
for red, as `try g1` does with `--seed 88`, the opening says:

    Tutor: This sweater is lost against red's best play, whatever the estimate
    says. Try another seed.

That rule misses some lost sweaters. The warning is given with `--gentle` too, and `show` and `retry`
don't repeat it. It isn't a declaration by red, and you can play on as usual.

### A gentle red
With `--gentle`, red goes easy in each even-numbered round in which every scrap is small when its turn
comes. It passes over all the pulls that leave its best sum, and makes the next one. If the tutor is
on, it says so in place of its reasoning, except during `finish`.

    Red pulls e4.
    Tutor: Red went easy. e4 leaves 1 3/8 for blue. Its best was f3, which leaves
    1 11/32 for blue.

Red makes its usual pull if they all leave the same sum, or if going easy would lose a win that it
has declared certain. It can give away a win that it hasn't declared. `hint`, `try`, `why` and the
verdicts still assume the best play by both sides.

### Learning from your pulls
A round is your pull and any reply, numbered from 1. Each of your pulls gets the first verdict that
fits.

| Verdict | Meaning |
|-|-|
| `blunder` | It leaves an exact sum for red, and another pull would have left an exact sum of 0 or for blue. |
| `unsure` | Before it, some scrap was too large to solve. |
| `best` | No pull would have left you a better sum. |
| `loose` | Any other pull. |

With the tutor on, a pull that you type is judged at once. The verdict names the pull that `hint`
would have put first, unless its sum would be printed just like yours.

    Round 2: blunder. a1 leaves 2 1/16 for red. I'd have pulled b4, which leaves
    1 5/16 for blue.

`review` has every verdict, even with the tutor off and for the pulls that `finish` made. Leaves is
the sum after your pull, Tutor is the pull that the verdict names, and Red is the reply. Against a
gentle red there can be several blunders, and the last sentence names the latest.

      Round  You  Verdict  Leaves            Tutor  Red
          1  f4   best     1 11/32 for blue  -      c4
          2  a1   blunder  2 1/16 for red    b4     f3
          3  g4   best     2 1/16 for red    -      e4
    You threw away a win in round 2. Type retry 2 to try it again.

`retry 2` leaves this game, and starts another on the same sweater that keeps round 1 and forgets
the rest. Red's declaration of a certain win carries over only if it was made in a kept round. You
can retry as often as you like.

The program stays after a win or a loss, so that you can review and retry. Only `quit` or the end of
the input leaves it.

## What's proved
These hold for every pattern of colors and cables, and every line of play. A scrap is small if it has
40 stitches or fewer.

### The game
- A pull removes exactly the stitches that hang from it, and at least one.
- The two sides take turns, and each pulls only a stitch of its own color that's still there.
- Until the game is over, any legal pull that you type is made, and is followed by nothing but red's
  one reply. Nothing else but `finish` costs you a turn.
- The game has a winner just when the side that's next has nothing to pull, and that side has lost.
  Only `quit` or `retry` ends it sooner. Once it has a winner, nothing but `retry` changes it.
- `retry` keeps just the earlier rounds. It's then your turn, the fabric is what those rounds left of
  the same sweater, red's declaration stands as it did after them, and the tutor stays on or off. A
  `retry` of a round that wasn't played leaves the game as it is.
- "Your pull?" and "Type a stitch such as c4, or help." are never said once the game is over.
- Once the sweater is knitted, nothing that you type can make the program panic or overflow, and
  every reply comes to an end.

### Scraps and their worths
- A pull in one scrap leaves the others alone, and their worths add up.
- Each scrap is one whole piece. Cables tie its columns together and to no others, and it has every
  stitch in those columns.
- A small scrap gets its one exact worth, by Conway's rule of the simplest number. A larger scrap
  counts as an estimate, and so does any sum that includes it.

### Red
- A win that red declares certain is never lost, and it's never taken back in that game. That holds
  for a gentle red too.
- If all scraps are small when its turn comes, red finds and declares any win that it can force,
  unless it goes easy in that round.
- A red that isn't gentle always makes the pull that it ranks first. A gentle one goes easy just when
  "A gentle red" above says, and then leaves its second-best sum. Nothing that you type, even
  `retry`, changes whether it's gentle.
- "Red declares: my win is certain." is said in the round in which it declares, with the tutor on or
  off, and never before. The lines that announce a winner are said only of the side that has won.

### The tutor
- `hint` and `finish` choose a certain loss only if all your pulls are certain losses.
- Its warning that a sweater is lost is given only if you can't force a win on that sweater, however
  large it is.
- It says "Red went easy" only if another pull in that round would have left red a better exact sum.
- When it explains the pull that it ranks first, it says that a side "can force a win" just when that
  pull leaves only small scraps, and that side can.
- It judges a pull a blunder only if you could force a win before it and can't after it. If all scraps
  were small before such a pull, it never misses it.
- The round that it picks for you to retry has such a pull. It always picks one if any was made while
  all scraps were small.
- Its words for a sum in `try`, a verdict or a review, and for the scrap's worth in `why`, end with
  "(estimate)" just when that's an estimate.

### Where the proofs stop
- The proofs cover what the tutor works out, and the words that are quoted above. That it all reaches
  the screen rightly is only tested. That includes the printed verdict, the round in a review's last
  sentence, each worth's digits and side, the name of the pull that `hint` chose, and that no other
  line promises a win.
- Running out of memory or stack isn't ruled out, though the solver is under 300 calls deep. A
  line of input is held whole, however long it is, and solved scraps are remembered across retries.
- Knitting isn't proved to end. Its arithmetic, and that the side that's ahead has a stitch to dye,
  are checked as it runs.
- The proofs take their definitions on trust: "hangs from", "one piece", a stitch's color and a
  shape's stitches and size in src/fabric.stet, and "exact worth" and "force a win" in
  src/theory.stet. Tests compare them with models that follow each thread and try every line of play.

## What's only tested
- What's printed. In whole games, a watcher follows the printed pulls on fabric of its own. It checks
  what each pull is said to unravel and to break apart, the picture's stitches and loose yarn, the
  count in `try`, the worths and labels in the tables and in `try` and `why`, whom the tutor says can
  force a win, the declaration and the ending. An exact worth reads back from its digits. The rest of
  the wording and the cost of a pull are tested by examples.
- That no worth is split across lines. The watcher checks where sentences break, and generated
  worths are wrapped at every column.
- That the opening warns of a lost sweater whenever its rule says to, and that nothing repeats it.
- Whether a pull is `best` or `loose`, which pull a verdict names, and that a winner is announced
  just once. The watcher works out every verdict and review by itself, and compares the words.
- Which of several equal pulls a gentle red makes, the pulls and sums that the tutor then names, that
  nothing tells of going easy with the tutor off or in `finish`, and that a review names the latest
  blunder. The watcher works out each of red's pulls by itself, gentle or not.
- That `finish` plays the tutor's pulls for you until the game is over.
- That a retried game answers every line just as a fresh one with only the kept rounds does.
- Reading your commands and options, the exit codes, and when stitches are colored.
- Knitting: a sweater starts in one piece, its worth or its estimate gives you the edge that you
  asked for, and a seed repeats it. Six seeds are pinned for every size and edge. `--gentle` knits
  the same sweater.
- How close the estimates come on average, on fabric that's small enough to solve. Nothing limits
  the error on a large scrap, which has been nearly five moves.
- That a computer with no certain win ranks the best sum first when some are estimates, and how it
  breaks ties. The same goes for the rest of the order in which `hint` lists your pulls.

Speed is measured by hand. A whole game on the largest sweater takes a second or two of computing.
