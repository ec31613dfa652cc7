# Reviews

## 2027-01-07, at b71ad24
No bug was found.

### What I tried
- 1,200 random sessions of 80 lines, in every size and edge, gentle or not, against a separate model
  that reads the sweater from the picture and solves it by itself. They agreed on what unravels, the
  scraps, exact worths, estimate labels, red's pulls once the scraps are small, `try`, `why`, `hint`,
  verdicts, reviews, retries, declarations and endings. That took in 8,855 endings, 16,435 easy pulls,
  821 rounds in which a declared win stopped red from going easy, and scraps of 40 and 41 stitches.
- `finish` and `review` on 3,200 sweaters. None panicked, and the slowest took 1.9 s.
- Bad options, the smallest and largest seeds, stitches and rounds that are out of range, bytes that
  aren't text, CRLF, a last line with no newline, commands after the game, input that can't be read,
  the program piped into itself, and colors on a terminal and in a pipe.
- Lines of 100 MB. They're refused as usual, in up to 1.5 s and 1.1 GB.

### For the owner to decide
NOTES.md allows each of these, but they could hurt a player.

1. **`hint` can advise a certain loss when the player could still win.** With `--seed 936 --edge 0`,
   type `e4`, `k2` and `hint`. It says "Of blue's 27 pulls, none leaves it a better sum than i2", which
   leaves exactly 49/2048 for red. Ten other pulls keep a forced win, but their estimates look worse.
   `f5`, `g7`, `g6`, `h6` and `finish` do win, though the verdict on f5 is "I'd have pulled i2". It's
   rare: I saw it in 2 of 2,000 random games on `child` at edge 0. Should `hint` prefer an estimate to
   a certain loss, or say that some other pulls are only estimated?
2. **A sweater can be lost from the start.** At edge 0, at least 15 of 1,500 `child` seeds are.
   `--seed 1321 --edge 0` shows "0.60 for blue (estimate)" and is worth 4.27 for red, so an estimate
   can be off by nearly five moves. With the default size and edge, `--seed 88` shows 1.38 for blue and
   is worth 0.90 for red. No `retry` can win these against a red that plays its best, and nothing tells
   the player so.
3. **A gentle red gives no second chance once it has declared.** This is the open question in NOTES.md,
   and its example goes as described. A beginner who blunders in round 1 of a `baby` sweater has lost
   before red first goes easy.

### What's called proved
In a scratch copy, `stet prove` still passed with all of these slips: every verdict is printed as a
blunder, a review's last sentence names the wrong round, `hint` describes the starting sweater, "for
blue" and "for red" are swapped, and `finish` makes the pull that's ranked last. The program has none
of them, but only tests stand in their way.
