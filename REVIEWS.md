# Reviews

## 2027-01-07, at b71ad24
No bug was found.

### What I tried
- 1,200 random sessions of 80 lines, in every size and edge, gentle or not, against a separate model
  that reads the sweater from the picture and solves it by itself. They agreed on what unravels, the
  scraps, exact worths, estimate labels, red's pulls once the scraps are small, `try`, `why`, `hint`,
  verdicts, reviews, retries, declarations and endings. That took in 8,855 endings, 16,435 easy pulls,
  821 rounds in which a declared win stopped red from going easy, and scraps of 40 and 41 stitches.
- `finish` and `review` on 3,200 sweaters. None panicked, and the slowest took 1.9 s.
- Bad options, the smallest and largest seeds, stitches and rounds that are out of range, bytes that
  aren't text, CRLF, a last line with no newline, commands after the game, input that can't be read,
  the program piped into itself, and colors on a terminal and in a pipe.
- Lines of 100 MB. They're refused as usual, in up to 1.5 s and 1.1 GB.

### For the owner to decide
NOTES.md allows each of these, but they could hurt a player.

1. **`hint` can advise a certain loss when the player could still win.** With `--seed 936 --edge 0`,
   type `e4`, `k2` and `hint`. It says "Of blue's 27 pulls, none leaves it a better sum than i2", which
   leaves exactly 49/2048 for red. Ten other pulls keep a forced win, but their estimates look worse.
   `f5`, `g7`, `g6`, `h6` and `finish` do win, though the verdict on f5 is "I'd have pulled i2". It's
   rare: I saw it in 2 of 2,000 random games on `child` at edge 0. Should `hint` prefer an estimate to
   a certain loss, or say that some other pulls are only estimated?
2. **A sweater can be lost from the start.** At edge 0, at least 15 of 1,500 `child` seeds are.
   `--seed 1321 --edge 0` shows "0.60 for blue (estimate)" and is worth 4.27 for red, so an estimate
   can be off by nearly five moves. With the default size and edge, `--seed 88` shows 1.38 for blue and
   is worth 0.90 for red. No `retry` can win these against a red that plays its best, and nothing tells
   the player so.
3. **A gentle red gives no second chance once it has declared.** This is the open question in NOTES.md,
   and its example goes as described. A beginner who blunders in round 1 of a `baby` sweater has lost
   before red first goes easy.

### What's called proved
In a scratch copy, `stet prove` still passed with all of these slips: every verdict is printed as a
blunder, a review's last sentence names the wrong round, `hint` describes the starting sweater, "for
blue" and "for red" are swapped, and `finish` makes the pull that's ranked last. The program has none
of them, but only tests stand in their way.

## 2027-01-08, at 9228c34
No bug was found. I looked where the review above didn't, and didn't check again what's called proved.

### What I tried
- Play while a scrap is still too large, and the rest of what's printed. In 3,000 whole games of every
  size and edge, gentle or not, a separate model wrote out each of 200,716 replies to a pull, `hint`,
  `try` or `why`, and all matched word for word. That took in each estimate's digits, 2,333 pulls that
  red chose by an estimate, the order of equal pulls, the Costs column, "falls into", and the picture's
  cables, loose yarn and brackets. No line was over 80 columns.
- Knitting, which isn't proved to end, on 50,000 random seeds: 40,000 `baby`, 8,000 `child` and 2,000
  `adult`. Each came out in one piece and showed the edge that was asked for. The slowest took 1 s.
- Slow replies. On 3,225 `child` and `adult` sweaters, I played four games each, pulling from the hem
  up or so as to keep the scraps hard to solve. No reply or `review` took over 0.25 s.
- Memory across retries. 3,000 random games on one `adult` sweater, each followed by `retry 1`, took
  81 MB after 100 games and 209 MB after all of them.
- On a terminal: stopping and continuing, a resize signal, Ctrl-D on an empty line and after a pull,
  an arrow key, and input that doesn't block. Through pipes: a line at a time, a byte-order mark, 11
  idle minutes, and a reader that stalls for 70 s. No line or prompt was lost or held back. Output to
  a full disk ends the program with a message and exit code 101.

### For the owner to decide
NOTES.md allows both of these. The three above still stand.

1. **`adult` at edge 0 can seem unwinnable too**, like `child` in item 2 above. `finish` loses on 4 of
   the first 200 seeds: 90, 97, 138 and 174. It still loses after every possible first pull, so
   `retry 1` doesn't help a player who follows the tutor from there. I didn't solve these exactly. At
   the default edge, `finish` lost on none of 400 `adult` seeds, and on 3 of 2,000 `child` seeds (88,
   575 and 1353), none of which can be won against the best play.
2. **A verdict can advise a pull that's no better.** With `--seed 174 --size adult --edge 0`, `l9` gets
   "unsure. l9 leaves 0.56 for blue (estimate). I'd have pulled k9, which leaves 0.56 for blue
   (estimate)." The two estimates are equal, so a beginner may look for a difference that the tutor
   doesn't see. It happened 51 times in the 3,000 games. Should a tie go unnamed, as it does for `best`?
