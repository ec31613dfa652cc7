// Tests the replies to the player's lines. The helpers come first, and then the tests by topic.
import ./samples { drawn, large_blue_scrap }
import ./verdicts

const closing_prompt = "Type review, retry or quit."

// The sweater in README.md's example.
fn readme_sweater() -> Sweater { knitting.knit(3, :baby, 1) }

// After h4, blue's best sum is a certain loss, and it can still win by a pull that leaves an
// estimate.
fn sweater_near_a_loss() -> Sweater { knitting.knit(276, :child, 0) }

// Starts a session, and types these lines into it.
fn session_on(sweater: Sweater, typed: [Str] = [], is_gentle: Bool = false) -> Session {
  var session = Session(sweater, is_colored: false, is_gentle: is_gentle)
  for line in typed { _ = session.respond(line) }
  session
}

// Returns a reply on one line, so that wrapping doesn't matter.
fn Session.answer(edit self, line: Str) -> Text { @respond(line).join(" ") }

// Returns the cells of each row under the review's heading.
fn Session.review_rows(edit self) -> List<List<Text>> {
  lines = @respond("review").filter(line => line.starts_with("  "))
  lines[1..].map(line => {
    line.split_text("  ").filter(cell => not cell.is_blank()).map(cell => "{cell.trim()}")
  })
}

// Returns the verdict on a game's first pull, after its "Round 1: ".
fn first_verdict(sweater: Sweater, pull: Str) -> Text {
  var session = session_on(sweater)
  answer = session.answer(pull)
  rest = answer.cut_text(" Round 1: ").1 else panic("a verdict")
  rest.cut_text(" Red pulls").0
}

// ---- Lines that are refused ----

test "a refused line says why, and changes nothing" {
  var session = session_on(drawn("# o # o"))
  expect session.respond("b1") == ["b1 is red, and you may pull only blue stitches.", "Your pull?"]
  expect session.respond("a2") == ["There's no stitch at a2.", "Your pull?"]
  expect session.respond([0xff, 0]) == ["Type a stitch such as c4, or help.", "Your pull?"]
  expect session.game.shape == drawn("# o # o").shape
}

test "a stitch or a column that has unraveled is as missing as one that was never knitted" {
  var session = session_on(drawn("# # # o o"), typed: ["a1"])
  expect session.respond(each("a1", "try a1")) == ["There's no stitch at a1.", "Your pull?"]
  expect session.respond("why a") == ["There's no stitch in column a.", "Your pull?"]
}

test "a command with a missing, wrong or extra word gets a reminder, and costs no turn" {
  var session = session_on(readme_sweater())
  line = each("try", "why", "pull", "try z9", "why 3", "a11", "hint me")
  expect session.respond(line) == ["Type a stitch such as c4, or help.", "Your pull?"]
  expect session.game.shape == session.sweater.shape and session.game.turn == :blue
}

test "any line gets a prompt or an ending" (line: List<u8>) {
  var session = session_on(drawn("#xo # o / o # o #"))
  expect (session.respond(line).last() == "Your pull?")
    != (session.has_quit or session.is_game_over())
}

// ---- A pull, and red's reply ----

test "a pull tells what it unraveled, and how the scrap fell apart" {
  var session = session_on(drawn("# #xo # / o o #xo / . . # o"))
  expect session.respond("b1")[0]
    == "You pull b1, which unravels b2, c2, c3 and d3. Scrap b-d falls into c and d."
}

test "the tutor explains red's pull and lists the scraps, until it's turned off" {
  var session = session_on(drawn("# # # o / . . . o"))
  round = session.respond("a1")
  expect round.any(line => line.starts_with("Tutor: Of red's 2 pulls"))
  expect round.has("  Sum           3  1 for blue")

  expect session.respond("tutor") == ["The tutor is off.", "Your pull?"]
  expect not session.respond("b1").any(line => line.contains("Tutor") or line.contains("Scrap"))
}

test "red still ranks a certain loss by its sum" {
  var session = session_on(knitting.knit(7, :child, 0))
  round = session.respond("c5")
  expect round.any(line => line.starts_with("Red pulls f3"))
  expect round.join(" ").contains("Tutor: Of red's 34 pulls, none leaves it a better sum than f3.")
  rows = round.filter(line => line.contains("unknown"))
  expect rows.map(row => row.trim().cut(' ').0) == ["f3", "j5", "j6"]
  expect rows[0].ends_with(" 597/2048 for blue")
}

test "an estimate of exactly 0 has no side" {
  var session = session_on(sweater_near_a_loss(), typed: ["h4"])
  expect session.respond("c4").filter(line => line.contains("unknown")) == [
    "  e7    a-l    unknown    0.01 for red (estimate)",
    "  e6    a-l    unknown    0.00 (estimate)",
    "  f6    a-l    unknown    0.06 for blue (estimate)",
  ]
}

// ---- Red's declaration ----

test "red declares a certain win once, even if the tutor is off, and then wins" {
  var session = session_on(drawn("# # o o"))
  if each(false, true) { _ = session.respond("tutor") }
  expect session.respond("a1").has("Red declares: my win is certain.")
  last_round = session.respond("b1")
  expect not last_round.has("Red declares: my win is certain.")
  expect last_round.last_items(2) == ["You have nothing left to pull. Red wins.", closing_prompt]
  expect session.is_game_over()
}

test "red declares nothing on an estimate, however far ahead it looks" {
  // Two red scraps of 42 stitches, so one is still too large after any pull.
  var session = session_on(
    drawn(
      "oxo oxo oxo oxo oxo oxo # # / o oxo oxo o o oxo oxo o / "
        + "o o o o o o o o o o o o / ".repeat(5)
    )
  )
  round = session.respond("m1")
  expect round.any(line => line.starts_with("  Sum") and line.ends_with(" for red (estimate)"))
  expect not round.any(line => line.contains("declares"))
}

// ---- Verdicts ----

test "a typed pull is judged just after it's told, and before red's" {
  var session = session_on(readme_sweater())
  expect session.respond("f4")[..3]
    == ["You pull f4.", "Round 1: best. f4 leaves 1 11/32 for blue.", "Red pulls c4."]
  blunder = session.respond("a1")
  expect blunder.join("\n").contains(
    "\nRound 2: blunder. a1 leaves 2 1/16 for red. I'd have pulled b4, which leaves\n"
      + "1 5/16 for blue.\nRed pulls f3"
  )
  expect blunder.has("Red declares: my win is certain.")
  expect session.respond("g4").has("Round 3: best. g4 leaves 2 1/16 for red.")
}

test "a pull that wins the game is judged too" {
  var session = session_on(drawn("# # / o"))
  expect session.respond("a1")[1] == "Round 1: best. a1 leaves 1 for blue."
}

test "no verdict is printed with the tutor off, or by finish" {
  var session = session_on(readme_sweater(), typed: ["tutor"])
  for pull in ["f4", "a1", "g4"] { expect not session.answer(pull).contains("Round") }
  session = session_on(readme_sweater(), typed: ["f4", "a1"])
  expect not session.answer("finish").contains("Round")
}

test "a loose pull is compared with the one that hint puts first" {
  expect first_verdict(knitting.knit(3, :baby, 1), "c3")
    == "loose. c3 leaves 1 21/64 for blue. I'd have pulled f4, which leaves 1 11/32 for blue."
  expect first_verdict(knitting.knit(6, :baby, 0), "c3")
    == "loose. c3 leaves 0. I'd have pulled b4, which leaves 9/16 for blue."
}

test "on a sweater that's too large to solve, a pull is unsure unless it's a known blunder" {
  expect first_verdict(knitting.knit(44, :child, 0), "h3")
    == "unsure. h3 leaves 0.62 for blue (estimate). I'd have pulled g3, which leaves 3/512 for blue."
  expect first_verdict(knitting.knit(0, :child, 1), "g1")
    == "blunder. g1 leaves 91/256 for red. I'd have pulled f3, which leaves 1 165/256 for blue."
}

test "a verdict names no pull whose estimate is printed like the player's" {
  var session = session_on(knitting.knit(174, :adult, 0))
  expect session.answer("hint").contains("none leaves it a better sum than k9.")

  // l9 ties with k9, and j8 is a little below it.
  for pull in ["l9", "j8"] {
    expect session.answer(pull)
      .contains("Round 1: unsure. {pull} leaves 0.56 for blue (estimate). Red pulls")
    expect session.review_rows()[0][4] == "-"
    _ = session.respond("retry")
  }
}

test "an unsure verdict names no pull that leaves the same exact sum" {
  expect first_verdict(knitting.knit(36, :child, 0), "h1") == "unsure. h1 leaves 39/128 for blue."
}

// ---- `try`, `why` and `help` ----

test "try and why answer without making a pull" {
  var session = session_on(drawn("# o # . / o # . ."))
  preview = session.respond("try b1")
  expect preview.has("  2  o  ~")
  expect preview.has("Pulling b1 would take 2 stitches, and leave a sum of 1 1/2 for blue.")
  expect session.respond("try d1")[0] == "There's no stitch at d1."
  expect session.respond("why a")[0].starts_with("Tutor: Scrap a has 2 stitches.")
  expect session.respond("why p")[0] == "There's no stitch in column p."
  expect session.game.shape == session.sweater.shape
}

test "try labels its sum an estimate just when it would leave a scrap of over 40 stitches" {
  var session = session_on(drawn(large_blue_scrap()))
  expect session.respond("try a7")
    .has("Pulling a7 would take 1 stitch, and leave a sum of 41.00 for blue (estimate).")
  expect session.respond("try a6")
    .has("Pulling a6 would take 2 stitches, and leave a sum of 40 for blue.")
}

test "an estimate that doesn't fit goes to the next line with its label" {
  var session = session_on(knitting.knit(1, :child, 1))
  expect session.respond("try e2").last_items(3) == [
    "Pulling e2 would take 14 stitches, and leave a sum of",
    "1.28 for blue (estimate).",
    "Your pull?",
  ]
}

test "why derives a scrap's worth, whatever follows the hyphen in its name" {
  var session = session_on(readme_sweater())
  expect session.respond(each("why c", "why c-zzz")).join("\n") == """
    Tutor: Scrap a-h has 28 stitches. Blue's best pull, f4, leaves
    1 11/32 for blue. Red's best pull, f3, leaves 1 3/8 for blue. The scrap is
    worth the simplest number between those: 1 23/64 for blue.
    Your pull?
    """
}

test "help lists every command and verdict, and costs no turn" {
  var session = session_on(drawn("# o"))
  [help, "Your pull?"] = session.respond(each("help", "?")) else panic("help, and then a prompt")
  for word in [
    "c4", "try", "why", "hint", "finish", "review", "retry", "show", "tutor", "help", "quit",
  ] {
    expect help.contains("\n  {word} ")
  }

  for verdict in verdicts.Verdict.all { expect help.contains("\n  {verdict} ") }
  expect session.game.shape == session.sweater.shape
}

// ---- `hint` ----

test "hint answers without making a pull" {
  var session = session_on(drawn("# o # . / o # . ."))
  expect session.respond("hint")[0].contains("none leaves it a better sum than b2")
  expect session.game.shape == session.sweater.shape
}

test "hint gives each pull's cost in its own scrap, and the sum of all that it leaves" {
  var session = session_on(readme_sweater(), typed: ["a1", "f1", "b1"])
  expect session.respond("hint").last_items(5).join("\n") == """
      Pull  Scrap  Costs blue  Leaves a sum of
      d2    c-d    1/2         3 for red
      g2    g-h    1           3 1/2 for red
      d1    c-d    1 1/2       4 for red
    Your pull?
    """
}

test "hint and a verdict put an estimate before a certain loss" {
  var session = session_on(sweater_near_a_loss(), typed: ["h4"])
  expect session.respond("hint").join("\n") == """
    Tutor: Of blue's 29 pulls, c4 is the best that isn't a certain loss. A scrap
    is still too large to solve, so nothing is certain.
      Pull  Scrap  Costs blue  Leaves a sum of
      c4    a-l    unknown     0.01 for red (estimate)
      e5    a-l    unknown     0.02 for red (estimate)
      c5    a-l    unknown     0.03 for red (estimate)
    Your pull?
    """
  expect session.answer("i2").contains(
    "Round 2: unsure. i2 leaves 43/4096 for red. "
      + "I'd have pulled c4, which leaves 0.01 for red (estimate). Red pulls"
  )

  _ = session.respond("retry")
  expect session.answer("c4")
    .contains("Round 2: unsure. c4 leaves 0.01 for red (estimate). Red pulls")
  expect session.answer("hint")
    .starts_with("Tutor: Of blue's 26 pulls, none leaves it a better sum than e5.")
}

// ---- `finish` ----

test "finish wins a sweater that's exactly in blue's favor" {
  var session = session_on(knitting.knit(each(0..5), :baby, 0))
  expect session.respond("finish").last_items(2)
    == ["Red has nothing left to pull. You win!", closing_prompt]
}

test "finish passes over a certain loss, and wins" {
  var session = session_on(sweater_near_a_loss(), typed: ["h4", "c4", "retry 2"])
  expect session.respond("finish").has("Red has nothing left to pull. You win!")
  expect session.review_rows()[1..3].map(row => "{row[1]} {row[5]}") == ["c4 e7", "e5 d4"]
}

// ---- `review` ----

test "review lists the rounds and names the blunder, with the tutor on or off" {
  var session = session_on(readme_sweater(), typed: [each("show", "tutor"), "f4", "a1", "g4"])
  before = session.game.shape
  expect session.respond("review").join("\n") == """
      Round  You  Verdict  Leaves            Tutor  Red
          1  f4   best     1 11/32 for blue  -      c4
          2  a1   blunder  2 1/16 for red    b4     f3
          3  g4   best     2 1/16 for red    -      e4
    You threw away a win in round 2. Type retry 2 to try it again.
    Your pull?
    """
  expect session.game.shape == before
}

test "a review with no blunder says so" {
  var session = session_on(readme_sweater(), typed: ["c3"])
  expect session.respond("review")[2] == "No pull is known to have thrown away a win."
}

test "a sweater that was lost from the start has no pull to blame" {
  var session = session_on(knitting.knit(88, :child, 1))
  expect session.respond("finish").has("You have nothing left to pull. Red wins.")
  rows = session.review_rows()
  expect rows.size == 24 and rows.all(row => row[4] == "-")
  expect session.respond("review")[25] == "No pull is known to have thrown away a win."
}

test "a review marks every blunder, and names the latest" {
  var session =
    session_on(knitting.knit(1, :baby, 0), typed: ["b4", "e2", "g4", "e1"], is_gentle: true)
  rows = session.review_rows()
  expect rows.map(row => row[5]) == ["c4", "f3", "f2", "h2"]
  expect rows.filter(row => row[2] == "blunder").map(row => row[0]) == ["2", "4"]
  expect session.respond("review")[5]
    == "You threw away a win in round 4. Type retry 4 to try it again."
}

test "before any round, there's nothing to review or retry" {
  var session = session_on(readme_sweater(), typed: ["c1", "try f4"])
  expect session.respond(each("review", "retry", "retry 1", "retry x"))
    == ["No round has been played.", "Your pull?"]
}

// ---- `retry` ----

test "retry goes back to just before a round, and draws the sweater as show does" {
  setting = each("show", "tutor")
  var session = session_on(readme_sweater(), typed: ["f4", "a1", setting, "g4"])
  var fresh = session_on(readme_sweater(), typed: [setting, "f4"])
  expect session.respond("retry 2") == ["Back to round 2."] + fresh.respond("show")
}

test "retry forgets the later rounds" {
  var session = session_on(readme_sweater(), typed: ["c3", "RETRY 1", "f4"])
  expect session.respond("g4")[1] == "Round 2: best. g4 leaves 1 5/16 for blue."
  expect session.review_rows().map(row => row[1]) == ["f4", "g4"]
}

test "a declaration carries over a retry only if it was made in a kept round" {
  var session = session_on(readme_sweater()), counts = List<Int>()
  for line in ["f4", "a1", "g4", "retry", "g4", "retry 2", "a1"] {
    counts.push(session.answer(line).count("Red declares"))
  }

  expect counts == [0, 1, 0, 0, 0, 0, 1]
}

test "retry refuses anything but a round that was played, and changes nothing" {
  var session = session_on(readme_sweater(), typed: ["f4", "b4"])
  before = session.respond("show")
  for choice in ["0", "3", "-1", "x", "99999999999999999999", "+1", "1 2"] {
    expect session.respond("retry {choice}") == ["Choose a round from 1 to 2.", "Your pull?"]
  }

  expect session.review_rows().size == 2
  expect session.respond("show") == before
}

test "the winner is announced again when a retried game ends" {
  var session = session_on(drawn(each("# # / o", "# o o")))
  ending = session.respond("a1")
  expect session.respond("retry").last() == "Your pull?"
  expect session.respond("a1") == ending
}

test "a lost game can be retried and won" {
  var session = session_on(readme_sweater(), typed: ["f4", "a1"])
  expect session.respond("finish").last_items(2)
    == ["You have nothing left to pull. Red wins.", closing_prompt]
  for line in ["hint", "b1"] {
    expect session.respond(line) == ["The game is over.", closing_prompt]
  }

  back = session.answer("retry 2")
  expect back.starts_with("Back to round 2.") and back.ends_with("Your pull?")
  expect back.contains("26  1 3/8 for blue") and not back.contains("~")

  round = session.answer("b4")
  expect round.contains("Red pulls f3") and not round.contains("declares")
  expect session.respond("finish").has("Red has nothing left to pull. You win!")
  rows = session.review_rows()
  expect rows[rows.size - 1][5] == "-"
}

// ---- The end of a game ----

test "the player wins when red has nothing to pull" {
  var session = session_on(drawn("# # # # / o"))
  expect session.respond("a1").last_items(2)
    == ["Red has nothing left to pull. You win!", closing_prompt]
  expect session.is_game_over()
}

test "after a win or a loss, a pull, hint and finish are refused" {
  var session = session_on(drawn(each("# # / o", "# o o")), typed: ["a1"])
  for line in ["a1", "b1", "c1", "pull p10", "hint", "finish"] {
    expect session.respond(line) == ["The game is over.", closing_prompt]
  }
}

test "after the game, the other commands work as usual, and don't announce the winner again" {
  var session = session_on(drawn("# o o"), typed: ["a1"])
  (line, expected) = each(
    ("try c1", "Pulling c1 would take 1 stitch, and leave a sum of 0."),
    ("why c", "Tutor: Scrap c has 1 stitch."),
    ("show", "1  1 for red"),
    ("tutor", "The tutor is off."),
    ("help", "You can type:"),
    ("review", "No pull is known"),
    ("retry 2", "Choose a round from 1 to 1."),
    ("what", "I don't know that command."),
  )
  answer = session.answer(line)
  expect answer.contains(expected) and answer.ends_with(closing_prompt)
  expect not answer.contains("Red wins.")
}

test "a line that isn't a command is told to pull only while the game is on" {
  var session = session_on(readme_sweater(), typed: ["finish"])
  expect session.respond("xyz") == ["I don't know that command.", closing_prompt]
  _ = session.respond("retry")
  expect session.respond("xyz") == ["Type a stitch such as c4, or help.", "Your pull?"]
}

test "any line is answered when no fabric is left" (line: List<u8>) {
  var session = session_on(drawn("# / o"), typed: ["a1"])
  expect session.respond("show").last() == closing_prompt
  expect not session.respond(line).has("Red has nothing left to pull. You win!")
}

// ---- A gentle red ----

test "the tutor says that red went easy, in place of its reasoning and its table of pulls" {
  var gentle = session_on(readme_sweater(), is_gentle: true), usual = session_on(readme_sweater())
  expect gentle.respond("f4") == usual.respond("f4")
  round = gentle.respond("b4")
  expect round[2..6] == [
    "Red pulls e4.",
    "Tutor: Red went easy. e4 leaves 1 3/8 for blue. Its best was f3, which leaves",
    "1 11/32 for blue.",
    "",
  ]
  expect not round.any(line => line.contains("Costs red"))
  expect usual.respond("b4")[2] == "Red pulls f3."
}

test "of several best pulls, the tutor names the one that red ranked first" {
  var session = session_on(readme_sweater(), typed: ["f4"], is_gentle: true)
  round = session.answer("g4")
  expect round.contains("Red pulls e3")
  expect round.contains(
    "Tutor: Red went easy. e3 leaves 1 7/16 for blue. Its best was e4, which leaves 1 3/8 for blue."
  )
}

test "an easy pull that makes red's win certain is explained, and then declared" {
  var session = session_on(readme_sweater(), typed: ["f4"], is_gentle: true)
  expect session.answer("a1").contains(
    "Red pulls e4. Tutor: Red went easy. e4 leaves 2 for red. "
      + "Its best was f3, which leaves 2 1/32 for red. Red declares: my win is certain."
  )
}

test "with the tutor off, red goes easy and nothing says so" {
  var session = session_on(readme_sweater(), typed: ["tutor", "f4"], is_gentle: true)
  round = session.answer("g4")
  expect round.contains("Red pulls e3") and not round.contains("easy")
}

test "during finish, red goes easy and nothing says so" {
  var session = session_on(readme_sweater(), typed: ["f4", "b4"], is_gentle: true)
  ending = session.answer("finish")
  expect ending.contains("You win!") and not ending.contains("easy")
  expect session.review_rows().map(row => row[5]).join(" ") == "c4 e4 f3 c2 e3 h2 g1 c1 e1 h1 -"
}

test "a usual pull is explained as usual, and red stays gentle after a retry" {
  var session =
    session_on(readme_sweater(), typed: ["f4", "b4", "finish", "retry 8"], is_gentle: true)
  round = session.answer("a2")
  expect round.contains("Red pulls c1") and not round.contains("easy")
  expect round.contains("Tutor: Of red's 3 pulls, none leaves it a better sum than c1.")
  _ = session.respond("retry 2")
  expect session.respond("b4").has("Red pulls e4.")
}

test "red doesn't go easy while a scrap is too large to solve" {
  sweater = knitting.knit(0, :adult, 1)
  var gentle = session_on(sweater, is_gentle: true), usual = session_on(sweater)
  for (pull, reply) in [("l9", "g4"), ("k9", "m6")] {
    round = gentle.answer(pull)
    expect round.contains("Red pulls {reply}") and round == usual.answer(pull)
  }
}

test "a scrap of 41 stitches stops red from going easy, though any pull in it leaves an exact sum" {
  // All of red's stitches are in a scrap of 44, so it has 41 at red's second turn, or 40 after a5.
  sweater =
    drawn("#x# #x# #x# / # #x# #x# # / " + "# # # # # # / ".repeat(4) + "# # # o o o / . . . . o o")
  var session = session_on(sweater, is_gentle: true)
  expect session.respond("a7").has("Red pulls e8.")
  (pull, is_easy) = each(("a6", false), ("a5", true))
  expect session.answer(pull).contains("Red went easy") == is_easy
}

test "where going easy would lose a declared win, red's usual pull is explained as usual" {
  var session = session_on(knitting.knit(0, :baby, 0), is_gentle: true)
  expect session.respond("f2").has("Red declares: my win is certain.")
  round = session.answer("c1")  // Red's next pull, h2, would leave 1/8 for blue.
  expect round.contains("Red pulls b2") and not round.contains("easy")
  expect round.contains("Tutor: Of red's 7 pulls, none leaves it a better sum than b2.")
  expect session.respond("finish").has("You have nothing left to pull. Red wins.")
}
