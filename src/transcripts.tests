// Plays whole games, and checks what's printed. The watcher sees only the lines that a player
// would, and follows the game on fabric of its own.
import random
import ./fabric { Color, Pattern, Shape, Stitch }
import ./knitting { Sweater }
import ./names
import ./reading {
  leading_stitch, names_after, picture_in, pull_in, story_in, table_in, unbreakable_parts,
  verdict_in,
}
import ./samples { random_sweater }
import ./session { Session }
import ./solver { Solver }
import ./worth

const declaration = "Red declares: my win is certain."
const lost_warning = "Tutor: This sweater is lost"

// One stitch is right under the other, or under one that a cable crosses the other with.
fn are_joined(pattern: Pattern, a: Stitch, b: Stitch) -> Bool {
  corner = Stitch { row: min(a.row, b.row), column: min(a.column, b.column) }
  gap = (a.column - b.column).abs()
  (a.row - b.row).abs() == 1 and (gap == 0 or gap == 1 and pattern.cables.has(corner))
}

// Finds a stitch's scrap by following the threads, and not by columns as the program does.
fn scrap_around(pattern: Pattern, shape: Shape, start: Stitch) -> Shape {
  var found = Shape.empty(), waiting: List<Stitch> = [start]
  while waiting.pop() is some(stitch) {
    if found.has(stitch) { continue }
    found.add(stitch)
    for row in max(stitch.row - 1, 0)..min(stitch.row + 2, fabric.max_rows) {
      for column in max(stitch.column - 1, 0)..min(stitch.column + 2, fabric.max_columns) {
        next = Stitch { row, column }
        if shape.has(next) and are_joined(pattern, stitch, next) { waiting.push(next) }
      }
    }
  }

  found
}

// Lists the scraps from left to right.
fn scraps_in(pattern: Pattern, shape: Shape) -> List<Shape> {
  leftmost = shape.stitches().min_by(stitch => stitch.column) else return []
  scrap = scrap_around(pattern, shape, leftmost)
  [scrap] + scraps_in(pattern, shape.without(scrap))
}

fn has_large_scrap(pattern: Pattern, shape: Shape) -> Bool {
  scraps_in(pattern, shape).any(scrap => scrap.size() > 40)
}

// Checks that a sentence goes on to the next line only where its next word, or the whole of its
// next worth, wouldn't fit. Pictures and tables are indented, and aren't wrapped.
fn check_wrapping(reply: [Text]) {
  for at, line in reply[..reply.size - 1] {
    expect line.is_ascii()
    if line == "" or line.starts_with(" ") { continue }
    expect line.size <= 78
    if line.ends_with(".") or line.ends_with("!") { continue }
    rest = unbreakable_parts(reply[at + 1])
    expect unbreakable_parts("{line} {reply[at + 1]}") == unbreakable_parts(line) + rest
    expect "{line} {rest[0]}".size > 78
  }
}

data WatchedRound {
  before: Shape,
  pull: Stitch,
  reply: Stitch? = none,
  has_declaration: Bool = false,
}

type Watcher {
  pattern: Pattern,
  shape: Shape,
  judge: Solver,  // Its exact worths are proved. It's never asked whether one is exact.
  is_gentle: Bool,
  turn: Color = :blue,
  has_declared_win: Bool = false,
  is_tutor_on: Bool = true,
  rounds: List<WatchedRound> = [],
}

// Returns who can force a win if the fabric is left to this player, unless a scrap is too large.
fn Watcher.certain_winner(edit self, shape: Shape, mover: Color) -> Color? {
  if has_large_scrap(@pattern, shape) { return none }
  worth = @judge.appraise(shape).worth
  if worth > 0 { :blue } else if worth < 0 { :red } else { mover.other() }
}

// Makes the pulls that a reply tells of. A declaration has to come between the first pull that
// makes red's win certain and the next pull.
fn Watcher.follow(edit self, reply: [Text]) {
  var is_declaration_due = false
  for at, line in reply {
    if line.contains("declares") {
      expect line == declaration and is_declaration_due
      is_declaration_due = false
      @has_declared_win = true
      @rounds[@rounds.size - 1].has_declaration = true
    }

    reading.Pull { player, stitch } = pull_in(line) else continue
    expect not is_declaration_due
    expect player == @turn
    expect @shape.has(stitch) and @pattern.blue.has(stitch) == (@turn == :blue)
    if @turn == :red { expect stitch == @expected_reply() }
    @check_story(story_in(reply[at..]), stitch)
    match @turn {
      :blue => @rounds.push(WatchedRound { before: @shape, pull: stitch })
      :red => @rounds[@rounds.size - 1].reply = stitch
    }

    @shape = @pattern.pull(@shape, stitch)
    @turn = @turn.other()
    is_declaration_due =
      @turn == :blue and not @has_declared_win and @certain_winner(@shape, :blue) == :red
  }

  expect not is_declaration_due
}

// Checks what a pull is said to unravel, and to break its scrap into.
fn Watcher.check_story(self, story: Str, stitch: Stitch) {
  left = @pattern.pull(@shape, stitch)
  fallen = @shape.stitches().filter(other => other != stitch and not left.has(other))
  expect names_after(story, "which unravels") == fallen.map(other => names.of_stitch(other))

  scrap = scrap_around(@pattern, @shape, stitch)
  pieces = scraps_in(@pattern, @pattern.pull(scrap, stitch)).map(piece => names.of_scrap(piece))
  if pieces.size > 1 {
    expect names_after(story, "Scrap {names.of_scrap(scrap)} falls into") == pieces
  } else {
    expect not story.contains("falls into")
  }
}

fn Watcher.is_game_over(self) -> Bool { @pattern.pulls(@shape, @turn).is_empty() }

// Checks a reply's prompt, and that it announces the winner just if the game has now ended.
fn Watcher.check_ending(self, reply: [Text], was_game_over: Bool) {
  expect reply.last() == @prompt()
  has_just_ended = @is_game_over() and not was_game_over
  expect reply.count(line => line.contains("nothing left to pull"))
    == if has_just_ended { 1 } else { 0 }
  if not has_just_ended { return }
  expect reply[reply.size - 2] == match @turn {
    :red => "Red has nothing left to pull. You win!"
    :blue => "You have nothing left to pull. Red wins."
  }
}

fn Watcher.prompt(self) -> Text {
  if @is_game_over() { "Type review, retry or quit." } else { "Your pull?" }
}

// Writes a shape's worth, labeled an estimate just if it has a large scrap.
fn Watcher.worth_text(edit self, shape: Shape) -> Text {
  value = @judge.appraise(shape).worth
  side = if value > 0 { " for blue" } else if value < 0 { " for red" } else { "" }
  if has_large_scrap(@pattern, shape) {
    "{worth.decimal_text(value)}{side} (estimate)"
  } else {
    "{worth.fraction_text(value)}{side}"
  }
}

fn Watcher.check_worth(edit self, text: Str, shape: Shape) {
  expect text.trim_suffix(".").ends_with(" {@worth_text(shape)}")
}

fn Watcher.check_scrap_table(edit self, rows: [Text]) {
  var unlisted = @shape
  for row in rows {
    if row.starts_with("Sum") {
      @check_worth(row, @shape)
      continue
    }

    leftmost = unlisted.stitches().min_by(stitch => stitch.column) else panic("a scrap is left")
    scrap = scrap_around(@pattern, @shape, leftmost)
    expect row.words().list()[..2] == [names.of_scrap(scrap), "{scrap.size()}"]
    @check_worth(row, scrap)
    unlisted = unlisted.without(scrap)
  }

  expect unlisted.is_empty()
}

// Checks the tutor's comparison of a player's pulls, and whom it says can then force a win.
fn Watcher.check_advice(edit self, reply: [Text], shape: Shape, player: Color) {
  rows = table_in(reply, "Pull  Scrap")
  expect rows.size == min(@pattern.pulls(shape, player).size, 3)
  outcomes = @ranked_outcomes(shape, player)
  for rank, row in rows {
    stitch = leading_stitch(row) else panic("a row names its stitch")
    left = @pattern.pull(shape, stitch)
    expect stitch == outcomes[rank].pull
    expect row.contains("unknown") == (scrap_around(@pattern, shape, stitch).size() > 40)
    @check_worth(row, left)
    if rank > 0 { continue }
    prose = reply.join(" ")
    winner = @certain_winner(left, player.other())
    expect prose.contains("blue can force a win") == (winner == :blue)
    expect prose.contains("red can force a win") == (winner == :red)
    expect prose.contains("nothing is certain") == (winner is none)
    has_better_sum = outcomes.any(other => other.lead(player) > outcomes[0].lead(player))
    expect prose.contains("isn't a certain loss") == (has_better_sum and winner is none)
    expect prose.contains("doesn't rest on an estimate") == (has_better_sum and winner == player)
  }
}

// What a pull would leave.
data Outcome { pull: Stitch, sum: Int, is_exact: Bool }

fn Outcome.lead(self, player: Color) -> Int {
  if player == :blue { @sum } else { -@sum }
}

fn Outcome.is_win(self, player: Color) -> Bool { @is_exact and @lead(player) >= 0 }

// Wins come first. Only blue puts estimates before losses.
fn Outcome.group(self, player: Color) -> Int {
  if @is_win(player) { 0 } else if player == :blue and not @is_exact { 1 } else { 2 }
}

fn Watcher.outcome(edit self, shape: Shape, pull: Stitch) -> Outcome {
  left = @pattern.pull(shape, pull)
  Outcome { pull, sum: @judge.appraise(left).worth, is_exact: not has_large_scrap(@pattern, left) }
}

// Lists a player's pulls in the order that NOTES.md gives.
fn Watcher.ranked_outcomes(edit self, shape: Shape, player: Color) -> List<Outcome> {
  var outcomes = List<Outcome>()
  for pull in @pattern.pulls(shape, player) { outcomes.push(@outcome(shape, pull)) }
  outcomes.sorted_by(
    each => (each.group(player), -each.lead(player), -each.pull.row, each.pull.column)
  )
}

// Checks that the sweater is called lost just if some pull of red's would make its win certain.
fn Watcher.check_opening(edit self, opening: [Text]) {
  is_lost = @ranked_outcomes(@shape, :red).any(outcome => outcome.is_win(:red))
  expect opening.any(line => line.starts_with(lost_warning)) == is_lost
  @check_ending(opening, was_game_over: false)
  check_wrapping(opening)
}

// Returns the pull that README.md has red make now.
fn Watcher.expected_reply(edit self) -> Stitch {
  outcomes = @ranked_outcomes(@shape, :red)
  usual = outcomes[0]
  if not @is_gentle or @rounds.size % 2 == 1 or has_large_scrap(@pattern, @shape) {
    return usual.pull
  }

  next = outcomes.get(outcomes.count(other => other.sum == usual.sum)) else return usual.pull
  if @has_declared_win and next.sum > 0 { usual.pull } else { next.pull }
}

// Checks what the tutor says of red's pull in the latest round.
fn Watcher.check_explanation(edit self, reply: [Text]) {
  round = @rounds[@rounds.size - 1]
  shape = @pattern.pull(round.before, round.pull)
  outcomes = @ranked_outcomes(shape, :red)
  prose = reply.join(" ")
  if round.reply is some(made) and made != outcomes[0].pull {
    best = outcomes[0]
    expect best.sum < @outcome(shape, made).sum
    made_sum = @worth_text(@pattern.pull(shape, made))
    best_sum = @worth_text(@pattern.pull(shape, best.pull))
    expect prose.contains(
      "Tutor: Red went easy. {names.of_stitch(made)} leaves {made_sum}. "
        + "Its best was {names.of_stitch(best.pull)}, which leaves {best_sum}."
    )
    expect not prose.contains("Costs red") and not prose.contains("can force a win")
  } else {
    expect not prose.contains("easy")
    @check_advice(reply, shape, :red)
  }
}

// Returns the verdict that README.md gives a round's pull, and any other pull that it names.
fn Watcher.verdict(edit self, round: WatchedRound) -> (Text, Stitch?) {
  made = @outcome(round.before, round.pull)
  outcomes = @ranked_outcomes(round.before, :blue)
  made_sum = @worth_text(@pattern.pull(round.before, round.pull))
  first_sum = @worth_text(@pattern.pull(round.before, outcomes[0].pull))
  advice: Stitch? = if first_sum == made_sum { none } else { outcomes[0].pull }

  if made.is_exact and made.sum < 0 and outcomes.any(other => other.is_win(:blue)) {
    return ("blunder", advice)
  }

  if has_large_scrap(@pattern, round.before) { return ("unsure", advice) }
  if outcomes.any(other => other.sum > made.sum) { ("loose", advice) } else { ("best", none) }
}

// Checks the verdict on the latest round.
fn Watcher.check_verdict(edit self, reply: [Text]) {
  round = @rounds[@rounds.size - 1]
  (verdict, advice) = @verdict(round)
  sum = @worth_text(@pattern.pull(round.before, round.pull))
  var expected = "Round {@rounds.size}: {verdict}. {names.of_stitch(round.pull)} leaves {sum}."
  if advice is some(pull) {
    other_sum = @worth_text(@pattern.pull(round.before, pull))
    expected += " I'd have pulled {names.of_stitch(pull)}, which leaves {other_sum}."
  }

  expect verdict_in(reply) == expected
}

// Checks that a reply's picture shows the stitches in `shape`, and loose yarn for the rest of those
// in `before`.
fn Watcher.check_picture(self, reply: [Text], before: Shape, shape: Shape) {
  picture = picture_in(reply)
  expect picture.stitches == shape and picture.blue.stitches() == @pattern.pulls(shape, :blue)
  expect picture.loose_yarn.stitches() == before.stitches().filter(stitch => not shape.has(stitch))
}

// Types a line, and checks the pulls, the declaration, the ending and the wrapping in the reply.
fn Watcher.enter(edit self, edit session: Session, line: Str) -> List<Text> {
  was_game_over = @is_game_over()
  reply = session.respond(line)
  @follow(reply)
  @check_ending(reply, was_game_over)
  check_wrapping(reply)
  expect not reply.any(each => each.starts_with(lost_warning))
  if reply.any(each => each.contains("easy")) {
    expect @is_tutor_on and reply.any(each => each.starts_with("Red pulls"))
  }

  expect session.is_game_over() == @is_game_over() and not session.has_quit
  if @has_declared_win { expect not reply.any(each => each.contains("You win")) }
  reply
}

// Asks about a stitch and its scrap, and for a hint.
fn Watcher.ask(edit self, edit session: Session, stitch: Stitch) {
  before = @shape
  left = @pattern.pull(before, stitch)
  preview = @enter(edit session, "try {names.of_stitch(stitch)}")
  @check_picture(preview, before, left)
  expect preview.join(" ").contains("would take {before.size() - left.size()} stitch")
  @check_worth(preview.join(" ").trim_suffix(" Your pull?"), left)

  derivation = @enter(edit session, "why {names.of_column(stitch.column)}")
  @check_worth(
    derivation.join(" ").trim_suffix(" Your pull?"),
    scrap_around(@pattern, before, stitch),
  )
  @check_advice(@enter(edit session, "hint"), before, :blue)
  expect @shape == before
}

// Pulls a stitch, which is refused if it's red.
fn Watcher.pull(edit self, edit session: Session, stitch: Stitch) {
  before = @shape
  reply = @enter(edit session, names.of_stitch(stitch))
  if not @pattern.blue.has(stitch) {
    expect @shape == before
    return
  }

  expect not @shape.has(stitch)
  @check_picture(reply, before, @shape)
  if @is_tutor_on {
    @check_verdict(reply)
    @check_explanation(reply)
    @check_scrap_table(table_in(reply, "Scrap  Stitches"))
  } else {
    expect not reply.any(line => line.starts_with("Tutor") or line.contains("Spare moves"))
    expect not reply.any(line => line.starts_with("Round"))
  }
}

fn cell_for(stitch: Stitch?) -> Text {
  if stitch is some(pull) { names.of_stitch(pull) } else { "-" }
}

// Asks for a review, and checks it against the rounds that were told.
fn Watcher.review(edit self, edit session: Session) {
  reply = @enter(edit session, "review")
  rows = table_in(reply, "Round  You")
  expect rows.size == @rounds.size and reply.all(line => line.size <= 80)
  var blunders = List<Int>()
  for at, row in rows {
    round = @rounds[at]
    (verdict, advice) = @verdict(round)
    if verdict == "blunder" { blunders.push(at + 1) }
    sum = @worth_text(@pattern.pull(round.before, round.pull))
    expect row.words().list().join(" ")
      == "{at + 1} {cell_for(round.pull)} {verdict} {sum} {cell_for(advice)} {cell_for(round.reply)}"
  }

  expect reply[reply.size - 2] == match blunders {
    [] if rows.is_empty() => "No round has been played."
    [] => "No pull is known to have thrown away a win."
    [.., number] if @is_gentle or blunders.size == 1 =>
      "You threw away a win in round {number}. Type retry {number} to try it again."
    else => panic("a win can be thrown away only once, unless red is gentle")
  }
}

// Plays random pulls, with the tutor on or off, and now and then lets the tutor finish. Then
// reviews the game.
fn watch_game(seed: Int, sweater: Sweater, is_gentle: Bool) {
  pattern = sweater.pattern
  var rng = random.new(seed), session = Session(sweater, false, is_gentle)
  var watcher = Watcher { pattern, shape: sweater.shape, judge: Solver(pattern), is_gentle }
  watcher.check_opening(session.greet())
  while not session.is_game_over() {
    if rng.chance(0.3) {
      _ = watcher.enter(edit session, "tutor")
      watcher.is_tutor_on = not watcher.is_tutor_on
    }

    stitch = rng.choice(watcher.shape.stitches()) else panic("the game isn't over")
    watcher.ask(edit session, stitch)
    if rng.chance(0.05) {
      expect not watcher.enter(edit session, "finish").any(line => line.contains("easy"))
      expect session.is_game_over()
    } else {
      watcher.pull(edit session, stitch)
    }
  }

  watcher.review(edit session)
}

test "a game on small fabric prints what happened" (seed: Int) {
  watch_game(seed, random_sweater(seed, 5, 4), is_gentle: each(false, true))
}

// Knitting keeps a sweater close to even, so these are dyed again to favor either side.
test "a game on a full sweater prints what happened, however lopsided it is" {
  seed = each(0..4)
  blue_share = each(0.2, 0.5, 0.8)
  var sweater = knitting.knit(1, :child, 1), rng = random.new(seed)
  sweater.pattern.blue = Shape.empty()
  for stitch in sweater.shape.stitches() {
    if rng.chance(blue_share) { sweater.pattern.blue.add(stitch) }
  }

  watch_game(seed, sweater, is_gentle: each(false, true))
}
