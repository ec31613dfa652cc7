// Plays whole games, and checks what's printed. The watcher sees only the lines that a player
// would, and follows the game in a model of its own.
import random
import ./fabric { Color, Shape, Stitch }
import ./knitting { Sweater }
import ./model { Model, scrap_around, scraps_in }
import ./names
import ./reading {
  leading_stitch, names_after, picture_in, pull_in, story_in, table_in, unbreakable_parts,
  verdict_in,
}
import ./samples { random_sweater }
import ./session { Session }

const declaration = "Red declares: my win is certain."
const lost_warning = "Tutor: This sweater is lost"

type Watcher { model: Model, is_tutor_on: Bool = true }

// Checks that a sentence goes on to the next line only where its next word, or the whole of its
// next worth, wouldn't fit. Pictures and tables are indented, and aren't wrapped.
fn check_wrapping(reply: [Text]) {
  for at, line in reply[..reply.size - 1] {
    expect line.is_ascii()
    if line == "" or line.starts_with(" ") { continue }
    expect line.size <= 78
    if line.ends_with(".") or line.ends_with("!") { continue }
    rest = unbreakable_parts(reply[at + 1])
    expect unbreakable_parts("{line} {reply[at + 1]}") == unbreakable_parts(line) + rest
    expect "{line} {rest[0]}".size > 78
  }
}

// Makes the pulls that a reply tells of. A declaration has to come between the pull with which red
// declares and the next pull.
fn Watcher.follow(edit self, reply: [Text]) {
  var has_heard_declaration = @model.has_declared_win
  for at, line in reply {
    if line.contains("declares") {
      expect line == declaration and @model.has_declared_win and not has_heard_declaration
      has_heard_declaration = true
    }

    reading.Pull { player, stitch } = pull_in(line) else continue
    expect has_heard_declaration == @model.has_declared_win
    expect player == @model.turn
    expect @model.shape.has(stitch) and @model.pattern.blue.has(stitch) == (player == :blue)
    if player == :red { expect stitch == @model.expected_reply() }
    @check_story(story_in(reply[at..]), stitch)
    @model.pull(stitch)
  }

  expect has_heard_declaration == @model.has_declared_win
}

// Checks what a pull is said to unravel, and to break its scrap into.
fn Watcher.check_story(self, story: Str, stitch: Stitch) {
  left = @model.pattern.pull(@model.shape, stitch)
  fallen = @model.shape.stitches().filter(other => other != stitch and not left.has(other))
  expect names_after(story, "which unravels") == fallen.map(other => names.of_stitch(other))

  scrap = scrap_around(@model.pattern, @model.shape, stitch)
  pieces = scraps_in(@model.pattern, @model.pattern.pull(scrap, stitch))
    .map(piece => names.of_scrap(piece))
  if pieces.size > 1 {
    expect names_after(story, "Scrap {names.of_scrap(scrap)} falls into") == pieces
  } else {
    expect not story.contains("falls into")
  }
}

// Checks a reply's prompt, and that it announces the winner just if the game has now ended.
fn Watcher.check_ending(self, reply: [Text], was_game_over: Bool) {
  expect reply.last() == @prompt()
  has_just_ended = @model.is_game_over() and not was_game_over
  expect reply.count(line => line.contains("nothing left to pull"))
    == if has_just_ended { 1 } else { 0 }
  if not has_just_ended { return }
  expect reply[reply.size - 2] == match @model.turn {
    :red => "Red has nothing left to pull. You win!"
    :blue => "You have nothing left to pull. Red wins."
  }
}

fn Watcher.prompt(self) -> Text {
  if @model.is_game_over() { "Type review, retry or quit." } else { "Your pull?" }
}

fn Watcher.check_worth(edit self, text: Str, shape: Shape) {
  expect text.trim_suffix(".").ends_with(" {@model.worth_text(shape)}")
}

// Checks that there's a row for each scrap, and one for their sum if there are several.
fn Watcher.check_scrap_table(edit self, reply: [Text]) {
  rows = table_in(reply, "Scrap  Stitches")
  scraps = scraps_in(@model.pattern, @model.shape)
  expect rows.size == if scraps.size > 1 { scraps.size + 1 } else { scraps.size }
  for at, row in rows {
    if scraps.get(at) is some(scrap) {
      expect row.words().list()[..2] == [names.of_scrap(scrap), "{scrap.size()}"]
      @check_worth(row, scrap)
    } else {
      expect row.starts_with("Sum")
      @check_worth(row, @model.shape)
    }
  }
}

// Checks the tutor's table of a player's best pulls, and whom it says can then force a win.
fn Watcher.check_ranking(edit self, reply: [Text], shape: Shape, player: Color) {
  rows = table_in(reply, "Pull  Scrap")
  expect rows.size == min(@model.pattern.pulls(shape, player).size, 3)
  outcomes = @model.ranked_outcomes(shape, player)
  for rank, row in rows {
    stitch = leading_stitch(row) else panic("a row names its stitch")
    left = @model.pattern.pull(shape, stitch)
    expect stitch == outcomes[rank].pull
    expect row.contains("unknown") == (scrap_around(@model.pattern, shape, stitch).size() > 40)
    @check_worth(row, left)
    if rank > 0 { continue }
    prose = reply.join(" ")
    winner = @model.certain_winner(left, player.other())
    expect prose.contains("blue can force a win") == (winner == :blue)
    expect prose.contains("red can force a win") == (winner == :red)
    expect prose.contains("nothing is certain") == (winner is none)
    has_better_sum = outcomes.any(other => other.lead(player) > outcomes[0].lead(player))
    expect prose.contains("isn't a certain loss") == (has_better_sum and winner is none)
    expect prose.contains("doesn't rest on an estimate") == (has_better_sum and winner == player)
  }
}

// Checks that the sweater is called lost just if some pull of red's would make its win certain.
fn Watcher.check_opening(edit self, opening: [Text]) {
  expect opening.any(line => line.starts_with(lost_warning)) == @model.is_known_lost()
  @check_ending(opening, was_game_over: false)
  check_wrapping(opening)
}

// Checks what the tutor says of red's pull in the latest round.
fn Watcher.check_explanation(edit self, reply: [Text]) {
  round = @model.latest_round()
  shape = @model.pattern.pull(round.before, round.pull)
  outcomes = @model.ranked_outcomes(shape, :red)
  prose = reply.join(" ")
  if round.reply is some(made) and made != outcomes[0].pull {
    best = outcomes[0]
    expect best.sum < @model.outcome(shape, made).sum
    made_sum = @model.worth_text(@model.pattern.pull(shape, made))
    best_sum = @model.worth_text(@model.pattern.pull(shape, best.pull))
    expect prose.contains(
      "Tutor: Red went easy. {names.of_stitch(made)} leaves {made_sum}. "
        + "Its best was {names.of_stitch(best.pull)}, which leaves {best_sum}."
    )
    expect not prose.contains("Costs red") and not prose.contains("can force a win")
  } else {
    expect not prose.contains("easy")
    @check_ranking(reply, shape, :red)
  }
}

// Checks the verdict on the latest round.
fn Watcher.check_verdict(edit self, reply: [Text]) {
  round = @model.latest_round()
  (verdict, advice) = @model.verdict(round)
  sum = @model.worth_text(@model.pattern.pull(round.before, round.pull))
  var expected =
    "Round {@model.rounds.size}: {verdict}. {names.of_stitch(round.pull)} leaves {sum}."
  if advice is some(pull) {
    other_sum = @model.worth_text(@model.pattern.pull(round.before, pull))
    expected += " I'd have pulled {names.of_stitch(pull)}, which leaves {other_sum}."
  }

  expect verdict_in(reply) == expected
}

// Checks that a reply's picture shows the stitches in `shape`, and loose yarn for the rest of those
// in `before`.
fn Watcher.check_picture(self, reply: [Text], before: Shape, shape: Shape) {
  picture = picture_in(reply)
  expect picture.stitches == shape and picture.blue.stitches() == @model.pattern.pulls(shape, :blue)
  expect picture.loose_yarn.stitches() == before.stitches().filter(stitch => not shape.has(stitch))
}

// Types a line, and checks the pulls, the declaration, the ending and the wrapping in the reply.
fn Watcher.enter(edit self, edit session: Session, line: Str) -> List<Text> {
  was_game_over = @model.is_game_over()
  reply = session.respond(line)
  @follow(reply)
  @check_ending(reply, was_game_over)
  check_wrapping(reply)
  expect not reply.any(each => each.starts_with(lost_warning))
  if reply.any(each => each.contains("easy")) {
    expect @is_tutor_on and reply.any(each => each.starts_with("Red pulls"))
  }

  expect session.is_game_over() == @model.is_game_over() and not session.has_quit
  if @model.has_declared_win { expect not reply.any(each => each.contains("You win")) }
  reply
}

// Asks about a stitch and its scrap, and for a hint.
fn Watcher.ask(edit self, edit session: Session, stitch: Stitch) {
  before = @model.shape
  left = @model.pattern.pull(before, stitch)
  preview = @enter(edit session, "try {names.of_stitch(stitch)}")
  @check_picture(preview, before, left)
  expect preview.join(" ").contains("would take {before.size() - left.size()} stitch")
  @check_worth(preview.join(" ").trim_suffix(" Your pull?"), left)

  derivation = @enter(edit session, "why {names.of_column(stitch.column)}")
  @check_worth(
    derivation.join(" ").trim_suffix(" Your pull?"),
    scrap_around(@model.pattern, before, stitch),
  )
  @check_ranking(@enter(edit session, "hint"), before, :blue)
  expect @model.shape == before
}

// Pulls a stitch, which is refused if it's red.
fn Watcher.pull(edit self, edit session: Session, stitch: Stitch) {
  before = @model.shape
  reply = @enter(edit session, names.of_stitch(stitch))
  if not @model.pattern.blue.has(stitch) {
    expect @model.shape == before
    return
  }

  expect not @model.shape.has(stitch)
  @check_picture(reply, before, @model.shape)
  if @is_tutor_on {
    @check_verdict(reply)
    @check_explanation(reply)
    @check_scrap_table(reply)
  } else {
    expect not reply.any(line => line.starts_with("Tutor") or line.contains("Spare moves"))
    expect not reply.any(line => line.starts_with("Round"))
  }
}

fn cell_for(stitch: Stitch?) -> Text {
  if stitch is some(pull) { names.of_stitch(pull) } else { "-" }
}

// Asks for a review, and checks it against the rounds that were told.
fn Watcher.review(edit self, edit session: Session) {
  reply = @enter(edit session, "review")
  rows = table_in(reply, "Round  You")
  expect rows.size == @model.rounds.size and reply.all(line => line.size <= 80)
  var blunders = List<Int>()
  for at, row in rows {
    round = @model.rounds[at]
    (verdict, advice) = @model.verdict(round)
    if verdict == "blunder" { blunders.push(at + 1) }
    sum = @model.worth_text(@model.pattern.pull(round.before, round.pull))
    expect row.words().list().join(" ")
      == "{at + 1} {cell_for(round.pull)} {verdict} {sum} {cell_for(advice)} {cell_for(round.reply)}"
  }

  expect reply[reply.size - 2] == match blunders {
    [] if rows.is_empty() => "No round has been played."
    [] => "No pull is known to have thrown away a win."
    [.., number] if @model.is_gentle or blunders.size == 1 =>
      "You threw away a win in round {number}. Type retry {number} to try it again."
    else => panic("a win can be thrown away only once, unless red is gentle")
  }
}

// Plays random pulls, with the tutor on or off, and now and then lets the tutor finish. Then
// reviews the game.
fn watch_game(seed: Int, sweater: Sweater, is_gentle: Bool) {
  var rng = random.new(seed), session = Session(sweater, false, is_gentle)
  var watcher = Watcher { model: Model(sweater, is_gentle) }
  watcher.check_opening(session.greet())
  while not session.is_game_over() {
    if rng.chance(0.3) {
      _ = watcher.enter(edit session, "tutor")
      watcher.is_tutor_on = not watcher.is_tutor_on
    }

    stitch = rng.choice(watcher.model.shape.stitches()) else panic("the game isn't over")
    watcher.ask(edit session, stitch)
    if rng.chance(0.05) {
      expect not watcher.enter(edit session, "finish").any(line => line.contains("easy"))
      expect session.is_game_over()
    } else {
      watcher.pull(edit session, stitch)
    }
  }

  watcher.review(edit session)
}

test "a game on small fabric prints what happened" (seed: Int) {
  watch_game(seed, random_sweater(seed, 5, 4), is_gentle: each(false, true))
}

// Knitting keeps a sweater close to even, so these are dyed again to favor either side.
test "a game on a full sweater prints what happened, however lopsided it is" {
  seed = each(0..4)
  blue_share = each(0.2, 0.5, 0.8)
  var sweater = knitting.knit(1, :child, 1), rng = random.new(seed)
  sweater.pattern.blue = Shape.empty()
  for stitch in sweater.shape.stitches() {
    if rng.chance(blue_share) { sweater.pattern.blue.add(stitch) }
  }

  watch_game(seed, sweater, is_gentle: each(false, true))
}
