// The conversation with the player. It takes a line and returns lines, and uses no ports.
import ./commands { RoundChoice }
import ./fabric { Color, Column, Shape, Stitch }
import ./game { Game, Reply }
import ./knitting { Sweater }
import ./names
import ./picture
import ./solver { Solver }
import ./strategy { Option }
import ./theory
import ./tutor/rankings
import ./tutor/reviews
import ./tutor/scraps
import ./wording { ends_with_estimate }

// The lines that promise or announce a result.
const declaration = "Red declares: my win is certain."
const blue_has_won = "Red has nothing left to pull. You win!"
const red_has_won = "You have nothing left to pull. Red wins."
const lost_warning = "Tutor: This sweater is lost against red's best play, whatever the estimate says. Try another seed."

// The lines that ask for a pull.
const pull_prompt = "Your pull?"
const pull_reminder = "Type a stitch such as c4, or help."

const no_rounds = "No round has been played."

pub type Session {
  sweater: Sweater,
  game: Game,
  // A solver changes as it remembers scraps. The tutor has its own, apart from the game's, so that
  // only pulls edit the game, and `try` or `review` can be proved to leave it identical.
  tutor_solver: Solver,
  is_tutor_on: Bool,
  is_colored: Bool,
  pub readonly has_quit: Bool,
  output: List<Text>,
}
  // The sweater has the pattern for drawing. Each solver has a copy, since the worths that it
  // remembers are right only for that pattern. All three are the same.
  claim @game.solver.pattern == @sweater.pattern and @tutor_solver.pattern == @sweater.pattern
  claim not @sweater.shape.is_empty()

  // Even after a retry, the game's history starts from the whole sweater.
  claim @sweater.shape
    == if @game.rounds.first() is some(first) { first.before } else { @game.shape }

  // Not even a retry changes whether red is gentle.
  claim every method { @game.is_gentle == old @game.is_gentle }

  // Only `retry` swaps the game for one in which red hasn't declared.
  claim every method except [respond, retry] {
    @game.has_declared_win or not old @game.has_declared_win
  }

pub fn Session.new(sweater: Sweater, is_colored: Bool, is_gentle: Bool = false) -> Session {
  proved require not sweater.shape.is_empty()
  claim result.is_between_rounds() and result.game.is_gentle == is_gentle

  Session {
    sweater,
    game: Game(sweater.pattern, sweater.shape, is_gentle),
    tutor_solver: Solver(sweater.pattern),
    is_tutor_on: true,
    is_colored,
    has_quit: false,
    output: [],
  }
}

pub fn Session.is_game_over(self) -> Bool { @game.winner() is not none }

// Red replies at once, so it's never left waiting for its turn unless it has lost.
pub spec fn Session.is_between_rounds(self) -> Bool {
  @game.turn == :blue or @game.winner() == :blue
}

// Since the fabric was `before`, just this stitch has been pulled, and then one of red's if it had
// any.
pub spec fn Session.is_one_round_after(self, before: Shape, stitch: Stitch) -> Bool {
  pattern = @sweater.pattern
  left = pattern.pull(before, stitch)
  if @game.turn == :red { return @game.shape == left }
  any reply: Stitch {
    pattern.can_pull(left, :red, reply) and @game.shape == pattern.pull(left, reply)
  }
}

// The game has gone back to just before the chosen round, or is unchanged if that wasn't played.
pub spec fn Session.is_retry_of(self, earlier: Game, choice: RoundChoice) -> Bool {
  played = earlier.rounds.size
  match choice {
    :numbered(number) if 1 <= number <= played => @game.is_just_before(earlier, number)
    :latest if played > 0 => @game.is_just_before(earlier, played)
    else => identical(@game, earlier)
  }
}

pub fn Session.greet(edit self) -> List<Text> {
  claim identical(@game, old @game)

  blue = picture.symbol(:blue, @is_colored)
  red = picture.symbol(:red, @is_colored)
  @output.push("You are blue ({blue}), and the computer is red ({red}). Type help for the rules.")
  @show(@game.shape)
  if strategy.knows_blue_is_lost(edit @tutor_solver, @sweater.shape) { @say(lost_warning) }
  @announce_any_winner()
  @end_reply()
}

pub fn Session.respond(edit self, line: [u8]) -> List<Text> {
  require not @has_quit
  proved require @is_between_rounds()
  claim @is_between_rounds()
  claim terminates

  // Only `quit` leaves, whether or not the game has a winner.
  claim @has_quit == (commands.parse(line) == :quit)

  // A declaration stands, unless the player leaves this game by `retry`.
  claim if old @game.has_declared_win and commands.parse(line) is not some(:retry(_)) {
    @game.has_declared_win
  }

  // Only `finish` and a legal pull cost a turn, and only `retry` goes back.
  claim (@game.shape == old @game.shape and @game.turn == old @game.turn)
    or commands.parse(line) is some(:finish | :retry(_))
    or (commands.parse(line) is some(:pull(stitch))
      and @sweater.pattern.can_pull(old @game.shape, :blue, stitch))

  // Only `retry` changes a game that's over.
  claim if (old self).is_game_over() and commands.parse(line) is not some(:retry(_)) {
    identical(@game, old @game)
  }

  // Until then a legal pull is always made, and is followed by nothing but red's reply.
  claim if not (old self).is_game_over()
      and commands.parse(line) is some(:pull(stitch))
      and @sweater.pattern.can_pull(old @game.shape, :blue, stitch) {
    not @game.shape.has(stitch) and @is_one_round_after(old @game.shape, stitch)
  }

  claim if commands.parse(line) is some(:retry(choice)) { @is_retry_of(old @game, choice) }

  // Red pulls only in `play_round`, so a declaration can't be made without being said.
  claim never uses Game.reply except [Session.play_round]

  was_game_over = @is_game_over()
  match commands.parse(line) {
    some(:pull(_) | :hint | :finish) if was_game_over => @say("The game is over.")
    some(:pull(stitch)) => @pull(stitch)
    some(:preview(stitch)) => @preview(stitch)
    some(:why(column)) => @explain_scrap(column)
    some(:hint) => @hint()
    some(:finish) => @finish()
    some(:review) => @review()
    some(:retry(choice)) => @retry(choice)
    some(:show) => @show(@game.shape)
    some(:tutor) => @toggle_tutor()
    some(:help) => @output.push(commands.help)
    some(:quit) => @has_quit = true
    none if was_game_over => @say("I don't know that command.")
    none => @say(pull_reminder)
  }

  if not was_game_over { @announce_any_winner() }
  @end_reply()
}

fn Session.announce_any_winner(edit self) {
  match @game.winner() {
    some(:blue) => @say(blue_has_won)
    some(:red) => @say(red_has_won)
    none => {}
  }
}

// Adds a prompt or a farewell, and hands over all that has been said.
fn Session.end_reply(edit self) -> List<Text> {
  if @has_quit {
    @say("You put the sweater down.")
  } else {
    @say(if @is_game_over() { "Type review, retry or quit." } else { pull_prompt })
  }

  replace(edit @output, [])
}

fn Session.toggle_tutor(edit self) {
  @is_tutor_on = not @is_tutor_on
  @say("The tutor is {if @is_tutor_on { "on" } else { "off" }}.")
}

fn Session.pull(edit self, stitch: Stitch) {
  claim if old @game.turn == :blue and @sweater.pattern.can_pull(old @game.shape, :blue, stitch) {
    not @game.shape.has(stitch) and @is_one_round_after(old @game.shape, stitch)
  }

  before = @game.shape
  @play_round(stitch, is_explained: @is_tutor_on) catch reason { return @refuse(stitch, reason) }
  @show(before)
}

// Shows what a pull would do. The stitch may be red, so that the player can see a threat.
fn Session.preview(edit self, stitch: Stitch) {
  claim identical(@game, old @game)
  claim before Session.say(_, prose) {
    if old @game.shape.has(stitch) {
      ends_with_estimate(prose) != solver.is_solvable(
        old @sweater.pattern,
        (old @sweater.pattern).pull(old @game.shape, stitch),
      )
    }
  }

  if not @game.shape.has(stitch) { return @refuse(stitch, :missing) }
  left = @sweater.pattern.pull(@game.shape, stitch)
  @draw(@game.shape, left)
  count = @game.shape.without(left).size().with_noun("stitch", "stitches")
  sum = scraps.sum_text(edit @tutor_solver, left)
  @say("Pulling {names.of_stitch(stitch)} would take {count}, and leave a sum of {sum}.")
}

fn Session.explain_scrap(edit self, column: Column) {
  claim before Session.say(_, prose) {
    if fabric.has_column((old @game.shape).columns(), column) {
      scrap = (old @sweater.pattern).scrap_at(old @game.shape, column)
      ends_with_estimate(prose) != solver.is_solvable(old @sweater.pattern, scrap)
    }
  }

  if fabric.has_column(@game.shape.columns(), column) {
    scrap = @sweater.pattern.scrap_at(@game.shape, column)
    @say("Tutor: {scraps.derivation(edit @tutor_solver, scrap)}")
  } else {
    @say("There's no stitch in column {names.of_column(column)}.")
  }
}

fn Session.hint(edit self) {
  proved require @game.turn == :blue and not @is_game_over()

  @explain(@game.shape, :blue, strategy.ranked_options(edit @tutor_solver, @game.shape, :blue))
}

// Makes the tutor's choice for the player, round after round.
fn Session.finish(edit self) {
  proved require @is_between_rounds()
  claim @is_between_rounds()
  claim before Session.play_round(session, stitch, _) {
    strategy.is_no_needless_loss(session.sweater.pattern, session.game.shape, stitch)
  }

  while not @is_game_over() {
    invariant @is_between_rounds()
    decreases @game.shape.size()

    best = strategy.ranked_options(edit @tutor_solver, @game.shape, :blue)[0]
    @play_round(best.stitch, is_explained: false) catch _ { panic("the tutor's pull is legal") }
  }

  @show(@game.shape)
}

// Judges the pulls only now, so that a game with the tutor off doesn't wait for verdicts.
fn Session.review(edit self) {
  if @game.rounds.is_empty() { return @say(no_rounds) }
  review = reviews.review(edit @tutor_solver, @game.rounds)
  @output += review.lines
  if review.blunder is some(number) {
    @say("You threw away a win in round {number}. Type retry {number} to try it again.")
  } else {
    @say("No pull is known to have thrown away a win.")
  }
}

// Returns the number of the round that the player means, if it has been played.
fn Session.chosen_round(self, choice: RoundChoice) -> Int? {
  number = match choice {
    :latest => @game.rounds.size
    :numbered(typed) => typed
    :unreadable => return none
  }

  if @game.has_round(number) { number } else { none }
}

fn Session.retry(edit self, choice: RoundChoice) {
  claim @is_retry_of(old @game, choice)
  claim @is_tutor_on == old @is_tutor_on and @sweater == old @sweater

  if @game.rounds.is_empty() { return @say(no_rounds) }
  number = @chosen_round(choice) else return @say("Choose a round from 1 to {@game.rounds.size}.")
  @game = @game.before_round(number)
  @say("Back to round {number}.")
  @show(@game.shape)
}

fn Session.refuse(edit self, stitch: Stitch, reason: game.Refusal) {
  name = names.of_stitch(stitch)
  @say(match reason {
    :missing => "There's no stitch at {name}."
    :wrong_color => "{name} is red, and you may pull only blue stitches."
    :out_of_turn => "It isn't your turn."
  })
}

// Makes the player's pull, and then the computer's if it has one.
fn Session.play_round(edit self, stitch: Stitch, is_explained: Bool) {
  claim succeeds
    == (old @game.turn == :blue and @sweater.pattern.can_pull(old @game.shape, :blue, stitch))
  claim if succeeds {
    @is_between_rounds()
      and @is_one_round_after(old @game.shape, stitch)
      and not @game.shape.has(stitch)
      and @game.shape.size() < (old @game.shape).size()
  } else {
    identical(@game, old @game)
  }

  // Red says its declaration in the round that it makes it, whether or not the tutor is on.
  claim if @game.has_declared_win and not old @game.has_declared_win {
    any Session.say(_, prose) returned _ { prose == declaration }
  }

  start = @game.shape
  @game.pull(stitch)
  @say("You pull {@story_of(stitch, start)}")
  if is_explained {
    @say("Round {@game.rounds.size}: {reviews.verdict_text(edit @tutor_solver, start, stitch)}")
  }

  before_reply = @game.shape
  had_declared_win = @game.has_declared_win
  reply = @game.reply() else return
  @say("Red pulls {@story_of(reply.made.stitch, before_reply)}")
  if is_explained { @explain_reply(before_reply, reply) }
  if @game.has_declared_win and not had_declared_win { @say(declaration) }
}

fn Session.explain_reply(edit self, shape: Shape, reply: Reply) {
  proved require reply.options.has(reply.made)
  proved require every option in reply.options { option.is_sound(@sweater.pattern, shape, :red) }
  proved require if reply.is_easy() { @game.red_had_a_better_pull() }

  if reply.is_easy() {
    @admit_going_easy(reply.made, reply.options[0])
  } else {
    @explain(shape, :red, reply.options)
  }
}

// These words are written nowhere else, so whichever code has them said has to prove them true.
fn Session.admit_going_easy(edit self, made: Option, best: Option) {
  proved require @game.red_had_a_better_pull()

  @say("Tutor: Red went easy. {rankings.comparison(made, best)}")
}

fn Session.explain(edit self, shape: Shape, player: Color, options: [Option]) {
  proved require not options.is_empty()
  proved require every option in options { option.is_sound(@sweater.pattern, shape, player) }

  // A hint is about the sweater as it stands, and advises no certain loss that could be avoided.
  proved require if player == :blue {
    shape == @game.shape
      and strategy.is_no_needless_loss(@sweater.pattern, shape, options[0].stitch)
  }

  // To the player, the tutor's promise of a win is as good as a declaration.
  claim before Session.say(_, prose) {
    pattern = old @sweater.pattern
    left = pattern.pull(shape, options[0].stitch)
    winner = if theory.can_force_win(pattern, left, player.other()) {
      player.other()
    } else {
      player
    }

    is_exact = solver.is_solvable(pattern, left)
    prose.ends_with("blue can force a win.") == (is_exact and winner == :blue)
      and prose.ends_with("red can force a win.") == (is_exact and winner == :red)
  }

  @say("Tutor: {rankings.reasoning(player, options)}")
  @output += rankings.option_table(edit @tutor_solver, shape, player, options)
}

// Names the latest pull, and tells what it did to the fabric that was there before it.
fn Session.story_of(self, stitch: Stitch, before: Shape) -> Text {
  proved require before.has(stitch)

  proof fabric.a_stitch_is_in_a_column(before, stitch)
  var story = names.of_stitch(stitch)
  others = before.without(@game.shape).stitches().filter(each => each != stitch)
  if not others.is_empty() {
    story += ", which unravels {names.listed(others.map(each => names.of_stitch(each)))}"
  }

  story += "."
  scrap = @sweater.pattern.scrap_at(before, stitch.column)
  pieces = @sweater.pattern.scraps(@game.shape.within(scrap.columns()))
  if pieces.size > 1 {
    piece_names = names.listed(pieces.map(piece => names.of_scrap(piece)))
    story += " Scrap {names.of_scrap(scrap)} falls into {piece_names}."
  }

  story
}

// Draws the sweater, and marks what has unraveled since it was `before`.
fn Session.show(edit self, before: Shape) {
  @draw(before, @game.shape)
  if @is_tutor_on and not @game.shape.is_empty() {
    @output += scraps.scrap_table(edit @tutor_solver, @game.shape)
    @output.push("")
  }
}

fn Session.draw(edit self, before: Shape, left: Shape) {
  @output.push("")
  @output += picture.draw(@sweater, before, left, @is_colored)
  @output.push("")
}

fn Session.say(edit self, prose: Str) {
  // Whichever code says one of these, it has to prove that it's true.
  proved require if prose == declaration { @game.has_declared_win }
  proved require if prose == blue_has_won { @game.winner() == :blue }
  proved require if prose == red_has_won { @game.winner() == :red }
  proved require if prose == pull_prompt or prose == pull_reminder { not @is_game_over() }
  proved require if prose == lost_warning {
    not theory.can_force_win(@sweater.pattern, @sweater.shape, :blue)
  }

  @output += wording.wrap(prose)
}
