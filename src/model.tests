// A slow, plain model of the rules, which transcripts.tests compares with what's printed. It finds
// scraps, ranks pulls and words worths by itself, since a slip in shared code would go unnoticed.
import ./fabric { Color, Pattern, Shape, Stitch }
import ./knitting { Sweater }
import ./solver { Solver }
import ./worth

// One stitch is right under the other, or under one that a cable crosses the other with.
fn are_joined(pattern: Pattern, a: Stitch, b: Stitch) -> Bool {
  corner = Stitch { row: min(a.row, b.row), column: min(a.column, b.column) }
  gap = (a.column - b.column).abs()
  (a.row - b.row).abs() == 1 and (gap == 0 or gap == 1 and pattern.cables.has(corner))
}

// Finds a stitch's scrap by following the threads, and not by columns as the program does.
pub fn scrap_around(pattern: Pattern, shape: Shape, start: Stitch) -> Shape {
  var found = Shape.empty(), waiting: List<Stitch> = [start]
  while waiting.pop() is some(stitch) {
    if found.has(stitch) { continue }
    found.add(stitch)
    for row in max(stitch.row - 1, 0)..min(stitch.row + 2, fabric.max_rows) {
      for column in max(stitch.column - 1, 0)..min(stitch.column + 2, fabric.max_columns) {
        next = Stitch { row, column }
        if shape.has(next) and are_joined(pattern, stitch, next) { waiting.push(next) }
      }
    }
  }

  found
}

// Lists the scraps from left to right.
pub fn scraps_in(pattern: Pattern, shape: Shape) -> List<Shape> {
  leftmost = shape.stitches().min_by(stitch => stitch.column) else return []
  scrap = scrap_around(pattern, shape, leftmost)
  [scrap] + scraps_in(pattern, shape.without(scrap))
}

fn has_large_scrap(pattern: Pattern, shape: Shape) -> Bool {
  scraps_in(pattern, shape).any(scrap => scrap.size() > 40)
}

pub data PlayedRound { before: Shape, pull: Stitch, reply: Stitch? = none }

pub type Model {
  pub readonly pattern: Pattern,
  pub readonly shape: Shape,
  pub readonly is_gentle: Bool,
  pub readonly turn: Color = :blue,
  pub readonly has_declared_win: Bool = false,
  pub readonly rounds: List<PlayedRound> = [],
  solver: Solver,  // Its exact worths are proved. It's never asked whether one is exact.
}

pub fn Model.new(sweater: Sweater, is_gentle: Bool) -> Model {
  pattern = sweater.pattern
  Model { pattern, shape: sweater.shape, is_gentle, solver: Solver(pattern) }
}

pub fn Model.is_game_over(self) -> Bool { @pattern.pulls(@shape, @turn).is_empty() }

pub fn Model.latest_round(self) -> PlayedRound { @rounds[@rounds.size - 1] }

// Returns who can force a win if the fabric is left to this player, unless a scrap is too large.
pub fn Model.certain_winner(edit self, shape: Shape, mover: Color) -> Color? {
  if has_large_scrap(@pattern, shape) { return none }
  worth = @solver.appraise(shape).worth
  if worth > 0 { :blue } else if worth < 0 { :red } else { mover.other() }
}

// Makes the next player's pull. Red declares with the first pull that makes its win certain.
pub fn Model.pull(edit self, stitch: Stitch) {
  match @turn {
    :blue => @rounds.push(PlayedRound { before: @shape, pull: stitch })
    :red => @rounds[@rounds.size - 1].reply = stitch
  }

  @shape = @pattern.pull(@shape, stitch)
  @turn = @turn.other()
  if @turn == :blue and not @has_declared_win {
    @has_declared_win = @certain_winner(@shape, :blue) == :red
  }
}

// Writes a shape's worth, labeled an estimate just if it has a large scrap.
pub fn Model.worth_text(edit self, shape: Shape) -> Text {
  value = @solver.appraise(shape).worth
  side = if value > 0 { " for blue" } else if value < 0 { " for red" } else { "" }
  if has_large_scrap(@pattern, shape) {
    "{worth.decimal_text(value)}{side} (estimate)"
  } else {
    "{worth.fraction_text(value)}{side}"
  }
}

// What a pull would leave.
pub data Outcome { pull: Stitch, sum: Int, is_exact: Bool }

pub fn Outcome.lead(self, player: Color) -> Int {
  if player == :blue { @sum } else { -@sum }
}

fn Outcome.is_win(self, player: Color) -> Bool { @is_exact and @lead(player) >= 0 }

// Wins come first. Only blue puts estimates before losses.
fn Outcome.group(self, player: Color) -> Int {
  if @is_win(player) { 0 } else if player == :blue and not @is_exact { 1 } else { 2 }
}

pub fn Model.outcome(edit self, shape: Shape, pull: Stitch) -> Outcome {
  left = @pattern.pull(shape, pull)
  Outcome { pull, sum: @solver.appraise(left).worth, is_exact: not has_large_scrap(@pattern, left) }
}

// Lists a player's pulls in the order that README.md and NOTES.md give.
pub fn Model.ranked_outcomes(edit self, shape: Shape, player: Color) -> List<Outcome> {
  var outcomes = List<Outcome>()
  for pull in @pattern.pulls(shape, player) { outcomes.push(@outcome(shape, pull)) }
  outcomes.sorted_by(
    each => (each.group(player), -each.lead(player), -each.pull.row, each.pull.column)
  )
}

// Some pull of red's would make its win certain.
pub fn Model.is_known_lost(edit self) -> Bool {
  @ranked_outcomes(@shape, :red).any(outcome => outcome.is_win(:red))
}

// Returns the pull that README.md has red make now.
pub fn Model.expected_reply(edit self) -> Stitch {
  outcomes = @ranked_outcomes(@shape, :red)
  usual = outcomes[0]
  if not @is_gentle or @rounds.size % 2 == 1 or has_large_scrap(@pattern, @shape) {
    return usual.pull
  }

  next = outcomes.get(outcomes.count(other => other.sum == usual.sum)) else return usual.pull
  if @has_declared_win and next.sum > 0 { usual.pull } else { next.pull }
}

// Returns the verdict that README.md gives a round's pull, and any other pull that it names.
pub fn Model.verdict(edit self, round: PlayedRound) -> (Text, Stitch?) {
  made = @outcome(round.before, round.pull)
  outcomes = @ranked_outcomes(round.before, :blue)
  made_sum = @worth_text(@pattern.pull(round.before, round.pull))
  first_sum = @worth_text(@pattern.pull(round.before, outcomes[0].pull))
  advice: Stitch? = if first_sum == made_sum { none } else { outcomes[0].pull }

  if made.is_exact and made.sum < 0 and outcomes.any(other => other.is_win(:blue)) {
    return ("blunder", advice)
  }

  if has_large_scrap(@pattern, round.before) { return ("unsure", advice) }
  if outcomes.any(other => other.sum > made.sum) { ("loose", advice) } else { ("best", none) }
}
