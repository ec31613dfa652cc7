// Plays whole games, and checks what's printed. The watcher sees only the lines that a player
// would, and follows the game on fabric of its own.
import random
import ./fabric { Color, Pattern, Shape, Stitch }
import ./knitting { Sweater }
import ./names
import ./samples { random_sample }
import ./session { Session }
import ./solver { Solver }

const declaration = "Red declares: my win is certain."

// One stitch is right under the other, or under one that a cable crosses the other with.
fn are_joined(pattern: Pattern, a: Stitch, b: Stitch) -> Bool {
  corner = Stitch { row: min(a.row, b.row), column: min(a.column, b.column) }
  gap = (a.column - b.column).abs()
  (a.row - b.row).abs() == 1 and (gap == 0 or gap == 1 and pattern.cables.has(corner))
}

// Finds a stitch's scrap by following the threads, and not by columns as the program does.
fn scrap_around(pattern: Pattern, shape: Shape, start: Stitch) -> Shape {
  var found = Shape.empty(), waiting: List<Stitch> = [start]
  while waiting.pop() is some(stitch) {
    if found.has(stitch) { continue }
    found.add(stitch)
    for row in max(stitch.row - 1, 0)..min(stitch.row + 2, fabric.max_rows) {
      for column in max(stitch.column - 1, 0)..min(stitch.column + 2, fabric.max_columns) {
        next = Stitch { row, column }
        if shape.has(next) and are_joined(pattern, stitch, next) { waiting.push(next) }
      }
    }
  }

  found
}

fn has_large_scrap(pattern: Pattern, shape: Shape) -> Bool {
  first = shape.stitches().first() else return false
  scrap = scrap_around(pattern, shape, first)
  scrap.size() > 40 or has_large_scrap(pattern, shape.without(scrap))
}

// Reads the stitch that a text starts with, as in "c4, which unravels".
fn leading_stitch(text: Str) -> Stitch? {
  names.parse_stitch(text.cut(' ').0.trim_chars(ascii_set(",.")))
}

type Watcher {
  pattern: Pattern,
  shape: Shape,
  judge: Solver,  // It's asked only for exact worths, which are proved.
  turn: Color = :blue,
  has_declared_win: Bool = false,
}

// Returns who can force a win if the fabric is left to this player, unless a scrap is too large.
fn Watcher.certain_winner(edit self, shape: Shape, mover: Color) -> Color? {
  if has_large_scrap(@pattern, shape) { return none }
  worth = @judge.appraise(shape).worth
  if worth > 0 { :blue } else if worth < 0 { :red } else { mover.other() }
}

// Makes the pulls that a reply tells of. A declaration has to come between the first pull that
// makes red's win certain and the next pull.
fn Watcher.follow(edit self, reply: [Text]) {
  var is_declaration_due = false
  for line in reply {
    if line.contains("declares") {
      expect line == declaration and is_declaration_due
      is_declaration_due = false
      @has_declared_win = true
    }

    story = line.strip_prefix("You pull ") else line.strip_prefix("Red pulls ") else continue
    stitch = leading_stitch(story) else panic("a pull names its stitch")
    expect not is_declaration_due
    expect line.starts_with("You") == (@turn == :blue)
    expect @shape.has(stitch) and @pattern.blue.has(stitch) == (@turn == :blue)
    @shape = @pattern.pull(@shape, stitch)
    @turn = @turn.other()
    is_declaration_due =
      @turn == :blue and not @has_declared_win and @certain_winner(@shape, :blue) == :red
  }

  expect not is_declaration_due
}

fn Watcher.last_line(self) -> Text {
  if not @pattern.pulls(@shape, @turn).is_empty() { return "Your pull?" }
  match @turn {
    :red => "Red has nothing left to pull. You win!"
    :blue => "You have nothing left to pull. Red wins."
  }
}

// Types a line, and checks the pulls, the declaration and the ending in the reply.
fn Watcher.enter(edit self, edit session: Session, line: Str) -> List<Text> {
  reply = session.respond(line)
  @follow(reply)
  expect reply.last() == @last_line()
  expect session.is_over() == (@last_line() != "Your pull?")
  if @has_declared_win { expect not reply.any(each => each.contains("You win")) }
  reply
}

// Plays random pulls, with the tutor on or off, and now and then lets the tutor finish.
fn watch_game(seed: Int, sweater: Sweater) {
  pattern = sweater.pattern
  var rng = random.new(seed), session = Session(sweater, false)
  var watcher = Watcher { pattern, shape: sweater.shape, judge: Solver(pattern) }
  expect session.greet().last() == watcher.last_line()
  while not session.is_over() {
    if rng.chance(0.3) { _ = watcher.enter(edit session, "tutor") }
    before = watcher.shape
    stitch = rng.choice(before.stitches()) else panic("the game isn't over")
    name = names.of_stitch(stitch)
    if rng.chance(0.05) {
      _ = watcher.enter(edit session, "finish")
      expect session.is_over()
    } else {
      _ = watcher.enter(edit session, name)
      expect if pattern.blue.has(stitch) {
        not watcher.shape.has(stitch)
      } else {
        watcher.shape == before
      }
    }
  }
}

test "a game on small fabric prints what happened" (seed: Int) {
  sample = random_sample(seed, 5, 4)
  watch_game(seed, Sweater { pattern: sample.pattern, shape: sample.shape })
}

// Knitting keeps a sweater close to even, so these are dyed again to favor either side.
test "a game on a full sweater prints what happened, however lopsided it is" {
  seed = each(0..4)
  blue_share = each(0.2, 0.5, 0.8)
  var sweater = knitting.knit(1, :child, 1), rng = random.new(seed)
  sweater.pattern.blue = Shape.empty()
  for stitch in sweater.shape.stitches() {
    if rng.chance(blue_share) { sweater.pattern.blue.add(stitch) }
  }

  watch_game(seed, sweater)
}
