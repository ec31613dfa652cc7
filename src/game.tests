import random
import ./knitting
import ./samples { drawn, random_sample }

fn game_on(drawing: Str) -> Game {
  sample = drawn(drawing)
  Game(sample.pattern, sample.shape)
}

fn top(column: Int) -> Stitch { Stitch { row: 0, column } }

test "the player pulls only a blue stitch that's there, and only in turn" {
  var game = game_on("# o . #")
  expect game.pull(top(1)) fails :wrong_color
  expect game.pull(top(2)) fails :missing
  expect game.reply() is none
  expect game.shape == drawn("# o . #").shape

  game.pull(top(0))
  expect game.pull(top(3)) fails :out_of_turn
  expect game.reply()?.made.stitch == top(1)
  expect game.shape == drawn(". . . #").shape
}

test "whoever has nothing to pull on their turn loses" {
  var game = game_on("# o")
  game.pull(top(0))
  expect game.winner() is none
  _ = game.reply()
  expect game.winner() == :red

  game = game_on("# / o")
  game.pull(top(0))
  expect game.winner() == :blue
  expect game.reply() is none
}

test "each round is recorded with any reply, and a refused pull isn't one" {
  var game = game_on("# # o")
  game.pull(top(1))
  _ = game.reply()
  expect game.pull(top(1)) fails :missing
  game.pull(top(0))
  _ = game.reply()
  expect game.rounds == [
    Round { before: drawn("# # o").shape, had_declared_win: false, pull: top(1), reply: top(2) },
    Round { before: drawn("#").shape, had_declared_win: false, pull: top(0), reply: none },
  ]
}

// Tries every pull by the player, at every turn.
fn check_every_line(edit seen: Set<(Shape, Bool)>, game: Game) {
  if seen.has((game.shape, game.has_declared_win)) { return }
  seen.add((game.shape, game.has_declared_win))
  for stitch in game.solver.pattern.pulls(game.shape, :blue) {
    var next = game
    next.pull(stitch)
    if next.winner() == :blue {
      expect not next.has_declared_win
    } else {
      _ = next.reply()
      check_every_line(edit seen, next)
    }
  }
}

test "no line of play beats a declared win" (seed: Int) {
  sample = random_sample(seed, 4, 4)
  var seen = Set<(Shape, Bool)>()
  check_every_line(edit seen, Game(sample.pattern, sample.shape))
}

test "on a full sweater, a declared win stays certain to the end" {
  seed = each(0..4)
  sweater = knitting.knit(seed, :child, 0)
  var game = Game(sweater.pattern, sweater.shape), rng = random.new(seed)
  var coach = Solver(sweater.pattern)
  while game.winner() is none {
    // The player blunders until the computer declares, and then plays as well as possible.
    options = strategy.ranked_options(edit coach, game.shape, :blue)
    game.pull(options[if game.has_declared_win { 0 } else { rng.below(options.size) }].stitch)
    reply = game.reply()
    if game.has_declared_win { expect reply?.made.is_certain_win(:red) == true }
  }

  expect game.has_declared_win and game.winner() == :red
}
