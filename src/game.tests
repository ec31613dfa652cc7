import random
import ./knitting
import ./names
import ./samples { Referee, drawn, random_sweater }

fn game_on(drawing: Str, is_gentle: Bool = false) -> Game {
  sweater = drawn(drawing)
  Game(sweater.pattern, sweater.shape, is_gentle)
}

fn top(column: Int) -> Stitch { Stitch { row: 0, column } }

test "the player pulls only a blue stitch that's there, and only in turn" {
  var game = game_on("# o . #")
  expect game.pull(top(1)) fails :wrong_color
  expect game.pull(top(2)) fails :missing
  expect game.reply() is none
  expect game.shape == drawn("# o . #").shape

  game.pull(top(0))
  expect game.pull(top(3)) fails :out_of_turn
  expect game.reply()?.made.stitch == top(1)
  expect game.shape == drawn(". . . #").shape
}

test "whoever has nothing to pull on their turn loses" {
  var game = game_on("# o")
  game.pull(top(0))
  expect game.winner() is none
  _ = game.reply()
  expect game.winner() == :red

  game = game_on("# / o")
  game.pull(top(0))
  expect game.winner() == :blue
  expect game.reply() is none
}

test "each round is recorded with any reply, and a refused pull isn't one" {
  var game = game_on("# # o")
  game.pull(top(1))
  _ = game.reply()
  expect game.pull(top(1)) fails :missing
  game.pull(top(0))
  _ = game.reply()
  expect game.rounds == [
    Round { before: drawn("# # o").shape, had_declared_win: false, pull: top(1), reply: top(2) },
    Round { before: drawn("#").shape, had_declared_win: false, pull: top(0), reply: none },
  ]
}

// Plays a round for each of these pulls, and names red's replies.
fn Game.replies_to(edit self, pulls: Str) -> Text {
  var replies = List<Text>()
  for name in pulls.words() {
    @pull(names.parse_stitch(name) else panic("a stitch"))
    reply = @reply() else panic("red has a pull")
    replies.push(names.of_stitch(reply.made.stitch))
  }

  replies.join(" ")
}

test "a gentle red passes over all of its best pulls, but only in even rounds" {
  // A pull in the second row costs red half a move, and one in the first costs a whole move.
  (is_gentle, replies) = each((false, "a2 b2 c2 d1"), (true, "a2 d1 b2 e1"))
  var game = game_on("# # # o o # # # # / o o o", is_gentle)
  expect game.replies_to("f1 g1 h1 i1") == replies
}

test "a gentle red makes its usual pull if they all leave the same sum" {
  var game = game_on("o o o # # # #", is_gentle: true)
  expect game.replies_to("d1 e1") == "a1 b1"
}

test "a gentle red gives away a win that it hasn't declared" {
  (is_gentle, winner): (Bool, Color) = each((false, :red), (true, :blue))
  sweater = knitting.knit(1, :baby, 0)
  var game = Game(sweater.pattern, sweater.shape, is_gentle), referee = Referee(sweater.pattern)
  _ = game.replies_to("b4 e2")
  expect game.has_declared_win == (winner == :red)
  expect referee.mover_wins(game.shape, :blue) == (winner == :blue)
}

test "after declaring, a gentle red goes easy only if its win stays certain" {
  (drawing, second_reply) = each(
    ("o o # # o / # # o o", "a1"),        // Going easy with a1 leaves 1/2 for red.
    ("o o # # o # / # # o o . o", "a1"),  // It leaves 0, which is enough.
    ("o o # # o # / # # o o", "d2"),      // It would leave 1/2 for blue.
  )
  var game = game_on(drawing, is_gentle: true)
  expect game.replies_to("a2") == "c2" and game.has_declared_win
  expect game.replies_to("b2") == second_reply
}

// Tries every pull by the player, at every turn.
fn check_every_line(edit seen: Set<(Shape, Bool, Int)>, game: Game) {
  position = (game.shape, game.has_declared_win, game.rounds.size % 2)
  if seen.has(position) { return }
  seen.add(position)
  for stitch in game.solver.pattern.pulls(game.shape, :blue) {
    var next = game
    next.pull(stitch)
    if next.winner() == :blue {
      expect not next.has_declared_win
    } else {
      _ = next.reply()
      check_every_line(edit seen, next)
    }
  }
}

test "no line of play beats a declared win" (seed: Int, is_gentle: Bool) {
  sweater = random_sweater(seed, 4, 4)
  var seen = Set<(Shape, Bool, Int)>()
  check_every_line(edit seen, Game(sweater.pattern, sweater.shape, is_gentle))
}

test "on a full sweater, a declared win stays certain to the end" {
  seed = each(0..4)
  sweater = knitting.knit(seed, :child, 0)
  var game = Game(sweater.pattern, sweater.shape, is_gentle: each(false, true))
  var rng = random.new(seed)
  var solver = Solver(sweater.pattern)
  while game.winner() is none {
    // The player blunders until the computer declares, and then plays as well as possible.
    options = strategy.ranked_options(edit solver, game.shape, :blue)
    game.pull(options[if game.has_declared_win { 0 } else { rng.below(options.size) }].stitch)
    reply = game.reply()
    if game.has_declared_win { expect reply?.made.is_certain_win(:red) == true }
  }

  expect game.has_declared_win and game.winner() == :red
}
