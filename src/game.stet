// A game between the player, who is blue and pulls first, and the computer, which is red.
import ./fabric { Color, Pattern, Shape, Stitch }
import ./solver { Solver }
import ./strategy { Option }

pub type Game {
  pub readonly solver: Solver,
  pub readonly shape: Shape,
  pub readonly turn: Color,
  pub readonly has_declared_win: Bool,  // The computer has said that its win is certain.
}

// Why the player can't pull a stitch.
pub type Refusal = out_of_turn | missing | wrong_color

pub fn Game.new(pattern: Pattern, shape: Shape) -> Game {
  Game { solver: Solver(pattern), shape, turn: :blue, has_declared_win: false }
}

// Whoever has nothing left to pull loses.
pub fn Game.winner(self) -> Color? {
  claim (result is none) == any stitch: Stitch { @solver.pattern.can_pull(@shape, @turn, stitch) }
  claim result != @turn

  if @solver.pattern.pulls(@shape, @turn).is_empty() { @turn.other() } else { none }
}

pub fn Game.refusal(self, stitch: Stitch) -> Refusal? {
  if @turn is not :blue { return :out_of_turn }
  if not @shape.has(stitch) { return :missing }
  if @solver.pattern.color_of(stitch) is not :blue { return :wrong_color }
  none
}

// Makes the player's pull.
pub fn Game.pull(edit self, stitch: Stitch) {
  claim succeeds == (old @turn == :blue and @solver.pattern.can_pull(old @shape, :blue, stitch))
  claim if succeeds {
    @shape == @solver.pattern.pull(old @shape, stitch) and @turn == :red
  }

  claim if fails { identical(self, old self) }
  claim @solver.pattern == old @solver.pattern

  if @refusal(stitch) is some(reason) { fail reason }
  @shape = @solver.pattern.pull(@shape, stitch)
  @turn = :red
}

// Makes the computer's pull, and returns the options that it weighed, with its choice first. If
// it's not the computer's turn, or it has nothing to pull, there are none and nothing changes.
pub fn Game.reply(edit self) -> List<Option> {
  if @turn is not :red { return [] }
  options = @options()
  if options.first() is some(best) {
    @shape = @solver.pattern.pull(@shape, best.stitch)
    @turn = :blue
    if best.is_certain_win(:red) { @has_declared_win = true }
  }

  options
}

// Lists the pulls of whoever is next, best first.
pub fn Game.options(edit self) -> List<Option> {
  strategy.ranked_options(edit @solver, @shape, @turn)
}
