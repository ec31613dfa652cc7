// A game between the player, who is blue and pulls first, and the computer, which is red.
import ./fabric { Color, Pattern, Shape, Stitch }
import ./solver { Solver, is_solvable }
import ./strategy { Option }
import ./theory { can_force_win }

// The player's pull and any reply, with how the game stood just before them.
pub data Round { before: Shape, had_declared_win: Bool, pull: Stitch, reply: Stitch? }

// The fabric that a round leaves.
pub spec fn Round.after(self, pattern: Pattern) -> Shape {
  left = pattern.pull(@before, @pull)
  if @reply is some(stitch) { pattern.pull(left, stitch) } else { left }
}

pub type Game {
  pub readonly solver: Solver,
  pub readonly is_gentle: Bool,  // The computer goes easy in some rounds.
  pub readonly shape: Shape,
  pub readonly turn: Color,
  pub readonly has_declared_win: Bool,  // The computer has said that its win is certain.
  pub readonly rounds: List<Round>,
}
  // A declared win is one that the computer can force, and that it can see all the way to.
  claim if @has_declared_win {
    is_solvable(@solver.pattern, @shape)
      and can_force_win(@solver.pattern, @shape, @turn) == (@turn == :red)
  }

  // The same was true before each round, so a game can start again from any of them.
  claim every round in @rounds {
    if round.had_declared_win {
      is_solvable(@solver.pattern, round.before)
        and not can_force_win(@solver.pattern, round.before, :blue)
    }
  }

  // The rounds are the game's history: each starts from what the one before it left.
  claim every at in 1..@rounds.size { @rounds[at].before == @rounds[at - 1].after(@solver.pattern) }
  claim if @rounds.last() is some(latest) { @shape == latest.after(@solver.pattern) }
  claim every round in @rounds { @solver.pattern.can_pull(round.before, :blue, round.pull) }
  claim if @turn == :red { @rounds.last() is some(latest) and latest.reply is none }

  // A declaration is never taken back.
  claim every method { @has_declared_win or not old @has_declared_win }
  claim every method {
    @solver.pattern == old @solver.pattern and @is_gentle == old @is_gentle
  }

// The pull that the computer made, and all those that it weighed, best first.
pub data Reply { made: Option, options: List<Option> }

pub fn Reply.is_easy(self) -> Bool { @options.first() != @made }

// Why the player can't pull a stitch.
pub type Refusal = out_of_turn | missing | wrong_color

pub fn Game.new(pattern: Pattern, shape: Shape, is_gentle: Bool = false) -> Game {
  claim result.solver.pattern == pattern and result.shape == shape and result.turn == :blue
  claim result.is_gentle == is_gentle

  Game {
    solver: Solver(pattern),
    is_gentle,
    shape,
    turn: :blue,
    has_declared_win: false,
    rounds: [],
  }
}

// Rounds are numbered from 1.
pub fn Game.has_round(self, number: Int) -> Bool { 1 <= number <= @rounds.size }

// This game has the other's earlier rounds and no more, and stands as the other did after them.
pub spec fn Game.is_just_before(self, other: Game, number: Int) -> Bool {
  1 <= number <= other.rounds.size
    and @rounds == other.rounds[..number - 1]
    and @shape == other.rounds[number - 1].before
    and @has_declared_win == other.rounds[number - 1].had_declared_win
    and @turn == :blue
    and @is_gentle == other.is_gentle
}

// In the latest round, red had a pull that would have left it a better sum than its reply did.
pub spec fn Game.red_had_a_better_pull(self) -> Bool {
  opaque

  pattern = @solver.pattern
  @rounds.last() is some(round)
    and round.reply is some(stitch)
    and strategy.red_can_do_better(pattern, pattern.pull(round.before, round.pull), stitch)
}

// Red is gentle, the round is even, every scrap is small, and red has a worse pull than its first
// that loses no declared win.
spec fn Game.should_go_easy(self, ranked: [Option]) -> Bool {
  @is_gentle
    and @rounds.size % 2 == 0
    and is_solvable(@solver.pattern, @shape)
    and any option in ranked {
      option.leaves.worth != ranked[0].leaves.worth
        and (option.is_certain_win(:red) or not @has_declared_win)
    }
}

// This is one of red's options, and the only sum that's better is the first option's.
spec fn is_runner_up(easy: Option, ranked: [Option]) -> Bool {
  ranked.has(easy) and every option in ranked {
    (option.leaves.worth < easy.leaves.worth) == (option.leaves.worth == ranked[0].leaves.worth)
  }
}

// Returns another game, which stands where this one did just before a round.
pub fn Game.before_round(take self, number: Int) -> Game {
  proved require @has_round(number)
  claim result.is_just_before(old self, number) and result.solver.pattern == old @solver.pattern

  round = @rounds[number - 1]
  Game {
    solver: @solver,
    is_gentle: @is_gentle,
    shape: round.before,
    turn: :blue,
    has_declared_win: round.had_declared_win,
    rounds: @rounds[..number - 1],
  }
}

// Whoever has nothing left to pull loses.
pub fn Game.winner(self) -> Color? {
  claim (result is none) == any stitch: Stitch { @solver.pattern.can_pull(@shape, @turn, stitch) }
  claim result != @turn

  // A win that the computer declares certain is never lost.
  claim if @has_declared_win { result != :blue }

  if @solver.pattern.pulls(@shape, @turn).is_empty() { @turn.other() } else { none }
}

pub fn Game.refusal(self, stitch: Stitch) -> Refusal? {
  if @turn is not :blue { return :out_of_turn }
  if not @shape.has(stitch) { return :missing }
  if @solver.pattern.color_of(stitch) is not :blue { return :wrong_color }
  none
}

// Makes the player's pull.
pub fn Game.pull(edit self, stitch: Stitch) {
  claim succeeds == (old @turn == :blue and @solver.pattern.can_pull(old @shape, :blue, stitch))
  claim if succeeds {
    @shape == @solver.pattern.pull(old @shape, stitch) and @turn == :red
  }

  claim if succeeds {
    @rounds
      == old @rounds + [
        Round {
          before: old @shape,
          had_declared_win: old @has_declared_win,
          pull: stitch,
          reply: none,
        },
      ]
  }

  claim if fails { identical(self, old self) }

  if @refusal(stitch) is some(reason) { fail reason }
  proof solver.stays_solvable(@solver.pattern, @shape, stitch)
  @rounds.push(Round {
    before: @shape,
    had_declared_win: @has_declared_win,
    pull: stitch,
    reply: none,
  })

  @shape = @solver.pattern.pull(@shape, stitch)
  @turn = :red
}

// Makes the computer's pull. If it's not the computer's turn, or it has nothing to pull, there's no
// reply and nothing changes.
pub fn Game.reply(edit self) -> Reply? {
  // A crash or a hang would lose a declared win as surely as a bad pull would. The solver's
  // `decreases` clauses keep it under 300 calls deep, but no claim says that those fit on the
  // stack.
  claim never panics except ["deep recursion"]
  claim terminates

  claim (result is none)
    == not (old @turn == :red
      and any stitch: Stitch { @solver.pattern.can_pull(old @shape, :red, stitch) })
  claim if result is some(reply) {
    @solver.pattern.can_pull(old @shape, :red, reply.made.stitch)
      and @shape == @solver.pattern.pull(old @shape, reply.made.stitch)
      and @turn == :blue
  } else {
    @shape == old @shape and @turn == old @turn
  }

  // The reply completes the latest round, and the earlier ones stay as they were.
  claim if result is some(reply) and (old @rounds).last() is some(latest) {
    @rounds
      == (old @rounds)[..(old @rounds).size - 1] + [Round { ..latest, reply: reply.made.stitch }]
  } else {
    @rounds == old @rounds
  }

  // The tutor speaks from the reply, so a win that it promises red is a declared one.
  claim if result is some(reply) {
    reply.options.has(reply.made)
      and every option in reply.options { option.is_sound(@solver.pattern, old @shape, :red) }
  }

  claim if result is some(reply) and reply.made.is_certain_win(:red) { @has_declared_win }

  // Once every scrap is small, the computer finds and declares any win that it can force, unless it
  // goes easy.
  claim if old @turn == :red
      and is_solvable(@solver.pattern, old @shape)
      and can_force_win(@solver.pattern, old @shape, :red) {
    @has_declared_win or (result is some(reply) and reply.is_easy())
  }

  // It weighs every pull, and makes the first unless it should go easy.
  claim if result is some(reply) {
    strategy.has_exact_sums_in_order(reply.options, :red) and every stitch: Stitch {
      if @solver.pattern.can_pull(old @shape, :red, stitch) {
        any option in reply.options { option.stitch == stitch }
      }
    }
  }

  claim if result is some(reply) { reply.is_easy() == (old self).should_go_easy(reply.options) }

  // Going easy gives something up, but no more than it has to.
  claim if result is some(reply) and reply.is_easy() {
    @red_had_a_better_pull() and is_runner_up(reply.made, reply.options)
  }

  if @turn is not :red { return none }
  options = strategy.ranked_options(edit @solver, @shape, :red)
  prove every stitch: Stitch {
    if is_solvable(@solver.pattern, @shape) {
      is_solvable(@solver.pattern, @solver.pattern.pull(@shape, stitch))
    }
  } by {
    solver.stays_solvable(@solver.pattern, @shape, stitch)
  }

  best = try options.first()
  made = @easy_option(best, options) else best
  prove if made != best {
    strategy.red_can_do_better(@solver.pattern, @shape, made.stitch)
  }

  @shape = @solver.pattern.pull(@shape, made.stitch)
  @turn = :blue
  @rounds[@rounds.size - 1].reply = made.stitch
  if made.is_certain_win(:red) { @has_declared_win = true }
  Reply { made, options }
}

// Returns the pull with which the computer goes easy, if it does in this round.
fn Game.easy_option(edit self, best: Option, ranked: [Option]) -> Option? {
  proved require ranked.first() == best
  proved require strategy.has_exact_sums_in_order(ranked, :red)
  proved require if is_solvable(@solver.pattern, @shape) {
    every option in ranked { option.leaves.is_exact }
  }

  claim (result is not none) == (old self).should_go_easy(ranked)
  claim if result is some(easy) { is_runner_up(easy, ranked) }

  if not (@is_gentle and @rounds.size % 2 == 0 and @solver.appraise(@shape).is_exact) {
    return none
  }

  easy = try ranked.first_where(option => option.leaves.worth > best.leaves.worth)

  // A declared win is never lost, even to be gentle.
  if @has_declared_win and not easy.is_certain_win(:red) { none } else { easy }
}
