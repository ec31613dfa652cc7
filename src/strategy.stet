// Chooses a pull, by comparing what each one would leave.
import ./fabric { Color, Pattern, Shape, Stitch }
import ./solver { Appraisal, Solver, is_solvable }
import ./theory { can_force_win, is_worth }
import ./worth { Worth }

// A pull that a player could make, and what the fabric would be worth afterward.
pub data Option { stitch: Stitch, leaves: Appraisal }

// Returns how far ahead a player is, given a worth from blue's side.
pub fn lead(player: Color, worth: Worth) -> Worth {
  if player is :blue { worth } else { -worth }
}

// Leaving exactly zero is enough, since the other player has to pull next and runs out first.
pub fn Option.is_certain_win(self, player: Color) -> Bool {
  @leaves.is_exact and lead(player, @leaves.worth) >= 0
}

pub fn Option.is_certain_loss(self, player: Color) -> Bool {
  @leaves.is_exact and lead(player, @leaves.worth) < 0
}

// After this pull every scrap is small, and the other player can't force a win.
pub spec fn is_known_to_win(pattern: Pattern, shape: Shape, player: Color, stitch: Stitch) -> Bool {
  left = pattern.pull(shape, stitch)
  is_solvable(pattern, left) and not can_force_win(pattern, left, player.other())
}

// After this pull of blue's every scrap is small, and red can force a win.
spec fn is_known_to_lose(pattern: Pattern, shape: Shape, stitch: Stitch) -> Bool {
  left = pattern.pull(shape, stitch)
  is_solvable(pattern, left) and can_force_win(pattern, left, :red)
}

// This pull of blue's is a certain loss only if all of them are.
pub spec fn is_no_needless_loss(pattern: Pattern, shape: Shape, stitch: Stitch) -> Bool {
  not is_known_to_lose(pattern, shape, stitch) or every other: Stitch {
    if pattern.can_pull(shape, :blue, other) { is_known_to_lose(pattern, shape, other) }
  }
}

// Another of red's pulls would leave it a better exact sum than this one does.
pub spec fn red_can_do_better(pattern: Pattern, shape: Shape, stitch: Stitch) -> Bool {
  any other: Stitch {
    pattern.can_pull(shape, :red, other) and any sum: Int {
      is_worth(pattern, pattern.pull(shape, stitch), sum) and any better: Int {
        is_worth(pattern, pattern.pull(shape, other), better) and better < sum
      }
    }
  }
}

// The option is a legal pull, and is right about whether its sum is exact, what an exact sum is and
// whether its win is certain.
pub spec fn Option.is_sound(self, pattern: Pattern, shape: Shape, player: Color) -> Bool {
  pattern.can_pull(shape, player, @stitch)
    and @leaves.is_exact == is_solvable(pattern, pattern.pull(shape, @stitch))
    and (not @leaves.is_exact or is_worth(pattern, pattern.pull(shape, @stitch), @leaves.worth))
    and @is_certain_win(player) == is_known_to_win(pattern, shape, player, @stitch)
}

fn weigh(edit solver: Solver, shape: Shape, stitch: Stitch) -> Option {
  claim solver.pattern == old solver.pattern and result.stitch == stitch
  claim result.leaves.is_exact == is_solvable(solver.pattern, solver.pattern.pull(shape, stitch))
  claim if result.leaves.is_exact {
    is_worth(solver.pattern, solver.pattern.pull(shape, stitch), result.leaves.worth)
  }

  claim every player: Color {
    result.is_certain_win(player) == is_known_to_win(solver.pattern, shape, player, stitch)
  }

  left = solver.pattern.pull(shape, stitch)
  leaves = solver.appraise(left)
  prove every mover: Color {
    if leaves.is_exact {
      can_force_win(solver.pattern, left, mover) == (theory.favor(mover, leaves.worth) > 0)
    }
  } by {
    theory.the_sign_names_the_winner(solver.pattern, left, leaves.worth, mover)
  }

  Option { stitch, leaves }
}

pub spec fn has_exact_sums_in_order(options: [Option], player: Color) -> Bool {
  every at, option in options {
    every earlier in 0..at {
      if options[earlier].leaves.is_exact and option.leaves.is_exact {
        lead(player, options[earlier].leaves.worth) >= lead(player, option.leaves.worth)
      }
    }
  }
}

// The groups that a player's pulls are ranked in, from first to last.
type Tier = certain_win | ordinary | last_resort

// A certain win comes before any estimate, however good that looks. Blue keeps a certain loss as a
// last resort, since an estimate may hide a win. Red doesn't gamble, and ranks the two together.
fn Option.tier(self, player: Color) -> Tier {
  if @is_certain_win(player) { return :certain_win }
  if player is :blue and @is_certain_loss(player) { :last_resort } else { :ordinary }
}

// Lists all of a player's pulls, best first. In each tier the best sum comes first, and of equal
// pulls the lowest, and then the leftmost.
pub fn ranked_options(edit solver: Solver, shape: Shape, player: Color) -> List<Option> {
  spec pattern = old solver.pattern
  claim solver.pattern == pattern
  claim every option in result { option.is_sound(pattern, shape, player) }
  claim every stitch: Stitch {
    if pattern.can_pull(shape, player, stitch) {
      any option in result { option.stitch == stitch }
    }
  }

  claim every option in result {
    if option.is_certain_win(player) { result[0].is_certain_win(player) }
  }

  claim has_exact_sums_in_order(result, player)
  claim if player == :blue and result.first() is some(first) {
    is_no_needless_loss(pattern, shape, first.stitch)
  }

  var options = List<Option>()
  stitches = solver.pattern.pulls(shape, player)
  for at, stitch in stitches {
    invariant solver.pattern == pattern and options.size == at
    invariant every done in 0..at {
      options[done].stitch == stitches[done] and options[done].is_sound(pattern, shape, player)
    }

    options.push(weigh(edit solver, shape, stitch))
  }

  options.sort_by(option => {
    tier = Int(option.tier(player))
    (tier, -lead(player, option.leaves.worth), -option.stitch.row, option.stitch.column)
  })

  options
}

// If red could spend a pull and still be certain to win, blue is lost however good the estimate
// looks. This misses some lost sweaters.
pub fn knows_blue_is_lost(edit solver: Solver, shape: Shape) -> Bool {
  spec pattern = old solver.pattern
  claim solver.pattern == pattern
  claim result == any stitch: Stitch {
    pattern.can_pull(shape, :red, stitch) and is_known_to_win(pattern, shape, :red, stitch)
  }

  claim if result { not can_force_win(pattern, shape, :blue) }

  prove every stitch: Stitch {
    if can_force_win(pattern, shape, :blue) and pattern.can_pull(shape, :red, stitch) {
      can_force_win(pattern, pattern.pull(shape, stitch), :blue)
    }
  } by {
    theory.a_red_pull_spoils_no_win(pattern, shape, stitch)
  }

  ranked_options(edit solver, shape, :red).any(option => option.is_certain_win(:red))
}
