// Judges one of the player's pulls, by comparing it with the others that they could have made.
import ./fabric { Pattern, Shape, Stitch }
import ./solver { Solver, is_solvable, stays_solvable }
import ./strategy { Option }
import ./theory { can_force_win }
import ./wording { worth_text }

pub type Verdict = blunder | unsure | best | loose

// `made` is the pull that was judged. `advice` is the one that the tutor would have made instead,
// unless their sums are printed alike.
pub data Judgment { verdict: Verdict, made: Option, advice: Option? }

// The player could force a win before this pull, and can't after it.
pub spec fn throws_away_a_win(pattern: Pattern, shape: Shape, stitch: Stitch) -> Bool {
  can_force_win(pattern, shape, :blue) and can_force_win(pattern, pattern.pull(shape, stitch), :red)
}

// Nobody is blamed for a win that they didn't have, or that they still have. And once every scrap
// is small, no blunder is missed.
pub spec fn blames_rightly(
  is_blamed: Bool,
  pattern: Pattern,
  shape: Shape,
  stitch: Stitch,
) -> Bool {
  if is_blamed { return throws_away_a_win(pattern, shape, stitch) }
  not (is_solvable(pattern, shape) and throws_away_a_win(pattern, shape, stitch))
}

pub fn judge(edit solver: Solver, shape: Shape, stitch: Stitch) -> Judgment {
  proved require solver.pattern.can_pull(shape, :blue, stitch)
  spec pattern = old solver.pattern
  claim solver.pattern == pattern
  claim blames_rightly(result.verdict == :blunder, pattern, shape, stitch)
  claim (result.verdict == :unsure)
    == (result.verdict != :blunder and not is_solvable(pattern, shape))

  // Each sum belongs to its pull, and is an estimate just if that pull leaves a large scrap.
  claim result.made.stitch == stitch and result.made.is_sound(pattern, shape, :blue)
  claim if result.advice is some(advice) { advice.is_sound(pattern, shape, :blue) }

  options = strategy.ranked_options(edit solver, shape, :blue)
  prove every other: Stitch {
    if is_solvable(pattern, shape) { is_solvable(pattern, pattern.pull(shape, other)) }
  } by {
    stays_solvable(pattern, shape, other)
  }

  made = options.first_where(option => option.stitch == stitch)
    else panic("every legal pull is an option")
  first = options[0]
  verdict: Verdict = if made.is_certain_loss(:blue) and first.is_certain_win(:blue) {
    :blunder
  } else if not solver.appraise(shape).is_exact {
    :unsure
  } else if options.all(option => option.leaves.worth <= made.leaves.worth) {
    :best
  } else {
    :loose
  }

  is_alike = worth_text(first.leaves) == worth_text(made.leaves)
  Judgment { verdict, made, advice: if is_alike { none } else { first } }
}
