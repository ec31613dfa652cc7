part of solver

// This pull leaves its player no more than their best does.
spec fn is_no_better(pattern: Pattern, scrap: Shape, stitch: Stitch, best: BestPulls) -> Bool {
  player = pattern.color_of(stitch)
  limit = (if player is :blue { best.blue } else { best.red }) else return false
  any left in -worth.max_worth..=worth.max_worth {
    is_worth(pattern, pattern.pull(scrap, stitch), left)
      and favor(player, left) <= favor(player, limit)
  }
}

// If the player has a best, one of their pulls leaves it.
spec fn is_reached(pattern: Pattern, scrap: Shape, player: Color, best: Worth?) -> Bool {
  left = best else return true
  any stitch: Stitch {
    pattern.can_pull(scrap, player, stitch) and is_worth(pattern, pattern.pull(scrap, stitch), left)
  }
}

proof fn the_simplest_is_the_worth(pattern: Pattern, scrap: Shape, best: BestPulls, value: Worth) {
  require every stitch: Stitch {
    if scrap.has(stitch) { is_no_better(pattern, scrap, stitch, best) }
  }

  require is_reached(pattern, scrap, :blue, best.blue), is_reached(pattern, scrap, :red, best.red)
  require value == worth.simplest_between(best.blue, best.red)
  claim is_worth(pattern, scrap, value)

  prove value.abs() <= scrap.size() * worth.whole_move

  worth.grain_ignores_sign(value)

  prove if worth.has_simpler_below(value) { theory.has_cheap_pull(pattern, scrap, value, :blue) }
  prove if worth.has_simpler_below(-value) { theory.has_cheap_pull(pattern, scrap, value, :red) }
}

proof fn a_part_is_no_larger(part: Shape, whole: Shape) {
  require part.is_part_of(whole)
  claim part.size() <= whole.size()

  prove every row in 0..fabric.max_rows {
    part.rows[row].count_ones() <= whole.rows[row].count_ones()
  }
}

// Scraps only shrink and fall apart, so once they're all small they stay small.
proof fn parts_stay_solvable(pattern: Pattern, part: Shape, whole: Shape) {
  require part.is_part_of(whole), is_solvable(pattern, whole)
  decreases part.size() + whole.size()
  claim is_solvable(pattern, part)

  if part.is_empty() { return }
  fabric.first_scraps_nest(pattern, part, whole)
  fabric.splitting_makes_progress(pattern, part)
  if part.is_part_of(pattern.split(whole).1) {
    parts_stay_solvable(pattern, part, pattern.split(whole).1)
  } else {
    a_part_is_no_larger(pattern.split(part).0, pattern.split(whole).0)
    parts_stay_solvable(pattern, pattern.split(part).1, whole)
  }
}

pub proof fn stays_solvable(pattern: Pattern, shape: Shape, stitch: Stitch) {
  claim if is_solvable(pattern, shape) { is_solvable(pattern, pattern.pull(shape, stitch)) } by {
    parts_stay_solvable(pattern, pattern.pull(shape, stitch), shape)
  }
}
