part of solver

// This pull leaves its player no more than their best does.
spec fn is_no_better(pattern: Pattern, scrap: Shape, stitch: Stitch, best: BestPulls) -> Bool {
  player = pattern.color_of(stitch)
  limit = (if player is :blue { best.blue } else { best.red }) else return false
  any left in -worth.max_worth..=worth.max_worth {
    is_worth(pattern, pattern.pull(scrap, stitch), left)
      and favor(player, left) <= favor(player, limit)
  }
}

// If the player has a best, one of their pulls leaves it.
spec fn is_reached(pattern: Pattern, scrap: Shape, player: Color, best: Worth?) -> Bool {
  left = best else return true
  any stitch: Stitch {
    pattern.can_pull(scrap, player, stitch) and is_worth(pattern, pattern.pull(scrap, stitch), left)
  }
}

// A number fits between the best pulls of every small scrap.
proof fn the_best_pulls_leave_room(pattern: Pattern, scrap: Shape, low: Worth?, high: Worth?) {
  require scrap.size() <= max_solved_stitches
  require is_reached(pattern, scrap, :blue, low), is_reached(pattern, scrap, :red, high)
  claim worth.has_room(low, high)

  some(floor) = low else return
  some(ceiling) = high else return
  prove every blue: Stitch {
    every red: Stitch {
      if pattern.can_pull(scrap, :blue, blue)
          and is_worth(pattern, pattern.pull(scrap, blue), floor)
          and pattern.can_pull(scrap, :red, red)
          and is_worth(pattern, pattern.pull(scrap, red), ceiling) {
        floor + 1 < ceiling
      }
    }
  } by {
    theory.blue_leaves_less_than_red(pattern, scrap, blue, red, floor, ceiling)
    theory.few_stitches_make_a_coarse_worth(
      pattern,
      pattern.pull(scrap, blue),
      floor,
      max_solved_stitches - 1,
    )
    theory.few_stitches_make_a_coarse_worth(
      pattern,
      pattern.pull(scrap, red),
      ceiling,
      max_solved_stitches - 1,
    )
    worth.coarse_numbers_leave_room(floor, ceiling)
  }
}

proof fn the_simplest_is_the_worth(pattern: Pattern, scrap: Shape, best: BestPulls, value: Worth) {
  require every stitch: Stitch {
    if scrap.has(stitch) { is_no_better(pattern, scrap, stitch, best) }
  }

  require is_reached(pattern, scrap, :blue, best.blue), is_reached(pattern, scrap, :red, best.red)
  require worth.has_room(best.blue, best.red), value == worth.simplest_between(best.blue, best.red)
  claim is_worth(pattern, scrap, value)

  prove value.abs() <= scrap.size() * worth.whole_move

  worth.grain_ignores_sign(value)

  prove if worth.has_simpler_below(value) { theory.has_cheap_pull(pattern, scrap, value, :blue) }
  prove if worth.has_simpler_below(-value) { theory.has_cheap_pull(pattern, scrap, value, :red) }
}

// Scraps only shrink and fall apart, so once they're all small they stay small.
proof fn parts_stay_solvable(pattern: Pattern, part: Shape, whole: Shape) {
  require part.is_part_of(whole), is_solvable(pattern, whole)
  claim is_solvable(pattern, part)
}

pub proof fn stays_solvable(pattern: Pattern, shape: Shape, stitch: Stitch) {
  claim if is_solvable(pattern, shape) { is_solvable(pattern, pattern.pull(shape, stitch)) } by {
    fabric.a_pull_adds_nothing(pattern, shape, stitch)
  }
}

proof fn small_shapes_are_solvable(pattern: Pattern, shape: Shape) {
  claim if shape.size() <= 40 { is_solvable(pattern, shape) }

  prove every piece: Shape {
    if piece.is_part_of(shape) { piece.size() <= shape.size() }
  } by {
    fabric.a_part_is_no_larger(piece, shape)
  }
}

// Splitting off one scrap at a time finds any piece that's too large, and mistakes nothing for one.
proof fn solvable_scrap_by_scrap(pattern: Pattern, shape: Shape) {
  spec scrap = pattern.split(shape).0
  spec rest = pattern.split(shape).1
  claim if shape.is_empty() { is_solvable(pattern, shape) }
  claim is_solvable(pattern, shape) == (scrap.size() <= 40 and is_solvable(pattern, rest))

  fabric.empty_means_no_stitch(shape)
  small_shapes_are_solvable(pattern, shape)
  small_shapes_are_solvable(pattern, scrap)
  prove scrap.is_part_of(shape) and rest.is_part_of(shape)
  if is_solvable(pattern, shape) { parts_stay_solvable(pattern, rest, shape) }
  prove every piece: Shape {
    if piece.is_part_of(shape) and pattern.is_one_piece(piece) {
      piece.is_part_of(scrap) or piece.is_part_of(rest)
    }
  } by {
    fabric.a_piece_is_on_one_side(pattern, piece, shape)
  }
}

proof fn a_strip_is_small(shape: Shape, first: Int, end: Int) {
  require 0 <= first <= end <= fabric.max_columns, end - first <= strip_columns
  claim is_small(shape.within(fabric.column_range(first, end)))

  spec columns = fabric.column_range(first, end)
  prove every row in 0..fabric.max_rows {
    (shape.rows[row] & columns).count_ones() <= strip_columns
  }
}
