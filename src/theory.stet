// The game theory that the solver rests on. None of this runs. It defines who can force a win and
// what an exact worth is, and proves that worths add up and that their sign names the winner.
import ./fabric { Color, Columns, Pattern, Shape, Stitch }
import ./worth { grain, has_simpler_below, max_worth, whole_move }

// The player who pulls next can force a win if some pull of theirs leaves the other player unable
// to. So a player with nothing to pull can't.
pub spec fn can_force_win(pattern: Pattern, shape: Shape, mover: Color) -> Bool {
  decreases shape.size()

  any stitch: Stitch {
    pattern.can_pull(shape, mover, stitch)
      and not can_force_win(pattern, pattern.pull(shape, stitch), mover.other())
  }
}

// A worth from one player's side.
pub spec fn favor(player: Color, value: Int) -> Int {
  if player is :blue { value } else { -value }
}

// Conway's rule: a shape is worth the simplest number that's above whatever blue's pulls leave, and
// below whatever red's pulls leave. So every pull costs its player something, and each simpler
// number nearby is ruled out by a pull that costs no more than the gap to it.
pub spec fn is_worth(pattern: Pattern, shape: Shape, value: Int) -> Bool {
  decreases (shape.size(), 2)

  value.abs() <= shape.size() * whole_move
    and (every stitch: Stitch {
      if shape.has(stitch) { costs_up_to(pattern, shape, value, stitch, 2 * max_worth) }
    })
    and every player: Color {
      if has_simpler_below(favor(player, value)) { has_cheap_pull(pattern, shape, value, player) }
    }
}

pub spec fn has_cheap_pull(pattern: Pattern, shape: Shape, value: Int, player: Color) -> Bool {
  decreases (shape.size(), 1)

  any stitch: Stitch {
    pattern.color_of(stitch) == player and costs_up_to(pattern, shape, value, stitch, grain(value))
  }
}

// If a shape is worth `value`, this pull costs its player something, but no more than `most`.
pub spec fn costs_up_to(
  pattern: Pattern,
  shape: Shape,
  value: Int,
  stitch: Stitch,
  most: Int,
) -> Bool {
  decreases (shape.size(), 0)

  shape.has(stitch) and any left in -max_worth..=max_worth {
    is_worth(pattern, pattern.pull(shape, stitch), left)
      and 0 < favor(pattern.color_of(stitch), value - left) <= most
  }
}

// Whoever is ahead wins, and at zero whoever pulls next loses.
pub proof fn the_sign_names_the_winner(pattern: Pattern, shape: Shape, value: Int, mover: Color) {
  require is_worth(pattern, shape, value)
  decreases shape.size()
  claim can_force_win(pattern, shape, mover) == (favor(mover, value) > 0)

  worth.grain_is_at_most_the_worth(value)
  prove every stitch: Stitch {
    every left in -max_worth..=max_worth {
      if shape.has(stitch) and is_worth(pattern, pattern.pull(shape, stitch), left) {
        can_force_win(pattern, pattern.pull(shape, stitch), mover.other())
          == (favor(mover, left) < 0)
      }
    }
  } by {
    the_sign_names_the_winner(pattern, pattern.pull(shape, stitch), left, mover.other())
  }
}

// Having to pull never helps. If blue can force a win by pulling next, it still can after any pull
// of red's. This needs no worths, so it holds for scraps of any size.
pub proof fn a_red_pull_spoils_no_win(pattern: Pattern, shape: Shape, red: Stitch) {
  require can_force_win(pattern, shape, :blue), pattern.can_pull(shape, :red, red)
  decreases (shape.size(), 1)
  claim can_force_win(pattern, pattern.pull(shape, red), :blue)

  prove every blue: Stitch {
    if pattern.can_pull(shape, :blue, blue)
        and not can_force_win(pattern, pattern.pull(shape, blue), :red) {
      can_force_win(pattern, pattern.pull(shape, red), :blue)
    }
  } by {
    a_winning_pull_can_wait(pattern, shape, blue, red)
  }
}

// Blue answers with the pull that it would have won by, unless red's has already unraveled that.
proof fn a_winning_pull_can_wait(pattern: Pattern, shape: Shape, blue: Stitch, red: Stitch) {
  require pattern.can_pull(shape, :blue, blue), pattern.can_pull(shape, :red, red)
  require not can_force_win(pattern, pattern.pull(shape, blue), :red)
  decreases (shape.size(), 0)
  claim can_force_win(pattern, pattern.pull(shape, red), :blue)

  spec after_blue = pattern.pull(shape, blue)
  spec after_red = pattern.pull(shape, red)
  spec after_both = pattern.pull(after_blue, red)
  fabric.pulls_commute(pattern, shape, blue, red)

  // Two stitches can't each hang from the other.
  prove after_blue.has(red) or after_red.has(blue)
  if not after_blue.has(red) {
    fabric.a_missing_stitch_takes_nothing(pattern, after_blue, red)
  } else if not after_red.has(blue) {
    // Red's pull leaves just what both would have left, where blue wins.
    fabric.a_missing_stitch_takes_nothing(pattern, after_red, blue)
  } else {
    prove every next: Stitch {
      if pattern.can_pull(after_both, :red, next) {
        can_force_win(pattern, pattern.pull(after_both, next), :blue)
      }
    } by {
      a_red_pull_spoils_no_win(pattern, after_both, next)
    }

    prove not can_force_win(pattern, after_both, :red)
  }
}

// A shape has only one exact worth.
pub proof fn a_worth_is_unique(pattern: Pattern, shape: Shape, a: Int, b: Int) {
  require is_worth(pattern, shape, a), is_worth(pattern, shape, b)
  decreases (shape.size(), 1)
  claim a == b

  if a != b {
    spec low = min(a, b)
    spec high = max(a, b)
    worth.one_is_simpler(low, high)
    if has_simpler_below(high) and low <= high - grain(high) {
      a_cheap_pull_fixes_a_worth(pattern, shape, high, low, :blue)
    } else {
      a_cheap_pull_fixes_a_worth(pattern, shape, low, high, :red)
    }
  }
}

proof fn a_cheap_pull_fixes_a_worth(
  pattern: Pattern,
  shape: Shape,
  value: Int,
  other: Int,
  player: Color,
) {
  require has_cheap_pull(pattern, shape, value, player), is_worth(pattern, shape, other)
  decreases (shape.size(), 0)
  claim favor(player, value - other) < grain(value)

  prove every stitch: Stitch {
    every left in -max_worth..=max_worth {
      if pattern.can_pull(shape, player, stitch)
          and is_worth(pattern, pattern.pull(shape, stitch), left) {
        favor(player, other - left) > 0
      }
    }
  } by {
    prove every same in -max_worth..=max_worth {
      if is_worth(pattern, pattern.pull(shape, stitch), same) { same == left }
    } by {
      a_worth_is_unique(pattern, pattern.pull(shape, stitch), same, left)
    }
  }
}

// Whatever blue can leave is worth less than whatever red can. That's why every shape is worth a
// number, and no pull is ever urgent: making both pulls leaves something in between.
pub proof fn blue_leaves_less_than_red(
  pattern: Pattern,
  shape: Shape,
  blue: Stitch,
  red: Stitch,
  low: Int,
  high: Int,
) {
  require pattern.can_pull(shape, :blue, blue), is_worth(pattern, pattern.pull(shape, blue), low)
  require pattern.can_pull(shape, :red, red), is_worth(pattern, pattern.pull(shape, red), high)
  claim low < high

  spec after_blue = pattern.pull(shape, blue)
  spec after_red = pattern.pull(shape, red)
  spec after_both = pattern.pull(after_blue, red)
  fabric.pulls_commute(pattern, shape, blue, red)

  // Two stitches can't each hang from the other.
  prove after_blue.has(red) or after_red.has(blue)
  if not after_blue.has(red) {
    fabric.a_missing_stitch_takes_nothing(pattern, after_blue, red)
    every_pull_costs(pattern, after_red, high, blue, low)
  } else if not after_red.has(blue) {
    every_pull_costs(pattern, after_blue, low, red, high)
  } else {
    prove costs_up_to(pattern, after_blue, low, red, 2 * max_worth)
    prove every between in -max_worth..=max_worth {
      if is_worth(pattern, after_both, between) { between < high }
    } by {
      every_pull_costs(pattern, after_red, high, blue, between)
    }
  }
}

proof fn every_pull_costs(pattern: Pattern, shape: Shape, value: Int, stitch: Stitch, left: Int) {
  require is_worth(pattern, shape, value), shape.has(stitch)
  require is_worth(pattern, pattern.pull(shape, stitch), left)
  claim favor(pattern.color_of(stitch), value - left) > 0

  prove every same in -max_worth..=max_worth {
    if is_worth(pattern, pattern.pull(shape, stitch), same) { same == left }
  } by {
    a_worth_is_unique(pattern, pattern.pull(shape, stitch), same, left)
  }
}

// Each stitch can at most halve a worth's grain, so a small scrap's worth fits in a Worth.
pub proof fn few_stitches_make_a_coarse_worth(
  pattern: Pattern,
  shape: Shape,
  value: Int,
  most: Int,
) {
  require is_worth(pattern, shape, value), shape.size() <= most <= worth.fraction_bits
  decreases most
  claim grain(value) >= whole_move >> most

  if grain(value) < whole_move {
    prove has_cheap_pull(pattern, shape, value, :blue)
      and has_cheap_pull(pattern, shape, value, :red)
    spec coarse = whole_move >> (most - 1)
    prove every stitch: Stitch {
      every left in -max_worth..=max_worth {
        if shape.has(stitch) and is_worth(pattern, pattern.pull(shape, stitch), left) {
          grain(left) >= coarse
        }
      }
    } by {
      few_stitches_make_a_coarse_worth(pattern, pattern.pull(shape, stitch), left, most - 1)
    }

    prove every low in -max_worth..=max_worth {
      every high in -max_worth..=max_worth {
        if 0 < value - low <= grain(value)
            and 0 < high - value <= grain(value)
            and grain(low) >= coarse
            and grain(high) >= coarse {
          coarse <= 2 * grain(value)
        }
      }
    } by {
      // Each side has a pull that leaves something within a grain of the worth.
      worth.a_neighbor_is_nearly_as_fine(low, value, high)
    }
  }
}

// Nothing is worth zero, and anything else is worth its first scrap plus the rest.
pub proof fn scraps_add_up(pattern: Pattern, shape: Shape) {
  spec parts = pattern.split(shape)
  claim if shape.is_empty() { is_worth(pattern, shape, 0) }
  claim every first: Int {
    every others: Int {
      if is_worth(pattern, parts.0, first) and is_worth(pattern, parts.1, others) {
        is_worth(pattern, shape, first + others)
      }
    }
  } by {
    worths_add_up(pattern, shape, pattern.through_first_scrap(shape), first, others)
  }

  fabric.empty_means_no_stitch(shape)

  // This is what lets worths_add_up apply to the place where the shape is split.
  fabric.the_first_scrap_is_loose(pattern, shape)
}

// Parts that no cable ties together are worth their sum.
proof fn worths_add_up(
  pattern: Pattern,
  shape: Shape,
  columns: Columns,
  inside: Int,
  outside: Int,
) {
  require pattern.is_loose(shape, columns)
  require is_worth(pattern, shape.within(columns), inside)
  require is_worth(pattern, shape.within(~columns), outside)
  decreases (shape.size(), 2)
  claim is_worth(pattern, shape, inside + outside)

  spec sum = inside + outside
  fabric.sizes_add_up(shape, columns)
  fabric.the_rest_is_loose(pattern, shape, columns)
  worth.a_sum_is_no_finer(inside, outside)
  prove every stitch: Stitch {
    if shape.has(stitch) { costs_up_to(pattern, shape, sum, stitch, 2 * max_worth) }
  } by {
    if fabric.has_column(columns, stitch.column) {
      a_pull_costs_the_same(
        pattern,
        shape,
        columns,
        inside,
        outside,
        stitch,
        2 * max_worth,
        2 * max_worth,
      )
    } else {
      a_pull_costs_the_same(
        pattern,
        shape,
        ~columns,
        outside,
        inside,
        stitch,
        2 * max_worth,
        2 * max_worth,
      )
    }
  }

  // The pull that rules out a simpler sum comes from the finer part, or else from one that's ahead.
  prove every player: Color {
    if has_simpler_below(favor(player, sum)) { has_cheap_pull(pattern, shape, sum, player) }
  } by {
    if grain(inside) <= grain(outside) and has_simpler_below(favor(player, inside)) {
      a_cheap_pull_stays_cheap(pattern, shape, columns, inside, outside, player)
    } else {
      a_cheap_pull_stays_cheap(pattern, shape, ~columns, outside, inside, player)
    }
  }
}

proof fn a_cheap_pull_stays_cheap(
  pattern: Pattern,
  shape: Shape,
  columns: Columns,
  inside: Int,
  outside: Int,
  player: Color,
) {
  require pattern.is_loose(shape, columns)
  require has_cheap_pull(pattern, shape.within(columns), inside, player)
  require is_worth(pattern, shape.within(~columns), outside)
  require grain(inside) <= grain(inside + outside)
  decreases (shape.size(), 1)
  claim has_cheap_pull(pattern, shape, inside + outside, player)

  prove every stitch: Stitch {
    if costs_up_to(pattern, shape.within(columns), inside, stitch, grain(inside)) {
      shape.has(stitch)
        and costs_up_to(pattern, shape, inside + outside, stitch, grain(inside + outside))
    }
  } by {
    a_pull_costs_the_same(
      pattern,
      shape,
      columns,
      inside,
      outside,
      stitch,
      grain(inside),
      grain(inside + outside),
    )
  }
}

proof fn a_pull_costs_the_same(
  pattern: Pattern,
  shape: Shape,
  columns: Columns,
  inside: Int,
  outside: Int,
  stitch: Stitch,
  most: Int,
  limit: Int,
) {
  require pattern.is_loose(shape, columns), most <= limit
  require costs_up_to(pattern, shape.within(columns), inside, stitch, most)
  require is_worth(pattern, shape.within(~columns), outside)
  decreases (shape.size(), 0)
  claim costs_up_to(pattern, shape, inside + outside, stitch, limit)

  fabric.has_within(shape, columns, stitch)
  fabric.a_pull_stays_within(pattern, shape, columns, stitch)
  prove every left in -max_worth..=max_worth {
    if is_worth(pattern, pattern.pull(shape.within(columns), stitch), left) {
      is_worth(pattern, pattern.pull(shape, stitch), left + outside)
        and (left + outside).abs() <= max_worth
    }
  } by {
    worths_add_up(pattern, pattern.pull(shape, stitch), columns, left, outside)
  }
}
