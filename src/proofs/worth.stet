part of worth

pub proof fn grain_ignores_sign(worth: Worth) {
  about grain(-worth)

  require -2 * max_worth <= worth <= 2 * max_worth

  claim grain(-worth) == grain(worth) by bits
}

pub proof fn grain_is_at_most_the_worth(worth: Worth) {
  require -max_worth <= worth <= max_worth
  claim worth == 0 or grain(worth) <= worth.abs() by bits
  claim grain(0) == whole_move
}

pub proof fn a_sum_is_no_finer(a: Worth, b: Worth) {
  require -max_worth <= a <= max_worth, -max_worth <= b <= max_worth
  claim grain(a + b) >= min(grain(a), grain(b)) by bits
}

// Of two different numbers, one has a simpler neighbor that's no farther away than the other is.
pub proof fn one_is_simpler(low: Worth, high: Worth) {
  require -max_worth <= low < high <= max_worth
  claim has_simpler_below(high) and low <= high - grain(high)
    or has_simpler_below(-low) and low + grain(low) <= high by bits
}

// The numbers that pin a fraction from both sides can't both be much coarser than it is.
pub proof fn a_neighbor_is_nearly_as_fine(low: Worth, value: Worth, high: Worth) {
  require -max_worth <= low < value < high <= max_worth
  require grain(value) < whole_move, value - low <= grain(value), high - value <= grain(value)
  claim min(grain(low), grain(high)) <= 2 * grain(value) by bits
}

pub proof fn coarse_numbers_leave_room(low: Worth, high: Worth) {
  require -max_worth <= low < high <= max_worth, grain(low) >= 2, grain(high) >= 2
  claim low + 1 < high by bits
}
