part of worth

pub proof fn grain_ignores_sign(worth: Worth) {
  about grain(-worth)

  require -2 * max_worth <= worth <= 2 * max_worth

  claim grain(-worth) == grain(worth) by bits
}

pub proof fn grain_is_at_most_the_worth(worth: Worth) {
  require -max_worth <= worth <= max_worth
  claim worth == 0 or grain(worth) <= worth.abs() by bits
  claim grain(0) == whole_move
}

pub proof fn a_sum_is_no_finer(a: Worth, b: Worth) {
  require -max_worth <= a <= max_worth, -max_worth <= b <= max_worth
  claim grain(a + b) >= min(grain(a), grain(b)) by bits
}
