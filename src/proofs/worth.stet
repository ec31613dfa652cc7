part of worth

proof fn next_multiple(low: Worth, step: Int) {
  require 0 <= low <= max_worth, 0 < step <= whole_move, step & (step - 1) == 0

  spec next = (low | (step - 1)) + 1
  claim next - step <= low < next by bits
  claim grain(next) >= step by bits
  claim (low | (2 * step - 1)) + 1 <= next + step by bits
  claim (step / 2) & (step / 2 - 1) == 0 by bits
}

pub proof fn grain_ignores_sign(worth: Worth) {
  about grain(-worth)

  require -2 * max_worth <= worth <= 2 * max_worth

  claim grain(-worth) == grain(worth) by bits
}

pub proof fn grain_is_at_most_the_worth(worth: Worth) {
  require -max_worth <= worth <= max_worth
  claim worth == 0 or grain(worth) <= worth.abs() by bits
  claim grain(0) == whole_move
}

pub proof fn a_sum_is_no_finer(a: Worth, b: Worth) {
  require -max_worth <= a <= max_worth, -max_worth <= b <= max_worth
  claim grain(a + b) >= min(grain(a), grain(b)) by bits
}
