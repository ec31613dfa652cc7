// What fabric is worth, counted in spare moves. Every worth in this game is a fraction whose
// denominator is a power of two, so a fixed-point number holds it with no rounding.

import ./fabric

part proofs/worth

// A scrap of n stitches needs at most n - 1 of these.
pub const fraction_bits = 40

// One spare move.
pub const whole_move = 1 << fraction_bits

// Nothing is worth more than a move for each stitch.
pub const max_worth = fabric.max_rows * fabric.max_columns * whole_move

// A multiple of 1 / whole_move. It's positive if it favors blue, and negative if it favors red.
pub type Worth = Int

// The gap between a worth and the simpler numbers on either side of it: 1/8 for 3/8, and a whole
// move for a whole number.
pub spec fn grain(worth: Worth) -> Int {
  claim 1 <= result <= whole_move

  bits = (worth & (whole_move - 1)) | whole_move
  bits & ~(bits - 1)
}

// Whether some simpler number is below this one. If so, it's only the simplest above a limit that
// rules that one out.
pub spec fn has_simpler_below(worth: Worth) -> Bool { worth > 0 or grain(worth) < whole_move }

// Both limits are worths that fabric could have, and some Worth is strictly between them.
pub spec fn has_room(low: Worth?, high: Worth?) -> Bool {
  (low else 0).abs() <= max_worth
    and (high else 0).abs() <= max_worth
    and if low is some(floor) and high is some(ceiling) { floor + 1 < ceiling }
}

// Returns the simplest number that's above `low` and below `high`: the whole number nearest to zero
// if one fits, and otherwise the fraction with the smallest denominator. A missing limit allows
// anything.
pub fn simplest_between(low: Worth?, high: Worth?) -> Worth {
  proved require has_room(low, high)
  claim never panics
  claim if low is some(floor) { floor < result }
  claim if high is some(ceiling) { result < ceiling }
  claim if has_simpler_below(result) { low is some(floor) and floor >= result - grain(result) }
  claim if has_simpler_below(-result) {
    high is some(ceiling) and ceiling <= result + grain(result)
  }

  if low is some(floor) and floor >= 0 { return simplest_above(floor, high) }
  if high is some(ceiling) and ceiling <= 0 {
    return -simplest_above(-ceiling, low.map(floor => -floor))
  }

  0
}

// Tries the next whole number, then the next half, the next quarter and so on.
fn simplest_above(low: Worth, high: Worth?) -> Worth {
  require 0 <= low <= max_worth
  proved require if high is some(ceiling) { low + 1 < ceiling }
  claim result - grain(result) <= low < result
  claim if high is some(ceiling) { result < ceiling }
  claim if grain(result) < whole_move {
    high is some(ceiling) and ceiling <= result + grain(result)
  }

  var step = whole_move
  while step > 0 {
    invariant 0 < step <= whole_move and step & (step - 1) == 0
    invariant if step < whole_move {
      high is some(ceiling) and ceiling <= (low | (2 * step - 1)) + 1
    }

    next = (low | (step - 1)) + 1
    if high is none or high is some(ceiling) and next < ceiling { return next }
    step /= 2
  }

  panic("a number fits between the best pulls of every scrap that's small enough to solve")
}

// Writes a worth's size exactly and without its sign, as in "2", "3/8" or "1 1/2".
pub fn fraction_text(worth: Worth) -> Text {
  whole = worth.abs() / whole_move
  part = worth.abs() % whole_move
  if part == 0 { return "{whole}" }
  common = part.gcd(whole_move)
  fraction = "{part / common}/{whole_move / common}"
  if whole == 0 { fraction } else { "{whole} {fraction}" }
}

// Writes a worth's size to two decimal places and without its sign.
pub fn decimal_text(worth: Worth) -> Text { (F64(worth.abs()) / F64(whole_move)).to_fixed(2) }
