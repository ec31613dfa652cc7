// What fabric is worth, counted in spare moves. Every worth in this game is a fraction whose
// denominator is a power of two, so a fixed-point number holds it with no rounding.

// A scrap of n stitches needs at most n - 1 of these.
pub const fraction_bits = 40

// One spare move.
pub const whole_move = 1 << fraction_bits

// A multiple of 1 / whole_move. It's positive if it favors blue, and negative if it favors red.
pub type Worth = Int

// Returns the simplest number that's above `low` and below `high`: the whole number nearest to zero
// if one fits, and otherwise the fraction with the smallest denominator. A missing limit allows
// anything.
pub fn simplest_between(low: Worth?, high: Worth?) -> Worth {
  if low is some(floor) and floor >= 0 { return simplest_above(floor, high) }
  if high is some(ceiling) and ceiling <= 0 {
    return -simplest_above(-ceiling, low.map(floor => -floor))
  }

  0
}

// Tries the next whole number, then the next half, the next quarter and so on.
fn simplest_above(low: Worth, high: Worth?) -> Worth {
  require low >= 0

  var step = whole_move
  while step > 0 {
    next = (low | (step - 1)) + 1
    if high is none or high is some(ceiling) and next < ceiling { return next }
    step /= 2
  }

  panic("a number fits between the best pulls of every scrap that's small enough to solve")
}

// Writes a worth's size exactly and without its sign, as in "2", "3/8" or "1 1/2".
pub fn fraction_text(worth: Worth) -> Text {
  whole = worth.abs() / whole_move
  part = worth.abs() % whole_move
  if part == 0 { return "{whole}" }
  common = part.gcd(whole_move)
  fraction = "{part / common}/{whole_move / common}"
  if whole == 0 { fraction } else { "{whole} {fraction}" }
}

// Writes a worth's size to two decimal places and without its sign.
pub fn decimal_text(worth: Worth) -> Text { (F64(worth.abs()) / F64(whole_move)).to_fixed(2) }
