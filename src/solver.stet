// Works out what fabric is worth. A scrap is worth the simplest number between what blue's best
// pull leaves and what red's best pull leaves, and separate scraps add up.
import ./fabric { Pattern, Shape }
import ./worth { Worth }

// The most stitches in a scrap that's small enough to solve. It can't be more than
// worth.fraction_bits + 1, or a scrap's worth might be too fine to hold.
pub const max_solved_stitches = 40

// A strip this many columns wide is small, however long it is.
pub const strip_columns = max_solved_stitches / fabric.max_rows

pub data Appraisal { worth: Worth, is_exact: Bool }

// The most that a pull by blue can leave, and the least that a pull by red can. Each is none if
// that color has no stitch.
pub data BestPulls { blue: Worth?, red: Worth? }

// Remembers every scrap that it has solved, since the same ones come up throughout a game.
pub type Solver { pub readonly pattern: Pattern, solved: Map<Shape, Worth> }

pub fn Solver.new(pattern: Pattern) -> Solver { Solver { pattern, solved: Map() } }

pub fn is_small(scrap: Shape) -> Bool { scrap.size() <= max_solved_stitches }

// Adds up the worths of a shape's scraps. The total is exact only if every scrap is small.
pub fn Solver.appraise(edit self, shape: Shape) -> Appraisal {
  if shape.is_empty() { return Appraisal { worth: 0, is_exact: true } }
  (scrap, rest) = @pattern.split(shape)
  first = if is_small(scrap) { @solve_scrap(scrap) } else { @estimate(scrap) }
  others = @appraise(rest)
  Appraisal { worth: first + others.worth, is_exact: is_small(scrap) and others.is_exact }
}

// Estimates a large scrap from overlapping strips, which are solved exactly. Each column counts for
// what it adds to its nearest neighbors on the left, so only the effects of farther ones are
// missed.
fn Solver.estimate(edit self, scrap: Shape) -> Worth {
  var total = 0
  for column in 0..fabric.max_columns {
    first = max(column + 1 - strip_columns, 0)
    with_column = @solve(scrap.within(fabric.column_range(first, column + 1)))
    without_column = @solve(scrap.within(fabric.column_range(first, column)))
    total += with_column - without_column
  }

  total
}

// Returns the exact worth of a shape whose scraps are all small.
fn Solver.solve(edit self, shape: Shape) -> Worth {
  if shape.is_empty() { return 0 }
  (scrap, rest) = @pattern.split(shape)
  @solve_scrap(scrap) + @solve(rest)
}

fn Solver.solve_scrap(edit self, scrap: Shape) -> Worth {
  if @solved.get(scrap) is some(known) { return known }
  best = @best_pulls(scrap)
  found = worth.simplest_between(best.blue, best.red)
  @solved[scrap] = found
  found
}

// Tries every pull in a small scrap.
pub fn Solver.best_pulls(edit self, scrap: Shape) -> BestPulls {
  var blue: Worth? = none, red: Worth? = none
  for stitch in scrap.stitches() {
    left = @solve(@pattern.pull(scrap, stitch))
    match @pattern.color_of(stitch) {
      :blue => blue = max(left, blue else left)
      :red => red = min(left, red else left)
    }
  }

  BestPulls { blue, red }
}
