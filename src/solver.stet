// Works out what fabric is worth. A scrap is worth the simplest number between what blue's best
// pull leaves and what red's best pull leaves, and separate scraps add up.
import ./fabric { Color, Pattern, Shape, Stitch }
import ./theory { costs_up_to, favor, is_worth }
import ./worth { Worth }

part proofs/solver

// The most stitches in a scrap that's small enough to solve. It can't be more than
// worth.fraction_bits + 1, or a scrap's worth might be too fine to hold.
pub const max_solved_stitches = 40

// A strip this many columns wide is small, however long it is.
pub const strip_columns = max_solved_stitches / fabric.max_rows

// Each column of an estimate adds the difference between two exact worths. Real estimates are far
// below this limit, which only has to rule out overflow.
const max_estimate = fabric.max_columns * 2 * worth.max_worth

const max_appraisal = fabric.max_rows * fabric.max_columns * max_estimate

pub data Appraisal { worth: Worth, is_exact: Bool } where -max_appraisal <= worth <= max_appraisal

// The most that a pull by blue can leave, and the least that a pull by red can. Each is none if
// that color has no stitch.
data BestPulls { blue: Worth?, red: Worth? }

// Remembers every scrap that it has solved, since the same ones come up throughout a game.
pub type Solver { pub readonly pattern: Pattern, solved: Map<Shape, Worth> }
  claim every scrap, value in @solved { is_worth(@pattern, scrap, value) }
  claim every method { @pattern == old @pattern }

pub fn Solver.new(pattern: Pattern) -> Solver { Solver { pattern, solved: Map() } }

pub fn is_small(scrap: Shape) -> Bool { scrap.size() <= max_solved_stitches }

// Every scrap of the shape is small: no part of it that holds together has over 40 stitches.
pub spec fn is_solvable(pattern: Pattern, shape: Shape) -> Bool {
  opaque

  every piece: Shape {
    if piece.is_part_of(shape) and pattern.is_one_piece(piece) { piece.size() <= 40 }
  }
}

// Adds up the worths of a shape's scraps. The total is exact only if every scrap is small.
pub fn Solver.appraise(edit self, shape: Shape) -> Appraisal {
  decreases shape.size()
  claim result.worth.abs() <= shape.size() * max_estimate
  claim result.is_exact == is_solvable(@pattern, shape)
  claim if result.is_exact { is_worth(@pattern, shape, result.worth) }

  proof theory.scraps_add_up(@pattern, shape)
  proof solvable_scrap_by_scrap(@pattern, shape)
  if shape.is_empty() { return Appraisal { worth: 0, is_exact: true } }
  (scrap, rest) = @pattern.split(shape)
  proof fabric.splitting_makes_progress(@pattern, shape)
  first = if is_small(scrap) { @solve_scrap(scrap) } else { @estimate(scrap) }
  others = @appraise(rest)
  Appraisal { worth: first + others.worth, is_exact: is_small(scrap) and others.is_exact }
}

// Estimates a large scrap from overlapping strips, which are solved exactly. Each column counts for
// what it adds to its nearest neighbors on the left, so only the effects of farther ones are
// missed.
fn Solver.estimate(edit self, scrap: Shape) -> Worth {
  claim result.abs() <= max_estimate

  var total = 0
  for column in 0..fabric.max_columns {
    invariant total.abs() <= column * 2 * worth.max_worth

    first = max(column + 1 - strip_columns, 0)
    proof a_strip_is_small(scrap, first, column + 1)
    proof a_strip_is_small(scrap, first, column)
    with_column = @solve(scrap.within(fabric.column_range(first, column + 1)))
    without_column = @solve(scrap.within(fabric.column_range(first, column)))
    total += with_column - without_column
  }

  total
}

// Returns the exact worth of a small shape, which may be in several scraps.
fn Solver.solve(edit self, shape: Shape) -> Worth {
  proved require is_small(shape)
  decreases 3 * shape.size() + 2
  claim is_worth(@pattern, shape, result)

  proof theory.scraps_add_up(@pattern, shape)
  if shape.is_empty() { return 0 }
  (scrap, rest) = @pattern.split(shape)
  proof fabric.sizes_add_up(shape, @pattern.through_first_scrap(shape))
  proof fabric.splitting_makes_progress(@pattern, shape)
  @solve_scrap(scrap) + @solve(rest)
}

fn Solver.solve_scrap(edit self, scrap: Shape) -> Worth {
  proved require is_small(scrap)
  decreases 3 * scrap.size() + 1
  claim is_worth(@pattern, scrap, result)

  if @solved.get(scrap) is some(known) { return known }
  best = @best_pulls(scrap)
  proof the_best_pulls_leave_room(@pattern, scrap, best.blue, best.red)
  found = worth.simplest_between(best.blue, best.red)
  proof the_simplest_is_the_worth(@pattern, scrap, best, found)
  @solved[scrap] = found
  found
}

// Tries every pull in a small scrap.
fn Solver.best_pulls(edit self, scrap: Shape) -> BestPulls {
  proved require is_small(scrap)
  decreases 3 * scrap.size()
  claim every stitch: Stitch {
    if scrap.has(stitch) { is_no_better(@pattern, scrap, stitch, result) }
  }

  claim is_reached(@pattern, scrap, :blue, result.blue)
    and is_reached(@pattern, scrap, :red, result.red)

  var blue: Worth? = none, red: Worth? = none
  stitches = scrap.stitches()
  for at, stitch in stitches {
    invariant every done in stitches[..at] {
      is_no_better(@pattern, scrap, done, BestPulls { blue, red })
    }

    left = @solve(@pattern.pull(scrap, stitch))
    match @pattern.color_of(stitch) {
      :blue => blue = max(left, blue else left)
      :red => red = min(left, red else left)
    }
  }

  BestPulls { blue, red }
}
