// Works out what fabric is worth. A scrap is worth the simplest number between what blue's best
// pull leaves and what red's best pull leaves, and separate scraps add up.
import ./fabric { Pattern, Shape }
import ./worth { Worth }

// The most stitches in a scrap that's small enough to solve. It can't be more than
// worth.fraction_bits + 1, or a scrap's worth might be too fine to hold.
pub const max_solved_stitches = 40

// The most that a pull by blue can leave, and the least that a pull by red can. Each is none if
// that color has no stitch.
pub data BestPulls { blue: Worth?, red: Worth? }

// Remembers every scrap that it has solved, since the same ones come up throughout a game.
pub type Solver { pub readonly pattern: Pattern, solved: Map<Shape, Worth> }

pub fn Solver.new(pattern: Pattern) -> Solver { Solver { pattern, solved: Map() } }

pub fn is_small(scrap: Shape) -> Bool { scrap.size() <= max_solved_stitches }

// Returns the exact worth of a shape whose scraps are all small.
fn Solver.solve(edit self, shape: Shape) -> Worth {
  if shape.is_empty() { return 0 }
  (scrap, rest) = @pattern.split(shape)
  @solve_scrap(scrap) + @solve(rest)
}

fn Solver.solve_scrap(edit self, scrap: Shape) -> Worth {
  if @solved.get(scrap) is some(known) { return known }
  best = @best_pulls(scrap)
  found = worth.simplest_between(best.blue, best.red)
  @solved[scrap] = found
  found
}

// Tries every pull in a small scrap.
pub fn Solver.best_pulls(edit self, scrap: Shape) -> BestPulls {
  var blue: Worth? = none, red: Worth? = none
  for stitch in scrap.stitches() {
    left = @solve(@pattern.pull(scrap, stitch))
    match @pattern.color_of(stitch) {
      :blue => blue = max(left, blue else left)
      :red => red = min(left, red else left)
    }
  }

  BestPulls { blue, red }
}
