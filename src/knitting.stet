// Knits a sweater from a seed.
import random
import ./fabric { Color, Pattern, Shape, Stitch }
import ./solver { Solver }
import ./worth { whole_move }

// Each size lists the lengths of its columns, from the left cuff to the middle.
pub table Fit | half: [Int] {
  baby        | [2, 4, 4, 4]
  child       | [3, 3, 7, 7, 7, 7]
  adult       | [3, 4, 4, 9, 9, 9, 9, 9]
}

// The rows near the shoulders.
const yoke_rows = 3

// Blue's head start, in whole spare moves. A fraction of a move always comes on top of it.
pub type Edge = Int where 0 <= it <= 3

pub data Sweater { pattern: Pattern, shape: Shape }

// A random sweater often favors one side by several moves, and plays itself. So this dyes one of
// the leading side's stitches the other color, until blue has the right edge as far as the solver
// can tell.
pub fn knit(seed: Int, fit: Fit, edge: Edge) -> Sweater uses nothing {
  claim not result.shape.is_empty()

  var rng = random.new(seed)
  lengths = fit.half + fit.half.reversed()
  shape = outline(lengths)
  var pattern = Pattern { blue: dye(edit rng, shape), cables: cross_cables(edit rng, lengths) }
  loop {
    var solver = Solver(pattern)
    fraction = solver.appraise(shape).worth - edge * whole_move
    if whole_move / 4 <= fraction <= 3 * whole_move / 4 { return Sweater { pattern, shape } }
    leader: Color = if fraction > whole_move / 2 { :blue } else { :red }
    stitch = rng.choice(pattern.pulls(shape, leader)) else panic("the leading side has a stitch")
    pattern.blue.rows[stitch.row] ^= u16(1) << stitch.column
  }
}

fn outline(lengths: [Int]) -> Shape {
  var shape = Shape.empty()
  for column, length in lengths {
    for row in 0..length { shape.add(Stitch { row, column }) }
  }

  shape
}

// Chooses half of each row's stitches to be blue.
fn dye(edit rng: random.Rng, shape: Shape) -> Shape {
  var blue = Shape.empty()
  for row in shape.stitches().chunks_by(stitch => stitch.row) {
    for stitch in rng.sample(row, row.size / 2) { blue.add(stitch) }
  }

  blue
}

// Ties each column to the next, so that the sweater starts in one piece. Each pair is crossed near
// the shoulders, which makes it come apart gradually, and a long pair is crossed again lower down.
// The two halves mirror each other, and no stitch is in two cables.
fn cross_cables(edit rng: random.Rng, lengths: [Int]) -> Shape {
  var cables = Shape.empty(), rows = List<Int>()
  for column in reverse 0..lengths.size / 2 {
    // A cable needs a stitch to hang from it, in at least one of its columns.
    depth = min(lengths[column], lengths[column + 1] - 1)
    free = List.filled_by(depth, row => row).filter(row => not rows.has(row))
    high = rng.sample(free.filter(row => row < yoke_rows), 1)
    rows = high + rng.sample(free.filter(row => row >= yoke_rows), 1)
    for row in rows {
      cables.add(Stitch { row, column })
      cables.add(Stitch { row, column: lengths.size - 2 - column })
    }
  }

  cables
}
