import ./fabric { Stitch }
import ./knitting { Sweater }
import ./samples { Referee, drawn, random_sweater }
import ./worth { whole_move }

fn eighths_in(drawing: Str) -> Int {
  sweater = drawn(drawing)
  var solver = Solver(sweater.pattern)
  found = solver.solve(sweater.shape) * 8
  expect found % whole_move == 0
  found / whole_move
}

test "single columns have the values of Hackenbush stalks" {
  expect eighths_in(".") == 0
  expect eighths_in("# / # / #") == 24
  expect eighths_in("# / o") == 4
  expect eighths_in("# / o / #") == 6
  expect eighths_in("# / o / o / #") == 3
  expect eighths_in("o / o / # / #") == -10
}

test "separate scraps add up" { expect eighths_in("# # o / o o .") == 0 }

test "a cable changes a worth" {
  expect eighths_in("# o / o o") == -12
  expect eighths_in("#xo / o o") == -6  // Blue can leave -1 at best, and red -1/2.
}

// Adds a loose column that's worth exactly `target`, by Berlekamp's rule: a stitch is a whole move
// until the color first changes, and from there on each is half of the one above.
fn with_stalk(sweater: Sweater, column: Int, target: Worth) -> Sweater {
  var grown = sweater, sum = 0, step = whole_move, has_turned = false, row = 0
  while sum != target {
    is_blue = sum < target
    if is_blue != (target > 0) { has_turned = true }
    if has_turned { step /= 2 }
    sum += if is_blue { step } else { -step }
    grown.shape.add(Stitch { row, column })
    if is_blue { grown.pattern.blue.add(Stitch { row, column }) }
    row += 1
  }

  grown
}

test "fabric and the opposite of its worth cancel out, so whoever starts loses" (seed: Int) {
  sweater = random_sweater(seed, 3, 3)
  var solver = Solver(sweater.pattern)
  far_column = if sweater.shape.columns() < 256 { 15 } else { 0 }
  balanced = with_stalk(sweater, far_column, -solver.solve(sweater.shape))
  var referee = Referee(balanced.pattern)
  expect not referee.mover_wins(balanced.shape, :blue)
  expect not referee.mover_wins(balanced.shape, :red)
}

test "a worth's sign says who wins" (seed: Int) {
  sweater = random_sweater(seed, 5, 4)
  var solver = Solver(sweater.pattern), referee = Referee(sweater.pattern)
  found = solver.solve(sweater.shape)
  expect referee.mover_wins(sweater.shape, :blue) == (found > 0)
  expect referee.mover_wins(sweater.shape, :red) == (found < 0)
}

test "a scrap of 40 stitches is solved, and one of 41 is estimated" {
  forty = "#xo #xo # / o #xo #xo / " + "# o o # o / ".repeat(6)
  for (drawing, is_exact) in [(forty, true), (forty + "#", false)] {
    sweater = drawn(drawing)
    var solver = Solver(sweater.pattern)
    expect sweater.pattern.scraps(sweater.shape).size == 1
    expect solver.appraise(sweater.shape).is_exact == is_exact
  }
}

test "any number of small scraps add up to an exact total" {
  sweater = drawn("# # # # # # o o / ".repeat(10))
  var solver = Solver(sweater.pattern)
  expect solver.appraise(sweater.shape) == Appraisal { worth: 40 * whole_move, is_exact: true }
}

test "one large scrap makes the total an estimate" {
  sweater = drawn("o #x# #x# # o / . # #x# #x# / " + ". # # # # # / ".repeat(8))
  var solver = Solver(sweater.pattern)
  expect solver.appraise(sweater.shape) == Appraisal { worth: 48 * whole_move, is_exact: false }
}

test "estimates are close to the truth on average" {
  var error = 0
  for seed in 0..40 {
    sweater = random_sweater(seed, 7, 5)
    var solver = Solver(sweater.pattern)
    error += (solver.estimate(sweater.shape) - solver.solve(sweater.shape)).abs()
  }

  expect error / 40 < whole_move / 10
}
