import ./samples { Referee, drawn, random_sweater }

fn options_in(drawing: Str, player: Color) -> List<Option> {
  sweater = drawn(drawing)
  var solver = Solver(sweater.pattern)
  ranked_options(edit solver, sweater.shape, player)
}

test "a player with no stitch has no options" { expect options_in("# #", :red).is_empty() }

test "a stitch that the other player could unravel is spent before a safe one" {
  options = options_in("o # / . o", :red)
  expect options.map(option => option.stitch.column) == [1, 0]
  expect options.map(option => option.is_certain_win(:red)) == [true, false]
}

test "a certain win comes before an estimate that looks better" {
  // A scrap of 42 stitches. It's still too large after a pull at the hem.
  options = options_in("oxo oxo oxo / o oxo oxo o / " + "o o o o o o / ".repeat(5), :red)
  expect options[0].is_certain_win(:red)
  expect options.any(option => option.leaves.worth < options[0].leaves.worth)
}

test "an estimate is never a certain win" {
  leaves = Appraisal { worth: 99 * worth.whole_move, is_exact: false }
  expect not Option { stitch: Stitch { row: 0, column: 0 }, leaves }.is_certain_win(:blue)
}

test "the certain wins are just the pulls that beat every reply" (seed: Int, player: Color) {
  sweater = random_sweater(seed, 5, 4)
  var solver = Solver(sweater.pattern), referee = Referee(sweater.pattern)
  options = ranked_options(edit solver, sweater.shape, player)
  for option in options {
    left = sweater.pattern.pull(sweater.shape, option.stitch)
    expect option.is_certain_win(player) == not referee.mover_wins(left, player.other())
  }

  expect (options.first() is some(best) and best.is_certain_win(player))
    == referee.mover_wins(sweater.shape, player)
}

test "of equal pulls, the lowest comes first, and then the leftmost" {
  options = options_in("o o o / . o o", :red)
  expect options.first_items(3).map(option => (option.stitch.row, option.stitch.column))
    == [(1, 1), (1, 2), (0, 0)]
}

test "among only estimates or only certain losses, the pull that leaves the best sum comes first" {
  // Two scraps of 42 stitches, so every sum is an estimate.
  large =
    "#xo ox# #xo ox# #xo ox# / o #xo #x# o # oxo #x# o / " + "# o o # o # o # # o # o / ".repeat(5)
  (drawing, player): (Text, Color) =
    each((large, :blue), (large, :red), ("#x# o # / o o # #", :red))
  sweater = drawn(drawing)
  var solver = Solver(sweater.pattern)
  options = ranked_options(edit solver, sweater.shape, player)
  expect not options[0].is_certain_win(player)
  var sums = List<Worth>()
  for option in options {
    sums.push(solver.appraise(sweater.pattern.pull(sweater.shape, option.stitch)).worth)
  }

  expect (if player is :red { sums } else { sums.reversed() }).is_sorted()
  expect sums.first() != sums.last()
}
