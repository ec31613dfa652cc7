import random
import ./samples { drawn, large_blue_scrap }

const large = large_blue_scrap(beside: "o")

fn scraps_in(drawing: Str) -> Text {
  sweater = drawn(drawing)
  var solver = Solver(sweater.pattern)
  scrap_table(edit solver, sweater.shape).join("\n")
}

fn advice(drawing: Str, player: Color) -> Text {
  sweater = drawn(drawing)
  var solver = Solver(sweater.pattern)
  options = strategy.ranked_options(edit solver, sweater.shape, player)
  lines = [reasoning(player, options)] + option_table(edit solver, sweater.shape, player, options)
  lines.join("\n")
}

test "each scrap is listed with its exact worth, and then their sum" {
  expect scraps_in("# #xo o / o o o #") == """
      Scrap  Stitches  Spare moves
      a             2  1/2 for blue
      b-c           4  3/4 for red
      d             2  1/2 for red
      Sum           8  3/4 for red
    """
}

test "a large scrap is labeled an estimate, and so is any sum that includes it" {
  expect scraps_in(large) == """
      Scrap  Stitches  Spare moves
      a-f          42  42.00 for blue (estimate)
      g             1  1 for red
      Sum          43  41.00 for blue (estimate)
    """
}

test "the best pulls are compared by cost and by sum" {
  expect advice("# o # / o . #", :red) == """
    Of red's 2 pulls, none leaves it a better sum than a2. The sum is exact and favors blue, so after that blue can force a win.
      Pull  Scrap  Costs red  Leaves a sum of
      a2    a      1/2        2 for blue
      b1    b      1          2 1/2 for blue
    """
}

test "a sum of zero wins for whoever left it" {
  expect advice("# / o", :blue).lines()[0]
    == "a1 is blue's only pull. "
      + "At exactly 0 whoever pulls next runs out first, so blue can force a win."
}

test "nothing is called certain while a scrap is too large" {
  expect advice(large, :red) == """
    g1 is red's only pull. A scrap is still too large to solve, so nothing is certain.
      Pull  Scrap  Costs red  Leaves a sum of
      g1    g      1          42.00 for blue (estimate)
    """
}

test "the tutor says when a certain win was preferred to a better estimate" {
  lines = advice(large, :blue).lines()
  expect lines[0].contains("a6 is the best that doesn't rest on an estimate")
  expect lines[2] == "  a6    a-f    unknown     39 for blue"
}

fn derivation_of(drawing: Str) -> Text {
  sweater = drawn(drawing)
  var solver = Solver(sweater.pattern)
  wording.wrap(derivation(edit solver, sweater.pattern.scraps(sweater.shape)[0])).join(" ")
}

test "a scrap's worth is derived from each side's best pull" {
  expect derivation_of("#xo / o o")
    == "Scrap a-b has 4 stitches. "
      + "Blue's best pull, a1, leaves 1 for red. Red's best pull, a2, leaves 1/2 for red. "
      + "The scrap is worth the simplest number between those: 3/4 for red."
  expect derivation_of("o")
    == "Scrap a has 1 stitch. Blue has no pull in it. "
      + "Red's best pull, a1, leaves 0. The scrap is worth one more than that: 1 for red."
  expect derivation_of(large)
    == "Scrap a-f has 42 stitches, and I solve only up to 40. "
      + "Solving overlapping strips of 4 columns puts it at 42.00 for blue (estimate)."
}

test "a verdict names the first pull just if its sum reads differently" {
  sweater = drawn(large)
  var pattern = copy sweater.pattern, rng = random.new(each(0..8))
  pattern.blue = Shape.empty()
  for stitch in rng.sample(sweater.shape.stitches(), 30) { pattern.blue.add(stitch) }

  var solver = Solver(pattern)
  options = strategy.ranked_options(edit solver, sweater.shape, :blue)
  for option in options {
    expect verdict_text(edit solver, sweater.shape, option.stitch).contains("I'd have pulled")
      == (worth_text(option.leaves) != worth_text(options[0].leaves))
  }
}
