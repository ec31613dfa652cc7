import ../samples { drawn, large_blue_scrap }

const large = large_blue_scrap(beside: "o")

fn table_of(drawing: Str) -> Text {
  sweater = drawn(drawing)
  var solver = Solver(sweater.pattern)
  scrap_table(edit solver, sweater.shape).join("\n")
}

fn derivation_of(drawing: Str) -> Text {
  sweater = drawn(drawing)
  var solver = Solver(sweater.pattern)
  wording.wrap(derivation(edit solver, sweater.pattern.scraps(sweater.shape)[0])).join(" ")
}

test "each scrap is listed with its exact worth, and then their sum" {
  expect table_of("# #xo o / o o o #") == """
      Scrap  Stitches  Spare moves
      a             2  1/2 for blue
      b-c           4  3/4 for red
      d             2  1/2 for red
      Sum           8  3/4 for red
    """
}

test "a large scrap is labeled an estimate, and so is any sum that includes it" {
  expect table_of(large) == """
      Scrap  Stitches  Spare moves
      a-f          42  42.00 for blue (estimate)
      g             1  1 for red
      Sum          43  41.00 for blue (estimate)
    """
}

test "a scrap's worth is derived from each side's best pull" {
  expect derivation_of("#xo / o o")
    == "Scrap a-b has 4 stitches. "
      + "Blue's best pull, a1, leaves 1 for red. Red's best pull, a2, leaves 1/2 for red. "
      + "The scrap is worth the simplest number between those: 3/4 for red."
  expect derivation_of("o")
    == "Scrap a has 1 stitch. Blue has no pull in it. "
      + "Red's best pull, a1, leaves 0. The scrap is worth one more than that: 1 for red."
  expect derivation_of(large)
    == "Scrap a-f has 42 stitches, and I solve only up to 40. "
      + "Solving overlapping strips of 4 columns puts it at 42.00 for blue (estimate)."
}
