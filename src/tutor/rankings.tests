import ../samples { drawn, large_blue_scrap }

const large = large_blue_scrap(beside: "o")

fn ranking(drawing: Str, player: Color) -> Text {
  sweater = drawn(drawing)
  var solver = Solver(sweater.pattern)
  options = strategy.ranked_options(edit solver, sweater.shape, player)
  lines = [reasoning(player, options)] + option_table(edit solver, sweater.shape, player, options)
  lines.join("\n")
}

test "the best pulls are compared by cost and by sum" {
  expect ranking("# o # / o . #", :red) == """
    Of red's 2 pulls, none leaves it a better sum than a2. The sum is exact and favors blue, so after that blue can force a win.
      Pull  Scrap  Costs red  Leaves a sum of
      a2    a      1/2        2 for blue
      b1    b      1          2 1/2 for blue
    """
}

test "a sum of zero wins for whoever left it" {
  expect ranking("# / o", :blue).lines()[0]
    == "a1 is blue's only pull. "
      + "At exactly 0 whoever pulls next runs out first, so blue can force a win."
}

test "nothing is called certain while a scrap is too large" {
  expect ranking(large, :red) == """
    g1 is red's only pull. A scrap is still too large to solve, so nothing is certain.
      Pull  Scrap  Costs red  Leaves a sum of
      g1    g      1          42.00 for blue (estimate)
    """
}

test "the tutor says when a certain win was preferred to a better estimate" {
  lines = ranking(large, :blue).lines()
  expect lines[0].contains("a6 is the best that doesn't rest on an estimate")
  expect lines[2] == "  a6    a-f    unknown     39 for blue"
}
