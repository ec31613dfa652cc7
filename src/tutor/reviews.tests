import random
import ../samples { drawn, large_blue_scrap }
import ../strategy

test "a verdict names the first pull just if its sum reads differently" {
  sweater = drawn(large_blue_scrap(beside: "o"))
  var pattern = copy sweater.pattern, rng = random.new(each(0..8))
  pattern.blue = Shape.empty()
  for stitch in rng.sample(sweater.shape.stitches(), 30) { pattern.blue.add(stitch) }

  var solver = Solver(pattern)
  options = strategy.ranked_options(edit solver, sweater.shape, :blue)
  for option in options {
    expect verdict_text(edit solver, sweater.shape, option.stitch).contains("I'd have pulled")
      == (worth_text(option.leaves) != worth_text(options[0].leaves))
  }
}
