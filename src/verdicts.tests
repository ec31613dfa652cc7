import ./names
import ./samples { Referee, drawn, large_blue_scrap, random_sweater }

// Returns the verdict on a pull, and then the name of any that's advised instead.
fn judged(drawing: Str, name: Str) -> Text {
  sweater = drawn(drawing)
  var solver = Solver(sweater.pattern)
  stitch = names.parse_stitch(name) else panic("a stitch's name")
  judgment = judge(edit solver, sweater.shape, stitch)
  advice = judgment.advice else return judgment.verdict.name
  "{judgment.verdict.name} {names.of_stitch(advice.stitch)}"
}

test "a pull that loses is a blunder, even if the win would have left only 0" {
  expect judged("# o / . #", "a1") == "blunder b2"
  expect judged("# o / . #", "b2") == "best"
}

test "a pull that leaves exactly 0 still wins, so it's only loose" {
  expect judged("# # o / . o #", "a1") == "loose c2"
}

test "a pull that ties with the tutor's is best, and gets no advice" {
  expect judged("# # o", each("a1", "b1")) == "best"
}

test "a game that's already lost has best and loose pulls, but no blunders" {
  expect judged("# o o / . #", "a1") == "loose b2"
  expect judged("# o o / . #", "b2") == "best"
}

test "with a large scrap, even the tutor's own certain win is unsure" {
  large = large_blue_scrap()
  expect judged(large, "a6") == "unsure"
  expect judged(large, "b6") == "unsure"  // It leaves the same sum as a6.
  expect judged(large, "a7") == "unsure a6"
}

test "on small fabric, the blunders are just the pulls that turn a win into a loss" (seed: Int) {
  sweater = random_sweater(seed, 5, 4)
  var solver = Solver(sweater.pattern), referee = Referee(sweater.pattern)
  could_win = referee.mover_wins(sweater.shape, :blue)
  for stitch in sweater.pattern.pulls(sweater.shape, :blue) {
    loses = referee.mover_wins(sweater.pattern.pull(sweater.shape, stitch), :red)
    expect (judge(edit solver, sweater.shape, stitch).verdict == :blunder) == (could_win and loses)
  }
}
