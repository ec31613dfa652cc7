test "a seed repeats its sweater, and another seed gives another" {
  expect knit(7, :child, 1) == knit(7, :child, 1)
  expect knit(7, :child, 1) != knit(8, :child, 1)
}

test "each size has its number of stitches" {
  expect Fit.all.map(fit => knit(1, fit, 0).shape.size()) == [28, 68, 112]
}

test "a sweater starts in one piece, with no stitch in two cables" (seed: Int, fit: Fit) {
  var rng = random.new(seed)
  lengths = fit.half + fit.half.reversed()
  shape = outline(lengths)
  pattern = Pattern { blue: dye(edit rng, shape), cables: cross_cables(edit rng, lengths) }
  expect pattern.scraps(shape) == [shape]
  expect pattern.cables.rows.all(cables => cables & (cables >> 1) == 0)
  expect 2 * pattern.pulls(shape, :blue).size == shape.size()
}

test "blue starts with the edge that was asked for, and a fraction more" {
  edge: Edge = each(0..4)
  sweater = knit(each(-1, 0, Int.max_value()), :baby, edge)
  var judge = Solver(sweater.pattern)
  appraisal = judge.appraise(sweater.shape)
  expect appraisal.is_exact
  expect edge * whole_move < appraisal.worth < (edge + 1) * whole_move
}
