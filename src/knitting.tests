import ./samples { drawn }

test "a seed repeats its sweater, and another seed gives another" {
  expect knit(7, :child, 1) == knit(7, :child, 1)
  expect knit(7, :child, 1) != knit(8, :child, 1)
}

test "each size has its number of stitches" {
  expect Fit.all.map(fit => knit(1, fit, 0).shape.size()) == [28, 68, 112]
}

test "a sweater starts in one piece, with no stitch in two cables" (seed: Int, fit: Fit) {
  var rng = random.new(seed)
  lengths = fit.half + fit.half.reversed()
  shape = outline(lengths)
  pattern = Pattern { blue: dye(edit rng, shape), cables: cross_cables(edit rng, lengths) }
  expect pattern.scraps(shape) == [shape]
  expect pattern.cables.rows.all(cables => cables & (cables >> 1) == 0)
  expect 2 * pattern.pulls(shape, :blue).size == shape.size()
}

test "blue starts with the edge that was asked for, and 1/4 to 3/4 of a move more" {
  edge: Edge = each(0..4)
  (fit, seed): (Fit, Int) =
    each((:baby, -1), (:baby, 0), (:baby, Int.max_value()), (:child, 0), (:adult, 0))
  sweater = knit(seed, fit, edge)
  var solver = Solver(sweater.pattern)
  appraisal = solver.appraise(sweater.shape)
  expect appraisal.is_exact == (fit == :baby)
  expect (4 * edge + 1) * whole_move <= 4 * appraisal.worth <= (4 * edge + 3) * whole_move
}

// A change to these means that the seeds which players have shared no longer work. test/seeds.sh
// pins many more, but can't show what changed.
test "a known seed knits a known child's sweater" {
  expect knit(5, :child, 2) == drawn("""
    #xo ox# #xo ox# #xo #x# /
    # ox# #xo #x# oxo #xo # /
    o o o # # o o # o # # o /
    . . o o o # o # # o . . /
    . . # #xo oxo #xo # . . /
    . . #x# oxo #x# ox# . . /
    . . o o o # # o # # . .
    """)
}

test "a known seed knits a known adult's sweater" {
  expect knit(8, :adult, 0) == drawn("""
    ox# #xo o oxo # # ox# o #x# ox# /
    # # # oxo o #xo ox# o #xo # # # /
    o oxo o #x# # #x# # oxo o #xo # /
    . o o oxo # # #x# o # #x# o o . /
    . . . o o o ox# #xo # # # . . . /
    . . . # ox# o o o # ox# # . . . /
    . . . o # ox# # o oxo # # . . . /
    . . . # o # o o o o # # # . . . /
    . . . o # # # # o o o # # . . .
    """)
}
