import ./samples { drawn, random_sample }

fn pulled(drawing: Str, row: Row, column: Column) -> Shape {
  sample = drawn(drawing)
  sample.pattern.pull(sample.shape, Stitch { row, column })
}

test "a pull unravels the column below it" {
  expect pulled("# o / o # / # o", 1, 0) == drawn("# o / . # / . o").shape
}

test "a stitch at the hem goes alone" { expect pulled("# / o", 1, 0) == drawn("#").shape }

test "a run forks below a cable, from either side, and spares the other crossed stitch" {
  expect pulled("#xo # / o # #", 0, 0) == drawn(". o # / . . #").shape
  expect pulled("#xo # / o # #", 0, 1) == drawn("# . # / . . #").shape
}

test "a run that starts below a cable doesn't fork" {
  expect pulled("#xo / o # / # #", 1, 0) == drawn("# o / . # / . #").shape
}

test "a fork can fork again" {
  expect pulled("#xo # / o #xo / # # #", 0, 0) == drawn(". o # / . . o").shape
}

test "a run doesn't pass through a cable whose stitch is already gone" {
  expect pulled("# o / .x# / . #", 0, 0) == drawn(". o / . # / . #").shape
}

// Follows the threads one stitch at a time.
fn unravel(pattern: Pattern, edit left: Set<Stitch>, row: Int, column: Int) {
  if row >= max_rows or not (0 <= column < max_columns) { return }
  stitch = Stitch { row, column }
  if not left.has(stitch) { return }
  left.retain(each => each != stitch)
  unravel(pattern, edit left, row + 1, column)
  if pattern.cables.has(stitch) { unravel(pattern, edit left, row + 1, column + 1) }
  if column > 0 and pattern.cables.has(Stitch { row, column: column - 1 }) {
    unravel(pattern, edit left, row + 1, column - 1)
  }
}

test "a pull matches a model that follows each thread" (seed: Int, stitch: Stitch) {
  sample = random_sample(seed, max_columns, max_rows)
  var left = Set.of(sample.shape.stitches())
  unravel(sample.pattern, edit left, stitch.row, stitch.column)
  expect Set.of(sample.pattern.pull(sample.shape, stitch).stitches()) == left
}

test "a player is offered only their own stitches" {
  sample = drawn("# o / o .")
  expect sample.pattern.pulls(sample.shape, :red)
    == [Stitch { row: 0, column: 1 }, Stitch { row: 1, column: 0 }]
}
