import ./samples { drawn, random_sweater }

fn pulled(drawing: Str, row: Row, column: Column) -> Shape {
  sweater = drawn(drawing)
  sweater.pattern.pull(sweater.shape, Stitch { row, column })
}

test "a pull unravels the column below it" {
  expect pulled("# o / o # / # o", 1, 0) == drawn("# o / . # / . o").shape
}

test "a stitch at the hem goes alone" { expect pulled("# / o", 1, 0) == drawn("#").shape }

test "a run forks below a cable, from either side, and spares the other crossed stitch" {
  expect pulled("#xo # / o # #", 0, 0) == drawn(". o # / . . #").shape
  expect pulled("#xo # / o # #", 0, 1) == drawn("# . # / . . #").shape
}

test "a run that starts below a cable doesn't fork" {
  expect pulled("#xo / o # / # #", 1, 0) == drawn("# o / . # / . #").shape
}

test "a fork can fork again" {
  expect pulled("#xo # / o #xo / # # #", 0, 0) == drawn(". o # / . . o").shape
}

test "a run doesn't pass through a cable whose stitch is already gone" {
  expect pulled("# o / .x# / . #", 0, 0) == drawn(". o / . # / . #").shape
}

// Follows the threads one stitch at a time.
fn unravel(pattern: Pattern, edit left: Set<Stitch>, row: Int, column: Int) {
  if row >= max_rows or not (0 <= column < max_columns) { return }
  stitch = Stitch { row, column }
  if not left.has(stitch) { return }
  left.retain(each => each != stitch)
  unravel(pattern, edit left, row + 1, column)
  if pattern.cables.has(stitch) { unravel(pattern, edit left, row + 1, column + 1) }
  if column > 0 and pattern.cables.has(Stitch { row, column: column - 1 }) {
    unravel(pattern, edit left, row + 1, column - 1)
  }
}

test "a pull matches a model that follows each thread" (seed: Int, stitch: Stitch) {
  sweater = random_sweater(seed, max_columns, max_rows)
  var left = Set.of(sweater.shape.stitches())
  unravel(sweater.pattern, edit left, stitch.row, stitch.column)
  expect Set.of(sweater.pattern.pull(sweater.shape, stitch).stitches()) == left
}

test "a player is offered only their own stitches" {
  sweater = drawn("# o / o .")
  expect sweater.pattern.pulls(sweater.shape, :red)
    == [Stitch { row: 0, column: 1 }, Stitch { row: 1, column: 0 }]
}

fn scrap_columns(drawing: Str) -> List<Columns> {
  sweater = drawn(drawing)
  sweater.pattern.scraps(sweater.shape).map(scrap => scrap.columns())
}

test "cables tie columns into scraps" {
  expect scrap_columns(".").is_empty()
  expect scrap_columns("# o . #") == [0b1, 0b10, 0b1000]
  expect scrap_columns("#xo # # / o #xo # / . # o .") == [0b111, 0b1000]
}

test "a cable holds only while a stitch hangs from it" {
  expect scrap_columns("#xo / o .") == [0b11]
  expect scrap_columns("#xo / . o") == [0b11]
  expect scrap_columns("#xo / . .") == [0b1, 0b10]
}

test "scraps share out the stitches, and a pull stays in its scrap" (seed: Int) {
  sweater = random_sweater(seed, max_columns, max_rows)
  scraps = sweater.pattern.scraps(sweater.shape)
  for stitch in sweater.shape.stitches() {
    expect scraps.count(scrap => scrap.has(stitch)) == 1
    left = sweater.pattern.pull(sweater.shape, stitch)
    for scrap in scraps {
      if not scrap.has(stitch) { expect left.within(scrap.columns()) == scrap }
    }
  }

  expect scraps.sum(scrap => scrap.size()) == sweater.shape.size()
}

test "no scrap could be split further" (seed: Int) {
  sweater = random_sweater(seed, max_columns, max_rows)
  for scrap in sweater.pattern.scraps(sweater.shape) {
    // Whichever column we cut after, some pull reaches across the cut.
    first = scrap.columns().trailing_zeros()
    for cut in first + 1..first + scrap.columns().count_ones() {
      left = (u16(1) << cut) - 1
      expect scrap.stitches().any(stitch => {
        far_side = if stitch.column < cut { ~left } else { left }
        sweater.pattern.pull(scrap, stitch).within(far_side) != scrap.within(far_side)
      })
    }
  }
}
