// Builds fabric for tests, from drawings or from generated values.
import random
import ./fabric { Color, Pattern, Shape, Stitch }
import ./knitting { Sweater }

// Reads rows such as "#xo . #", with a slash between them. # is blue, o is red, a period is no
// stitch, and an x between two stitches is a cable.
pub fn drawn(drawing: Str) -> Sweater {
  var blue = Shape.empty(), cables = Shape.empty(), shape = Shape.empty()
  for row, line in drawing.split('/').list() {
    for at, symbol in line.trim().bytes {
      stitch = Stitch { row, column: at / 2 }
      if symbol is '#' | 'o' { shape.add(stitch) }
      if symbol == '#' { blue.add(stitch) }
      if symbol == 'x' { cables.add(stitch) }
    }
  }

  Sweater { pattern: Pattern { blue, cables }, shape }
}

// Draws a scrap of 42 blue stitches in columns a to f, which is just too large to solve, and any
// other stitches beside its top row.
pub fn large_blue_scrap(beside: Str = "") -> Text {
  "#x# #x# #x# {beside} / # #x# #x# # / " + "# # # # # # / ".repeat(5)
}

// Makes columns of uneven lengths, with random colors and cables, anywhere across the grid.
pub fn random_sweater(seed: Int, columns: Int, rows: Int) -> Sweater {
  var rng = random.new(seed)
  var blue = Shape.empty(), cables = Shape.empty(), shape = Shape.empty()
  left = rng.between(0, fabric.max_columns - columns)
  for column in left..left + columns {
    for row in 0..rows - rng.below(rng.between(1, rows + 1)) {
      stitch = Stitch { row, column }
      shape.add(stitch)
      if rng.chance(0.5) { blue.add(stitch) }
      if rng.chance(0.3) { cables.add(stitch) }
    }
  }

  Sweater { pattern: Pattern { blue, cables }, shape }
}

// Decides who wins by trying every line of play. It knows nothing of scraps or worths.
pub type Referee { pattern: Pattern, outcomes: Map<(Shape, Color), Bool> }

pub fn Referee.new(pattern: Pattern) -> Referee { Referee { pattern, outcomes: Map() } }

pub fn Referee.mover_wins(edit self, shape: Shape, mover: Color) -> Bool {
  if @outcomes.get((shape, mover)) is some(known) { return known }
  var wins = false
  for stitch in @pattern.pulls(shape, mover) {
    if not wins and not @mover_wins(@pattern.pull(shape, stitch), mover.other()) { wins = true }
  }

  @outcomes[(shape, mover)] = wins
  wins
}
