// Knitted fabric, and how it unravels. A row of stitches is a set of bits, so a run moves down all
// of its columns at once.

part proofs/fabric

pub const max_rows = 10
pub const max_columns = 16

// Row 0 is at the shoulders, and column 0 is on the left.
pub type Row = Int where 0 <= it < max_rows
pub type Column = Int where 0 <= it < max_columns

// A set of columns, in which column c is bit c.
pub type Columns = u16

pub type Color = blue | red

pub data Stitch { row: Row, column: Column }

// A set of stitches, such as a sweater, what's left of it or one of its scraps.
pub data Shape { rows: [Columns; max_rows] }

// How a sweater was knitted, which never changes during a game. A stitch that isn't blue is red. A
// cable crosses two neighboring stitches, and `cables` has the left one of each such pair.
pub data Pattern { blue: Shape, cables: Shape }

pub fn Color.other(self) -> Color {
  match self {
    :blue => :red
    :red => :blue
  }
}

pub fn has_column(columns: Columns, column: Column) -> Bool { (columns >> column) & 1 == 1 }

// Returns the columns from `first` up to but not including `end`.
pub fn column_range(first: Int, end: Int) -> Columns {
  require 0 <= first <= end <= max_columns

  u16((1 << end) - (1 << first))
}

pub fn Shape.empty() -> Shape { Shape { rows: [0; max_rows] } }

pub fn Shape.has(self, stitch: Stitch) -> Bool { has_column(@rows[stitch.row], stitch.column) }

pub fn Shape.add(edit self, stitch: Stitch) { @rows[stitch.row] |= u16(1) << stitch.column }

pub fn Shape.size(self) -> Int {
  claim 0 <= result <= max_rows * max_columns

  @rows.sum(row => row.count_ones())
}

pub fn Shape.is_empty(self) -> Bool { @columns() == 0 }

pub spec fn Shape.is_part_of(self, whole: Shape) -> Bool {
  every row in 0..max_rows { @rows[row] & ~whole.rows[row] == 0 }
}

// Returns the columns that have any stitches.
pub fn Shape.columns(self) -> Columns {
  var columns: Columns = 0
  for row in 0..max_rows { columns |= @rows[row] }
  columns
}

// Returns the first and last columns that have any stitches.
pub fn Shape.span(self) -> (Column, Column) {
  require not @is_empty()

  (@columns().trailing_zeros(), max_columns - 1 - @columns().leading_zeros())
}

// Returns the stitches that aren't in the other shape.
pub fn Shape.without(self, other: Shape) -> Shape {
  var rows = @rows
  for row in 0..max_rows { rows[row] &= ~other.rows[row] }
  Shape { rows }
}

// Returns the part of the shape that's in these columns.
pub fn Shape.within(self, columns: Columns) -> Shape {
  claim every row in 0..max_rows { result.rows[row] == @rows[row] & columns }

  var rows = @rows
  for row in 0..max_rows { rows[row] &= columns }
  Shape { rows }
}

// Lists the stitches in reading order.
pub fn Shape.stitches(self) -> List<Stitch> {
  claim every stitch: Stitch { result.has(stitch) == @has(stitch) }

  var found = List<Stitch>()
  for row in 0..max_rows {
    for column in 0..max_columns {
      invariant every stitch: Stitch {
        found.has(stitch)
          == (@has(stitch) and (stitch.row < row or stitch.row == row and stitch.column < column))
      }

      if @has(Stitch { row, column }) { found.push(Stitch { row, column }) }
    }
  }

  found
}

pub fn Pattern.color_of(self, stitch: Stitch) -> Color {
  if @blue.has(stitch) { :blue } else { :red }
}

pub fn Pattern.can_pull(self, shape: Shape, player: Color, stitch: Stitch) -> Bool {
  shape.has(stitch) and @color_of(stitch) == player
}

// Lists the stitches that a player may pull, in reading order.
pub fn Pattern.pulls(self, shape: Shape, player: Color) -> List<Stitch> {
  claim every stitch: Stitch { result.has(stitch) == @can_pull(shape, player, stitch) }

  shape.stitches().filter(stitch => @color_of(stitch) == player)
}

// The rule of the game, a stitch at a time. A stitch hangs from the one above it, from any that a
// cable crosses that one with, and from whatever those hang from. It counts as hanging from itself.
pub spec fn Pattern.hangs_from(self, shape: Shape, stitch: Stitch, source: Stitch) -> Bool {
  decreases stitch.row

  if not shape.has(stitch) { return false }
  if stitch == source { return true }
  if stitch.row == 0 { return false }
  above = Stitch { row: stitch.row - 1, column: stitch.column }
  if @hangs_from(shape, above, source) { return true }
  if above.column > 0 {
    left = Stitch { row: above.row, column: above.column - 1 }
    if @cables.has(left) and @hangs_from(shape, left, source) { return true }
  }

  above.column < max_columns - 1
    and @cables.has(above)
    and @hangs_from(shape, Stitch { row: above.row, column: above.column + 1 }, source)
}

// Returns what's left of a shape once a stitch has been pulled.
pub fn Pattern.pull(self, shape: Shape, stitch: Stitch) -> Shape {
  // A pull removes exactly the stitches that hang from it, and at least one.
  claim every other: Stitch {
    result.has(other) == (shape.has(other) and not @hangs_from(shape, other, stitch))
  } by {
    run_is_what_hangs(self, shape, stitch, other.row)
  }

  claim if shape.has(stitch) { not result.has(stitch) and result.size() < shape.size() }

  // Nothing runs upward or sideways, and no stitch is left dangling under one that fell.
  claim every other: Stitch {
    if other.row <= stitch.row and other != stitch { result.has(other) == shape.has(other) }
  }

  claim every other: Stitch {
    if other.row > 0 and result.has(other) {
      above = Stitch { row: other.row - 1, column: other.column }
      result.has(above) == shape.has(above)
    }
  }

  // The same rule a row at a time, which is what other proofs use.
  claim every row in 0..max_rows {
    result.rows[row] == shape.rows[row] & ~@run_in(shape, stitch, row)
  }

  var rows = shape.rows, run = u16(1) << stitch.column
  for row in stitch.row..max_rows {
    invariant every at in 0..max_rows {
      rows[at]
        == if at < row { shape.rows[at] & ~@run_in(shape, stitch, at) } else { shape.rows[at] }
    }

    invariant run
      == if row == stitch.row {
        u16(1) << stitch.column
      } else {
        forked(@run_in(shape, stitch, row - 1), @cables.rows[row - 1])
      }

    run &= rows[row]
    rows[row] &= ~run
    run = forked(run, @cables.rows[row])
  }

  prove every row in 0..max_rows { rows[row].count_ones() <= shape.rows[row].count_ones() }
  prove if shape.has(stitch) {
    rows[stitch.row].count_ones() < shape.rows[stitch.row].count_ones()
  }

  Shape { rows }
}

// Returns the columns in which a run leaves a row: its own, and any that a cable crosses them with.
fn forked(run: Columns, cables: Columns) -> Columns {
  run | ((run & cables) <<% 1) | ((run >> 1) & cables)
}

// Returns the cables in a row that still tie two columns together, because a stitch in one hangs
// from a stitch in the other.
pub fn Pattern.ties_below(self, shape: Shape, row: Row) -> Columns {
  if row == max_rows - 1 { return 0 }
  upper = shape.rows[row]
  lower = shape.rows[row + 1]
  @cables.rows[row] & ((upper & (lower >> 1)) | ((upper >> 1) & lower))
}

// Returns the columns that are tied to the next one on their right.
fn Pattern.ties(self, shape: Shape) -> Columns {
  claim @ties_are_among(shape, max_rows, result)
  claim every other: Columns {
    if @ties_are_among(shape, max_rows, other) { result & ~other == 0 }
  }

  var ties: Columns = 0
  for row in 0..max_rows {
    invariant @ties_are_among(shape, row, ties)
    invariant every other: Columns {
      if @ties_are_among(shape, max_rows, other) { ties & ~other == 0 }
    }

    ties |= @ties_below(shape, row)
  }

  ties
}

// No cable ties any of these columns to one of the others.
pub spec fn Pattern.is_loose(self, shape: Shape, columns: Columns) -> Bool {
  every row in 0..max_rows { @ties_below(shape, row) & (columns ^ (columns >> 1)) == 0 }
}

// The part is all that the shape has in some columns, and no cable ties those to the others.
pub spec fn Pattern.hangs_free(self, shape: Shape, part: Shape) -> Bool {
  part == shape.within(part.columns()) and @is_loose(shape, part.columns())
}

// Across the line to the right of this column, some stitch hangs from one on the other side.
pub spec fn Pattern.hangs_across(self, shape: Shape, line: Column) -> Bool {
  any stitch: Stitch {
    any source: Stitch {
      (stitch.column <= line) != (source.column <= line) and @hangs_from(shape, stitch, source)
    }
  }
}

// The shape can't be split: wherever a line between two columns has stitches on both sides, one
// hangs across it. This rests on the rule of the game alone, and not on how scraps are found.
pub spec fn Pattern.is_one_piece(self, shape: Shape) -> Bool {
  every line in 0..max_columns {
    if shape.straddles(line) { @hangs_across(shape, line) }
  }
}

// There are stitches on both sides of the line to the right of this column.
pub spec fn Shape.straddles(self, line: Column) -> Bool {
  (any left: Stitch { @has(left) and left.column <= line })
    and any right: Stitch { @has(right) and right.column > line }
}

// Returns a shape's leftmost scrap, and the rest of it. A scrap is a group of columns that cables
// tie together, so no pull in one scrap touches another.
pub fn Pattern.split(self, shape: Shape) -> (Shape, Shape) {
  claim @is_one_piece(result.0) by { the_first_scrap_is_one_piece(self, shape) }

  columns = @through_first_scrap(shape)
  (shape.within(columns), shape.within(~columns))
}

// Returns every column up to and including the first that has stitches and no tie on its right.
pub fn Pattern.through_first_scrap(self, shape: Shape) -> Columns {
  ends = shape.columns() & ~@ties(shape)
  ends ^ (ends -% 1)
}

// Lists a shape's scraps from left to right.
pub fn Pattern.scraps(self, shape: Shape) -> List<Shape> {
  claim every scrap in result {
    not scrap.is_empty() and scrap.is_part_of(shape) and @is_one_piece(scrap)
  }

  claim every scrap in result { @hangs_free(shape, scrap) }
  claim result.sum(scrap => scrap.size()) == shape.size()
  claim every column in 0..max_columns {
    if has_column(shape.columns(), column) {
      any scrap in result { has_column(scrap.columns(), column) }
    }
  }

  proof the_whole_hangs_free(self, shape)
  var scraps = List<Shape>(), rest = shape
  while not rest.is_empty() {
    invariant rest.is_part_of(shape)
    invariant every scrap in scraps {
      not scrap.is_empty() and scrap.is_part_of(shape) and @is_one_piece(scrap)
    }

    invariant @hangs_free(shape, rest) and every scrap in scraps { @hangs_free(shape, scrap) }
    invariant scraps.sum(scrap => scrap.size()) + rest.size() == shape.size()
    invariant every column in 0..max_columns {
      if has_column(shape.columns(), column) and not has_column(rest.columns(), column) {
        any scrap in scraps { has_column(scrap.columns(), column) }
      }
    }

    decreases rest.size()

    proof splitting_makes_progress(self, rest)
    proof splitting_shares_out(self, rest, shape)
    proof split_parts_hang_free(self, rest, shape)
    (scrap, others) = @split(rest)
    scraps.push(scrap)
    rest = others
  }

  scraps
}

// Returns the scrap that a column is part of. The column must have a stitch.
pub fn Pattern.scrap_at(self, shape: Shape, column: Column) -> Shape {
  proved require has_column(shape.columns(), column)
  claim has_column(result.columns(), column)
  claim @is_one_piece(result) and @hangs_free(shape, result)

  scraps = @scraps(shape)
  scraps.first_where(scrap => has_column(scrap.columns(), column))
    else panic("every column that has a stitch is in a scrap")
}
