// Knitted fabric, and how it unravels. A row of stitches is a set of bits, so a run moves down all
// of its columns at once.

pub const max_rows = 10
pub const max_columns = 16

// Row 0 is at the shoulders, and column 0 is on the left.
pub type Row = Int where 0 <= it < max_rows
pub type Column = Int where 0 <= it < max_columns

// A set of columns, in which column c is bit c.
pub type Columns = u16

pub type Color = blue | red

pub data Stitch { row: Row, column: Column }

// A set of stitches, such as a sweater, what's left of it or one of its scraps.
pub data Shape { rows: [Columns; max_rows] }

// How a sweater was knitted, which never changes during a game. A stitch that isn't blue is red. A
// cable crosses two neighboring stitches, and `cables` has the left one of each such pair.
pub data Pattern { blue: Shape, cables: Shape }

pub fn Color.other(self) -> Color {
  match self {
    :blue => :red
    :red => :blue
  }
}

pub fn has_column(columns: Columns, column: Column) -> Bool { (columns >> column) & 1 == 1 }

// Returns the columns from `first` up to but not including `end`.
pub fn column_range(first: Int, end: Int) -> Columns {
  require 0 <= first <= end <= max_columns

  u16((1 << end) - (1 << first))
}

pub fn Shape.empty() -> Shape { Shape { rows: [0; max_rows] } }

pub fn Shape.has(self, stitch: Stitch) -> Bool { has_column(@rows[stitch.row], stitch.column) }

pub fn Shape.add(edit self, stitch: Stitch) { @rows[stitch.row] |= u16(1) << stitch.column }

pub fn Shape.size(self) -> Int { @rows.sum(row => row.count_ones()) }

pub fn Shape.is_empty(self) -> Bool { @columns() == 0 }

// Returns the columns that have any stitches.
pub fn Shape.columns(self) -> Columns {
  var columns: Columns = 0
  for row in @rows { columns |= row }
  columns
}

// Returns the first and last columns that have any stitches.
pub fn Shape.span(self) -> (Column, Column) {
  require not @is_empty()

  (@columns().trailing_zeros(), max_columns - 1 - @columns().leading_zeros())
}

// Returns the stitches that aren't in the other shape.
pub fn Shape.without(self, other: Shape) -> Shape {
  var rows = @rows
  for row in 0..max_rows { rows[row] &= ~other.rows[row] }
  Shape { rows }
}

// Returns the part of the shape that's in these columns.
pub fn Shape.within(self, columns: Columns) -> Shape {
  var rows = @rows
  for row in 0..max_rows { rows[row] &= columns }
  Shape { rows }
}

// Lists the stitches in reading order.
pub fn Shape.stitches(self) -> List<Stitch> {
  var found = List<Stitch>()
  for row in 0..max_rows {
    for column in 0..max_columns {
      if @has(Stitch { row, column }) { found.push(Stitch { row, column }) }
    }
  }

  found
}

pub fn Pattern.color_of(self, stitch: Stitch) -> Color {
  if @blue.has(stitch) { :blue } else { :red }
}

pub fn Pattern.can_pull(self, shape: Shape, player: Color, stitch: Stitch) -> Bool {
  shape.has(stitch) and @color_of(stitch) == player
}

// Lists the stitches that a player may pull, in reading order.
pub fn Pattern.pulls(self, shape: Shape, player: Color) -> List<Stitch> {
  shape.stitches().filter(stitch => @color_of(stitch) == player)
}

// Returns what's left of a shape once a stitch has been pulled.
pub fn Pattern.pull(self, shape: Shape, stitch: Stitch) -> Shape {
  var rows = shape.rows, run = u16(1) << stitch.column
  for row in stitch.row..max_rows {
    run &= rows[row]
    rows[row] &= ~run
    run = forked(run, @cables.rows[row])
  }

  Shape { rows }
}

// Returns the columns in which a run leaves a row: its own, and any that a cable crosses them with.
fn forked(run: Columns, cables: Columns) -> Columns {
  run | ((run & cables) <<% 1) | ((run >> 1) & cables)
}

// Returns the cables in a row that still tie two columns together, because a stitch in one hangs
// from a stitch in the other.
pub fn Pattern.ties_below(self, shape: Shape, row: Row) -> Columns {
  if row == max_rows - 1 { return 0 }
  upper = shape.rows[row]
  lower = shape.rows[row + 1]
  @cables.rows[row] & ((upper & (lower >> 1)) | ((upper >> 1) & lower))
}

// Returns the columns that are tied to the next one on their right.
fn Pattern.ties(self, shape: Shape) -> Columns {
  var ties: Columns = 0
  for row in 0..max_rows { ties |= @ties_below(shape, row) }
  ties
}

// Returns a shape's leftmost scrap, and the rest of it. A scrap is a group of columns that cables
// tie together, so no pull in one scrap touches another.
pub fn Pattern.split(self, shape: Shape) -> (Shape, Shape) {
  columns = through_first_scrap(shape.columns(), @ties(shape))
  (shape.within(columns), shape.within(~columns))
}

// Returns every column up to and including the first that has stitches and no tie on its right.
fn through_first_scrap(occupied: Columns, ties: Columns) -> Columns {
  ends = occupied & ~ties
  ends ^ (ends -% 1)
}

// Lists a shape's scraps from left to right.
pub fn Pattern.scraps(self, shape: Shape) -> List<Shape> {
  var scraps = List<Shape>(), rest = shape
  while not rest.is_empty() {
    (scrap, others) = @split(rest)
    scraps.push(scrap)
    rest = others
  }

  scraps
}

// Returns the scrap that a column is part of. The column must have a stitch.
pub fn Pattern.scrap_at(self, shape: Shape, column: Column) -> Shape {
  scraps = @scraps(shape)
  scraps.first_where(scrap => has_column(scrap.columns(), column))
    else panic("every column that has a stitch is in a scrap")
}
