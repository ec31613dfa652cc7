part of fabric

// The columns in which a pull removes a stitch from this row.
spec fn Pattern.run_in(self, shape: Shape, source: Stitch, row: Row) -> Columns {
  if row < source.row { return 0 }
  if row == source.row { return shape.rows[row] & (u16(1) << source.column) }
  shape.rows[row] & forked(@run_in(shape, source, row - 1), @cables.rows[row - 1])
}

proof fn run_is_what_hangs(pattern: Pattern, shape: Shape, source: Stitch, row: Row) {
  decreases row
  claim every column in 0..max_columns {
    has_column(pattern.run_in(shape, source, row), column)
      == pattern.hangs_from(shape, Stitch { row, column }, source)
  }

  if row > 0 { run_is_what_hangs(pattern, shape, source, row - 1) }
}

// Each stitch is either within some columns or outside them.
pub proof fn sizes_add_up(shape: Shape, columns: Columns) {
  claim shape.within(columns).size() + shape.within(~columns).size() == shape.size()

  prove every row in 0..max_rows {
    (shape.rows[row] & columns).count_ones() + (shape.rows[row] & ~columns).count_ones()
      == shape.rows[row].count_ones()
  }
}

pub proof fn has_within(shape: Shape, columns: Columns, stitch: Stitch) {
  claim shape.within(columns).has(stitch)
    == (shape.has(stitch) and has_column(columns, stitch.column))
  claim has_column(~columns, stitch.column) != has_column(columns, stitch.column)
}

pub proof fn the_rest_is_loose(pattern: Pattern, shape: Shape, columns: Columns) {
  require pattern.is_loose(shape, columns)
  claim pattern.is_loose(shape, ~columns)
  claim ~~columns == columns
}

proof fn fork_stays_within(
  run: Columns,
  upper: Columns,
  lower: Columns,
  cables: Columns,
  columns: Columns,
) {
  require run & ~(upper & columns) == 0
  require cables & ((upper & (lower >> 1)) | ((upper >> 1) & lower)) & (columns ^ (columns >> 1))
    == 0
  claim lower & forked(run, cables) == lower & columns & forked(run, cables) by bits
}

proof fn run_stays_within(
  pattern: Pattern,
  shape: Shape,
  columns: Columns,
  source: Stitch,
  row: Row,
) {
  require pattern.is_loose(shape, columns), has_column(columns, source.column)
  decreases row
  claim pattern.run_in(shape, source, row) & ~(shape.rows[row] & columns) == 0
  claim pattern.run_in(shape.within(columns), source, row) == pattern.run_in(shape, source, row)

  if row > source.row {
    run_stays_within(pattern, shape, columns, source, row - 1)
    fork_stays_within(
      pattern.run_in(shape, source, row - 1),
      shape.rows[row - 1],
      shape.rows[row],
      pattern.cables.rows[row - 1],
      columns,
    )
  }
}

pub spec fn Shape.is_part_of(self, whole: Shape) -> Bool {
  every row in 0..max_rows { @rows[row] & ~whole.rows[row] == 0 }
}

pub proof fn a_pull_adds_nothing(pattern: Pattern, shape: Shape, stitch: Stitch) {
  claim pattern.pull(shape, stitch).is_part_of(shape)
}

proof fn a_part_has_no_new_ties(pattern: Pattern, part: Shape, whole: Shape, row: Row) {
  require part.is_part_of(whole)
  claim pattern.ties_below(part, row) & ~pattern.ties_below(whole, row) == 0
}

// A pull in loose columns does what it would do if they were alone, and leaves the rest as it was.
pub proof fn a_pull_stays_within(pattern: Pattern, shape: Shape, columns: Columns, stitch: Stitch) {
  require pattern.is_loose(shape, columns), has_column(columns, stitch.column)
  claim pattern.pull(shape, stitch).within(columns) == pattern.pull(shape.within(columns), stitch)
  claim pattern.pull(shape, stitch).within(~columns) == shape.within(~columns)
  claim pattern.is_loose(pattern.pull(shape, stitch), columns)

  spec left = pattern.pull(shape, stitch)
  prove every row in 0..max_rows {
    left.within(columns).rows[row] == pattern.pull(shape.within(columns), stitch).rows[row]
      and left.within(~columns).rows[row] == shape.within(~columns).rows[row]
  } by {
    run_stays_within(pattern, shape, columns, stitch, row)
  }

  a_pull_adds_nothing(pattern, shape, stitch)
  prove every row in 0..max_rows {
    pattern.ties_below(left, row) & (columns ^ (columns >> 1)) == 0
  } by {
    a_part_has_no_new_ties(pattern, left, shape, row)
  }
}

// Every tie in the rows above `end` starts in one of these columns.
spec fn Pattern.ties_are_among(self, shape: Shape, end: Int, columns: Columns) -> Bool {
  every row in 0..max_rows { row >= end or @ties_below(shape, row) & ~columns == 0 }
}

proof fn ties_join_stitches(pattern: Pattern, shape: Shape) {
  claim pattern.ties(shape) & ~(shape.columns() & (shape.columns() >> 1)) == 0

  spec pairs = shape.columns() & (shape.columns() >> 1)

  prove pattern.ties_are_among(shape, max_rows, pairs)
}

pub proof fn the_first_scrap_is_loose(pattern: Pattern, shape: Shape) {
  claim pattern.is_loose(shape, pattern.through_first_scrap(shape))
}

proof fn columns_within(shape: Shape, columns: Columns) {
  claim shape.within(columns).columns() == shape.columns() & columns
}

pub proof fn empty_means_no_stitch(shape: Shape) {
  claim shape.is_empty() == (shape.size() == 0)
  claim if shape.is_empty() {
    every stitch: Stitch { not shape.has(stitch) }
  }

  prove shape.is_empty() == every row in 0..max_rows { shape.rows[row] == 0 }
  prove every row in 0..max_rows {
    (shape.rows[row] == 0) == (shape.rows[row].count_ones() == 0)
  }
}

pub proof fn splitting_makes_progress(pattern: Pattern, shape: Shape) {
  require not shape.is_empty()
  claim pattern.split(shape).1.size() < shape.size()

  spec columns = pattern.through_first_scrap(shape)
  columns_within(shape, columns)
  empty_means_no_stitch(shape.within(columns))
  sizes_add_up(shape, columns)
}

proof fn a_part_has_no_new_columns(pattern: Pattern, part: Shape, whole: Shape) {
  require part.is_part_of(whole)
  claim part.columns() & ~whole.columns() == 0 by bits
  claim pattern.ties(part) & ~pattern.ties(whole) == 0

  prove pattern.ties_are_among(part, max_rows, pattern.ties(whole)) by {
    prove every row in 0..max_rows {
      pattern.ties_below(part, row) & ~pattern.ties(whole) == 0
    } by {
      a_part_has_no_new_ties(pattern, part, whole, row)
    }
  }
}

proof fn columns_cover_each_row(shape: Shape) {
  claim every row in 0..max_rows { shape.rows[row] & ~shape.columns() == 0 } by bits
}

// A part either misses the whole's first scrap, or has its own first scrap inside that one.
pub proof fn first_scraps_nest(pattern: Pattern, part: Shape, whole: Shape) {
  require part.is_part_of(whole), not part.is_empty()
  claim not whole.is_empty()
  claim pattern.split(part).1.is_part_of(whole)
  claim part.is_part_of(pattern.split(whole).1)
    or pattern.split(part).0.is_part_of(pattern.split(whole).0)

  spec inner = pattern.through_first_scrap(part)
  spec outer = pattern.through_first_scrap(whole)
  a_part_has_no_new_columns(pattern, part, whole)
  ties_join_stitches(pattern, part)
  columns_cover_each_row(part)
  prove part.columns() & outer == 0 or inner & ~outer == 0
}
