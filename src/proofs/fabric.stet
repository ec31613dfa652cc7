part of fabric

// The columns in which a pull removes a stitch from this row.
spec fn Pattern.run_in(self, shape: Shape, source: Stitch, row: Row) -> Columns {
  if row < source.row { return 0 }
  if row == source.row { return shape.rows[row] & (u16(1) << source.column) }
  shape.rows[row] & forked(@run_in(shape, source, row - 1), @cables.rows[row - 1])
}

proof fn run_is_what_hangs(pattern: Pattern, shape: Shape, source: Stitch, row: Row) {
  decreases row
  claim every column in 0..max_columns {
    has_column(pattern.run_in(shape, source, row), column)
      == pattern.hangs_from(shape, Stitch { row, column }, source)
  }

  if row > 0 { run_is_what_hangs(pattern, shape, source, row - 1) }
}

// Each stitch is either within some columns or outside them.
pub proof fn sizes_add_up(shape: Shape, columns: Columns) {
  claim shape.within(columns).size() + shape.within(~columns).size() == shape.size()

  prove every row in 0..max_rows {
    (shape.rows[row] & columns).count_ones() + (shape.rows[row] & ~columns).count_ones()
      == shape.rows[row].count_ones()
  }
}

pub proof fn has_within(shape: Shape, columns: Columns, stitch: Stitch) {
  claim shape.within(columns).has(stitch)
    == (shape.has(stitch) and has_column(columns, stitch.column))
  claim has_column(~columns, stitch.column) != has_column(columns, stitch.column)
}

pub proof fn the_rest_is_loose(pattern: Pattern, shape: Shape, columns: Columns) {
  require pattern.is_loose(shape, columns)
  claim pattern.is_loose(shape, ~columns)
  claim ~~columns == columns
}

proof fn fork_stays_within(
  run: Columns,
  upper: Columns,
  lower: Columns,
  cables: Columns,
  columns: Columns,
) {
  require run & ~(upper & columns) == 0
  require cables & ((upper & (lower >> 1)) | ((upper >> 1) & lower)) & (columns ^ (columns >> 1))
    == 0
  claim lower & forked(run, cables) == lower & columns & forked(run, cables) by bits
}

proof fn run_stays_within(
  pattern: Pattern,
  shape: Shape,
  columns: Columns,
  source: Stitch,
  row: Row,
) {
  require pattern.is_loose(shape, columns), has_column(columns, source.column)
  decreases row
  claim pattern.run_in(shape, source, row) & ~(shape.rows[row] & columns) == 0
  claim pattern.run_in(shape.within(columns), source, row) == pattern.run_in(shape, source, row)

  if row > source.row {
    run_stays_within(pattern, shape, columns, source, row - 1)
    fork_stays_within(
      pattern.run_in(shape, source, row - 1),
      shape.rows[row - 1],
      shape.rows[row],
      pattern.cables.rows[row - 1],
      columns,
    )
  }
}

pub proof fn a_pull_adds_nothing(pattern: Pattern, shape: Shape, stitch: Stitch) {
  claim pattern.pull(shape, stitch).is_part_of(shape)
}

proof fn a_part_has_no_new_ties(pattern: Pattern, part: Shape, whole: Shape, row: Row) {
  require part.is_part_of(whole)
  claim pattern.ties_below(part, row) & ~pattern.ties_below(whole, row) == 0
}

// A pull in loose columns does what it would do if they were alone, and leaves the rest as it was.
pub proof fn a_pull_stays_within(pattern: Pattern, shape: Shape, columns: Columns, stitch: Stitch) {
  require pattern.is_loose(shape, columns), has_column(columns, stitch.column)
  claim pattern.pull(shape, stitch).within(columns) == pattern.pull(shape.within(columns), stitch)
  claim pattern.pull(shape, stitch).within(~columns) == shape.within(~columns)
  claim pattern.is_loose(pattern.pull(shape, stitch), columns)

  spec left = pattern.pull(shape, stitch)
  prove every row in 0..max_rows {
    left.within(columns).rows[row] == pattern.pull(shape.within(columns), stitch).rows[row]
      and left.within(~columns).rows[row] == shape.within(~columns).rows[row]
  } by {
    run_stays_within(pattern, shape, columns, stitch, row)
  }

  prove every row in 0..max_rows {
    pattern.ties_below(left, row) & (columns ^ (columns >> 1)) == 0
  } by {
    a_part_has_no_new_ties(pattern, left, shape, row)
  }
}

// Every tie in the rows above `end` starts in one of these columns.
spec fn Pattern.ties_are_among(self, shape: Shape, end: Int, columns: Columns) -> Bool {
  every row in 0..max_rows { row >= end or @ties_below(shape, row) & ~columns == 0 }
}

proof fn ties_join_stitches(pattern: Pattern, shape: Shape) {
  claim pattern.ties(shape) & ~(shape.columns() & (shape.columns() >> 1)) == 0

  spec pairs = shape.columns() & (shape.columns() >> 1)

  prove pattern.ties_are_among(shape, max_rows, pairs)
}

pub proof fn the_first_scrap_is_loose(pattern: Pattern, shape: Shape) {
  claim pattern.is_loose(shape, pattern.through_first_scrap(shape))
}

proof fn columns_within(shape: Shape, columns: Columns) {
  claim shape.within(columns).columns() == shape.columns() & columns
}

pub proof fn empty_means_no_stitch(shape: Shape) {
  claim shape.is_empty() == (shape.size() == 0)
  claim if shape.is_empty() {
    every stitch: Stitch { not shape.has(stitch) }
  }

  prove shape.is_empty() == every row in 0..max_rows { shape.rows[row] == 0 }
  prove every row in 0..max_rows {
    (shape.rows[row] == 0) == (shape.rows[row].count_ones() == 0)
  }
}

pub proof fn splitting_makes_progress(pattern: Pattern, shape: Shape) {
  require not shape.is_empty()
  claim pattern.split(shape).1.size() < shape.size()

  spec columns = pattern.through_first_scrap(shape)
  columns_within(shape, columns)
  empty_means_no_stitch(shape.within(columns))
  sizes_add_up(shape, columns)
}

proof fn a_part_has_no_new_columns(pattern: Pattern, part: Shape, whole: Shape) {
  require part.is_part_of(whole)
  claim part.columns() & ~whole.columns() == 0 by bits
  claim pattern.ties(part) & ~pattern.ties(whole) == 0

  prove pattern.ties_are_among(part, max_rows, pattern.ties(whole)) by {
    prove every row in 0..max_rows {
      pattern.ties_below(part, row) & ~pattern.ties(whole) == 0
    } by {
      a_part_has_no_new_ties(pattern, part, whole, row)
    }
  }
}

proof fn columns_cover_each_row(shape: Shape) {
  claim every row in 0..max_rows { shape.rows[row] & ~shape.columns() == 0 } by bits
}

// The columns up to and including this one.
spec fn through(line: Column) -> Columns { u16((2 << line) - 1) }

proof fn a_tie_hangs_across(pattern: Pattern, shape: Shape, row: Row, line: Column) {
  require has_column(pattern.ties_below(shape, row), line)
  claim pattern.hangs_across(shape, line)

  prove row < max_rows - 1 and line < max_columns - 1

  spec upper_left = Stitch { row, column: line }
  spec upper_right = Stitch { row, column: line + 1 }
  spec lower_left = Stitch { row: row + 1, column: line }
  spec lower_right = Stitch { row: row + 1, column: line + 1 }
  prove pattern.cables.has(upper_left)
  prove shape.has(upper_left) and shape.has(lower_right)
    or shape.has(upper_right) and shape.has(lower_left)
  prove if shape.has(upper_left) { pattern.hangs_from(shape, upper_left, upper_left) }
  prove if shape.has(upper_right) { pattern.hangs_from(shape, upper_right, upper_right) }
  prove pattern.hangs_from(shape, lower_right, upper_left)
    or pattern.hangs_from(shape, lower_left, upper_right)
}

proof fn only_a_tie_hangs_across(
  pattern: Pattern,
  shape: Shape,
  line: Column,
  stitch: Stitch,
  source: Stitch,
) {
  require not has_column(pattern.ties(shape), line), pattern.hangs_from(shape, stitch, source)
  claim (stitch.column <= line) == (source.column <= line)

  spec side = if source.column <= line { through(line) } else { ~through(line) }
  prove pattern.is_loose(shape, side)
  run_is_what_hangs(pattern, shape, source, stitch.row)
  run_stays_within(pattern, shape, side, source, stitch.row)
}

proof fn ties_are_what_hangs_across(pattern: Pattern, shape: Shape, line: Column) {
  claim has_column(pattern.ties(shape), line) == pattern.hangs_across(shape, line)

  if has_column(pattern.ties(shape), line) {
    prove not pattern.ties_are_among(shape, max_rows, ~(u16(1) << line))
    prove every row in 0..max_rows {
      if has_column(pattern.ties_below(shape, row), line) { pattern.hangs_across(shape, line) }
    } by {
      a_tie_hangs_across(pattern, shape, row, line)
    }
  } else {
    prove every stitch: Stitch {
      every source: Stitch {
        if pattern.hangs_from(shape, stitch, source) {
          (stitch.column <= line) == (source.column <= line)
        }
      }
    } by {
      only_a_tie_hangs_across(pattern, shape, line, stitch, source)
    }
  }
}

pub proof fn columns_are_where_stitches_are(shape: Shape, columns: Columns) {
  claim (shape.columns() & columns != 0)
    == any stitch: Stitch { shape.has(stitch) and has_column(columns, stitch.column) }

  columns_cover_each_row(shape)
  if shape.columns() & columns != 0 {
    prove every row in 0..max_rows {
      if shape.rows[row] & columns != 0 {
        any stitch: Stitch { shape.has(stitch) and has_column(columns, stitch.column) }
      }
    } by {
      spec first = Stitch { row, column: (shape.rows[row] & columns).trailing_zeros() }
      prove shape.has(first) and has_column(columns, first.column)
    }
  }
}

proof fn straddling_by_columns(shape: Shape, line: Column) {
  claim shape.straddles(line)
    == (shape.columns() & through(line) != 0 and shape.columns() & ~through(line) != 0)

  columns_are_where_stitches_are(shape, through(line))
  columns_are_where_stitches_are(shape, ~through(line))
  prove every column in 0..max_columns {
    has_column(through(line), column) == (column <= line)
      and has_column(~through(line), column) == (column > line)
  }
}

proof fn ties_stay_within(pattern: Pattern, shape: Shape, columns: Columns) {
  claim pattern.ties(shape) & columns & (columns >> 1) & ~pattern.ties(shape.within(columns)) == 0

  spec allowed = pattern.ties(shape.within(columns)) | ~(columns & (columns >> 1))
  prove every row in 0..max_rows {
    pattern.ties_below(shape.within(columns), row)
      == pattern.ties_below(shape, row) & columns & (columns >> 1)
  }

  prove pattern.ties_are_among(shape, max_rows, allowed)
}

proof fn the_first_scrap_is_tied(present: Columns, ties: Columns, line: Column) {
  spec ends = present & ~ties
  spec first = ends ^ (ends -% 1)

  require ties & ~(present & (present >> 1)) == 0
  require present & first & through(line) != 0, present & first & ~through(line) != 0

  claim has_column(ties & first & (first >> 1), line) by bits
}

proof fn the_first_scrap_is_one_piece(pattern: Pattern, shape: Shape) {
  spec columns = pattern.through_first_scrap(shape)
  spec scrap = shape.within(columns)
  claim pattern.is_one_piece(scrap)

  columns_within(shape, columns)
  ties_join_stitches(pattern, shape)
  ties_stay_within(pattern, shape, columns)
  prove every line in 0..max_columns {
    if scrap.straddles(line) { pattern.hangs_across(scrap, line) }
  } by {
    straddling_by_columns(scrap, line)
    the_first_scrap_is_tied(shape.columns(), pattern.ties(shape), line)
    ties_are_what_hangs_across(pattern, scrap, line)
  }
}

// Splitting never cuts through a piece.
pub proof fn a_piece_is_on_one_side(pattern: Pattern, piece: Shape, whole: Shape) {
  require piece.is_part_of(whole), pattern.is_one_piece(piece)
  claim piece.is_part_of(pattern.split(whole).0) or piece.is_part_of(pattern.split(whole).1)

  spec ends = whole.columns() & ~pattern.ties(whole)
  spec columns = pattern.through_first_scrap(whole)
  columns_cover_each_row(piece)
  if ends != 0 {
    spec line = ends.trailing_zeros()
    prove columns == through(line) and not has_column(pattern.ties(whole), line)
    a_part_has_no_new_columns(pattern, piece, whole)
    ties_are_what_hangs_across(pattern, piece, line)
    straddling_by_columns(piece, line)
    prove not piece.straddles(line)
  }

  prove piece.columns() & columns == 0 or piece.columns() & ~columns == 0
  if piece.columns() & columns == 0 {
    prove piece.is_part_of(whole.within(~columns))
  } else {
    prove piece.is_part_of(whole.within(columns))
  }
}

pub proof fn a_part_is_no_larger(part: Shape, whole: Shape) {
  require part.is_part_of(whole)
  claim part.size() <= whole.size()

  prove every row in 0..max_rows { part.rows[row].count_ones() <= whole.rows[row].count_ones() }
}

// A second pull takes what it would have taken alone, less what the first has taken already.
proof fn a_second_run(pattern: Pattern, shape: Shape, first: Stitch, second: Stitch, row: Row) {
  decreases row
  claim pattern.run_in(pattern.pull(shape, first), second, row)
    == pattern.run_in(shape, second, row) & ~pattern.run_in(shape, first, row)

  prove pattern.pull(shape, first).rows[row] == shape.rows[row] & ~pattern.run_in(shape, first, row)

  if row > second.row {
    a_second_run(pattern, shape, first, second, row - 1)
    if row <= first.row { prove pattern.run_in(shape, first, row - 1) == 0 }
  }
}

// Two pulls leave the same in either order, even if one unravels the other's stitch.
pub proof fn pulls_commute(pattern: Pattern, shape: Shape, a: Stitch, b: Stitch) {
  spec a_first = pattern.pull(pattern.pull(shape, a), b)
  spec b_first = pattern.pull(pattern.pull(shape, b), a)
  claim a_first == b_first

  prove every row in 0..max_rows { a_first.rows[row] == b_first.rows[row] } by {
    a_second_run(pattern, shape, a, b, row)
    a_second_run(pattern, shape, b, a, row)
  }
}

pub proof fn a_missing_stitch_takes_nothing(pattern: Pattern, shape: Shape, stitch: Stitch) {
  require not shape.has(stitch)
  claim pattern.pull(shape, stitch) == shape

  prove every row in 0..max_rows { pattern.pull(shape, stitch).rows[row] == shape.rows[row] } by {
    no_stitch_no_run(pattern, shape, stitch, row)
  }
}

proof fn no_stitch_no_run(pattern: Pattern, shape: Shape, source: Stitch, row: Row) {
  require not shape.has(source)
  decreases row
  claim pattern.run_in(shape, source, row) == 0

  if row > 0 { no_stitch_no_run(pattern, shape, source, row - 1) }
}

proof fn splitting_shares_out(pattern: Pattern, shape: Shape, whole: Shape) {
  spec scrap = pattern.split(shape).0
  spec rest = pattern.split(shape).1

  require shape.is_part_of(whole), not shape.is_empty()

  claim scrap.is_part_of(whole) and rest.is_part_of(whole) and not scrap.is_empty()
  claim scrap.size() + rest.size() == shape.size()
  claim scrap.columns() | rest.columns() == shape.columns()

  spec columns = pattern.through_first_scrap(shape)
  sizes_add_up(shape, columns)
  splitting_makes_progress(pattern, shape)
  empty_means_no_stitch(scrap)
  columns_within(shape, columns)
  columns_within(shape, ~columns)
}

proof fn the_whole_hangs_free(pattern: Pattern, shape: Shape) {
  claim pattern.hangs_free(shape, shape)

  columns_cover_each_row(shape)
}

proof fn loose_columns_hang_free(pattern: Pattern, part: Shape, whole: Shape, columns: Columns) {
  require pattern.hangs_free(whole, part), pattern.is_loose(part, columns)
  claim pattern.hangs_free(whole, part.within(columns))

  columns_within(part, columns)
  looseness_carries_over(pattern, whole, part.columns(), columns)
}

proof fn looseness_carries_over(pattern: Pattern, shape: Shape, outer: Columns, inner: Columns) {
  require pattern.is_loose(shape, outer), pattern.is_loose(shape.within(outer), inner)
  claim pattern.is_loose(shape, outer & inner)
  claim shape.within(outer).within(inner) == shape.within(outer & inner)
}

proof fn split_parts_hang_free(pattern: Pattern, part: Shape, whole: Shape) {
  require pattern.hangs_free(whole, part)
  claim pattern.hangs_free(whole, pattern.split(part).0)
  claim pattern.hangs_free(whole, pattern.split(part).1)

  spec columns = pattern.through_first_scrap(part)
  loose_columns_hang_free(pattern, part, whole, columns)
  loose_columns_hang_free(pattern, part, whole, ~columns)
}

pub proof fn a_stitch_is_in_a_column(shape: Shape, stitch: Stitch) {
  claim if shape.has(stitch) { has_column(shape.columns(), stitch.column) }
}
