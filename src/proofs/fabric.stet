part of fabric

// The columns in which a pull removes a stitch from this row.
spec fn Pattern.run_in(self, shape: Shape, source: Stitch, row: Row) -> Columns {
  if row < source.row { return 0 }
  if row == source.row { return shape.rows[row] & (u16(1) << source.column) }
  shape.rows[row] & forked(@run_in(shape, source, row - 1), @cables.rows[row - 1])
}

proof fn fork_by_column(stitches: Columns, run: Columns, cables: Columns, column: Column) {
  claim has_column(stitches & forked(run, cables), column)
    == (has_column(stitches, column)
      and (has_column(run, column)
        or column > 0 and has_column(cables, column - 1) and has_column(run, column - 1)
        or column < max_columns - 1
          and has_column(cables, column)
          and has_column(run, column + 1))) by bits
}

proof fn run_is_what_hangs(pattern: Pattern, shape: Shape, source: Stitch, row: Row) {
  decreases row
  claim every column in 0..max_columns {
    has_column(pattern.run_in(shape, source, row), column)
      == pattern.hangs_from(shape, Stitch { row, column }, source)
  } by {
    if row > 0 {
      fork_by_column(
        shape.rows[row],
        pattern.run_in(shape, source, row - 1),
        pattern.cables.rows[row - 1],
        column,
      )
    }
  }

  if row > 0 { run_is_what_hangs(pattern, shape, source, row - 1) }
}
