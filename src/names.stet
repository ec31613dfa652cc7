// What stitches and scraps are called. Columns are lettered from a, and rows are numbered from 1.
import ./fabric { Column, Row, Shape, Stitch }

const letters = "abcdefghijklmnop"

pub fn of_column(column: Column) -> Text { letters[column..column + 1] }

pub fn of_stitch(stitch: Stitch) -> Text { "{of_column(stitch.column)}{stitch.row + 1}" }

// Names a scrap by its columns, as in "c" or "c-f".
pub fn of_scrap(scrap: Shape) -> Text {
  proved require not scrap.is_empty()

  (first, last) = scrap.span()
  if first == last { of_column(first) } else { "{of_column(first)}-{of_column(last)}" }
}

// Joins names as in "a, b and c".
pub fn listed(names: [Text]) -> Text {
  last = names.last() else return ""
  if names.size == 1 { last } else { "{names[..names.size - 1].join(", ")} and {last}" }
}

pub fn parse_column(name: [u8]) -> Column? {
  [letter] = name else return none
  Column.of(try letters.find(letter))
}

pub fn parse_stitch(name: [u8]) -> Stitch? {
  column = try parse_column(name.first_items(1))
  number = try name[1..].parse_digits(10)
  Stitch { row: try Row.of(number - 1), column }
}
