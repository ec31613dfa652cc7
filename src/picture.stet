// Draws what's left of a sweater.
import ./fabric { Color, Row, Shape, Stitch }
import ./knitting { Sweater }
import ./names

const margin = "     "

// Each color has its own symbol, so the picture still reads without a terminal's colors.
pub fn symbol(color: Color, is_colored: Bool) -> Text {
  (mark, code) = match color {
    :blue => ("#", 94)
    :red => ("o", 91)
  }

  if is_colored { "\u{1b}[{code}m{mark}\u{1b}[0m" } else { mark }
}

// Draws the stitches in `left`. Those that were still there in `before` show as loose yarn, and the
// sweater's other places as dots. A bracket runs under each scrap.
pub fn draw(sweater: Sweater, before: Shape, left: Shape, is_colored: Bool) -> List<Text> {
  width = sweater.shape.span().1 + 1
  var lines: List<Text> = [
    margin + List.filled_by(width, column => names.of_column(column)).join("  "),
    shoulders(width),
  ]
  for row in 0..fabric.max_rows {
    if sweater.shape.rows[row] == 0 { break }
    var line = "{row + 1}".pad_start(3) + "  "
    for column in 0..width {
      stitch = Stitch { row, column }
      line += if left.has(stitch) {
        symbol(sweater.pattern.color_of(stitch), is_colored)
      } else if before.has(stitch) {
        "~"
      } else if sweater.shape.has(stitch) {
        "."
      } else {
        " "
      }

      line += if fabric.has_column(sweater.pattern.ties_below(left, row), column) {
        "><"
      } else {
        "  "
      }
    }

    lines.push(line.trim_end())
  }

  if not left.is_empty() { lines.push(brackets(sweater.pattern.scraps(left))) }
  lines
}

// The seam that the top row hangs from, with a neckline in the middle.
fn shoulders(width: Int) -> Text {
  shoulder = "_".repeat((3 * width - 8) / 2)
  "{margin[1..]}{shoulder}\\______/{shoulder}"
}

fn brackets(scraps: [Shape]) -> Text {
  var line = ""
  for scrap in scraps {
    (first, last) = scrap.span()
    line = line.pad_end(margin.size - 1 + 3 * first) + "[{"-".repeat(3 * (last - first) + 1)}]"
  }

  line
}
