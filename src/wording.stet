// Puts worths into words, and lays out sentences and tables so that each worth stays on one line.
import unicode
import unicode/wrapping
import ./solver { Appraisal }
import ./worth

const line_width = 78.0

// Joins the words of a worth until they're laid out. The lines that `wrap` and `indented_table`
// return have ordinary spaces instead.
const no_break_space = "\u{a0}"

const estimate_label = no_break_space + "(estimate)"

// What the claims mean by "labeled an estimate". These two spell out the label and its no-break
// space on purpose: if they shared `estimate_label` with the code, one slip would change both.
pub spec fn is_labeled_estimate(sum: Str) -> Bool { sum.ends_with("\u{a0}(estimate)") }
pub spec fn ends_with_estimate(sentence: Str) -> Bool { sentence.ends_with("\u{a0}(estimate).") }

// Says how many spare moves something is worth, and whose they are. Every scrap's worth and every
// sum goes through here, so an estimate can't pass for exact, and `wrap` can't split one. A pull's
// cost doesn't: it has no side, and is printed only when it's exact, and only in a table.
pub fn worth_text(appraisal: Appraisal) -> Text {
  claim appraisal.is_exact != is_labeled_estimate(result)

  side = match appraisal.worth.sign() {
    1 => " for blue"
    -1 => " for red"
    else => ""
  }

  if appraisal.is_exact {
    unbreakable(worth.fraction_text(appraisal.worth) + side)
  } else {
    unbreakable(worth.decimal_text(appraisal.worth) + side) + estimate_label
  }
}

fn unbreakable(words: Str) -> Text { words.replace(" ", no_break_space) }

pub fn wrap(prose: Str) -> List<Text> {
  wrapping.at_spaces(prose, line_width, word => F64(word.char_count())).map(line => printable(line))
}

pub fn indented_table(rows: [List<Text>], alignments: [unicode.Align]) -> List<Text> {
  unicode.format_table(rows, alignments).lines().map(line => printable("  {line.trim_end()}"))
}

fn printable(text: Str) -> Text { text.replace(no_break_space, " ") }
