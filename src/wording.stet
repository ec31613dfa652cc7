// Puts worths into words, and wraps sentences so that each worth stays on one line.
import unicode/wrapping
import ./solver { Appraisal }
import ./worth

const line_width = 78.0

// Joins the words of a worth, until `printable` turns it into an ordinary space.
const no_break_space = "\u{a0}"

const estimate_label = no_break_space + "(estimate)"

// Says how many spare moves something is worth, and whose they are. Every worth that the tutor
// prints goes through here, so an estimate can't pass for exact, and `wrap` can't split a worth.
pub fn worth_text(appraisal: Appraisal) -> Text {
  claim appraisal.is_exact != result.ends_with("\u{a0}(estimate)")

  side = match appraisal.worth.sign() {
    1 => " for blue"
    -1 => " for red"
    else => ""
  }

  if appraisal.is_exact {
    unbreakable(worth.fraction_text(appraisal.worth) + side)
  } else {
    unbreakable(worth.decimal_text(appraisal.worth) + side) + estimate_label
  }
}

fn unbreakable(words: Str) -> Text { words.replace(" ", no_break_space) }

pub fn wrap(prose: Str) -> List<Text> {
  wrapping.at_spaces(prose, line_width, word => F64(word.char_count()))
}

pub fn printable(text: Str) -> Text { text.replace(no_break_space, " ") }
