// Reads what a session prints, for the tests that play whole games. It knows none of the rules.
import ./fabric { Color, Shape, Stitch }
import ./names

// Reads the stitch that a text starts with, as in "c4, which unravels".
pub fn leading_stitch(text: Str) -> Stitch? {
  names.parse_stitch(text.cut(' ').0.trim_chars(ascii_set(",.")))
}

// Reads a list such as "a2, b2 and b3." that follows these words, if they're in the text.
pub fn names_after(text: Str, words: Str) -> List<Text> {
  rest = text.cut_text(words).1 else return []
  rest.cut('.').0.replace(" and ", " ").replace(",", "").words().map(name => "{name}")
}

pub data Pull { player: Color, stitch: Stitch }

// Reads who pulled what, if the line tells of a pull.
pub fn pull_in(line: Str) -> Pull? {
  story = try (line.strip_prefix("You pull ") else line.strip_prefix("Red pulls "))
  stitch = leading_stitch(story) else panic("a pull names its stitch")
  Pull { player: if line.starts_with("You") { :blue } else { :red }, stitch }
}

// Joins lines that begin by telling of a pull, up to any that tells of the next.
pub fn story_in(lines: [Text]) -> Text {
  more = lines[1..].find_where(line => pull_in(line) is not none) else (lines.size - 1)
  lines[..more + 1].join(" ")
}

// Joins the lines of the verdict in the reply to a pull.
pub fn verdict_in(reply: [Text]) -> Text {
  start = reply.find_where(line => line.starts_with("Round")) else panic("a verdict")
  end = reply.find_where(line => pull_in(line)?.player == :red or line == "")
    else panic("a picture")
  reply[start..end].join(" ")
}

// Returns the rows of the table whose heading starts with these words, if the reply has it.
pub fn table_in(reply: [Text], heading: Str) -> List<Text> {
  top = reply.find_where(line => line.starts_with("  {heading}")) else return []
  end = reply[top..].find_where(line => not line.starts_with("  "))
    else panic("a last line follows")
  reply[top + 1..top + end].map(line => line.trim())
}

pub data Picture { stitches: Shape, blue: Shape, loose_yarn: Shape }

pub fn picture_in(reply: [Text]) -> Picture {
  var stitches = Shape.empty(), blue = Shape.empty(), loose_yarn = Shape.empty()
  for line in reply {
    number = line.first_bytes(3).trim().to_int() else continue
    if not line.starts_with(" ") { continue }
    for at, symbol in line.bytes[3..] {
      stitch = Stitch { row: number - 1, column: at / 3 }
      if symbol is '#' | 'o' { stitches.add(stitch) }
      if symbol == '#' { blue.add(stitch) }
      if symbol == '~' { loose_yarn.add(stitch) }
    }
  }

  Picture { stitches, blue, loose_yarn }
}

// Splits a line at its spaces, except those inside a worth such as "1 5/16 for blue".
pub fn unbreakable_parts(line: Str) -> List<Text> {
  var parts = List<Text>(), is_in_worth = false
  for word in line.split(' ') {
    bare = word.trim_chars(ascii_set(",."))
    if is_in_worth and (bare.has('/') or bare is "for" | "blue" | "red" | "(estimate)") {
      parts[parts.size - 1] += " {word}"
    } else {
      parts.push(word)
      is_in_worth = word[0].is_digit()
    }

    if bare != word { is_in_worth = false }
  }

  parts
}
