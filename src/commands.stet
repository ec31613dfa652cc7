// What the player can type.
import ./fabric { Stitch }
import ./names

pub type Command = pull(Stitch) | show | help | quit

pub const help = """
  You pull blue stitches, and the computer pulls red ones. A pulled stitch
  runs down its column. Where a cable (><) crosses two stitches, a run through
  either one goes on below both. Whoever has nothing left to pull loses.

    c4      pull the stitch in column c and row 4
    show    draw the sweater again
    help    print this
    quit    leave the game
  """

// Ignores case and extra spaces. An empty line shows the sweater.
pub fn parse(line: [u8]) -> Command? {
  lower = line.lower_ascii()
  match lower.words().list() {
    [] | ["show"] => :show
    ["help"] | ["?"] => :help
    ["quit"] => :quit
    [name] | ["pull", name] => :pull(try names.parse_stitch(name))
    else => none
  }
}

expect parse("  PULL  C4 ") == :pull(Stitch { row: 3, column: 2 })
expect parse("") == :show
expect parse("c4 c5") is none
