// What the player can type.
import ./fabric { Column, Stitch }
import ./names

pub type Command =
  | pull(Stitch)
  | preview(Stitch)
  | why(Column)
  | hint
  | finish
  | review
  | retry(RoundChoice)
  | show
  | tutor
  | help
  | quit

// What follows `retry`. Even if it's no number, the player is told which rounds there are.
pub type RoundChoice = latest | numbered(Int) | unreadable

pub const help = """
  You pull blue stitches, and the computer pulls red ones. A pulled stitch
  runs down its column. Where a cable (><) crosses two stitches, a run through
  either one goes on below both. Whoever has nothing left to pull loses.

  The tutor values each scrap in spare moves for one side, and adds them up.
  Every pull costs its side something. If the exact sum after your pull is 0 or
  favors you, you can force a win.

  A round is your pull and any reply. Your pull gets the first verdict that fits:

    blunder  it leaves an exact sum for red, and another pull was a certain win
    unsure   before it, some scrap was too large to solve
    best     no pull would have left you a better sum
    loose    any other pull

  You can type:

    c4       pull the stitch in column c and row 4
    try c4   see what any stitch would unravel, without pulling it
    why c    ask how the scrap in column c gets its worth
    hint     ask for your best pulls
    finish   let the tutor play the rest of the game for you
    review   list the rounds, with a verdict on each of your pulls
    retry 2  start again from just before round 2, or with no number the latest
    show     draw the sweater again
    tutor    turn the tutor off or on
    help     print this
    quit     leave the game
  """

// Ignores case and extra spaces. An empty line shows the sweater.
pub fn parse(line: [u8]) -> Command? {
  lower = line.lower_ascii()
  match lower.words().list() {
    [] | ["show"] => :show
    ["hint"] => :hint
    ["finish"] => :finish
    ["review"] => :review
    ["retry"] => :retry(:latest)
    ["retry", digits] if digits.parse_digits(10) is some(number) => :retry(:numbered(number))
    ["retry", ..] => :retry(:unreadable)
    ["tutor"] => :tutor
    ["help"] | ["?"] => :help
    ["quit"] => :quit
    ["try", name] => :preview(try names.parse_stitch(name))
    ["why", name] => :why(try names.parse_column(name.cut('-').0))  // A scrap's name will do too.
    [name] | ["pull", name] => :pull(try names.parse_stitch(name))
    else => none
  }
}

expect parse("  PULL  C4 ") == :pull(Stitch { row: 3, column: 2 })
expect parse("") == :show
expect parse("c4 c5") is none
expect parse("why c-f") == :why(2)
expect parse(" Retry  12") == :retry(:numbered(12))
