// Pull a Loose Thread: reads the player's lines, and prints the session's replies.
import cli
import io
import terminal
import ./knitting { Edge, Fit }
import ./session { Session }

// A seed that the program picks is short enough to type again.
const random_seeds = 1_000_000

// Pull a Loose Thread, a last-move game on a two-color sweater.
data Options {
  seed: Int?,          // which sweater to knit, or else a random one
  size: Fit = :child,  // how large the sweater is
  edge: Edge = 1,      // your head start in spare moves, estimated on child and adult
  gentle: Bool,        // let red go easy in even rounds, once every scrap is small
}

Options is cli.Cli { size as "--size" }

fn print_lines(lines: [Text]) {
  for line in lines { Console.print(line) }
}

fn main() -> u8 {
  // Nothing that the player types can crash the game. Knitting is over before it starts.
  claim never panics except [knitting.knit, "deep recursion"]

  options = cli.read<Options>("thread") catch e { return cli.report(e) }
  seed = options.seed else Random.below(random_seeds)
  var arguments = "--seed {seed} --size {options.size} --edge {options.edge}"
  if options.gentle { arguments += " --gentle" }
  Console.print("Pull a Loose Thread ({arguments})")

  is_colored = terminal.palette(:output) is not :plain | :no_color
  sweater = knitting.knit(seed, options.size, options.edge)
  var session = Session(sweater, is_colored, options.gentle)
  print_lines(session.greet())

  var input = io.stdin()
  while not session.has_quit {
    line = input.read_line() catch e { return io.report(2, "thread: {e}") }
    print_lines(session.respond(line else "quit"))
  }

  0
}
