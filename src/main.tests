// These tests run the real main on a simulated machine.
import server/scenarios { becomes_true, run_command, start_command }

fn with_tool(scene: fn()) { scenarios.run(main, autostart: false, scene) }

test "the game ends quietly with quit, or with the end of the input" with scenarios {
  with_tool(() => {
    result = run_command("--seed 1 --size baby", input: each("", "quit\nhelp\n"))
    expect result.exit_code == 0 and result.stderr == ""
    expect result.stdout.ends_with("Your pull?\nYou put the sweater down.\n")
  })
}

test "a last line with no newline is read like any other" with scenarios {
  with_tool(() => {
    expect run_command(short_game, input: "f4") == run_command(short_game, input: "f4\nquit\n")
  })
}

test "the first line has the options that knit a random sweater again" with scenarios {
  with_tool(() => {
    first = run_command("--size baby").stdout
    options = first.lines()[0].trim_prefix("Pull a Loose Thread (").trim_suffix(")")
    expect run_command(options).stdout == first
  })
}

test "a bad option exits with 2" with scenarios {
  with_tool(() => {
    result = run_command(
      each(
        "--seed x",
        "--size huge",
        "--edge 4",
        "--edge -1",
        "extra",
        "--gentle=true",
        "--gentle 1",
      )
    )
    expect result.exit_code == 2 and result.stdout == ""
  })
}

test "each line is answered before the next is read" with scenarios {
  with_tool(() => {
    process = start_command("--seed 1 --size baby")
    expect becomes_true(1s, () => process.stdout().ends_with("Your pull?\n"))
    process.type_text("p10\r\n")
    expect becomes_true(1s, () => process.stdout().ends_with("no stitch at p10.\nYour pull?\n"))
    process.close_input()
    expect process.wait_for_exit(1s) == 0
  })
}

const short_game = "--seed 3 --size baby"
const short_game_input = "try b3\nf4\nquit\n"

// Returns what the short game shows on a terminal, with these environment variables.
fn on_terminal(variables: Str) -> Text {
  process = start_command("{variables} {short_game}", has_terminal: true)
  process.type_text(short_game_input)
  expect process.wait_for_exit(1s) == 0
  process.terminal_output().replace("\r\n", "\n")
}

fn through_pipe(variables: Str) -> Text {
  run_command("{variables} {short_game}", input: short_game_input).stdout
}

test "a terminal gets the same text as a pipe, with every stitch in its color" with scenarios {
  with_tool(() => {
    colored =
      on_terminal(each("TERM=xterm", "TERM=xterm-256color", "TERM=xterm COLORTERM=truecolor"))
    plain = colored.replace("\u{1b}[94m#\u{1b}[0m", "#").replace("\u{1b}[91mo\u{1b}[0m", "o")
    expect plain == through_pipe("")
    expect colored.count("\u{1b}[94m#") == plain.count("#")
    expect colored.contains("\u{1b}[91mo")
  })
}

test "there are no colors if NO_COLOR is set, or in a pipe" with scenarios {
  with_tool(() => {
    variables = each("TERM=xterm", "TERM=xterm-256color COLORTERM=truecolor")
    expect not through_pipe(variables).contains("\u{1b}")
    expect on_terminal("NO_COLOR=1 {variables}") == through_pipe(variables)
  })
}

test "a dumb terminal gets no colors, and an empty NO_COLOR doesn't turn them off" with scenarios {
  with_tool(() => {
    expect on_terminal("TERM=dumb") == through_pipe("")
    colored = on_terminal("TERM=xterm NO_COLOR=")
    expect colored.contains("\u{1b}[94m#") and colored == on_terminal("TERM=xterm")
  })
}

test "the options choose the sweater, which is a child's with an edge of 1 by default"
    with scenarios {
  with_tool(() => {
    expect run_command("--seed 5").stdout == run_command("--seed 5 --size child --edge 1").stdout
    expect run_command("--seed 5 --edge 2").stdout.contains("68  2.69 for blue (estimate)")
  })
}

test "--gentle is repeated in the first line, and knits the same sweater" with scenarios {
  options = "--seed 3 --size {each(Fit.all)}"
  with_tool(() => {
    (heading, opening) = run_command("--gentle {options}").stdout.cut('\n')
    expect heading == "Pull a Loose Thread ({options} --edge 1 --gentle)"
    expect opening == run_command(options).stdout.cut('\n').1
  })
}

test "red goes easy only with --gentle, which the help lists" with scenarios {
  with_tool(() => {
    expect run_command("{short_game} --gentle", input: "f4\nb4\n").stdout.contains("Red pulls e4.")
    expect run_command(short_game, input: "f4\nb4\n").stdout.contains("Red pulls f3.")
    expect run_command("--help").stdout.contains("--gentle")
  })
}

const leaving = "Type review, retry or quit.\nYou put the sweater down.\n"

// This sweater is estimated at 1.38 for blue. Solved in full, it's worth about 0.90 for red.
test "the help doesn't promise a head start that a sweater may not have" with scenarios {
  with_tool(() => {
    expect run_command("--seed 88", input: "finish\n").stdout.ends_with("Red wins.\n{leaving}")
    expect run_command("--help").stdout.contains("estimate")
  })
}

test "the help calls the edge an estimate on just the sizes where it is one" with scenarios {
  size = each(Fit.all)
  with_tool(() => {
    caveat = run_command("--help").stdout.cut_text("estimate").1 else ""
    opening = run_command("--seed 1 --size {size}").stdout
    expect caveat.contains(size.name) == opening.contains("(estimate)")
  })
}

test "the program stays after the result until the player leaves, and exits with 0 whoever wins"
    with scenarios {
  (input, ending) = each(
    ("finish\n", "Red has nothing left to pull. You win!\n"),
    ("a1\nb1\nd1\nfinish\n", "You have nothing left to pull. Red wins.\n"),
    ("f4\na1\nfinish\nretry 2\nb4\nfinish\n", "Red has nothing left to pull. You win!\n"),
  )
  last_lines = each("", "quit\nhelp\n")
  with_tool(() => {
    result = run_command("--seed 3 --size baby", input: input + last_lines)
    expect result.exit_code == 0 and result.stdout.ends_with(ending + leaving)
  })
}

// A change to this sweater means that the seeds which players have shared no longer work.
test "a round on a known seed, as in README.md" with scenarios {
  expected = """
    Pull a Loose Thread (--seed 3 --size baby --edge 1)
    You are blue (#), and the computer is red (o). Type help for the rules.

         a  b  c  d  e  f  g  h
        ________\\______/________
      1  #><#  o><#  o><#  o><o
      2  #  #><o  #  o  o><#  o
      3     #  #  o><o  o  #
      4     #  o  #  o  #  #
        [----------------------]

      Scrap  Stitches  Spare moves
      a-h          28  1 23/64 for blue

    Your pull?
    You pull f4.
    Round 1: best. f4 leaves 1 11/32 for blue.
    Red pulls c4.
    Tutor: Of red's 13 pulls, none leaves it a better sum than c4. The sum is
    exact and favors blue, so after that blue can force a win.
      Pull  Scrap  Costs red  Leaves a sum of
      c4    a-h    1/32       1 3/8 for blue
      f3    a-h    1/32       1 3/8 for blue
      e4    a-h    1/16       1 13/32 for blue

         a  b  c  d  e  f  g  h
        ________\\______/________
      1  #><#  o><#  o><#  o><o
      2  #  #><o  #  o  o><#  o
      3     #  #  o><o  o  #
      4     #  ~  #  o  ~  #
        [----------------------]

      Scrap  Stitches  Spare moves
      a-h          26  1 3/8 for blue

    Your pull?
    You put the sweater down.
    """
  with_tool(() => {
    expect run_command("--seed 3 --size baby", input: "f4\nquit\n").stdout == expected + "\n"
  })
}

const lost_warning = """
  Tutor: This sweater is lost against red's best play, whatever the estimate
  says. Try another seed.
  """

test "the opening calls a sweater lost, just before its prompt" with scenarios {
  options = each(
    "--seed 88",
    "--seed 88 --gentle",
    "--seed 1140 --edge 0",
    "--seed 174 --size adult --edge 0",
  )
  with_tool(() => {
    expect run_command(options).stdout.contains("(estimate)\n\n{lost_warning}\nYour pull?\n")
  })
}

test "a sweater isn't called lost if no pull of red's shows it" with scenarios {
  options = each("--seed 1", "--seed 3 --size baby", "--seed 90 --size adult --edge 0")
  with_tool(() => {
    expect run_command(options).stdout.contains("\n\nYour pull?\n")
  })
}

test "a lost sweater is played as usual, and the warning isn't repeated" with scenarios {
  with_tool(() => {
    output = run_command("--seed 88", input: "show\ne7\nretry 1\n").stdout
    expect output.count(lost_warning) == 1
    (earlier, later) = output.cut_text("Red pulls h2")
    expect not earlier.contains("declares")
    expect later?.contains("Red declares: my win is certain.") == true
  })
}
