// These tests run the real main on a simulated machine.
import server/scenarios { becomes_true, run_command, start_command }

fn with_tool(scene: fn()) { scenarios.run(main, autostart: false, scene) }

test "the game ends quietly with quit, or with the end of the input" with scenarios {
  with_tool(() => {
    result = run_command("--seed 1 --size baby", input: each("", "quit\nhelp\n"))
    expect result.exit_code == 0 and result.stderr == ""
    expect result.stdout.ends_with("Your pull?\nYou put the sweater down.\n")
  })
}

test "the first line has the options that knit a random sweater again" with scenarios {
  with_tool(() => {
    first = run_command("--size baby").stdout
    options = first.lines()[0].trim_prefix("Pull a Loose Thread (").trim_suffix(")")
    expect run_command(options).stdout == first
  })
}

test "a bad option exits with 2" with scenarios {
  with_tool(() => {
    result = run_command(each("--seed x", "--size huge", "--edge 4", "--edge -1", "extra"))
    expect result.exit_code == 2 and result.stdout == ""
  })
}

test "each line is answered before the next is read" with scenarios {
  with_tool(() => {
    process = start_command("--seed 1 --size baby")
    expect becomes_true(1s, () => process.stdout().ends_with("Your pull?\n"))
    process.type_text("p10\r\n")
    expect becomes_true(1s, () => process.stdout().ends_with("no stitch at p10.\nYour pull?\n"))
    process.close_input()
    expect process.wait_for_exit(1s) == 0
  })
}
