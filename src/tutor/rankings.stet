// Tells how a player's pulls rank, and why the first is chosen.
import ../fabric { Color, Shape }
import ../names
import ../solver { Solver }
import ../strategy { Option }
import ../wording { indented_table, worth_text }
import ../worth

// How many of the best pulls are compared.
const shown_options = 3

// Compares the first few of a player's ranked options: what each costs in its own scrap, and the
// sum that it leaves.
pub fn option_table(
  edit solver: Solver,
  shape: Shape,
  player: Color,
  options: [Option],
) -> List<Text> {
  proved require every option in options { shape.has(option.stitch) }

  var rows: List<List<Text>> = [["Pull", "Scrap", "Costs {player}", "Leaves a sum of"]]
  for option in options.first_items(shown_options) {
    proof fabric.a_stitch_is_in_a_column(shape, option.stitch)
    scrap = solver.pattern.scrap_at(shape, option.stitch.column)
    before = solver.appraise(scrap)
    after = solver.appraise(solver.pattern.pull(scrap, option.stitch))

    // A good pull costs less than an estimate's error, so their difference would mean nothing.
    cost = if before.is_exact { worth.fraction_text(before.worth - after.worth) } else { "unknown" }
    stitch_name = names.of_stitch(option.stitch)
    rows.push([stitch_name, names.of_scrap(scrap), cost, worth_text(option.leaves)])
  }

  indented_table(rows, [:left, :left, :left, :left])
}

// The prose ends by promising a side a win just if this option's sum is exact and gives it one.
pub spec fn promises_rightly(prose: Str, player: Color, option: Option) -> Bool {
  winner = if option.is_certain_win(player) { player } else { player.other() }
  prose.ends_with("blue can force a win.") == (option.leaves.is_exact and winner == :blue)
    and prose.ends_with("red can force a win.") == (option.leaves.is_exact and winner == :red)
}

// Says why the first of a player's ranked options was chosen, and what follows from it.
pub fn reasoning(player: Color, options: [Option]) -> Text {
  require not options.is_empty()
  claim promises_rightly(result, player, options[0])

  best = options[0]
  name = names.of_stitch(best.stitch)
  lead = strategy.lead(player, best.leaves.worth)
  choice = if options.size == 1 {
    "{name} is {player}'s only pull."
  } else if options.any(option => strategy.lead(player, option.leaves.worth) > lead) {
    merit = if best.leaves.is_exact {
      "doesn't rest on an estimate"
    } else {
      "isn't a certain loss"
    }

    "Of {player}'s {options.size} pulls, {name} is the best that {merit}."
  } else {
    "Of {player}'s {options.size} pulls, none leaves it a better sum than {name}."
  }

  "{choice} {outlook(player, best)}"
}

// Says who can force a win after a player's pull, if that's known.
fn outlook(player: Color, option: Option) -> Text {
  claim promises_rightly(result, player, option)

  if not option.leaves.is_exact {
    doubt = "A scrap is still too large to solve, so nothing is certain."
    prove not doubt.ends_with("red can force a win.")
    return doubt
  }

  lead = strategy.lead(player, option.leaves.worth)
  other = player.other()
  (reason, winner) = if lead > 0 {
    ("The sum is exact and favors {player}, so", player)
  } else if lead == 0 {
    ("At exactly 0 whoever pulls next runs out first, so", player)
  } else {
    ("The sum is exact and favors {other}, so after that", other)
  }

  "{reason} {winner} can force a win."
}

// Compares the pull that red made with the one that it ranked first.
pub fn comparison(made: Option, best: Option) -> Text {
  "{names.of_stitch(made.stitch)} leaves {worth_text(made.leaves)}. "
    + "Its best was {names.of_stitch(best.stitch)}, which leaves {worth_text(best.leaves)}."
}
