// Explains what the scraps are worth, why a pull is good, and how the player's pulls compare.
import ./fabric { Color, Pattern, Shape, Stitch }
import ./game { Round }
import ./names
import ./solver { Solver, is_small, is_solvable, max_solved_stitches, strip_columns }
import ./strategy { Option }
import ./verdicts
import ./wording { ends_with_estimate, indented_table, is_labeled_estimate, worth_text }
import ./worth

// How many of the best pulls are compared.
const shown_options = 3

pub fn sum_text(edit solver: Solver, shape: Shape) -> Text {
  claim is_solvable(solver.pattern, shape) != is_labeled_estimate(result)

  worth_text(solver.appraise(shape))
}

// Explains how a scrap gets its worth.
pub fn derivation(edit solver: Solver, scrap: Shape) -> Text {
  proved require not scrap.is_empty()
  claim is_solvable(solver.pattern, scrap) != ends_with_estimate(result)

  opening = "Scrap {names.of_scrap(scrap)} has {scrap.size().with_noun("stitch", "stitches")}"
  if not is_small(scrap) {
    return "{opening}, and I solve only up to {max_solved_stitches}. Solving overlapping "
      + "strips of {strip_columns} columns puts it at {sum_text(edit solver, scrap)}."
  }

  blue = strategy.ranked_options(edit solver, scrap, :blue)
  red = strategy.ranked_options(edit solver, scrap, :red)
  rule = if blue.is_empty() or red.is_empty() {
    "one more than that"
  } else {
    "the simplest number between those"
  }

  "{opening}. {best_pull_text("Blue", blue)} {best_pull_text("Red", red)} "
    + "The scrap is worth {rule}: {sum_text(edit solver, scrap)}."
}

fn best_pull_text(player_name: Str, options: [Option]) -> Text {
  best = options.first() else return "{player_name} has no pull in it."
  "{player_name}'s best pull, {names.of_stitch(best.stitch)}, leaves {worth_text(best.leaves)}."
}

// Lists each scrap's worth, and their sum if there's more than one.
pub fn scrap_table(edit solver: Solver, shape: Shape) -> List<Text> {
  var rows: List<List<Text>> = [["Scrap", "Stitches", "Spare moves"]]
  scraps = solver.pattern.scraps(shape)
  for scrap in scraps {
    rows.push([names.of_scrap(scrap), "{scrap.size()}", sum_text(edit solver, scrap)])
  }

  if scraps.size > 1 {
    rows.push(["Sum", "{shape.size()}", sum_text(edit solver, shape)])
  }

  indented_table(rows, [:left, :right, :left])
}

// Compares the first few of a player's ranked options: what each costs in its own scrap, and the
// sum that it leaves.
pub fn option_table(
  edit solver: Solver,
  shape: Shape,
  player: Color,
  options: [Option],
) -> List<Text> {
  proved require every option in options { shape.has(option.stitch) }

  var rows: List<List<Text>> = [["Pull", "Scrap", "Costs {player}", "Leaves a sum of"]]
  for option in options.first_items(shown_options) {
    proof fabric.a_stitch_is_in_a_column(shape, option.stitch)
    scrap = solver.pattern.scrap_at(shape, option.stitch.column)
    before = solver.appraise(scrap)
    after = solver.appraise(solver.pattern.pull(scrap, option.stitch))

    // A good pull costs less than an estimate's error, so their difference would mean nothing.
    cost = if before.is_exact { worth.fraction_text(before.worth - after.worth) } else { "unknown" }
    stitch_name = names.of_stitch(option.stitch)
    rows.push([stitch_name, names.of_scrap(scrap), cost, worth_text(option.leaves)])
  }

  indented_table(rows, [:left, :left, :left, :left])
}

// The prose ends by promising a side a win just if this option's sum is exact and gives it one.
pub spec fn promises_rightly(prose: Str, player: Color, option: Option) -> Bool {
  winner = if option.is_certain_win(player) { player } else { player.other() }
  prose.ends_with("blue can force a win.") == (option.leaves.is_exact and winner == :blue)
    and prose.ends_with("red can force a win.") == (option.leaves.is_exact and winner == :red)
}

// Says why the first of a player's ranked options was chosen, and what follows from it.
pub fn reasoning(player: Color, options: [Option]) -> Text {
  require not options.is_empty()
  claim promises_rightly(result, player, options[0])

  best = options[0]
  name = names.of_stitch(best.stitch)
  lead = strategy.lead(player, best.leaves.worth)
  choice = if options.size == 1 {
    "{name} is {player}'s only pull."
  } else if options.any(option => strategy.lead(player, option.leaves.worth) > lead) {
    merit = if best.leaves.is_exact {
      "doesn't rest on an estimate"
    } else {
      "isn't a certain loss"
    }

    "Of {player}'s {options.size} pulls, {name} is the best that {merit}."
  } else {
    "Of {player}'s {options.size} pulls, none leaves it a better sum than {name}."
  }

  "{choice} {outlook(player, best)}"
}

// Says who can force a win after a player's pull, if that's known.
fn outlook(player: Color, option: Option) -> Text {
  claim promises_rightly(result, player, option)

  if not option.leaves.is_exact {
    doubt = "A scrap is still too large to solve, so nothing is certain."
    prove not doubt.ends_with("red can force a win.")
    return doubt
  }

  lead = strategy.lead(player, option.leaves.worth)
  other = player.other()
  (reason, winner) = if lead > 0 {
    ("The sum is exact and favors {player}, so", player)
  } else if lead == 0 {
    ("At exactly 0 whoever pulls next runs out first, so", player)
  } else {
    ("The sum is exact and favors {other}, so after that", other)
  }

  "{reason} {winner} can force a win."
}

// Compares the pull that red made with the one that it ranked first.
pub fn comparison(made: Option, best: Option) -> Text {
  "{names.of_stitch(made.stitch)} leaves {worth_text(made.leaves)}. "
    + "Its best was {names.of_stitch(best.stitch)}, which leaves {worth_text(best.leaves)}."
}

// Judges a pull that the player made, and names any that the tutor would have made instead.
pub fn verdict_text(edit solver: Solver, shape: Shape, stitch: Stitch) -> Text {
  proved require solver.pattern.can_pull(shape, :blue, stitch)
  claim verdicts.blames_rightly(result.starts_with("blunder"), solver.pattern, shape, stitch)

  judgment = verdicts.judge(edit solver, shape, stitch)
  text = "{judgment.verdict}. {names.of_stitch(stitch)} leaves {worth_text(judgment.made.leaves)}."
  advice = judgment.advice else return text
  "{text} I'd have pulled {names.of_stitch(advice.stitch)}, which leaves {worth_text(advice.leaves)}."
}

// A table of the rounds, and the number of the latest that has a blunder. A game can have several,
// since a gentle red may give a win back.
pub data Review { lines: List<Text>, blunder: Int? }

// A review's row is right about whether its round has a blunder, and whether its sum is exact.
spec fn reviews_rightly(row: [Text], pattern: Pattern, round: Round) -> Bool {
  [_, _, verdict, leaves, _, _] = row else return false
  verdicts.blames_rightly(verdict == "blunder", pattern, round.before, round.pull)
    and is_labeled_estimate(leaves) != is_solvable(pattern, pattern.pull(round.before, round.pull))
}

pub fn review(edit solver: Solver, rounds: [Round]) -> Review {
  proved require every round in rounds { solver.pattern.can_pull(round.before, :blue, round.pull) }
  spec pattern = old solver.pattern
  claim before indented_table(cells, _) {
    cells.size == rounds.size + 1
      and every at, round in rounds { reviews_rightly(cells[at + 1], pattern, round) }
  }

  claim if result.blunder is some(number) {
    rounds.get(number - 1) is some(round)
      and verdicts.throws_away_a_win(pattern, round.before, round.pull)
  } else {
    every round in rounds {
      verdicts.blames_rightly(false, pattern, round.before, round.pull)
    }
  }

  var rows: List<List<Text>> = [["Round", "You", "Verdict", "Leaves", "Tutor", "Red"]]
  var blunder: Int? = none
  for at, round in rounds {
    invariant solver.pattern == pattern and rows.size == at + 1

    judgment = verdicts.judge(edit solver, round.before, round.pull)
    if judgment.verdict is :blunder { blunder = at + 1 }
    rows.push([
      "{at + 1}",
      names.of_stitch(round.pull),
      "{judgment.verdict}",
      worth_text(judgment.made.leaves),
      name_or_dash(judgment.advice?.stitch),
      name_or_dash(round.reply),
    ])
  }

  Review { lines: indented_table(rows, [:right]), blunder }
}

fn name_or_dash(stitch: Stitch?) -> Text { names.of_stitch(stitch else return "-") }
