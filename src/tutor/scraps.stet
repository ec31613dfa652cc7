// Tells what the scraps are worth, and why.
import ../fabric { Shape }
import ../names
import ../solver { Solver, is_small, is_solvable, max_solved_stitches, strip_columns }
import ../strategy { Option }
import ../wording { ends_with_estimate, indented_table, is_labeled_estimate, worth_text }

pub fn sum_text(edit solver: Solver, shape: Shape) -> Text {
  claim is_solvable(solver.pattern, shape) != is_labeled_estimate(result)

  worth_text(solver.appraise(shape))
}

// Explains how a scrap gets its worth.
pub fn derivation(edit solver: Solver, scrap: Shape) -> Text {
  proved require not scrap.is_empty()
  claim is_solvable(solver.pattern, scrap) != ends_with_estimate(result)

  opening = "Scrap {names.of_scrap(scrap)} has {scrap.size().with_noun("stitch", "stitches")}"
  if not is_small(scrap) {
    return "{opening}, and I solve only up to {max_solved_stitches}. Solving overlapping "
      + "strips of {strip_columns} columns puts it at {sum_text(edit solver, scrap)}."
  }

  blue = strategy.ranked_options(edit solver, scrap, :blue)
  red = strategy.ranked_options(edit solver, scrap, :red)
  rule = if blue.is_empty() or red.is_empty() {
    "one more than that"
  } else {
    "the simplest number between those"
  }

  "{opening}. {best_pull_text("Blue", blue)} {best_pull_text("Red", red)} "
    + "The scrap is worth {rule}: {sum_text(edit solver, scrap)}."
}

fn best_pull_text(player_name: Str, options: [Option]) -> Text {
  best = options.first() else return "{player_name} has no pull in it."
  "{player_name}'s best pull, {names.of_stitch(best.stitch)}, leaves {worth_text(best.leaves)}."
}

// Lists each scrap's worth, and their sum if there's more than one.
pub fn scrap_table(edit solver: Solver, shape: Shape) -> List<Text> {
  var rows: List<List<Text>> = [["Scrap", "Stitches", "Spare moves"]]
  scraps = solver.pattern.scraps(shape)
  for scrap in scraps {
    rows.push([names.of_scrap(scrap), "{scrap.size()}", sum_text(edit solver, scrap)])
  }

  if scraps.size > 1 {
    rows.push(["Sum", "{shape.size()}", sum_text(edit solver, shape)])
  }

  indented_table(rows, [:left, :right, :left])
}
