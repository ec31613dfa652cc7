// Puts the verdicts on the player's pulls into words, one at a time or for a whole game.
import ../fabric { Pattern, Shape, Stitch }
import ../game { Round }
import ../names
import ../solver { Solver, is_solvable }
import ../verdicts
import ../wording { indented_table, is_labeled_estimate, worth_text }

// Judges a pull that the player made, and names any that the tutor would have made instead.
pub fn verdict_text(edit solver: Solver, shape: Shape, stitch: Stitch) -> Text {
  proved require solver.pattern.can_pull(shape, :blue, stitch)
  claim verdicts.blames_rightly(result.starts_with("blunder"), solver.pattern, shape, stitch)

  judgment = verdicts.judge(edit solver, shape, stitch)
  text = "{judgment.verdict}. {names.of_stitch(stitch)} leaves {worth_text(judgment.made.leaves)}."
  advice = judgment.advice else return text
  "{text} I'd have pulled {names.of_stitch(advice.stitch)}, which leaves {worth_text(advice.leaves)}."
}

// A table of the rounds, and the number of the latest that has a blunder. A game can have several,
// since a gentle red may give a win back.
pub data Review { lines: List<Text>, blunder: Int? }

// A review's row is right about whether its round has a blunder, and whether its sum is exact.
spec fn reviews_rightly(row: [Text], pattern: Pattern, round: Round) -> Bool {
  [_, _, verdict, leaves, _, _] = row else return false
  verdicts.blames_rightly(verdict == "blunder", pattern, round.before, round.pull)
    and is_labeled_estimate(leaves) != is_solvable(pattern, pattern.pull(round.before, round.pull))
}

pub fn review(edit solver: Solver, rounds: [Round]) -> Review {
  proved require every round in rounds { solver.pattern.can_pull(round.before, :blue, round.pull) }
  spec pattern = old solver.pattern
  claim before indented_table(cells, _) {
    cells.size == rounds.size + 1
      and every at, round in rounds { reviews_rightly(cells[at + 1], pattern, round) }
  }

  claim if result.blunder is some(number) {
    rounds.get(number - 1) is some(round)
      and verdicts.throws_away_a_win(pattern, round.before, round.pull)
  } else {
    every round in rounds {
      verdicts.blames_rightly(false, pattern, round.before, round.pull)
    }
  }

  var rows: List<List<Text>> = [["Round", "You", "Verdict", "Leaves", "Tutor", "Red"]]
  var blunder: Int? = none
  for at, round in rounds {
    invariant solver.pattern == pattern and rows.size == at + 1

    judgment = verdicts.judge(edit solver, round.before, round.pull)
    if judgment.verdict is :blunder { blunder = at + 1 }
    rows.push([
      "{at + 1}",
      names.of_stitch(round.pull),
      "{judgment.verdict}",
      worth_text(judgment.made.leaves),
      name_or_dash(judgment.advice?.stitch),
      name_or_dash(round.reply),
    ])
  }

  Review { lines: indented_table(rows, [:right]), blunder }
}

fn name_or_dash(stitch: Stitch?) -> Text { names.of_stitch(stitch else return "-") }
