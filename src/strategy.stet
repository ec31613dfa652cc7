// Chooses a pull, by comparing what each one would leave.
import ./fabric { Color, Pattern, Shape, Stitch }
import ./solver { Appraisal, Solver }
import ./worth { Worth }

// A pull that a player could make, and what the fabric would be worth afterward.
pub data Option { stitch: Stitch, leaves: Appraisal }

// Returns how far ahead a player is, given a worth from blue's side.
pub fn lead(player: Color, worth: Worth) -> Worth {
  if player is :blue { worth } else { -worth }
}

// Leaving exactly zero is enough, since the other player has to pull next and runs out first.
pub fn Option.is_certain_win(self, player: Color) -> Bool {
  @leaves.is_exact and lead(player, @leaves.worth) >= 0
}

// Lists all of a player's pulls, best first. A certain win comes before any estimate, however good
// that looks. Of two pulls that are otherwise equal, the lower one comes first.
pub fn ranked_options(edit solver: Solver, shape: Shape, player: Color) -> List<Option> {
  var options = List<Option>()
  for stitch in solver.pattern.pulls(shape, player) {
    options.push(Option { stitch, leaves: solver.appraise(solver.pattern.pull(shape, stitch)) })
  }

  options.sort_by(option => {
    (not option.is_certain_win(player), -lead(player, option.leaves.worth), -option.stitch.row)
  })

  options
}
