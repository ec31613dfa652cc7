// Compares a game that has been retried with a fresh one, in which only the kept rounds were
// played.
import random
import ./knitting { Sweater }
import ./names
import ./reading { Pull, pull_in }
import ./samples { random_sweater }
import ./session { Session }

fn random_line(edit rng: random.Rng, sweater: Sweater) -> Text {
  stitch = rng.choice(sweater.shape.stitches()) else panic("a sweater has stitches")
  name = names.of_stitch(stitch)
  if rng.chance(0.6) { return name }
  others: List<Text> = [
    "try {name}",
    "why {name[..1]}",
    "hint",
    "show",
    "review",
    "tutor",
    "retry 99",
  ]
  others[rng.below(others.size)]
}

// Plays several games to the end. Each after the first starts from a round of the one before it.
fn check_retries(seed: Int, sweater: Sweater, is_gentle: Bool) {
  var rng = random.new(seed), retried = Session(sweater, false, is_gentle)
  var pulls = List<Pull>(), is_tutor_on = true
  for _ in 0..4 {
    var fresh = Session(sweater, false, is_gentle)
    if not is_tutor_on { _ = fresh.respond("tutor") }
    for pull in pulls { _ = fresh.respond(names.of_stitch(pull.stitch)) }

    lines = List.filled_by(20, _ => random_line(edit rng, sweater)) + ["finish", "review"]
    for line in lines {
      reply = retried.respond(line)
      expect reply == fresh.respond(line)
      pulls += reply.filter_map(each => pull_in(each)).filter(pull => pull.player == :blue)
      if line == "tutor" { is_tutor_on = not is_tutor_on }
    }

    if pulls.is_empty() { return }  // Blue has no stitch, so there's no round to retry.
    kept = rng.below(pulls.size)
    is_latest = kept == pulls.size - 1
    retry = if is_latest and rng.chance(0.5) { "retry" } else { "retry {kept + 1}" }
    expect retried.respond(retry)[0] == "Back to round {kept + 1}."
    pulls.truncate(kept)
  }
}

test "on small fabric, a retried game answers as a fresh one does" (seed: Int) {
  check_retries(seed, random_sweater(seed, 5, 4), is_gentle: each(false, true))
}

test "on a sweater that starts too large to solve, a retried game answers as a fresh one does" {
  seed = each(0..4)
  check_retries(seed, knitting.knit(seed, :child, 0), is_gentle: each(false, true))
}
