type AnyWorth = Int where -worth.max_worth <= it <= worth.max_worth

test "an exact worth reads back from its text, however fine it is" (value: AnyWorth) {
  var total = 0
  text = printable(worth_text(Appraisal { worth: value, is_exact: true }))
  (amount, side) = text.cut_text(" for ")
  for term in amount.words() {
    (above, below) = term.cut('/')
    numerator = above.to_int() else panic("a number")
    denominator = (below else "1").to_int() else panic("a number")
    total += numerator * (worth.whole_move / denominator)
  }

  expect total == value.abs()
  expect (side == "blue") == (value > 0) and (side == "red") == (value < 0)
}

test "a worth that doesn't fit goes whole to the next line" (value: AnyWorth, is_exact: Bool) {
  sum = worth_text(Appraisal { worth: value, is_exact })
  ending = "{printable(sum)}."
  for width in 1..=78 {
    start = "x".repeat(width)
    lines = wrap("{start} {sum}.")
    gap = if "{start} {ending}".size <= 78 { " " } else { "\n" }
    expect lines.join("\n") == "{start}{gap}{ending}"
  }
}
