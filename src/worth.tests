fn eighths(count: Int) -> Worth { count * (whole_move / 8) }

test "a whole number is simplest, and the nearer to zero the better" {
  expect simplest_between(none, none) == 0
  expect simplest_between(eighths(-20), eighths(1)) == 0
  expect simplest_between(0, none) == eighths(8)
  expect simplest_between(eighths(11), eighths(99)) == eighths(16)
  expect simplest_between(none, eighths(-16)) == eighths(-24)
}

test "otherwise the smallest denominator wins, and not the midpoint" {
  expect simplest_between(0, eighths(8)) == eighths(4)
  expect simplest_between(eighths(1), eighths(5)) == eighths(4)
  expect simplest_between(eighths(-12), eighths(-10)) == eighths(-11)
  expect simplest_between(0, 2) == 1
}

// Walks down Conway's tree of numbers, in which each is born a day after its parent.
fn first_born_between(low: Worth, high: Worth) -> Worth {
  var number = 0, step = whole_move, has_turned = false
  while not (low < number < high) {
    is_going_up = number <= low
    if number != 0 and (number > 0) != is_going_up { has_turned = true }
    if has_turned { step /= 2 }
    number += if is_going_up { step } else { -step }
  }

  number
}

test "the simplest number is the first to be born" {
  for low in -30..30 {
    for high in low + 1..=30 {
      expect simplest_between(eighths(low), eighths(high))
        == first_born_between(eighths(low), eighths(high))
    }
  }
}

test "a worth is written as a fraction in lowest terms, or as a decimal" {
  expect [0, 16, 3, -12].map(count => fraction_text(eighths(count))) == ["0", "2", "3/8", "1 1/2"]
  expect fraction_text(1) == "1/1099511627776"
  expect decimal_text(eighths(-10)) == "1.25"
}
