import ./samples { drawn }

test "a stitch's name reads back" (stitch: Stitch) {
  expect parse_stitch(of_stitch(stitch)) == stitch
}

test "a1 is the top left stitch, and p10 is the last" {
  expect parse_stitch("a1") == Stitch { row: 0, column: 0 }
  expect parse_stitch("p10") == Stitch { row: 9, column: 15 }
}

test "other words aren't stitches" {
  name = each("", "a", "1", "a0", "a11", "q1", "a-1", "a+1", "é1", "a99999999999999999999")
  expect parse_stitch(name) is none
}

test "a scrap is named by its columns" {
  expect of_scrap(drawn(". # .").shape) == "b"
  expect of_scrap(drawn(". # o #").shape) == "b-d"
}

test "names are listed in prose" {
  expect listed(["a"]) == "a"
  expect listed(["a", "b", "c"]) == "a, b and c"
}
