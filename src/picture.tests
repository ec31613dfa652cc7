import ./samples { drawn }

fn sweater() -> Sweater { drawn("#xo #xo / o #xo # / . # o .") }

test "a whole sweater shows its cables, and is one scrap" {
  whole = sweater().shape
  expect draw(sweater(), whole, whole, false).join("\n") == """
         a  b  c  d
        __\\______/__
      1  #><o  #><o
      2  o  #><o  #
      3     #  o
        [----------]
    """
}

test "fresh runs show as loose yarn and old ones as dots, and slack cables aren't drawn" {
  before = sweater().pattern.pull(sweater().shape, Stitch { row: 2, column: 2 })
  left = sweater().pattern.pull(before, Stitch { row: 0, column: 0 })
  expect draw(sweater(), before, left, false).join("\n") == """
         a  b  c  d
        __\\______/__
      1  ~  o  #><o
      2  ~  ~  o  #
      3     ~  .
           [-][----]
    """
}

test "a terminal gets colors" {
  whole = sweater().shape
  expect draw(sweater(), whole, whole, true)[4]
    == "  3     \u{1b}[94m#\u{1b}[0m  \u{1b}[91mo\u{1b}[0m"
}
