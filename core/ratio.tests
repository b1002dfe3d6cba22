const highest = Int.max_value()

// A product of several fractions, so that tests reach numbers that don't fit in two Ints.
fn product(factors: [(Int, Divisor)]) -> Ratio {
  var total = Ratio.whole(1)
  for (top, bottom) in factors.first_items(3) { total = total.mul(Ratio.of(top, bottom)) }
  total
}

expect Ratio.of(1, 3).add(Ratio.of(1, 6)) == Ratio.of(1, 2)
expect Ratio.of(1, 3).sub(Ratio.of(1, 2)) == Ratio.of(-1, 6)
expect Ratio.of(2, 3).mul(Ratio.of(9, 4)) == Ratio.of(3, 2)
expect Ratio.of(-2, 3).div(Ratio.of(4, 9)) == Ratio.of(-3, 2)
expect "{Ratio.of(-6, 4)} {Ratio.of(0, 7)} {Ratio.of(8, 4)}" == "-3/2 0 2"
expect Ratio.of(-7, 2).to_int(:floor) == -4 and Ratio.of(-7, 2).to_int(:ceiling) == -3
expect Ratio.of(1, 8).to_float() == 0.125

test "numbers outgrow an Int, and come back" {
  beyond = Ratio.whole(highest).add(Ratio.whole(1))
  expect "{beyond}" == "9223372036854775808" and beyond.to_int(:floor) is none
  expect beyond.sub(Ratio.whole(1)) == Ratio.whole(highest)
  expect Ratio.whole(0).sub(beyond) == Ratio.whole(Int.min_value())

  tiny = Ratio.of(1, highest).mul(Ratio.of(1, highest))
  expect "{tiny}" == "1/85070591730234615847396907784232501249"
  expect tiny.div(tiny) == Ratio.whole(1)
  expect Ratio.whole(1).add(tiny).compare(Ratio.whole(1)) == 1
}

test "each number has one form, however it was reached" (
  first: List<(Int, Divisor)>,
  second: List<(Int, Divisor)>,
) {
  x = product(first)
  y = product(second)
  expect x.add(y).sub(y) == x
  expect x.add(y).mul(y) == x.mul(y).add(y.mul(y))
  expect x.compare(y) == x.sub(y).sign() and (x.compare(y) == 0) == (x == y)
  if y.sign() > 0 { expect x.mul(y).div(y) == x }
}
