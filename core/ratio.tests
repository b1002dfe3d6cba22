import big { Nat }

const highest = Int.max_value()

// A product of several fractions, so that tests reach numbers that don't fit in two Ints.
fn product(factors: [(Int, Divisor)]) -> Ratio {
  var total = Ratio.whole(1)
  for (top, bottom) in factors.first_items(3) { total = total.mul(Ratio.of(top, bottom)) }
  total
}

expect Ratio.of(1, 3).add(Ratio.of(1, 6)) == Ratio.of(1, 2)
expect Ratio.of(1, 3).sub(Ratio.of(1, 2)) == Ratio.of(-1, 6)
expect Ratio.of(2, 3).mul(Ratio.of(9, 4)) == Ratio.of(3, 2)
expect Ratio.of(-2, 3).div(Ratio.of(4, 9)) == Ratio.of(-3, 2)
expect "{Ratio.of(-6, 4)} {Ratio.of(0, 7)} {Ratio.of(8, 4)}" == "-3/2 0 2"
expect Ratio.of(-7, 2).to_int(:floor) == -4 and Ratio.of(-7, 2).to_int(:ceiling) == -3
expect Ratio.of(1, 8).to_float() == 0.125

test "numbers outgrow an Int, and come back" {
  beyond = Ratio.whole(highest).add(Ratio.whole(1))
  expect "{beyond}" == "9223372036854775808" and beyond.to_int(:floor) is none
  expect beyond.sub(Ratio.whole(1)) == Ratio.whole(highest)
  expect Ratio.whole(0).sub(beyond) == Ratio.whole(Int.min_value())

  tiny = Ratio.of(1, highest).mul(Ratio.of(1, highest))
  expect "{tiny}" == "1/85070591730234615847396907784232501249"
  expect tiny.div(tiny) == Ratio.whole(1)
  expect Ratio.whole(1).add(tiny).compare(Ratio.whole(1)) == 1
}

test "each number has one form, however it was reached" (
  first: List<(Int, Divisor)>,
  second: List<(Int, Divisor)>,
) {
  x = product(first)
  y = product(second)
  expect x.add(y).sub(y) == x
  expect x.add(y).mul(y) == x.mul(y).add(y.mul(y))
  expect x.compare(y) == x.sub(y).sign() and (x.compare(y) == 0) == (x == y)
  if y.sign() > 0 { expect x.mul(y).div(y) == x }
}

// Euclid's algorithm, since `Nat.gcd` isn't proved and the code relies on it.
fn common_factor(a: Nat, b: Nat) -> Nat {
  var pair = (a, b)
  while pair.0.div_rem(pair.1) is some(division) { pair = (pair.1, division.remainder) }
  pair.0
}

// `==` compares forms, so it agrees with values only if each result is in the one right form.
fn expect_right_forms(x: Ratio, y: Ratio) {
  var results: List<Ratio> = [x, x.add(y), x.sub(y), x.mul(y), x.negated()]
  if y.sign() > 0 { results.extend([x.div(y), y.inverted()]) }
  for number in results {
    wide = number.wide()
    expect common_factor(wide.top.magnitude, wide.bottom.magnitude).to_u64() == 1
    fits = wide.top.magnitude.bit_length() < 64 and wide.bottom.magnitude.bit_length() < 64
    expect (number.form is :small(_, _)) == fits
  }
}

test "a result is in lowest terms, and is small just when it fits" (
  first: List<(Int, Divisor)>,
  second: List<(Int, Divisor)>,
) {
  expect_right_forms(product(first), product(second))
}

test "a result has the right form on both sides of where it stops fitting" {
  var edges = List<Ratio>()
  for top in [0, 1, 2, highest - 1, highest, -1, -highest, Int.min_value()] {
    for bottom in [1, 2, highest] {
      edges.extend([Ratio.of(top, bottom), Ratio.of(top, bottom).add(Ratio.of(top, bottom))])
    }
  }

  for x in edges {
    for y in edges { expect_right_forms(x, y) }
  }
}

test "long numbers are put in lowest terms too" {
  var x = Ratio.of(5, 7), y = Ratio.of(7, 5)
  for step in 0..30 {
    x = x.mul(Ratio.of(highest - step, highest - 2 * step - 1))
    y = y.mul(Ratio.of(highest - 2 * step - 1, 3))
    expect_right_forms(x, y)
    expect_right_forms(x, x)
  }
}
