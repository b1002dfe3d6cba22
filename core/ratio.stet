// Exact fractions of any size.
//
// Nested speeds multiply their denominators together, so no fixed width is enough. Most numbers
// still fit in two Ints, and those are worked on without allocating.

import big { Integer, Nat }
import system
import ./fraction { Fraction }

// A fraction in lowest terms. It's `large` only if it doesn't fit `small`, so each number has one
// form and `==` compares values.
pub type Ratio { form: Form }

type Form = small(Term, Divisor) | large(Frozen<Wide>)

// This leaves out the lowest Int, so that every term can be negated.
type Term = Int where it > Int.min_value()
pub type Divisor = Int where it >= 1
data Wide { top: Integer, bottom: Integer } where not bottom.negative and not bottom.is_zero()

pub Ratio is Equal

pub fn Ratio.whole(n: Int) -> Ratio {
  claim result.value().equals(Fraction { top: n, bottom: 1 })

  reduced(n, 1)
}

pub fn Ratio.of(top: Int, bottom: Divisor) -> Ratio {
  claim result.value().equals(Fraction { top, bottom })

  reduced(top, bottom)
}

pub fn Ratio.add(self, other: Ratio) -> Ratio {
  claim result.value().equals(@value().plus(other.value()))

  if @form is :small(a, b) and other.form is :small(c, d) {
    if b == d { return reduced(i128(a) + c, b) }
    return reduced(i128(a) * d + i128(c) * b, i128(b) * d)
  }

  packed(@wide().add(other.wide()))
}

pub fn Ratio.sub(self, other: Ratio) -> Ratio {
  claim result.value().equals(@value().minus(other.value()))

  @add(other.negated())
}

pub fn Ratio.mul(self, other: Ratio) -> Ratio {
  claim result.value().equals(@value().times(other.value()))

  if @form is :small(a, b) and other.form is :small(c, d) {
    return reduced(i128(a) * c, i128(b) * d)
  }

  packed(@wide().mul(other.wide()))
}

// Only speeds are divided by, so the divisor is never negative.
pub fn Ratio.div(self, other: Ratio) -> Ratio {
  require other.sign() > 0

  claim result.value().times(other.value()).equals(@value())

  @mul(other.inverted())
}

// Returns -1, 0 or 1, as this number is less than, equal to or greater than the other.
pub fn Ratio.compare(self, other: Ratio) -> Int {
  claim result
    == if @value().is_below(other.value()) {
      -1
    } else if @value().equals(other.value()) {
      0
    } else {
      1
    }

  if @form is :small(a, b) and other.form is :small(c, d) {
    return Int((i128(a) * d - i128(c) * b).sign())
  }

  x = @wide()
  y = other.wide()
  x.top.mul(y.bottom).compare(y.top.mul(x.bottom))
}

pub fn Ratio.sign(self) -> Int {
  claim result == if @value().top < 0 { -1 } else if @value().top == 0 { 0 } else { 1 }

  match @form {
    :small(top, _) => top.sign()
    :large(wide) => wide.top.sign()
  }
}

// Returns none if the rounded number doesn't fit in an Int.
pub fn Ratio.to_int(self, rounding: Round) -> Int? {
  claim if result is some(whole) { @value().rounds_to(whole, rounding) }
  claim every whole in Int.min_value()..=Int.max_value() {
    if @value().rounds_to(whole, rounding) { result == whole }
  }

  wide = @wide()
  rounded = wide.top.div_rounded(wide.bottom, rounding) else never
  prove every whole: Int {
    if @value().rounds_to(whole, rounding) { whole == rounded.value() }
  }

  rounded.to_int()
}

// Returns the nearest float, or none if that would be infinite.
pub fn Ratio.to_float(self) -> F64? {
  wide = @wide()
  wide.top.divide_to_float(wide.bottom)
}

Ratio is Shown {
  fn text(self) -> Text {
    wide = @wide()
    if wide.bottom.to_int() == 1 { "{wide.top}" } else { "{wide.top}/{wide.bottom}" }
  }
}

// Reads a number such as "3", "-1/4" or "1.25", of any length.
pub fn Ratio.read(text: Str) -> Ratio? {
  if text.strip_prefix("-") is some(rest) { return (try read_unsigned(rest)).negated() }
  read_unsigned(text)
}

// Whether `Ratio.of` could have made it.
pub fn Ratio.is_small(self) -> Bool { @form is :small(_, _) }

fn read_unsigned(text: Str) -> Ratio? {
  if text.cut('/') is (top, some(bottom)) {
    return quotient(try read_digits(top), try read_digits(bottom))
  }

  if text.cut('.') is (whole, some(places)) {
    scale = Nat.from_u64(10).pow(places.size)
    return quotient((try read_digits(whole)).mul(scale).add(try read_digits(places)), scale)
  }

  quotient(try read_digits(text), Nat.from_u64(1))
}

fn read_digits(text: Str) -> Nat? { Nat.parse_decimal(text, system.no_limit) }

fn quotient(take top: Nat, take bottom: Nat) -> Ratio? {
  if bottom.is_zero() { return none }
  least = cancel(top.to_integer(), bottom.to_integer())
  packed(Wide { top: least.left, bottom: least.right })
}

fn Ratio.negated(self) -> Ratio {
  claim result.value() == Fraction { top: -@value().top, bottom: @value().bottom }

  match @form {
    :small(top, bottom) => Ratio { form: :small(-top, bottom) }
    :large(wide) => packed(Wide { top: wide.top.neg(), bottom: wide.bottom })
  }
}

fn Ratio.inverted(self) -> Ratio {
  require @sign() > 0

  claim result.value() == Fraction { top: @value().bottom, bottom: @value().top }

  match @form {
    :small(top, bottom) => Ratio { form: :small(bottom, top) }
    :large(wide) => packed(Wide { top: wide.bottom, bottom: wide.top })
  }
}

fn Ratio.wide(self) -> Frozen<Wide> {
  claim result.value() == @value()

  match @form {
    :small(top, bottom) =>
      Frozen.of(Wide { top: Integer.from_int(top), bottom: Integer.from_int(bottom) })
    :large(wide) => wide
  }
}

// Puts a fraction in lowest terms.
fn reduced(top: i128, bottom: i128) -> Ratio {
  require bottom >= 1

  claim result.value().equals(Fraction { top, bottom })

  if bottom <= Int.max_value() {
    common = if bottom == 1 { 1 } else { Int(bottom).gcd(Int(top % bottom)) }
    least = top / common
    if Int.min_value() < least <= Int.max_value() {
      return Ratio { form: :small(Int(least), Int(bottom) / common) }
    }
  }

  wide = cancel(Integer.from_i128(top), Integer.from_i128(bottom))
  packed(Wide { top: wide.left, bottom: wide.right })
}

// Finding common factors takes most of the time for long numbers. So `add` and `mul` look for them
// in the operands, which are shorter than the result (Knuth, TAOCP 4.5.1).
fn Wide.add(self, other: Wide) -> Wide {
  claim result.value().equals(@value().plus(other.value()))

  bottoms = cancel(@bottom, other.bottom)
  sum = cancel(@top.mul(bottoms.right).add(other.top.mul(bottoms.left)), bottoms.common)
  Wide { top: sum.left, bottom: sum.right.mul(bottoms.left).mul(bottoms.right) }
}

fn Wide.mul(self, other: Wide) -> Wide {
  claim result.value().equals(@value().times(other.value()))

  first = cancel(@top, other.bottom)
  second = cancel(other.top, @bottom)
  Wide { top: first.left.mul(second.left), bottom: first.right.mul(second.right) }
}

// Two numbers' greatest common divisor, and what's left of each when it's divided out.
data Canceled { common: Integer, left: Integer, right: Integer }

fn cancel(left: Integer, right: Integer) -> Canceled {
  claim result.common.value() > 0
  claim left.value() == result.left.value() * result.common.value()
  claim right.value() == result.right.value() * result.common.value()

  common = left.magnitude.gcd(right.magnitude).to_integer()
  Canceled { left: divide_exactly(left, common), right: divide_exactly(right, common), common }
}

fn divide_exactly(number: Integer, factor: Integer) -> Integer {
  claim factor.value() != 0 and number.value() == result.value() * factor.value()

  division = number.div_rem_floor(factor) else panic("a greatest common divisor isn't zero")
  if not division.remainder.is_zero() { panic("a greatest common divisor leaves no remainder") }
  division.quotient
}

// Chooses the form for a fraction that's already in lowest terms.
fn packed(take wide: Wide) -> Ratio {
  claim result.value() == (old wide).value()

  if wide.top.to_int() is some(top)
      and top > Int.min_value()
      and wide.bottom.to_int() is some(bottom) {
    return Ratio { form: :small(top, bottom) }
  }

  Ratio { form: :large(Frozen.of(wide)) }
}

// The number that a Ratio stands for, in claims.
pub spec fn Ratio.value(self) -> Fraction {
  claim result.bottom > 0

  match @form {
    :small(top, bottom) => Fraction { top, bottom }
    :large(wide) => wide.value()
  }
}

spec fn Wide.value(self) -> Fraction {
  claim result.bottom > 0

  Fraction { top: @top.value(), bottom: @bottom.value() }
}
