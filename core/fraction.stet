// Fractions as they're taught in school, for claims to use. None of this is compiled.

import big

// The fraction needn't be in lowest terms.
pub spec data Fraction { top: Int, bottom: Int } where bottom > 0

pub spec fn Fraction.equals(self, other: Fraction) -> Bool {
  @top * other.bottom == other.top * @bottom
}

pub spec fn Fraction.is_below(self, other: Fraction) -> Bool {
  @top * other.bottom < other.top * @bottom
}

pub spec fn Fraction.plus(self, other: Fraction) -> Fraction {
  Fraction { top: @top * other.bottom + other.top * @bottom, bottom: @bottom * other.bottom }
}

pub spec fn Fraction.minus(self, other: Fraction) -> Fraction {
  Fraction { top: @top * other.bottom - other.top * @bottom, bottom: @bottom * other.bottom }
}

pub spec fn Fraction.times(self, other: Fraction) -> Fraction {
  Fraction { top: @top * other.top, bottom: @bottom * other.bottom }
}

pub spec fn Fraction.over(self, other: Fraction) -> Fraction {
  require other.top > 0

  Fraction { top: @top * other.bottom, bottom: @bottom * other.top }
}

pub spec fn Fraction.rounds_to(self, whole: Int, rounding: Round) -> Bool {
  big.is_rounded_quotient(whole, @top, @bottom, rounding)
}

pub proof fn order_is_transitive(a: Fraction, b: Fraction, c: Fraction) {
  claim if not b.is_below(a) and not c.is_below(b) {
    not c.is_below(a) and a.equals(c) == (a.equals(b) and b.equals(c))
  }
}

// A comparison doesn't depend on how a fraction is written.
pub proof fn compares_alike(a: Fraction, alike: Fraction, other: Fraction) {
  require a.equals(alike)

  claim a.is_below(other) == alike.is_below(other) and a.equals(other) == alike.equals(other)
  claim other.is_below(a) == other.is_below(alike)
}

// Nor does a difference.
pub proof fn subtracts_alike(a: Fraction, like_a: Fraction, b: Fraction, like_b: Fraction) {
  require a.equals(like_a), b.equals(like_b)

  claim a.minus(b).equals(like_a.minus(like_b))
}

// Nor does a sum, which is no less than one part if the other isn't negative.
pub proof fn adds_alike(a: Fraction, alike: Fraction, other: Fraction, sum: Fraction) {
  require a.equals(alike), sum.equals(a.plus(other))

  claim sum.equals(alike.plus(other))
  claim if other.top >= 0 { not sum.is_below(alike) }
}

// Nor does rounding.
pub proof fn rounds_alike(a: Fraction, alike: Fraction, rounding: Round) {
  require a.equals(alike)

  claim every whole: Int {
    a.rounds_to(whole, rounding) == alike.rounds_to(whole, rounding)
  }
}

// How far a line moves doesn't depend on where it starts.
pub proof fn offset_cancels(offset: Fraction, rate: Fraction, a: Fraction, b: Fraction) {
  claim offset.plus(rate.times(b)).minus(offset.plus(rate.times(a))).equals(rate.times(b.minus(a)))

  moved = offset.plus(rate.times(b)).minus(offset.plus(rate.times(a)))
  expected = rate.times(b.minus(a))
  scale = offset.bottom * offset.bottom * rate.bottom
  prove moved.top == scale * expected.top
  prove moved.bottom == scale * expected.bottom
}
