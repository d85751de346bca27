// How far a curve has been stretched along x and y, by all of its stretches together.

import ./plane { Point }
import ./problem { Problem }
import ./wide { Wide }

// `uneven` counts the stretches whose two factors differed.
pub type Scale { x: Factor, y: Factor, uneven: Int = 0 }

pub const unscaled = Scale { x: Factor(1.0), y: Factor(1.0) }

pub fn Scale.times(self, x: F64, y: F64) -> Scale fails Problem {
  for factor in [x, y] {
    if not (factor > 0.0 and factor.is_finite()) { fail :impossible_factor(factor) }
  }

  Scale { x: @x.times(x), y: @y.times(y), uneven: @uneven + if x == y { 0 } else { 1 } }
}

// The most that a length comes to, whichever way it points.
pub fn Scale.longest(self, length: F64) -> F64 { @larger().applied_to(length) }

// The factors, as shares of the larger one.
pub fn Scale.aspect(self) -> Point { Point { x: @x.over(@larger()), y: @y.over(@larger()) } }

fn Scale.larger(self) -> Factor {
  if @x.over(@y) >= 1.0 { @x } else { @y }
}

pub const least_slack = 16 * F64.epsilon()

// Lengths that differ by this share of their size are taken to differ only by rounding. The factors
// of an uneven stretch came rounded, as 1/0.95 is, so each may have put x and y further apart.
pub fn Scale.slack(self) -> F64 { max(least_slack, 2 * F64(@uneven) * F64.epsilon()) }

// Whether it keeps a curve's shape.
pub fn Scale.is_uniform(self) -> Bool { @x.over(@y).is_near(1.0, @slack()) }

// What it adds to a point's rounding error, as a share of the reach. Most of that is from copying a
// petal whose symmetry only holds to within `slack`.
pub fn Scale.added_rounding(self, slack: F64) -> F64 {
  if @x.over(@y) == 1.0 { 0.0 } else { 3 * slack }
}

// The number fraction × 2^exponent. A product of factors may be beyond the range of a float while
// the curve isn't, and one that underflowed would flatten the curve for good. The fraction is wide
// so that rounding doesn't build up from one stretch to the next.
data Factor { fraction: Wide, exponent: Int }

fn Factor.new(number: F64) -> Factor {
  (fraction, exponent) = number.frexp()
  Factor { fraction: Wide { high: fraction }, exponent }
}

fn Factor.applied_to(self, length: F64) -> F64 {
  (fraction, exponent) = length.frexp()
  (@fraction.high * fraction).ldexp(@exponent + exponent)
}

fn Factor.times(self, number: F64) -> Factor {
  other = Factor(number)
  product = @fraction.times(other.fraction)
  (high, doublings) = product.high.frexp()
  Factor {
    fraction: Wide { high, low: product.low.ldexp(-doublings) },
    exponent: @exponent + other.exponent + doublings,
  }
}

fn Factor.over(self, other: Factor) -> F64 {
  (@fraction.high / other.fraction.high).ldexp(@exponent - other.exponent)
}
