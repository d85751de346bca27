// How far a curve has been stretched along x and y, by all of its stretches together.

import ./plane { Point }
import ./problem { Problem }

pub type Scale { x: Factor, y: Factor }

pub const unscaled = Scale { x: Factor(1.0), y: Factor(1.0) }

pub fn Scale.times(self, x: F64, y: F64) -> Scale fails Problem {
  for factor in [x, y] {
    if not (factor > 0.0 and factor.is_finite()) { fail :impossible_factor(factor) }
  }

  Scale { x: @x.times(x), y: @y.times(y) }
}

// The most that a length comes to, whichever way it points.
pub fn Scale.longest(self, length: F64) -> F64 { @larger().times(length).value() }

// The factors, as shares of the larger one.
pub fn Scale.aspect(self) -> Point { Point { x: @x.over(@larger()), y: @y.over(@larger()) } }

fn Scale.larger(self) -> Factor {
  if @x.over(@y) >= 1.0 { @x } else { @y }
}

// Lengths that differ by this share of their size are taken to differ only by rounding.
const slack = 16 * F64.epsilon()

// Whether it keeps a curve's shape.
pub fn Scale.is_uniform(self) -> Bool { @x.over(@y).is_near(1.0, slack) }

// What it adds to a point's rounding error, in units of the reach. Most of that is from copying a
// petal whose symmetry only holds to within the slack.
pub fn Scale.noise(self) -> F64 {
  if @x == @y { 0.0 } else { 3 * slack }
}

// The number fraction × 2^exponent. A product of factors may be beyond the range of a float while
// the curve isn't, and one that underflowed would flatten the curve for good.
data Factor { fraction: F64, exponent: Int }

fn Factor.new(number: F64, doublings: Int = 0) -> Factor {
  (fraction, exponent) = number.frexp()
  Factor { fraction, exponent: exponent + doublings }
}

fn Factor.value(self) -> F64 { @fraction.ldexp(@exponent) }

fn Factor.times(self, number: F64) -> Factor {
  other = Factor(number)
  Factor(@fraction * other.fraction, @exponent + other.exponent)
}

fn Factor.over(self, other: Factor) -> F64 {
  (@fraction / other.fraction).ldexp(@exponent - other.exponent)
}
