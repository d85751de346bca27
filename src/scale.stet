// How far a curve has been stretched along x and y, by all of its stretches together.

import ./plane { Point }
import ./problem { Problem }
import ./ratio { Whole }

pub type Scale { x: Factor, y: Factor }

pub const unscaled = Scale { x: Factor(1.0), y: Factor(1.0) }

pub fn Scale.times(self, x: F64, y: F64) -> Scale fails Problem {
  for factor in [x, y] {
    if not (factor > 0.0 and factor.is_finite()) { fail :impossible_factor(factor) }
  }

  Scale { x: @x.times(x), y: @y.times(y) }
}

// The most that a length comes to, whichever way it points.
pub fn Scale.longest(self, length: F64) -> F64 { @larger().times(length).value() }

// The factors, as shares of the larger one.
pub fn Scale.aspect(self) -> Point { Point { x: @x.over(@larger()), y: @y.over(@larger()) } }

fn Scale.larger(self) -> Factor {
  if @x.over(@y) >= 1.0 { @x } else { @y }
}

// Lengths that differ by this share of their size are taken to differ only by rounding.
const slack = 16 * F64.epsilon()

// Whether it keeps a curve's shape.
pub fn Scale.is_uniform(self) -> Bool { @x.over(@y).is_near(1.0, slack) }

// Two arms that turn equally fast in opposite ways draw an ellipse, which a stretch may make into a
// circle, the path of a single arm. If that's so for all these arms, this gives the cycles that
// each one's circle makes.
pub fn Scale.circles(self, starts: [Point], cycles: [Whole]) -> List<Whole>? {
  claim if result is some(circles) { circles.size == cycles.size }

  (x, y) = (@aspect().x, @aspect().y)
  start_of = Map.of_pairs(List.filled_by(cycles.size, i => (cycles[i], starts[i])))
  var circles = List<Whole>()
  for i, turns in cycles {
    (start, other) = (starts[i], try start_of.get(-turns))

    // The pair is a swing along x plus one along y, and each of those is two arms again.
    mirrored = Point { x: other.x, y: -other.y }
    (along_x, along_y) = ((start + mirrored) * (x / 2), (start - mirrored) * (y / 2))
    rounding = slack * (size(start) + size(other))
    goes_forward = size(along_x + along_y) > rounding
    goes_back = size(along_x - along_y) > rounding
    if goes_forward == goes_back { return none }
    circles.push(if goes_forward { turns } else { -turns })
  }

  circles
}

// An arm's length may be too large or too small to square.
fn size(arm: Point) -> F64 { arm.x.hypot(arm.y) }

// What it adds to a point's rounding error, in units of the reach. Most of that is from copying a
// petal whose symmetry only holds to within the slack.
pub fn Scale.noise(self) -> F64 {
  if @x == @y { 0.0 } else { 3 * slack }
}

// The number fraction × 2^exponent. A product of factors may be beyond the range of a float while
// the curve isn't, and one that underflowed would flatten the curve for good.
data Factor { fraction: F64, exponent: Int }

fn Factor.new(number: F64, doublings: Int = 0) -> Factor {
  (fraction, exponent) = number.frexp()
  Factor { fraction, exponent: exponent + doublings }
}

fn Factor.value(self) -> F64 { @fraction.ldexp(@exponent) }

fn Factor.times(self, number: F64) -> Factor {
  other = Factor(number)
  Factor(@fraction * other.fraction, @exponent + other.exponent)
}

fn Factor.over(self, other: Factor) -> F64 {
  (@fraction / other.fraction).ldexp(@exponent - other.exponent)
}
