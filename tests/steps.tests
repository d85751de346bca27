// Curves that are stretched many times in a row.

import guilloche { Band, Curve }
import ./checks { finest_tolerance }
import ./inputs { ring, star }
import ./model { SmallArm, arm, arms_of, distance, point, stretched }

fn stretched_often(take curve: Curve, times: Int, x: F64, y: F64) -> Curve {
  for _ in 0..times { curve = curve.stretched(x, y) }
  curve
}

fn there_and_back(curve: Curve, times: Int, x: F64, y: F64) -> Curve {
  stretched_often(stretched_often(curve, times, x, y), times, 1 / x, 1 / y)
}

test "a star that's squeezed in steps and stretched back has its order again" {
  (factor, times) = each((0.95, 28), (0.9, 45), (0.99, 70), (1.1, 91), (0.99, 5000))
  again = there_and_back(star(), times, factor, 1.0)
  expect again.symmetry == :order(8) and Band.weave(again, ring(), 4, 0.01).gaps == [8]
  expect again.stretched(1.0, 0.999999999).symmetry == :order(2)
}

type Steps = Int where 1 <= it <= 5000
type Nudge = Int where -999 <= it <= 999

// Within 10% of 1, so that 5,000 of them fit in a float.
fn factor_of(nudge: Nudge) -> F64 { 1.0 + F64(nudge) / 10_000 }

test "any steps that undo each other bring back a curve's symmetry, and leave an oval an oval" (
  others: [SmallArm; 3],
  nudges: [Nudge; 2],
  times: Steps,
) {
  set_time_limit(120s)
  round = Curve(arms_of(others))
  again = there_and_back(round, times, factor_of(nudges[0]), factor_of(nudges[1]))
  expect again.symmetry == round.symmetry
  expect again.stretched(1.0, 1.0 - 1e-10).symmetry == round.stretched(1.0, 0.5).symmetry
}

test "steps that undo an oval that arms drew bring back its symmetry too" {
  (times, factor) = (each(28, 10_000), each(0.9999, 1.0003))
  round = [arm(10.0, 3, 25.0), arm(3.0, -5, 70.0)]
  oval = Curve(stretched(round, factor.pow(F64(times)), 1.0))
  expect stretched_often(oval, times, 1 / factor, 1.0).symmetry == :order(8)
}

test "a circle that's squeezed in steps and stretched back is refused as one" {
  circle = there_and_back(Curve([arm(10.0, 1)]), 5000, 0.95, 1.0)
  expect circle.symmetry == :circle
  expect Band.weave(circle, ring(), 1, 0.01) fails :curve_is_a_circle
}

test "equal factors never change the order, however many there are" {
  curve = star().stretched(1.0, 1.0 + each(0.0, 1e-15, 1e-14, 1e-12))
  expect there_and_back(curve, 5000, 0.99, 0.99).symmetry == curve.symmetry
}

test "a faint oval can be woven, however many steps it took" {
  oval = there_and_back(Curve([arm(10.0, 1)]), 5000, 0.99, 1.0).stretched(1.0, 0.999999999)
  expect Band.weave(oval, ring(), 1, 0.01).gaps == [2]
}

// Steps of a few bits are the worst, since each product is then rounded the same way.
test "rounding doesn't build up beyond what the finest tolerance allows for" (
  bits: u8,
  is_even: Bool,
) {
  set_time_limit(120s)
  x = 1.0 + F64(bits) * F64.epsilon()
  y = if is_even { x } else { 1.0 }
  curve = stretched_often(Curve([arm(1.0, 1)]).stretched(1.3, 1.3), 10_000, x, y)
  expect distance(curve.point_at(0.0), point(1.3 * x.pow(10_000.0), 0.0))
    <= finest_tolerance(curve) / 2
}

// The steps aren't quite undone, so the petals that a trace copies aren't quite alike.
test "a trace meets its finest tolerance after 10,000 stretches" {
  set_time_limit(120s)
  again = there_and_back(star(), 5000, 0.95, 1.0)
  (width, tolerance) = (0.95.pow(5000.0) * (1 / 0.95).pow(5000.0), finest_tolerance(again))
  polyline = again.trace(tolerance)
  for i in 0..8 {
    tip = star().point_at(F64(i) / 8) * point(width, 1.0)
    expect distance(polyline[(polyline.size - 1) / 8 * i], tip) <= tolerance
  }
}
