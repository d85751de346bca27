// A curve's polyline, its tolerance and its size.

import guilloche { Arm, Curve, Ratio }
import math { tau }
import ./checks { finest_tolerance }
import ./inputs { star }
import ./model {
  SmallArm, Tenths, arm, arms_of, as_float, distance, factors, filled_in, pair, pen_at, point,
  segment_lengths, stay_near, stretched, turned,
}

// Compares the polyline with the arms' own path, sampled densely, in both directions.
fn follows(curve: Curve, arms: [Arm], tolerance: F64) -> Bool {
  polyline = curve.trace(tolerance)
  steps = polyline.size * 23
  path = List.filled_by(steps + 1, i => pen_at(arms, as_float(curve.period) * F64(i) / F64(steps)))
  stay_near(path, polyline, tolerance) and stay_near(filled_in(polyline), path, tolerance)
}

type Halvings = Int where 0 <= it <= 9

test "a polyline is within the tolerance" (others: [SmallArm; 3], halvings: Halvings) {
  arms = arms_of(others)
  expect follows(Curve(arms), arms, 16.0.ldexp(-halvings))
}

test "a stretched curve's polyline is within the tolerance" (
  others: [SmallArm; 3],
  tenths: [Tenths; 2],
  halvings: Halvings,
) {
  (arms, (x, y)) = (arms_of(others), factors(tenths))
  expect follows(Curve(arms).stretched(x, y), stretched(arms, x, y), 16.0.ldexp(-halvings))
}

test "a polyline is within the tolerance at cusps, reversals, the center and small fast loops" {
  arms: List<Arm> = each(
    pair(:inside(4), 1, 1.0).arms(),
    pair(:outside(1), 1, 1.0).arms(),
    [arm(1.0, 1, 17.0), arm(1.0, -1)],
    pair(:inside(7), 3, 4.0).arms(),
    [arm(10.0, 1), arm(1.0, 2), arm(0.02, 256)],
  )

  tolerance = each(50.0, 0.5, 0.01, 0.0001)
  expect follows(Curve(arms), arms, tolerance)
  expect follows(Curve(arms).stretched(0.01, 20.0), stretched(arms, 0.01, 20.0), tolerance)
}

test "a curve is traced once, and ends on its first point" {
  // A hypocycloid's length is 8 (R - r) r / R for each cusp, and this one has eight.
  (offset, length) = each((36.0, 8.0 * 60 * 36 / 96 * 8), (0.0, tau * 60))
  polyline = pair(:inside(96), 36, offset).curve().trace(1e-5)
  expect segment_lengths(polyline).sum().is_near(length, 1e-3)
  expect polyline.first() == polyline.last()
}

test "no curve's polyline is longer than one period of its path" (others: [SmallArm; 3]) {
  arms = arms_of(others)
  curve = Curve(arms)
  path = List.filled_by(20_001, i => pen_at(arms, as_float(curve.period) * F64(i) / 20_000))
  expect segment_lengths(curve.trace(0.1)).sum() <= 1.001 * segment_lengths(path).sum()
}

test "points are closer together where the curve bends" {
  ellipse = Curve([arm(55.0, 1), arm(45.0, -1)]).trace(0.001)
  lengths = segment_lengths(ellipse)
  flattest = ellipse.find_where(p => p.x < 0.0) else panic("it goes all the way round")
  expect lengths[flattest] > 20 * lengths[0]
}

test "a circle takes few more points than the fewest that would do" {
  tolerance = each(1e-3, 1e-7)
  fewest = tau / (2 * (1.0 - tolerance).acos())
  expect F64(Curve([arm(1.0, 1)]).trace(tolerance).size) < 1.15 * fewest
}

test "the polyline has the curve's symmetry" {
  polyline = star().trace(0.5)
  petal = (polyline.size - 1) / 8
  for i in petal..polyline.size {
    expect distance(polyline[i], turned(polyline[i - petal], 3.0 / 8)) < 1e-12
  }
}

test "the unit of length doesn't matter" {
  unit = 1.0.ldexp(each(-900, 900))
  scaled = Curve([arm(3 * unit, 1), arm(unit, -4)]).trace(0.01 * unit)
  expect scaled.map(p => p / unit) == Curve([arm(3.0, 1), arm(1.0, -4)]).trace(0.01)
}

test "a tolerance that can't be met is refused" {
  curve = Curve([arm(1e9, 0), arm(1.0, 1)])
  expect curve.trace(each(0.0, -1.0, F64.nan(), 1e-8)) fails :tolerance_too_fine(_)
  expect curve.trace(F64.infinity()).size == 5
}

test "the finest tolerance that's offered is accepted, and met" {
  curve = Curve([arm(each(1e6, 1e9, 1e12), 0), arm(1.0, 1, 17.0)])
  finest = finest_tolerance(curve)
  expect curve.trace(0.999 * finest) fails :tolerance_too_fine(_)
  expect filled_in(curve.trace(finest)).all(p => distance(p, curve.center).is_near(1.0, finest))
}

test "max_points is exact, and refuses a huge curve at once" {
  curve = star()
  size = curve.trace(0.01).size
  expect curve.trace(0.01, max_points: size).size == size
  expect curve.trace(0.01, max_points: each(size - 1, 0, Int.min_value())) fails :too_many_points(_)

  huge = pair(:inside(1_000_000_000_039), 7, 5.0).curve()
  expect huge.trace(1.0, max_points: 1000) fails :too_many_points(1000)
}

test "max_points also stops an arm that's absurdly fast" {
  curve = Curve([
    Arm { length: 2.794382493541414, speed: Ratio(4000, 13), start_degrees: 882.0031798941798 },
    arm(1.0, 2, 9.212821287312522),
    Arm { length: 1e-9, speed: Ratio(-7751775909957888, 3), start_degrees: 0.12500000000005 },
  ])

  expect curve.trace(0.12500000000005, max_points: 2000) fails :too_many_points(2000)
}

test "a curve whose rounding overflows is refused, even at an infinite tolerance" {
  fast = 1_000_000_000_000_000_000
  curve = each(
    Curve([arm(1e307, fast), arm(1.0, 1), arm(1.0, 2)]),
    Curve([arm(1.0, fast), arm(1.0, 1)]).stretched(1e307, 1.0),
  )

  expect curve.trace(F64.infinity()) fails :not_finite
}

test "a pen that swings along a line is traced there and back" {
  curve = pair(:inside(96), 48, 48.0).curve()
  expect curve.period == Ratio(1) and curve.symmetry == :order(2)

  polyline = curve.trace(0.01)
  (right, left) = (point(96.0, 0.0), point(-96.0, 0.0))
  expect distance(polyline[0], right) < 1e-9 and polyline.first() == polyline.last()
  expect stay_near(polyline, [right, left], 1e-9) and stay_near([left], polyline, 1e-9)
  expect segment_lengths(polyline).sum().is_near(384.0, 0.04)
}
