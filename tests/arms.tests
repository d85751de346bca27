import guilloche { Arm, Curve, Ratio }
import ./model {
  SmallArm, Tenths, arm, arms_of, as_float, distance, factors, pen_at, point, stretched, turned,
}

test "three arms whose speeds differ by fives have fivefold symmetry" {
  curve = Curve([arm(6.0, 1), arm(3.0, 6), arm(2.0, -14, 90.0)])
  expect curve.period == Ratio(1) and curve.symmetry == :order(5) and curve.reach == 11.0
}

test "an arm that stands still only moves the center" {
  curve = Curve([arm(7.0, 0), arm(3.0, 2), arm(1.0, -4)])
  expect curve.center == point(7.0, 0.0)
  expect curve.period == Ratio(1, 2) and curve.symmetry == :order(3)
}

test "arms that have no length, or cancel, don't lengthen the period" {
  idle: List<Arm> = each(
    [arm(0.0, 1)],
    [arm(2.0, 1, 30.0), arm(2.0, 1, 210.0)],
    [arm(2.0, 1), arm(-2.0, 1, 3.6e15)],
    [arm(2.0, 1), arm(2.0, 1, 120.0), arm(2.0, 1, 240.0)],
  )

  curve = Curve(idle + [arm(5.0, 6)])
  expect curve.period == Ratio(1, 6) and curve.symmetry == :circle
}

test "an angle is taken as exact, so 180.1 degrees cancels 0.1 but not 36000.1" {
  canceled = Curve([arm(2.0, 1, 180.1), arm(2.0, 1, 0.1), arm(5.0, 6)])
  expect canceled.period == Ratio(1, 6) and canceled.symmetry == :circle

  left_over = Curve([arm(2.0, 1, 180.1), arm(2.0, 1, 36000.1), arm(5.0, 6)])
  expect left_over.period == Ratio(1) and left_over.symmetry == :order(5)
}

test "a tiny arm still counts" {
  expect Curve([arm(1e-30, 1), arm(5.0, 6)]).period == Ratio(1)
}

test "arms that nearly cancel still count" {
  expect Curve([arm(2.0, 1), arm(-2.0 + 1e-12, 1), arm(5.0, 6)]).period == Ratio(1)
}

test "the reach is the sum of the arms, whichever way they point" {
  curve = Curve([arm(9.0, 0), arm(3.0, 1, 45.0), arm(-2.0, 4, 10.0)])
  expect curve.reach.is_near(5.0, 1e-12)
}

test "a point that's many periods on is as exact as in the first" {
  curve = Curve([arm(3.0, 1), arm(1.0, -6)])
  expect curve.point_at(each(1e15, -1e15) + 0.125) == curve.point_at(0.125)
}

test "arms that draw nothing, or aren't finite, are refused" {
  expect Curve([]) fails :pen_never_moves
  expect Curve([arm(3.0, 0), arm(0.0, 1)]) fails :pen_never_moves
  expect Curve([arm(each(F64.nan(), F64.infinity(), F64.max_value()), 1)]) fails :not_finite
  expect Curve([arm(1.0, 1, each(F64.nan(), F64.infinity()))]) fails :not_finite
}

test "there's no point at a fraction that isn't finite" {
  expect Curve([arm(1.0, 1)]).point_at(each(F64.nan(), F64.infinity())) fails :not_finite
}

test "a symmetry that's too high for 64 bits is refused" {
  expect Curve([arm(1.0, Int.max_value() - 1), arm(1.0, -1)]).symmetry == :order(Int.max_value())
  expect Curve([arm(1.0, Int.max_value()), arm(1.0, each(-1, -2))]) fails :ratio_too_large
}

test "the curve is where the arms put the pen, in this period and the next" (
  others: [SmallArm; 3],
) {
  arms = arms_of(others)
  curve = Curve(arms)
  for i in 0..40 {
    fraction = F64(i) / 19
    expect distance(curve.point_at(fraction), pen_at(arms, fraction * as_float(curve.period)))
      < 1e-9
  }
}

// Whether waiting 1/order of the period only turns the whole path, by some steps of 1/order.
fn repeats_turned(arms: [Arm], curve: Curve, order: Int) -> Bool {
  wait = as_float(curve.period) / F64(order)
  pairs = [0.1234, 0.4711, 0.8093].map(time => {
    (pen_at(arms, time) - curve.center, pen_at(arms, time + wait) - curve.center)
  })

  List.filled_by(order, steps => steps).any(steps => {
    steps.gcd(order) == 1
      and pairs.all(((now, later)) => distance(turned(now, F64(steps) / F64(order)), later) < 1e-8)
  })
}

test "the path has the symmetry that's reported, and no higher one" (others: [SmallArm; 3]) {
  arms = arms_of(others)
  curve = Curve(arms)
  match curve.symmetry {
    :circle => expect repeats_turned(arms, curve, 211)
    :order(order) => {
      expect repeats_turned(arms, curve, order)
      for higher in order + 1..order + 30 { expect not repeats_turned(arms, curve, higher) }
    }
  }
}

test "each point of a stretched curve is the original's, moved about the center" (
  others: [SmallArm; 3],
  tenths: [Tenths; 2],
  doublings: [i8; 2],
) {
  (x, y) = (factors(tenths).0.ldexp(doublings[0]), factors(tenths).1.ldexp(doublings[1]))
  curve = Curve(arms_of(others))
  oval = curve.stretched(x, y)
  expect oval.center == curve.center and oval.period == curve.period
  for i in 0..40 {
    (from, to) =
      (curve.point_at(F64(i) / 19) - curve.center, oval.point_at(F64(i) / 19) - curve.center)
    expect to.x.is_near(from.x * x, 1e-11 * (x + curve.center.x.abs()))
    expect to.y.is_near(from.y * y, 1e-11 * (y + curve.center.y.abs()))
    expect to.length() <= oval.reach + 1e-14 * (oval.reach + curve.center.length())
  }
}

test "a stretched curve has the symmetry of arms that draw the same path" (
  others: [SmallArm; 3],
  tenths: [Tenths; 2],
) {
  (x, y) = factors(tenths)
  (oval, same) = (Curve(arms_of(others)).stretched(x, y), Curve(stretched(arms_of(others), x, y)))
  expect distance(oval.point_at(0.1234), same.point_at(0.1234)) < 1e-9
  expect oval.symmetry == same.symmetry and oval.period == same.period
}
