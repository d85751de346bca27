import guilloche { Arm, Band, Curve, Ratio }
import ./checks { fingerprint, refusal }
import ./inputs { ring, star }
import ./model {
  SmallArm, Tenths, arm, arms_of, distance, factors, pair, point, stay_near, stretched, turned,
}

fn seal() -> Curve { pair(:outside(96), 48, 20.0).curve() }

// Whether the pen is at these points after 0, 1 and 2 steps, which are fractions of the period.
fn passes(curve: Curve, step: F64, points: [(F64, F64); 3]) -> Bool {
  [0, 1, 2].all(i => {
    distance(curve.point_at(F64(i) * step), point(points[i].0, points[i].1)) <= 0.001
  })
}

test "a seal is squeezed into an oval, and is left as it was" {
  round = seal()
  oval = round.stretched(1.0, 0.5)
  expect passes(oval, 0.125, [(164.0, 0.0), (87.681, 57.983), (0.0, 62.0)])
  expect oval.period == Ratio(1) and oval.reach == 164.0
  polyline = oval.trace(0.01)
  expect distance(polyline[0], point(164.0, 0.0)) <= 0.001 and polyline.first() == polyline.last()
  expect passes(round, 0.125, [(164.0, 0.0), (87.681, 115.966), (0.0, 124.0)])
}

test "a second stretch multiplies the factors" {
  small = each(seal().stretched(1.0, 0.5).stretched(0.5, 1.0), seal().stretched(0.5, 0.5))
  expect passes(small, 0.125, [(82.0, 0.0), (43.841, 57.983), (0.0, 62.0)]) and small.reach == 82.0
}

test "the center stays where it is" {
  curve = Curve([arm(10.0, 1), arm(4.0, 2), arm(50.0, 0, 90.0)])
  oval = curve.stretched(0.5, 0.25)
  expect oval.center == curve.center and distance(oval.center, point(0.0, 50.0)) <= 0.001
  expect passes(oval, 0.25, [(7.0, 50.0), (-2.0, 52.5), (-3.0, 50.0)])
}

test "a band is woven from the stretched shape" {
  (curve, between) = each((seal(), 26.59), (seal().stretched(1.0, 0.5), 22.48))
  band = Band.weave(curve, ring(), 1, 0.01)
  expected = [(30.0, 0.0), (between, 45.0), (20.0, 90.0), (30.0, 180.0), (20.0, 270.0)].map(
    ((radius, degrees)) => turned(point(radius, 0.0), degrees / 360)
  )
  expect band.strands.size == 1 and stay_near(expected, band.strands[0], 0.02)
}

test "factors of 1 and 1 change nothing, and nor do ones that multiply to those" {
  same = each(star().stretched(1.0, 1.0), star().stretched(5.0, 0.25).stretched(0.2, 4.0))
  expect same.symmetry == :order(8) and same.trace(0.01) == star().trace(0.01)
  expect Band.weave(same, ring(), 2, 0.01) == Band.weave(star(), ring(), 2, 0.01)
}

test "a factor that isn't finite and above 0 is refused, and the first if both are" {
  factor = each(0.0, -0.0, -1.0, F64.infinity(), -F64.infinity(), F64.nan())
  (x, y) = each((factor, 1.0), (1.0, factor), (1e308, factor))
  expect refusal(() => seal().stretched(x, y))
    == "a factor to stretch by has to be finite and above 0, and can't be {factor}"
  expect refusal(() => seal().stretched(-2.0, -3.0)).ends_with("can't be -2")
}

test "a stretch is too large where arms of that length would be" {
  expect seal().stretched(1e308, 1.0) fails :not_finite
  expect seal().stretched(1.0, 1e200).stretched(1.0, 1e200) fails :not_finite

  (circle, most) = (Curve([arm(1.0, 1)]), F64.max_value() / 2)
  expect circle.stretched(1.0, most).trace(most / 100).all(p => p.is_finite())
  expect circle.stretched(1.0, 1.001 * most) fails :not_finite
  expect Curve([arm(1.0, 1), arm(0.6 * most, 0)]).stretched(0.6 * most, 1.0) fails :not_finite
  expect Curve([arm(1.0, 1), arm(1e300, 0)]).stretched(1e300, 1.0) succeeds
}

test "factors may multiply to more or less than a float holds" {
  (up, down) = (1.0.ldexp(900), 1.0.ldexp(-900))
  expect Curve([arm(down, 1)]).stretched(up, 1.0).stretched(up, 1.0).point_at(0.0).x == up

  y = each(1.0, down)
  speck = star().stretched(down, y).stretched(down, y)
  expect speck.trace(0.01).all(p => p.x.abs() < 1e-13 and p.y.is_finite())
  expect speck.stretched(up, 1 / y).stretched(up, 1 / y).trace(0.01) == star().trace(0.01)
}

test "a stretch scales the finest tolerance" {
  expect seal().stretched(1.0, 1e15).trace(0.01) fails :tolerance_too_fine(_)
  expect Curve([arm(1e20, 1)]).stretched(1e-20, 2e-20).trace(0.01) succeeds

  // Underflow has cost this arm's angle all but a few bits.
  expect Curve([arm(1e-322, 1, 10.0)])
    .stretched(1e300, 1e300)
    .trace(1e-25) fails :tolerance_too_fine(_)
}

test "unequal factors leave half a turn of the symmetry at most" {
  (petals, left) = each((1, 1), (2, 2), (5, 1), (8, 2), (Int.max_value(), 1))
  curve = Curve([arm(3.0, 1), arm(1.0, if petals == 1 { 2 } else { 1 - petals })])
  expect curve.symmetry == :order(petals)
  expect curve.stretched(1.0, each(0.5, 1.0 + 1e-12, 1e-30)).symmetry == :order(left)
}

test "factors that are equal but for rounding keep all of it" {
  curve = each(star(), Curve([arm(1.0, 1)]), Curve([arm(1.0, 1), arm(1e-30, -1)]))
  expect curve.stretched(0.1, 0.3).stretched(3.0, 1.0).symmetry == curve.symmetry
}

test "a circle becomes an ellipse, which can be woven" {
  circle = Curve([arm(1.0, -3, 20.0)])
  expect circle.stretched(2.0, 1.0).symmetry == :order(2)
  expect Band.weave(circle.stretched(2.0, 1.0), ring(), 1, 0.01).gaps == [2]
  expect Band.weave(circle.stretched(2.0, 2.0), ring(), 1, 0.01) fails :curve_is_a_circle
}

test "an ellipse that becomes a circle is called one" {
  circle = Curve([arm(each(3.0, 1.0 / 3), 1), arm(1.0, -1)]).stretched(1.0, 2.0)
  expect circle.symmetry == :circle
  expect Band.weave(circle, ring(), 1, 0.01) fails :curve_is_a_circle
  expect circle.stretched(1.0, 1.0 + 1e-12).symmetry == :order(2)
}

test "undoing an oval that arms drew brings back its symmetry" (
  others: [SmallArm; 3],
  tenths: [Tenths; 2],
) {
  (x, y) = factors(tenths)
  arms: List<Arm> =
    each(arms_of(others), [arm(10.0, 2, 25.0), arm(3.0, -5, 70.0), arm(2.0, 16, 10.0)])
  oval = stretched(arms, x, y)
  (round, again) = (Curve(arms), Curve(each(oval, oval.reversed())).stretched(1 / x, 1 / y))
  expect again.symmetry == round.symmetry and again.period == round.period
  expect stay_near(again.trace(0.1), round.trace(0.1), 0.2)
}

test "a swing that's squeezed to less than rounding still counts" {
  curve = Curve([arm(1.0, 2), arm(1.0, -2), arm(1.0, 1), arm(-1.0, -1)]).stretched(1.0, 1e-30)
  expect curve.period == Ratio(1) and curve.symmetry == :order(1)
  expect curve.point_at(0.25).y.is_near(2e-30, 1e-44)
}

// The fingerprints were taken before curves could be stretched.
test "a curve that isn't stretched hasn't changed by a bit, and nor has its pinned band" {
  curve = Curve([arm(10.0, 2, 25.0), arm(3.0, -5, 70.0), arm(2.0, 16, 10.0), arm(7.0, 0, 40.0)])
  band = Band.weave(curve, ring(), 2, 0.01, petals: :count(9), pins: [point(3.0, 4.0)])
  expect fingerprint([curve.trace(0.01)]) == 217_377_263_262_971_317
  expect fingerprint(band.strands) == 6_278_217_963_036_847_216
}
