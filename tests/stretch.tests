// Stretched curves: their points, their symmetry after one stretch or many, and their bands.

import guilloche { Arm, Band, Curve, Point, Ratio }
import ./checks { finest_tolerance, refusal, strands_of }
import ./inputs { ring, star }
import ./model {
  SmallArm, Tenths, arm, arms_of, distance, factors, pair, point, stay_near, stay_near_any,
  stretched, turned,
}

fn seal() -> Curve { pair(:outside(96), 48, 20.0).curve() }

// Whether the pen is at these points after 0, 1 and 2 steps, which are fractions of the period.
fn passes(curve: Curve, step: F64, points: [(F64, F64); 3]) -> Bool {
  [0, 1, 2].all(i => {
    distance(curve.point_at(F64(i) * step), point(points[i].0, points[i].1)) <= 0.001
  })
}

test "a seal is squeezed into an oval, and is left as it was" {
  round = seal()
  oval = round.stretched(1.0, 0.5)
  expect passes(oval, 0.125, [(164.0, 0.0), (87.681, 57.983), (0.0, 62.0)])
  expect oval.period == Ratio(1) and oval.reach == 164.0
  polyline = oval.trace(0.01)
  expect distance(polyline[0], point(164.0, 0.0)) <= 0.001 and polyline.first() == polyline.last()
  expect passes(round, 0.125, [(164.0, 0.0), (87.681, 115.966), (0.0, 124.0)])
}

test "a second stretch multiplies the factors" {
  small = each(seal().stretched(1.0, 0.5).stretched(0.5, 1.0), seal().stretched(0.5, 0.5))
  expect passes(small, 0.125, [(82.0, 0.0), (43.841, 57.983), (0.0, 62.0)]) and small.reach == 82.0
}

test "the center stays where it is" {
  curve = Curve([arm(10.0, 1), arm(4.0, 2), arm(50.0, 0, 90.0)])
  oval = curve.stretched(0.5, 0.25)
  expect oval.center == curve.center and distance(oval.center, point(0.0, 50.0)) <= 0.001
  expect passes(oval, 0.25, [(7.0, 50.0), (-2.0, 52.5), (-3.0, 50.0)])
}

test "each point of a stretched curve is the original's, moved about the center" (
  others: [SmallArm; 3],
  tenths: [Tenths; 2],
  doublings: [i8; 2],
) {
  (x, y) = (factors(tenths).0.ldexp(doublings[0]), factors(tenths).1.ldexp(doublings[1]))
  curve = Curve(arms_of(others))
  oval = curve.stretched(x, y)
  expect oval.center == curve.center and oval.period == curve.period
  for i in 0..40 {
    (from, to) =
      (curve.point_at(F64(i) / 19) - curve.center, oval.point_at(F64(i) / 19) - curve.center)
    expect to.x.is_near(from.x * x, 1e-11 * (x + curve.center.x.abs()))
    expect to.y.is_near(from.y * y, 1e-11 * (y + curve.center.y.abs()))
    expect to.length() <= oval.reach + 1e-14 * (oval.reach + curve.center.length())
  }
}

test "a stretched curve has the symmetry of arms that draw the same path" (
  others: [SmallArm; 3],
  tenths: [Tenths; 2],
) {
  (x, y) = factors(tenths)
  (oval, same) = (Curve(arms_of(others)).stretched(x, y), Curve(stretched(arms_of(others), x, y)))
  expect distance(oval.point_at(0.1234), same.point_at(0.1234)) < 1e-9
  expect oval.symmetry == same.symmetry and oval.period == same.period
}

test "a band is woven from the stretched shape" {
  (curve, between) = each((seal(), 26.59), (seal().stretched(1.0, 0.5), 22.48))
  band = Band.weave(curve, ring(), 1, 0.01)
  expected = [(30.0, 0.0), (between, 45.0), (20.0, 90.0), (30.0, 180.0), (20.0, 270.0)].map(
    ((radius, degrees)) => turned(point(radius, 0.0), degrees / 360)
  )
  expect band.strands.size == 1 and stay_near(expected, band.strands[0], 0.02)
}

test "factors of 1 and 1 change nothing, and nor do ones that multiply to those" {
  same = each(star().stretched(1.0, 1.0), star().stretched(5.0, 0.25).stretched(0.2, 4.0))
  expect same.symmetry == :order(8) and same.trace(0.01) == star().trace(0.01)
  expect Band.weave(same, ring(), 2, 0.01) == Band.weave(star(), ring(), 2, 0.01)
}

test "a factor that isn't finite and above 0 is refused, and the first if both are" {
  factor = each(0.0, -0.0, -1.0, F64.infinity(), -F64.infinity(), F64.nan())
  (x, y) = each((factor, 1.0), (1.0, factor), (1e308, factor))
  expect refusal(() => seal().stretched(x, y))
    == "a factor to stretch by has to be finite and above 0, and can't be {factor}"
  expect refusal(() => seal().stretched(-2.0, -3.0)).ends_with("can't be -2")
}

test "a stretch is too large where arms of that length would be" {
  expect seal().stretched(1e308, 1.0) fails :not_finite
  expect seal().stretched(1.0, 1e200).stretched(1.0, 1e200) fails :not_finite

  (circle, most) = (Curve([arm(1.0, 1)]), F64.max_value() / 2)
  expect circle.stretched(1.0, most).trace(most / 100).all(p => p.is_finite())
  expect circle.stretched(1.0, 1.001 * most) fails :not_finite
  expect Curve([arm(1.0, 1), arm(0.6 * most, 0)]).stretched(0.6 * most, 1.0) fails :not_finite
  expect Curve([arm(1.0, 1), arm(1e300, 0)]).stretched(1e300, 1.0) succeeds
}

test "factors may multiply to more or less than a float holds" {
  (up, down) = (1.0.ldexp(900), 1.0.ldexp(-900))
  expect Curve([arm(down, 1)]).stretched(up, 1.0).stretched(up, 1.0).point_at(0.0).x == up

  y = each(1.0, down)
  speck = star().stretched(down, y).stretched(down, y)
  expect speck.trace(0.01).all(p => p.x.abs() < 1e-13 and p.y.is_finite())
  expect speck.stretched(up, 1 / y).stretched(up, 1 / y).trace(0.01) == star().trace(0.01)
}

test "a stretch scales the finest tolerance" {
  expect seal().stretched(1.0, 1e15).trace(0.01) fails :tolerance_too_fine(_)
  expect Curve([arm(1e20, 1)]).stretched(1e-20, 2e-20).trace(0.01) succeeds

  // Underflow has cost this arm's angle all but a few bits.
  expect Curve([arm(1e-322, 1, 10.0)])
    .stretched(1e300, 1e300)
    .trace(1e-25) fails :tolerance_too_fine(_)
}

test "unequal factors leave half a turn of the symmetry at most" {
  (petals, left) = each((1, 1), (2, 2), (5, 1), (8, 2), (Int.max_value(), 1))
  curve = Curve([arm(3.0, 1), arm(1.0, if petals == 1 { 2 } else { 1 - petals })])
  expect curve.symmetry == :order(petals)
  expect curve.stretched(1.0, each(0.5, 1.0 + 1e-12, 1e-30)).symmetry == :order(left)
}

test "factors that are equal but for rounding keep the whole symmetry" {
  curve = each(star(), Curve([arm(1.0, 1)]), Curve([arm(1.0, 1), arm(1e-30, -1)]))
  expect curve.stretched(0.1, 0.3).stretched(3.0, 1.0).symmetry == curve.symmetry
}

test "a circle becomes an ellipse, which can be woven" {
  circle = Curve([arm(1.0, -3, 20.0)])
  expect circle.stretched(2.0, 1.0).symmetry == :order(2)
  expect Band.weave(circle.stretched(2.0, 1.0), ring(), 1, 0.01).gaps == [2]
  expect Band.weave(circle.stretched(2.0, 2.0), ring(), 1, 0.01) fails :curve_is_a_circle
}

test "an ellipse that becomes a circle is called one" {
  circle = Curve([arm(each(3.0, 1.0 / 3), 1), arm(1.0, -1)]).stretched(1.0, 2.0)
  expect circle.symmetry == :circle
  expect Band.weave(circle, ring(), 1, 0.01) fails :curve_is_a_circle
  expect circle.stretched(1.0, 1.0 + 1e-12).symmetry == :order(2)
}

test "undoing an oval that arms drew brings back its symmetry" (
  others: [SmallArm; 3],
  tenths: [Tenths; 2],
) {
  (x, y) = factors(tenths)
  arms: List<Arm> =
    each(arms_of(others), [arm(10.0, 2, 25.0), arm(3.0, -5, 70.0), arm(2.0, 16, 10.0)])
  oval = stretched(arms, x, y)
  (round, again) = (Curve(arms), Curve(each(oval, oval.reversed())).stretched(1 / x, 1 / y))
  expect again.symmetry == round.symmetry and again.period == round.period
  expect stay_near(again.trace(0.1), round.trace(0.1), 0.2)
}

test "a swing that's squeezed to less than rounding still counts" {
  curve = Curve([arm(1.0, 2), arm(1.0, -2), arm(1.0, 1), arm(-1.0, -1)]).stretched(1.0, 1e-30)
  expect curve.period == Ratio(1) and curve.symmetry == :order(1)
  expect curve.point_at(0.25).y.is_near(2e-30, 1e-44)
}

fn stretched_often(take curve: Curve, times: Int, x: F64, y: F64) -> Curve {
  for _ in 0..times { curve = curve.stretched(x, y) }
  curve
}

fn there_and_back(curve: Curve, times: Int, x: F64, y: F64) -> Curve {
  stretched_often(stretched_often(curve, times, x, y), times, 1 / x, 1 / y)
}

test "a star that's squeezed in steps and stretched back has its order again" {
  (factor, times) = each((0.95, 28), (0.9, 45), (0.99, 70), (1.1, 91), (0.99, 5000))
  again = there_and_back(star(), times, factor, 1.0)
  expect again.symmetry == :order(8) and Band.weave(again, ring(), 4, 0.01).gaps == [8]
  expect again.stretched(1.0, 0.999999999).symmetry == :order(2)
}

type Steps = Int where 1 <= it <= 5000
type Nudge = Int where -999 <= it <= 999

// Within 10% of 1, so that 5,000 of them fit in a float.
fn factor_of(nudge: Nudge) -> F64 { 1.0 + F64(nudge) / 10_000 }

test "any steps that undo each other bring back a curve's symmetry, and leave an oval an oval" (
  others: [SmallArm; 3],
  nudges: [Nudge; 2],
  times: Steps,
) {
  set_time_limit(120s)
  round = Curve(arms_of(others))
  again = there_and_back(round, times, factor_of(nudges[0]), factor_of(nudges[1]))
  expect again.symmetry == round.symmetry
  expect again.stretched(1.0, 1.0 - 1e-10).symmetry == round.stretched(1.0, 0.5).symmetry
}

test "steps that undo an oval that arms drew bring back its symmetry too" {
  (times, factor) = (each(28, 10_000), each(0.9999, 1.0003))
  round = [arm(10.0, 3, 25.0), arm(3.0, -5, 70.0)]
  oval = Curve(stretched(round, factor.pow(F64(times)), 1.0))
  expect stretched_often(oval, times, 1 / factor, 1.0).symmetry == :order(8)
}

test "a circle that's squeezed in steps and stretched back is refused as one" {
  circle = there_and_back(Curve([arm(10.0, 1)]), 5000, 0.95, 1.0)
  expect circle.symmetry == :circle
  expect Band.weave(circle, ring(), 1, 0.01) fails :curve_is_a_circle
}

test "equal factors never change the order, however many there are" {
  curve = star().stretched(1.0, 1.0 + each(0.0, 1e-15, 1e-14, 1e-12))
  expect there_and_back(curve, 5000, 0.99, 0.99).symmetry == curve.symmetry
}

test "a faint oval can be woven, however many steps it took" {
  oval = there_and_back(Curve([arm(10.0, 1)]), 5000, 0.99, 1.0).stretched(1.0, 0.999999999)
  expect Band.weave(oval, ring(), 1, 0.01).gaps == [2]
}

// Steps of a few bits are the worst, since each product is then rounded the same way.
test "rounding doesn't build up beyond what the finest tolerance allows for" (
  bits: u8,
  is_even: Bool,
) {
  set_time_limit(120s)
  x = 1.0 + F64(bits) * F64.epsilon()
  y = if is_even { x } else { 1.0 }
  curve = stretched_often(Curve([arm(1.0, 1)]).stretched(1.3, 1.3), 10_000, x, y)
  expect distance(curve.point_at(0.0), point(1.3 * x.pow(10_000.0), 0.0))
    <= finest_tolerance(curve) / 2
}

// The steps aren't quite undone, so the petals that a trace copies aren't quite alike.
test "a trace meets its finest tolerance after 10,000 stretches" {
  set_time_limit(120s)
  again = there_and_back(star(), 5000, 0.95, 1.0)
  (width, tolerance) = (0.95.pow(5000.0) * (1 / 0.95).pow(5000.0), finest_tolerance(again))
  polyline = again.trace(tolerance)
  for i in 0..8 {
    tip = star().point_at(F64(i) / 8) * point(width, 1.0)
    expect distance(polyline[(polyline.size - 1) / 8 * i], tip) <= tolerance
  }
}

// Whether each copy in the ring is the one before it, turned by this angle.
fn are_turned_by(band: Band, degrees: F64) -> Bool {
  List.filled_by(band.strands.size / band.strands_per_copy, i => i).all(number => {
    expected =
      strands_of(band, 0).map(strand => strand.map(p => turned(p, F64(number) * degrees / 360)))
    stay_near_any(expected.flatten(), strands_of(band, number), 0.03)
      and stay_near_any(strands_of(band, number).flatten(), expected, 0.03)
  })
}

test "an oval's copies are as far apart as before the stretch" {
  oval = star().stretched(1.0, 0.999)
  band = Band.weave(oval, ring(), 4, 0.01)
  expect oval.symmetry == :order(2) and band.gaps == [2] and are_turned_by(band, 11.25)
  expect are_turned_by(Band.weave(oval, ring(), 4, 0.01, petals: :count(6)), 3.75)
}

test "an odd order that falls to 1 leaves its copies that share of a lap" {
  round = pair(:inside(105), 42, 20.0).curve()
  oval = round.stretched(1.0, 0.9)
  expect round.symmetry == :order(5) and oval.symmetry == :order(1)
  expect are_turned_by(Band.weave(oval, ring(), 3, 0.01), 24.0)
}

test "a stretched circle's copies share out a whole gap" {
  ellipse = Curve([arm(10.0, 1)]).stretched(1.0, 0.5)
  expect are_turned_by(Band.weave(ellipse, ring(), 3, 0.01), 60.0)
}

test "copies share out a whole gap where a stretch has raised the order" {
  again = Curve(model.stretched(pair(:inside(96), 36, 20.0).arms(), 1.0, 0.5)).stretched(1.0, 2.0)
  expect again.symmetry == :order(8) and are_turned_by(Band.weave(again, ring(), 4, 0.01), 11.25)
}

type Loops = Int where 3 <= it <= 12
type Copies = Int where 2 <= it <= 5
type Repeats = Int where 1 <= it <= 3

test "a stretch that's too slight to see moves no copy" (
  loops: Loops,
  copies: Copies,
  repeats: Repeats,
  is_pinned: Bool,
) {
  round = Curve([arm(10.0, 1), arm(3.0, 1 - loops)])
  oval = round.stretched(1.0 + 1e-7, 1.0)
  :order(left) = oval.symmetry else panic("it isn't a circle")
  pins: List<Point> = if is_pinned { [point(3.0, 4.0)] } else { [] }
  before = Band.weave(round, ring(), copies, 0.05, petals: :count(repeats * loops), pins: pins)
  after = Band.weave(oval, ring(), copies, 0.05, petals: :count(repeats * left), pins: pins)
  for number in 0..copies {
    expect stay_near_any(strands_of(after, number).flatten(), strands_of(before, number), 0.1)
  }
}
