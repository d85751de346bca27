// The period, symmetry and points of a curve that's made from arms.

import guilloche { Arm, Curve, Ratio }
import ./checks { finest_tolerance }
import ./model {
  SmallArm, Tenths, arm, arms_of, as_float, distance, factors, pen_at, point, turned,
}

test "three arms whose speeds differ by fives have fivefold symmetry" {
  curve = Curve([arm(6.0, 1), arm(3.0, 6), arm(2.0, -14, 90.0)])
  expect curve.period == Ratio(1) and curve.symmetry == :order(5) and curve.reach == 11.0
}

test "an arm that stands still only moves the center" {
  curve = Curve([arm(7.0, 0), arm(3.0, 2), arm(1.0, -4)])
  expect curve.center == point(7.0, 0.0)
  expect curve.period == Ratio(1, 2) and curve.symmetry == :order(3)
}

test "arms that have no length, or cancel, don't lengthen the period" {
  idle: List<Arm> = each(
    [arm(0.0, 1)],
    [arm(2.0, 1, 30.0), arm(2.0, 1, 210.0)],
    [arm(2.0, 1), arm(-2.0, 1, 3.6e15)],
    [arm(2.0, 1), arm(2.0, 1, 120.0), arm(2.0, 1, 240.0)],
  )

  curve = Curve(idle + [arm(5.0, 6)])
  expect curve.period == Ratio(1, 6) and curve.symmetry == :circle
}

test "an angle is taken as exact, so 180.1 degrees cancels 0.1 but not 36000.1" {
  canceled = Curve([arm(2.0, 1, 180.1), arm(2.0, 1, 0.1), arm(5.0, 6)])
  expect canceled.period == Ratio(1, 6) and canceled.symmetry == :circle

  left_over = Curve([arm(2.0, 1, 180.1), arm(2.0, 1, 36000.1), arm(5.0, 6)])
  expect left_over.period == Ratio(1) and left_over.symmetry == :order(5)
}

test "a tiny arm still counts" {
  expect Curve([arm(1e-30, 1), arm(5.0, 6)]).period == Ratio(1)
}

test "arms that nearly cancel still count" {
  expect Curve([arm(2.0, 1), arm(-2.0 + 1e-12, 1), arm(5.0, 6)]).period == Ratio(1)
}

test "the reach is the sum of the arms, whichever way they point" {
  curve = Curve([arm(9.0, 0), arm(3.0, 1, 45.0), arm(-2.0, 4, 10.0)])
  expect curve.reach.is_near(5.0, 1e-12)
}

test "a point that's many periods on is as exact as in the first" {
  curve = Curve([arm(3.0, 1), arm(1.0, -6)])
  expect curve.point_at(each(1e15, -1e15) + 0.125) == curve.point_at(0.125)
}

test "arms that draw nothing, or aren't finite, are refused" {
  expect Curve([]) fails :pen_never_moves
  expect Curve([arm(3.0, 0), arm(0.0, 1)]) fails :pen_never_moves
  expect Curve([arm(each(F64.nan(), F64.infinity(), F64.max_value()), 1)]) fails :not_finite
  expect Curve([arm(1.0, 1, each(F64.nan(), F64.infinity()))]) fails :not_finite
}

test "there's no point at a fraction that isn't finite" {
  expect Curve([arm(1.0, 1)]).point_at(each(F64.nan(), F64.infinity())) fails :not_finite
}

test "a symmetry that's too high for 64 bits is refused" {
  expect Curve([arm(1.0, Int.max_value() - 1), arm(1.0, -1)]).symmetry == :order(Int.max_value())
  expect Curve([arm(1.0, Int.max_value()), arm(1.0, each(-1, -2))]) fails :ratio_too_large
}

test "the curve is where the arms put the pen, in this period and the next" (
  others: [SmallArm; 3],
) {
  arms = arms_of(others)
  curve = Curve(arms)
  for i in 0..40 {
    fraction = F64(i) / 19
    expect distance(curve.point_at(fraction), pen_at(arms, fraction * as_float(curve.period)))
      < 1e-9
  }
}

// Whether waiting 1/order of the period only turns the whole path, by some steps of 1/order.
fn repeats_turned(arms: [Arm], curve: Curve, order: Int) -> Bool {
  wait = as_float(curve.period) / F64(order)
  pairs = [0.1234, 0.4711, 0.8093].map(time => {
    (pen_at(arms, time) - curve.center, pen_at(arms, time + wait) - curve.center)
  })

  List.filled_by(order, steps => steps).any(steps => {
    steps.gcd(order) == 1
      and pairs.all(((now, later)) => distance(turned(now, F64(steps) / F64(order)), later) < 1e-8)
  })
}

test "the path has the symmetry that's reported, and no higher one" (others: [SmallArm; 3]) {
  arms = arms_of(others)
  curve = Curve(arms)
  match curve.symmetry {
    :circle => expect repeats_turned(arms, curve, 211)
    :order(order) => {
      expect repeats_turned(arms, curve, order)
      for higher in order + 1..order + 30 { expect not repeats_turned(arms, curve, higher) }
    }
  }
}

type Numerator = Int where -9_007_199_254_740_991 <= it <= 9_007_199_254_740_991
type Halvings = Int where -10 <= it <= 126
type Doublings = Int where 0 <= it <= 62

// What's left of speed × numerator / 2^halvings without its whole turns, worked out in integers.
fn exact_turns(speed: Int, numerator: Int, halvings: Int) -> F64 {
  var whole = i128(1)
  for _ in 0..halvings { whole *= 2 }
  F64((i128(speed) * numerator).floor_mod(whole)) / F64(whole)
}

test "point_at is right for any chain of arms, however fast, at any fraction" (
  given: [(Int, Doublings, u8); 3],
  numerator: Numerator,
  halvings: Halvings,
  tenths: [Tenths; 2],
) {
  // A speed of 1 makes the period one turn of the drive. The rest are as fast as fits in 64 bits.
  var arms = List.filled(1, arm(2.0, 1))
  for i, (bits, slowness, degrees) in given {
    speed = (bits *% 6_364_136_223_846_793_005) >> slowness
    arms.push(arm(F64(3 << i), max(speed, -Int.max_value() + 1), F64(degrees)))
  }

  (x, y) = each((1.0, 1.0), factors(tenths))
  curve = Curve(arms).stretched(x, y)
  for top in [numerator, (numerator *% 2_862_933_555_777_941_757) >> 11] {
    var pen = point(0.0, 0.0)
    for one in arms.filter(one => one.speed.numerator != 0) {
      turns = one.start_degrees / 360 + exact_turns(one.speed.numerator, top, halvings)
      pen += turned(point(one.length, 0.0), turns)
    }

    found = curve.point_at(F64(top).ldexp(-halvings))
    expect distance(found, curve.center + pen * point(x, y)) <= 1e-9 * curve.reach
  }
}

test "a fraction just below 0 isn't rounded to a whole period" {
  curve = Curve([arm(2.0, 1), arm(1.0, 1 << 62)])
  expect distance(curve.point_at(-(1.0.ldexp(-64))), point(2.0, -1.0)) <= 1e-9
}

test "what's left of two arms that all but cancel has its true length and angle" {
  left = 1.0.ldexp(-40)
  curve = Curve([arm(1.0 + left, 1, 30.0), arm(-1.0, 1, 30.0)])
  expect distance(curve.point_at(0.0), turned(point(left, 0.0), 30.0 / 360)) <= 1e-9 * curve.reach
}

test "an arm that's too short for a float to hold its angle points the right way once stretched" {
  curve = Curve([arm(1e-322, 1, 10.0)]).stretched(1e300, 1e300)
  expect distance(curve.point_at(0.0), turned(point(1e-322 * 1e300, 0.0), 10.0 / 360))
    <= 1e-9 * curve.reach
}

type Closeness = Int where 0 <= it <= 43
type Sides = Int where 2 <= it <= 6
type Exponent = Int where -1020 <= it <= 1000

// Equal arms at even angles come to nothing. So if one of them is moved a little, the pen is as far
// from the center as that arm's end has moved, which can be worked out with nothing canceling.
test "point_at is right for what's left of any number of arms that all but cancel, of any size" (
  sides: Sides,
  degrees: i8,
  closeness: [Closeness; 2],
  exponent: Exponent,
  sixteenths: i8,
) {
  size = 1.0.ldexp(exponent)
  (longer, later) = (1.0.ldexp(-closeness[0]), 1.0.ldexp(-closeness[1]))
  var arms = List.filled_by(sides, i => arm(size, 1, F64(degrees + 360 * i / sides)))
  arms[0] = arm(size * (1.0 + longer), 1, F64(degrees) + later)

  chord = turned(point(0.0, 2 * (later / 2).to_radians().sin()), later / 720)
  moved = chord + turned(point(longer, 0.0), later / 360)
  fraction = F64(sixteenths) / 16
  curve = Curve(arms).stretched(1 / size, 1 / size)
  expect distance(curve.point_at(fraction), turned(moved, F64(degrees) / 360 + fraction))
    <= 1e-9 * curve.reach
}

// The float is a little off i/101, and a fast arm magnifies that as it would any rounded angle.
test "the finest tolerance allows for the rounding in a fast arm's angle" {
  speed = each(2, 1_000_003, 1_000_000_000_039)
  curve = Curve([arm(1.0, 0), arm(1.0, 1), arm(1.0, 3), arm(1.0, speed)])
  for i in 0..101 {
    // Whole turns are taken off in integers, where nothing is lost.
    exact = pen_at([arm(1.0, 0), arm(1.0, 1), arm(1.0, 3), arm(1.0, speed % 101)], F64(i) / 101)
    fraction = F64(i) / 101 / as_float(curve.period)
    expect distance(curve.point_at(fraction), exact) <= finest_tolerance(curve) / 2 + 1e-14
  }
}
