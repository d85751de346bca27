// Curve.point_at is right to within a billionth of the reach.

import guilloche { Curve }
import ./inputs { long_train }
import ./model { Tenths, arm, distance, factors, point, turned }

test "a long train of gears has its pen in the right place" {
  (count, fraction, x, y) = each(
    (10, 0.5, -95.0, 0.0),
    (10, 0.25, -55.0, -52.0),
    (10, -0.75, -55.0, -52.0),
    (10, 0.7, 13.1831670, -2.6391865),
    (9, 0.5, -23.0, 0.0),
    (8, 0.7, 38.5803047, -42.0098147),
  )

  expect distance(long_train(count).curve().point_at(fraction), point(x, y)) <= 1e-6
}

type Numerator = Int where -9_007_199_254_740_991 <= it <= 9_007_199_254_740_991
type Halvings = Int where -10 <= it <= 126
type Doublings = Int where 0 <= it <= 62

// What's left of speed × numerator / 2^halvings without its whole turns, worked out in integers.
fn exact_turns(speed: Int, numerator: Int, halvings: Int) -> F64 {
  var whole = i128(1)
  for _ in 0..halvings { whole *= 2 }
  F64((i128(speed) * numerator).floor_mod(whole)) / F64(whole)
}

test "so has any chain of arms, however fast, at any fraction" (
  given: [(Int, Doublings, u8); 3],
  numerator: Numerator,
  halvings: Halvings,
  tenths: [Tenths; 2],
) {
  // A speed of 1 makes the period one turn of the drive. The rest are as fast as fits in 64 bits.
  var arms = List.filled(1, arm(2.0, 1))
  for i, (bits, slowness, degrees) in given {
    speed = (bits *% 6_364_136_223_846_793_005) >> slowness
    arms.push(arm(F64(3 << i), max(speed, -Int.max_value() + 1), F64(degrees)))
  }

  (x, y) = each((1.0, 1.0), factors(tenths))
  curve = Curve(arms).stretched(x, y)
  for top in [numerator, (numerator *% 2_862_933_555_777_941_757) >> 11] {
    var pen = point(0.0, 0.0)
    for one in arms.filter(one => one.speed.numerator != 0) {
      turns = one.start_degrees / 360 + exact_turns(one.speed.numerator, top, halvings)
      pen += turned(point(one.length, 0.0), turns)
    }

    found = curve.point_at(F64(top).ldexp(-halvings))
    expect distance(found, curve.center + pen * point(x, y)) <= 1e-9 * curve.reach
  }
}

test "a fraction just below 0 isn't rounded to a whole period" {
  curve = Curve([arm(2.0, 1), arm(1.0, 1 << 62)])
  expect distance(curve.point_at(-(1.0.ldexp(-64))), point(2.0, -1.0)) <= 1e-9
}

test "what's left of two arms that all but cancel has its true length and angle" {
  left = 1.0.ldexp(-40)
  curve = Curve([arm(1.0 + left, 1, 30.0), arm(-1.0, 1, 30.0)])
  expect distance(curve.point_at(0.0), turned(point(left, 0.0), 30.0 / 360)) <= 1e-9 * curve.reach
}

test "so has an arm that's too short for a float to hold its angle, once it's stretched" {
  curve = Curve([arm(1e-322, 1, 10.0)]).stretched(1e300, 1e300)
  expect distance(curve.point_at(0.0), turned(point(1e-322 * 1e300, 0.0), 10.0 / 360))
    <= 1e-9 * curve.reach
}

type Closeness = Int where 0 <= it <= 43
type Sides = Int where 2 <= it <= 6
type Exponent = Int where -1020 <= it <= 1000

// Equal arms at even angles come to nothing. So if one of them is moved a little, the pen is as far
// from the center as that arm's end has moved, which can be worked out with nothing canceling.
test "so has what's left of any number of arms, of any size" (
  sides: Sides,
  degrees: i8,
  closeness: [Closeness; 2],
  exponent: Exponent,
  sixteenths: i8,
) {
  size = 1.0.ldexp(exponent)
  (longer, later) = (1.0.ldexp(-closeness[0]), 1.0.ldexp(-closeness[1]))
  var arms = List.filled_by(sides, i => arm(size, 1, F64(degrees + 360 * i / sides)))
  arms[0] = arm(size * (1.0 + longer), 1, F64(degrees) + later)

  chord = turned(point(0.0, 2 * (later / 2).to_radians().sin()), later / 720)
  moved = chord + turned(point(longer, 0.0), later / 360)
  fraction = F64(sixteenths) / 16
  curve = Curve(arms).stretched(1 / size, 1 / size)
  expect distance(curve.point_at(fraction), turned(moved, F64(degrees) / 360 + fraction))
    <= 1e-9 * curve.reach
}
