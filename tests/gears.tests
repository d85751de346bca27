// The curves of gears, against a model that rolls each wheel.

import guilloche { Gears, Point, Ratio, Stage }
import ./inputs { long_train }
import ./model { as_float, distance, pair, pen_at, point, turned }

test "a wheel of 36 on a track of 96 draws eight petals in three laps" {
  curve = pair(each(:inside(96), :outside(96)), 36, 20.0).curve()
  expect curve.period == Ratio(3) and curve.symmetry == :order(8)
}

test "a pen at the wheel's center draws a circle in one lap" {
  curve = pair(:inside(96), 36, 0.0).curve()
  expect curve.period == Ratio(1) and curve.symmetry == :circle
}

test "the classic curves satisfy their textbook equations" {
  fraction = F64(each(0..23)) / 23

  line = pair(:inside(2), 1, 1.0).curve().point_at(fraction)
  expect line.y.abs() < 1e-12

  astroid = pair(:inside(4), 1, 1.0).curve().point_at(fraction) / 4
  expect (astroid.x.cbrt().powi(2) + astroid.y.cbrt().powi(2)).is_near(1.0, 1e-9)

  cardioid = pair(:outside(1), 1, -1.0).curve().point_at(fraction) - point(1.0, 0.0)
  expect cardioid.length_squared().is_near(2 * (cardioid.length() - cardioid.x), 1e-12)
}

test "gears that can't mesh are refused" {
  expect pair(:inside(30), 30, 1.0).curve() fails :wheel_does_not_fit(30, 30)
  expect pair(:inside(30), 0, 1.0).curve() fails :too_few_teeth(0)
  expect pair(:outside(-4), 9, 1.0).curve() fails :too_few_teeth(-4)
  expect pair(:outside(Int.max_value()), 9, 1.0).curve() fails :ratio_too_large
  expect Gears { stages: [] }.curve() fails :pen_never_moves
}

// Rolls each wheel so that as many of its teeth as of its track's have passed the point of contact.
fn rolled(gears: Gears, turns: F64) -> Point {
  var hole = point(0.0, 0.0), track_angle = 0.0
  for stage in gears.stages {
    laps = as_float(stage.laps) * turns
    (track, side) = match stage.track {
      :inside(teeth) => (F64(teeth), -1.0)
      :outside(teeth) => (F64(teeth), 1.0)
    }

    outward =
      turned(point(gears.radius_per_tooth, 0.0), stage.start_degrees / 360 + track_angle + laps)
    contact = hole + outward * track
    wheel_center = contact + outward * side * F64(stage.wheel)
    wheel_angle = track_angle + laps + side * (laps * track) / F64(stage.wheel)
    hole =
      wheel_center + turned(point(stage.pen_offset, 0.0), stage.pen_degrees / 360 + wheel_angle)
    track_angle = wheel_angle
  }

  hole
}

type Teeth = Int where 1 <= it <= 12
type Laps = Int where -3 <= it <= 3

data SmallStage {
  is_inside: Bool,
  wheel: Teeth,
  more: Teeth,
  offset: u8,
  laps: Laps,
  degrees: (i16, i16),
}

fn train(nested: [SmallStage; 2]) -> Gears {
  stages = [Stage { track: :inside(30), wheel: 18, pen_offset: 2.3 }] + nested.map(small => {
    Stage {
      track: if small.is_inside { :inside(small.wheel + small.more) } else { :outside(small.more) },
      wheel: small.wheel,
      pen_offset: F64(small.offset),
      start_degrees: F64(small.degrees.0),
      pen_degrees: F64(small.degrees.1),
      laps: Ratio(small.laps, 2),
    }
  })

  Gears { stages, radius_per_tooth: 0.5 }
}

test "nested wheels roll without slipping, and are back after the period" (
  nested: [SmallStage; 2],
) {
  gears = train(nested)
  curve = gears.curve()
  for i in 0..=17 {
    fraction = F64(i) / 17
    expect distance(curve.point_at(fraction), rolled(gears, fraction * as_float(curve.period)))
      < 1e-6
  }
}

fn repeats_after(gears: Gears, wait: F64) -> Bool {
  [0.1234, 0.4711, 0.8093].all(time => {
    distance(rolled(gears, time), rolled(gears, time + wait)) < 1e-6
  })
}

// Any shorter period would go into this one a whole number of times.
test "nested wheels don't repeat themselves sooner" (nested: [SmallStage; 2]) {
  gears = train(nested)
  period = as_float(gears.curve().period)
  expect repeats_after(gears, period)
  for parts in 2..200 { expect not repeats_after(gears, period / F64(parts)) }
}

test "a nested wheel lengthens the period only if its own spin shows" {
  // The arms' speeds are 1, -5/3, -2/3 and -31/15.
  (pen_offset, period) = each((2.0, 15), (0.0, 3))
  stages: List<Stage> = [
    Stage { track: :inside(96), wheel: 36, pen_offset: 20.0 },
    Stage { track: :inside(28), wheel: 20, pen_offset },
  ]

  expect Gears { stages }.curve().period == Ratio(period)
}

test "a radius per tooth of 0 or less is an ordinary length" {
  gears = Gears { ..pair(:inside(96), 36, 20.0), radius_per_tooth: each(0.0, -0.5) }
  curve = gears.curve()
  expect distance(curve.point_at(0.3), rolled(gears, 0.3 * as_float(curve.period))) < 1e-9
}

test "a long train of gears has its pen in the right place" {
  (count, fraction, x, y) = each(
    (10, 0.5, -95.0, 0.0),
    (10, 0.25, -55.0, -52.0),
    (10, -0.75, -55.0, -52.0),
    (10, 0.7, 13.1831670, -2.6391865),
    (9, 0.5, -23.0, 0.0),
    (8, 0.7, 38.5803047, -42.0098147),
  )

  expect distance(long_train(count).curve().point_at(fraction), point(x, y)) <= 1e-6
}

// test/limits.stet tries to trace it.
test "a curve that's too long to trace still has its period, symmetry and points" {
  gears = long_train(4)
  curve = gears.curve()
  expect curve.period == Ratio(9_721_631) and curve.symmetry == :order(1)
  expect distance(curve.point_at(0.25), pen_at(gears.arms(), 9_721_631.0 / 4)) < 1e-5
}
