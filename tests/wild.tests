// Any numbers at all are either refused or give a finite answer, and never a panic or a hang.

import guilloche {
  Arm, Band, Curve, Frame, Gears, Outline, Petals, Point, Problem, Ratio, Stage, Track,
}
import ./inputs { star }
import ./model { SmallArm, arm, arms_of, filled_in, pair, point, stay_between, stay_near_any }

fn is_drawable(polyline: [Point]) -> Bool {
  polyline.all(p => p.is_finite()) and polyline.size > 2 and polyline.first() == polyline.last()
}

fn draws_or_refuses(curve: Curve, tolerance: F64) -> Bool {
  frame = Frame.around(Outline.circle(1.0, 5), Outline.circle(3.0, 7))
  traced: List<List<Point>> = ([curve.trace(tolerance, max_points: 2000)]) catch _ { [] }
  band = Band.weave(curve, frame, 2, tolerance, max_points: 4000) catch _ { Band { strands: [] } }
  pinned = Band.weave(curve, frame, 1, tolerance, 4000, :count(3), [
    point(1.0, 2.0),
    point(0.0, 0.0),
  ]) catch _ {
    Band { strands: [] }
  }

  (traced + band.strands + pinned.strands).all(polyline => is_drawable(polyline))
}

test "any arms are drawn or refused" (given: [(F64, Int, Int, F64)], tolerance: F64) {
  curve = Curve(given.map(((length, top, bottom, start_degrees)) => {
    Arm { length, speed: Ratio(top, bottom), start_degrees }
  })) catch _ {
    return
  }

  expect draws_or_refuses(curve, tolerance)
}

type Exponent = Int where -1074 <= it <= 1023
type Shrink = Int where 0 <= it <= 60

test "arms of very different sizes are drawn or refused" (
  size: Exponent,
  given: [(Shrink, i8, u8); 3],
  fineness: Shrink,
) {
  arms = given.map(((shrink, speed, degrees)) => {
    Arm { length: 1.0.ldexp(size - shrink), speed: Ratio(speed), start_degrees: F64(degrees) }
  })

  curve = Curve(arms) catch _ { return }
  expect draws_or_refuses(curve, 1.0.ldexp(each(size, 0) - fineness))
}

test "any gears are drawn or refused" (
  given: [(Track, Int, F64)],
  radius_per_tooth: F64,
  tolerance: F64,
) {
  stages = given.map(((track, wheel, pen_offset)) => Stage { track, wheel, pen_offset })
  curve = Gears { stages, radius_per_tooth }.curve() catch _ { return }
  expect draws_or_refuses(curve, tolerance)
}

test "a curve is drawn or refused after any stretches" (
  others: [SmallArm; 3],
  given: [(F64, F64); 2],
  tolerance: F64,
) {
  var curve = Curve(arms_of(others))
  for (x, y) in given {
    curve = curve.stretched(x.abs(), y.abs()) catch _ { continue }
    expect curve.point_at(0.3).is_finite() and draws_or_refuses(curve, tolerance)
  }
}

test "an oval is drawn however thin it is, at any size" {
  curve = each(
    Curve([arm(1.0, 1, 17.0)]),
    star(),
    pair(:inside(5), 2, 3.0).curve(),  // It goes through its center.
  )

  long = each(1e-200, 1.0, 1e300)
  short = long * each(1e-3, 1e-9, 1e-12, 1e-13, 3e-14, 1e-14, 1e-16, 1e-100)
  oval = each(curve.stretched(long, short), curve.stretched(short, long))
  expect is_drawable(oval.trace(0.01 * long))

  (inner, outer) = (Outline.circle(1.0, 5), Outline.circle(3.0, 7))
  pins: List<Point> = each([], [outer.points[2]])
  band = Band.weave(oval, Frame.around(inner, outer), 1, 0.01, pins: pins)
  expect stay_near_any(pins, band.strands, 0.02)
  expect band.strands.all(
    strand => is_drawable(strand) and stay_between(filled_in(strand), inner, outer)
  )
}

test "a swing that's squeezed along its own line is drawn or refused" (shrink: Shrink) {
  swing = Curve([arm(2.0, 1), arm(2.0, -1), arm(1.0, 4), arm(1.0, -4)])
  expect draws_or_refuses(swing.stretched(1.0.ldexp(-shrink), 1.0), 0.1)
}

test "outlines of any size, anywhere, take a band or are refused" (
  size: Exponent,
  hole: Shrink,
  offset: Shrink,
  by_rays: Bool,
) {
  center = point(1.0.ldexp(size + offset - 10), 0.0)
  shape = Outline.scalloped(1.0, 0.2, 3, 4).points
  inner = Outline { points: shape.map(p => center + p * 0.9.ldexp(size - hole)) }
  outer = Outline { points: shape.map(p => center + p * 1.0.ldexp(size)) }
  frame = {
    if by_rays { Frame.around(inner, outer, center) } else { Frame.point_to_point(inner, outer) }
  } catch _ {
    return
  }

  band = Band.weave(pair(:inside(5), 2, 1.0).curve(), frame, 1, frame.width)
  expect is_drawable(band.strands[0])

  pins = outer.points + [center, point(F64.max_value(), 0.0)]
  pinned = Band.weave(
    pair(:inside(5), 2, 1.0).curve(),
    frame,
    1,
    frame.width,
    petals: :count(15),
    pins: pins,
  )
  expect is_drawable(pinned.strands[0])
}

test "any petals and pins give a band between its outlines, or are refused" (
  petals: Petals,
  given: [(F64, F64)],
) {
  (inner, outer) = (Outline.rectangle(30.0, 10.0, 4.0, 2), Outline.rectangle(40.0, 20.0, 0.0, 2))
  (curve, frame) = (pair(:inside(5), 2, 3.0).curve(), Frame.point_to_point(inner, outer))
  pins = given.map(((x, y)) => point(x, y))
  band = Band.weave(
    curve,
    frame,
    2,
    0.1,
    20_000,
    each(petals, :spacing(20.0)),
    each(pins, pins.filter(pin => pin.is_finite())),
  ) catch problem {
    expect problem != :impossible_shape
    return
  }

  expect band.strands.all(
    strand => is_drawable(strand) and stay_between(filled_in(strand), inner, outer)
  )
}

fn is_finite_or_refused(make: fn() -> List<Point> fails Problem) -> Bool {
  points = make() catch _ { return true }
  points.all(p => p.is_finite())
}

test "a fraction of 0/0 doesn't give a point that isn't a number" {
  curve = pair(:inside(5), 2, 1.0).curve()
  expect is_finite_or_refused(() => [curve.point_at(F64.nan())])
}

test "point_at and the outlines' shapes give finite points or refuse, for any numbers" (
  drawn: [F64; 2],
) {
  a = each(drawn[0], F64.max_value(), F64.infinity())
  b = each(drawn[1], F64.max_value() / 2, F64.nan())
  curve = pair(:inside(5), 2, 1.0).curve()
  frame = Frame.around(Outline.circle(1.0, 5), Outline.circle(9.0, 7))
  expect is_finite_or_refused(() => [curve.point_at(a)])
  expect is_finite_or_refused(() => [frame.point_at(a, b)])
  expect is_finite_or_refused(() => Outline.circle(a, 5).points)
  expect is_finite_or_refused(() => Outline.ellipse(a, b, 5).points)
  expect is_finite_or_refused(() => Outline.scalloped(a, b, 3, 2).points)
  expect is_finite_or_refused(() => Outline.rectangle(a, a, b, 2).points)
}

type Nudge = Int where -4 <= it <= 4

fn bent_square(half: Int, nudges: [(Nudge, Nudge); 4]) -> Outline {
  corners = [(half, half), (-half, half), (-half, -half), (half, -half)]
  Outline {
    points: List.filled_by(
      4,
      i => point(F64(corners[i].0 + nudges[i].0), F64(corners[i].1 + nudges[i].1)),
    ),
  }
}

// On a small grid, corners often lie on edges and edges on rays.
test "outlines that are accepted hold their band" (
  inside: [(Nudge, Nudge); 4],
  outside: [(Nudge, Nudge); 4],
  by_rays: Bool,
) {
  (inner, outer) = (bent_square(3, inside), bent_square(6, outside))
  frame = {
    if by_rays { Frame.around(inner, outer) } else { Frame.point_to_point(inner, outer) }
  } catch _ {
    return
  }

  band = Band.weave(pair(:inside(11), 3, 4.0).curve(), frame, 2, 0.1)
  expect band.strands.all(strand => stay_between(filled_in(strand), inner, outer))
}
