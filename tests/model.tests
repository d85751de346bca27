// Slow, plain versions of what the package computes, which call none of its geometry, and small
// inputs to compare the two on.

import guilloche { Arm, Gears, Outline, Point, Ratio, Stage, Track }
import math { tau }

pub fn point(x: F64, y: F64) -> Point { Point { x, y } }

pub fn distance(a: Point, b: Point) -> F64 { (a.x - b.x).hypot(a.y - b.y) }

pub fn turned(p: Point, turns: F64) -> Point {
  (cos, sin) = ((tau * turns).cos(), (tau * turns).sin())
  point(p.x * cos - p.y * sin, p.x * sin + p.y * cos)
}

pub fn as_float(ratio: Ratio) -> F64 { F64(ratio.numerator) / F64(ratio.denominator) }

// Where the pen is after some turns of the drive.
pub fn pen_at(arms: [Arm], turns: F64) -> Point {
  var pen = point(0.0, 0.0)
  for arm in arms {
    pen += turned(point(arm.length, 0.0), arm.start_degrees / 360 + as_float(arm.speed) * turns)
  }

  pen
}

// Arms that draw the stretched curve. Each turning arm is shared out with its mirror image in the x
// axis, so that the two add up along x and work against each other along y.
pub fn stretched(arms: [Arm], x: F64, y: F64) -> List<Arm> {
  var shares = arms.filter(arm => arm.speed.numerator == 0)
  for arm in arms.filter(arm => arm.speed.numerator != 0) {
    shares.push(Arm { ..arm, length: arm.length * (x + y) / 2 })
    shares.push(Arm {
      length: arm.length * (x - y) / 2,
      speed: Ratio(-arm.speed.numerator, arm.speed.denominator),
      start_degrees: -arm.start_degrees,
    })
  }

  shares
}

pub type Tenths = Int where 1 <= it <= 30

pub fn factors(tenths: [Tenths; 2]) -> (F64, F64) { (F64(tenths[0]) / 10, F64(tenths[1]) / 10) }

pub type Numerator = Int where -9 <= it <= 9
pub type Denominator = Int where 1 <= it <= 3
pub type Length = Int where 0 <= it <= 20
pub data SmallArm { length: Length, top: Numerator, bottom: Denominator, degrees: i16 }

// The first arm has a length that the others can't cancel, so the pen always moves.
pub fn arms_of(others: [SmallArm; 3]) -> List<Arm> {
  [Arm { length: 10.1, speed: Ratio(1) }] + others.map(arm => {
    Arm {
      length: F64(arm.length),
      speed: Ratio(arm.top, arm.bottom),
      start_degrees: F64(arm.degrees),
    }
  })
}

pub fn arm(length: F64, speed: Int, start_degrees: F64 = 0.0) -> Arm {
  Arm { length, speed: Ratio(speed), start_degrees }
}

pub fn distance_to_segment(p: Point, a: Point, b: Point) -> F64 {
  span = b - a
  share = if a == b { 0.0 } else { ((p - a).dot(span) / span.dot(span)).clamp(0.0, 1.0) }
  (p - a - span * share).length()
}

pub fn stay_near(points: [Point], polyline: [Point], limit: F64) -> Bool {
  stay_near_any(points, [polyline], limit)
}

// Whether every point is near one of the polylines. Each search spreads out both ways from the
// segment that matched last.
pub fn stay_near_any(points: [Point], polylines: [List<Point>], limit: F64) -> Bool {
  segments = polylines.flat_map(line => List.filled_by(line.size - 1, i => (line[i], line[i + 1])))
  var at = 0
  for p in points {
    var tried = 0
    while not (distance_to_segment(p, segments[at].0, segments[at].1) <= limit) {
      tried += 1
      if tried == segments.size { return false }
      at = (if tried % 2 == 1 { at + tried } else { at - tried }).floor_mod(segments.size)
    }
  }

  true
}

// The polyline's points, with more along each segment.
pub fn filled_in(polyline: [Point]) -> List<Point> {
  List.filled_by((polyline.size - 1) * 4, i => {
    polyline[i / 4].mix(polyline[i / 4 + 1], F64(i % 4) / 4)
  })
}

pub fn segment_lengths(polyline: [Point]) -> List<F64> {
  List.filled_by(polyline.size - 1, i => distance(polyline[i], polyline[i + 1]))
}

pub fn pair(track: Track, wheel: Int, pen_offset: F64) -> Gears {
  Gears { stages: [Stage { track, wheel, pen_offset }] }
}

pub fn polygon(corners: [(Int, Int)]) -> Outline {
  Outline { points: corners.map(((x, y)) => point(F64(x), F64(y))) }
}

// The outline, turned about the origin and then moved.
pub fn placed(outline: Outline, turns: F64, offset: Point) -> Outline {
  Outline { points: outline.points.map(p => turned(p, turns) + offset) }
}

pub type Radius = Int where 1 <= it <= 30

pub fn jagged(radii: [Radius], more: F64, turns: F64) -> Outline {
  points = List.filled_by(
    radii.size,
    i => turned(point(more + F64(radii[i]), 0.0), turns + F64(i) / F64(radii.size)),
  )
  Outline { points }
}

// The inner and outer outlines of a border round a U, which no center sees all of.
pub fn horseshoe() -> (Outline, Outline) {
  (
    polygon([(2, 2), (28, 2), (28, 28), (22, 28), (22, 8), (8, 8), (8, 28), (2, 28)]),
    polygon([(0, 0), (30, 0), (30, 30), (20, 30), (20, 10), (10, 10), (10, 30), (0, 30)]),
  )
}

pub fn closed(outline: Outline) -> List<Point> { outline.points + [outline.points[0]] }

// Counts the edges that a ray to the right crosses.
fn is_inside(p: Point, edge: [Point]) -> Bool {
  var inside = false
  for i in 1..edge.size {
    (a, b) = (edge[i - 1], edge[i])
    if (a.y > p.y) != (b.y > p.y) and p.x < a.x + (p.y - a.y) / (b.y - a.y) * (b.x - a.x) {
      inside = not inside
    }
  }

  inside
}

pub fn stay_between(points: [Point], inner: Outline, outer: Outline) -> Bool {
  (hole, rim) = (closed(inner), closed(outer))
  stay_near(points.filter(p => is_inside(p, hole)), hole, 1e-9)
    and stay_near(points.filter(p => not is_inside(p, rim)), rim, 1e-9)
}
