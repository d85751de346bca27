// Bands at their curve's own count, without pins.

import guilloche { Arm, Band, Curve, Frame, Outline, Point }
import ./checks { laps_along_the_inside, strands_of }
import ./inputs { ring, star }
import ./ladder { Ladder }
import ./model {
  Length, Radius, SmallArm, arm, arms_of, as_float, closed, filled_in, horseshoe, jagged, pair,
  pen_at, point, segment_lengths, stay_between, stay_near, stay_near_any, turned,
}

fn fills(band: Band, inner: Outline, outer: Outline) -> Bool {
  band.strands.all(strand => {
    stay_between(filled_in(strand), inner, outer)
      and [inner, outer].all(outline => strand.any(p => stay_near([p], closed(outline), 1e-9)))
      and strand.first() == strand.last()
      and segment_lengths(strand).all(length => length > 0.0)
  })
}

test "between the curve's own circles, the strands are evenly turned copies, each drawn once" {
  gears = pair(:inside(96), 36, 45.0)
  arms = gears.arms()
  path = List.filled_by(4001, i => pen_at(arms, 3 * F64(i) / 4000))
  band = Band.weave(gears.curve(), ring(15.0, 105.0), 5, 0.01)
  expect band.strands.size == 5
  for i, strand in band.strands {
    turned_back = strand.map(p => turned(p, -F64(i) / 40))
    expect stay_near(turned_back, path, 0.01) and stay_near(path, turned_back, 0.02)
    expect segment_lengths(strand).sum().is_near(segment_lengths(path).sum(), 0.5)
  }
}

// Whether each strand and the model's copy of that number are within twice the tolerance of each
// other, and the strand doesn't go over itself again. The model leaves out the runs along the inner
// outline.
fn matches_model(arms: [Arm], frame: Frame, model: Ladder, copies: Int, tolerance: F64) -> Bool {
  curve = Curve(arms)
  :order(petals) = curve.symmetry else panic("a circle can't be woven")
  path = model.unroll(arms, as_float(curve.period), tolerance)
  for i, strand in Band.weave(curve, frame, copies, tolerance).strands {
    expected = model.strand(path, F64(i) / F64(copies * petals))
    off_the_edge = filled_in(strand).filter(p => not stay_near([p], model.inner, 1e-9))
    if not stay_near(expected, strand, 2 * tolerance) { return false }
    if not stay_near(off_the_edge, expected, 2 * tolerance) { return false }
    if segment_lengths(off_the_edge).sum() > 1.25 * segment_lengths(expected).sum() { return false }
  }

  true
}

test "the copies share out the gap between petals, however many there are of either" {
  (inner, outer) = each(
    horseshoe(),
    (Outline.rectangle(50.0, 20.0, 0.0, 2), Outline.rectangle(60.0, 30.0, 5.0, 2)),
  )
  (frame, model) = (Frame.point_to_point(inner, outer), ladder.point_to_point(inner, outer))

  // These have 1, 2, 3, 7 and 24 petals.
  (gears, copies) = each(
    (pair(:outside(5), 5, 3.0), 4),
    (pair(:inside(6), 3, 1.0), 19),
    (pair(:outside(3), 2, 4.0), 3),
    (pair(:inside(7), 3, 6.0), 2),
    (pair(:inside(24), 1, 2.0), 5),
  )

  expect matches_model(gears.arms(), frame, model, copies, 0.05)
}

test "the second of two copies of a figure of eight lies on the first" {
  eight = Curve([arm(1.0, 1), arm(1.0, -1), arm(0.5, 2), arm(-0.5, -2)])
  expect eight.symmetry == :order(1)

  band = Band.weave(eight, ring(), 2, 0.01)
  off_the_edge = strands_of(band, 1).flatten().filter(p => p.length() > 20.01)
  expect not off_the_edge.is_empty() and stay_near_any(off_the_edge, strands_of(band, 0), 0.02)
}

type Copies = Int where 1 <= it <= 3

test "a band is its curve, evenly shifted, to within twice the tolerance" (
  others: [SmallArm; 3],
  inside: [Radius; 3],
  outside: [Radius; 5],
  degrees: u8,
  copies: Copies,
) {
  set_time_limit(120s)
  arms = arms_of(others)
  (inner, outer) = (jagged(inside, 0.0, 0.0), jagged(outside, 40.0, F64(degrees) / 360))
  if Curve(arms).symmetry == :circle { return }
  expect matches_model(arms, Frame.around(inner, outer), ladder.by_rays(inner, outer), copies, 1.0)
}

test "a band is within twice the tolerance where wide cells bend a nearly straight line" {
  (inner, outer) = (Outline.circle(1.0, sides: each(3, 12)), Outline.circle(10.0, sides: 12))
  arms = [arm(10.0, 1), arm(1.0, each(2, -2, 6), 40.0)]
  expect matches_model(arms, Frame.around(inner, outer), ladder.by_rays(inner, outer), 2, 0.003)
}

// Whether a strand is near the pen's fitted point all through one turn, and at these times above
// all. A pen that's at its center has no bearing, and so no one point.
fn follows_pen(arms: [Arm], times: [F64], tolerance: F64) -> Bool {
  (inner, outer) = (Outline.circle(20.0, 5), Outline.circle(40.0, 5))
  model = ladder.by_rays(inner, outer)
  path = model.unroll(arms, 1.0, 1.0) + times.map(time => ladder.polar_at(arms, time))
  fitted = model.strand(path, 0.0)
  strand = Band.weave(Curve(arms), Frame.around(inner, outer), 1, tolerance).strands[0]
  var expected = List<Point>()
  for i, at in path {
    if at.radius > 1e-9 { expected.push(fitted[i]) }
  }

  stay_near(expected, strand, 2 * tolerance)
}

// Two arms that swing the pen along a line at this angle. It turns back at `time`, and half a swing
// later.
fn swing(length: F64, speed: Int, degrees: F64, time: F64) -> List<Arm> {
  [speed, -speed].map(turns => arm(length, turns, degrees - 360 * time * F64(turns)))
}

test "a strand reaches the ends of an arc that the pen swings along" {
  arms = swing(10.0, 1, 0.0, 0.1259) + swing(9.0, 2, 5.0, 0.1259)
  expect follows_pen(arms, [0.1259, 0.6259], 0.002)
}

type Fineness = Int where 4 <= it <= 11

test "a strand reaches the tip of a hairpin, whenever the pen turns back" (
  others: [(Length, u8); 2],
  moment: u8,
  fineness: Fineness,
) {
  time = F64(moment) / 1009
  var arms = swing(10.0, 1, 0.0, time)
  for i, (length, degrees) in others { arms += swing(F64(length), i + 2, F64(degrees), time) }
  expect follows_pen(arms, [time, time + 0.5], 1.0.ldexp(-fineness))
}

test "a curve that starts at its own center still has each petal in its place" {
  (teeth, wheel) = each((5, 2), (7, 3), (2, 1), (3, 1), (96, 36), (12, 5))
  arms = pair(:inside(teeth), wheel, F64(wheel - teeth) * each(1.0, 1.0 + 1e-13)).arms()
  (inner, outer) = (Outline.circle(1.0, 5), Outline.circle(10.0, 7))
  expect matches_model(arms, Frame.around(inner, outer), ladder.by_rays(inner, outer), 2, 0.05)
}

test "a strand runs half a lap for each pass through the center, wherever the pen starts" {
  (petals, degrees) = (each(2, 3, 5, 8), each(0.0, 180.0, 90.0, 37.0))
  laps = laps_along_the_inside([arm(1.0, 1, 20.0), arm(1.0, 1 - petals, 20.0 + degrees)])
  expect laps.is_near(F64(petals) / 2, 0.01 * F64(petals))
}

test "a pen that only touches its center, at a cusp, makes no such run" {
  (turn, phase) = (each(0.0, 50.0, 140.0, 250.0), each(0.0, 180.0, 37.0))
  arms = [arm(1.0, 1, turn + phase), arm(-2.0, 2, turn + 2 * phase), arm(1.0, 3, turn + 3 * phase)]
  expect laps_along_the_inside(arms) < 0.01
}

test "two passes through the center in quick succession make two runs" {
  arms = [arm(1.0, 1, 100.6), arm(-1.99999, 2, 201.2), arm(1.0, 3, 301.8)]
  expect laps_along_the_inside(arms).is_near(1.0, 0.02)
}

type Closeness = Int where 3 <= it <= 16
data NearMiss { closeness: Closeness, is_on_left: Bool }

// With z going round the unit circle, the pen is at z (z - a) (z - b). So it comes as close to its
// center as z does to a or b.
fn arms_with_roots(a: Point, b: Point) -> List<Arm> {
  [(a.rotate(b), 1), (-(a + b), 2), (point(1.0, 0.0), 3)].map(((vector, speed)) => {
    arm(vector.length(), speed, vector.y.atan2(vector.x).to_degrees())
  })
}

test "a strand follows the pen past its center, however close and however soon again" (
  misses: [NearMiss; 2],
  degrees: u8,
  soon: Closeness,
) {
  var roots = List<Point>(), times = List<F64>()
  for i, miss in misses {
    (time, gap) = (F64(degrees) / 360 + F64(i).ldexp(-soon), 1.0.ldexp(-miss.closeness))
    roots.push(turned(point(if miss.is_on_left { 1.0 - gap } else { 1.0 + gap }, 0.0), time))
    for step in -8..=8 { times.push(time + gap * F64(step) / 16) }
  }

  expect follows_pen(arms_with_roots(roots[0], roots[1]), times, 0.1)
}

test "a strand follows the pen round a small loop that starts and ends at the center" {
  span = 1.0 / F64(each(32, 48, 64, 96, 100, 192))
  arms = arms_with_roots(point(1.0, 0.0), turned(point(1.0, 0.0), span))
  expect follows_pen(arms, [span / 2], 0.0005)
}

test "a band reaches both outlines and stays between them" (
  others: [SmallArm; 3],
  inside: [Radius; 5],
  outside: [Radius; 8],
  degrees: u8,
) {
  (inner, outer) = (jagged(inside, 0.0, 0.0), jagged(outside, 35.0, F64(degrees) / 360))
  (curve, frame) = (Curve(arms_of(others)), Frame.around(inner, outer))
  if curve.symmetry == :circle {
    expect Band.weave(curve, frame, 2, 1.0) fails :curve_is_a_circle
  } else {
    expect fills(Band.weave(curve, frame, 2, 1.0), inner, outer)
  }
}

test "a band fills its frame round sharp corners, with cusps, and with a pen through the center" {
  (inner, outer) = each(
    horseshoe(),
    (Outline.rectangle(50.0, 20.0, 0.0, 4), Outline.rectangle(60.0, 30.0, 5.0, 4)),
  )
  gears = each(
    pair(:inside(31), 3, 3.0),
    pair(:inside(2), 1, 1.0),
    pair(:inside(7), 3, -4.0),
    pair(:outside(1), 5, 9.0),
  )
  band =
    Band.weave(gears.curve(), Frame.point_to_point(inner, outer), 4, each(0.01, F64.infinity()))
  expect fills(band, inner, outer)
}

test "a strand is smooth, however much the curve is magnified" (others: [SmallArm; 3]) {
  curve = Curve(arms_of(others) + [arm(each(0.0, 1e5), 1)])
  frame = Frame.point_to_point(Outline.rectangle(50.0, 20.0), Outline.rectangle(70.0, 40.0))
  if curve.symmetry == :circle {
    expect Band.weave(curve, frame, 1, 0.1) fails :curve_is_a_circle
  } else {
    (coarse, fine) = (Band.weave(curve, frame, 1, 0.1), Band.weave(curve, frame, 1, 0.004))
    expect stay_near(fine.strands[0], coarse.strands[0], 0.2)
  }
}

test "a curve that's far from the origin isn't taken for a circle" {
  curve = Curve([arm(3.0, 1), arm(1.0, -4), arm(1e15, 0)])
  expect Band.weave(curve, ring(20.0, 40.0), 1, 0.001) succeeds
}

test "moving a curve doesn't change its band" (others: [SmallArm; 3], doublings: u8) {
  given = arms_of(others) + [arm(1.0, 10), arm(1.0.ldexp(doublings), 0)]

  // The still arms go last, so that the rest are added up in one order, to the last bit.
  arms = given.filter(one => one.speed.numerator != 0)
  moved = arms + given.filter(one => one.speed.numerator == 0)
  frame = Frame.around(Outline.circle(20.0, 5), Outline.circle(40.0, 5))
  expect Band.weave(Curve(moved), frame, 1, 0.5) == Band.weave(Curve(arms), frame, 1, 0.5)
}

test "the finest tolerance that a band offers is accepted" {
  (curve, frame) = (star(), ring(10.0, 20.0))
  finest = finest_band_tolerance(curve, frame)
  expect Band.weave(curve, frame, 1, finest, max_points: 1000) fails :too_many_points(1000)
}

test "a ripple that's nearly lost in rounding can't be woven to a fine tolerance" {
  curve = Curve([arm(1.0, 1), arm(1e-12, -4)])
  expect Band.weave(curve, ring(20.0, 40.0), 1, 0.001) fails :tolerance_too_fine(_)
}

type Faintness = Int where 24 <= it <= 45
type Petals = Int where 1 <= it <= 5

fn finest_band_tolerance(curve: Curve, frame: Frame) -> F64 {
  _ = Band.weave(curve, frame, 1, 0.0) catch :tolerance_too_fine(finest) { return finest }
  panic("no band can be woven exactly")
}

test "a band meets the tolerance that it offers, however faint its curve's ripple" (
  faintness: Faintness,
  petals: Petals,
  degrees: u8,
) {
  (inner, outer) = (Outline.circle(20.0, 5), Outline.circle(40.0, 5))
  (frame, model) = (Frame.around(inner, outer), ladder.by_rays(inner, outer))
  curve = Curve([arm(1.0, 1), arm(1.0.ldexp(-faintness), 1 + petals, F64(degrees))])
  tolerance = max(finest_band_tolerance(curve, frame), 1e-4)

  // So faint a ripple unrolls to a sine wave.
  expected = List.filled_by(997, i => {
    along = F64(i) / 997
    model.point_at(along, 0.5 + turned(point(0.5, 0.0), F64(petals) * along + F64(degrees) / 360).x)
  })

  expect stay_near(expected, Band.weave(curve, frame, 1, tolerance).strands[0], 2 * tolerance)
}

test "outlines so small that their lengths underflow are refused" {
  expect ring(2e-160, 4e-160) fails :impossible_shape
}

fn strand_in_units(unit: F64) -> List<Point> {
  frame = Frame.around(Outline.circle(2 * unit, 5), Outline.circle(4 * unit, 7))
  Band.weave(pair(:inside(5), 2, 1.0).curve(), frame, 1, 0.01 * unit).strands[0].map(p => p / unit)
}

test "a band is the same in any unit of length that's accepted" {
  expected = strand_in_units(1.0)
  for exponent in -1074..=1023 {
    strand = strand_in_units(1.0.ldexp(exponent)) catch _ {
      expect exponent.abs() > 450
      continue
    }

    expect strand.size == expected.size and stay_near(strand, expected, 1e-9)
  }
}

test "a band that can't be made is refused" {
  (curve, frame) = (star(), ring(10.0, 20.0))
  expect Band.weave(curve, frame, 0, 0.1) fails :too_few_copies(0)
  expect Band.weave(curve, frame, 3, each(0.0, -1.0, F64.nan())) fails :tolerance_too_fine(_)
  expect Band.weave(Curve([arm(1.0, 1)]), frame, 3, 0.1) fails :curve_is_a_circle

  size = Band.weave(curve, frame, 3, 0.1).strands.sum(strand => strand.size)
  expect Band.weave(curve, frame, 3, 0.1, max_points: size).strands.size == 3
  expect Band.weave(curve, frame, 3, 0.1, max_points: size - 1) fails :too_many_points(_)
}

test "a band whose samples would exceed max_points is refused" {
  curve = Curve([arm(1.0, 1), arm(0.5, each(5, 1 << 62))])
  expect Band.weave(curve, ring(85.0, 105.0), 1, 1e-9, 1000) fails :too_many_points(1000)
}
