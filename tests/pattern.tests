// Compares bands of any count, pinned or not, with a plain model. The model draws one petal in each
// gap, and knows nothing of which strand that's on.

import guilloche { Arm, Band, Curve, Frame, Outline, Point }
import ./checks { laps_along_the_inside, strands_of }
import ./ladder { Polar, polar_at }
import ./model {
  Radius, SmallArm, Tenths, arm, arms_of, as_float, distance, factors, filled_in, jagged, pair,
  point, stay_between, stay_near, stay_near_any, stretched,
}

// How many laps along the frame something is, if it's this many gaps on from the first place.
fn along(position: F64, places: [F64], gaps: [Int]) -> F64 {
  var left = position.floor_mod(F64(gaps.sum())), i = 0
  while left > F64(gaps[i]) {
    left -= F64(gaps[i])
    i += 1
  }

  end = if i + 1 < places.size { places[i + 1] } else { places[0] + 1.0 }
  places[i] + (end - places[i]) * left / F64(gaps[i])
}

// The same path, with an angle that counts whole turns too.
fn unwrapped(take path: List<Polar>) -> List<Polar> {
  for i in 1..path.size { path[i].angle += (path[i - 1].angle - path[i].angle).round() }
  path
}

// The angles at which the pen is furthest out, found by closing in on each peak of its path.
fn tip_angles(arms: [Arm], path: [Polar]) -> List<F64> {
  turning = arms.filter(one => one.speed.numerator != 0)
  var peaks = List<Polar>()
  for i, at in path {
    (before, after) = (path[max(i - 1, 0)], path[min(i + 1, path.size - 1)])
    if at.radius < max(before.radius, after.radius) { continue }
    var best = at
    for halvings in 1..40 {
      for side in [-1.0, 1.0] {
        next = polar_at(turning, best.time + side * (after.time - before.time).ldexp(-halvings))
        if next.radius > best.radius { best = next }
      }
    }

    peaks.push(best)
  }

  peaks
    .filter(peak => peaks.all(other => other.radius < peak.radius + 1e-9))
    .map(peak => peak.angle)
}

// The segments that don't lie along the inner outline, where the model only jumps.
fn off_the_edge(lines: [List<Point>], edge: [Point]) -> List<List<Point>> {
  lines
    .flat_map(line => List.filled_by(line.size - 1, i => copy line[i..i + 2]))
    .filter(ends => not stay_near(ends, edge, 1e-6))
}

fn draws_each_once(
  strands: [List<Point>],
  petals: [List<Point>],
  edge: [Point],
  tolerance: F64,
) -> Bool {
  (drawn, expected) = (off_the_edge(strands, edge), off_the_edge(petals, edge))
  length = expected.sum(ends => distance(ends[0], ends[1]))
  stay_near_any(petals.flatten(), strands, 2 * tolerance)
    and stay_near_any(drawn.flat_map(ends => filled_in(ends)), petals, 2 * tolerance)
    and drawn.sum(ends => distance(ends[0], ends[1])) < length * (1.0 + 0.25 / F64(petals.size))
}

// The pins are at these places, which are in order. The copies share out `spread` of a gap.
data Order { copies: Int, count: Int, places: List<F64>, tolerance: F64, spread: F64 = 1.0 }

fn spread_of(round: Curve, oval: Curve) -> F64 {
  match (round.symmetry, oval.symmetry) {
    (:order(n), :order(m)) if m < n => F64(m) / F64(n)
    else => 1.0
  }
}

fn matches_model(curve: Curve, arms: [Arm], inner: Outline, outer: Outline, order: Order) -> Bool {
  Order { copies, count, places, tolerance, spread } = order
  model = ladder.by_rays(inner, outer)
  :order(own) = curve.symmetry else panic("a circle can't be woven")
  pins = places.reversed().map(place => model.point_at(place, 1.0))
  band = Band.weave(
    curve,
    Frame.around(inner, outer),
    copies,
    tolerance,
    petals: :count(count),
    pins: pins,
  )
  if band.gaps.sum() != count { return false }
  kept = model.kept(places, tolerance)
  tips = kept.map(place => model.point_at(place, 1.0))
  if band.gaps.size != max(kept.size, 1) { return false }
  if not stay_near_any(tips, strands_of(band, 0), 1e-6) { return false }
  if not pins.all(pin => tips.any(tip => distance(pin, tip) <= 2 * tolerance)) { return false }
  if not band.strands.all(strand => stay_between(filled_in(strand), inner, outer)) { return false }

  magnified = max(F64(own) / F64(band.gaps.min() else panic("there's a section")), 1.0)
  path = unwrapped(model.unroll(arms, as_float(curve.period) / F64(own), tolerance / magnified))
  starts: List<F64> = if pins.is_empty() { [0.0] } else { kept }
  anchors: List<F64> = if pins.is_empty() { [0.0] } else { tip_angles(arms, path) }
  anchors.any(anchor => List.filled_by(copies, i => i).all(number => {
    petals = List.filled_by(count, petal => {
      shift = F64(petal) + spread * F64(number) / F64(copies)
      moved = path.map(at => {
        Polar { ..at, angle: along((at.angle - anchor) * F64(own) + shift, starts, band.gaps) }
      })

      model.strand(moved, 0.0)
    })

    draws_each_once(strands_of(band, number), petals, model.inner, tolerance)
  }))
}

type Copies = Int where 1 <= it <= 3
type Spare = Int where 0 <= it <= 6
type Marks = List<u8> where it.size <= 3

test "a band is its curve's petal in every gap, to within twice the tolerance" (
  others: [SmallArm; 3],
  inside: [Radius; 3],
  outside: [Radius; 5],
  copies: Copies,
  marks: Marks,
  spare: Spare,
) {
  set_time_limit(120s)
  arms = arms_of(others)
  if Curve(arms).symmetry == :circle { return }
  places = Set.of(marks).keys().sorted().map(mark => F64(mark) / 256)
  order = Order { copies, count: max(places.size, 1) + spare, places, tolerance: 1.0 }
  expect matches_model(
    Curve(arms),
    arms,
    jagged(inside, 0.0, 0.0),
    jagged(outside, 40.0, 0.1),
    order,
  )
}

test "a band matches the model at a fine tolerance, however its gaps differ" {
  set_time_limit(120s)
  arms: List<Arm> = each(
    pair(:inside(96), 36, 20.0).arms(),
    pair(:inside(24), 1, 2.0).arms(),  // It has loops.
    pair(:inside(5), 2, -3.0).arms(),  // It starts at its center.
    [arm(10.0, 2, 25.0), arm(3.0, -5, 70.0), arm(2.0, 16, 10.0)],  // Its petals are lopsided.
    [arm(10.0, 1), arm(8.0, -1), arm(4.0, 2, 90.0), arm(4.0, -2, 90.0)],  // Its petal has two tips.
  )

  places: List<F64> = each([], [0.3], [0.1, 0.101, 0.35])
  order = Order { copies: 2, count: max(places.size, 1) + each(0, 3, 9), places, tolerance: 0.02 }
  expect matches_model(Curve(arms), arms, Outline.circle(10.0, 5), Outline.circle(15.0, 7), order)
}

test "a stretched curve's band is its petal in every gap, to within twice the tolerance" (
  others: [SmallArm; 3],
  tenths: [Tenths; 2],
  copies: Copies,
  marks: Marks,
  spare: Spare,
) {
  set_time_limit(120s)
  (arms, (x, y)) = (arms_of(others), factors(tenths))
  oval = Curve(arms).stretched(x, y)
  if oval.symmetry == :circle { return }
  places = Set.of(marks).keys().sorted().map(mark => F64(mark) / 256)
  spread = spread_of(Curve(arms), oval)
  order = Order { copies, count: max(places.size, 1) + spare, places, tolerance: 1.0, spread }
  (inner, outer) = (Outline.circle(10.0, 5), Outline.circle(40.0, 7))
  expect matches_model(oval, stretched(arms, x, y), inner, outer, order)
}

test "the band of a plump or thin oval matches the model at a fine tolerance" {
  set_time_limit(120s)
  arms: List<Arm> = each(
    [arm(1.0, -1, 20.0)],
    pair(:outside(96), 48, 20.0).arms(),
    pair(:inside(5), 2, -3.0).arms(),
    [arm(10.0, 3, 25.0), arm(3.0, -5, 70.0)],
  )

  (x, y) = each((1.0, 0.7), (0.1, 10.0))
  places: List<F64> = each([], [0.1, 0.35])
  oval = Curve(arms).stretched(x, y)
  spread = spread_of(Curve(arms), oval)
  order = Order { copies: 2, count: 2 + places.size, places, tolerance: 0.02, spread }
  (inner, outer) = (Outline.circle(10.0, 5), Outline.circle(15.0, 7))
  expect matches_model(oval, stretched(arms, x, y), inner, outer, order)
}

test "a run along the inner outline is narrowed or widened with its petal" {
  (own, count) = (each(2, 3, 8), each(1, 5, 12))
  pins: List<Point> = each([], [point(1.0, 9.0)])
  arms = [arm(1.0, 1, 20.0), arm(1.0, 1 - own, each(20.0, 200.0, 57.0))]
  laps = laps_along_the_inside(arms, :count(count), pins)

  // Each petal's run was half a lap, and is now own/count of that.
  expect laps.is_near(F64(own) / 2, 0.01 * F64(own))
}
