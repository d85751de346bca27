// Where pins put a band's tips, and how the sections between them share its petals.

import guilloche { Band, Frame, Gears, Outline, Petals, Point, Stage }
import ./checks { has_even_tips, refusal, strands_of, weave }
import ./inputs { border, corners, dotted, ring, star }
import ./model { closed, distance, placed, point, polygon, stay_near_any, turned }

fn pinned_border(petals: Petals) -> Band { weave(border(), 3, petals, corners(140.5, 97.0)) }

fn is_mirrored_in_both_axes(band: Band) -> Bool {
  [point(-1.0, 1.0), point(1.0, -1.0)].all(flip => {
    stay_near_any(band.strands.flatten().map(p => p * flip), band.strands, 0.02)
  })
}

test "a pinned border has a tip at each corner, and is its own mirror image" {
  band = pinned_border(:spacing(12.0))
  expect band.gaps == [21, 14, 21, 14]
  expect stay_near_any(corners(132.885, 89.385), strands_of(band, 0), 0.001)
  expect is_mirrored_in_both_axes(band)
}

test "the order in which pins are given doesn't matter" {
  petals = each(Petals.own, :count(4), :count(71), :count(72), :spacing(12.0), :spacing(1000.0))
  pins = each([3, 1, 0, 2], [2, 1, 0, 3]).map(i => corners(140.5, 97.0)[i])
  expect weave(border(), 3, petals, pins) == pinned_border(petals)
}

test "each section has at least one gap, and the widest gets the next" {
  expect pinned_border(:spacing(1000.0)).gaps == [1, 1, 1, 1]
  expect pinned_border(:count(4)).gaps == [1, 1, 1, 1]
  expect pinned_border(:count(71)).gaps == [22, 14, 21, 14]
  expect pinned_border(:own).gaps == [2, 2, 2, 2]

  band = pinned_border(:count(72))
  expect band.gaps == [22, 14, 22, 14] and band.strands.size == 9 and band.strands_per_copy == 3
}

test "a count below the number of sections is refused, even if it's the curve's own" {
  expect refusal(() => pinned_border(:count(3)))
    == "a count of 3 is too few for 4 stretches between pins, which need a petal each"
  expect pinned_border(:count(0)) fails :too_few_petals(0)
  expect weave(ring(), 1, :own, Outline.circle(30.0, 9).points) fails :fewer_petals_than_stretches(
    8,
    9,
  )
}

test "every point of a sharp outline may be a pin" {
  (radius, gaps) = each((0.0, [4, 2, 4, 2]), (4.0, [3, 1, 3, 1]))
  outer = Outline.rectangle(40.0, 20.0)
  frame = Frame.point_to_point(Outline.rectangle(30.0, 10.0, radius), outer)
  band = weave(frame, 1, :spacing(10.0), outer.points)
  expect band.gaps == gaps
  expect stay_near_any(corners(20.0, 10.0), band.strands, 1e-9) and is_mirrored_in_both_axes(band)
}

test "one pin turns the band, wherever the wheel starts" {
  stage = Stage { track: :inside(96), wheel: 36, pen_offset: 20.0, start_degrees: each(0.0, 25.0) }
  (pin, degrees) = each((point(0.0, 100.0), 90.0), (point(0.0, 0.0), 0.5))
  band =
    Band.weave(Gears { stages: [stage] }.curve(), ring(), 1, 0.01, petals: :count(5), pins: [pin])
  expect band.gaps == [5] and has_even_tips(band.strands, 5, degrees)
}

test "sections are numbered from a pin that's at the frame's start, give or take rounding" {
  (y, gaps) = each((0.0, [2, 6]), (-1e-14, [2, 6]), (-1e-6, [6, 2]))
  expect weave(ring(), 1, :own, [point(0.0, 30.0), point(30.0, y)]).gaps == gaps
}

test "a pin that isn't finite is refused" {
  pin = each(point(F64.nan(), 0.0), point(1.0, -F64.infinity()))
  expect refusal(() => weave(ring(), 1, :own, [point(1.0, 1.0), pin]))
    == "the pin at ({pin.x}, {pin.y}) isn't finite"
}

test "a pinned band is held to max_points" {
  expect pinned_border(
    each(Petals.count(Int.max_value()), :spacing(1e-300), :spacing(5e-17))
  ) fails :too_many_points(10_000_000)

  (size, pins) = (pinned_border(:count(72)).strands.flatten().size, corners(140.5, 97.0))
  expect Band.weave(star(), border(), 3, 0.01, size, :count(72), pins) succeeds
  expect Band.weave(star(), border(), 3, 0.01, size - 1, :count(72), pins) fails :too_many_points(_)
}

test "a pin that all but lies on another's place gets no petal of its own" {
  (extra, gaps): (Point, List<Int>) =
    each((point(132.88, 89.38), [21, 14, 21, 14]), (point(140.5, 98.0), [1, 21, 14, 21, 14]))
  expect weave(border(), 3, :spacing(12.0), corners(140.5, 97.0) + [extra]).gaps == gaps
}

test "nearness is to the last place that was kept, and across the frame's start" {
  expect weave(ring(), 1, :own, [point(30.0, 0.0), point(30.0, -0.004)]).gaps == [8]
  expect weave(ring(), 1, :own, [0.0, 0.006, 0.012].map(y => point(30.0, y))).gaps == [1, 7]
}

// The point that's this many tenths round a rectangle of 40 by 20, from its top right corner.
fn tenths_round(tenths: Int) -> Point {
  along = F64(tenths % 600) / 10
  p = if along <= 40.0 { point(20.0 - along, 10.0) } else { point(-20.0, 50.0 - along) }
  if tenths % 1200 < 600 { p } else { -p }
}

type Nudge = Int where -8 <= it <= 8
type Nearness = Int where 1 <= it <= 6
type Cluster = List<Nudge> where it.size <= 6

// The frame lingers on each corner, and may start before the middle of the first or after it.
test "places are dropped as they would be in exact arithmetic, and each has a tip near it" (
  at_start: Cluster,
  at_corner: Cluster,
  nearness: Nearness,
  starts_late: Bool,
  degrees: u8,
) {
  (skipped, turns) = (if starts_late { 3 } else { 1 }, F64(degrees) / 360)
  [inner, outer] = [Outline.rectangle(30.0, 10.0, 4.0, 4), Outline.rectangle(40.0, 20.0, 0.0, 4)]
      .map(shape => Outline { points: shape.points[skipped..] + shape.points[..skipped] })
      .map(shape => placed(shape, turns, point(0.0, 0.0)))
    else panic("there are two")
  var marks: List<Int> = [801]
  for nudge in at_corner { marks.push(400 + nudge) }
  for nudge in at_start {
    marks.push(if nudge < 0 or (nudge == 0 and starts_late) { 1200 + nudge } else { nudge })
  }

  var kept = List<Int>()
  for mark in marks.sorted() {
    if kept.all(earlier => mark - earlier > nearness) { kept.push(mark) }
  }

  if kept.size > 1 and kept[0] + 1200 - kept[kept.size - 1] <= nearness { _ = kept.pop() }

  (frame, tolerance) = (Frame.point_to_point(inner, outer), F64(nearness) / 10)
  pins = marks.map(mark => turned(tenths_round(mark), turns))
  fewer = kept.map(mark => turned(tenths_round(mark), turns))
  band = Band.weave(star(), frame, 1, tolerance, petals: :spacing(30.0), pins: pins)
  expect band.gaps.size == kept.size and stay_near_any(fewer, band.strands, 1e-9)
  expect band == Band.weave(star(), frame, 1, tolerance, petals: :spacing(30.0), pins: fewer)

  tips = band.strands.flatten().filter(p => stay_near_any([p], [closed(outer)], 1e-9))
  expect pins.all(pin => tips.any(tip => distance(pin, tip) <= 2 * tolerance))
}

test "places on either side of a narrow spike aren't near along the outline" {
  outer = polygon([(9, -9), (9, -1), (90, 0), (9, 1), (9, 9), (-9, 9), (-9, -9)])
  frame = Frame.around(Outline.circle(5.0, 7), outer)
  pins = [point(89.0, 0.02), point(89.0, -0.02)]
  expect Band.weave(star(), frame, 1, 0.1, pins: pins).gaps == [7, 1]
}

test "a tolerance that's too fine is refused as such, however often a pin is repeated" {
  pins = List.filled(9, point(30.0, 1.0))
  tolerance = each(0.0, -1.0, F64.nan())
  expect Band.weave(star(), ring(), 1, tolerance, pins: pins) fails :tolerance_too_fine(_)
}

test "a tolerance that's longer than the outline leaves just the first place" {
  pins = corners(30.0, 30.0).reversed()
  band = Band.weave(star(), ring(), 1, each(1000.0, F64.infinity()), pins: pins)
  expect band.gaps == [8] and has_even_tips(band.strands, 8, 45.0)
}

test "gaps are listed the way that angles grow, even if both outlines run the other way" {
  frame = Frame.point_to_point(
    polygon([(15, 5), (15, -5), (-15, -5), (-15, 5)]),
    polygon([(20, 10), (20, -10), (-20, -10), (-20, 10)]),
  )

  expect weave(frame, 1, :spacing(10.0), corners(20.0, 10.0).reversed()).gaps == [4, 2, 4, 2]
}

test "an oval's own count is too few for four pins, which the round curve takes" {
  pins = [point(30.0, 0.0), point(0.0, 30.0), point(-30.0, 0.0), point(0.0, -30.0)]
  expect weave(ring(), 1, :own, pins).gaps == [2, 2, 2, 2]

  oval = star().stretched(1.0, 0.999)
  expect refusal(() => Band.weave(oval, ring(), 1, 0.01, pins: pins))
    == "a count of 2 is too few for 4 stretches between pins, which need a petal each"
  expect Band.weave(oval, ring(), 1, 0.01, petals: :count(6), pins: pins).gaps == [2, 2, 1, 1]
}

// The round end and the reversed corner both end on their first points, so a pair is left out.
test "a round-ended outline in a sharp one that runs the other way has its corners out of step" {
  (radius, is_reversed, gaps) = each(
    (81.0, false, [21, 13, 21, 13]),
    (81.0, true, [19, 15, 19, 15]),
    (80.999, false, [21, 13, 21, 13]),
    (80.999, true, [21, 13, 21, 13]),
  )

  var outer = Outline.rectangle(281.0, 194.0)
  if is_reversed { outer.points[1..].reverse() }
  frame = Frame.point_to_point(Outline.rectangle(249.0, 162.0, radius), outer)
  expect weave(frame, 1, :spacing(12.0), corners(140.5, 97.0)).gaps == gaps
}

test "moving a frame and its pins moves the band likewise" {
  center = point(100.0, -50.0)
  (inner, outer) = (Outline.circle(20.0), Outline.circle(30.0))
  frame = Frame.around(placed(inner, 0.0, center), placed(outer, 0.0, center), center)
  band = weave(frame, 2, :count(12), [point(130.0, -50.0), point(100.0, -20.0)])
  expect band.gaps == [3, 9] and band.strands_per_copy == 3 and band.strands.size == 6

  unmoved = weave(ring(), 2, :count(12), [point(30.0, 0.0), point(0.0, 30.0)])
  for i, strand in band.strands {
    expected = unmoved.strands[i].map(p => p + center)
    expect stay_near_any(strand, [expected], 0.02) and stay_near_any(expected, [strand], 0.02)
  }
}

test "a finely dotted square border takes pins at its corners" {
  outer = corners(60.0, 60.0)
  frame = Frame.point_to_point(dotted(corners(50.0, 50.0), 20_000), dotted(outer, 20_000))
  band = weave(frame, 1, :spacing(12.0), outer)
  expect band.gaps == [9, 9, 9, 9] and stay_near_any(outer, band.strands, 1e-6)
  expect weave(frame, 1, :spacing(12.0), [point(-60.0, -60.0)]).gaps == [37]
}

test "a finely dotted oblong border takes pins at its corners" {
  set_time_limit(120s)
  (outer, dots) = (corners(140.5, 97.0), each(1, 50_000, 75_000))
  frame = Frame.point_to_point(dotted(corners(124.5, 81.0), dots), dotted(outer, dots))
  expect weave(frame, 1, :spacing(12.0), outer).gaps == [22, 15, 22, 15]
}
