// Which outlines make a frame, and where its points are.

import guilloche { Frame, Outline, Point }
import ./inputs { corners }
import ./ladder
import ./model { Radius, closed, distance, horseshoe, jagged, point, polygon, stay_near, turned }

test "a frame between circles is in polar coordinates, wherever its center is" {
  center = point(each(0.0, 500.0), 0.0)
  inner = Outline { points: Outline.circle(10.0).points.map(p => p + center).reversed() }
  outer = Outline { points: closed(Outline.circle(20.0, sides: 500)).map(p => p + center) }
  frame = Frame.around(inner, outer, center)
  for i in -20..40 {
    along = F64(i) / 17
    expect distance(frame.point_at(along, 0.25), center + turned(point(12.5, 0.0), along)) < 1e-3
  }
}

test "a frame's edges are its outlines" {
  (inner, outer) = (Outline.scalloped(10.0, 2.0, 7), Outline.rectangle(60.0, 30.0))
  frame = Frame.around(inner, outer)
  (across, outline) = each((0.0, inner), (1.0, outer))
  expect stay_near(
    List.filled_by(999, i => frame.point_at(F64(i) / 999, across)),
    closed(outline),
    1e-9,
  )
}

test "a frame is spaced by distance, and crossed in straight lines" (
  inside: [Radius; 5],
  outside: [Radius; 5],
  degrees: u8,
  by_rays: Bool,
) {
  turns = F64(degrees) / 360
  inner = jagged(inside, 0.0, if by_rays { 0.1 } else { turns })
  outer = jagged(outside, 40.0, turns)
  (frame, model) = if by_rays {
    (Frame.around(inner, outer), ladder.by_rays(inner, outer))
  } else {
    (Frame.point_to_point(inner, outer), ladder.point_to_point(inner, outer))
  }

  expect frame.length.is_near(model.length(), 1e-9) and frame.width.is_near(model.width(), 1e-9)
  for i in -20..40 {
    (along, across) = (F64(i) / 17, F64(i.floor_mod(7)) / 6)
    expect distance(frame.point_at(along, across), model.point_at(along, across)) < 1e-9
  }
}

test "a border is measured by distance from its first corner" {
  frame = Frame.point_to_point(Outline.rectangle(28.0, 8.0), Outline.rectangle(32.0, 12.0))
  expect frame.length == 80.0
  expect frame.point_at(0.0, 1.0) == point(16.0, 6.0)
  expect frame.point_at(15.0 / 80, 0.5) == point(0.0, 5.0)
  expect frame.point_at(35.0 / 80, 0.0) == point(-14.0, 0.0)
  expect frame.point_at(F64.nan(), 0.0) fails :not_finite
}

test "closed outlines that run opposite ways are joined straight across" {
  inner = Outline { points: closed(Outline.circle(1.0, sides: 12)).reversed() }
  outer = Outline { points: closed(Outline.circle(3.0, sides: 12)) }
  expect Frame.point_to_point(inner, outer).width.is_near(2.0, 1e-12)
}

type Ending = open | closed | closed_but_for_rounding

// The same polygon from the same first point.
fn respelled(outline: Outline, is_backward: Bool, ending: Ending) -> Outline {
  var points = copy outline.points
  if is_backward { points[1..].reverse() }
  match ending {
    :open => {}
    :closed => points.push(points[0])
    :closed_but_for_rounding => points.push(turned(points[0], 1.0))
  }

  Outline { points }
}

fn square(half: Int) -> Outline { Outline { points: corners(F64(half), F64(half)) } }

test "a closed square is joined to a plain one" {
  endings: (Ending, Ending) = each((:closed, :open), (:open, :closed))
  inner = respelled(square(5), each(false, true), endings.0)
  outer = respelled(square(8), each(false, true), endings.1)
  frame = Frame.point_to_point(inner, outer)
  expect frame.length == 52.0 and frame.point_at(0.25, 0.5) == point(-6.5, 6.5)
}

test "a frame is the same whichever way its outlines run, and whether or not they're closed" (
  inside: [Radius; 8],
  outside: [Radius; 8],
  are_backward: [Bool; 2],
  endings: [Ending; 2],
) {
  (inner, outer) = each(
    (jagged(inside, 0.0, 0.1), jagged(outside, 40.0, 0.1)),
    (Outline.rectangle(50.0, 20.0, 0.0, 2), Outline.rectangle(60.0, 30.0, 5.0, 2)),
  )

  hole = respelled(inner, are_backward[0], endings[0])
  rim = respelled(outer, are_backward[1], endings[1])
  for (frame, model) in [
    (Frame.point_to_point(hole, rim), ladder.point_to_point(inner, outer)),
    (Frame.around(hole, rim), ladder.by_rays(inner, outer)),
  ] {
    for i in 0..17 {
      along = F64(i) / 17
      expect distance(frame.point_at(along, 0.3), model.point_at(along, 0.3)) < 1e-9
    }
  }
}

fn are_the_same(a: Frame, b: Frame) -> Bool {
  alongs = List.filled_by(17, i => F64(i) / 17)
  (a.length, a.width) == (b.length, b.width)
    and alongs.all(along => a.point_at(along, 0.3) == b.point_at(along, 0.3))
}

// Its round end brings its last point onto its first.
fn racetrack(radius: F64) -> Outline { Outline.rectangle(20.0 + 2 * radius, 2 * radius, radius) }

test "repeating either outline's first point doesn't change a frame by a bit" (
  inside: [Radius; 8],
  outside: [Radius; 8],
  are_backward: [Bool; 2],
) {
  (hole, rim) = each(
    (jagged(inside, 0.0, 0.1), jagged(outside, 40.0, 0.1)),
    (Outline.rectangle(40.0, 20.0), Outline.rectangle(60.0, 40.0)),
    (Outline.rectangle(40.0, 20.0), Outline.rectangle(60.0, 40.0, 10.0)),
    (racetrack(10.0), Outline.rectangle(60.0, 40.0, 10.0)),
    (Outline.rectangle(30.0, 12.0, 5.0), racetrack(20.0)),
    (racetrack(10.0), racetrack(20.0)),
  )

  (inner, outer) = (respelled(hole, are_backward[0], :open), respelled(rim, are_backward[1], :open))
  (joined, by_rays) = (Frame.point_to_point(inner, outer), Frame.around(inner, outer))
  for a in [inner, respelled(inner, false, :closed)] {
    for b in [outer, respelled(outer, false, :closed)] {
      expect are_the_same(Frame.point_to_point(a, b), joined)
      expect are_the_same(Frame.around(a, b), by_rays)
    }
  }
}

test "closed squares that run opposite ways are still joined if both are closed again" {
  (inner, outer) = (respelled(square(5), true, :closed), respelled(square(8), false, :closed))
  frame = Frame.point_to_point(respelled(inner, false, :closed), respelled(outer, false, :closed))
  expect are_the_same(frame, Frame.point_to_point(square(5), square(8)))
}

type Repeats = Int where 1 <= it <= 9

test "outlines that can be joined still can, however often both repeat their first points" (
  inside: [Radius; 5],
  outside: [Radius; 5],
  are_backward: [Bool; 2],
  repeats: Repeats,
) {
  var inner = respelled(jagged(inside, 0.0, 0.1), are_backward[0], :open)
  var outer = respelled(jagged(outside, 40.0, 0.1), are_backward[1], :open)
  plain = Frame.point_to_point(inner, outer)
  inner.points.grow_by(repeats, inner.points[0])
  outer.points.grow_by(repeats, outer.points[0])
  expect can_join(inner, outer)

  // The next test has the exception.
  if are_backward[0] == are_backward[1] or repeats == 1 {
    expect are_the_same(Frame.point_to_point(inner, outer), plain)
  }
}

// One closing pair stays, by the rule on closing points in NOTES.md.
test "outlines that run opposite ways and are both closed twice are joined a corner out of step" {
  (hole, rim) = (Outline.circle(1.0, 12), Outline.circle(3.0, 12))
  inner = respelled(respelled(hole, true, :closed), false, :closed)
  outer = respelled(respelled(rim, false, :closed), false, :closed)
  late = Outline { points: [hole.points[0]] + hole.points }
  model = ladder.point_to_point(late, Outline { points: closed(rim) })
  expect Frame.point_to_point(inner, outer).width.is_near(model.width(), 1e-12)
}

test "where the counts are equal, a last point that lies on the first keeps its partner" {
  (inner, outer) = (Outline.rectangle(40.0, 20.0, 10.0), Outline.rectangle(60.0, 40.0, 10.0))
  (frame, model) = (Frame.point_to_point(inner, outer), ladder.point_to_point(inner, outer))
  expect frame.length.is_near(model.length(), 1e-9)
  for i in 0..99 {
    expect distance(frame.point_at(F64(i) / 99, 0.3), model.point_at(F64(i) / 99, 0.3)) < 1e-9
  }
}

test "counts may differ by one closing point, and any others are refused as they were written" {
  var inner = Outline.circle(1.0, each(4..=7)), outer = Outline.circle(20.0, each(4..=7))
  repeats = (each(0..=2), each(0..=2))
  inner.points.grow_by(repeats.0, inner.points[0])
  outer.points.grow_by(repeats.1, outer.points[0])
  (m, n) = (inner.points.size, outer.points.size)
  var refused: (Int, Int)? = none
  _ = Frame.point_to_point(inner, outer) catch problem {
    if problem is :point_counts_differ(a, b) { refused = (a, b) }
  }

  match_up = m == n or (m == n + 1 and repeats.0 > 0) or (n == m + 1 and repeats.1 > 0)
  expect refused == if match_up { none } else { (m, n) }
}

test "a closed square isn't joined to a hexagon" {
  inner = respelled(square(5), false, :closed)
  expect Frame.point_to_point(inner, Outline.circle(20.0, 6)) fails :point_counts_differ(5, 6)
}

test "an outline that's no shape is refused as such, whatever the counts" {
  flat = each(polygon([]), polygon([(1, 1)]), polygon([(1, 1); 5]), polygon([(1, 1), (2, 2)]))
  expect Frame.point_to_point(flat, each(square(8), flat)) fails :impossible_shape
  expect Frame.point_to_point(square(5), flat) fails :impossible_shape

  wild = Outline { points: square(8).points + [point(each(F64.nan(), F64.infinity()), 8.0)] }
  expect Frame.point_to_point(square(5), wild) fails :not_finite
}

test "a shape with no center can only be joined point to point" {
  (inner, outer) = horseshoe()
  expect Frame.around(inner, outer, point(15.0, 5.0)) fails :not_around_center
  expect Frame.point_to_point(inner, outer).length == 152.0
}

test "an outline has to go round the center once" {
  circle = Outline.circle(5.0).points
  inner = each(
    Outline { points: circle + circle },
    polygon([(1, 1), (3, 1), (1, 3)]),
    polygon([(-1, 0), (1, 0), (0, 3)]),
    polygon([(0, 0), (-1, 3), (-1, -3)]),
    stepped(3, 1, 4),
  )

  expect Frame.around(inner, Outline.circle(9.0)) fails :not_around_center
}

test "a center has to be finite" {
  center = point(each(F64.nan(), F64.infinity()), 0.0)
  expect Frame.around(Outline.circle(1.0), Outline.circle(2.0), center) fails :not_finite
}

test "outlines that differ only by rounding are taken to touch" {
  expect Frame.around(Outline.circle(1.0), Outline.circle(1.0 + 1e-14)) fails :outlines_not_nested
}

test "a frame is refused if either outline doubles back, however slightly" {
  back = each(1.0, 1e-6)
  straight = [point(1.0, 1.0), point(0.5, 1.0), point(0.0, 1.0), point(-1.0, 1.0)]
  hooked = [point(1.0, 1.0), point(0.0, 1.0), point(back / 4, 1.0 + back / 8), point(-1.0, 1.2)]
  bottom = [point(-1.0, -1.0), point(1.0, -1.0)]
  (inside, outside) = each((straight, hooked), (hooked, straight))
  inner = Outline { points: inside[..] + bottom }
  outer = Outline { points: (outside[..] + bottom).map(p => p * 5.0) }
  expect Frame.point_to_point(inner, outer) fails :folds_near(_)
}

test "outlines that are swapped, cross or touch are refused" {
  outer = Outline.circle(10.0)
  inner = each(Outline.circle(11.0), Outline.ellipse(8.0, 22.0))
  expect Frame.around(inner, outer) fails :outlines_not_nested
  expect Frame.point_to_point(inner, outer) fails :folds_near(_)
  expect Frame.around(outer, outer) fails :outlines_not_nested
  expect Frame.point_to_point(outer, outer) fails :outlines_not_nested
  expect Frame.point_to_point(Outline.circle(5.0, 6), outer) fails :point_counts_differ(6, 360)
}

// A square with a step in its right side, which runs along the x axis.
fn stepped(half: Int, from: Int, to: Int) -> Outline {
  polygon([(from, -half), (from, 0), (to, 0), (to, half), (-half, half), (-half, -half)])
}

test "steps that are in line are refused if they touch, and only then" {
  from = each(2, 4, 5)
  var inner = stepped(3, 0, 4), outer = stepped(9, from, 8)
  for _ in 0..4 {
    if from <= 4 {
      expect Frame.point_to_point(inner, outer) fails :outlines_not_nested
    } else {
      expect Frame.point_to_point(inner, outer) succeeds
    }

    inner = Outline { points: inner.points.map(p => p.perpendicular()) }
    outer = Outline { points: outer.points.map(p => p.perpendicular()) }
  }
}

test "steps that touch are refused on a slant too" {
  (inner, outer) = (slanted(stepped(3, 1, 5), 45), slanted(stepped(9, 3, 7), 45))
  expect Frame.point_to_point(inner, outer) fails :outlines_not_nested
}

fn slanted(outline: Outline, degrees: Int) -> Outline {
  Outline { points: outline.points.map(p => turned(p, F64(degrees) / 360)) }
}

type Step = Int where 1 <= it <= 8

fn can_join(inner: Outline, outer: Outline) -> Bool {
  _ = Frame.point_to_point(inner, outer) catch _ { return false }
  true
}

// On the grid, the arithmetic is exact.
test "turning two outlines never changes whether they can be joined" (
  steps: [Step; 4],
  degrees: u8,
) {
  // The horseshoe's arms are apart, meet at a corner, or overlap.
  tip = (6 + steps[0], 20 + steps[1])
  (inner, outer) = each(
    (stepped(3, steps[0], steps[1]), stepped(9, steps[2], steps[3])),
    (
      polygon([(2, 2), (28, 2), (28, 20), (22, 20), (22, 8), (8, 8), (8, 28), (2, 28)]),
      polygon([(0, 0), (30, 0), (30, 30), tip, (20, 10), (10, 10), (10, 30), (0, 30)]),
    ),
  )

  expect can_join(slanted(inner, degrees), slanted(outer, degrees)) == can_join(inner, outer)
}

test "an outline that crosses itself has no inside to fit a band to" {
  (inner, outer) = each(
    (polygon([(3, 0), (-3, 3), (-3, -3), (3, 1)]), polygon([(3, 6), (-6, 6), (-6, -6), (3, -6)])),
    (Outline { points: pentagram(1.0) }, Outline { points: pentagram(2.0) }),
  )

  expect Frame.point_to_point(inner, outer) fails :crosses_itself_near(_)
}

test "an outer outline whose arms overlap is refused, though each of its cells is convex" {
  inner = horseshoe().0
  outer = polygon([(0, 0), (30, 0), (30, 30), (14, 30), (20, 10), (10, 10), (16, 31), (0, 30)])
  expect Frame.point_to_point(inner, outer) fails :crosses_itself_near(_)
}

fn pentagram(radius: F64) -> List<Point> {
  List.filled_by(5, i => turned(point(radius, 0.0), 0.4 * F64(i)))
}
