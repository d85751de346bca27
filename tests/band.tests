import guilloche { Band, Curve, Frame, Outline }
import ./model {
  SmallArm, arm, arms_of, closed, filled_in, horseshoe, pair, pen_at, point, segment_lengths,
  stay_between, stay_near, turned,
}

fn ring(inner: F64, outer: F64) -> Frame {
  Frame.around(Outline.circle(inner), Outline.circle(outer))
}

fn fills(band: Band, inner: Outline, outer: Outline) -> Bool {
  band.strands.all(strand => {
    stay_between(filled_in(strand), inner, outer)
      and [inner, outer].all(outline => strand.any(p => stay_near([p], closed(outline), 1e-9)))
      and strand.first() == strand.last()
      and segment_lengths(strand).all(length => length > 0.0)
  })
}

test "between the curve's own circles, the strands are evenly turned copies, each drawn once" {
  gears = pair(:inside(96), 36, 45.0)
  arms = gears.arms()
  path = List.filled_by(4001, i => pen_at(arms, 3 * F64(i) / 4000))
  band = Band.weave(gears.curve(), ring(15.0, 105.0), 5, 0.01)
  expect band.strands.size == 5
  for i, strand in band.strands {
    turned_back = strand.map(p => turned(p, -F64(i) / 40))
    expect stay_near(turned_back, path, 0.01) and stay_near(path, turned_back, 0.02)
    expect segment_lengths(strand).sum().is_near(segment_lengths(path).sum(), 0.5)
  }
}

type Radius = Int where 1 <= it <= 30

fn jagged(radii: [Radius], more: F64, turns: F64) -> Outline {
  points = List.filled_by(
    radii.size,
    i => turned(point(more + F64(radii[i]), 0.0), turns + F64(i) / F64(radii.size)),
  )
  Outline { points }
}

test "a band reaches both outlines and stays between them" (
  others: [SmallArm; 3],
  inside: [Radius; 5],
  outside: [Radius; 8],
  degrees: u8,
) {
  (inner, outer) = (jagged(inside, 0.0, 0.0), jagged(outside, 35.0, F64(degrees) / 360))
  (curve, frame) = (Curve(arms_of(others)), Frame.around(inner, outer))
  if curve.symmetry == :circle {
    expect Band.weave(curve, frame, 2, 1.0) fails :curve_is_a_circle
  } else {
    expect fills(Band.weave(curve, frame, 2, 1.0), inner, outer)
  }
}

test "so it does round sharp corners, with cusps, and with a pen that goes through the center" {
  (inner, outer) = each(
    horseshoe(),
    (Outline.rectangle(50.0, 20.0, 0.0, 4), Outline.rectangle(60.0, 30.0, 5.0, 4)),
  )
  gears = each(
    pair(:inside(31), 3, 3.0),
    pair(:inside(2), 1, 1.0),
    pair(:inside(7), 3, -4.0),
    pair(:outside(1), 5, 9.0),
  )
  band =
    Band.weave(gears.curve(), Frame.point_to_point(inner, outer), 4, each(0.01, F64.infinity()))
  expect fills(band, inner, outer)
}

test "a strand is smooth, however far the curve is stretched" (others: [SmallArm; 3]) {
  curve = Curve(arms_of(others) + [arm(each(0.0, 1e5), 1)])
  frame = Frame.point_to_point(Outline.rectangle(50.0, 20.0), Outline.rectangle(70.0, 40.0))
  if curve.symmetry == :circle {
    expect Band.weave(curve, frame, 1, 0.1) fails :curve_is_a_circle
  } else {
    (coarse, fine) = (Band.weave(curve, frame, 1, 0.1), Band.weave(curve, frame, 1, 0.004))
    expect stay_near(fine.strands[0], coarse.strands[0], 0.2)
  }
}

test "a band that can't be made is refused" {
  (curve, frame) = (pair(:inside(96), 36, 20.0).curve(), ring(10.0, 20.0))
  expect Band.weave(curve, frame, 0, 0.1) fails :too_few_copies(0)
  expect Band.weave(curve, frame, 3, each(0.0, -1.0, F64.nan())) fails :tolerance_too_fine(_)
  expect Band.weave(Curve([arm(1.0, 1)]), frame, 3, 0.1) fails :curve_is_a_circle

  size = Band.weave(curve, frame, 3, 0.1).strands.sum(strand => strand.size)
  expect Band.weave(curve, frame, 3, 0.1, max_points: size).strands.size == 3
  expect Band.weave(curve, frame, 3, 0.1, max_points: size - 1) fails :too_many_points(_)
}
