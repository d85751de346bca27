// Bands with a chosen count or spacing of petals.

import guilloche { Band, Curve, Frame, Outline, Petals }
import ./checks { has_even_tips, refusal, strands_of, tips, weave }
import ./inputs { border, ring, star }
import ./model { arm, pair, placed, point, stay_near, turned }

test "two copies of 20 petals are a strand each, and share out the gap" {
  band = weave(ring(), 2, :count(20))
  expect band.gaps == [20] and band.strands.size == 2
  expect has_even_tips(strands_of(band, 0), 20, 0.0) and has_even_tips(strands_of(band, 1), 20, 9.0)
}

test "a copy of 21 petals is 3 strands of 7" {
  band = weave(ring(), 2, :count(21))
  expect band.strands_per_copy == 3 and band.strands.size == 6
  expect band.strands.all(strand => tips([strand]).size == 7 and strand.first() == strand.last())
  expect has_even_tips(strands_of(band, 0), 21, 0.0)
  expect has_even_tips(strands_of(band, 1), 21, 180.0 / 21)
}

test "a copy may have one petal" {
  band = weave(ring(), 2, :count(1))
  expect band.strands.size == 2
  expect has_even_tips(strands_of(band, 0), 1, 0.0) and has_even_tips(strands_of(band, 1), 1, 180.0)
}

test "a curve that never goes round its center has a strand for each petal" {
  curve = Curve([arm(10.0, 1), arm(8.0, -1), arm(4.0, 2, 90.0), arm(4.0, -2, 90.0)])
  band = Band.weave(curve, ring(), 1, 0.01, petals: :count(5))
  expect band.strands.size == 5 and band.strands_per_copy == 5
  for i, strand in band.strands {
    (moved, next) = (strand.map(p => turned(p, 0.2)), band.strands[(i + 1) % 5])
    expect strand.first() == strand.last()
    expect stay_near(moved, next, 1e-9) and stay_near(next, moved, 1e-9)
  }
}

// At an offset of 60, the pen goes through its center.
test "a band with the curve's own count is the same, whether or not that count is given" {
  curve = pair(:inside(96), 36, each(20.0, 60.0)).curve()
  band = Band.weave(curve, ring(), 2, 0.01)
  expect band.gaps == [8] and band.strands_per_copy == 1
  expect Band.weave(curve, ring(), 2, 0.01, petals: each(Petals.own, :count(8), :spacing(20.0)))
    == band
}

test "a count below 1 is refused" {
  count = each(0, -1, Int.min_value())
  expect refusal(() => weave(ring(), 1, :count(count)))
    == "a band needs at least 1 petal, and can't have {count}"
}

test "a huge count is refused for its points" {
  count = each(1_000_000_000, Int.max_value())
  expect weave(ring(), 1, :count(count)) fails :too_many_points(10_000_000)
  expect Band.weave(star(), ring(), 1, 0.01, count, :count(count)) fails :too_many_points(_)
}

test "max_points covers all the strands of all the copies" {
  size = weave(ring(), 2, :count(21)).strands.sum(strand => strand.size)
  expect Band.weave(star(), ring(), 2, 0.01, size, :count(21)) succeeds
  expect Band.weave(star(), ring(), 2, 0.01, size - 1, :count(21)) fails :too_many_points(_)
}

test "a curve with too many petals to weave can lend its pattern to a few" {
  curve = Curve([arm(1.0, 1), arm(1e-8, 100_000_001)])
  expect Band.weave(curve, ring(), 1, 0.01) fails :too_many_points(_)
  expect has_even_tips(Band.weave(curve, ring(), 1, 0.01, petals: :count(5)).strands, 5, 0.0)
}

test "one petal that would go round the frame too often is refused" {
  curve = Curve([arm(1.0, 1), arm(each(1.0, 0.5), 1 + each(10_000, 1 << 30, 1 << 62))])
  expect Band.weave(curve, ring(), 1, F64.infinity(), 100_000, :count(1)) fails :too_many_points(
    100_000
  )
}

test "a gap that's widened until rounding shows can't have a fine tolerance" {
  curve = Curve([arm(1.0, 1, 100.0), arm(1e-12, 1_000_000_000_001)])
  thin = Frame.around(Outline.circle(1000.0), Outline.circle(1000.001))
  expect Band.weave(curve, thin, 1, 0.001, petals: :count(1)) fails :tolerance_too_fine(_)
}

test "a spacing gives the nearest count, and at least 1" {
  (spacing, count) = each((12.0, 71), (10.0, 86), (5000.0, 1), (F64.max_value(), 1))
  band = weave(border(), 3, :spacing(spacing))
  expect band.gaps == [count] and band.strands.size == 3
  expect band == weave(border(), 3, :count(count))
}

test "a half is rounded up, however the frame is turned and moved" (degrees: u8, x: i16) {
  (turns, offset) = (F64(degrees) / 360, point(F64(x), 0.1))
  frame = Frame.point_to_point(
    placed(Outline.rectangle(30.0, 10.0), turns, offset),
    placed(Outline.rectangle(40.0, 20.0), turns, offset),
  )

  expect weave(frame, 1, :spacing(40.0)).gaps == [3]
  expect weave(frame, 1, :spacing(40.000001)).gaps == [2]
}

test "a spacing that isn't finite and above 0 is refused" {
  spacing = each(0.0, -1.0, F64.infinity(), F64.nan())
  expect refusal(() => weave(ring(), 1, :spacing(spacing)))
    == "a spacing has to be finite and above 0, and can't be {spacing}"
}

test "a tiny spacing is refused for its points" {
  expect weave(ring(), 1, :spacing(each(1e-6, 1e-300, 5e-324))) fails :too_many_points(10_000_000)
}
