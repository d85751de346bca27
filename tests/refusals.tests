// How refusals are worded, and which is given when several apply.

import guilloche { Band, Curve, Frame, Outline, Point }
import ./checks { refusal }
import ./inputs { ring, star }
import ./model { arm, pair, point }

// The tolerance of 0 is one more thing that's wrong.
fn band_refusal(curve: Curve, copies: Int, count: Int, pins: [Point]) -> Text {
  refusal(() => Band.weave(curve, ring(), copies, 0.0, petals: :count(count), pins: pins))
}

test "a band is refused for its copies, pins, count, size, curve and tolerance, in that order" {
  (circle, pins) = (Curve([arm(10.0, 1)]), [point(F64.infinity(), 0.0)])
  expect band_refusal(circle, 0, 0, pins) == "a band can't have 0 copies"
  expect band_refusal(circle, 1, 0, pins) == "the pin at (Infinity, 0) isn't finite"
  expect band_refusal(circle, 1, 0, []) == "a band needs at least 1 petal, and can't have 0"
  expect band_refusal(circle, 1, 1_000_000_000, [])
    == "it would take more points than max_points, which is 10000000"
  expect band_refusal(circle, 1, 8, []) == "a circle has no rise and fall to stretch across a band"
  expect band_refusal(star(), 1, 8, [])
    == "the tolerance has to be at least 3e-11, because of rounding"
}

test "a curve's refusal says what's wrong with its gears or arms" {
  expect refusal(() => pair(:inside(30), 40, 1.0).curve())
    == "a wheel of 40 teeth can't roll in a ring of 30"
  expect refusal(() => pair(:inside(30), 0, 1.0).curve()) == "a gear can't have 0 teeth"
  expect refusal(() => Curve([arm(3.0, 0)])) == "the pen never moves, so there's no curve"
}

test "a frame's refusal says what's wrong with its outlines" {
  expect refusal(() => Frame.point_to_point(Outline.circle(20.0, 5), Outline.circle(30.0, 8)))
    == "outlines of 5 and 8 points can't be joined point to point"
  expect refusal(() => Frame.around(Outline.circle(30.0), Outline.circle(20.0)))
    == "the inner outline has to be inside the outer one, without touching it"
}
