fn is_at(p: Point, x: F64, y: F64) -> Bool { (p - Point { x, y }).length() < 1e-12 }

test "an ellipse has the width and height that it was given" {
  points = Outline.ellipse(10.0, 4.0, sides: 4).points
  expect points.size == 4 and is_at(points[0], 5.0, 0.0) and is_at(points[1], 0.0, 2.0)
}

test "a circle has the radius and the sides that it was given" {
  sides = each(3, 1000)
  points = Outline.circle(7.0, sides).points
  expect points.size == sides and points.all(p => p.length().is_near(7.0, 1e-12))
}

test "a scalloped outline alternates crests and troughs" {
  radii = Outline.scalloped(10.0, 2.0, 3, sides_per_lobe: 2).points.map(p => p.length().round_to(9))
  expect radii == [12.0, 8.0, 12.0, 8.0, 12.0, 8.0]
}

test "a negative swing puts a trough on the x axis" {
  expect is_at(Outline.scalloped(10.0, -2.0, 3).points[0], 8.0, 0.0)
}

test "every point of a round corner is the corner's radius from its center" {
  points = Outline.rectangle(20.0, 12.0, 2.5).points
  expect points.all(p => (p.abs() - Point { x: 7.5, y: 3.5 }).length().is_near(2.5, 1e-12))
}

test "a rectangle's corners are round or sharp, with the same number of points" {
  (round, sharp) = (Outline.rectangle(10.0, 6.0, 1.0).points, Outline.rectangle(10.0, 6.0).points)
  expect is_at(round[0], 5.0, 2.0) and is_at(round[32], 4.0, 3.0) and is_at(round[33], -4.0, 3.0)
  expect sharp.size == round.size and sharp.all(p => is_at(p.abs(), 5.0, 3.0))
}

test "an outline that runs backward is turned round" {
  [a, b, c] = Outline.circle(1.0, sides: 3).points else panic("it's a triangle")
  expect Outline { points: each([a, b, c], [a, c, b]) }.forward() == [a, b, c]
  expect Outline { points: [a, b, a] }.forward() fails :impossible_shape
  expect Outline { points: [] }.forward() fails :impossible_shape
  expect Outline { points: [a, b, c * F64.nan()] }.forward() fails :not_finite
}

test "shapes that can't exist are refused" {
  expect Outline.circle(each(0.0, -1.0, F64.nan(), F64.infinity())) fails :impossible_shape
  expect Outline.circle(1.0, sides: 2) fails :impossible_shape
  expect Outline.scalloped(5.0, -5.0, 6) fails :impossible_shape
  expect Outline.scalloped(5.0, 1.0, 0) fails :impossible_shape
  expect Outline.scalloped(5.0, 1.0, 1, sides_per_lobe: 2) fails :impossible_shape
  expect Outline.rectangle(10.0, 6.0, each(3.1, -1.0)) fails :impossible_shape
}

test "a shape of more than 10,000,000 points is refused" {
  most = Int.max_value()
  (sides, lobes, per_corner) = each((10_000_001, 208_334, 2_500_000), (most, most, most))
  expect Outline.circle(10.0, sides) fails :outline_too_large(10_000_000)
  expect Outline.ellipse(10.0, 4.0, sides) fails :outline_too_large(10_000_000)
  expect Outline.scalloped(45.0, 3.0, each(lobes, 1_000_000)) fails :outline_too_large(10_000_000)
  expect Outline.scalloped(45.0, 3.0, 1, sides) fails :outline_too_large(10_000_000)
  expect Outline.rectangle(40.0, 20.0, 5.0, per_corner) fails :outline_too_large(10_000_000)
}

test "a shape that's too large is refused with its limit, and no mention of max_points" {
  said = "{Outline.circle(10.0, 10_000_001).points.size} points" catch problem { "{problem}" }
  expect said == "the outline would take more points than the limit of 10000000"
}
