type Step = Int where -3 <= it <= 3

// A walk on a grid, where the arithmetic is exact and sides often just touch.
fn walk(start: Point, steps: [(Step, Step)]) -> List<Point> {
  var points: List<Point> = [start]
  for i, (x, y) in steps { points.push(points[i] + Point { x: F64(x), y: F64(y) }) }
  points
}

fn turn(side: Side, p: Point) -> F64 { (side.to - side.from).cross(p - side.from) }

fn is_on(side: Side, p: Point) -> Bool {
  turn(side, p) == 0.0 and (p - side.from).dot(p - side.to) <= 0.0
}

fn share_a_point(a: Side, b: Side) -> Bool {
  (turn(a, b.from) * turn(a, b.to) < 0.0 and turn(b, a.from) * turn(b, a.to) < 0.0)
    or is_on(a, b.from)
    or is_on(a, b.to)
    or is_on(b, a.from)
    or is_on(b, a.to)
}

test "the search finds a touch just when trying every pair of sides does" (
  first: [(Step, Step)],
  second: [(Step, Step)],
) {
  a = walk(plane.origin, first)
  for gap in 0..20 {
    b = walk(Point { x: F64(gap), y: 1.0 }, second)
    (ours, theirs) = (sides(corners(a)), sides(corners(b)))
    expect touch(a, b) == ours.any(side => theirs.any(other => share_a_point(side, other)))
  }
}
