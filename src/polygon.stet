// Checks on the corners of an outline.

import ./plane { Point, distance_to_chord }

// Leaves out each point that the next one repeats, counting the first as next after the last.
pub fn corners(points: [Point]) -> List<Point> {
  resolution = plane.resolution(points)
  sides(points).filter(side => (side.to - side.from).length() > resolution).map(side => side.from)
}

// Returns a corner of a side that meets one other than its neighbors, if there's such a side.
pub fn self_crossing(points: [Point]) -> Point? {
  edge = sides(corners(points))
  count = edge.size
  meeting(edge, (a, b) => 1 < (a - b).abs() < count - 1)
}

// Whether a side of one outline meets a side of the other.
pub fn touch(first: [Point], second: [Point]) -> Bool {
  both = sides(corners(first)).map(side => Side { ..side, number: 0 })
    + sides(corners(second)).map(side => Side { ..side, number: 1 })
  meeting(both, (a, b) => a != b) is not none
}

// Returns a corner of a side that meets another, among the pairs whose numbers should be apart.
fn meeting(take all: List<Side>, should_be_apart: fn(Int, Int) -> Bool) -> Point? {
  near = plane.resolution(all.map(side => side.from))
  by_left = all.sorted_by(side => side.low().x)
  for i, side in by_left {
    for other in by_left[i + 1..] {
      if other.low().x > side.high().x + near { break }
      if other.low().y > side.high().y + near or side.low().y > other.high().y + near { continue }
      if should_be_apart(side.number, other.number) and side.meets(other, near) { return side.from }
    }
  }

  none
}

data Side { number: Int, from: Point, to: Point }

fn sides(points: [Point]) -> List<Side> {
  List.filled_by(points.size, i => Side {
    number: i,
    from: points[i],
    to: points[(i + 1) % points.size],
  })
}

fn Side.low(self) -> Point { @from.min(@to) }
fn Side.high(self) -> Point { @from.max(@to) }

// Whether two sides whose bounds overlap cross, or come within `near` of each other.
fn Side.meets(self, other: Side, near: F64) -> Bool {
  (@reaches_line_of(other) and other.reaches_line_of(self))
    or @ends_near(other, near)
    or other.ends_near(self, near)
}

fn Side.reaches_line_of(self, other: Side) -> Bool {
  heading = other.to - other.from
  (a, b) = (heading.cross(@from - other.from), heading.cross(@to - other.from))
  min(a, b) <= 0.0 <= max(a, b)
}

fn Side.ends_near(self, other: Side, near: F64) -> Bool {
  [@from, @to].any(end => distance_to_chord(end - other.from, other.to - other.from) <= near)
}
