// Checks on the corners of an outline.

import ./plane { Point, distance_to_chord }

// Leaves out each point that the next one repeats, counting the first as next after the last.
pub fn corners(points: [Point]) -> List<Point> {
  resolution = plane.resolution(points)
  sides(points).filter(side => (side.to - side.from).length() > resolution).map(side => side.from)
}

// Returns a corner of a side that meets one other than its neighbors, if there's such a side.
pub fn self_crossing(points: [Point]) -> Point? {
  edge = sides(corners(points))
  count = edge.size
  meeting(edge, (a, b) => 1 < (a - b).abs() < count - 1)
}

// Whether a side of one outline meets a side of the other.
pub fn touch(first: [Point], second: [Point]) -> Bool {
  both = sides(corners(first)).map(side => Side { ..side, number: 0 })
    + sides(corners(second)).map(side => Side { ..side, number: 1 })
  meeting(both, (a, b) => a != b) is not none
}

// Returns a corner of a side that meets another, among the pairs whose numbers should be apart.
// It compares whole runs of sides, and only splits two runs whose bounds come close.
fn meeting(all: [Side], should_be_apart: fn(Int, Int) -> Bool) -> Point? {
  near = plane.resolution(all.map(side => side.from))
  bounds = bounds_of_runs(all)
  var pairs = List<(Int, Int)>()
  for run in 1..all.size { pairs.push((2 * run, 2 * run + 1)) }
  while pairs.pop() is some((a, b)) {
    if not bounds[a].is_near(bounds[b], near) { continue }
    (longer, shorter) = (min(a, b), max(a, b))
    if longer < all.size {
      pairs.extend([(2 * longer, shorter), (2 * longer + 1, shorter)])
    } else {
      (side, other) = (all[a - all.size], all[b - all.size])
      if should_be_apart(side.number, other.number) and side.meets(other, near) { return side.from }
    }
  }

  none
}

data Bounds { low: Point, high: Point }

fn Bounds.is_near(self, other: Bounds, near: F64) -> Bool {
  gap = (@low - other.high).max(other.low - @high)
  max(gap.x, gap.y) <= near
}

// The runs are numbered as in a heap. Run 1 has every side, run n is runs 2n and 2n + 1 together,
// and the second half of the list is single sides.
fn bounds_of_runs(all: [Side]) -> List<Bounds> {
  singles = all.map(side => Bounds { low: side.from.min(side.to), high: side.from.max(side.to) })
  var bounds = singles + singles
  for run in reverse 1..all.size {
    (a, b) = (bounds[2 * run], bounds[2 * run + 1])
    bounds[run] = Bounds { low: a.low.min(b.low), high: a.high.max(b.high) }
  }

  bounds
}

data Side { number: Int, from: Point, to: Point }

fn sides(points: [Point]) -> List<Side> {
  List.filled_by(points.size, i => Side {
    number: i,
    from: points[i],
    to: points[(i + 1) % points.size],
  })
}

// Whether two sides whose bounds overlap cross, or come within `near` of each other.
fn Side.meets(self, other: Side, near: F64) -> Bool {
  (@reaches_line_of(other) and other.reaches_line_of(self))
    or @ends_near(other, near)
    or other.ends_near(self, near)
}

fn Side.reaches_line_of(self, other: Side) -> Bool {
  heading = other.to - other.from
  (a, b) = (heading.cross(@from - other.from), heading.cross(@to - other.from))
  min(a, b) <= 0.0 <= max(a, b)
}

fn Side.ends_near(self, other: Side, near: F64) -> Bool {
  [@from, @to].any(end => distance_to_chord(end - other.from, other.to - other.from) <= near)
}
