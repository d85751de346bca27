// The edges of a band, and the usual shapes for them. Each shape is centered on the origin.

import ./plane { Point, direction, point_limit }
import ./problem { Problem }

// A polygon. It may run either way round, and may repeat its first point, as a traced curve does.
pub data Outline { points: List<Point> }

pub fn Outline.circle(radius: F64, sides: Int = 360) -> Outline fails Problem {
  claim if succeeds { result.points.size == sides <= 10_000_000 }

  Outline.ellipse(2 * radius, 2 * radius, sides)
}

pub fn Outline.ellipse(width: F64, height: F64, sides: Int = 360) -> Outline fails Problem {
  claim if succeeds { result.points.size == sides <= 10_000_000 }

  if not (is_length(width) and is_length(height) and sides >= 3) { fail :impossible_shape }
  if sides > point_limit { fail :outline_too_large(point_limit) }

  radii = Point { x: width / 2, y: height / 2 }
  Outline { points: List.filled_by(sides, i => direction(F64(i) / F64(sides)) * radii) }
}

// A circle whose radius swings by `swing` each way, `lobes` times. A positive swing puts a crest on
// the x axis, and a negative one a trough.
pub fn Outline.scalloped(radius: F64, swing: F64, lobes: Int, sides_per_lobe: Int = 48) -> Outline
    fails Problem {
  claim if succeeds { result.points.size == lobes * sides_per_lobe <= 10_000_000 }

  if not (is_length(radius - swing) and is_length(radius + swing)) { fail :impossible_shape }
  if lobes < 1 or sides_per_lobe < 2 { fail :impossible_shape }

  sides = lobes.checked_mul(sides_per_lobe) else fail :outline_too_large(point_limit)
  if sides > point_limit { fail :outline_too_large(point_limit) }
  if sides < 3 { fail :impossible_shape }
  points = List.filled_by(sides, i => {
    direction(F64(i) / F64(sides)) * (radius + swing * direction(F64(i) / F64(sides_per_lobe)).x)
  })

  Outline { points }
}

// A sharp corner has as many points as a round one, so any two can be joined point to point.
pub fn Outline.rectangle(
  width: F64,
  height: F64,
  corner_radius: F64 = 0.0,
  sides_per_corner: Int = 32,
) -> Outline fails Problem {
  claim if succeeds {
    result.points.size == 4 * (sides_per_corner + 1) <= 10_000_000
  }

  corners_fit = 0.0 <= 2 * corner_radius <= min(width, height) and sides_per_corner >= 1
  if not (is_length(width) and is_length(height) and corners_fit) { fail :impossible_shape }
  if sides_per_corner > point_limit / 4 - 1 { fail :outline_too_large(point_limit) }

  (x, y) = (width / 2 - corner_radius, height / 2 - corner_radius)
  var points = List<Point>()
  for quarter, center in [
    Point { x, y },
    Point { x: -x, y },
    Point { x: -x, y: -y },
    Point { x, y: -y },
  ] {
    for i in 0..=sides_per_corner {
      turns = (F64(quarter) + F64(i) / F64(sides_per_corner)) / 4
      points.push(center + direction(turns) * corner_radius)
    }
  }

  Outline { points }
}

// Its number of points, without those at its end that repeat the first, give or take rounding.
internal fn Outline.open_size(self) -> Int {
  near = plane.resolution(@points)
  var size = @points.size
  while size > 1 and (@points[size - 1] - @points[0]).length() < near { size -= 1 }
  size
}

internal fn Outline.cut_to(self, size: Int) -> Outline { Outline { points: @points[..size] } }

// Fails if it can't be an edge of a frame, whatever the other edge is.
internal fn Outline.check_shape(self) fails Problem { @check_with_area(@signed_area()) }

fn Outline.check_with_area(self, area: F64) fails Problem {
  if not @points.all(p => (8 * p.length_squared()).is_finite()) { fail :not_finite }
  if area == 0.0 { fail :impossible_shape }
}

// It's positive if the outline runs the way that angles grow.
fn Outline.signed_area(self) -> F64 {
  var area = 0.0
  for i in 2..@points.size {
    area += (@points[i - 1] - @points[0]).cross(@points[i] - @points[0]) / 2
  }

  area
}

// The same points from the same start, running the way that angles grow.
internal fn Outline.forward(self) -> List<Point> fails Problem {
  area = @signed_area()
  @check_with_area(area)

  var points = copy @points
  if area < 0.0 { points[1..].reverse() }
  points
}

fn is_length(length: F64) -> Bool { length > 0.0 and length.is_finite() }
