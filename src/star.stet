// An outline as it's seen from a center, where each ray crosses it once.

import ./outline { Outline }
import ./plane { Point, bearing, direction, resolution }
import ./polygon
import ./problem { Problem }

// Bearings this close, in turns, are taken to differ only by rounding.
pub const same_bearing = 1e-13

data Corner { bearing: F64, offset: Point }

// The corners are in order of their bearings, from 0 to 1.
pub type Star { center: Point, corners: List<Corner> } where corners.size >= 3

pub fn Star.new(outline: Outline, center: Point) -> Star fails Problem {
  if not center.is_finite() { fail :not_finite }

  points = outline.forward()
  near = resolution(points)
  var corners = List<Corner>()
  for point in polygon.corners(points) {
    if (point - center).length() <= near { fail :not_around_center }
    turns = bearing(point - center)
    corners.push(Corner {
      bearing: if turns < -same_bearing { turns + 1.0 } else { turns },
      offset: point - center,
    })
  }

  var laps = 0
  for i, corner in corners {
    next = corners[(i + 1) % corners.size]
    sweep = (next.bearing - corner.bearing).floor_mod(1.0)
    if not (2 * same_bearing < sweep < 0.5 - same_bearing) { fail :not_around_center }
    if next.bearing < corner.bearing { laps += 1 }
  }

  if laps != 1 { fail :not_around_center }
  Star { center, corners: corners.sorted_by(corner => corner.bearing) }
}

pub fn Star.bearings(self) -> List<F64> { @corners.map(corner => corner.bearing) }

// Where the ray at a bearing from 0 to 1 crosses the outline.
pub fn Star.crossing(self, turns: F64) -> Point {
  passed = @corners.partition_point(corner => corner.bearing <= turns + same_bearing)
  before = @corners[(passed - 1).floor_mod(@corners.size)]
  if before.bearing.is_near(turns, same_bearing) { return @center + before.offset }

  after = @corners[passed % @corners.size]
  ray = direction(turns)
  (behind, ahead) = (before.offset.cross(ray), ray.cross(after.offset))
  @center + before.offset.mix(after.offset, behind / (behind + ahead))
}
