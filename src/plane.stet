// Points and directions. A positive angle turns from the x axis toward the y axis.

import math { tau }
import vectors { Vec2, vec2 }

pub type Point = Vec2<F64>

pub const origin = Point { x: 0.0, y: 0.0 }

// The most points that a call makes, unless its caller asks for more.
pub const point_limit = 10_000_000

// The unit vector at an angle that's given in whole turns.
pub fn direction(turns: F64) -> Point {
  radians = tau * (turns - turns.round())  // The sine of a huge angle would be NaN.
  vec2(radians.cos(), radians.sin())
}

pub spec fn is_closed(polyline: [Point]) -> Bool {
  polyline.size >= 2 and identical(polyline[0], polyline[polyline.size - 1])
}

// The angle of a vector in turns, from -1/2 to 1/2.
pub fn bearing(p: Point) -> F64 { p.y.atan2(p.x) / tau }

// The same change of bearing, as at most half a turn either way.
pub fn shorter_way(turns: F64) -> F64 { turns - turns.round() }

// Among these points, two that are closer than this are taken to differ only by rounding.
pub fn resolution(points: [Point]) -> F64 {
  var extent = 0.0
  for p in points { extent = max(extent, p.max_abs_component()) }
  extent * 1e-12
}

// The chord starts at the origin.
pub fn distance_to_chord(point: Point, chord: Point) -> F64 {
  heading = chord.normalize_or_zero()
  (point - heading * point.dot(heading).clamp(0.0, chord.length())).length()
}
