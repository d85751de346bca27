// A slow, plain version of a frame and of the strands in it, written from README.md's words.

import guilloche { Arm, Outline, Point }
import math { tau }
import ./model { closed, distance, pen_at, point, segment_lengths, turned }

// Two closed polylines that are joined point to point, and the mean distance to each pair.
pub data Ladder { inner: List<Point>, outer: List<Point>, marks: List<F64> }

pub fn point_to_point(inner: Outline, outer: Outline) -> Ladder {
  (hole, rim) = (closed(inner), closed(outer))
  var marks: List<F64> = [0.0]
  for i in 1..hole.size {
    marks.push(marks[i - 1] + (distance(hole[i - 1], hole[i]) + distance(rim[i - 1], rim[i])) / 2)
  }

  Ladder { inner: hole, outer: rim, marks }
}

// Joins the outlines on the x axis, and on the ray from the origin through each corner.
pub fn by_rays(inner: Outline, outer: Outline) -> Ladder {
  rays = ((inner.points + outer.points).map(p => angle(p).floor_mod(1.0)) + [0.0]).sorted()
  point_to_point(
    Outline { points: rays.map(turns => hit(inner, turns)) },
    Outline { points: rays.map(turns => hit(outer, turns)) },
  )
}

fn angle(p: Point) -> F64 { p.y.atan2(p.x) / tau }

fn hit(outline: Outline, turns: F64) -> Point {
  edge = closed(outline).map(p => turned(p, -turns))
  for i in 1..edge.size {
    (a, b) = (edge[i - 1], edge[i])
    if a.y <= 0.0 < b.y {
      return turned(point(a.x + (b.x - a.x) * a.y / (a.y - b.y), 0.0), turns)
    }
  }

  panic("the outline goes round the origin")
}

pub fn Ladder.length(self) -> F64 { @marks[@marks.size - 1] }

pub fn Ladder.width(self) -> F64 {
  List.filled_by(@inner.size, i => distance(@inner[i], @outer[i])).max() else panic("it has rungs")
}

pub fn Ladder.point_at(self, along: F64, across: F64) -> Point {
  mark = along.floor_mod(1.0) * @length()
  var i = 1
  while @marks[i] <= mark and i < @marks.size - 1 { i += 1 }
  share = (mark - @marks[i - 1]) / (@marks[i] - @marks[i - 1])
  @inner[i - 1].mix(@outer[i - 1], across).mix(@inner[i].mix(@outer[i], across), share)
}

// How far it is along the outer outline, from the start to a place in the first lap.
fn Ladder.outer_distance(self, place: F64) -> F64 {
  passed = @marks.count(mark => mark <= place * @length())
  segment_lengths(@outer[..passed] + [@point_at(place, 1.0)]).sum()
}

// Those of these places, which are in order, that aren't dropped for being near another.
pub fn Ladder.kept(self, places: [F64], tolerance: F64) -> List<F64> {
  var kept = List<F64>(), last = -F64.infinity()
  for place in places {
    if @outer_distance(place) - last > tolerance {
      kept.push(place)
      last = @outer_distance(place)
    }
  }

  lap = segment_lengths(@outer).sum()
  if kept.size > 1 and lap - last + @outer_distance(kept[0]) <= tolerance { _ = kept.pop() }
  kept
}

// The pen's angle, in turns, and its distance from the origin.
pub data Polar { time: F64, angle: F64, radius: F64 }

pub fn polar_at(arms: [Arm], time: F64) -> Polar {
  pen = pen_at(arms, time)
  Polar { time, angle: angle(pen), radius: pen.length() }
}

fn radius_range(path: [Polar]) -> (F64, F64) {
  radii = path.map(at => at.radius)
  (radii.min() else panic("it has points"), radii.max() else panic("it has points"))
}

// One period of the pen's path about its center, in steps of about `gap` at most on the ladder. It
// jumps where the pen goes through the center.
pub fn Ladder.unroll(self, arms: [Arm], period: F64, gap: F64) -> List<Polar> {
  turning = arms.filter(arm => arm.speed.numerator != 0)
  var ahead = List.filled_by(2004, i => polar_at(turning, period * F64(2003 - i) / 2003))
  (low, high) = radius_range(ahead)
  (per_lap, per_radius) = (2 * @length(), @width() / (high - low))

  var path: List<Polar> = [ahead[ahead.size - 1]]
  while ahead.pop() is some(next) {
    last = path[path.size - 1]
    sweep = ((next.angle - last.angle + 0.5).floor_mod(1.0) - 0.5).abs()
    step = sweep * per_lap + (next.radius - last.radius).abs() * per_radius
    if step <= gap or next.time - last.time < 1e-13 {
      path.push(next)
    } else {
      ahead.extend([next, polar_at(turning, (last.time + next.time) / 2)])
    }
  }

  path
}

// The angle runs along the ladder, `shift` laps further on, and the radius is spread across it.
pub fn Ladder.strand(self, path: [Polar], shift: F64) -> List<Point> {
  (low, high) = radius_range(path)
  path.map(at => @point_at(at.angle + shift, (at.radius - low) / (high - low)))
}
