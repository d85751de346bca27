// Finds the places of pins on a frame's outer outline, in laps from the frame's start.

import ./frame { Frame }
import ./plane { Point }
import ./problem { Problem }

// The pins' places in order, without any that's within the tolerance of the last one kept, along
// the outer outline. One that's within rounding of the end is at the start.
pub fn places(frame: Frame, pins: [Point], tolerance: F64) -> List<F64> fails Problem {
  claim if succeeds { result.size <= pins.size }

  if pins.first_where(pin => not pin.is_finite()) is some(pin) { fail :pin_not_finite(pin) }
  if pins.is_empty() { return [] }

  (rim, near) = (Rim(frame), frame.slack() / frame.length)
  found =
    pins.map(pin => rim.place_of(pin)).map(place => if place < 1.0 - near { place } else { 0.0 })

  // Rounding shouldn't decide a tie, nor leave a place twice the tolerance from its tip.
  close = tolerance + min(frame.slack(), tolerance / 2)
  var kept = List<F64>(), last = 0.0
  for place in found.sorted() {
    distance = rim.distance_to(place)
    if not kept.is_empty() and distance - last <= close { continue }
    kept.push(place)
    last = distance
  }

  if kept.size > 1 and rim.length() - last + rim.distance_to(kept[0]) <= close { _ = kept.pop() }
  kept
}

// The frame may linger on a corner, and so leave it later than it arrives. `distance` is from the
// first corner, along the outer outline alone.
data Corner { point: Point, arrives: F64, leaves: F64, distance: F64 }

// The outer outline. Its last corner is its first, a lap later.
type Rim { corners: List<Corner>, resolution: F64 }

fn Rim.new(frame: Frame) -> Rim {
  var corners = List<Corner>()
  for (point, along) in frame.outer_marks() {
    var distance = 0.0
    if edit corners.last() is some(last) {
      step = (point - last.point).length()
      if step <= frame.resolution {
        last.leaves = along
        continue
      }

      distance = last.distance + step
    }

    corners.push(Corner { point, arrives: along, leaves: along, distance })
  }

  corners[0].arrives = corners[corners.size - 1].arrives - 1.0
  Rim { corners, resolution: frame.resolution }
}

fn Rim.sides(self) -> Int { @corners.size - 1 }

fn Rim.length(self) -> F64 { @corners[@sides()].distance }

// How far it is along the outer outline, from the first corner to a place in the first lap.
fn Rim.distance_to(self, place: F64) -> F64 {
  side = @corners.partition_point(corner => corner.arrives <= place) - 1
  from = @corners[side]
  if place <= from.leaves { return from.distance }
  to = @corners[side + 1]
  from.distance
    + (to.distance - from.distance) * ((place - from.leaves) / (to.arrives - from.leaves))
}

// A point that's nearer to a pin than those on either side of it are. It's `share` of the way along
// a side, and `excess` is what Rim.excess gives.
data Foot { side: Int, share: F64, excess: F64 }

fn Rim.place_of(self, pin: Point) -> F64 fails Problem {
  feet = @nearest_feet(pin)

  // There's none only if the whole outline is lost in rounding.
  least = feet.map(foot => foot.excess).min() else fail :impossible_shape
  ties = feet.filter(foot => foot.excess <= least + @resolution)
  first = ties.min_by(foot => (foot.side, foot.share)) else panic("one of them is the least")
  (from, to) = (@corners[first.side], @corners[first.side + 1])
  if first.share == 0.0 { return ((from.arrives + from.leaves) / 2).floor_mod(1.0) }
  from.leaves + (to.arrives - from.leaves) * first.share
}

// The nearest feet, and maybe some others. Every point of a large outline may be a pin, so this
// halves runs of sides, and skips a run that's too short to come as near as some corner has.
fn Rim.nearest_feet(self, pin: Point) -> List<Foot> {
  var feet = List<Foot>(), runs = Deque<(Int, Int)>(), least = F64.infinity()
  runs.push_back((0, @sides()))
  while runs.pop_front() is some((start, end)) {
    (from, to) = (@corners[start], @corners[end])
    (at_start, at_end) = (@excess(pin, from.point), @excess(pin, to.point))
    least = min(least, at_start)

    // Each side of the run added some rounding to the distance, so the run may be longer.
    rounding = F64(end - start) * F64.epsilon() * to.distance
    at_best = (at_start + at_end - (to.distance - from.distance + rounding)) / 2
    if at_best > least + 2 * @resolution { continue }

    if end - start > 1 {
      runs.push_back((start, (start + end) / 2))
      runs.push_back(((start + end) / 2, end))
    } else if end > start and @foot_on(start, pin) is some(foot) {
      feet.push(foot)
    }
  }

  feet
}

// A corner is a foot only if both of its sides lead away from the pin. Otherwise it could tie with
// a foot that's well past it, since the distance hardly changes near its least.
fn Rim.foot_on(self, side: Int, pin: Point) -> Foot? {
  (past_start, before_end) = @project(side, pin)
  if before_end <= 0.0 { return none }
  if past_start <= 0.0 and @project((side - 1).floor_mod(@sides()), pin).1 > 0.0 { return none }

  (from, to) = (@corners[side].point, @corners[side + 1].point)
  if past_start <= @resolution { return Foot { side, share: 0.0, excess: @excess(pin, from) } }
  if before_end <= @resolution {
    return Foot { side: (side + 1) % @sides(), share: 0.0, excess: @excess(pin, to) }
  }

  share = past_start / (past_start + before_end)
  Foot { side, share, excess: @excess(pin, from.mix(to, share)) }
}

// How far the pin is past a side's start, and before its end, in the side's direction.
fn Rim.project(self, side: Int, pin: Point) -> (F64, F64) {
  (from, to) = (@corners[side].point, @corners[side + 1].point)
  heading = (to - from) / (to - from).length()
  ((pin - from).dot(heading), (to - pin).dot(heading))
}

// How much further the pin is from a point than from the first corner. It's worked out as
// (a² - b²) / (a + b), since for a distant pin a - b would overflow or be lost in rounding.
fn Rim.excess(self, pin: Point, point: Point) -> F64 {
  first = @corners[0].point
  if point == first { return 0.0 }
  (a, b) = ((pin - point) / 4.0, (pin - first) / 4.0)
  (first - point).dot((a + b) / (a.x.hypot(a.y) + b.x.hypot(b.y)))
}
