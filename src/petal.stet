// Samples one petal of a curve by its bearing and radius, finely enough for a band.

import math { tau }

import ./curve { Curve }
import ./motion { Motion, Sample }
import ./plane { Point, bearing, distance_to_chord, shorter_way }
import ./problem { Problem }
import ./tip { time_of_tip }

// The samples are in order of time, and the last is the next petal's first. If the tip was asked
// for, `tip` says which sample that is.
pub data Petal { samples: List<Polar>, tip: Int? = none }

pub data Polar { time: F64, point: Point, bearing: F64, radius: F64 }

inline fn Polar.of(motion: Motion, time: F64) -> Polar {
  point = motion.position(time)
  Polar { time, point, bearing: bearing(point), radius: point.length() }
}

fn Polar.sample(self) -> Sample { Sample { time: @time, point: @point } }

fn Polar.sweep_to(self, other: Polar) -> F64 { shorter_way(other.bearing - @bearing) }

pub fn radius_range(samples: [Polar]) -> (F64, F64) {
  var low = F64.infinity(), high = 0.0
  for sample in samples {
    low = min(low, sample.radius)
    high = max(high, sample.radius)
  }

  (low, high)
}

// The next five constants are multiples of the rounding in one sample.

// The difference of two samples has the rounding of both.
const difference_error = 2.0

// A sample's offset is compared with a chord, and each of those is a difference.
const straightness_error = 2 * difference_error

// At the finest tolerance, rounding takes up a quarter of it.
const least_tolerance = 4 * straightness_error

// A sample this near counts as being at the center. A step from a sample that has no bearing is
// halved until its other end is this near, so it has to be more than 1 + difference_error.
const center_radius = 4.0

// Between two samples at the center, the pen has made a loop if it gets this far out. It's more
// than center_radius + difference_error, so that rounding alone doesn't look like one.
const loop_radius = 8.0

// A first look at one petal, in even steps.
pub type Sketch {
  motion: read Motion,
  rounding: F64,  // In one sample. Like every radius here, it's a share of the curve's reach.
  samples: List<Polar>,
  rise: F64,  // From the least radius to the greatest.
}

// Any rise and fall of the radius is at most twice as fast as the fastest arm.
fn sketch_steps(curve: Curve) -> Int? { (32 * curve.motion.fastest_turns()).ceil().to_int() }

// With more petals than this, even the sketches of them would exceed max_points.
pub fn largest_count(curve: Curve, max_points: Int) -> Int {
  steps = sketch_steps(curve) else return 0
  max_points / steps
}

pub fn Sketch.new(curve: Curve, max_points: Int) -> Sketch fails Problem {
  steps = sketch_steps(curve) else fail :too_many_points(max_points)
  if steps > max_points { fail :too_many_points(max_points) }

  samples = List.filled_by(steps + 1, i => Polar.of(curve.motion, F64(i) / F64(steps)))
  (low, high) = radius_range(samples)
  rounding = curve.rounding.as_share_of_reach
  if high - low <= difference_error * rounding { fail :curve_is_a_circle }
  Sketch { motion: curve.motion, rounding, samples, rise: high - low }
}

// Magnifying the radius to a band's width magnifies its rounding too, and so does making a lap of
// the curve longer than the frame, by `extra_length`.
pub fn Sketch.finest_tolerance(self, width: F64, extra_length: F64) -> F64 {
  unmagnified = least_tolerance * @rounding
  max(unmagnified * width / @rise, unmagnified * extra_length / tau)
}

// Fills in a sketch until it looks smooth when it's magnified to fit a band.
pub type Sampler {
  sketch: Sketch,
  per_lap: F64,     // The length along the band of one turn of the bearing.
  per_radius: F64,  // The length across it of one unit of radius.
  tolerance: F64,
  max_steps: Int,
}

// In the band, a lap of the curve is size.x long and size.y wide.
pub fn Sampler.new(take sketch: Sketch, size: Point, tolerance: F64, max_steps: Int) -> Sampler {
  per_radius = size.y / sketch.rise
  Sampler { sketch, per_lap: size.x, per_radius, tolerance, max_steps }
}

// Returns none if it takes more than max_steps.
pub fn Sampler.petal(self) -> Petal? { Petal { samples: try @refine(@sketch.samples) } }

// Likewise, and makes the tip one of the samples.
pub fn Sampler.petal_with_tip(self) -> Petal? {
  var rough = try @refine(@sketch.samples)
  time = time_of_tip(@sketch.motion, rough.map(polar => polar.sample()), @sketch.rounding)
  next = rough.partition_point(sample => sample.time < time)
  if rough[next].time > time { rough.insert(next, @at(time)) }

  samples = try @refine(rough)  // The tip makes two new steps.
  tip = samples.partition_point(sample => sample.time < time)
  Petal { samples, tip }
}

fn Sampler.at(self, time: F64) -> Polar { Polar.of(@sketch.motion, time) }

// Halves each step until it's straight enough.
fn Sampler.refine(self, rough: [Polar]) -> List<Polar>? {
  var done = copy rough[..1], ahead = rough[1..].reversed()
  while ahead.pop() is some(next) {
    last = done[done.size - 1]
    if @is_straight(last, next) {
      if done.size > @max_steps { return none }
      done.push(next)
    } else {
      ahead.extend([next, @at((last.time + next.time) / 2)])
    }
  }

  done
}

fn Sampler.is_straight(self, from: Polar, to: Polar) -> Bool {
  // Where the pen goes through the center, its bearing jumps however short the step is. The jump
  // has to lie between samples that are both as good as there, with no loop between them.
  (radius, rounding) = (max(from.radius, to.radius), @sketch.rounding)
  if @is_at_center(radius) {
    return @probes(from, to).all(probe => probe.radius <= loop_radius * rounding)
  }

  // A sample that's within rounding of the center has no bearing.
  if min(from.radius, to.radius) <= rounding { return false }

  // A wide sweep might have gone the other way round.
  if from.sweep_to(to).abs() > 0.125 { return false }

  magnification = @per_lap / (tau * radius) + @per_radius
  margin = @tolerance + straightness_error * rounding * magnification
  @stays_in(Lane { start: from, chord: @offset(from, to), margin }, from, to)
}

fn Sampler.is_at_center(self, radius: F64) -> Bool { radius <= center_radius * @sketch.rounding }

// The space round a chord of the magnified curve.
data Lane { start: Polar, chord: Point, margin: F64 }

// Tests the cubic through four evenly timed points, and not just the points, since the end of a
// hairpin can lie between them. A cubic strays at most 3/4 as far as its Bézier control points.
fn Lane.holds(self, a: Point, b: Point, c: Point, d: Point) -> Bool {
  controls = [b * 18.0 - a * 5.0 - c * 9.0 + d * 2.0, c * 18.0 - d * 5.0 - b * 9.0 + a * 2.0]
  controls.all(control => 0.75 * distance_to_chord(control / 6.0, @chord) <= @margin)
}

// Near the center, the slightest move can swing the bearing through a whole lap. So probes only
// speak for a step that surely keeps clear of it, and any other is probed more closely.
fn Sampler.stays_in(self, lane: Lane, from: Polar, to: Polar) -> Bool {
  [early, late] = @probes(from, to)
  (first, second) = (@offset(lane.start, from), @offset(lane.start, early))
  (third, fourth) = (@offset(lane.start, late), @offset(lane.start, to))
  if not lane.holds(first, second, third, fourth) { return false }

  if @sketch.motion.max_wander(from.sample(), to.sample()) <= min(from.radius, to.radius) / 2 {
    return true
  }

  // allow(may-not-terminate): after some 35 thirds, a step moves the pen less than its rounding.
  [(from, early), (early, late), (late, to)].all(((a, b)) => {
    @is_at_center(max(a.radius, b.radius)) or @stays_in(lane, a, b)
  })
}

// One probe in the middle would miss an S.
fn Sampler.probes(self, from: Polar, to: Polar) -> [Polar; 2] {
  third = (to.time - from.time) / 3
  [@at(from.time + third), @at(to.time - third)]
}

fn Sampler.offset(self, from: Polar, to: Polar) -> Point {
  Point { x: from.sweep_to(to) * @per_lap, y: (to.radius - from.radius) * @per_radius }
}
