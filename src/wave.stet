// A curve unrolled about its center, so that its angle runs along a band and its radius across.

import math { tau }

import ./curve { Curve }
import ./frame { Spot }
import ./motion { Sample }
import ./plane { Point, bearing, distance_to_chord }
import ./problem { Problem }
import ./ratio { Whole }
import ./route { Route }
import ./tip { time_of_tip }

// One petal, whose `across` spans 0 to 1. It's scaled so that the route's petals fill one lap.
pub type Wave { petal: List<Spot>, pub readonly route: Route }

// What a wave has at `along` 0.
pub type Anchor = angle_zero | tip

// A first look at one petal, in even steps, and how far its radius rises and falls.
type Sketch { samples: List<Polar>, rise: F64 }

// Any rise and fall of the radius is at most twice as fast as the fastest arm.
fn sketch_steps(curve: Curve) -> Int? { (32 * curve.motion.fastest_turns()).ceil().to_int() }

// With more petals than this, even the sketches of them would exceed max_points.
pub fn most_petals(curve: Curve, max_points: Int) -> Int {
  steps = sketch_steps(curve) else return 0
  max_points / steps
}

fn Sketch.new(curve: Curve, max_points: Int) -> Sketch fails Problem {
  steps = sketch_steps(curve) else fail :too_many_points(max_points)
  if steps > max_points { fail :too_many_points(max_points) }

  samples = List.filled_by(steps + 1, i => Polar.of(curve, F64(i) / F64(steps)))
  (low, high) = radius_range(samples)
  if high - low <= 2 * curve.rounding.as_share_of_reach { fail :curve_is_a_circle }
  Sketch { samples, rise: high - low }
}

// Stretching the radius across a band stretches its rounding too, and so does making a lap of the
// curve longer than the frame, by `extra_length`. At this tolerance, what a step is allowed for
// either comes to a quarter of it.
pub fn finest_tolerance(curve: Curve, width: F64, extra_length: F64, max_points: Int) -> F64
    fails Problem {
  rounding = 16 * curve.rounding.as_share_of_reach
  max(rounding * width / Sketch(curve, max_points).rise, rounding * extra_length / tau)
}

// Samples the curve finely enough to look smooth when a lap of it is stretched to `size`.
pub fn Wave.new(
  curve: Curve,
  band_count: Int,
  size: Point,
  tolerance: F64,
  max_points: Int,
  anchor: Anchor = :angle_zero,
) -> Wave fails Problem {
  sketch = Sketch(curve, max_points)
  stretch = Stretch { per_lap: size.x, per_radius: size.y / sketch.rise, tolerance }
  samples = stretch.refine(curve, sketch.samples, max_points / band_count)
    else fail :too_many_points(max_points)
  wave = match anchor {
    :angle_zero => Wave.of_samples(samples, curve, band_count, max_points)
    :tip => Wave.from_tip(samples, stretch, curve, band_count, max_points)
  }

  wave else fail :too_many_points(max_points)
}

// Makes the tip one of the samples, and moves the wave so that it's at `along` 0.
fn Wave.from_tip(
  take rough: List<Polar>,
  stretch: Stretch,
  curve: Curve,
  band_count: Int,
  max_points: Int,
) -> Wave? {
  time =
    time_of_tip(curve.motion, rough.map(polar => polar.sample()), curve.rounding.as_share_of_reach)
  next = rough.partition_point(sample => sample.time < time)
  if rough[next].time > time { rough.insert(next, Polar.of(curve, time)) }

  // The tip makes two new steps.
  samples = try stretch.refine(curve, rough, max_points / band_count)

  var wave = try Wave.of_samples(samples, curve, band_count, max_points)
  at_tip = wave.petal[samples.partition_point(sample => sample.time < time) % wave.petal.size].along
  for edit spot in wave.petal { spot.along -= at_tip }
  wave
}

// A sample that's within rounding of the center has no bearing of its own, so it takes a
// neighbor's. Returns none if a copy would go more laps than it may have points.
fn Wave.of_samples(samples: [Polar], curve: Curve, band_count: Int, max_points: Int) -> Wave? {
  kept = samples[..samples.size - 1]  // The last sample is the next petal's first.
  (low, high) = radius_range(kept)
  first = samples.first_where(sample => sample.radius > curve.rounding.as_share_of_reach)
    else panic("the radius has a range")
  scale = F64(curve.own_count) / F64(band_count)
  whole_laps = (first.bearing * scale).trunc()  // They move nothing, and may be too many to count.
  var petal = List<Spot>(), turns = first.bearing, swept = 0.0
  for sample in kept {
    if sample.radius > curve.rounding.as_share_of_reach {
      sweep = shorter_way(sample.bearing - turns)
      turns += sweep
      swept += sweep.abs()
    }

    across = (sample.radius - low) / (high - low)
    petal.push(Spot { along: turns * scale - whole_laps, across })
  }

  // The curve knows exactly where the next petal goes. The samples only count the whole laps, since
  // near the center their bearings are rough.
  laps = turns - first.bearing - F64(curve.stride) / F64(curve.own_count)
  if (swept + shorter_way(laps).abs()) * F64(curve.own_count) > F64(max_points) { return none }
  advance = i128(curve.stride) + i128(try laps.round().to_int()) * i128(curve.own_count)
  Wave { petal, route: Route { count: band_count, advance: try Whole.of(advance) } }
}

// One strand, moved along by `shift` laps. The last spot is whole laps on from the first.
pub fn Wave.spots(self, strand: Int, shift: F64) -> List<Spot> {
  List.filled_by(@petal.size * @route.petals_per_strand() + 1, i => {
    spot = @petal[i % @petal.size]
    start = F64(@route.position(strand, i / @petal.size)) / F64(@route.count)
    Spot { ..spot, along: spot.along + shift + start }
  })
}

data Polar { time: F64, point: Point, bearing: F64, radius: F64 }

fn Polar.of(curve: Curve, time: F64) -> Polar {
  point = curve.motion.position(time)
  Polar { time, point, bearing: bearing(point), radius: point.length() }
}

fn Polar.sample(self) -> Sample { Sample { time: @time, point: @point } }

fn Polar.sweep_to(self, other: Polar) -> F64 { shorter_way(other.bearing - @bearing) }

fn shorter_way(turns: F64) -> F64 { turns - turns.round() }

fn radius_range(samples: [Polar]) -> (F64, F64) {
  var low = F64.infinity(), high = 0.0
  for sample in samples {
    low = min(low, sample.radius)
    high = max(high, sample.radius)
  }

  (low, high)
}

// How the unrolled curve is magnified.
data Stretch { per_lap: F64, per_radius: F64, tolerance: F64 }

// Halves each step until it's straight enough. Returns none if that takes more than max_steps.
fn Stretch.refine(self, curve: Curve, rough: [Polar], max_steps: Int) -> List<Polar>? {
  var done = copy rough[..1], ahead = rough[1..].reversed()
  while ahead.pop() is some(next) {
    last = done[done.size - 1]
    if @is_straight(curve, last, next) {
      if done.size > max_steps { return none }
      done.push(next)
    } else {
      ahead.extend([next, Polar.of(curve, (last.time + next.time) / 2)])
    }
  }

  done
}

fn Stretch.is_straight(self, curve: Curve, from: Polar, to: Polar) -> Bool {
  // Where the pen goes through the center, its bearing jumps however short the step is. The jump
  // has to lie between samples that are both as good as there, with no loop between them.
  radius = max(from.radius, to.radius)
  if radius <= 4 * curve.rounding.as_share_of_reach {
    return probes(curve, from, to)
      .all(probe => probe.radius <= 8 * curve.rounding.as_share_of_reach)
  }

  if min(from.radius, to.radius) <= curve.rounding.as_share_of_reach { return false }

  // A wide sweep might have gone the other way round.
  if from.sweep_to(to).abs() > 0.125 { return false }

  blur = 4 * curve.rounding.as_share_of_reach * (@per_lap / (tau * radius) + @per_radius)
  lane = Lane { start: from, chord: @offset(from, to), margin: @tolerance + blur }
  @stays_in(lane, curve, from, to)
}

// The space round a chord of the stretched curve.
data Lane { start: Polar, chord: Point, margin: F64 }

// Tests the cubic through four evenly timed points, and not just the points, since the tip of a
// hairpin can lie between them. A cubic strays at most 3/4 as far as its Bézier control points.
fn Lane.holds(self, a: Point, b: Point, c: Point, d: Point) -> Bool {
  controls = [b * 18.0 - a * 5.0 - c * 9.0 + d * 2.0, c * 18.0 - d * 5.0 - b * 9.0 + a * 2.0]
  controls.all(control => 0.75 * distance_to_chord(control / 6.0, @chord) <= @margin)
}

// Near the center, the slightest move can swing the bearing through a whole lap. So probes only
// speak for a step that surely keeps clear of it, and any other is probed more closely.
fn Stretch.stays_in(self, lane: Lane, curve: Curve, from: Polar, to: Polar) -> Bool {
  [early, late] = probes(curve, from, to)
  (first, second) = (@offset(lane.start, from), @offset(lane.start, early))
  (third, fourth) = (@offset(lane.start, late), @offset(lane.start, to))
  if not lane.holds(first, second, third, fourth) { return false }

  if curve.motion.max_wander(from.sample(), to.sample()) <= min(from.radius, to.radius) / 2 {
    return true
  }

  // allow(may-not-terminate): after some 35 thirds, a step moves the pen less than its noise.
  [(from, early), (early, late), (late, to)].all(((a, b)) => {
    max(a.radius, b.radius) <= 4 * curve.rounding.as_share_of_reach or @stays_in(lane, curve, a, b)
  })
}

// One probe in the middle would miss an S.
fn probes(curve: Curve, from: Polar, to: Polar) -> [Polar; 2] {
  third = (to.time - from.time) / 3
  [Polar.of(curve, from.time + third), Polar.of(curve, to.time - third)]
}

fn Stretch.offset(self, from: Polar, to: Polar) -> Point {
  Point { x: from.sweep_to(to) * @per_lap, y: (to.radius - from.radius) * @per_radius }
}
