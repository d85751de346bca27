// The pen's path as a sum of steadily turning vectors, and where to sample it.

import math { tau }
import ./plane { Point, direction, origin }

// A vector that's `start` at time 0, and makes `turns` in each unit of time.
pub data Rotor { start: Point, turns: F64 }

fn Rotor.at(self, time: F64) -> Point { @start.rotate(direction(@turns * time)) }

// The sum's x and y are multiplied by those of `aspect`, which are at most 1.
pub data Motion { rotors: List<Rotor>, aspect: Point = Point { x: 1.0, y: 1.0 } }

pub fn Motion.position(self, time: F64) -> Point {
  var sum = origin
  for rotor in @rotors { sum += rotor.at(time) }
  sum.times(@aspect)
}

pub fn Motion.fastest_turns(self) -> F64 {
  @rotors.map(rotor => rotor.turns.abs()).max() else panic("a motion has a rotor")
}

fn Motion.acceleration(self, time: F64) -> Point {
  var sum = origin
  for rotor in @rotors { sum -= rotor.at(time) * (tau * rotor.turns).powi(2) }
  sum.times(@aspect)
}

// The acceleration never changes faster than this.
fn Motion.max_jerk(self) -> F64 {
  @rotors.sum(rotor => rotor.start.length() * (tau * rotor.turns.abs()).powi(3))
}

pub data Sample { time: F64, point: Point }

pub fn Motion.sample_at(self, time: F64) -> Sample { Sample { time, point: @position(time) } }

// Whether the pen is getting further from the origin. Each rotor's end moves square to the rotor.
// The aspect squeezes that velocity too, which in a dot product is the same as squeezing the point.
pub fn Motion.moves_outward(self, sample: Sample) -> Bool {
  outward = sample.point.times(@aspect)
  @rotors.sum(rotor => rotor.at(sample.time).cross(outward) * rotor.turns) > 0.0
}

// However loose the tolerance, a circle doesn't collapse to a line or a dot.
const longest_step = 0.25

// Samples times 0 to 1, so that each chord and its arc are within the tolerance of each other. Each
// step is nearly as long as that allows. Returns none if it takes more than max_chords.
pub fn Motion.sample(self, tolerance: F64, max_chords: Int) -> List<Sample>? {
  claim if result is some(samples) { 2 <= samples.size <= max_chords + 1 }

  var last = @sample_at(0.0), step = longest_step
  var samples: List<Sample> = [last]
  while last.time < 1.0 {
    // The last two steps share what's left, so that neither is a sliver.
    left = 1.0 - last.time
    next = @sample_at(if left <= step { 1.0 } else { last.time + min(step, left / 2) })
    error = @chord_error(last, next)

    // The error grows about as the square of the step. Aiming a little short saves retries.
    growth = (0.95 * (tolerance / error).sqrt()).clamp(0.1, 2.0)
    step = min((next.time - last.time) * growth, longest_step)
    if error <= tolerance {
      if samples.size > max_chords { return none }
      samples.push(next)
      last = next
    }
  }

  samples
}

// Between two samples, the pen is never further than this from either.
pub fn Motion.max_wander(self, from: Sample, to: Sample) -> F64 {
  (to.point - from.point).length() + @chord_error(from, to)
}

// An upper bound on the distance from the arc to its chord, and from the chord to the arc. It comes
// from derivatives and not from trial points, which a small fast loop could slip between.
//
// At the fraction s of a step of length h, a coordinate whose acceleration is at most a differs
// from its linear interpolation by at most a h² s (1 - s) / 2. We apply that across the chord, and
// along it, where it only matters if the pen can run past an end, as it does at a cusp.
fn Motion.chord_error(self, from: Sample, to: Sample) -> F64 {
  step = to.time - from.time
  chord = to.point - from.point
  heading = chord.normalize() else direction(0.0)  // For a chord of no length, any will do.

  acceleration = @acceleration(from.time + step / 2)
  drift = @max_jerk() * step / 2
  across = (heading.cross(acceleration).abs() + drift) * step * step
  along = (heading.dot(acceleration).abs() + drift) * step * step

  excess = along / 2 - chord.length()
  overshoot = if excess > 0.0 { excess * excess / (2 * along) } else { 0.0 }
  (across / 8).hypot(overshoot)
}
