// The closed curve that a pen draws at the end of a chain of rotating arms.

import ./chain { Arm, Chain, Symmetry, check_finite, is_period_of, is_symmetry_of }
import ./motion { Motion, Rotor }
import ./pen
import ./plane { Point, direction, point_limit }
import ./problem { Problem }
import ./ratio { Ratio }
import ./repeat { Repeat }
import ./rounding { Rounding }
import ./scale { Scale, unscaled }

// A curve is made of equal petals, each of which is the last one turned about the center.
pub type Curve {
  pub readonly period: Ratio,  // In turns of the drive.
  pub readonly symmetry: Symmetry,
  pub readonly center: Point,
  // The pen stays within this of the center, give or take rounding. For arms that all but cancel,
  // that's the rounding of their own lengths.
  pub readonly reach: F64,
  // It's about the center, in units of the reach, so that no size overflows or underflows. A petal
  // takes one unit of time.
  internal motion: Motion,
  internal own_count: Int,  // Its petals. A band may have another count.
  internal stride: Int,     // Each petal is drawn stride/own_count of a turn on from the last.
  internal spread: F64,     // The part of a gap between petals that a band's copies share out.
  internal rounding: Rounding,
  // What it was made from, so that another stretch can start afresh.
  chain: Chain,
  scaling: Scale,
} where 0 <= stride < own_count

pub fn Curve.new(arms: [Arm]) -> Curve fails Problem {
  claim if succeeds {
    identical(result.chain.arms[..], arms) and is_period_of(result.period, arms)
  }

  claim if succeeds { is_symmetry_of(result.symmetry, result.period, arms) }

  Curve.scaled(Chain(arms), unscaled)
}

// The curve whose points are `x` times as far from the center along x, and `y` times as far along
// y, at the same turns of the drive. Unequal factors usually leave it just one or two petals.
pub fn Curve.stretched(self, x: F64, y: F64) -> Curve fails Problem {
  claim if not (0.0 < x < F64.infinity() and 0.0 < y < F64.infinity()) { fails }
  claim if succeeds {
    identical(result.chain.arms, @chain.arms) and is_period_of(result.period, @chain.arms)
  }

  Curve.scaled(@chain, @scaling.times(x, y))
}

fn Curve.scaled(take chain: Chain, scaling: Scale) -> Curve fails Problem {
  spec arms = old chain.arms
  claim if succeeds {
    identical(result.chain.arms, arms) and is_period_of(result.period, arms)
  }

  claim if succeeds and scaling.is_uniform() {
    is_symmetry_of(result.symmetry, result.period, arms)
  }

  // For the curve's size and its rounding, a turning arm counts as the longest that it gets.
  longest = chain.arms.map(arm => {
    if arm.speed == ratio.zero { arm } else { Arm { ..arm, length: scaling.longest(arm.length) } }
  })

  check_finite(longest)
  Repeat { symmetry, stride, slack } = Repeat.of(chain, scaling)
  (own_count, count_before) = (symmetry.petal_count(), chain.symmetry.petal_count())
  reach = scaling.longest(chain.reach)
  motion = Motion { rotors: rotors_of(chain, own_count), aspect: scaling.aspect() }
  rounding = Rounding.of(longest, motion, reach, scaling, slack)
  Curve {
    period: chain.period,
    symmetry,
    center: chain.center,
    reach,
    motion,
    own_count,
    stride,
    spread: if own_count < count_before { F64(own_count) / F64(count_before) } else { 1.0 },
    rounding,
    chain,
    scaling,
  }
}

fn rotors_of(chain: Chain, own_count: Int) -> List<Rotor> {
  chain.links.map(link => {
    Rotor { start: link.start / chain.reach, turns: F64(link.cycles) / F64(own_count) }
  })
}

// The point of the true curve after a fraction of its period, to within a billionth of the reach.
pub fn Curve.point_at(self, fraction: F64) -> Point fails Problem {
  if not fraction.is_finite() { fail :not_finite }
  @center + pen.position(@chain.hands, fraction).times(@motion.aspect) * @reach
}

// Traces one period as a polyline that's within `tolerance` of the curve, and ends on its first
// point. One petal is sampled and the rest are copies, so the polyline has the curve's symmetry.
//
// A few nested gears can take billions of turns to close, so a larger max_points may fill memory.
pub fn Curve.trace(self, tolerance: F64, max_points: Int = point_limit) -> List<Point>
    fails Problem {
  claim if succeeds { plane.is_closed(result) and result.size <= max_points }

  rounding = @rounding.as_length
  if not (tolerance >= 2 * rounding) { fail :tolerance_too_fine(2 * rounding) }
  if not rounding.is_finite() { fail :not_finite }  // Sampling would never end.
  if max_points < 1 { fail :too_many_points(max_points) }
  petal = @motion.sample((tolerance - rounding) / @reach, (max_points - 1) / @own_count)
    else fail :too_many_points(max_points)

  var points = List<Point>(), steps_round = 0
  for done in 0..@own_count {
    invariant points.size == done * (petal.size - 1)

    placement = direction(F64(steps_round) / F64(@own_count)) * @reach
    for sample in petal[..petal.size - 1] { points.push(@center + sample.point.rotate(placement)) }
    steps_round = (steps_round - @own_count + @stride).floor_mod(@own_count)
  }

  points.push(points[0])
  points
}

pub proof fn trace_is_limited_by_default(curve: Curve, tolerance: F64) {
  claim if curve.trace(tolerance) returns points { points.size <= 10_000_000 }
}
