// The closed curve that a pen draws at the end of a chain of rotating arms.

part proofs/curve

import math { tau }
import ./closure {
  Closure, alike_in_cycles, keep_in_step, makes_whole_turns, never_closes_sooner, turn_alike,
}
import ./motion { Motion, Rotor }
import ./pen { Hand }
import ./plane { Point, direction, origin, point_limit }
import ./problem { Problem }
import ./ratio { Ratio }
import ./scale { Scale, least_slack, unscaled }

// An arm turns about the end of the one before it. Its speed is in turns for each turn of the
// drive. Both speed and angle are measured against the paper, so the order of arms doesn't matter.
pub data Arm { length: F64, speed: Ratio, start_degrees: F64 = 0.0 }

internal fn Arm.heading(self) -> Point { direction(@start_degrees.floor_mod(360.0) / 360) }

// With `:order(n)`, 1/n of a turn about its center carries the curve onto itself.
pub type Symmetry = circle | order(Int)

// A curve is made of equal petals, each of which is the last one turned about the center.
pub type Curve {
  pub readonly period: Ratio,  // In turns of the drive.
  pub readonly symmetry: Symmetry,
  pub readonly center: Point,
  pub readonly reach: F64,  // The pen is never further than this from the center.
  // It's about the center, in units of the reach, so that no size overflows or underflows. A petal
  // takes one unit of time.
  internal motion: Motion,
  internal own_count: Int,  // Its petals. A band may have another count.
  internal stride: Int,     // Each petal is drawn stride/own_count of a turn on from the last.
  internal spread: F64,     // The part of a gap between petals that a band's copies share out.
  internal rounding: F64,   // A bound on the rounding error in a traced point.
  internal noise: F64,      // The same for a point of the motion, which the center doesn't affect.
  hands: List<Hand>,        // The motion's rotors again, but precise enough for any one point.
  // What it was made from, so that another stretch can start afresh.
  arms: List<Arm>,
  scaling: Scale,
} where 0 <= stride < own_count

pub fn Curve.new(arms: [Arm]) -> Curve fails Problem {
  claim if succeeds {
    identical(result.arms[..], arms) and is_period_of(result.period, arms)
  }

  claim if succeeds { is_symmetry_of(result.symmetry, result.period, arms) }

  Curve.scaled(arms, unscaled)
}

// The curve whose points are `x` times as far from the center along x, and `y` times as far along
// y, at the same turns of the drive. Unequal factors usually leave it just one or two petals.
pub fn Curve.stretched(self, x: F64, y: F64) -> Curve fails Problem {
  claim if not (0.0 < x < F64.infinity() and 0.0 < y < F64.infinity()) { fails }
  claim if succeeds {
    identical(result.arms, @arms) and is_period_of(result.period, @arms)
  }

  Curve.scaled(@arms, @scaling.times(x, y))
}

fn Curve.scaled(arms: [Arm], scaling: Scale) -> Curve fails Problem {
  claim if succeeds {
    identical(result.arms[..], arms) and is_period_of(result.period, arms)
  }

  claim if succeeds and scaling.is_uniform() {
    is_symmetry_of(result.symmetry, result.period, arms)
  }

  // For the curve's size and its rounding, a turning arm counts as the longest that it gets.
  longest = arms.map(arm => {
    if arm.speed == ratio.zero { arm } else { Arm { ..arm, length: scaling.longest(arm.length) } }
  })

  total_length = longest.sum(arm => arm.length.abs())
  if not (2 * total_length).is_finite() { fail :not_finite }
  if not arms.all(arm => arm.start_degrees.is_finite()) { fail :not_finite }

  var sums = sums_by_speed(arms)
  center = sums.swap_remove(ratio.zero) else origin
  if sums.is_empty() { fail :pen_never_moves }

  speeds = sums.keys()
  prove every speed in speeds {
    any arm in arms { arm.speed == speed and arm.length != 0.0 }
  }

  closure = Closure.of(speeds)
  own_order = closure.symmetry_order()
  proof period_carries_over(arms, speeds, closure)
  proof symmetry_carries_over(arms, speeds, closure, own_order)
  starts = sums.values()
  (order, cycles, slack) = if scaling.is_uniform() {
    (own_order, closure.cycles[0], scaling.slack())
  } else if scaling.circles(starts, closure.cycles) is some(circles) {
    (Closure { ..closure, cycles: circles }.symmetry_order(), circles[0], scaling.slack())
  } else {
    // Half a turn is the only one that carries an ellipse onto itself, whatever the factors are.
    (own_order.gcd(2), closure.cycles[0], least_slack)
  }

  own_count = max(order, 1)
  own_reach = starts.sum(sum => sum.x.hypot(sum.y))
  reach = scaling.longest(own_reach)
  rotors = List.filled_by(starts.size, i => {
    Rotor { start: starts[i] / own_reach, turns: F64(closure.cycles[i]) / F64(own_count) }
  })

  groups = arms.group_by(arm => arm.speed)
  hands = List.filled_by(speeds.size, i => Hand(groups[speeds[i]], closure.cycles[i], own_reach))

  // An angle's rounding error grows with the turns that have been made.
  travel = rotors.sum(rotor => rotor.start.length() * tau * rotor.turns.abs())
  underflow = max(F64.smallest_normal(), scaling.longest(F64.smallest_normal()))
  in_angles = 4 * F64.epsilon() * travel * reach + underflow
  turning = longest.filter(arm => arm.speed != ratio.zero)

  Curve {
    period: closure.period,
    symmetry: if order == 0 { :circle } else { :order(order) },
    center,
    reach,
    motion: Motion { rotors, aspect: scaling.aspect() },
    own_count,
    stride: cycles.floor_mod(own_count),
    spread: if own_count < own_order { F64(own_count) / F64(own_order) } else { 1.0 },
    rounding: 2 * rounding_of_sum(longest) + in_angles + scaling.noise(slack) * reach,
    noise: (2 * rounding_of_sum(turning) + in_angles) / reach + scaling.noise(slack),
    hands,
    arms,
    scaling,
  }
}

// The point of the true curve after a fraction of its period, to within a billionth of the reach.
pub fn Curve.point_at(self, fraction: F64) -> Point fails Problem {
  if not fraction.is_finite() { fail :not_finite }
  @center + pen.position(@hands, fraction).times(@motion.aspect) * @reach
}

// Traces one period as a polyline that's within `tolerance` of the curve, and ends on its first
// point. One petal is sampled and the rest are copies, so the polyline has the curve's symmetry.
//
// A few nested gears can take billions of turns to close, so a larger max_points may fill memory.
pub fn Curve.trace(self, tolerance: F64, max_points: Int = point_limit) -> List<Point>
    fails Problem {
  claim if succeeds { plane.is_closed(result) and result.size <= max_points }

  if not (tolerance >= 2 * @rounding) { fail :tolerance_too_fine(2 * @rounding) }
  if not @rounding.is_finite() { fail :not_finite }  // Sampling would never end.
  if max_points < 1 { fail :too_many_points(max_points) }
  petal = @motion.sample((tolerance - @rounding) / @reach, (max_points - 1) / @own_count)
    else fail :too_many_points(max_points)

  var points = List<Point>(), steps_round = 0
  for done in 0..@own_count {
    invariant points.size == done * (petal.size - 1)

    placement = direction(F64(steps_round) / F64(@own_count)) * @reach
    for sample in petal[..petal.size - 1] { points.push(@center + sample.point.rotate(placement)) }
    steps_round = (steps_round - @own_count + @stride).floor_mod(@own_count)
  }

  points.push(points[0])
  points
}

pub proof fn trace_is_limited_by_default(curve: Curve, tolerance: F64) {
  claim if curve.trace(tolerance) returns points { points.size <= 10_000_000 }
}

// Arms of one speed act as a single arm. One that comes to nothing is left out, since its speed
// would lengthen the period, and the pen would go over the curve again.
fn sums_by_speed(arms: [Arm]) -> Map<Ratio, Point> {
  claim every speed, _ in result {
    any arm in arms { arm.speed == speed and arm.length != 0.0 }
  }

  claim every arm in arms {
    if arm.is_alone_in(arms) { result.has(arm.speed) }
  }

  var sums = Map<Ratio, Point>()
  groups = arms.group_by(arm => arm.speed)
  for speed, group in groups {
    invariant every kept, _ in sums {
      any arm in arms { arm.speed == kept and arm.length != 0.0 }
    }

    invariant every arm in arms {
      if arm.is_alone_in(arms) and not _rest.has(arm.speed) { sums.has(arm.speed) }
    }

    var sum = origin
    for arm in group { sum += arm.heading() * arm.length }

    // It takes two to cancel, so only then do the floats decide.
    with_length = group.count(arm => arm.length != 0.0)
    prove identical(group, arms.filter(arm => arm.speed == speed))
    prove with_length == arms.count(other => other.speed == speed and other.length != 0.0)
    if with_length == 1 or (with_length > 1 and sum.x.hypot(sum.y) > rounding_of_sum(group)) {
      sums[speed] = sum
    }
  }

  sums
}

// A bound on the rounding error in putting these arms end to end.
fn rounding_of_sum(arms: [Arm]) -> F64 {
  F64.epsilon() * F64(arms.size + 16) * arms.sum(arm => arm.length.abs())
}

// Each arm that surely moves the pen makes whole turns in the period, and there's no earlier time
// when all that may move it have. Unless two arms share a speed, those are the same arms.
pub spec fn is_period_of(period: Ratio, arms: [Arm]) -> Bool {
  period.numerator > 0
    and (every arm in arms {
      if arm.surely_moves_pen(arms) { makes_whole_turns(arm.speed, period) }
    })
    and every time: Ratio {
      if time.numerator > 0 and are_back_at(time, arms) { not time.is_less_than(period) }
    }
}

// Likewise, 1/n of the period turns the first kind of arms by one angle, and n is a multiple of any
// order that would do so for the second kind. A circle has just one speed.
pub spec fn is_symmetry_of(symmetry: Symmetry, period: Ratio, arms: [Arm]) -> Bool {
  match symmetry {
    :circle => every a in arms {
      every b in arms {
        if a.surely_moves_pen(arms) and b.surely_moves_pen(arms) { a.speed == b.speed }
      }
    }
    :order(n) => n > 0
      and (every a in arms {
        every b in arms {
          if a.surely_moves_pen(arms) and b.surely_moves_pen(arms) {
            turn_alike(a.speed, b.speed, period, n)
          }
        }
      })
      and every order: Int {
        if order > 0 and all_turn_alike(arms, period, order) { n % order == 0 }
      }
  }
}

spec fn are_back_at(time: Ratio, arms: [Arm]) -> Bool {
  every arm in arms {
    if arm.may_move_pen() { makes_whole_turns(arm.speed, time) }
  }
}

pub spec fn all_turn_alike(arms: [Arm], period: Ratio, order: Int) -> Bool {
  every a in arms {
    every b in arms {
      if a.may_move_pen() and b.may_move_pen() { turn_alike(a.speed, b.speed, period, order) }
    }
  }
}

spec fn Arm.may_move_pen(self) -> Bool { @length != 0.0 and @speed.numerator != 0 }

pub spec fn Arm.surely_moves_pen(self, arms: [Arm]) -> Bool {
  @may_move_pen() and @is_alone_in(arms)
}

// No other arm could cancel it.
spec fn Arm.is_alone_in(self, arms: [Arm]) -> Bool {
  arms.count(other => other.speed == @speed and other.length != 0.0) == 1
}
