// The closed curve that a pen draws at the end of a chain of rotating arms.

import ./closure { Closure }
import ./motion { Motion, Rotor }
import ./plane { Point, direction, origin }
import ./problem { Problem }
import ./ratio { Ratio }

// An arm turns about the tip of the one before it. Its speed is in turns for each turn of the
// drive. Both speed and angle are measured against the paper, so the order of arms doesn't matter.
pub data Arm { length: F64, speed: Ratio, start_degrees: F64 = 0.0 }

// With `:order(n)`, 1/n of a turn about its center carries the curve onto itself.
pub type Symmetry = circle | order(Int)

// A curve is made of equal petals, each of which is the last one turned about the center.
pub type Curve {
  pub readonly period: Ratio,  // In turns of the drive.
  pub readonly symmetry: Symmetry,
  pub readonly center: Point,
  pub readonly reach: F64,  // The pen is never further than this from the center.
  // It's about the center, in units of the reach, so that no size overflows or underflows. A petal
  // takes one unit of time.
  internal motion: Motion,
  internal petals: Int,
} where petals > 0

pub fn Curve.new(arms: [Arm]) -> Curve fails Problem {
  total_length = arms.sum(arm => arm.length.abs())
  if not (2 * total_length).is_finite() { fail :not_finite }
  if not arms.all(arm => arm.start_degrees.is_finite()) { fail :not_finite }

  var tips = tips_by_speed(arms)
  center = tips.swap_remove(ratio.zero) else origin
  if tips.is_empty() { fail :pen_never_moves }

  closure = Closure.of(tips.keys())
  order = closure.symmetry_order()
  petals = max(order, 1)
  starts = tips.values()
  reach = starts.sum(tip => tip.x.hypot(tip.y))
  rotors = List.filled_by(starts.size, i => {
    Rotor { start: starts[i] / reach, turns: F64(closure.cycles[i]) / F64(petals) }
  })

  Curve {
    period: closure.period,
    symmetry: if order == 0 { :circle } else { :order(order) },
    center,
    reach,
    motion: Motion { rotors },
    petals,
  }
}

// The point of the true curve after a fraction of its period.
pub fn Curve.point_at(self, fraction: F64) -> Point {
  @center + @motion.position(fraction.floor_mod(1.0) * F64(@petals)) * @reach
}

// Arms of one speed act as a single arm. One that comes to nothing is left out, since its speed
// would lengthen the period, and the pen would go over the curve again.
fn tips_by_speed(arms: [Arm]) -> Map<Ratio, Point> {
  var tips = Map<Ratio, Point>()
  for speed, group in arms.group_by(arm => arm.speed) {
    var tip = origin
    for arm in group {
      tip += direction(arm.start_degrees.floor_mod(360.0) / 360) * arm.length
    }

    if tip.x.hypot(tip.y) > rounding_of_sum(group) { tips[speed] = tip }
  }

  tips
}

// A bound on the rounding error in putting these arms end to end.
fn rounding_of_sum(arms: [Arm]) -> F64 {
  F64.epsilon() * F64(arms.size + 16) * arms.sum(arm => arm.length.abs())
}
