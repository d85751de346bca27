// How far rounding can put a curve's points from the true ones.

import math { tau }
import ./chain { Arm, rounding_of_sum }
import ./motion { Motion }
import ./ratio
import ./scale { Scale }

// One bound, for two kinds of point. A traced point is in the caller's unit of length, and has had
// the center added. A point of the motion is measured from the center, in units of the reach.
pub data Rounding { as_length: F64, as_share_of_reach: F64 }

// Takes each arm at the longest that it gets, and the slack in the curve's symmetry.
pub fn Rounding.of(
  arms: [Arm],
  motion: Motion,
  reach: F64,
  scaling: Scale,
  slack: F64,
) -> Rounding {
  // An angle's rounding error grows with the turns that have been made.
  travel = motion.rotors.sum(rotor => rotor.start.length() * tau * rotor.turns.abs())
  underflow = max(F64.smallest_normal(), scaling.longest(F64.smallest_normal()))
  in_angles = 4 * F64.epsilon() * travel * reach + underflow

  with_center = 2 * rounding_of_sum(arms) + in_angles
  without_center = 2 * rounding_of_sum(arms.filter(arm => arm.speed != ratio.zero)) + in_angles
  share_from_stretches = scaling.added_rounding(slack)
  Rounding {
    as_length: with_center + share_from_stretches * reach,
    as_share_of_reach: without_center / reach + share_from_stretches,
  }
}
