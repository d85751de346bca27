// A chain of rotating arms, and what it draws before any stretch.

part proofs/chain

import ./closure {
  Closure, alike_in_cycles, keep_in_step, makes_whole_turns, never_closes_sooner, turn_alike,
}
import ./pen { Hand }
import ./plane { Point, direction, origin }
import ./problem { Problem }
import ./ratio { Ratio, Whole }

// An arm turns about the end of the one before it. Its speed is in turns for each turn of the
// drive. Both speed and angle are measured against the paper, so the order of arms doesn't matter.
pub data Arm { length: F64, speed: Ratio, start_degrees: F64 = 0.0 }

internal fn Arm.heading(self) -> Point { direction(@start_degrees.floor_mod(360.0) / 360) }

// With `:order(n)`, 1/n of a turn about its center carries the curve onto itself.
pub type Symmetry = circle | order(Int)

// Takes an order from Closure.symmetry_order.
internal fn Symmetry.of_order(order: Int) -> Symmetry {
  if order == 0 { :circle } else { :order(order) }
}

// A circle is drawn as one petal.
internal fn Symmetry.petal_count(self) -> Int {
  match self {
    :circle => 1
    :order(order) => order
  }
}

// All the arms of one speed, as a vector that's `start` at first and makes `cycles` in the period.
pub data Link { start: Point, cycles: Whole }

pub type Chain {
  pub readonly arms: List<Arm>,
  pub readonly period: Ratio,
  pub readonly symmetry: Symmetry,
  pub readonly center: Point,      // The sum of the arms that stand still.
  pub readonly links: List<Link>,  // The arms that turn.
  pub readonly reach: F64,         // The sum of the links' lengths.
  pub readonly hands: List<Hand>,  // The links again, more precisely and in units of the reach.
}
  claim is_period_of(@period, @arms)
  claim is_symmetry_of(@symmetry, @period, @arms)

pub fn Chain.new(arms: [Arm]) -> Chain fails Problem {
  claim if succeeds { identical(result.arms[..], arms) }

  check_finite(arms)
  var bundles = bundles_by_speed(arms)
  center = bundles.swap_remove(ratio.zero)?.sum else origin
  if bundles.is_empty() { fail :pen_never_moves }

  speeds = bundles.keys()
  prove every speed in speeds {
    any arm in arms { arm.speed == speed and arm.length != 0.0 }
  }

  closure = Closure.of(speeds)
  order = closure.symmetry_order()
  proof period_carries_over(arms, speeds, closure)
  proof symmetry_carries_over(arms, speeds, closure, order)

  var reach = 0.0
  for _, bundle in bundles { reach += bundle.length() }

  var links = List<Link>(), hands = List<Hand>()
  for i, cycles in closure.cycles {
    bundle = bundles[speeds[i]]
    links.push(Link { start: bundle.sum, cycles })
    hands.push(Hand(bundle.arms, cycles, reach))
  }

  symmetry = Symmetry.of_order(order)
  Chain { arms, period: closure.period, symmetry, center, links, reach, hands }
}

// Any two points that the arms can reach have to be a finite distance apart.
pub fn check_finite(arms: [Arm]) fails Problem {
  if not (2 * arms.sum(arm => arm.length.abs())).is_finite() { fail :not_finite }
  if not arms.all(arm => arm.start_degrees.is_finite()) { fail :not_finite }
}

// Arms of one speed, and where they end at first.
data Bundle { arms: List<Arm>, sum: Point }

fn Bundle.new(take arms: List<Arm>) -> Bundle {
  var sum = origin
  for arm in arms { sum += arm.heading() * arm.length }
  Bundle { arms, sum }
}

fn Bundle.length(self) -> F64 { @sum.x.hypot(@sum.y) }

// Arms of one speed act as a single arm. One that comes to nothing is left out, since its speed
// would lengthen the period, and the pen would go over the curve again.
fn bundles_by_speed(arms: [Arm]) -> Map<Ratio, Bundle> {
  claim every speed, _ in result {
    any arm in arms { arm.speed == speed and arm.length != 0.0 }
  }

  claim every arm in arms {
    if arm.is_alone_in(arms) { result.has(arm.speed) }
  }

  var bundles = Map<Ratio, Bundle>()
  groups = arms.group_by(arm => arm.speed)
  for speed, group in groups {
    invariant every kept, _ in bundles {
      any arm in arms { arm.speed == kept and arm.length != 0.0 }
    }

    invariant every arm in arms {
      if arm.is_alone_in(arms) and not _rest.has(arm.speed) { bundles.has(arm.speed) }
    }

    // It takes two to cancel, so only then do the floats decide.
    with_length = group.count(arm => arm.length != 0.0)
    prove identical(group, arms.filter(arm => arm.speed == speed))
    prove with_length == arms.count(other => other.speed == speed and other.length != 0.0)
    bundle = Bundle(group)
    if with_length == 1 or (with_length > 1 and bundle.length() > rounding_of_sum(bundle.arms)) {
      bundles[speed] = bundle
    }
  }

  bundles
}

// A bound on the rounding error in putting these arms end to end.
pub fn rounding_of_sum(arms: [Arm]) -> F64 {
  F64.epsilon() * F64(arms.size + 16) * arms.sum(arm => arm.length.abs())
}

// Each arm that surely moves the pen makes whole turns in the period, and there's no earlier time
// when all that may move it have. Unless two arms share a speed, those are the same arms.
pub spec fn is_period_of(period: Ratio, arms: [Arm]) -> Bool {
  period.numerator > 0
    and (every arm in arms {
      if arm.surely_moves_pen(arms) { makes_whole_turns(arm.speed, period) }
    })
    and every time: Ratio {
      if time.numerator > 0 and are_back_at(time, arms) { not time.is_less_than(period) }
    }
}

// Likewise, 1/n of the period turns the first kind of arms by one angle, and n is a multiple of any
// order that would do so for the second kind. A circle has just one speed.
pub spec fn is_symmetry_of(symmetry: Symmetry, period: Ratio, arms: [Arm]) -> Bool {
  match symmetry {
    :circle => every a in arms {
      every b in arms {
        if a.surely_moves_pen(arms) and b.surely_moves_pen(arms) { a.speed == b.speed }
      }
    }
    :order(n) => n > 0
      and (every a in arms {
        every b in arms {
          if a.surely_moves_pen(arms) and b.surely_moves_pen(arms) {
            turn_alike(a.speed, b.speed, period, n)
          }
        }
      })
      and every order: Int {
        if order > 0 and all_turn_alike(arms, period, order) { n % order == 0 }
      }
  }
}

spec fn are_back_at(time: Ratio, arms: [Arm]) -> Bool {
  every arm in arms {
    if arm.may_move_pen() { makes_whole_turns(arm.speed, time) }
  }
}

pub spec fn all_turn_alike(arms: [Arm], period: Ratio, order: Int) -> Bool {
  every a in arms {
    every b in arms {
      if a.may_move_pen() and b.may_move_pen() { turn_alike(a.speed, b.speed, period, order) }
    }
  }
}

spec fn Arm.may_move_pen(self) -> Bool { @length != 0.0 and @speed.numerator != 0 }

pub spec fn Arm.surely_moves_pen(self, arms: [Arm]) -> Bool {
  @may_move_pen() and @is_alone_in(arms)
}

// No other arm could cancel it.
spec fn Arm.is_alone_in(self, arms: [Arm]) -> Bool {
  arms.count(other => other.speed == @speed and other.length != 0.0) == 1
}
