// Where the pen is at any fraction of its period. A Motion is quicker, and does for a curve that's
// short enough to trace, but its error grows with the turns that an arm has made.

import ./chain { Arm }
import ./plane { Point, direction, origin }
import ./ratio { Whole }
import ./wide { Wide }

// A vector that's `start` at first, and makes `cycles` turns in the period.
pub data Hand { start: Point, cycles: Whole }

// Puts arms of one speed end to end, and measures them in `unit`. If they all but cancel, their
// rounding would be much of what's left, so it's done in wide numbers. They're scaled first, so
// that nothing underflows.
pub fn Hand.new(arms: [Arm], cycles: Whole, unit: F64) -> Hand {
  if arms is [only] {
    return Hand { start: only.heading() * (only.length / unit), cycles }
  }

  (rest, doublings) = unit.frexp()
  var x = Wide { high: 0.0 }, y = x
  for arm in arms {
    length = Wide { high: arm.length.ldexp(-doublings) }
    (cos, sin) = wide.cos_and_sin(arm.start_degrees)
    x = x.plus(cos.times(length))
    y = y.plus(sin.times(length))
  }

  Hand { start: Point { x: x.high, y: y.high } / rest, cycles }
}

// The sum of the hands.
pub fn position(hands: [Hand], fraction: F64) -> Point {
  var sum = origin
  for hand in hands {
    sum += hand.start.rotate(direction(part_of_turn(hand.cycles, fraction)))
  }

  sum
}

// The product, give or take whole turns. Those are taken off before anything is rounded, and the
// cycles are split in two since a float doesn't hold 64 bits.
fn part_of_turn(cycles: Int, fraction: F64) -> F64 {
  few = cycles % (1 << 32)
  [cycles - few, few].sum(count => {
    turns = Wide { high: F64(count) }.times(Wide { high: without_wholes(fraction) })
    without_wholes(turns.high) + turns.low
  })
}

fn without_wholes(number: F64) -> F64 { number - number.round() }
