// Slow, plain versions of what the package computes, which call none of its geometry, and small
// inputs to compare the two on.

import guilloche { Arm, Point, Ratio }
import math { tau }

pub fn point(x: F64, y: F64) -> Point { Point { x, y } }

pub fn distance(a: Point, b: Point) -> F64 { (a.x - b.x).hypot(a.y - b.y) }

pub fn turned(p: Point, turns: F64) -> Point {
  (cos, sin) = ((tau * turns).cos(), (tau * turns).sin())
  point(p.x * cos - p.y * sin, p.x * sin + p.y * cos)
}

pub fn as_float(ratio: Ratio) -> F64 { F64(ratio.numerator) / F64(ratio.denominator) }

// Where the pen is after some turns of the drive.
pub fn pen_at(arms: [Arm], turns: F64) -> Point {
  var pen = point(0.0, 0.0)
  for arm in arms {
    pen += turned(point(arm.length, 0.0), arm.start_degrees / 360 + as_float(arm.speed) * turns)
  }

  pen
}

pub type Numerator = Int where -9 <= it <= 9
pub type Denominator = Int where 1 <= it <= 3
pub type Length = Int where 0 <= it <= 20
pub data SmallArm { length: Length, top: Numerator, bottom: Denominator, degrees: i16 }

// The first arm has a length that the others can't cancel, so the pen always moves.
pub fn arms_of(others: [SmallArm; 3]) -> List<Arm> {
  [Arm { length: 10.1, speed: Ratio(1) }] + others.map(arm => {
    Arm {
      length: F64(arm.length),
      speed: Ratio(arm.top, arm.bottom),
      start_degrees: F64(arm.degrees),
    }
  })
}

pub fn arm(length: F64, speed: Int, start_degrees: F64 = 0.0) -> Arm {
  Arm { length, speed: Ratio(speed), start_degrees }
}
