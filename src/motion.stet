// The pen's path as a sum of steadily turning vectors.

import ./plane { Point, direction, origin }

// A vector that's `start` at time 0, and makes `turns` in each unit of time.
pub data Rotor { start: Point, turns: F64 }

fn Rotor.at(self, time: F64) -> Point { @start.rotate(direction(@turns * time)) }

pub data Motion { rotors: List<Rotor> }

pub fn Motion.position(self, time: F64) -> Point {
  var sum = origin
  for rotor in @rotors { sum += rotor.at(time) }
  sum
}
