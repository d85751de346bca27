// Runs drawings on either side of the limit of 10,000,000 points.

import guilloche { Gears, Problem, Stage }

fn is_refused(count_points: fn() -> Int fails Problem) -> Bool {
  _ = count_points() catch problem { return problem == :too_many_points(10_000_000) }
  false
}

fn main() {
  stages: List<Stage> = [
    Stage { track: :inside(150), wheel: 97, pen_offset: 10.0 },
    Stage { track: :inside(80), wheel: 53, pen_offset: 5.0 },
    Stage { track: :inside(45), wheel: 31, pen_offset: 20.0 },
  ]

  three = Gears { stages }.curve()
  if not is_refused(() => three.trace(0.05).size) { panic("three gears passed the limit") }
}
