// The gears, frames and outlines that many tests use. It isn't a .tests file, since the scripts in
// test/ import it too.

import guilloche { Curve, Frame, Gears, Outline, Point, Stage }

// It has 8 petals, and the pen moves on 3 gaps from one tip to the next.
pub fn star() -> Curve {
  Gears { stages: [Stage { track: :inside(96), wheel: 36, pen_offset: 20.0 }] }.curve()
}

// Up to ten nested wheels. Their teeth are different primes, so each makes the period far longer.
pub fn long_train(wheels: Int) -> Gears {
  stages = [
    Stage { track: :inside(150), wheel: 97, pen_offset: 10.0 },
    Stage { track: :inside(80), wheel: 53, pen_offset: 5.0 },
    Stage { track: :inside(45), wheel: 31, pen_offset: 20.0 },
    Stage { track: :inside(96), wheel: 61, pen_offset: 5.0 },
    Stage { track: :inside(105), wheel: 59, pen_offset: 5.0 },
    Stage { track: :inside(96), wheel: 47, pen_offset: 5.0 },
    Stage { track: :inside(105), wheel: 43, pen_offset: 5.0 },
    Stage { track: :inside(96), wheel: 41, pen_offset: 5.0 },
    Stage { track: :inside(96), wheel: 37, pen_offset: 5.0 },
    Stage { track: :inside(96), wheel: 29, pen_offset: 5.0 },
  ]

  Gears { stages: stages[..wheels] }
}

pub fn ring(inner: F64 = 20.0, outer: F64 = 30.0) -> Frame {
  Frame.around(Outline.circle(inner), Outline.circle(outer))
}

// Its length is 855.086.
pub fn border() -> Frame {
  Frame.point_to_point(Outline.rectangle(249.0, 162.0, 10.0), Outline.rectangle(281.0, 194.0, 26.0))
}

// A rectangle's corners, from (x, y), running the way that angles grow.
pub fn corners(x: F64, y: F64) -> List<Point> {
  [Point { x, y }, Point { x: -x, y }, Point { x: -x, y: -y }, Point { x, y: -y }]
}

// A polygon with this many even points to a side.
pub fn dotted(ends: [Point], per_side: Int) -> Outline {
  points = List.filled_by(ends.size * per_side, i => {
    side = i / per_side
    ends[side].mix(ends[(side + 1) % ends.size], F64(i % per_side) / F64(per_side))
  })

  Outline { points }
}
