// Curve.point_at is right to within a billionth of the reach.

import guilloche { Gears, Stage }
import ./model { distance, point }

const train: List<(Int, Int, Int)> = [
  (150, 97, 10),
  (80, 53, 5),
  (45, 31, 20),
  (96, 61, 5),
  (105, 59, 5),
  (96, 47, 5),
  (105, 43, 5),
  (96, 41, 5),
  (96, 37, 5),
  (96, 29, 5),
]

test "a long train of gears has its pen in the right place" {
  (count, fraction, x, y) = each(
    (10, 0.5, -95.0, 0.0),
    (10, 0.25, -55.0, -52.0),
    (10, -0.75, -55.0, -52.0),
    (10, 0.7, 13.1831670, -2.6391865),
    (9, 0.5, -23.0, 0.0),
    (8, 0.7, 38.5803047, -42.0098147),
  )

  stages = train[..count].map(((ring, wheel, offset)) => {
    Stage { track: :inside(ring), wheel, pen_offset: F64(offset) }
  })

  expect distance(Gears { stages }.curve().point_at(fraction), point(x, y)) <= 1e-6
}
