// Curves that are stretched many times in a row.

import guilloche { Band, Curve }
import ./cases { gears, ring }

fn stretched_often(take curve: Curve, times: Int, x: F64, y: F64) -> Curve {
  for _ in 0..times { curve = curve.stretched(x, y) }
  curve
}

fn there_and_back(curve: Curve, times: Int, x: F64, y: F64) -> Curve {
  stretched_often(stretched_often(curve, times, x, y), times, 1 / x, 1 / y)
}

test "a star that's squeezed in steps and stretched back has its order again" {
  (factor, times) = each((0.95, 28), (0.9, 45), (0.99, 70), (1.1, 91), (0.99, 5000))
  star = there_and_back(gears(), times, factor, 1.0)
  expect star.symmetry == :order(8) and Band.weave(star, ring(), 4, 0.01).gaps == [8]
  expect star.stretched(1.0, 0.999999999).symmetry == :order(2)
}
