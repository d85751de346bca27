import ./chain { Arm }
import ./ratio { Ratio }

fn rippled(length: F64, speed: Int) -> Curve {
  Curve([Arm { length: 1.0, speed: Ratio(1) }, Arm { length, speed: Ratio(speed) }])
}

test "a circle has no petal to sketch" {
  expect Sketch(rippled(each(0.0, 1e-30), 5), 100_000) fails :curve_is_a_circle
}

test "sampling stops at a petal's share of max_points" {
  curve = rippled(0.5, each(5, 1 << 62))
  size = Point { x: 600.0, y: 20.0 }
  expect Sampler(Sketch(curve, 1000), size, 1e-9, 1000 / curve.own_count).petal() is none
}
