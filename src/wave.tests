import ./chain { Arm }
import ./ratio { Ratio }

const size = Point { x: 600.0, y: 20.0 }

fn wave_of(arms: [(F64, Int)], tolerance: F64 = 0.01, max_points: Int = 100_000) -> Wave {
  curve = Curve(arms.map(((length, speed)) => Arm { length, speed: Ratio(speed) }))
  Wave(curve, curve.own_count, size, tolerance, max_points)
}

test "a wave spans the band, and goes round as often as the longer arm does" {
  (length, laps) = each((1e-12, 3.0), (1e-9, 3.0), (0.999999, 3.0), (1.000001, -5.0), (4.0, -5.0))
  spots = wave_of([(1.0, 3), (length, -5)], each(0.01, 1000.0)).spots(0, 0.25)
  levels = spots.map(spot => spot.across)
  expect levels.min() == 0.0 and levels.max() == 1.0
  expect spots.first() == Spot { along: 0.25, across: 1.0 }
  expect spots.last() == Spot { along: 0.25 + laps, across: 1.0 }
}

test "a pass through the center is a run along the inner edge" {
  spots = wave_of([(1.0, 1), (1.0, each(-1, -4, 2))], 1e-4).spots(0, 0.0)
  jumps = List
    .filled_by(spots.size - 1, i => (spots[i], spots[i + 1]))
    .filter(((a, b)) => (a.along - b.along).abs() > 0.125)

  expect jumps.size > 0 and jumps.all(((a, b)) => max(a.across, b.across) < 1e-9)
}

test "a step is halved even if the wave crosses its chord in the very middle" {
  // The radius is all but a sine wave, whose steepest point moves through one rough step.
  start_degrees = 90.0 - 360.0 / 64 * F64(each(0..8)) / 8
  ripple = Arm { length: 1e-6, speed: Ratio(2), start_degrees }
  curve = Curve([Arm { length: 1.0, speed: Ratio(1) }, ripple])
  spots = Wave(curve, 1, size, 1e-5, 100_000).spots(0, 0.0)
  for i in 0..100 {
    pen = curve.point_at(0.001 + F64(i) / 5000)
    (along, across) = (bearing(pen), (pen.length() - 1.0 + 1e-6) / 2e-6)
    next = spots.partition_point(spot => spot.along <= along)
    (from, to) = (spots[next - 1], spots[next])
    drawn = from.across + (to.across - from.across) * (along - from.along) / (to.along - from.along)
    expect (drawn - across).abs() * size.y <= 2e-5
  }
}

test "a circle has nothing to unroll" {
  expect wave_of([(1.0, 1), (each(0.0, 1e-30), 5)]) fails :curve_is_a_circle
}

test "a wave stops at max_points" {
  expect wave_of([(1.0, 1), (0.5, each(5, 1 << 62))], 1e-9, 1000) fails :too_many_points(1000)
}

test "a line moves on as many gaps whatever the count, even if it goes through the center" (
  degrees: [u8; 2],
) {
  arms = [(1, degrees[0]), (each(-1, 2, -4, -7), degrees[1])].map(((speed, start)) => {
    Arm { length: 1.0, speed: Ratio(speed), start_degrees: F64(start) * 5 }
  })

  (curve, count) = (Curve(arms), each(1, 1000))
  lap = Point { ..size, x: size.x * F64(curve.own_count) / F64(count) }
  wave = Wave(curve, count, lap, 0.01, 10_000_000, each(Anchor.all))
  expect wave.route.advance == Wave(curve, curve.own_count, size, 0.01, 10_000_000).route.advance
}
