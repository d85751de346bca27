import ./chain { Arm }
import ./petal { Sampler, Sketch }
import ./plane { Point, bearing }
import ./ratio { Ratio }

const size = Point { x: 600.0, y: 20.0 }

const room = 10_000_000

fn lay(curve: Curve, petal: Petal?, band_count: Int) -> Wave {
  Wave.of(curve, petal else panic("there's room"), band_count, room) else panic("there's room")
}

fn own_wave(curve: Curve, tolerance: F64) -> Wave {
  sampler = Sampler(Sketch(curve, 100_000), size, tolerance, 100_000 / curve.own_count)
  lay(curve, sampler.petal(), curve.own_count)
}

fn wave_of(arms: [(F64, Int)], tolerance: F64) -> Wave {
  own_wave(Curve(arms.map(((length, speed)) => Arm { length, speed: Ratio(speed) })), tolerance)
}

test "a wave spans the band, and goes round as often as the longer arm does" {
  (length, laps) = each((1e-12, 3.0), (1e-9, 3.0), (0.999999, 3.0), (1.000001, -5.0), (4.0, -5.0))
  spots = wave_of([(1.0, 3), (length, -5)], each(0.01, 1000.0)).spots(0, 0.25)
  levels = spots.map(spot => spot.across)
  expect levels.min() == 0.0 and levels.max() == 1.0
  expect spots.first() == Spot { along: 0.25, across: 1.0 }
  expect spots.last() == Spot { along: 0.25 + laps, across: 1.0 }
}

test "a pass through the center is a run along the inner edge" {
  spots = wave_of([(1.0, 1), (1.0, each(-1, -4, 2))], 1e-4).spots(0, 0.0)
  jumps = List
    .filled_by(spots.size - 1, i => (spots[i], spots[i + 1]))
    .filter(((a, b)) => (a.along - b.along).abs() > 0.125)

  expect jumps.size > 0 and jumps.all(((a, b)) => max(a.across, b.across) < 1e-9)
}

test "a step is halved even if the wave crosses its chord in the very middle" {
  // The radius is all but a sine wave, whose steepest point moves through one rough step.
  start_degrees = 90.0 - 360.0 / 64 * F64(each(0..8)) / 8
  ripple = Arm { length: 1e-6, speed: Ratio(2), start_degrees }
  curve = Curve([Arm { length: 1.0, speed: Ratio(1) }, ripple])
  spots = own_wave(curve, 1e-5).spots(0, 0.0)
  for i in 0..100 {
    pen = curve.point_at(0.001 + F64(i) / 5000)
    (along, across) = (bearing(pen), (pen.length() - 1.0 + 1e-6) / 2e-6)
    next = spots.partition_point(spot => spot.along <= along)
    (from, to) = (spots[next - 1], spots[next])
    drawn = from.across + (to.across - from.across) * (along - from.along) / (to.along - from.along)
    expect (drawn - across).abs() * size.y <= 2e-5
  }
}

test "a line moves on as many gaps whatever the count, even if it goes through the center" (
  degrees: [u8; 2],
) {
  arms = [(1, degrees[0]), (each(-1, 2, -4, -7), degrees[1])].map(((speed, start)) => {
    Arm { length: 1.0, speed: Ratio(speed), start_degrees: F64(start) * 5 }
  })

  (curve, count) = (Curve(arms), each(1, 1000))
  lap = Point { ..size, x: size.x * F64(curve.own_count) / F64(count) }
  sampler = Sampler(Sketch(curve, room), lap, 0.01, room / count)
  wave = lay(curve, each(sampler.petal(), sampler.petal_with_tip()), count)
  expect wave.route.advance == own_wave(curve, 0.01).route.advance
}
