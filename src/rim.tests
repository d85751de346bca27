import ./outline { Outline }
import ./plane { direction, distance_to_chord, origin }
import /tests/inputs { dotted, ring }
import /tests/model { point }

fn places_of(frame: Frame, pins: [Point]) -> List<F64> { places(frame, pins, frame.resolution) }

fn are_near(found: [F64], expected: [F64]) -> Bool {
  found.size == expected.size
    and List.filled_by(found.size, i => found[i] - expected[i]).all(error => error.abs() < 1e-12)
}

test "places are in order, and pins at one place count as one" {
  pins = [
    point(0.0, -31.0),
    point(0.0, 100.0),
    point(50.0, 0.0),
    point(0.0, 30.0),
    point(30.0, -1e-13),
  ]
  expect are_near(places_of(ring(), pins), [0.0, 0.25, 0.75])
}

test "of equally near points, the first along the frame is taken" {
  expect are_near(places_of(ring(), [origin]), [0.5 / 360])
}

test "a tie goes to the frame's start, even if that's in the middle of a side" {
  sides = each(3..40)
  corners = Outline.circle(30.0, sides).points.map(p => p.rotate(direction(0.5 / F64(sides))))
  frame = Frame.around(Outline.circle(5.0, 7), Outline { points: corners })
  expect are_near(places_of(frame, [origin]), [0.0])
}

test "a point just past a corner doesn't tie with it" {
  frame = Frame.point_to_point(Outline.rectangle(30.0, 10.0, 4.0), Outline.rectangle(40.0, 20.0))
  (pin, nearest) = each(
    (point(19.999999, 100.0), point(19.999999, 10.0)),
    (point(100.0, 9.999999), point(20.0, 9.999999)),
  )

  expect (frame.point_at(places_of(frame, [pin])[0], 1.0) - nearest).length() < 1e-12
}

test "a pin may be any distance away" {
  far = each(100.0, 1e15, 1e200, F64.max_value())
  expect are_near(places_of(ring(), [point(0.0, far), point(-far, -far)]), [0.25, 0.625])
}

fn restarted(shape: Outline, skipped: Int, turn: Point) -> Outline {
  Outline { points: (shape.points[skipped..] + shape.points[..skipped]).map(p => p.rotate(turn)) }
}

test "a place is in the middle of a run, wherever in that run the frame starts" (degrees: u8) {
  (skipped, turn) = (each(0..=4), direction(F64(degrees) / 360))
  inner = restarted(Outline.rectangle(30.0, 10.0, 4.0, 4), skipped, turn)
  outer = restarted(Outline.rectangle(40.0, 20.0, 0.0, 4), skipped, turn)
  frame = Frame.point_to_point(inner, outer)
  found = places_of(
    frame,
    [point(20.0, 10.0), point(20.0, 50.0), point(50.0, 10.0)].map(p => p.rotate(turn)),
  )
  middle = (point(11.0, 1.0) + direction(0.125) * 4.0).rotate(turn)
  expect found.size == 1 and (frame.point_at(found[0], 0.0) - middle).length() < 1e-9
  expect (found[0] < 0.5) == (skipped <= 2)
}

test "no point of the outline is nearer to a pin than its place" (radii: [u8; 23], x: i8, y: i8) {
  points = List.filled_by(23, i => direction(F64(i) / 23) * (2.0 + F64(radii[i])))
  frame = Frame.around(Outline.circle(1.0, 5), Outline { points })
  pin = point(F64(x), F64(y)) * each(0.1, 3.0)
  found = (frame.point_at(places_of(frame, [pin])[0], 1.0) - pin).length()
  for i, from in points {
    expect found <= distance_to_chord(pin - from, points[(i + 1) % 23] - from) + 1e-9
  }
}

test "dots that are further apart than rounding move no pin's place, on the outline or off it" {
  set_time_limit(120s)
  (sides, turn) = each((3, 0.0), (4, 0.125), (4, 0.04), (7, 0.3))
  corners = Outline.circle(60.0, sides).points.map(p => p.rotate(direction(turn)))
  (hole, dots) = (corners.map(p => p * 0.8), 7 + 13_001 * each(0..8))
  plain = Rim(Frame.point_to_point(dotted(hole, 1), dotted(corners, 1)))
  fine = Rim(Frame.point_to_point(dotted(hole, dots), dotted(corners, dots)))
  for on_it in dotted(corners, 23).points {
    for pin in [on_it, on_it * 1.000001, on_it * 0.9 + point(0.3, 0.1), on_it * 3.0] {
      moved = fine.place_of(pin) - plain.place_of(pin)
      expect (moved - moved.round()).abs() < 1e-9
    }
  }
}
