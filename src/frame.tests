import /tests/model { stay_near }

type Sides = Int where 3 <= it <= 8
type Halvings = Int where 0 <= it <= 12

// Band.weave gives half of its tolerance to this, so there's no slack here.
test "a path of straight lines is bent round the frame to within the tolerance" (
  sides: Sides,
  halvings: Halvings,
  turn_back: i8,
) {
  frame = Frame.around(Outline.circle(1.0, sides), Outline.circle(10.0, sides))
  (along, tolerance) = (F64(turn_back) / 50, 1.0.ldexp(-halvings))
  path = [
    Spot { along: 0.0, across: 0.0 },
    Spot { along: 0.2, across: 1.0 },
    Spot { along, across: 0.3 },
    Spot { along: 1.0, across: 0.0 },
  ]

  points = frame.fit(path, tolerance, 10_000) else panic("there's room")
  for i in 1..path.size {
    exact = List.filled_by(101, step => {
      (from, to, share) = (path[i - 1], path[i], F64(step) / 101)
      frame.point_at(
        from.along + (to.along - from.along) * share,
        from.across + (to.across - from.across) * share,
      )
    })

    expect stay_near(exact, points, tolerance)
  }
}
