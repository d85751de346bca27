# guilloche

A Stet package for the looping curves of certificate borders, engraved dials and drawing toys. It traces nested gears and rotating arms, works out exactly when a curve closes and what symmetry it has, suggests gears for a number of petals, and weaves bands between two outlines.

Add it to a program with `stet add PATH/TO/guilloche local/guilloche`.

```stet
import local/guilloche { Arm, Band, Curve, Frame, Gears, Kit, Outline, Ratio, Stage }

fn main() {
  // A wheel of 36 teeth rolls in a ring of 96, with the pen 20 units from its center.
  gears = Gears { stages: [Stage { track: :inside(96), wheel: 36, pen_offset: 20.0 }] }
  curve = gears.curve()
  Console.print("{curve.period} laps, {curve.symmetry}")  // 3 laps, order(8)

  polyline = curve.trace(0.01, max_points: 1_000_000)
  Console.print("from ({polyline[0].x}, {polyline[0].y}) and back")  // from (80, 0) and back

  // Arms work by themselves, or carried by gears. This one is geared 40 to 24.
  arm = Arm { length: 5.0, speed: Ratio(40, 24), start_degrees: 90.0 }
  Console.print("{Curve(gears.arms() + [arm]).symmetry}")  // order(2)

  // Which of these gears draw five petals?
  kit = Kit { rings: [96, 105], wheels: [24, 42, 63] }
  for pairing in kit.suggest(5) {
    Console.print("{pairing.wheel} {pairing.track}")  // 42 inside(105), then 63 inside(105)
  }

  // Six copies, between a circle and a scalloped edge.
  frame = Frame.around(Outline.circle(20.0), Outline.scalloped(45.0, 3.0, 8))
  band = Band.weave(curve, frame, 6, 0.01, max_points: 1_000_000)
  Console.print("{band.strands.size} polylines")  // 6 polylines
}
```

demo/main.stet draws a whole certificate: `stet run demo/main.stet > certificate.svg`.

## The calls

| Call | What it gives |
|-|-|
| `Gears { stages, radius_per_tooth }.curve()` | The curve of wheels on wheels. A `Stage` has a `track`, `:inside(teeth)` or `:outside(teeth)`, a `wheel` and a `pen_offset`, and may have `start_degrees`, `pen_degrees` and `laps`. Each later stage rides on the pen hole of the one before. |
| `Curve(arms)` | The curve of a chain of arms. An arm of speed 0 moves the whole curve. |
| `curve.period`, `.symmetry`, `.center`, `.reach` | The turns of the drive until it closes, as an exact `Ratio`; `:order(n)` or `:circle`; and a circle that holds it. |
| `curve.trace(tolerance)` | A closed polyline, with more points where the curve bends. |
| `curve.point_at(fraction)` | The true curve, at a fraction of its period. |
| `kit.suggest(petals)` | Each pair of gears that draws them, fewest laps first. `pairing.gears(pen_offset)` sets one up. |
| `Outline.circle`, `.ellipse`, `.scalloped`, `.rectangle`, `Outline { points }` | An edge for a band. |
| `Frame.around(inner, outer, center)` | The space between outlines, crossed by rays from a center. Use it for rosettes and dials. |
| `Frame.point_to_point(inner, outer)` | The same, crossed from each inner point to the same-numbered outer one. Use it for borders, such as two rectangles. |
| `frame.point_at(along, across)` | A point in that space, by fractions of its length and width. |
| `Band.weave(curve, frame, copies, tolerance)` | Evenly shifted copies. The curve's angle runs along the frame, and its radius is stretched across it. |

Lengths are in any one unit. Angles are in degrees, from the x axis toward the y axis. Bad input fails with a `Problem`, which prints as a sentence.

A few nested gears can take billions of turns to close, and nothing limits the points unless you pass `max_points`. A point takes 16 bytes, and a few million take a second or two.

## What's proved

These hold whenever the call gives an answer. That good input gets one is only tested, except for suggestions.
- Given the arms' speeds, each arm makes whole turns in the period, and there's no earlier time when they all have. The symmetry's order is the largest n for which 1/n of the period turns every arm by the same angle. Getting those speeds from tooth counts, and leaving out arms that cancel, are only tested.
- The suggestions are exactly the pairs that the kit can build whose teeth first line up again after the petals asked for. A kit is refused only if a gear has fewer than one tooth.
- A traced polyline, and each strand of a band, ends on its first point. Neither a polyline nor a band exceeds `max_points`, and a band has as many strands as were asked for.

## What's only tested

All the floating-point geometry is tested against plain models, on generated and hand-picked input.
- Wheels roll without slipping, and the pen's path has the symmetry that's reported.
- A curve is drawn once, and its polyline and the true curve are within the tolerance of each other. Each segment is checked against a bound on its error as it's made.
- A band's copies are evenly shifted, reach both outlines and stay between them, segments as well as points. A band's tolerance is an aim, and is tested to within twice its value.
- Tracing and weaving come to an end, and don't panic. Some indexes and sums are checked at run time.
