# guilloche

A Stet package for the looping curves of certificate borders, engraved dials and drawing toys. It traces nested gears and rotating arms, works out exactly when a curve closes and what symmetry it has, suggests gears for a number of petals, and weaves bands between two outlines.

Add it to a program with `stet add PATH/TO/guilloche local/guilloche`.

```stet
import local/guilloche { Arm, Band, Curve, Frame, Gears, Kit, Outline, Ratio, Stage }

fn main() {
  // A wheel of 36 teeth rolls in a ring of 96, with the pen 20 units from its center.
  gears = Gears { stages: [Stage { track: :inside(96), wheel: 36, pen_offset: 20.0 }] }
  curve = gears.curve()
  Console.print("{curve.period} laps, {curve.symmetry}")  // 3 laps, order(8)

  polyline = curve.trace(0.01, max_points: 1_000_000)
  Console.print("from ({polyline[0].x}, {polyline[0].y}) and back")  // from (80, 0) and back

  // Arms work by themselves, or carried by gears. This one is geared 40 to 24.
  arm = Arm { length: 5.0, speed: Ratio(40, 24), start_degrees: 90.0 }
  Console.print("{Curve(gears.arms() + [arm]).symmetry}")  // order(2)

  // Which of these gears draw five petals?
  kit = Kit { rings: [96, 105], wheels: [24, 42, 63] }
  for pairing in kit.suggest(5) {
    Console.print("{pairing.wheel} {pairing.track}")  // 42 inside(105), then 63 inside(105)
  }

  // Six copies, between a circle and a scalloped edge.
  frame = Frame.around(Outline.circle(20.0), Outline.scalloped(45.0, 3.0, 8))
  band = Band.weave(curve, frame, 6, 0.01, max_points: 1_000_000)
  Console.print("{band.strands.size} polylines")  // 6 polylines
}
```

A band can have any number of petals, so the gears need only choose its pattern. This border has a petal about every 12 units, and one pinned to each corner.

```stet
import local/guilloche { Band, Frame, Gears, Outline, Point, Stage }

fn main() {
  curve = Gears { stages: [Stage { track: :inside(96), wheel: 36, pen_offset: 20.0 }] }.curve()
  frame = Frame.point_to_point(
    Outline.rectangle(249.0, 162.0, 10.0),
    Outline.rectangle(281.0, 194.0, 26.0),
  )

  (x, y) = (140.5, 97.0)
  corners = [Point { x, y }, Point { x: -x, y }, Point { x: -x, y: -y }, Point { x, y: -y }]
  border = Band.weave(curve, frame, 3, 0.01, petals: :spacing(12.0), pins: corners)
  Console.print("{border.gaps}")  // [21, 14, 21, 14]

  // With 72 petals, a line closes after 24 of them, so each copy takes three strands.
  band = Band.weave(curve, frame, 3, 0.01, petals: :count(72), pins: corners)
  for strands in band.strands.chunks(band.strands_per_copy) {
    Console.print("{strands.size} strands in one color")  // 3 strands in one color, three times
  }
}
```

Any curve can be stretched about its center, by one factor along x and another along y. This is an oval seal.

```stet
import local/guilloche { Band, Frame, Gears, Outline, Stage }

fn main() {
  seal = Gears { stages: [Stage { track: :outside(96), wheel: 48, pen_offset: 20.0 }] }.curve()
  oval = seal.stretched(1.0, 0.5)

  polyline = oval.trace(0.01)
  (right, top) = (polyline[0].x, oval.point_at(0.25).y)
  Console.print("{right.round()} to the right, {top.round()} up")  // 164 to the right, 62 up

  // It's a curve like any other, so it can be woven. This band goes round it.
  frame = Frame.around(Outline.ellipse(180.0, 90.0), Outline.ellipse(210.0, 120.0))
  band = Band.weave(oval, frame, 4, 0.01, petals: :count(24))
  Console.print("{band.strands.size} polylines")  // 4 polylines
}
```

demo/main.stet draws a whole certificate: `stet run demo/main.stet > certificate.svg`.

## The calls

| Call | What it gives |
|-|-|
| `Gears { stages, radius_per_tooth }.curve()` | The curve of wheels on wheels. A `Stage` has a `track`, `:inside(teeth)` or `:outside(teeth)`, a `wheel` and a `pen_offset`, and may have `start_degrees`, `pen_degrees` and `laps`. Each later stage rides on the pen hole of the one before. |
| `Curve(arms)` | The curve of a chain of arms. An arm of speed 0 moves the whole curve. |
| `curve.period`, `.symmetry`, `.center`, `.reach` | The turns of the drive until it closes, as an exact `Ratio`; `:order(n)` or `:circle`; and a circle that holds it. |
| `curve.trace(tolerance)` | A closed polyline, with more points where the curve bends. |
| `curve.point_at(fraction)` | The true curve, at a fraction of its period. However long that is, it's right to within a billionth of the reach, apart from rounding in adding the center. The fraction's float is taken as exact. |
| `curve.stretched(x, y)` | A new curve with the same center and period, `x` times as wide and `y` times as tall. Both factors have to be finite and above 0. Stretching it again multiplies them. |
| `kit.suggest(petals)` | Each pair of gears that draws them, fewest laps first. `pairing.gears(pen_offset)` sets one up. |
| `Outline.circle`, `.ellipse`, `.scalloped`, `.rectangle`, `Outline { points }` | An edge for a band. |
| `Frame.around(inner, outer, center)` | The space between outlines, crossed by rays from a center. Use it for rosettes and dials. |
| `Frame.point_to_point(inner, outer)` | The same, crossed from each inner point to the same-numbered outer one. Use it for borders, such as two rectangles. They need equally many points, except that one may have a single extra point at its end that repeats its first. |
| `frame.point_at(along, across)` | A point in that space, by fractions of its length and width. |
| `Band.weave(curve, frame, copies, tolerance)` | Evenly shifted copies. The curve's angle runs along the frame, and its radius is stretched across it. |
| `Band.weave(…, petals: :count(n))` or `:spacing(length)` | The same pattern, squeezed or stretched to that many petals in each copy, or to gaps of about that length. A gap is the distance along the frame from one petal to the next. |
| `Band.weave(…, pins: points)` | A band whose first copy has a petal's tip at each pin. |
| `band.strands`, `.strands_per_copy`, `.gaps` | Closed polylines, copy by copy; how many of them make up a copy; and the number of gaps in each stretch between pins, or without pins the one count. |

Lengths are in any one unit. Angles are in degrees, from the x axis toward the y axis. Bad input fails with a `Problem`, which prints as a sentence.

## Petals and pins

- A petal is one repeat of the curve's symmetry. Unequal factors usually leave an order of 2, or 1 if it was odd, so an oval's petal is half of it or all of it, however many loops that holds. For an oval band of equal loops, weave the round curve between ellipses.
- A band's copies share out one gap evenly. Where stretching has lowered the order from n, before any stretch, to m, they share out m/n of a gap, with any count, spacing or pins. So a slight stretch leaves them as far apart as they were. A stretched circle's copies share out a whole gap.
- A pin's place is the nearest point of the outer outline, or the first along the frame on a tie. Where the frame lingers on that point, as at a sharp corner round a rounded one, it's the middle of that run.
- Places that all but coincide count as one. They're taken in order from the frame's start, and each is dropped if it's within the tolerance of the last one kept, measured along the outer outline. Then, if several remain, the last is dropped if it's that near the first.
- The places that are kept cut the frame into stretches, numbered from the first at or after its start. Each has a whole number of equal gaps. Without pins there's one stretch, and the curve's angle 0 is at the frame's start.
- With a spacing, each stretch gets the nearest number of gaps, with halves up, and at least 1.
- With a count, which is the curve's own by default, each stretch gets one gap. The rest go in turn to the stretch whose gaps are widest, the first on a tie. A count below the number of stretches is refused.

## Odd cases

- A pen that goes through its center may run either way along the inner outline, so two curves of one shape can give different bands.
- A figure of eight's copies can coincide. It has order 1, so with an even number of copies, half lie on the other half.
- Outlines that run opposite ways and both end on their first point, one of them twice or more, may give a slanted frame or be refused. A sharp or round-ended rectangle can end that way by its shape. Have both run the same way to avoid it.
- A frame always runs the way that angles grow, whichever way its outlines do, and `gaps` is listed in that order.
- A `radius_per_tooth` of 0 or less is an ordinary length. At 0 only the pen offsets are left, and below it each wheel's center is on the opposite side.

## Limits

A few nested gears can take billions of turns to close, so sizes are limited. A point takes 16 bytes, and a few million take a second or two.
- `curve.trace` and `Band.weave` fail with `too_many_points` rather than make more than `max_points`. That's 10,000,000 unless you pass another number, smaller or larger. A band's strands count together, whatever its count or spacing.
- Refusing a band can take ten seconds and a gigabyte. Tens of thousands of scallops, or of pins near a circle's center, are slow.
- `Outline.circle`, `.ellipse`, `.scalloped` and `.rectangle` fail at once with `outline_too_large` rather than make more than 10,000,000 points. An outline of your own points has no limit, and a frame takes outlines of any size.
- A stretch fails with `not_finite` if the arms would be too long, with those that turn multiplied by the larger factor.
- A curve can be stretched any number of times, and steps that undo each other bring back its symmetry. Factors such as 1/0.95 are rounded, so the products along x and y count as equal if they differ by at most 4.4e-16 of their size for each stretch with unequal factors, or by 3.6e-15 if that's more. So after 10,000 of those, an oval has to be 4.5e-12 out of round to count as one, and one that's a billionth out counts for over 2,000,000. The finest tolerance of a curve that counts as round again grows likewise.
- A curve that's too long to trace still gives its period, symmetry and `point_at`. That only misses a billionth of the reach where floats are further apart, which is below a reach of about 1e-314.

## What's proved

These hold whenever the call gives an answer. That good input gets one is only tested, except where it says so.
- **Ratios** are in lowest terms, and their sums and products are exact. Neither is refused if every number in the schoolbook arithmetic is within ±(2⁶³ − 1).
- **Gears.** For any number of stages, the arms' speeds are exactly those at which each wheel makes its `laps` and rolls without slipping, given the tooth counts. Their lengths are the distances between centers, and the pen offsets. A wheel in a ring is smaller than the ring. Their starting angles are only tested.
- **The period,** of arms or of gears. Each arm that has a length and a speed of its own makes whole turns in it, and there's no earlier time when they all have.
- **The symmetry's order,** before any stretch, is the largest n for which 1/n of the period turns every moving arm by the same angle. A curve is only called a circle if there's just one such arm.
- **A stretched curve's period** follows the same rule, for the arms that it came from. A factor that isn't finite and above 0 is always refused. A stretched curve's symmetry is only tested.
- **Arms that share a speed** are a gap in the last three rules, since whether they cancel is only tested. It's still proved that every other arm makes whole turns and, before any stretch, keeps the symmetry, and that the period is no longer than if nothing canceled.
- **Suggestions** are exactly the pairs that the kit can build whose teeth first line up again after the petals asked for, with the fewest laps first. That each is listed once is only tested. A kit is refused only if a gear has fewer than one tooth.
- **A suggestion's curve** has those petals as its symmetry, and those laps as its period, for any pen offset and `radius_per_tooth` but 0.
- **A traced polyline,** and each strand of a band, ends on its first point. Neither a polyline nor a band exceeds `max_points`, and a band has `strands_per_copy` strands, at least one, for each copy that was asked for.
- **A band's `gaps`** are each at least 1, and add up to your count if you gave one. There are no more stretches than pins, or just one without any. It's only tested which places are kept, that each of those starts a stretch, that each stretch gets its right share, and that the default count is the symmetry's order.
- **Each petal of a copy is drawn once.** What's proved is the plan: it gives every petal to just one strand, once, and brings each strand back to its first. It's only tested that the strands follow that plan, and draw as many petals as `gaps` says.
- **Sizes.** Without `max_points`, neither a polyline nor a band has more than 10,000,000 points. Nor has a circle, an ellipse, a scalloped outline or a rectangle, each of which has just the number of points that its sides call for. The memory that's used on the way isn't proved.

The proofs are about speeds, periods and counts. None says where a point is.

## What's only tested

All the floating-point geometry is tested against plain models, on generated and hand-picked input.
- The pen is where rolling wheels would put it. Its path repeats after the period and no sooner, and has the symmetry that's reported.
- `point_at` is tested against exact integer arithmetic, for speeds up to 2⁶³ and fractions of either sign, and on arms that all but cancel.
- A curve is drawn once, and its polyline and the true curve are within the tolerance of each other. Each segment is checked against a bound on its error as it's made, and that bound is tested too.
- Each point of a stretched curve is the original's, moved about the center. Its symmetry, its trace and a band's first copy are those of arms that draw the same path. A star's copies stay where they were under a stretch that's too slight to see, in a band of as many loops. Factors of 1 and 1 change nothing, to the last bit, and a trace and a pinned band from before curves could be stretched are kept as fingerprints.
- Up to 10,000 stretches in a row bring back a curve's symmetry if they undo each other, and leave an oval an oval. Their rounding stays within what a trace allows for.
- Outlines have their shapes, and a frame is spaced by distance. Outlines that touch, cross or fold are refused. Closing either outline, or both, leaves a frame as it was. NOTES.md has the exceptions, which take an outline that ends on its first point twice.
- A band's copies are evenly shifted, drawn once, reach both outlines and stay between them, segments as well as points.
- A band's tolerance is an aim. Each strand is tested to be within twice its value of the true fitted curve, and that curve of it. Strands are also tested to reach the tips of hairpins, and to follow a pen that grazes its center. A run along the inner outline, where the pen goes through its center, is tested for its length.
- With any count, spacing or pins, each copy has its curve's petal once in every gap, to within twice the tolerance, and the first copy has a tip that near every pin's place. Places are tested against a search of every side, and on outlines of up to 90,000 points a side. Halves, ties and the dropping of places are tested against exact arithmetic.
- Without pins, a band with its curve's own count is the same to the last bit as before petals could be chosen. Two such bands are kept as fingerprints.
- Tracing and weaving come to an end, and don't panic. Some indexes and sums are checked at run time.
