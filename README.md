# guilloche

This Stet package draws the looping curves of certificate borders, engraved dials and drawing toys. You describe gears that roll on gears, or a chain of rotating arms. It works out exactly when the curve closes and what symmetry it has, and gives you polylines to draw. It can also suggest gears for a number of petals, and weave a curve into a band between two outlines.

Add it to a program with `stet add PATH/TO/guilloche local/guilloche`. Each example below is a whole program, and its comments show what it prints.

Lengths are in any one unit. Angles are in degrees, from the x axis toward the y axis. Bad input fails with a `Problem`, which prints as a sentence.

## Tracing a curve

A **curve** is the closed path of a pen. The gears are turned by a **drive**, each turn of which normally takes a wheel once round its track, and the curve's **period** is the number of turns until it closes. If 1/n of a turn about its center carries the curve onto itself, its symmetry has **order** n, and each of those n repeats is a **petal**.

```stet
import local/guilloche { Arm, Curve, Gears, Kit, Ratio, Stage }

fn main() {
  // A wheel of 36 teeth rolls in a ring of 96, with the pen 20 units from the wheel's center.
  gears = Gears { stages: [Stage { track: :inside(96), wheel: 36, pen_offset: 20.0 }] }
  curve = gears.curve()
  Console.print("{curve.period} turns, {curve.symmetry}")  // 3 turns, order(8)

  // The polyline stays within this tolerance of the true curve, and ends on its first point.
  polyline = curve.trace(0.01)
  Console.print("from ({polyline[0].x}, {polyline[0].y}) and back")  // from (80, 0) and back

  // Arms work by themselves, or carried by gears. This one is geared 40 to 24.
  arm = Arm { length: 5.0, speed: Ratio(40, 24), start_degrees: 90.0 }
  Console.print("{Curve(gears.arms() + [arm]).symmetry}")  // order(2)

  // Which of these gears draw five petals?
  kit = Kit { rings: [96, 105], wheels: [24, 42] }
  for pairing in kit.suggest(5) {
    Console.print("{pairing.wheel} {pairing.track}")  // 42 inside(105)
  }
}
```

## Weaving a band

An **outline** is a polygon, and a **frame** is the space between an inner outline and an outer one. A **band** is a curve that's fitted into a frame. The pen's angle about the curve's center becomes distance along the frame, and its distance from that center runs across it. So each petal's **tip**, its outermost point, lies on the outer outline.

A **gap** is the distance along the frame from one petal to the next. A band has several **copies** of the curve, which are shifted to share out one gap evenly. Each copy is made of one or more **strands**, which are closed polylines.

```stet
import local/guilloche { Band, Frame, Gears, Outline, Point, Stage }

fn main() {
  curve = Gears { stages: [Stage { track: :inside(96), wheel: 36, pen_offset: 20.0 }] }.curve()

  // A rosette of six copies, between a circle and a scalloped edge, at a tolerance of 0.01.
  ring = Frame.around(Outline.circle(20.0), Outline.scalloped(45.0, 3.0, 8))
  rosette = Band.weave(curve, ring, 6, 0.01)
  Console.print("{rosette.strands.size} polylines")  // 6 polylines

  // A border of three copies, with a petal about every 12 units, and one pinned to each corner.
  frame = Frame.point_to_point(
    Outline.rectangle(249.0, 162.0, 10.0),
    Outline.rectangle(281.0, 194.0, 26.0),
  )

  (x, y) = (140.5, 97.0)
  corners = [Point { x, y }, Point { x: -x, y }, Point { x: -x, y: -y }, Point { x, y: -y }]
  border = Band.weave(curve, frame, 3, 0.01, petals: :spacing(12.0), pins: corners)
  Console.print("{border.gaps}")  // [21, 14, 21, 14]

  // With 72 petals, a strand closes after 24 of them. To color each copy, group its strands.
  band = Band.weave(curve, frame, 3, 0.01, petals: :count(72), pins: corners)
  first_copy = band.strands[..band.strands_per_copy]
  Console.print("{first_copy.size} of {band.strands.size} strands")  // 3 of 9 strands
}
```

demo/main.stet turns polylines like these into a whole certificate. Run it with `stet run demo/main.stet > certificate.svg`.

### Pins

A **pin** is a point that says where the first copy should have a tip. Its **place** is the nearest point of the outer outline, or the first along the frame on a tie. Where the frame lingers on that point, as at a sharp corner round a rounded one, it's the middle of that run. Places that are within the tolerance of each other, along the outer outline, count as one.

The places cut the frame into **sections**, which a refusal calls "stretches between pins". Each section has a whole number of equal gaps, and `band.gaps` lists those numbers. It begins with the first place at or after the frame's start, and goes the way that angles grow, whichever way the outlines run. Without pins there's one section, and the curve's angle 0 is at the frame's start.

### Choosing the petals

- With `petals: :spacing(length)`, each section gets the nearest number of gaps, with halves rounded up, and at least 1.
- With `petals: :count(n)`, each section gets one gap. The rest go in turn to the section whose gaps are widest, or the first on a tie. A count below the number of sections is refused.
- With neither, the count is the curve's own, and is shared out or refused in the same way.

## Stretching a curve

A **stretch** scales a curve about its center, by one factor along x and another along y. Both have to be finite and above 0. You can stretch a curve any number of times. The factors multiply, and steps that undo each other bring back its symmetry.

```stet
import local/guilloche { Gears, Stage }

fn main() {
  seal = Gears { stages: [Stage { track: :outside(96), wheel: 48, pen_offset: 20.0 }] }.curve()
  oval = seal.stretched(1.0, 0.5)
  (right, top) = (oval.point_at(0.0).x, oval.point_at(0.25).y)
  Console.print("{right.round()} to the right, {top.round()} up")  // 164 to the right, 62 up
}
```

An oval is traced and woven like any other curve. But unequal factors usually leave an order of 2, or 1 if it was odd, so an oval's petal is half of it or all of it, however many loops that holds. A band's count, spacing and pins go by those petals. For an oval band of equal loops, weave the round curve between ellipses.

Where stretching has lowered the order from n, before any stretch, to m, a band's copies share out m/n of a gap. So a slight stretch leaves them as far apart as they were. A stretched circle's copies share out a whole gap.

## The calls

| Call | What it gives |
|-|-|
| `Gears { stages, radius_per_tooth }.curve()` | The curve of wheels on wheels. A `Stage` has a `track`, `:inside(teeth)` or `:outside(teeth)`, a `wheel` and a `pen_offset`, and may have `start_degrees`, `pen_degrees` and `laps`. Each later stage rides on the pen hole of the one before. |
| `Curve(arms)` | The curve of a chain of arms. An arm of speed 0 moves the whole curve. |
| `curve.period`, `.symmetry` | An exact `Ratio`, and `:order(n)` or `:circle`. |
| `curve.center`, `.reach` | The center and radius of a circle that holds the curve, give or take rounding. |
| `curve.trace(tolerance)` | A closed polyline, with more points where the curve bends. |
| `curve.point_at(fraction)` | The true curve's point at a fraction of its period, to about a billionth of the reach. |
| `curve.stretched(x, y)` | A new curve with the same center and period, `x` times as wide and `y` times as tall. |
| `kit.suggest(petals)` | Each pair of gears that draws them, with the shortest period first. `pairing.gears(pen_offset)` sets one up. |
| `Outline.circle`, `.ellipse`, `.scalloped`, `.rectangle`, `Outline { points }` | An edge for a frame. |
| `Frame.around(inner, outer, center)` | A frame that's crossed by rays from a center. Use it for rosettes and dials. |
| `Frame.point_to_point(inner, outer)` | A frame that's crossed from each inner point to the same-numbered outer one. Use it for borders. The outlines need equally many points, except that one may end with a single extra point that repeats its first. |
| `frame.point_at(along, across)` | A point in the frame, by fractions of its length and width. |
| `Band.weave(curve, frame, copies, tolerance)` | A band. It may also be given `max_points`, `petals` and `pins`. |
| `band.strands`, `.strands_per_copy`, `.gaps` | The strands, copy by copy; how many of them make up a copy; and the number of gaps in each section. |

## Odd cases

- A pen that goes through its center may run either way along the inner outline, so two curves of one shape can give different bands.
- A figure of eight has order 1, so in a band with an even number of its copies, half lie on the other half.
- Outlines that run opposite ways and both end on their first point, one of them twice or more, may give a slanted frame or be refused. A sharp or round-ended rectangle can end that way by its shape. Have both run the same way to avoid it.
- A `radius_per_tooth` of 0 or less is an ordinary length. At 0 only the pen offsets are left, and below it each wheel's center is on the opposite side.

## Limits

A few nested gears can take billions of turns to close, so sizes are limited. A point takes 16 bytes, and a few million take a second or two.
- `curve.trace` and `Band.weave` fail with `too_many_points` rather than make more than `max_points`. That's 10,000,000 unless you pass another number, and a band's strands count together. A curve that's too long to trace still gives its period, symmetry and `point_at`.
- `Outline.circle`, `.ellipse`, `.scalloped` and `.rectangle` fail at once with `outline_too_large` rather than make more than 10,000,000 points. An outline of your own points has no limit.
- Refusing a band can take ten seconds and a gigabyte. Tens of thousands of scallops, or of pins near a circle's center, are slow.

Rounding seldom matters to a drawing, and NOTES.md has the details.
- A tolerance that's finer than rounding allows is refused, with the finest that would do.
- For arms that all but cancel, the pen can lie beyond the reach by their rounding.
- A frame drops a run of an outline's dots that are each within rounding of the next, which can move a pin's place slightly.

## What's proved

The proofs are about speeds, periods and counts, and none says where a point is. They hold whenever the call gives an answer. That good input gets one is only tested, except where it says so.
- **Ratios** are in lowest terms, and their sums and products are exact. Neither is refused if every number in the schoolbook arithmetic is within ±(2⁶³ − 1).
- **Gears** become arms whose speeds are exactly those at which each wheel makes its `laps` and rolls without slipping, for any number of stages. The arms' lengths are the distances between centers, and the pen offsets. A wheel in a ring is smaller than the ring. The starting angles are only tested.
- **The period** is a time in which each arm that has a length and a speed of its own makes whole turns, and there's no earlier time when they all have.
- **The symmetry's order,** before any stretch, is the largest n for which 1/n of the period turns every moving arm by the same angle. A curve is only called a circle if there's just one such arm.
- **A stretched curve's period** follows the same rule, for the arms that it came from. A factor that isn't finite and above 0 is always refused. A stretched curve's symmetry is only tested.
- **Arms that share a speed** aren't fully covered by the last three rules, since whether they cancel is only tested. It's still proved that every other arm makes whole turns and, before any stretch, keeps the symmetry, and that the period is no longer than if nothing canceled.
- **Suggestions** are exactly the pairs that the kit can build whose teeth first line up again after the petals asked for, with the fewest laps first. That each is listed once is only tested. A kit is refused only if a gear has fewer than one tooth.
- **A suggestion's curve** has those petals as its symmetry, and those laps as its period, for any pen offset and `radius_per_tooth` but 0.
- **A traced polyline,** and each strand of a band, ends on its first point. Neither a polyline nor a band exceeds `max_points`, and a band has `strands_per_copy` strands, at least one, for each copy that was asked for.
- **A band's `gaps`** are each at least 1, and add up to your count if you gave one. There are no more sections than pins, or just one without any. It's only tested which places are kept, that each of those starts a section, that each section gets its right share, and that the default count is the symmetry's order.
- **The plan for a copy** gives every petal to just one strand, once, and brings each strand back to its first. It's only tested that the strands follow that plan, and draw as many petals as `gaps` says.
- **The default limit** holds, so without `max_points`, neither a polyline nor a band has more than 10,000,000 points. Nor has a circle, an ellipse, a scalloped outline or a rectangle, each of which has just the number of points that its sides call for. The memory that's used on the way isn't proved.

## What's only tested

All the floating-point geometry is tested against plain models, on generated and hand-picked input.
- The pen is where rolling wheels would put it. Its path repeats after the period and no sooner, and has the symmetry that's reported.
- `point_at` agrees with exact integer arithmetic, for speeds up to 2⁶³ and fractions of either sign. It's also tested on arms that all but cancel.
- A curve is drawn once, and its polyline and the true curve are within the tolerance of each other. Each segment is checked against a bound on its error as it's made, and that bound is tested too.
- Each point of a stretched curve is the original's, moved about the center. Its symmetry, its trace and a band's first copy are those of arms that draw the same path. A star's copies stay where they were under a stretch that's too slight to see, in a band of as many loops. Factors of 1 and 1 change nothing.
- Up to 10,000 stretches in a row bring back a curve's symmetry if they undo each other, and leave an oval an oval. Their rounding stays within what a trace allows for.
- Outlines have their shapes, and a frame is spaced by distance. Outlines that touch, cross or fold are refused. Repeating either outline's first point leaves a frame as it was. NOTES.md has the exceptions, which take an outline that ends on its first point twice.
- A band's copies are evenly shifted, drawn once, reach both outlines and stay between them, segments as well as points.
- A band's tolerance is an aim. Each strand is tested to be within twice its value of the true fitted curve, and that curve of it. Strands are also tested to reach the ends of hairpins, and to follow a pen that grazes its center. A run along the inner outline, where the pen goes through its center, is tested for its length.
- With any count, spacing or pins, each copy has its curve's petal once in every gap, to within twice the tolerance, and the first copy has a tip that near every pin's place. Places are tested against a search of every side, and on outlines of up to 90,000 points a side. Halves, ties and places that count as one are tested against exact arithmetic.
- One trace and four bands are compared with fingerprints, so a change to their last bit is noticed.
- Tracing and weaving come to an end, and don't panic. Some indexes and sums are checked at run time.

## Working on the package

guilloche.stet lists the public names, and NOTES.md has the rules that must always hold.
- **A curve** starts in src/gears.stet, which turns gears into arms. chain.stet finds their period and symmetry, repeat.stet says what a stretch leaves of that, and curve.stet traces the result.
- **A band** starts in src/band.stet. layout.stet shares out its petals, petal.stet samples one, wave.stet lays that along the band, and frame.stet bends it between the outlines.
- **The tests** in tests/ call the package as a user would, and are filed by subject. model.tests and ladder.tests are the plain models, and inputs.stet and checks.tests hold the shared helpers. The scripts in test/ run the largest inputs.

To check a change, run `stet prove --thorough` and then `stet test --thorough --scripts`.
