# Reviews

## 2027-01-08, at 80f53aa

I found two bugs, and both take large input. All of this was run through callers that aren't committed.

### What I tried
- About 2,500 random curves, from gears and arms, stretched up to twice, against a model written apart from the code. Every period, symmetry, reach and trace agreed.
- 1,939 of those woven in random frames of both kinds, with counts, spacings and pins. The gaps agreed, each pin had a tip, and the strands were within twice the tolerance.
- 3,000 random kits against a plain search, and the README's three examples. All agreed.
- Pens that cross or linger at their center, ovals squeezed by up to 1e-14, 1,000 arms, 10¹⁸ copies, and tolerances of 0, NaN and infinity. Nothing panicked or took over a second.
- Pins on finely dotted outlines, and trains of up to 11 stages. These found the bugs.

### Bug 1: pins on a finely dotted border are refused, with a false reason
```stet
fn square(half: F64, n: Int) -> Outline {
  (x, y) = (half, half)
  ends = [Point { x, y }, Point { x: -x, y }, Point { x: -x, y: -y }, Point { x, y: -y }]
  points = List.filled_by(4 * n, i => ends[i / n].mix(ends[(i / n + 1) % 4], F64(i % n) / F64(n)))
  Outline { points }
}

fn main() {
  curve = Gears { stages: [Stage { track: :inside(96), wheel: 36, pen_offset: 20.0 }] }.curve()
  frame = Frame.point_to_point(square(50.0, 20_000), square(60.0, 20_000))
  band = Band.weave(curve, frame, 1, 0.01, petals: :spacing(12.0), pins: square(60.0, 1).points)
  Console.print("{band.gaps}")
}
```
**Right answer:** `[9, 9, 9, 9]`, with a tip at each corner, as with 15,000 or 30,000 points to a side. README.md says that a frame takes outlines of any size, and that a pin's place is the nearest point of the outer outline.

**What it does:** `Band.weave` fails with "an outline needs at least three sides, and sizes that enclose some area". One pin at (-60, -60) is enough. The same frame is woven without pins, or with the pins multiplied by 1.000001.

With 40 pins evenly round the outer square, 14 of the 41 sizes from 19,000 to 59,000 points a side, in thousands, are refused, and none below that. So are the corners of a border between 249 × 162 and 281 × 194, at 50,000 and 75,000.

### Bug 2: `point_at` is far off for nine or ten nested gears, with no warning
The stages all roll inside rings. As (ring, wheel, pen offset), they're (150, 97, 10), (80, 53, 5), (45, 31, 20), (96, 61, 5), (105, 59, 5), (96, 47, 5), (105, 43, 5), (96, 41, 5), (96, 37, 5) and (96, 29, 5).

| Stages | Fraction | Right answer | What it gives |
|-|-|-|-|
| First 8 | 0.5 | (-87, 0) | (-87, 0) |
| First 9 | 0.5 | (-23, 0) | (-13, 0) |
| All 10 | 0.5 | (-95, 0) | (509, 0) |
| All 10 | 0.25 | (-55, -52) | (523, 14) |

These fractions are exact as floats, and at them each arm has made a whole number of quarter turns, which gives the right answers. README.md says that `point_at` is the true curve, and that a curve too long to trace still gives it.

### For the owner to decide
NOTES.md or README.md allows each of these, but they could spoil a drawing.
- **An oval's copies can all but coincide.** Weave 4 copies of 36 inside 96, pen offset 20, between circles of radius 20 and 30. Stretched by 1 and 0.999, they lie within about 0.02 of each other and look like one line, since a petal is now four loops. That oval also refuses four pins at its own count, which the round curve takes. Should a band go by the loops from before the stretch?
- **A pen that goes through its center runs either way along the inner outline.** The arms (1, 1, 0°) and (1, 2, 0°), as (length, speed, angle), draw the same shape as (1, 1, 20°) and (1, 2, 40°). Between those circles, the first band inks the right half of the inner one, and the second the left half. Likewise 36 inside 96, pen offset 60, with a count of 20, has 5 strands to a copy, but 1 when both its angles are 10°. Should the way be fixed?
- **Outlines that run opposite ways and are both closed twice give a slanted frame,** with no warning. With 12-sided circles of radius 20 and 30, the band differs from the one that's woven when they're closed once. Should that be mended, though it changes old drawings?
- **A figure of eight is drawn twice in a band of 2 copies.** The arms (1, 1), (1, -1), (0.5, 2) and (-0.5, -2), as (length, speed), give a second copy that lies on the first wherever it's off the inner outline. An engraver would cut it twice.

## 2027-01-08, at b98ea86

The code is as in the review above, so its two bugs are still open. I looked where it didn't, mostly at outlines and frames, and found one small bug. The callers aren't committed.

### What I tried
- About 19,000 pairs of polygons on a small grid, full of ties and touches, turned and moved. Each was joined or refused as exact arithmetic says. The 8,568 pinned bands in them had a tip at each pin, and every sampled point was between the outlines.
- 5,000 pinned borders, woven again after being moved, turned, scaled, reversed or closed. All kept their length, gaps and tips, except for 17 with round ends (see below).
- 4,000 pinned bands on outlines rounded as a file would round them, to between 2 and 13 decimals or to 32 bits, at tolerances from 0.001 to 5. All held, and `max_points` was exact for each.
- Traced curves as outlines, with cusps, 100,000 pins off the outer outline, kits of 2,000 wheels, and the demo. Nothing panicked.
- Many stretches in a row, which found the bug.

### Bug 3: a curve that's squeezed in steps and stretched back loses its symmetry
```stet
fn main() {
  var curve = Gears { stages: [Stage { track: :inside(96), wheel: 36, pen_offset: 20.0 }] }.curve()
  for _ in 0..28 { curve = curve.stretched(0.95, 1.0) }
  for _ in 0..28 { curve = curve.stretched(1.0 / 0.95, 1.0) }
  band = Band.weave(curve, Frame.around(Outline.circle(20.0), Outline.circle(30.0)), 4, 0.01)
  Console.print("{curve.symmetry} {band.gaps}")
}
```
A drawing toy with keys for "narrower" and "wider" would do this.

**Right answer:** `order(8) [8]`, and four distinct copies, as with 27 steps each way. The curve is back to its first width, to within 4e-13, and NOTES.md says that factors that differ only by rounding count as equal.

**What it does:** `order(2) [2]`, with no warning. All four copies lie within 2e-13 of the first, so the band is one line drawn four times. The order drops likewise after 45 steps each way by 0.9, 70 by 0.99, or 91 by 1.1.

### For the owner to decide
- **A round-ended outline inside a sharp one that runs the other way gives a slanted frame.** Join `Outline.rectangle(249.0, 162.0, 81.0)` point to point to `Outline.rectangle(281.0, 194.0)`, pin the corners, and weave at spacing 12. The gaps are `[21, 13, 21, 13]`. With the outer one reversed from the same first point, they're `[19, 15, 19, 15]`, with no warning, though a radius of 80.999 is unaffected. For 40 × 40 with radius 20, inside 41 × 41, reversing gets it refused as folding over. NOTES.md's exception needs both outlines to end on their first point twice, and here the inner does so once. But rule 9 asks for this frame, since it's what the two give without their last points. Should it be mended, or the exception widened?
- **A frame always runs the way that angles grow, even if both outlines run the other way.** Then `gaps` is in the opposite order to the caller's sides. Neither README.md nor NOTES.md says so.
- **Two pins that all but coincide get a whole petal between them.** Add (132.88, 89.38) to the pins of README.md's border, which is its first corner's place to two decimals. The gaps become `[1, 21, 14, 21, 14]`, so one petal is squeezed to a line across the band. Should places within the tolerance count as one?
- **Refusing a band can take 10 seconds and about 970 MB.** That's one copy of bug 2's first three stages, between circles of radius 20 and 30, at 0.01. README.md's 16 bytes a point suggests 160 MB, so a host with little memory could stop before it gets its `Problem`.
- **Two far-fetched inputs are slow.** Joining scalloped outlines point to point, at 4 sides a lobe, takes 1.5 seconds for 10,000 lobes and 23 for 40,000. Placing 20,000 pins near the center of a 20,000-sided circle takes 12.
