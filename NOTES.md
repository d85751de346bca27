# Notes

## Open questions about the spec
None.

## What must always hold
1. The closing period is exact: the pen is back at its start and about to repeat itself after that many turns, and no sooner.
2. A curve is drawn once, and its last point is its first.
3. An unfitted polyline is never further from the true curve than the tolerance, nor the curve from it, however often the curve was stretched.
4. Turning a curve by one step of its symmetry gives the same curve.
5. Suggested gears are ones that I own, and they draw the petals that I asked for. No pair that would is left out.
6. A band stays between its outlines.
7. A band has as many copies as I asked for, each made of closed strands, and they share out a gap evenly, or m/n of one where stretching has lowered the order from n to m.
8. Unless I ask for more, no call makes more than 10,000,000 points. It refuses with a `Problem`, and my program goes on.
9. Repeating an outline's first point at its end never changes a frame. The two exceptions are under "Other rules".
10. Each copy has exactly the petals that I asked for, each drawn once.
11. The first copy has a tip at every pin's place, within twice the tolerance, even if that place is dropped.
12. Without pins, a band with the curve's own count is the same, point for point, whether or not I give that count.
13. Each point of a stretched curve is the original's at the same turn of the drive, with its distances from the center along x and y multiplied by the factors, give or take rounding.
14. A curve that I don't stretch, or stretch by 1 and 1, keeps its trace and its bands, point for point.
15. `point_at` is right to within a billionth of the reach, for every curve and every finite fraction, apart from rounding in adding the center. The fraction's float is taken as exact. Below a reach of about 1e-314, floats themselves are further apart than that.

## Other rules
- A stage's `laps` says how fast its wheel goes round, since tooth counts only fix how it spins as it rolls. By default, that's one lap of its track for each turn of the drive.
- A symmetry that reverses the pen doesn't count. So a figure of eight has order 1, and in a band of an even number of its copies, half of them lie on the other half.
- A kit lists its rings and its solid wheels apart, since nothing can roll inside a solid wheel. Only pairs are suggested, and not nested trains.
- Arms of one speed count as one arm. If they cancel to within rounding, or have no length, they don't affect the period, the symmetry or `point_at`. An angle is taken as exact, so 180.1° cancels 0.1° but not 36000.1°, whose float is further off.
- A pen that never moves is refused.
- A pen that swings along one line or arc, as on the rim of a wheel half its ring's size, is traced there and back, since that's one period.
- A petal is one repeat of the symmetry, whether it looks like a loop, a point or a bump.
- A stretched curve has the symmetry of its new shape. Equal factors keep the order. Unequal ones make it 2 if it was even or a circle, and otherwise 1, unless they undo an oval that the arms drew, as when an ellipse becomes a circle. Factors that differ only by rounding count as equal, and README.md says how near that is.
- So an oval has one or two petals, however many loops it shows, and those are what a band's count, spacing and pins go by.
- A stretched curve's reach is its arms' reach times the larger factor, after multiplying all its stretches. It's too large if its turning arms would be, at that many times their length, and that length also sets its finest tolerance. No stretch is refused for making a curve too small.
- A wheel inside a ring needs fewer teeth than the ring. Nothing else is checked for collisions, and a pen may be beyond its wheel's rim.
- A negative length or pen offset points the opposite way.
- Speeds and periods whose exact arithmetic doesn't fit in 64 bits are refused, and never rounded.
- A tolerance finer than rounding allows is refused, with the finest that would do. For a band, that depends on how far its curve is stretched, across the frame or to a wider gap, but not on where the curve is. The gaps are those that the refused tolerance gave, so if the one that's offered drops more pins, it may be refused in turn.
- `max_points`, or its default, also limits the samples that a band is made from. So one strand whose pen goes through its center can be refused though it would just have fitted.
- If no pair of gears draws the petals, the list of suggestions is empty.
- Outlines that touch or cross, each other or themselves, are refused, and so are ones that would fold the band over. A gap that's within rounding counts as touching.
- A frame smaller than about 1e-142 is refused, since its lengths would underflow.
- Outlines that run opposite ways can be joined point to point. Their first points are joined, and the rest are counted the same way round.
- Outlines whose counts differ by two or more can't be joined point to point, even if all of the extra points repeat the first. The refusal gives the counts as they were written.
- Where the counts are equal and only one outline ends on its first point, that point counts, and is joined to the other's last.
- Where outlines run opposite ways and both end on their first point, one of them twice or more, only the last repeat is left out, or if that makes no frame, as many as both have. So they can be out of step, and then the frame is slanted or refused. That's kept because a frame that has been given has to stay the same.
- `Frame.around` follows a ray at each corner of either outline. Between those, it joins points that are equally far along the two sides.
- Petals and copies are spaced evenly within each stretch, by distance along the outlines, and not by angle.
- With pins and no count or spacing, the curve's own count is refused if it's below the number of stretches.
- Where the frame lingers on a point across its own start, that's one run, and the point is the first along the frame.
- Two places that are just the tolerance apart, give or take rounding, are within it.
- A pin may be any finite distance away, inside the frame or outside it. It gets its place however finely the frame's sides are dotted.
- A circle can't be woven, since its radius has no range to stretch across the band.
- Where a curve goes through its own center, its strands run along the inner outline for half as many gaps as the curve has petals. That's half a lap at the curve's own count. Where it only touches the center and turns back, so do they.
