# Notes

## What must always hold
1. The closing period is exact: the pen is back at its start and about to repeat itself after that many turns, and no sooner.
2. A curve is drawn once, and its last point is its first.
3. An unfitted polyline is never further from the true curve than the tolerance, nor the curve from it, however often the curve was stretched.
4. Turning a curve by one step of its symmetry gives the same curve.
5. Suggested gears are ones that I own, and they draw the petals that I asked for. No pair that would is left out.
6. A band stays between its outlines.
7. A band has as many copies as I asked for, each made of closed strands, and they share out a gap evenly, or m/n of one where stretching has lowered the order from n to m.
8. Unless I ask for more, no call makes more than 10,000,000 points. It refuses with a `Problem`, and my program goes on.
9. Repeating an outline's first point at its end never changes a frame, except where the rule on closing points below refuses the counts or leaves the outlines out of step. Both take an outline that ends on its first point twice.
10. Each copy has exactly the petals that I asked for, each drawn once.
11. The first copy has a tip at every pin's place, within twice the tolerance, even if that place is dropped for being near another. The place itself can move slightly where the frame drops a run of dots.
12. Without pins, a band with the curve's own count is the same, point for point, whether or not I give that count.
13. Each point of a stretched curve is the original's at the same turn of the drive, with its distances from the center along x and y multiplied by the factors, give or take rounding. Factors of 1 and 1 give the same trace and bands, point for point.
14. `point_at` is right to within a billionth of the reach, for every curve and every finite fraction, apart from rounding in adding the center. The fraction's float is taken as exact. Below a reach of about 1e-314, floats themselves are further apart than that.

## Other rules

### Gears and arms
- A stage's `laps` says how fast its wheel goes round, since tooth counts only fix how it spins as it rolls. By default, that's one lap of its track for each turn of the drive.
- A wheel inside a ring needs fewer teeth than the ring. Nothing else is checked for collisions, and a pen may be beyond its wheel's rim.
- A negative length or pen offset points the opposite way.
- A kit lists its rings and its solid wheels apart, since nothing can roll inside a solid wheel. Only pairs are suggested, and not nested trains. If no pair draws the petals, the list is empty.
- Arms of one speed count as one arm. If they cancel to within rounding, or have no length, they don't affect the period, the symmetry or `point_at`. An angle is taken as exact, so 180.1° cancels 0.1° but not 36000.1°, whose float is further off.
- Speeds and periods whose exact arithmetic doesn't fit in 64 bits are refused, and never rounded.

### Curves
- A pen that never moves is refused.
- A pen that swings along one line or arc, as on the rim of a wheel half its ring's size, is traced there and back, since that's one period.
- A symmetry that reverses the pen doesn't count, which is why a figure of eight has order 1.
- A stretched curve has the symmetry of its new shape. Equal factors keep the order. Unequal ones make it 2 if it was even or a circle, and otherwise 1, unless they undo an oval that the arms drew, as when an ellipse becomes a circle.
- Factors such as 1/0.95 are rounded, so the products along x and y count as equal if they differ by at most 4.4e-16 of their size for each stretch with unequal factors, or by 3.6e-15 if that's more. So after 10,000 of those, an oval has to be 4.5e-12 out of round to count as one, and one that's a billionth out counts for over 2,000,000. The finest tolerance of a curve that counts as round again grows likewise.
- A stretched curve's reach is its arms' reach times the larger factor, after multiplying all its stretches. It's refused with `not_finite` if its arms would be too long, with those that turn at that many times their length, and that length also sets its finest tolerance. No stretch is refused for making a curve too small.

### Frames
- Outlines that touch or cross, each other or themselves, are refused, and so are ones that would fold the band over. Coming within rounding counts as touching.
- A frame smaller than about 1e-142 is refused, since its lengths would underflow.
- `Frame.around` follows a ray at each corner of either outline. Between those, it joins points that are equally far along the two sides.
- Closing points are those at an outline's end that repeat its first. `Frame.point_to_point` pairs the points as they're written. One closing point may be left over, and is ignored. Any other difference is refused, with the counts as they were written. Pairs of two closing points are left out, except that all but the last of them stay if that makes a frame. What remains is joined from the first points, counting both outlines the same way round. So if they run opposite ways, they can be out of step.

### Bands
- A circle can't be woven, since its radius has no range to spread across the band.
- Petals and copies are spaced evenly from one pin to the next, by distance along the outlines, and not by angle.
- A pin may be any finite distance away, inside the frame or outside it. It isn't refused however finely the frame's sides are dotted, though dots within rounding of each other can move its place.
- Where the frame lingers on a point across its own start, that's one run, and the point is the first along the frame.
- Places are taken in order from the frame's start, and each is dropped if it's within the tolerance of the last one kept, measured along the outer outline. Then, if several remain, the last is dropped if it's that near the first. Two that are just the tolerance apart, give or take rounding, are within it.
- Where a curve goes through its own center, its strands run along the inner outline for half as many gaps as the curve has petals. That's half a lap at the curve's own count. Where it only touches the center and turns back, so do they.
- A band's finest tolerance depends on how much its curve is magnified, across the frame or to a wider gap, but not on where the curve is. The gaps are those that the refused tolerance gave, so if the one that's offered drops more pins, it may be refused in turn.
- `max_points`, or its default, also limits the samples that a band is made from. So one strand whose pen goes through its center can be refused though it would just have fitted.
