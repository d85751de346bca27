// The gears and frames that the tests of petals and pins share, and a way to find a band's tips.

import guilloche { Band, Curve, Frame, Outline, Petals, Point, Problem }
import ./model { closed, distance, pair, point, stay_near, turned }

// They have 8 petals, and the pen moves on 3 gaps from one tip to the next.
pub fn gears() -> Curve { pair(:inside(96), 36, 20.0).curve() }

pub fn ring() -> Frame { Frame.around(Outline.circle(20.0), Outline.circle(30.0)) }

// Its length is 855.086.
pub fn border() -> Frame {
  Frame.point_to_point(Outline.rectangle(249.0, 162.0, 10.0), Outline.rectangle(281.0, 194.0, 26.0))
}

pub fn weave(frame: Frame, copies: Int, petals: Petals, pins: [Point] = []) -> Band {
  Band.weave(gears(), frame, copies, 0.01, petals: petals, pins: pins)
}

pub fn strands_of(band: Band, number: Int) -> [List<Point>] {
  band.strands[number * band.strands_per_copy..(number + 1) * band.strands_per_copy]
}

// The points where the strands touch the ring's outer outline, once for each time that they do.
pub fn tips(strands: [List<Point>]) -> List<Point> {
  rim = closed(Outline.circle(30.0))
  strands.flat_map(
    strand => strand[1..].filter(p => p.length() > 29.9 and stay_near([p], rim, 1e-9))
  )
}

// Whether their tips in the ring are just this many, evenly spaced from this angle.
pub fn has_even_tips(strands: [List<Point>], count: Int, degrees: F64) -> Bool {
  found = tips(strands)
  expected =
    List.filled_by(count, i => turned(point(30.0, 0.0), degrees / 360 + F64(i) / F64(count)))
  found.size == count and expected.all(p => found.any(tip => distance(p, tip) <= 0.02))
}

pub fn refusal<T>(make: fn() -> T fails Problem) -> Text {
  _ = make() catch problem { return "{problem}" }
  "it wasn't refused"
}

pub fn finest_tolerance(curve: Curve) -> F64 {
  _ = curve.trace(0.0) catch :tolerance_too_fine(finest) { return finest }
  panic("no curve can be traced exactly")
}

pub fn fingerprint(polylines: [List<Point>]) -> u64 {
  var hash = u64(0)
  for p in polylines.flatten() {
    hash = (hash *% 1_000_003 +% p.x.bits()) *% 1_000_003 +% p.y.bits()
  }

  hash
}
