// What several tests ask of a band, a curve or a refusal.

import guilloche { Arm, Band, Curve, Frame, Outline, Petals, Point, Problem }
import ./inputs { star }
import ./model { closed, distance, point, segment_lengths, stay_near, turned }

// A band of the star, at the usual tolerance.
pub fn weave(frame: Frame, copies: Int, petals: Petals, pins: [Point] = []) -> Band {
  Band.weave(star(), frame, copies, 0.01, petals: petals, pins: pins)
}

pub fn strands_of(band: Band, number: Int) -> [List<Point>] {
  band.strands[number * band.strands_per_copy..(number + 1) * band.strands_per_copy]
}

// The points where the strands touch the ring's outer outline, once for each time that they do.
pub fn tips(strands: [List<Point>]) -> List<Point> {
  rim = closed(Outline.circle(30.0))
  strands.flat_map(
    strand => strand[1..].filter(p => p.length() > 29.9 and stay_near([p], rim, 1e-9))
  )
}

// Whether their tips in the ring are just this many, evenly spaced from this angle.
pub fn has_even_tips(strands: [List<Point>], count: Int, degrees: F64) -> Bool {
  found = tips(strands)
  expected =
    List.filled_by(count, i => turned(point(30.0, 0.0), degrees / 360 + F64(i) / F64(count)))
  found.size == count and expected.all(p => found.any(tip => distance(p, tip) <= 0.02))
}

pub fn refusal<T>(make: fn() -> T fails Problem) -> Text {
  _ = make() catch problem { return "{problem}" }
  "it wasn't refused"
}

pub fn finest_tolerance(curve: Curve) -> F64 {
  _ = curve.trace(0.0) catch :tolerance_too_fine(finest) { return finest }
  panic("no curve can be traced exactly")
}

// It changes if any point does, by as little as a bit.
pub fn fingerprint(polylines: [List<Point>]) -> u64 {
  var hash = u64(0)
  for p in polylines.flatten() {
    hash = (hash *% 1_000_003 +% p.x.bits()) *% 1_000_003 +% p.y.bits()
  }

  hash
}

// The length of a copy that lies along the inner outline of a square frame, in laps.
pub fn laps_along_the_inside(arms: [Arm], petals: Petals = :own, pins: [Point] = []) -> F64 {
  frame = Frame.point_to_point(Outline.rectangle(2.0, 2.0), Outline.rectangle(8.0, 8.0))
  var length = 0.0
  for strand in Band.weave(Curve(arms), frame, 1, 0.01, petals: petals, pins: pins).strands {
    for i, segment in segment_lengths(strand) {
      if strand[i..i + 2].all(p => p.max_abs_component() < 1.0 + 1e-9) { length += segment }
    }
  }

  length / 8
}
