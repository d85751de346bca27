// Lays a sampled petal along a band, so that its bearing runs along and its radius across.

import ./curve { Curve }
import ./frame { Spot }
import ./petal { Petal, Polar, radius_range }
import ./plane { shorter_way }
import ./ratio { Whole }
import ./route { Route }

// One petal, whose `across` spans 0 to 1. It's scaled so that the route's petals fill one lap.
pub type Wave { petal: List<Spot>, pub readonly route: Route }

// At `along` 0 it has the petal's tip, if that was found, and otherwise the curve's angle 0.
// Returns none if a copy would go more laps than it may have points.
pub fn Wave.of(curve: Curve, petal: Petal, band_count: Int, max_points: Int) -> Wave? {
  var unrolled = Unrolled.of(petal.samples, curve.rounding.as_share_of_reach)
  route = Route { count: band_count, advance: try unrolled.advance(curve, max_points) }

  // Whole laps are taken off, since they move nothing, and may be too many to count.
  laps_per_turn = F64(curve.own_count) / F64(band_count)
  whole_laps = (unrolled.start * laps_per_turn).trunc()
  var spots = take unrolled.spots
  for edit spot in spots { spot.along = spot.along * laps_per_turn - whole_laps }

  if petal.tip is some(tip) {
    at_tip = spots[tip % spots.size].along
    for edit spot in spots { spot.along -= at_tip }
  }

  Wave { petal: spots, route }
}

// One strand, moved along by `shift` laps. The last spot is whole laps on from the first.
pub fn Wave.spots(self, strand: Int, shift: F64) -> List<Spot> {
  List.filled_by(@petal.size * @route.petals_per_strand() + 1, i => {
    spot = @petal[i % @petal.size]
    start = F64(@route.position(strand, i / @petal.size)) / F64(@route.count)
    Spot { ..spot, along: spot.along + shift + start }
  })
}

// A petal whose `along` is its bearing, in turns that go on counting. That runs from `start` to
// `end`, and `swept` is how far it goes, forward and back.
data Unrolled { spots: List<Spot>, start: F64, end: F64, swept: F64 }

// A sample that's within rounding of the center has no bearing of its own, so it takes a
// neighbor's.
fn Unrolled.of(samples: [Polar], rounding: F64) -> Unrolled {
  kept = samples[..samples.size - 1]  // The last sample is the next petal's first.
  (low, high) = radius_range(kept)
  first =
    samples.first_where(sample => sample.radius > rounding) else panic("the radius has a range")
  var spots = List<Spot>(), turns = first.bearing, swept = 0.0
  spots.reserve(kept.size)
  for sample in kept {
    if sample.radius > rounding {
      sweep = shorter_way(sample.bearing - turns)
      turns += sweep
      swept += sweep.abs()
    }

    spots.push(Spot { along: turns, across: (sample.radius - low) / (high - low) })
  }

  Unrolled { spots, start: first.bearing, end: turns, swept }
}

// How many gaps on the next petal starts. The curve knows exactly where that is. The samples only
// count the whole turns, since near the center their bearings are rough.
fn Unrolled.advance(self, curve: Curve, max_laps: Int) -> Whole? {
  turns = @end - @start - F64(curve.stride) / F64(curve.own_count)
  if (@swept + shorter_way(turns).abs()) * F64(curve.own_count) > F64(max_laps) { return none }
  Whole.of(i128(curve.stride) + i128(try turns.round().to_int()) * i128(curve.own_count))
}
