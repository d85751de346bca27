// Evenly shifted copies of a curve, fitted between two outlines.

import ./curve { Curve }
import ./frame { Frame }
import ./layout { Layout, Petals }
import ./petal { Petal, Sampler, Sketch, largest_count }
import ./plane { Point, point_limit }
import ./problem { Problem }
import ./wave { Wave }

pub data Band {
  strands: List<List<Point>>,  // Each is a polyline that ends on its first point.
  strands_per_copy: Int = 1,   // The first copy's strands come first, and so on.
  gaps: List<Int> = [],        // How many each section has. They add up to a copy's petals.
}

// The curve's angle about its center becomes distance round the frame, and its radius is magnified
// to reach from the inner outline to the outer. The copies share out the gap from one petal to the
// next, since a shift by a whole petal would draw the same line again. If a stretch has joined
// several petals into one, they share out the part of the gap that one of those took.
//
// `petals` narrows or widens that pattern to another gap. The first copy has a tip at the point
// of the outer outline that's nearest to each pin, and each section between pins has its own gap.
// Such points that are within the tolerance of each other share a tip.
//
// The tolerance is how smooth the strands aim to be, and max_points limits them all together.
pub fn Band.weave(
  curve: Curve,
  frame: Frame,
  copies: Int,
  tolerance: F64,
  max_points: Int = point_limit,
  petals: Petals = :own,
  pins: [Point] = [],
) -> Band fails Problem {
  claim if succeeds {
    result.strands_per_copy >= 1 and result.strands.size == copies * result.strands_per_copy
  }

  claim if succeeds {
    every strand in result.strands { plane.is_closed(strand) }
  }

  claim if succeeds { result.strands.sum(strand => strand.size) <= max_points }

  claim if succeeds {
    result.gaps.size >= 1 and every count in result.gaps { count >= 1 }
  }

  claim if succeeds { result.gaps.size <= max(pins.size, 1) }
  claim if succeeds and petals is :count(count) { result.gaps.sum() == count }
  claim if succeeds and petals is :own { result.gaps.sum() == curve.own_count }

  if copies < 1 { fail :too_few_copies(copies) }

  // A finer tolerance is refused below. Until then, a pin that's repeated still counts once.
  near = tolerance.max_ignoring_nan(frame.resolution)
  too_large = Problem.too_many_points(max_points)
  layout = Layout.of(frame, pins, near, petals, curve.own_count, largest_count(curve, max_points))
    else fail too_large

  // A petal that's smooth in the widest gaps stays smooth when it's squeezed into the others.
  size = Point { x: layout.widest(curve.own_count), y: frame.width }
  sketch = Sketch(curve, max_points)
  finest = max(frame.resolution, sketch.finest_tolerance(frame.width, size.x - frame.length))
  if not (tolerance >= finest) { fail :tolerance_too_fine(finest) }

  // Half of the tolerance is for sampling the petal, and half for bending it round the frame.
  sampler = Sampler(sketch, size, tolerance / 2, max_points / layout.count())
  (petal, respaced): (Petal?, Frame?) = if pins.is_empty() {
    (sampler.petal(), none)
  } else {
    (sampler.petal_with_tip(), frame.respaced(layout.places, layout.gaps))
  }

  wave = Wave.of(curve, petal else fail too_large, layout.count(), max_points) else fail too_large
  strands = draw_copies(wave, respaced else frame, copies, curve.spread, tolerance / 2, max_points)
    else fail too_large
  Band { strands, strands_per_copy: wave.route.strands(), gaps: layout.gaps }
}

// Returns none if the strands come to more than max_points.
fn draw_copies(
  wave: Wave,
  frame: Frame,
  copies: Int,
  spread: F64,
  tolerance: F64,
  max_points: Int,
) -> List<List<Point>>? {
  require copies >= 1, max_points >= 0
  claim if result is some(strands) {
    strands.size == copies * wave.route.strands()
      and strands.sum(strand => strand.size) <= max_points
      and every strand in strands { plane.is_closed(strand) }
  }

  var strands = List<List<Point>>(), room = max_points
  for i in 0..copies {
    shift = spread * F64(i) / F64(copies) / F64(wave.route.count)
    for number in 0..wave.route.strands() {
      strand = try frame.fit(wave.spots(number, shift), tolerance, room)
      room -= strand.size
      strands.push(strand)
    }
  }

  strands
}

pub proof fn weave_is_limited_by_default(
  curve: Curve,
  frame: Frame,
  copies: Int,
  tolerance: F64,
  petals: Petals,
  pins: [Point],
) {
  claim if Band.weave(curve, frame, copies, tolerance, petals: petals, pins: pins) returns band {
    band.strands.sum(strand => strand.size) <= 10_000_000
  }
}
