// The space between two outlines, as a ladder that's bent into a ring. Each corner of either
// outline has a rung, and the cell between two rungs is convex, so a line that stays in a cell
// stays between the outlines.

import ./outline { Outline }
import ./plane { Point, origin }
import ./problem { Problem }
import ./star { Star, same_bearing }

// `along` is the fraction of the way round the frame.
data Rung { inner: Point, outer: Point, along: F64 = 0.0 }

fn Rung.span(self) -> Point { @outer - @inner }

fn Rung.distance_to(self, other: Rung) -> F64 {
  ((other.inner - @inner).length() + (other.outer - @outer).length()) / 2
}

// Whether the cell up to the next rung is convex, and has its inner side inward.
fn Rung.leads_to(self, next: Rung, resolution: F64) -> Bool {
  sides = [next.inner - @inner, next.outer - @outer]
  [@span(), next.span()].all(
    span => sides.all(side => span.cross(side) >= -resolution * span.length())
  )
}

pub type Frame {
  rungs: List<Rung>,
  pub readonly length: F64,  // The mean of the outlines' lengths.
  pub readonly width: F64,   // Of its longest rung.
  internal resolution: F64,
} where rungs.size > 0

// Joins the outlines along rays from a center, starting on the one that's parallel to the x axis.
// This suits rosettes and dials.
pub fn Frame.around(inner: Outline, outer: Outline, center: Point = origin) -> Frame fails Problem {
  (inside, outside) = (Star(inner, center), Star(outer, center))
  var rungs = List<Rung>(), last = -1.0
  for turns in (inside.bearings() + outside.bearings() + [0.0]).sorted() {
    if turns <= last + same_bearing { continue }
    rung = Rung { inner: inside.crossing(turns), outer: outside.crossing(turns) }
    if rung.span().dot(rung.inner - center) <= 0.0 { fail :outlines_not_nested }
    rungs.push(rung)
    last = turns
  }

  Frame.of_rungs(rungs, plane.resolution(outer.points))
}

// Joins each point of the inner outline to the same-numbered point of the outer. This suits
// borders, whose loops rays would slant, and shapes that have no center.
pub fn Frame.point_to_point(inner: Outline, outer: Outline) -> Frame fails Problem {
  (inside, outside) = (inner.forward(), outer.forward())
  if inside.size != outside.size { fail :point_counts_differ(inside.size, outside.size) }

  resolution = plane.resolution(outside)
  rungs = List.filled_by(inside.size, i => Rung { inner: inside[i], outer: outside[i] })
  for i, rung in rungs {
    if not rung.leads_to(rungs[(i + 1) % rungs.size], resolution) { fail :folds_near(rung.inner) }
  }

  Frame.of_rungs(rungs, resolution)
}

// Drops the rungs that are repeated, and spaces the rest by distance, so that loops are of one size
// all the way round.
fn Frame.of_rungs(given: [Rung], resolution: F64) -> Frame fails Problem {
  var rungs = List<Rung>(), length = 0.0, width = 0.0
  for i, rung in given {
    if rung.span().length() <= resolution { fail :outlines_not_nested }
    gap = rung.distance_to(given[(i + 1) % given.size])
    if gap <= resolution { continue }
    rungs.push(Rung { ..rung, along: length })
    length += gap
    width = max(width, rung.span().length())
  }

  if rungs.size < 3 { fail :impossible_shape }
  for edit rung in rungs { rung.along /= length }
  Frame { rungs, length, width, resolution }
}

// `along` counts laps of a frame, and `across` goes from 0 on the inner outline to 1 on the outer.
pub data Spot { along: F64, across: F64 }

// A spot, as a share of the way through a cell. Cells go on counting from one lap to the next.
data Place { cell: Int, share: F64, across: F64 }

fn Frame.rung(self, number: Int) -> Rung {
  rung = @rungs[number.floor_mod(@rungs.size)]
  Rung { ..rung, along: rung.along + F64(number.floor_div(@rungs.size)) }
}

fn Frame.locate(self, spot: Spot) -> Place {
  lap = spot.along.floor().to_int() else panic("a spot is finite")
  along = spot.along - F64(lap)
  cell = @rungs.partition_point(rung => rung.along <= along) - 1
  (start, end) = (@rung(cell).along, @rung(cell + 1).along)
  Place {
    cell: lap * @rungs.size + cell,
    share: (along - start) / (end - start),
    across: spot.across,
  }
}

fn Frame.point_in_cell(self, place: Place) -> Point {
  (start, end) = (@rung(place.cell), @rung(place.cell + 1))
  start.inner.mix(end.inner, place.share).mix(start.outer.mix(end.outer, place.share), place.across)
}

// The point that's `along` laps round the frame, and `across` of the way from inner to outer.
pub fn Frame.point_at(self, along: F64, across: F64) -> Point fails Problem {
  if not (along.is_finite() and across.is_finite()) { fail :not_finite }
  @point_in_cell(@locate(Spot { along: along.floor_mod(1.0), across }))
}
