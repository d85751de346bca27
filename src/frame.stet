// The space between two outlines, as a ladder that's bent into a ring. Each corner of either
// outline has a rung, unless it's within rounding of the next. The cell between two rungs is
// convex, so a line that stays in a cell stays between the outlines.

import ./outline { Outline }
import ./plane { Point, origin }
import ./polygon
import ./problem { Problem }
import ./star { Star, same_bearing }

// `along` is the fraction of the way round the frame.
data Rung { inner: Point, outer: Point, along: F64 = 0.0 }

fn Rung.span(self) -> Point { @outer - @inner }

fn Rung.distance_to(self, other: Rung) -> F64 {
  ((other.inner - @inner).length() + (other.outer - @outer).length()) / 2
}

// Whether the cell up to the next rung is convex, and has its inner side inward.
fn Rung.leads_to(self, next: Rung, resolution: F64) -> Bool {
  sides = [next.inner - @inner, next.outer - @outer]
  [@span(), next.span()].all(
    span => sides.all(side => span.cross(side) >= -resolution * span.length())
  )
}

pub type Frame {
  rungs: List<Rung>,
  pub readonly length: F64,  // The mean of the outlines' lengths.
  pub readonly width: F64,   // Of its longest rung.
  internal resolution: F64,
} where rungs.size > 0

// Joins the outlines along rays from a center, starting on the one that's parallel to the x axis.
// This suits rosettes and dials.
pub fn Frame.around(inner: Outline, outer: Outline, center: Point = origin) -> Frame fails Problem {
  (inside, outside) = (Star(inner, center), Star(outer, center))
  var rungs = List<Rung>(), last = -1.0
  for turns in (inside.bearings() + outside.bearings() + [0.0]).sorted() {
    if turns <= last + same_bearing { continue }
    rung = Rung { inner: inside.crossing(turns), outer: outside.crossing(turns) }
    if rung.span().dot(rung.inner - center) <= 0.0 { fail :outlines_not_nested }
    rungs.push(rung)
    last = turns
  }

  Frame.of_rungs(rungs, plane.resolution(outer.points))
}

// Joins each point of the inner outline to the same-numbered point of the outer. This suits
// borders, whose loops rays would slant, and shapes that have no center.
//
// Closing pairs, in which both points repeat their outline's first, are left out. But all except
// the last of them stay if that makes a frame, since users' drawings depend on such frames.
pub fn Frame.point_to_point(inner: Outline, outer: Outline) -> Frame fails Problem {
  Pairs { open, closing } = Pairs.of(inner, outer)
  if closing > 1 and Frame.if_joinable(inner, outer, open + closing - 1) is some(frame) {
    return frame
  }

  Frame.of_first_pairs(inner, outer, open)
}

// How many pairs of points two outlines have: the open ones, and after those the closing ones.
// Turning an outline round moves a closing point up to second, and puts the two out of step.
data Pairs { open: Int, closing: Int }

// One point may be left over, so long as it repeats the first.
fn Pairs.of(inner: Outline, outer: Outline) -> Pairs fails Problem {
  open = max(inner.open_size(), outer.open_size())
  closing = min(inner.points.size, outer.points.size) - open
  if closing < 0 or (inner.points.size - outer.points.size).abs() > 1 {
    // An outline that's no shape is refused as such, whatever its count.
    inner.check_shape()
    outer.check_shape()
    fail :point_counts_differ(inner.points.size, outer.points.size)
  }

  Pairs { open, closing }
}

// Being out of step can make good outlines fold, cross or touch, so a refusal here may not be true
// of them. The caller gets the one for the open pairs instead.
fn Frame.if_joinable(inner: Outline, outer: Outline, count: Int) -> Frame? {
  Frame.of_first_pairs(inner, outer, count) catch _ { return none }
}

fn Frame.of_first_pairs(inner: Outline, outer: Outline, count: Int) -> Frame fails Problem {
  (inside, outside) = (inner.cut_to(count).forward(), outer.cut_to(count).forward())
  crossing = polygon.self_crossing(inside) else polygon.self_crossing(outside)
  if crossing is some(corner) { fail :crosses_itself_near(corner) }

  resolution = plane.resolution(outside)
  rungs = List.filled_by(inside.size, i => Rung { inner: inside[i], outer: outside[i] })
  for i, rung in rungs {
    if not rung.leads_to(rungs[(i + 1) % rungs.size], resolution) { fail :folds_near(rung.inner) }
  }

  // A cell may be flat, as at a step in both outlines, and then its two sides can overlap.
  if polygon.touch(inside, outside) { fail :outlines_not_nested }
  Frame.of_rungs(rungs, resolution)
}

// Drops the rungs that are repeated, and spaces the rest by distance, so that loops are of one size
// all the way round. Each rung is compared with the next, so a whole run that are each within
// rounding of the next is dropped, which can move a pin's place slightly.
fn Frame.of_rungs(given: [Rung], resolution: F64) -> Frame fails Problem {
  // Lengths come from their squares, so in a smaller frame short steps would be measured as 0.
  if resolution * resolution < F64.smallest_normal() { fail :impossible_shape }

  var rungs = List<Rung>(), length = 0.0, width = 0.0
  for i, rung in given {
    if rung.span().length() <= resolution { fail :outlines_not_nested }
    step = rung.distance_to(given[(i + 1) % given.size])
    if step <= resolution { continue }
    rungs.push(Rung { ..rung, along: length })
    length += step
    width = max(width, rung.span().length())
  }

  if rungs.size < 3 { fail :impossible_shape }
  for edit rung in rungs { rung.along /= length }
  Frame { rungs, length, width, resolution }
}

// Distances along the frame that are this close differ only by rounding. Each rung adds some.
internal fn Frame.slack(self) -> F64 { @resolution + F64(@rungs.size) * F64.epsilon() * @length }

// `along` counts laps of a frame, and `across` goes from 0 on the inner outline to 1 on the outer.
pub data Spot { along: F64, across: F64 }

// A spot, as a share of the way through a cell. Cells go on counting from one lap to the next.
data CellSpot { cell: Int, share: F64, across: F64 }

fn Frame.rung(self, number: Int) -> Rung {
  rung = @rungs[number.floor_mod(@rungs.size)]
  Rung { ..rung, along: rung.along + F64(number.floor_div(@rungs.size)) }
}

// Each rung's outer point and how far along it is, ending with the first rung a lap later.
internal fn Frame.outer_marks(self) -> List<(Point, F64)> {
  List.filled_by(@rungs.size + 1, i => (@rung(i).outer, @rung(i).along))
}

fn Frame.locate(self, spot: Spot) -> CellSpot {
  lap = spot.along.floor().to_int() else panic("a spot is finite")
  along = spot.along - F64(lap)
  cell = @rungs.partition_point(rung => rung.along <= along) - 1
  (start, end) = (@rung(cell).along, @rung(cell + 1).along)
  CellSpot {
    cell: lap * @rungs.size + cell,
    share: (along - start) / (end - start),
    across: spot.across,
  }
}

fn Frame.point_in_cell(self, spot: CellSpot) -> Point {
  (start, end) = (@rung(spot.cell), @rung(spot.cell + 1))
  start.inner.mix(end.inner, spot.share).mix(start.outer.mix(end.outer, spot.share), spot.across)
}

// The point that's `along` laps round the frame, and `across` of the way from inner to outer.
pub fn Frame.point_at(self, along: F64, across: F64) -> Point fails Problem {
  if not along.is_finite() { fail :not_finite }
  point = @point_in_cell(@locate(Spot { along: along.floor_mod(1.0), across }))
  if not point.is_finite() { fail :not_finite }
  point
}

// The same space, measured anew from the first of these places, which are in order. The section
// from each place takes a share of the lap in proportion to its gaps, so a path of even petals gets
// that many there. Each place has a rung, since a line bends where the gap changes.
internal fn Frame.respaced(self, places: [F64], gaps: [Int]) -> Frame {
  require places.size == gaps.size > 0

  total = F64(gaps.sum())
  var rungs = List<Rung>(), done = 0.0
  for i, start in places {
    end = places.get(i + 1) else (places[0] + 1.0)
    at = @locate(Spot { along: start, across: 0.0 })
    (inner, outer) = (@point_in_cell(at), @point_in_cell(CellSpot { ..at, across: 1.0 }))
    rungs.push(Rung { inner, outer, along: done / total })
    for number in at.cell + 1..=@locate(Spot { along: end, across: 0.0 }).cell {
      rung = @rung(number)
      along = (done + F64(gaps[i]) * ((rung.along - start) / (end - start))) / total
      if along < 1.0 { rungs.push(Rung { ..rung, along }) }  // At 1, it's the first one again.
    }

    done += F64(gaps[i])
  }

  Frame { rungs, length: @length, width: @width, resolution: @resolution }
}

// Bends a path round the frame and closes it. The last spot has to be whole laps on from the first.
// There's a point wherever the path crosses a rung, so that no segment cuts a corner.
internal fn Frame.fit(self, path: [Spot], tolerance: F64, max_points: Int) -> List<Point>? {
  claim if result is some(points) { plane.is_closed(points) and points.size <= max_points }

  var at = @locate(path[0])
  var points: List<Point> = [@point_in_cell(at)]
  for i in 1..path.size {
    target = @locate(path[i])
    while at.cell != target.cell {
      (side, step) = if at.cell < target.cell { (1, 1) } else { (0, -1) }
      across = across_at(@rung(at.cell + side).along, path[i - 1], path[i])
      @draw(at, CellSpot { ..at, share: F64(side), across }, tolerance, edit points)
      at = CellSpot { cell: at.cell + step, share: F64(1 - side), across }
      if points.size > max_points { return none }  // One step of the path may go many laps.
    }

    @draw(at, target, tolerance, edit points)
    at = target
    if points.size > max_points { return none }
  }

  // The path's end differs from its start only by rounding.
  if points.size > 1 { _ = points.pop() }
  points.push(points[0])
  if points.size <= max_points { points } else { none }
}

// Adds a line within one cell, without its first point. The line bows unless the cell is a
// parallelogram, and n pieces leave 1/n² of that bow.
fn Frame.draw(self, from: CellSpot, to: CellSpot, tolerance: F64, edit points: List<Point>) {
  twist = (@rung(from.cell + 1).span() - @rung(from.cell).span()).length()
  (run, rise) = (to.share - from.share, to.across - from.across)
  bow = twist * (run * rise).abs() / 4
  pieces =
    1 + ((bow / tolerance).sqrt().to_int() else panic("the tolerance isn't below the resolution"))
  for i in 1..=pieces {
    done = F64(i) / F64(pieces)
    point = @point_in_cell(CellSpot {
      ..from,
      share: from.share + run * done,
      across: from.across + rise * done,
    })

    if (point - points[points.size - 1]).length() > @resolution { points.push(point) }
  }
}

// Where the line between two spots crosses a rung. If it runs almost along the rung, rounding can
// put that past either end, which the clamp undoes.
fn across_at(along: F64, from: Spot, to: Spot) -> F64 {
  share = ((along - from.along) / (to.along - from.along)).clamp(0.0, 1.0)
  from.across + (to.across - from.across) * share
}
