// Runs inputs far larger than a drawing needs.

import guilloche { Band, Frame, Gears, Kit, Outline, Point, Ratio, Stage }
import /tests/inputs { dotted, long_train, star }

// A regular polygon of 300,000 points in all, whose first corner is at this angle.
fn fine_polygon(radius: F64, corners: Int, degrees: F64) -> Outline {
  turn = Point { x: degrees.to_radians().cos(), y: degrees.to_radians().sin() }
  ends = Outline.circle(radius, corners).points.map(p => p.rotate(turn))
  dotted(ends, 300_000 / corners)
}

// It takes a fraction of a second, unless each side is compared with a good share of the rest.
fn joins_quickly(corners: Int, degrees: F64) {
  start = Clock.monotonic()
  _ = Frame.point_to_point(
    fine_polygon(50.0, corners, degrees),
    fine_polygon(60.0, corners, degrees),
  )
  if Clock.monotonic() - start > 10s {
    panic("slow to join {corners} corners at {degrees} degrees")
  }
}

// Likewise, unless each pin is compared with every side, or each section with all the rest.
fn pins_quickly(sides: Int) {
  start = Clock.monotonic()
  outer = Outline.circle(4000.0, sides)  // Its points are further apart than the tolerance.
  frame = Frame.around(Outline.circle(3990.0, sides), outer)
  band = Band.weave(star(), frame, 1, 0.1, petals: :count(sides + sides / 2), pins: outer.points)
  if band.gaps != List.filled_by(sides, i => if i < sides / 2 { 2 } else { 1 }) {
    panic("ties among {sides} sections didn't go to the first")
  }

  if Clock.monotonic() - start > 20s { panic("slow to pin {sides} points") }
}

fn main() {
  curve = long_train(3).curve()
  if curve.period != Ratio(97 * 53 * 31) { panic("a period of {curve.period}") }
  polyline = curve.trace(1.0)
  if polyline.size < 1_000_000 or polyline.first() != polyline.last() {
    panic("a short or open polyline")
  }

  frame = Frame.around(Outline.circle(50.0, 100_003), Outline.circle(90.0, 100_000))
  band = Band.weave(
    Gears { stages: [Stage { track: :inside(1000), wheel: 1, pen_offset: 2.0 }] }.curve(),
    frame,
    10,
    0.001,
  )
  if not band.strands.all(strand => strand.all(p => 49.999999 < p.length() < 90.000001)) {
    panic("a strand outside its frame")
  }

  for (corners, degrees) in [(3, 0.0), (3, 90.0), (4, 45.0), (4, 0.0), (4, 17.0), (1000, 0.0)] {
    joins_quickly(corners, degrees)
  }

  pins_quickly(200_000)

  // A track of 997 takes the 996 smaller wheels inside it, and the 999 others outside.
  teeth = List.filled_by(1000, i => i + 1)
  found = Kit { rings: teeth, wheels: teeth }.suggest(997).size
  if found != 996 + 999 { panic("{found} suggestions") }
  Console.print("{polyline.size} points traced, {band.strands.sum(strand => strand.size)} woven")
}
