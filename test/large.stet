// Runs inputs far larger than a drawing needs.

import guilloche { Band, Frame, Gears, Kit, Outline, Ratio, Stage }

fn main() {
  stages: List<Stage> = [
    Stage { track: :inside(150), wheel: 97, pen_offset: 10.0 },
    Stage { track: :inside(80), wheel: 53, pen_offset: 5.0 },
    Stage { track: :inside(45), wheel: 31, pen_offset: 20.0 },
  ]

  curve = Gears { stages }.curve()
  if curve.period != Ratio(97 * 53 * 31) { panic("a period of {curve.period}") }
  polyline = curve.trace(1.0)
  if polyline.size < 1_000_000 or polyline.first() != polyline.last() {
    panic("a short or open polyline")
  }

  frame = Frame.around(Outline.circle(50.0, 100_003), Outline.circle(90.0, 100_000))
  band = Band.weave(
    Gears { stages: [Stage { track: :inside(1000), wheel: 1, pen_offset: 2.0 }] }.curve(),
    frame,
    10,
    0.001,
  )
  if not band.strands.all(strand => strand.all(p => 49.999999 < p.length() < 90.000001)) {
    panic("a strand outside its frame")
  }

  // A track of 997 takes the 996 smaller wheels inside it, and the 999 others outside.
  teeth = List.filled_by(1000, i => i + 1)
  found = Kit { rings: teeth, wheels: teeth }.suggest(997).size
  if found != 996 + 999 { panic("{found} suggestions") }
  Console.print("{polyline.size} points traced, {band.strands.sum(strand => strand.size)} woven")
}
