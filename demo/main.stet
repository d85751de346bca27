// A program that uses the package. It prints an A4 certificate as SVG, with a woven border, a
// rosette, and two seals. Lengths are in millimeters.

import markup

import guilloche { Arm, Band, Curve, Frame, Gears, Kit, Outline, Point, Ratio, Stage }

const tolerance = 0.02

fn border() -> Band {
  gears = Gears { stages: [Stage { track: :inside(144), wheel: 4, pen_offset: 7.0 }] }
  frame = Frame.point_to_point(
    Outline.rectangle(249.0, 162.0, 10.0),
    Outline.rectangle(281.0, 194.0, 26.0),
  )

  // A pin at each corner makes all four alike.
  corners = Outline.rectangle(281.0, 194.0).points
  Band.weave(gears.curve(), frame, 6, tolerance, petals: :spacing(24.0), pins: corners)
}

// Three bands, each of which shares an outline with the next.
fn rosette() -> List<Band> {
  kit = Kit { rings: [96, 105], wheels: [24, 30, 40, 42, 56, 63] }
  pairing = kit.suggest(12).first() else panic("40 teeth in 96 draw twelve petals")
  curve = pairing.gears(14.0).curve()
  edges = [
    Outline.circle(7.0),
    Outline.scalloped(20.0, 1.5, 6),
    Outline.scalloped(36.0, -2.0, 12),
    Outline.scalloped(52.0, 2.5, 12),
  ]

  List.filled_by(3, i => Band.weave(curve, Frame.around(edges[i], edges[i + 1]), 2 + i, tolerance))
}

fn nested_seal() -> List<Arm> {
  stages: List<Stage> = [
    Stage { track: :inside(105), wheel: 45, pen_offset: 7.5 },
    Stage { track: :inside(24), wheel: 16, pen_offset: 0.4, laps: Ratio(56) },
  ]

  Gears { stages, radius_per_tooth: 0.25 }.arms()
}

fn arm_seal() -> List<Arm> {
  [
    Arm { length: 13.5, speed: Ratio(1) },
    Arm { length: 6.8, speed: Ratio(6) },
    Arm { length: 4.5, speed: Ratio(-14), start_degrees: 90.0 },
  ]
}

// An arm that stands still moves the whole curve.
fn trace_at(x: F64, arms: [Arm]) -> List<Point> {
  Curve(arms + [Arm { length: x, speed: Ratio(0) }]).trace(tolerance, max_points: 100_000)
}

fn draw(polylines: [List<Point>], color: Str) -> Html {
  var shapes = List<Html>()
  for polyline in polylines {
    points = polyline.map(p => "{p.x.to_fixed(2)},{p.y.to_fixed(2)}").join(" ")
    shapes.push("<polyline points='{points}'/>\n")
  }

  "<g stroke='{color}' stroke-width='0.15' fill='none'>\n{shapes}</g>\n"
}

fn main() {
  (green, red) = ("#14594c", "#8c2f39")
  var layers: List<Html> = [draw(border().strands, green)]
  for i, band in rosette() {
    layers.push(draw(band.strands, if i == 1 { red } else { green }))
  }

  layers.push(draw([trace_at(-88.0, nested_seal()), trace_at(88.0, arm_seal())], red))

  page: Html =
    "<svg xmlns='http://www.w3.org/2000/svg' viewBox='-148.5 -105 297 210'>\n{layers}</svg>"
  Console.print(page.text())
}
