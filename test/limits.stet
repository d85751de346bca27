// Runs drawings on either side of the limit of 10,000,000 points.

import guilloche { Band, Outline, Problem }
import /tests/inputs { long_train, ring, star }

fn refuses(what: Str, count_points: fn() -> Int fails Problem) {
  count = count_points() catch :too_many_points(10_000_000) { return }
  panic("{what} gave {count} points")
}

fn gives(what: Str, count: Int, expected: Int) {
  if count != expected { panic("{what} gave {count} points, and not {expected}") }
}

fn points_in(band: Band) -> Int { band.strands.sum(strand => strand.size) }

fn main() {
  (three, four) = (long_train(3).curve(), long_train(4).curve())
  refuses("three gears", () => three.trace(0.05).size)
  refuses("four gears", () => four.trace(0.01).size)
  gives("a loose tolerance", three.trace(1.0).size, 3_001_422)
  gives("a larger max_points", three.trace(0.05, max_points: 20_000_000).size, 10_429_551)

  oval = three.stretched(1.0, 0.5)
  refuses("an oval of three gears", () => oval.trace(0.03).size)
  traced = oval.trace(0.05).size
  if traced < 9_000_000 { panic("an oval of three gears gave only {traced} points") }

  (simple, frame) = (star(), ring())
  refuses("a billion copies", () => points_in(Band.weave(simple, frame, 1_000_000_000, 0.01)))
  refuses("a band of four gears", () => points_in(Band.weave(four, frame, 1, 0.01)))
  woven = points_in(Band.weave(simple, frame, 8000, 0.01, max_points: 20_000_000))
  if woven <= 10_000_000 {
    panic("a band with a larger max_points gave only {woven} points")
  }

  // Either copy would fit by itself.
  refuses(
    "two copies of 300,000 petals",
    () => points_in(Band.weave(simple, frame, 2, 0.01, petals: :count(300_000))),
  )
  most = points_in(Band.weave(simple, frame, 1, 0.01, petals: :count(499_000)))
  if most < 9_900_000 { panic("499,000 petals gave only {most} points") }

  gives("a circle", Outline.circle(10.0, 10_000_000).points.size, 10_000_000)
  gives("a scalloped outline", Outline.scalloped(45.0, 3.0, 1_000_000, 10).points.size, 10_000_000)
  gives("a rectangle", Outline.rectangle(40.0, 20.0, 5.0, 2_499_999).points.size, 10_000_000)
}
