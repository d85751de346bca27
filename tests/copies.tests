// How far apart the copies of a stretched curve are.

import guilloche { Band, Curve, Point }
import ./checks { fingerprint, strands_of }
import ./inputs { ring, star }
import ./model { arm, pair, point, stay_near_any, turned }

// Whether each copy in the ring is the one before it, turned by this angle.
fn are_turned_by(band: Band, degrees: F64) -> Bool {
  List.filled_by(band.strands.size / band.strands_per_copy, i => i).all(number => {
    expected =
      strands_of(band, 0).map(strand => strand.map(p => turned(p, F64(number) * degrees / 360)))
    stay_near_any(expected.flatten(), strands_of(band, number), 0.03)
      and stay_near_any(strands_of(band, number).flatten(), expected, 0.03)
  })
}

test "an oval's copies are as far apart as before the stretch" {
  oval = star().stretched(1.0, 0.999)
  band = Band.weave(oval, ring(), 4, 0.01)
  expect oval.symmetry == :order(2) and band.gaps == [2] and are_turned_by(band, 11.25)
  expect are_turned_by(Band.weave(oval, ring(), 4, 0.01, petals: :count(6)), 3.75)
}

// The fingerprint was taken when the copies still shared out a whole gap.
test "an oval's first copy hasn't changed by a bit" {
  band = Band.weave(star().stretched(1.0, 0.999), ring(), 4, 0.01)
  expect fingerprint(strands_of(band, 0)) == 16_134_902_478_751_372_483
}

test "an odd order that falls to 1 leaves its copies that share of a lap" {
  round = pair(:inside(105), 42, 20.0).curve()
  oval = round.stretched(1.0, 0.9)
  expect round.symmetry == :order(5) and oval.symmetry == :order(1)
  expect are_turned_by(Band.weave(oval, ring(), 3, 0.01), 24.0)
}

test "a stretched circle's copies share out a whole gap" {
  ellipse = Curve([arm(10.0, 1)]).stretched(1.0, 0.5)
  expect are_turned_by(Band.weave(ellipse, ring(), 3, 0.01), 60.0)
}

test "so do those of a curve whose order a stretch has raised" {
  again = Curve(model.stretched(pair(:inside(96), 36, 20.0).arms(), 1.0, 0.5)).stretched(1.0, 2.0)
  expect again.symmetry == :order(8) and are_turned_by(Band.weave(again, ring(), 4, 0.01), 11.25)
}

type Loops = Int where 3 <= it <= 12
type Copies = Int where 2 <= it <= 5
type Repeats = Int where 1 <= it <= 3

test "a stretch that's too slight to see moves no copy" (
  loops: Loops,
  copies: Copies,
  repeats: Repeats,
  is_pinned: Bool,
) {
  round = Curve([arm(10.0, 1), arm(3.0, 1 - loops)])
  oval = round.stretched(1.0 + 1e-7, 1.0)
  :order(left) = oval.symmetry else panic("it isn't a circle")
  pins: List<Point> = if is_pinned { [point(3.0, 4.0)] } else { [] }
  before = Band.weave(round, ring(), copies, 0.05, petals: :count(repeats * loops), pins: pins)
  after = Band.weave(oval, ring(), copies, 0.05, petals: :count(repeats * left), pins: pins)
  for number in 0..copies {
    expect stay_near_any(strands_of(after, number).flatten(), strands_of(before, number), 0.1)
  }
}

test "the second of two copies of a figure of eight lies on the first" {
  eight = Curve([arm(1.0, 1), arm(1.0, -1), arm(0.5, 2), arm(-0.5, -2)])
  expect eight.symmetry == :order(1)

  band = Band.weave(eight, ring(), 2, 0.01)
  off_the_edge = strands_of(band, 1).flatten().filter(p => p.length() > 20.01)
  expect not off_the_edge.is_empty() and stay_near_any(off_the_edge, strands_of(band, 0), 0.02)
}
