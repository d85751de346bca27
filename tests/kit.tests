// The gears that a kit suggests.

import guilloche { Kit, Pairing, Track }
import ./model { as_float, distance, pair, point }

test "five petals can be drawn in a ring, or round another wheel" {
  kit = Kit { rings: [96, 105], wheels: [63, 42, 30, 24] }
  expect kit.suggest(5) == [
    Pairing { track: :inside(105), wheel: 42 },
    Pairing { track: :inside(105), wheel: 63 },
    Pairing { track: :outside(30), wheel: 24 },
    Pairing { track: :outside(30), wheel: 42 },
  ]

  expect kit.suggest(each(11, 0, -5)).is_empty()
}

test "a wheel only rolls round its twin if the kit has both" {
  expect Kit { rings: [30], wheels: [30] }.suggest(1).is_empty()
  expect Kit { rings: [], wheels: [30, 30, 30] }.suggest(1)
    == [Pairing { track: :outside(30), wheel: 30 }]
}

test "a kit with an impossible gear is refused" {
  expect Kit { rings: [96], wheels: [24, 0] }.suggest(4) fails :too_few_teeth(0)
}

test "a pairing is set up at the scale that's asked for, and its pen offset isn't scaled" {
  (track, teeth_to_wheel) = each((Track.inside(105), 63.0), (Track.outside(30), 72.0))
  (pairing, scale, offset) = (Pairing { track, wheel: 42 }, each(0.25, 3.0), each(7.0, -2.0))
  curve = pairing.gears(offset, scale).curve()
  expect distance(curve.point_at(0.0), point(teeth_to_wheel * scale + offset, 0.0)) < 1e-12
  expect curve.symmetry == :order(5)
  expect pairing.gears(offset) == pair(track, 42, offset)
}

// That a suggestion's curve has the petals is proved, but not that it has a curve at all.
test "a suggestion can be drawn, however many teeth it has and however slight the offset" {
  petals = each(1, 2, 1_000_000_007, (1 << 61) - 1)
  (offset, scale) = each((5e-324, 1.0), (-1e300, 5e-324), (1.0, -3.0))
  found = Kit { rings: [2 * petals], wheels: [2, 2 * petals] }.suggest(petals)
  expect not found.is_empty()
  expect found.all(pairing => pairing.gears(offset, scale).curve().symmetry == :order(petals))
}

type Teeth = Int where 1 <= it <= 24
type Petals = Int where 1 <= it <= 8

test "the suggestions are the pairs whose curves have the petals that were asked for" (
  rings: [Teeth; 3],
  wheels: [Teeth; 5],
  petals: Petals,
) {
  var candidates = List<(Track, Int)>()
  for i, wheel in wheels {
    for ring in rings {
      if wheel < ring { candidates.push((:inside(ring), wheel)) }
    }

    for j, other in wheels {
      if i != j { candidates.push((:outside(other), wheel)) }
    }
  }

  expected = candidates
    .filter(((track, wheel)) => pair(track, wheel, 0.7).curve().symmetry == :order(petals))
    .map(((track, wheel)) => Pairing { track, wheel })

  found = Kit { rings: rings.map(n => Int(n)), wheels: wheels.map(n => Int(n)) }.suggest(petals)
  expect Set.of(found) == Set.of(expected) and Set.of(found).size == found.size
  expect found.map(pairing => as_float(pairing.gears(0.7).curve().period)).is_sorted()
}
