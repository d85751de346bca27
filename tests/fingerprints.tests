// Drawings that have to come out the same, to the last bit. If one of these fails and no other test
// does, some arithmetic has changed, and users' drawings will have too.

import guilloche { Band, Curve }
import ./checks { fingerprint, strands_of }
import ./inputs { ring, star }
import ./model { arm, pair, point }

test "a lopsided curve's trace and its pinned band match their fingerprints" {
  curve = Curve([arm(10.0, 2, 25.0), arm(3.0, -5, 70.0), arm(2.0, 16, 10.0), arm(7.0, 0, 40.0)])
  band = Band.weave(curve, ring(), 2, 0.01, petals: :count(9), pins: [point(3.0, 4.0)])
  expect fingerprint([curve.trace(0.01)]) == 217_377_263_262_971_317
  expect fingerprint(band.strands) == 6_278_217_963_036_847_216
}

// At an offset of 60, the pen goes through its center.
test "a band at its curve's own count matches its fingerprint" {
  (pen_offset, expected) =
    each((20.0, u64(17_433_850_044_613_515_471)), (60.0, u64(3_846_198_044_972_295_029)))
  band = Band.weave(pair(:inside(96), 36, pen_offset).curve(), ring(), 2, 0.01)
  expect fingerprint(band.strands) == expected
}

test "an oval's first copy matches its fingerprint" {
  band = Band.weave(star().stretched(1.0, 0.999), ring(), 4, 0.01)
  expect fingerprint(strands_of(band, 0)) == 16_134_902_478_751_372_483
}
