import guilloche { Band, Curve }
import ./cases { fingerprint, ring }
import ./model { arm, point }

// The fingerprints were taken before curves could be stretched.
test "a curve that isn't stretched hasn't changed by a bit, and nor has its pinned band" {
  curve = Curve([arm(10.0, 2, 25.0), arm(3.0, -5, 70.0), arm(2.0, 16, 10.0), arm(7.0, 0, 40.0)])
  band = Band.weave(curve, ring(), 2, 0.01, petals: :count(9), pins: [point(3.0, 4.0)])
  expect fingerprint([curve.trace(0.01)]) == 217_377_263_262_971_317
  expect fingerprint(band.strands) == 6_278_217_963_036_847_216
}
