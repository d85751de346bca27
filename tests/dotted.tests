// Pins on outlines that have very many points to a side.

import guilloche { Frame }
import ./checks { weave }
import ./inputs { corners, dotted }
import ./model { point, stay_near_any }

test "a finely dotted square border takes pins at its corners" {
  outer = corners(60.0, 60.0)
  frame = Frame.point_to_point(dotted(corners(50.0, 50.0), 20_000), dotted(outer, 20_000))
  band = weave(frame, 1, :spacing(12.0), outer)
  expect band.gaps == [9, 9, 9, 9] and stay_near_any(outer, band.strands, 1e-6)
  expect weave(frame, 1, :spacing(12.0), [point(-60.0, -60.0)]).gaps == [37]
}

test "so does an oblong one" {
  set_time_limit(120s)
  (outer, dots) = (corners(140.5, 97.0), each(1, 50_000, 75_000))
  frame = Frame.point_to_point(dotted(corners(124.5, 81.0), dots), dotted(outer, dots))
  expect weave(frame, 1, :spacing(12.0), outer).gaps == [22, 15, 22, 15]
}
