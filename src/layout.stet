// How many petals a band has, and where along its frame they go.

import ./frame { Frame }
import ./problem { Problem }

// Each copy has as many petals as its curve, or this many, or gaps of about this length.
pub type Petals = own | count(Int) | spacing(F64)

// The number of gaps in each stretch of the frame.
pub data Layout { gaps: List<Int> }

// Returns none if there would be more than `most` petals.
pub fn Layout.of(frame: Frame, petals: Petals, own: Int, most: Int) -> Layout? fails Problem {
  gaps = match petals {
    :own => gaps_by_count(own, most)
    :count(count) => gaps_by_count(count, most)
    :spacing(spacing) => gaps_by_spacing([frame.length], frame.slack(), spacing, most)
  }

  Layout { gaps: try gaps }
}

pub fn Layout.petals(self) -> Int { @gaps.sum() }

fn gaps_by_count(count: Int, most: Int) -> List<Int>? fails Problem {
  if count < 1 { fail :too_few_petals(count) }
  if count > most { return none }
  [count]
}

// Rounds each stretch by itself. A length that's within `slack` of a half is rounded up too.
fn gaps_by_spacing(lengths: [F64], slack: F64, spacing: F64, most: Int) -> List<Int>?
    fails Problem {
  if not (spacing > 0.0 and spacing.is_finite()) { fail :impossible_spacing(spacing) }

  var gaps = List<Int>(), room = most
  for length in lengths {
    count = max(try ((length + slack) / spacing).round().to_int(), 1)
    if count > room { return none }
    room -= count
    gaps.push(count)
  }

  gaps
}
