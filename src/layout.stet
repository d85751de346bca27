// How many petals a band has, and where along its frame they go.

import ./problem { Problem }

// Each copy has as many petals as its curve, or this many.
pub type Petals = own | count(Int)

// The number of gaps in each stretch of the frame.
pub data Layout { gaps: List<Int> }

// Returns none if there would be more than `most` petals.
pub fn Layout.of(petals: Petals, own: Int, most: Int) -> Layout? fails Problem {
  gaps = match petals {
    :own => gaps_by_count(own, most)
    :count(count) => gaps_by_count(count, most)
  }

  Layout { gaps: try gaps }
}

pub fn Layout.petals(self) -> Int { @gaps.sum() }

fn gaps_by_count(count: Int, most: Int) -> List<Int>? fails Problem {
  if count < 1 { fail :too_few_petals(count) }
  if count > most { return none }
  [count]
}
