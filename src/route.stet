// Which of a copy's petals each of its strands draws, in whole numbers alone.

import ./ratio { Whole }

// A copy has this many petals, and a line moves on `advance` gaps from each one to the next.
pub data Route { petals: Int, advance: Whole } where petals >= 1

pub fn Route.strands(self) -> Int { @advance.gcd(@petals) }

pub fn Route.petals_per_strand(self) -> Int { @petals / @strands() }

// Where a strand is after drawing some petals, in gaps from the start of the copy's first strand.
// It goes on counting from one lap to the next.
pub fn Route.position(self, strand: Int, drawn: Int) -> Int { strand + drawn * @advance }
