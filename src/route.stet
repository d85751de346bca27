// Which of a copy's petals each of its strands draws, in whole numbers alone.

import ./proofs/divisors
import ./ratio { Whole }

// A copy has `count` petals, and a line moves on `advance` gaps from each one to the next.
pub data Route { count: Int, advance: Whole } where count >= 1

pub fn Route.strands(self) -> Int { @advance.gcd(@count) }

pub fn Route.petals_per_strand(self) -> Int { @count / @strands() }

// Where a strand is after drawing some petals, in gaps from the start of the copy's first strand.
// It goes on counting from one lap to the next.
pub fn Route.position(self, strand: Int, drawn: Int) -> Int {
  claim result.floor_mod(@count) == @petal_at(strand, drawn)

  strand + drawn * @advance
}

// The number of the petal that a strand draws next.
pub spec fn Route.petal_at(self, strand: Int, drawn: Int) -> Int {
  (strand + drawn * @advance).floor_mod(@count)
}

pub spec fn Route.has_step(self, strand: Int, drawn: Int) -> Bool {
  0 <= strand < @strands() and 0 <= drawn < @petals_per_strand()
}

pub proof fn strands_close(route: Route, strand: Int) {
  claim route.petal_at(strand, route.petals_per_strand()) == route.petal_at(strand, 0)

  prove route.petals_per_strand() * route.advance == route.count * (route.advance / route.strands())
}

// The strands draw as many petals as there are, and none of them twice.
pub proof fn each_petal_is_drawn_once(route: Route, a: Int, drawn_a: Int, b: Int, drawn_b: Int) {
  claim route.strands() * route.petals_per_strand() == route.count

  spec collide = route.has_step(a, drawn_a)
    and route.has_step(b, drawn_b)
    and route.petal_at(a, drawn_a) == route.petal_at(b, drawn_b)
  claim if collide { a == b and drawn_a == drawn_b }

  if collide {
    (strands, length, apart) = (route.strands(), route.petals_per_strand(), drawn_a - drawn_b)
    hop = route.advance / strands
    laps = (a + drawn_a * route.advance).floor_div(route.count)
      - (b + drawn_b * route.advance).floor_div(route.count)
    prove a - b == strands * (laps * length - hop * apart)
    prove a == b and hop * apart == laps * length
    divisors.leaves_no_common_factor(route.advance, route.count)
    divisors.divides_other_factor(length, hop, apart)
  }
}
