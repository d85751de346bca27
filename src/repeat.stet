// How a chain's curve repeats itself once it's stretched.

import ./chain { Chain, Link, Symmetry }
import ./closure { Closure }
import ./plane { Point }
import ./problem { Problem }
import ./ratio { Whole }
import ./scale { Scale, least_slack }

pub data Repeat {
  symmetry: Symmetry,
  stride: Int,  // How many steps of the symmetry each petal is on from the one drawn before it.
  slack: F64,   // The symmetry holds to within this share of the curve's size.
}

pub fn Repeat.of(chain: Chain, scaling: Scale) -> Repeat fails Problem {
  claim if succeeds and scaling.is_uniform() { result.symmetry == chain.symmetry }

  if scaling.is_uniform() {
    return Repeat(chain.symmetry, chain.links[0].cycles, scaling.slack())
  }

  if cycles_of_circles(chain.links, scaling) is some(cycles) {
    order = Closure { period: chain.period, cycles }.symmetry_order()
    return Repeat(Symmetry.of_order(order), cycles[0], scaling.slack())
  }

  Repeat(symmetry_of_oval(chain.symmetry), chain.links[0].cycles, least_slack)
}

// Every arm turns by the same angle from one petal to the next, so any arm's cycles will do.
fn Repeat.new(symmetry: Symmetry, arm_cycles: Whole, slack: F64) -> Repeat {
  Repeat { symmetry, stride: arm_cycles.floor_mod(symmetry.petal_count()), slack }
}

// Half a turn is the only one that carries an ellipse onto itself, whatever the factors are.
fn symmetry_of_oval(round: Symmetry) -> Symmetry {
  match round {
    :circle => :order(2)
    :order(order) => :order(order.gcd(2))
  }
}

// Two arms that turn equally fast in opposite ways draw an ellipse, which a stretch may make into a
// circle, the path of a single arm. If that's so for all these links, this gives the cycles that
// each one's circle makes.
fn cycles_of_circles(links: [Link], scaling: Scale) -> List<Whole>? {
  claim if result is some(circles) { circles.size == links.size }

  (x, y) = (scaling.aspect().x, scaling.aspect().y)
  start_of = Map.of(links, link => (link.cycles, link.start))
  var circles = List<Whole>()
  for link in links {
    (start, other) = (link.start, try start_of.get(-link.cycles))

    // The pair is a swing along x plus one along y, and each of those is two arms again.
    mirrored = Point { x: other.x, y: -other.y }
    (along_x, along_y) = ((start + mirrored) * (x / 2), (start - mirrored) * (y / 2))
    rounding = scaling.slack() * (size(start) + size(other))
    goes_forward = size(along_x + along_y) > rounding
    goes_back = size(along_x - along_y) > rounding
    if goes_forward == goes_back { return none }
    circles.push(if goes_forward { link.cycles } else { -link.cycles })
  }

  circles
}

// An arm's length may be too large or too small to square.
fn size(arm: Point) -> F64 { arm.x.hypot(arm.y) }
