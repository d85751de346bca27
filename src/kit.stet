// Chooses gears from a set, to draw a given number of petals.

import ./gears { Gears, Stage, Track }
import ./problem { Problem }

// The tooth counts of the gears at hand. Rings have their teeth inside, and wheels outside. List a
// wheel twice if there are two of it.
pub data Kit { rings: List<Int>, wheels: List<Int> }

pub data Pairing { track: Track, wheel: Int }

// Any offset but 0 draws the petals, and a larger one makes them deeper.
pub fn Pairing.gears(self, pen_offset: F64, radius_per_tooth: F64 = 1.0) -> Gears {
  Gears { stages: [Stage { track: @track, wheel: @wheel, pen_offset }], radius_per_tooth }
}

// Returns each pairing that draws this many petals, with those that close in the fewest laps first.
pub fn Kit.suggest(self, petals: Int) -> List<Pairing> fails Problem {
  claim fails == (@rings + @wheels).any(teeth => teeth < 1)
  claim if succeeds {
    every pairing: Pairing { result.has(pairing) == @offers(pairing, petals) }
  }

  if (@rings + @wheels).first_where(teeth => teeth < 1) is some(teeth) {
    fail :too_few_teeth(teeth)
  }

  tracks = @rings.map(ring => Track.inside(ring)) + @wheels.map(wheel => Track.outside(wheel))
  prove every i, ring in @rings { tracks[i] == :inside(ring) }
  prove every i, wheel in @wheels { tracks[@rings.size + i] == :outside(wheel) }

  var found = Set<Pairing>()
  for i, track in tracks {
    invariant every p: Pairing {
      found.has(p) == (@offers(p, petals) and tracks[..i].has(p.track))
    }

    for j, wheel in @wheels {
      invariant every p: Pairing {
        found.has(p)
          == (@offers(p, petals)
            and (tracks[..i].has(p.track) or (p.track == track and @wheels[..j].has(p.wheel))))
      }

      pairing = Pairing { track, wheel }
      if pairing.petals() == petals and @can_build(pairing) { found.add(pairing) }
    }
  }

  found.keys().sorted_by(pairing => pairing.laps())
}

fn Kit.can_build(self, pairing: Pairing) -> Bool {
  // No gear is needed that isn't in the kit, and none has to be in two places.
  claim if result { @wheels.has(pairing.wheel) }
  claim if result and pairing.track is :inside(ring) { @rings.has(ring) }
  claim if result and pairing.track is :outside(gear) {
    @wheels.count(teeth => teeth == gear) >= if gear == pairing.wheel { 2 } else { 1 }
  }

  // Gears that are at hand, and fit, are never turned down.
  claim every ring in @rings {
    if pairing.track == :inside(ring) and @wheels.has(pairing.wheel) {
      result == (pairing.wheel < ring)
    }
  }

  claim every i, gear in @wheels {
    every j, wheel in @wheels {
      if i != j and pairing.track == :outside(gear) and pairing.wheel == wheel { result }
    }
  }

  @wheels.has(pairing.wheel) and match pairing.track {
    :inside(ring) => @rings.has(ring) and pairing.wheel < ring
    :outside(gear) if gear == pairing.wheel => @wheels.count(teeth => teeth == gear) >= 2
    :outside(gear) => @wheels.has(gear)
  }
}

fn Pairing.petals(self) -> Int {
  require @wheel > 0, @track.teeth() > 0
  claim @draws(result)
  claim every other: Int {
    if @draws(other) { other == result }
  }

  track = @track.teeth()
  prove every n in 1..track {
    if n * @wheel % track == 0 { n >= track / track.gcd(@wheel) }
  } by {
    if n * @wheel % track == 0 { no_fewer_petals(track, @wheel, n) }
  }

  track / track.gcd(@wheel)
}

fn Pairing.laps(self) -> Int { @wheel / @track.teeth().gcd(@wheel) }

spec fn Kit.offers(self, pairing: Pairing, petals: Int) -> Bool {
  @can_build(pairing) and pairing.draws(petals)
}

// The pen draws a petal each time that all the wheel's teeth have rolled by. It's done when that
// first brings the wheel back to the tooth of the track that it started on.
spec fn Pairing.draws(self, petals: Int) -> Bool {
  petals > 0 and @is_back_after(petals) and every fewer in 1..petals { not @is_back_after(fewer) }
}

spec fn Pairing.is_back_after(self, petals: Int) -> Bool {
  @track.teeth() > 0 and petals * @wheel % @track.teeth() == 0
}

// Euclid's algorithm lowers the petals until they divide the track, which gives a common divisor.
proof fn no_fewer_petals(track: Int, wheel: Int, petals: Int) {
  require wheel > 0, 0 < petals < track, petals * wheel % track == 0
  claim petals >= track / track.gcd(wheel)
  decreases petals

  if track % petals == 0 {
    cancels(wheel, petals, track)
  } else {
    no_fewer_petals(track, wheel, track % petals)
  }
}

proof fn cancels(n: Int, top: Int, bottom: Int) {
  require 0 < top < bottom, bottom % top == 0, n * top % bottom == 0
  claim n % (bottom / top) == 0

  prove n == (n * top / bottom) * (bottom / top)
}
