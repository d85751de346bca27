// Chooses gears from a set, to draw a given number of petals.

part proofs/kit

import ./closure { makes_whole_turns, turn_alike }
import ./chain { Arm, is_period_of, is_symmetry_of }
import ./curve { Curve }
import ./gears { Gears, Stage, Track }
import ./problem { Problem }
import ./proofs/divisors
import ./ratio { Ratio }

// The tooth counts of the gears at hand. Rings have their teeth inside, and wheels outside. List a
// wheel twice if there are two of it.
pub data Kit { rings: List<Int>, wheels: List<Int> }

pub data Pairing { track: Track, wheel: Int }

// Any offset but 0 draws the petals, and a larger one makes them deeper.
pub fn Pairing.gears(self, pen_offset: F64, radius_per_tooth: F64 = 1.0) -> Gears {
  claim identical(result.radius_per_tooth, radius_per_tooth)
  claim result.stages.size == 1 and identical(result.stages[0].pen_offset, pen_offset)

  Gears { stages: [Stage { track: @track, wheel: @wheel, pen_offset }], radius_per_tooth }
}

// Returns each pairing that draws this many petals, with those that close in the fewest laps first.
pub fn Kit.suggest(self, petals: Int) -> List<Pairing> fails Problem {
  claim fails == (@rings + @wheels).any(teeth => teeth < 1)
  claim if succeeds {
    every pairing: Pairing { result.has(pairing) == @offers(pairing, petals) }
  }

  claim if succeeds {
    every i in 1..result.size { result[i - 1].laps() <= result[i].laps() }
  }

  if (@rings + @wheels).first_where(teeth => teeth < 1) is some(teeth) {
    fail :too_few_teeth(teeth)
  }

  tracks = @rings.map(ring => Track.inside(ring)) + @wheels.map(wheel => Track.outside(wheel))
  prove every i, ring in @rings { tracks[i] == :inside(ring) }
  prove every i, wheel in @wheels { tracks[@rings.size + i] == :outside(wheel) }

  var found = Set<Pairing>()
  for i, track in tracks {
    invariant every p: Pairing {
      found.has(p) == (@offers(p, petals) and tracks[..i].has(p.track))
    }

    for j, wheel in @wheels {
      invariant every p: Pairing {
        found.has(p)
          == (@offers(p, petals)
            and (tracks[..i].has(p.track) or (p.track == track and @wheels[..j].has(p.wheel))))
      }

      pairing = Pairing { track, wheel }
      if pairing.petals() == petals and @can_build(pairing) { found.add(pairing) }
    }
  }

  found.keys().sorted_by(pairing => pairing.laps())
}

// The curve of a suggestion has the petals that were asked for, and closes in the laps that the
// suggestions are sorted by.
pub proof fn suggestions_draw_their_petals(
  kit: Kit,
  petals: Int,
  pairing: Pairing,
  pen_offset: F64,
  radius_per_tooth: F64,
) {
  require pen_offset != 0.0, radius_per_tooth != 0.0
  claim if kit.suggest(petals) returns found
      and found.has(pairing)
      and pairing.gears(pen_offset, radius_per_tooth).curve() returns drawn {
    drawn.symmetry == :order(petals)
      and drawn.period.numerator == pairing.laps()
      and drawn.period.denominator == 1
  }

  setup = pairing.gears(pen_offset, radius_per_tooth)
  if kit.suggest(petals) returns found
      and found.has(pairing)
      and setup.curve() returns drawn
      and setup.arms() returns arms {
    prove pairing.wheel > 0 and pairing.track.teeth() > 0
    speeds_of_pair(setup.stages[0], arms[0].speed, arms[1].speed)
    has_length((pairing.track.signed_teeth() + pairing.wheel).abs(), radius_per_tooth)
    prove arms[0].length != 0.0
    prove arms[1].length != 0.0
    curve_of_pair(pairing, arms, drawn)
  }
}

fn Kit.can_build(self, pairing: Pairing) -> Bool {
  // No gear is needed that isn't in the kit, and none has to be in two places.
  claim if result { @wheels.has(pairing.wheel) }
  claim if result and pairing.track is :inside(ring) { @rings.has(ring) }
  claim if result and pairing.track is :outside(gear) {
    @wheels.count(teeth => teeth == gear) >= if gear == pairing.wheel { 2 } else { 1 }
  }

  // Gears that are at hand, and fit, are never turned down.
  claim every ring in @rings {
    if pairing.track == :inside(ring) and @wheels.has(pairing.wheel) {
      result == (pairing.wheel < ring)
    }
  }

  claim every i, gear in @wheels {
    every j, wheel in @wheels {
      if i != j and pairing.track == :outside(gear) and pairing.wheel == wheel { result }
    }
  }

  @wheels.has(pairing.wheel) and match pairing.track {
    :inside(ring) => @rings.has(ring) and pairing.wheel < ring
    :outside(gear) if gear == pairing.wheel => @wheels.count(teeth => teeth == gear) >= 2
    :outside(gear) => @wheels.has(gear)
  }
}

fn Pairing.petals(self) -> Int {
  require @wheel > 0, @track.teeth() > 0
  claim @draws(result)
  claim every other: Int {
    if @draws(other) { other == result }
  }

  track = @track.teeth()
  prove every n in 1..track {
    if n * @wheel % track == 0 { n >= track / track.gcd(@wheel) }
  } by {
    if n * @wheel % track == 0 { no_fewer_petals(track, @wheel, n) }
  }

  track / track.gcd(@wheel)
}

fn Pairing.laps(self) -> Int { @wheel / @track.teeth().gcd(@wheel) }

spec fn Kit.offers(self, pairing: Pairing, petals: Int) -> Bool {
  @can_build(pairing) and pairing.draws(petals)
}

// The pen draws a petal each time that all the wheel's teeth have rolled by. It's done when that
// first brings the wheel back to the tooth of the track that it started on.
spec fn Pairing.draws(self, petals: Int) -> Bool {
  petals > 0 and @is_back_after(petals) and every fewer in 1..petals { not @is_back_after(fewer) }
}

spec fn Pairing.is_back_after(self, petals: Int) -> Bool {
  @track.teeth() > 0 and petals * @wheel % @track.teeth() == 0
}
