// Why the petals that kit.stet counts are the fewest, and are those of the curve.

part of kit

// Euclid's algorithm lowers the petals until they divide the track, which gives a common divisor.
proof fn no_fewer_petals(track: Int, wheel: Int, petals: Int) {
  require wheel > 0, 0 < petals < track, petals * wheel % track == 0
  claim petals >= track / track.gcd(wheel)
  decreases petals

  if track % petals == 0 {
    cancels(wheel, petals, track)
  } else {
    no_fewer_petals(track, wheel, track % petals)
  }
}

proof fn cancels(n: Int, top: Int, bottom: Int) {
  require 0 < top < bottom, bottom % top == 0, n * top % bottom == 0
  claim n % (bottom / top) == 0

  prove n == (n * top / bottom) * (bottom / top)
}

// The wheel's center goes round once in a turn, and the wheel spins 1 ± track/wheel times.
proof fn speeds_of_pair(stage: Stage, orbit: Ratio, spin: Ratio) {
  require stage.laps == ratio.one, stage.rolls(ratio.zero, orbit, spin)
  claim orbit == ratio.one
  claim (spin.numerator - spin.denominator) * stage.wheel
    == stage.track.signed_teeth() * spin.denominator
}

proof fn has_length(teeth: Int, radius_per_tooth: F64) {
  require 0 < teeth <= Int.max_value(), radius_per_tooth != 0.0
  claim F64(teeth) * radius_per_tooth != 0.0
}

proof fn curve_of_pair(pairing: Pairing, arms: [Arm], drawn: Curve) {
  require pairing.wheel > 0, pairing.track.teeth() > 0, pairing.track != :inside(pairing.wheel)
  require arms.size == 2, arms[0].length != 0.0, arms[1].length != 0.0, arms[0].speed == ratio.one
  require (arms[1].speed.numerator - arms[1].speed.denominator) * pairing.wheel
    == pairing.track.signed_teeth() * arms[1].speed.denominator
  require is_period_of(drawn.period, arms), is_symmetry_of(drawn.symmetry, drawn.period, arms)
  claim drawn.period.numerator == pairing.laps() and drawn.period.denominator == 1
  claim drawn.symmetry == :order(pairing.petals())

  (orbit, spin, period) = (arms[0].speed, arms[1].speed, drawn.period)
  prove arms[0].surely_moves_pen(arms) and arms[1].surely_moves_pen(arms)
  in_lowest_terms(pairing, spin)

  // The first arm needs whole turns, and the second a multiple of its denominator.
  prove makes_whole_turns(orbit, period) and makes_whole_turns(spin, period)
  prove period.numerator % period.denominator == 0
  prove period.denominator == 1
  divisors.divides_other_factor(spin.denominator, spin.numerator, period.numerator)
  prove Ratio(spin.denominator) returns _
  if Ratio(spin.denominator) returns laps {
    prove laps.denominator == 1 and laps.numerator == spin.denominator
    prove makes_whole_turns(orbit, laps) and makes_whole_turns(spin, laps)
    prove not laps.is_less_than(period)
  }

  prove period.numerator == spin.denominator

  gap = pairing.petals()
  prove every n: Int {
    if n > 0 {
      turn_alike(spin, orbit, period, n) == (gap % n == 0)
        and turn_alike(orbit, spin, period, n) == (gap % n == 0)
    }
  } by {
    closure.alike_in_cycles(orbit, spin, period, spin.denominator, spin.numerator, n)
  }

  prove turn_alike(spin, spin, period, gap) and turn_alike(orbit, orbit, period, gap)
  prove chain.all_turn_alike(arms, period, gap)
  if drawn.symmetry is :order(n) { prove gap % n == 0 and n % gap == 0 }
}

// In lowest terms, the spin is (laps ± petals) / laps.
proof fn in_lowest_terms(pairing: Pairing, spin: Ratio) {
  require pairing.wheel > 0, pairing.track.teeth() > 0
  require (spin.numerator - spin.denominator) * pairing.wheel
    == pairing.track.signed_teeth() * spin.denominator
  claim spin.denominator == pairing.laps()
  claim (spin.numerator - spin.denominator).abs() == pairing.petals()

  (teeth, laps, petals) = (pairing.track.teeth(), pairing.laps(), pairing.petals())
  common = teeth.gcd(pairing.wheel)
  signed = if pairing.track is :inside(_) { -petals } else { petals }
  prove pairing.wheel == laps * common and pairing.track.signed_teeth() == signed * common
  prove (spin.numerator - spin.denominator) * laps == signed * spin.denominator
  divisors.leaves_no_common_factor(teeth, pairing.wheel)
  divisors.signs_are_ignored(petals, laps)
  divisors.divides_other_factor(laps, signed, spin.denominator)
  divisors.divides_other_factor(spin.denominator, spin.numerator, laps)
}
