// Wheels that roll on wheels, and the rotating arms that move a pen in the same way.

part proofs/gears

import ./chain { Arm, is_period_of, is_symmetry_of }
import ./curve { Curve }
import ./problem { Problem }
import ./ratio { Ratio }

// What a wheel rolls on: the inside of a ring, or the outside of a gear, with this many teeth.
pub type Track = inside(Int) | outside(Int)

pub fn Track.teeth(self) -> Int {
  claim self == :inside(result) or self == :outside(result)

  match self {
    :inside(teeth) | :outside(teeth) => teeth
  }
}

// A wheel on its track. The angles are against the paper, at the start.
pub data Stage {
  track: Track,
  wheel: Int,                // Its teeth.
  pen_offset: F64,           // From the wheel's center to its pen hole.
  start_degrees: F64 = 0.0,  // The direction from the track's center to the wheel's.
  pen_degrees: F64 = 0.0,    // The direction from the wheel's center to its pen hole.
  laps: Ratio = ratio.one,   // How often the wheel goes round its track in a turn of the drive.
}

// The first stage's track is fixed at the origin. Each later track is fixed to the wheel before it,
// centered on that wheel's pen hole, and the pen is in the last hole. A gear's radius is its teeth
// times `radius_per_tooth`.
pub data Gears { stages: List<Stage>, radius_per_tooth: F64 = 1.0 }

pub fn Gears.curve(self) -> Curve fails Problem {
  claim if succeeds {
    @arms() returns arms
      and @move_like(arms)
      and is_period_of(result.period, arms)
      and is_symmetry_of(result.symmetry, result.period, arms)
  }

  Curve(@arms())
}

// Two arms for each stage: one to the wheel's center, and one on to its pen hole.
pub fn Gears.arms(self) -> List<Arm> fails Problem {
  claim if succeeds { @move_like(result) }

  var arms = List<Arm>(), track_speed = ratio.zero
  for done, stage in @stages {
    invariant arms.size == 2 * done and track_speed == speed_of_track(arms, done)
    invariant every i in 0..done {
      @stages[i].rolls(speed_of_track(arms, i), arms[2 * i].speed, arms[2 * i + 1].speed)
    }

    gap = stage.teeth_between_centers()
    orbit = track_speed.plus(stage.laps)

    // A wheel rolls backward inside a ring, and forward outside a gear.
    spin_per_lap = Ratio(if stage.track is :inside(_) { -gap } else { gap }, stage.wheel)
    spin_on_track = stage.laps.times(spin_per_lap)
    spin = track_speed.plus(spin_on_track)
    proof does_not_slip(stage, track_speed, orbit, spin_per_lap, spin_on_track, spin)

    arms.push(Arm {
      length: F64(gap) * @radius_per_tooth,
      speed: orbit,
      start_degrees: stage.start_degrees,
    })

    arms.push(Arm { length: stage.pen_offset, speed: spin, start_degrees: stage.pen_degrees })
    track_speed = spin
  }

  arms
}

fn Stage.teeth_between_centers(self) -> Int fails Problem {
  fewest = min(@wheel, @track.teeth())
  if fewest < 1 { fail :too_few_teeth(fewest) }

  match @track {
    :inside(ring) if ring <= @wheel => fail :wheel_does_not_fit(@wheel, ring)
    :inside(ring) => ring - @wheel
    :outside(gear) => gear.checked_add(@wheel) else fail :ratio_too_large
  }
}

// There are two arms for each stage, whose track turns with the wheel before it.
pub spec fn Gears.move_like(self, arms: [Arm]) -> Bool {
  arms.size == 2 * @stages.size and every i, stage in @stages {
    stage.rolls(speed_of_track(arms, i), arms[2 * i].speed, arms[2 * i + 1].speed)
      and stage.spans(arms[2 * i], arms[2 * i + 1], @radius_per_tooth)
  }
}

spec fn speed_of_track(arms: [Arm], stage: Int) -> Ratio {
  if 0 < 2 * stage <= arms.size { arms[2 * stage - 1].speed } else { ratio.zero }
}

// The wheel's center gains `laps` on the track. Seen from the line between their centers, the
// wheel's teeth go by as fast as the track's: (spin - orbit) × wheel = ±laps × track.
pub spec fn Stage.rolls(self, track: Ratio, orbit: Ratio, spin: Ratio) -> Bool {
  orbit.is_sum_of(track, @laps)
    and (spin.numerator * orbit.denominator - orbit.numerator * spin.denominator) * @wheel
        * @laps.denominator
      == @track.signed_teeth() * @laps.numerator * spin.denominator * orbit.denominator
}

// A ring's teeth face inward, which counts as negative.
pub spec fn Track.signed_teeth(self) -> Int {
  match self {
    :inside(teeth) => -teeth
    :outside(teeth) => teeth
  }
}

// The first arm is as long as it takes for the gears to touch, and the second reaches the pen hole.
spec fn Stage.spans(self, to_center: Arm, to_hole: Arm, radius_per_tooth: F64) -> Bool {
  teeth = match @track {
    :inside(ring) => ring - @wheel
    :outside(gear) => gear + @wheel
  }

  0 < teeth <= Int.max_value()
    and identical(to_center.length, F64(teeth) * radius_per_tooth)
    and identical(to_hole.length, @pen_offset)
}
