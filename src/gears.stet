// Wheels that roll on wheels, and the rotating arms that move a pen in the same way.

import ./curve { Arm, Curve }
import ./problem { Problem }
import ./ratio { Ratio }

// What a wheel rolls on: the inside of a ring, or the outside of a gear, with this many teeth.
pub type Track = inside(Int) | outside(Int)

pub fn Track.teeth(self) -> Int {
  match self {
    :inside(teeth) | :outside(teeth) => teeth
  }
}

// A wheel on its track. The angles are against the paper, at the start.
pub data Stage {
  track: Track,
  wheel: Int,                // Its teeth.
  pen_offset: F64,           // From the wheel's center to its pen hole.
  start_degrees: F64 = 0.0,  // The direction from the track's center to the wheel's.
  pen_degrees: F64 = 0.0,    // The direction from the wheel's center to its pen hole.
  laps: Ratio = ratio.one,   // How often the wheel goes round its track in a turn of the drive.
}

// The first stage's track is fixed at the origin. Each later track is fixed to the wheel before it,
// centered on that wheel's pen hole, and the pen is in the last hole. A gear's radius is its teeth
// times `radius_per_tooth`.
pub data Gears { stages: List<Stage>, radius_per_tooth: F64 = 1.0 }

pub fn Gears.curve(self) -> Curve fails Problem { Curve(@arms()) }

// Two arms for each stage: one to the wheel's center, and one on to its pen hole.
pub fn Gears.arms(self) -> List<Arm> fails Problem {
  var arms = List<Arm>(), track_speed = ratio.zero
  for stage in @stages {
    gap = stage.teeth_between_centers()
    orbit = track_speed.plus(stage.laps)

    // A wheel rolls backward inside a ring, and forward outside a gear.
    spin_per_lap = Ratio(if stage.track is :inside(_) { -gap } else { gap }, stage.wheel)
    spin = track_speed.plus(stage.laps.times(spin_per_lap))

    arms.push(Arm {
      length: F64(gap) * @radius_per_tooth,
      speed: orbit,
      start_degrees: stage.start_degrees,
    })

    arms.push(Arm { length: stage.pen_offset, speed: spin, start_degrees: stage.pen_degrees })
    track_speed = spin
  }

  arms
}

fn Stage.teeth_between_centers(self) -> Int fails Problem {
  fewest = min(@wheel, @track.teeth())
  if fewest < 1 { fail :too_few_teeth(fewest) }

  match @track {
    :inside(ring) if ring <= @wheel => fail :wheel_does_not_fit(@wheel, ring)
    :inside(ring) => ring - @wheel
    :outside(gear) => gear.checked_add(@wheel) else fail :ratio_too_large
  }
}
