// Finds a petal's tip, where the pen is furthest from its center. The highest sample won't do,
// since the radius is so flat there that it may be well to one side.

import ./motion { Motion, Sample }

// The samples span one petal. Of tips that differ only by `rounding`, this takes the first, so that
// the choice doesn't depend on how finely it was sampled.
pub fn time_of_tip(motion: Motion, samples: [Sample], rounding: F64) -> F64 {
  var peaks = List<Sample>()
  last = samples[samples.size - 2]
  for i, sample in samples[..samples.size - 1] {
    before = if i > 0 { samples[i - 1] } else { motion.sample_at(last.time - 1.0) }
    uphill = if motion.moves_outward(sample) { samples[i + 1] } else { before }
    if radius(uphill) <= radius(sample) + rounding {
      peaks.push(climb(motion, sample, uphill.time, rounding))
    }
  }

  high = peaks.map(radius).max() else panic("the highest sample leads to a peak")
  tip = peaks.first_where(peak => radius(peak) >= high - rounding) else panic("one is the highest")
  tip.time.floor_mod(1.0)
}

// The radius rises from `start` toward the time `end`, and is no higher there, so it peaks between.
// The peak is found by the slope, which rounding blurs far less than it does the radius.
fn climb(motion: Motion, start: Sample, end: F64, rounding: F64) -> Sample {
  var near = start, far = end
  for _ in 0..53 {  // One halving for each bit of a float.
    middle = motion.sample_at((near.time + far) / 2)
    is_rising = motion.moves_outward(middle) == (end > start.time)
    if is_rising and radius(middle) >= radius(start) - rounding {
      near = middle
    } else {
      far = middle.time
    }
  }

  if (near.point - start.point).length() <= rounding { start } else { near }
}

fn radius(sample: Sample) -> F64 { sample.point.length() }
