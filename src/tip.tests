import ./motion { Rotor }
import ./plane { Point, direction }

fn tip_of(motion: Motion, steps: Int) -> Sample {
  samples = List.filled_by(steps + 1, i => motion.sample_at(F64(i) / F64(steps)))
  motion.sample_at(time_of_tip(motion, samples, 1e-14))
}

test "the tip of two arms is where they line up, however faint one is" {
  (time, length) = (each(0.0, 1e-5, 0.25, 0.3, 0.99, 0.99999), each(0.5, 1e-3, 1e-9))
  ripple = Rotor { start: direction(-time) * length, turns: 1.25 }
  tip = tip_of(Motion { rotors: [Rotor { start: direction(0.0), turns: 0.25 }, ripple] }, 40)
  expect tip.time.is_near(time, 1e-15 / length)
}

test "of two equal tips, the first is taken, whatever the steps" {
  rotors = [(0.6, 1.0), (0.3, -1.0)].map(((length, turns)) => {
    Rotor { start: direction(-0.1 * turns) * length, turns }
  })

  expect tip_of(Motion { rotors }, each(32..64)).time.is_near(0.1, 1e-14)
}

test "the pen is never further out than at the tip" (given: [(u8, u8); 4]) {
  rotors = List.filled_by(4, i => {
    (length, phase) = given[i]
    Rotor { start: direction(F64(phase) / 256) * (F64(length) / 1024), turns: F64(i * i) - 3.5 }
  })

  (x, y) = each((1.0, 1.0), (1.0, 0.5), (0.02, 1.0))
  motion = Motion { rotors, aspect: Point { x, y } }
  tip = tip_of(motion, 176)
  for i in 0..5000 {
    expect radius(motion.sample_at(F64(i) / 5000)) <= radius(tip) + 1e-13
  }
}
