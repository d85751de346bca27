import /tests/model { distance_to_segment }

type Tenths = Int where -40 <= it <= 40
type Halvings = Int where 2 <= it <= 8

// Sampling aims a little short, which would hide a bound that's a little too low.
fn bound_holds(motion: Motion, start: F64, step: F64) -> Bool {
  (from, to) = (motion.sample_at(start), motion.sample_at(start + step))
  arc = List.filled_by(33, i => motion.position(start + step * F64(i) / 32))
  bound = motion.chord_error(from, to)
  arc.all(p => distance_to_segment(p, from.point, to.point) <= bound + 1e-12)
}

test "an arc is never further from its chord than the bound says" (
  given: [(Tenths, Tenths, Tenths); 3],
  halvings: Halvings,
) {
  rotors = given.map(((x, y, turns)) => {
    Rotor { start: Point { x: F64(x), y: F64(y) }, turns: F64(turns) / 10 }
  })

  (x, y) = each((1.0, 1.0), (1.0, 0.5), (0.02, 1.0))
  for i in 0..50 {
    expect bound_holds(Motion { rotors, aspect: Point { x, y } }, F64(i) / 50, 1.0.ldexp(-halvings))
  }
}

test "the bound on an arc's error holds where a small fast loop all but straightens a slow one" {
  (turns, strength) = (each(-6.0, 5.0, 20.0), each(0.5, 1.0, 2.0))
  slow = Rotor { start: direction(0.0), turns: 1.0 }
  fast = Rotor { start: direction(0.0) * strength / (turns * turns), turns }
  step = each(0.05, 0.1, 0.2, 0.4, 0.8) / turns.abs()
  for i in 0..200 {
    expect bound_holds(Motion { rotors: [slow, fast] }, F64(i) / 200, step)
  }
}
