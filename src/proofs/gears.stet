// Why the speeds that gears.stet finds are those of wheels that don't slip.

part of gears

proof fn does_not_slip(
  stage: Stage,
  track: Ratio,
  orbit: Ratio,
  per_lap: Ratio,
  on_track: Ratio,
  spin: Ratio,
) {
  require orbit.is_sum_of(track, stage.laps), spin.is_sum_of(track, on_track)
  require on_track.is_product_of(stage.laps, per_lap)
  require per_lap.numerator * stage.wheel
    == (stage.track.signed_teeth() + stage.wheel) * per_lap.denominator
  claim stage.rolls(track, orbit, spin)

  (laps, wheel, teeth) = (stage.laps, stage.wheel, stage.track.signed_teeth())
  gain = spin.numerator * orbit.denominator - orbit.numerator * spin.denominator
  both = spin.denominator * orbit.denominator
  track_drops_out(track, laps, on_track, orbit, spin)
  scales_product(on_track, laps, per_lap, teeth + wheel, wheel)
  multiply_both_sides(
    gain * on_track.denominator * laps.denominator,
    (on_track.numerator * laps.denominator - laps.numerator * on_track.denominator) * both,
    wheel,
  )
  multiply_both_sides(
    on_track.numerator * laps.denominator * wheel,
    laps.numerator * (teeth + wheel) * on_track.denominator,
    both,
  )
}

// (track + b) - (track + a) = b - a
proof fn track_drops_out(track: Ratio, a: Ratio, b: Ratio, with_a: Ratio, with_b: Ratio) {
  require with_a.is_sum_of(track, a), with_b.is_sum_of(track, b)

  spec gain = with_b.numerator * with_a.denominator - with_a.numerator * with_b.denominator
  spec lead = b.numerator * a.denominator - a.numerator * b.denominator
  claim gain * b.denominator * a.denominator == lead * with_b.denominator * with_a.denominator

  multiply_both_sides(
    with_a.numerator * track.denominator * a.denominator,
    (track.numerator * a.denominator + a.numerator * track.denominator) * with_a.denominator,
    with_b.denominator * b.denominator,
  )
  multiply_both_sides(
    with_b.numerator * track.denominator * b.denominator,
    (track.numerator * b.denominator + b.numerator * track.denominator) * with_b.denominator,
    with_a.denominator * a.denominator,
  )
}

// If b is top/bottom, then a × b is a × top/bottom.
proof fn scales_product(product: Ratio, a: Ratio, b: Ratio, top: Int, bottom: Int) {
  require product.is_product_of(a, b), b.numerator * bottom == top * b.denominator
  claim product.numerator * a.denominator * bottom == a.numerator * top * product.denominator
}
