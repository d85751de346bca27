// A trace is made from the motion, so this is the error that its tolerance has to allow for.
test "a curve's rounding covers its motion's, however fast an arm is" {
  speeds = [1, 3, each(2, 1_000_003, 1_000_000_000_039)]
  curve = Curve(speeds.map(speed => Arm { length: 1.0, speed: Ratio(speed) }))
  for i in 0..101 {
    fraction = F64(i) / 101
    rough = curve.motion.position(fraction * F64(curve.own_count)) * curve.reach
    expect (rough - curve.point_at(fraction)).length() <= curve.rounding.as_length
  }
}
