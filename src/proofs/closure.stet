// Why the period that closure.stet finds is the shortest.

part of closure

// At any time short of the period, some arm is partway round.
pub proof fn never_closes_sooner(speeds: [Ratio], closure: Closure, time: Ratio) {
  require closure.is_for(speeds), time.numerator > 0
  require every speed in speeds { makes_whole_turns(speed, time) }
  claim time.numerator * closure.period.denominator >= closure.period.numerator * time.denominator

  // The time is top/bottom of the period.
  top = time.numerator * closure.period.denominator
  bottom = closure.period.numerator * time.denominator
  prove every i in 0..speeds.size { closure.cycles[i] * top % bottom == 0 } by {
    turns_as_cycles(closure.cycles[i], speeds[i], closure.period, time)
  }

  if top < bottom { shorter_period_gives_factor(closure.cycles, top, bottom) }
}

proof fn turns_as_cycles(cycles: Int, speed: Ratio, period: Ratio, time: Ratio) {
  require is_product(cycles, speed, period), makes_whole_turns(speed, time), period.numerator > 0
  claim cycles * (time.numerator * period.denominator) % (period.numerator * time.denominator) == 0

  turns = speed.numerator * time.numerator / (speed.denominator * time.denominator)
  multiply_both_sides(
    turns * speed.denominator * time.denominator,
    speed.numerator * time.numerator,
    period.numerator,
  )
  multiply_both_sides(
    cycles * speed.denominator * period.denominator,
    speed.numerator * period.numerator,
    time.numerator,
  )
}

// Euclid's algorithm shortens top/bottom of a period until it's 1/d of one, for some whole d.
proof fn shorter_period_gives_factor(cycles: [Whole], top: Int, bottom: Int) {
  require 0 < top < bottom, every n in cycles { n * top % bottom == 0 }
  claim not have_no_common_factor(cycles)
  decreases top

  if bottom % top == 0 {
    prove every n in cycles { n % (bottom / top) == 0 }
    prove divides_all(bottom / top, cycles)

    // Only 0 has a divisor that's too large for an Int.
    prove if bottom / top > Int.max_value() { divides_all(2, cycles) }
  } else {
    shorter_period_gives_factor(cycles, bottom % top, bottom)
  }
}

proof fn factor_scales_up(numbers: [Whole], quotients: [Whole], common: Int, factor: Int) {
  require common > 0, numbers.size == quotients.size
  require every i, n in numbers { n == quotients[i] * common }
  claim if divides_all(factor, quotients) { divides_all(factor * common, numbers) }
}

// Arms differ by whole turns after 1/order of the period just when order divides their cycles' gap.
pub proof fn alike_in_cycles(a: Ratio, b: Ratio, period: Ratio, in_a: Int, in_b: Int, order: Int) {
  require order > 0, is_product(in_a, a, period), is_product(in_b, b, period)
  claim turn_alike(a, b, period, order) == ((in_a - in_b) % order == 0)

  under = a.denominator * b.denominator * period.denominator
  gap = (a.numerator * b.denominator - b.numerator * a.denominator) * period.numerator

  // Over the whole period, one arm gains the difference of their cycles on the other.
  prove gap == (in_a - in_b) * under
  divisors.scaling_keeps_divisors(in_a - in_b, order, under)
}
