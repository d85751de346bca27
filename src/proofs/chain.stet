// Why the period and the symmetry of a list of speeds are those of the arms that it came from.

part of chain

spec fn are_speeds_of(speeds: [Ratio], arms: [Arm]) -> Bool {
  (every speed in speeds {
    any arm in arms { arm.may_move_pen() and arm.speed == speed }
  })
    and every arm in arms {
      if arm.surely_moves_pen(arms) { speeds.has(arm.speed) }
    }
}

proof fn period_carries_over(arms: [Arm], speeds: [Ratio], closure: Closure) {
  require are_speeds_of(speeds, arms), closure.is_for(speeds)
  claim is_period_of(closure.period, arms)

  prove every speed in speeds { makes_whole_turns(speed, closure.period) }
  prove every time: Ratio {
    if time.numerator > 0 and are_back_at(time, arms) { not time.is_less_than(closure.period) }
  } by {
    never_closes_sooner(speeds, closure, time)
  }
}

proof fn symmetry_carries_over(arms: [Arm], speeds: [Ratio], closure: Closure, order: Int) {
  require speeds.size > 0, are_speeds_of(speeds, arms), closure.is_for(speeds)
  require 0 <= order <= Int.max_value(),
    (order == 0) == closure.cycles.all(n => n == closure.cycles[0])
  require if order > 0 { keep_in_step(closure.cycles, order) }
  require every other: Int {
    if other > 0 and keep_in_step(closure.cycles, other) { order % other == 0 }
  }

  claim is_symmetry_of(if order == 0 { :circle } else { :order(order) }, closure.period, arms)

  (period, cycles) = (closure.period, closure.cycles)
  if order == 0 {
    prove every i in 0..speeds.size { speeds[i] == speeds[0] } by {
      same_cycles_same_speed(speeds[i], speeds[0], period, cycles[0])
    }
  } else {
    prove every i in 0..speeds.size {
      every j in 0..speeds.size { turn_alike(speeds[i], speeds[j], period, order) }
    } by {
      alike_in_cycles(speeds[i], speeds[j], period, cycles[i], cycles[j], order)
      prove (cycles[i] - cycles[0]) % order == 0 and (cycles[j] - cycles[0]) % order == 0
    }

    prove every other: Int {
      if other > 0 and all_turn_alike(arms, period, other) { order % other == 0 }
    } by {
      prove every i in 0..speeds.size { (cycles[i] - cycles[0]) % other == 0 } by {
        prove turn_alike(speeds[i], speeds[0], period, other)
        alike_in_cycles(speeds[i], speeds[0], period, cycles[i], cycles[0], other)
      }
    }
  }
}

proof fn same_cycles_same_speed(a: Ratio, b: Ratio, period: Ratio, cycles: Int) {
  require period.numerator > 0,
    closure.is_product(cycles, a, period),
    closure.is_product(cycles, b, period)
  claim a == b

  ratio.has_one_form(a, b)
}
