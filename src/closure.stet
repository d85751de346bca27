// Works out when a set of turning arms repeats itself, and its symmetry, in whole numbers alone.

part proofs/closure

import ./problem { Problem }
import ./proofs/divisors
import ./ratio { Ratio, Whole }

// In `period` turns of the drive, each arm makes its whole number of `cycles`.
pub data Closure { period: Ratio, cycles: List<Whole> }

// Finds the first time at which arms with these speeds are all back where they started.
pub fn Closure.of(speeds: [Ratio]) -> Closure fails Problem {
  require speeds.size > 0, speeds.all(speed => speed.numerator != 0)
  claim if succeeds { result.is_for(speeds) }

  var denominator = 1
  for speed in speeds {
    denominator = ratio.common_multiple(denominator, speed.denominator)
  }

  numerators = speeds.map(speed => speed.numerator_over(denominator))
  common = common_divisor(numerators)
  cycles = numerators.map(n => Whole(n / common))
  prove every d: Int {
    if d > 1 { not divides_all(d, cycles) }
  } by {
    factor_scales_up(numerators, cycles, common, d)
  }

  Closure { period: Ratio(denominator, common), cycles }
}

// The order of the rotational symmetry, which is 0 if there's only one speed. After 1/order of the
// period, every arm has turned by the same angle, give or take whole turns, and so has the pen.
pub fn Closure.symmetry_order(self) -> Int fails Problem {
  require @cycles.size > 0
  claim if succeeds {
    result >= 0 and (result == 0) == @cycles.all(n => n == @cycles[0])
  }

  claim if succeeds and result > 0 { keep_in_step(@cycles, result) }
  claim if succeeds {
    every order: Int {
      if order > 0 and keep_in_step(@cycles, order) { result % order == 0 }
    }
  }

  first = @cycles[0]
  common_divisor(
    @cycles.map(n => ratio.whole(n.checked_sub(first) else fail Problem.ratio_too_large))
  )
}

fn common_divisor(numbers: [Whole]) -> Int {
  claim result >= 0 and (result == 0) == numbers.all(n => n == 0)
  claim if result > 0 { divides_all(result, numbers) }
  claim every d: Int {
    if d > 0 and divides_all(d, numbers) { result % d == 0 }
  }

  var common = 0
  for number in numbers { common = common.gcd(number) }
  common
}

// Each arm makes exactly its cycles in the period, and no fraction of the period would do.
pub spec fn Closure.is_for(self, speeds: [Ratio]) -> Bool {
  @period.numerator > 0
    and @cycles.size == speeds.size
    and have_no_common_factor(@cycles)
    and every i, speed in speeds { is_product(@cycles[i], speed, @period) }
}

pub spec fn makes_whole_turns(speed: Ratio, time: Ratio) -> Bool {
  speed.numerator * time.numerator % (speed.denominator * time.denominator) == 0
}

// Whether arms of these speeds differ only by whole turns after 1/order of the period.
pub spec fn turn_alike(a: Ratio, b: Ratio, period: Ratio, order: Int) -> Bool {
  gap = a.numerator * b.denominator - b.numerator * a.denominator
  order > 0
    and gap * period.numerator % (order * (a.denominator * b.denominator * period.denominator)) == 0
}

pub spec fn is_product(turns: Int, speed: Ratio, time: Ratio) -> Bool {
  turns * speed.denominator * time.denominator == speed.numerator * time.numerator
}

spec fn divides_all(divisor: Int, numbers: [Whole]) -> Bool {
  divisor > 0 and every n in numbers { n % divisor == 0 }
}

spec fn have_no_common_factor(numbers: [Whole]) -> Bool {
  every d: Int {
    if d > 1 { not divides_all(d, numbers) }
  }
}

// Whether the arms differ only by whole turns after 1/order of the period.
pub spec fn keep_in_step(cycles: [Whole], order: Int) -> Bool {
  order > 0 and every n in cycles { (n - cycles[0]) % order == 0 }
}
