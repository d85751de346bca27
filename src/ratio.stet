// Exact fractions, for speeds and periods. Arithmetic that doesn't fit fails, and never rounds.

import ./problem { Problem }
import ./proofs/divisors

// An Int that can be negated.
pub type Whole = Int where it > Int.min_value()

// A fraction in lowest terms.
pub type Ratio { pub readonly numerator: Whole, pub readonly denominator: Int }
  where denominator > 0
  claim @numerator.gcd(@denominator) == 1

pub Ratio is Equal

pub Ratio is Shown {
  fn text(self) -> Text {
    if @denominator == 1 { "{@numerator}" } else { "{@numerator}/{@denominator}" }
  }
}

pub const zero = Ratio { numerator: 0, denominator: 1 }
pub const one = Ratio { numerator: 1, denominator: 1 }

// A gear of 40 teeth that drives one of 24 gives it a speed of Ratio(40, 24).
pub fn Ratio.new(numerator: Int, denominator: Int = 1) -> Ratio fails Problem {
  claim fails == (denominator == 0 or min(numerator, denominator) == Int.min_value())
  claim if succeeds {
    result.numerator * denominator == numerator * result.denominator
  }

  claim if succeeds {
    result.numerator.abs() <= numerator.abs() and result.denominator <= denominator.abs()
  }

  if denominator == 0 { fail :zero_denominator }
  common = whole(numerator).gcd(whole(denominator))
  top = numerator / common
  bottom = denominator / common
  proof divisors.leaves_no_common_factor(numerator, denominator)
  proof divisors.signs_are_ignored(top, bottom)
  Ratio { numerator: if bottom < 0 { -top } else { top }, denominator: bottom.abs() }
}

pub fn Ratio.plus(self, other: Ratio) -> Ratio fails Problem {
  claim if succeeds { result.is_sum_of(self, other) }

  // A sum is never refused if the schoolbook way of adding would fit.
  spec left = @numerator * other.denominator
  spec right = other.numerator * @denominator
  spec top = max(max(left.abs(), right.abs()), (left + right).abs())
  claim if max(top, @denominator * other.denominator) <= Int.max_value() { succeeds }

  denominator = common_multiple(@denominator, other.denominator)
  ours = @numerator_over(denominator)
  theirs = other.numerator_over(denominator)
  proof adds_up(self, other, ours, theirs, denominator)
  Ratio(ours.checked_add(theirs) else fail :ratio_too_large, denominator)
}

pub fn Ratio.times(self, other: Ratio) -> Ratio fails Problem {
  claim if succeeds { result.is_product_of(self, other) }

  spec schoolbook = max((@numerator * other.numerator).abs(), @denominator * other.denominator)
  claim if schoolbook <= Int.max_value() { succeeds }

  // Canceling across first means that only an answer that's too large can overflow.
  a = Ratio(@numerator, other.denominator)
  b = Ratio(other.numerator, @denominator)

  // Canceling makes neither product larger. Without these steps, the proof is a long search.
  proof shrinks(a.numerator, b.numerator, @numerator, other.numerator)
  proof shrinks(a.denominator, b.denominator, other.denominator, @denominator)
  Ratio(product(a.numerator, b.numerator), product(a.denominator, b.denominator))
}

// The numerator that this has when it's written over a multiple of its denominator.
internal fn Ratio.numerator_over(self, denominator: Int) -> Whole fails Problem {
  require denominator % @denominator == 0
  claim if succeeds { result * @denominator == @numerator * denominator }
  claim fails == ((@numerator * (denominator / @denominator)).abs() > Int.max_value())

  product(@numerator, denominator / @denominator)
}

// The least common multiple.
pub fn common_multiple(a: Int, b: Int) -> Int fails Problem {
  require a > 0, b > 0
  claim if succeeds { result > 0 and result % a == 0 and result % b == 0 }
  claim if a * b <= Int.max_value() { succeeds and result <= a * b }

  product(a / a.gcd(b), b)
}

fn product(a: Int, b: Int) -> Whole fails Problem {
  whole(a.checked_mul(b) else fail :ratio_too_large)
}

pub fn whole(n: Int) -> Whole fails Problem { Whole.of(n) else fail :ratio_too_large }

pub spec fn Ratio.is_sum_of(self, a: Ratio, b: Ratio) -> Bool {
  @numerator * a.denominator * b.denominator
    == (a.numerator * b.denominator + b.numerator * a.denominator) * @denominator
}

pub spec fn Ratio.is_product_of(self, a: Ratio, b: Ratio) -> Bool {
  @numerator * a.denominator * b.denominator == a.numerator * b.numerator * @denominator
}

pub spec fn Ratio.is_less_than(self, other: Ratio) -> Bool {
  @numerator * other.denominator < other.numerator * @denominator
}

// Equal fractions are equal records, so arms of one speed always find each other.
pub proof fn has_one_form(a: Ratio, b: Ratio) {
  require a.numerator * b.denominator == b.numerator * a.denominator
  claim a == b

  divisors.divides_other_factor(a.denominator, a.numerator, b.denominator)
  divisors.divides_other_factor(b.denominator, b.numerator, a.denominator)
  prove a.denominator == b.denominator
}

proof fn shrinks(a: Int, b: Int, above_a: Int, above_b: Int) {
  require a.abs() <= above_a.abs(), b.abs() <= above_b.abs()
  claim (a * b).abs() <= (above_a * above_b).abs()
}

// The sum over any common denominator is the schoolbook one, and over a smaller one it's no larger.
proof fn adds_up(a: Ratio, b: Ratio, top_a: Int, top_b: Int, bottom: Int) {
  require bottom > 0
  require top_a * a.denominator == a.numerator * bottom
  require top_b * b.denominator == b.numerator * bottom

  spec schoolbook = a.numerator * b.denominator + b.numerator * a.denominator
  claim (top_a + top_b) * (a.denominator * b.denominator) == schoolbook * bottom
  claim if bottom <= a.denominator * b.denominator { (top_a + top_b).abs() <= schoolbook.abs() }

  is_no_larger(top_a + top_b, bottom, schoolbook, a.denominator * b.denominator)
}

proof fn is_no_larger(top: Int, bottom: Int, other_top: Int, other_bottom: Int) {
  require bottom > 0, top * other_bottom == other_top * bottom
  claim if bottom <= other_bottom { top.abs() <= other_top.abs() }
}
