// Facts about common divisors, for the proofs in other modules.

// Dividing two numbers by their greatest common divisor leaves them none.
pub proof fn leaves_no_common_factor(a: Int, b: Int) {
  require Int.min_value() < a <= Int.max_value(), Int.min_value() < b <= Int.max_value(), b != 0
  claim (a / a.gcd(b)).gcd(b / a.gcd(b)) == 1

  common = a.gcd(b)
  more = (a / common).gcd(b / common)

  // Each number can be divided by common, and then by more.
  divides_in_two_steps(a, common, more)
  divides_in_two_steps(b, common, more)

  // So common × more is a common divisor too, and more can only be 1.
  prove common % (common * more) == 0
}

proof fn divides_in_two_steps(n: Int, first: Int, second: Int) {
  require first > 0, second > 0, n % first == 0, n / first % second == 0
  claim n % (first * second) == 0
}

pub proof fn signs_are_ignored(a: Int, b: Int) {
  require a.abs() <= Int.max_value(), b.abs() <= Int.max_value()
  claim (-a).gcd(-b) == a.gcd(b), (-a).gcd(b) == a.gcd(b)

  if a != 0 or b != 0 {
    (plain, one, both) = (a.gcd(b), (-a).gcd(b), (-a).gcd(-b))
    prove -a % plain == 0 and -b % plain == 0 and a % one == 0 and a % both == 0 and b % both == 0
  }
}

pub proof fn scaling_keeps_divisors(n: Int, divisor: Int, factor: Int) {
  require divisor > 0, factor > 0
  claim (n * factor % (divisor * factor) == 0) == (n % divisor == 0)
}

// Euclid's lemma: a divisor of a product that shares nothing with one factor divides the other.
pub proof fn divides_other_factor(divisor: Int, factor: Int, other: Int) {
  require 0 < divisor <= Int.max_value(), Int.min_value() < factor <= Int.max_value()
  require factor.gcd(divisor) == 1, factor * other % divisor == 0
  claim other % divisor == 0

  signs_are_ignored(factor, divisor)
  divides_multiple_of_gcd(divisor, factor.abs(), divisor, other)
}

proof fn divides_multiple_of_gcd(divisor: Int, a: Int, b: Int, n: Int) {
  require divisor > 0, 0 <= a <= Int.max_value(), 0 <= b <= Int.max_value()
  require a * n % divisor == 0, b * n % divisor == 0
  claim a.gcd(b) * n % divisor == 0
  decreases b

  if b > 0 {
    divides_multiple_of_gcd(divisor, b, a % b, n)
    prove a.gcd(b) == b.gcd(a % b)
  }
}
