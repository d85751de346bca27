test "the period is the first time that every arm has made whole turns" {
  closure = Closure.of([Ratio(1), Ratio(-5, 3)])
  expect closure.period == Ratio(3) and closure.cycles == [3, -5]
  expect closure.symmetry_order() == 8
}

test "fast arms close in part of a turn" {
  closure = Closure.of([Ratio(4, 3), Ratio(-8)])
  expect closure.period == Ratio(3, 4) and closure.cycles == [1, -6]
}

test "one arm has no particular order" {
  closure = Closure.of([Ratio(-2, 7)])
  expect closure.period == Ratio(7, 2) and closure.symmetry_order() == 0
}

test "a period is exact far beyond what a float holds, and then is refused" {
  (a, b) = (2_147_483_647, 2_147_483_629)
  expect Closure.of([Ratio(1, a), Ratio(1, b)]).period == Ratio(a * b)
  expect Closure.of([Ratio(1, a), Ratio(1, b), Ratio(1, 5)]) fails :ratio_too_large
}

type Numerator = Int where -12 <= it <= 12
type Denominator = Int where 1 <= it <= 5

test "the period matches a search, tick by tick" (others: [(Numerator, Denominator)]) {
  moving = others.filter(((top, _)) => top != 0).map(((top, bottom)) => Ratio(top, bottom))
  speeds = [Ratio(12)] + moving

  // The first arm is only at its start on a twelfth of a turn.
  var ticks = 1
  while speeds.any(speed => speed.numerator * ticks % (speed.denominator * 12) != 0) { ticks += 1 }
  expect Closure.of(speeds).period == Ratio(ticks, 12)
}
