test "a ratio is kept in lowest terms, with its sign on top" {
  expect "{Ratio(40, 24)}" == "5/3"
  expect "{Ratio(6, -4)}" == "-3/2"
  expect "{Ratio(-6, -3)}" == "2"
  expect Ratio(0, -7) == zero
}

test "sums and products match the schoolbook rules" (a: i16, b: u8, c: i16, d: u8) {
  (under_a, under_c) = (Int(b) + 1, Int(d) + 1)
  (left, right) = (Ratio(a, under_a), Ratio(c, under_c))
  expect left.plus(right) == Ratio(a * under_c + c * under_a, under_a * under_c)
  expect left.times(right) == Ratio(Int(a) * c, under_a * under_c)
}

test "what can't be exact is refused" {
  huge = Ratio(Int.max_value())
  expect Ratio(1, 0) fails :zero_denominator
  expect Ratio(Int.min_value()) fails :ratio_too_large
  expect huge.plus(one) fails :ratio_too_large
  expect huge.times(Ratio(2)) fails :ratio_too_large
  expect huge.times(Ratio(2, Int.max_value())) == Ratio(2)
}
