// Numbers of about 32 digits, for where the rounding of a float would be magnified.

// The number is high + low, and `high` is the float that's nearest to it.
pub data Wide { high: F64, low: F64 = 0.0 }

// The exact sum of two floats.
fn Wide.sum(a: F64, b: F64) -> Wide {
  high = a + b
  from_b = high - a
  Wide { high, low: (a - (high - from_b)) + (b - from_b) }
}

// The product of two floats is exact, unless it overflows or underflows.
pub fn Wide.times(self, other: Wide) -> Wide {
  high = @high * other.high
  Wide.sum(high, @high.mul_add(other.high, -high) + (@high * other.low + @low * other.high))
}
