// Numbers of about 32 digits, for where the rounding of a float would be magnified.

// The number is high + low, and `high` is the float that's nearest to it.
pub data Wide { high: F64, low: F64 = 0.0 }

// The exact sum of two floats.
fn Wide.sum(a: F64, b: F64) -> Wide {
  high = a + b
  from_b = high - a
  Wide { high, low: (a - (high - from_b)) + (b - from_b) }
}

// The product of two floats is exact, unless it overflows or underflows.
pub fn Wide.times(self, other: Wide) -> Wide {
  high = @high * other.high
  Wide.sum(high, @high.mul_add(other.high, -high) + (@high * other.low + @low * other.high))
}

pub fn Wide.plus(self, other: Wide) -> Wide {
  highs = Wide.sum(@high, other.high)
  Wide.sum(highs.high, highs.low + (@low + other.low))
}

fn Wide.over(self, divisor: F64) -> Wide {
  high = @high / divisor
  Wide.sum(high, (high.mul_add(-divisor, @high) + @low) / divisor)
}

const radians_per_degree = Wide { high: 0.017453292519943295, low: 2.9486522708701687e-19 }

// Sums the series of e^(i × angle), each of whose terms is a quarter turn on from the last. Within
// one turn, those beyond the 60th power come to less than 1e-34.
pub fn cos_and_sin(degrees: F64) -> (Wide, Wide) {
  in_one_turn = degrees.abs().floor_mod(360.0).copysign(degrees)  // Adding 360 would round it.
  angle = radians_per_degree.times(Wide { high: in_one_turn })
  var cos = Wide { high: 1.0 }, sin = Wide { high: 0.0 }, term = cos
  for n in 1..60 by 2 {
    term = term.times(angle).over(F64(n))
    sin = sin.plus(term)
    term = term.times(angle).over(-F64(n + 1))
    cos = cos.plus(term)
  }

  (cos, sin)
}
