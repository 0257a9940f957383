// Exact products that don't fit in an i128, and fixed-point numbers that are multiplied with them.
// Unlike big integers, neither allocates.

const half_base = 1 << 61
const base: i128 = 1 << 122

pub type Factor = i128 where -base <= it <= base

type Half = Int where 0 <= it < half_base
type Low = i128 where 0 <= it < base
pub type Wide { high: i128, low: Low }

pub spec fn Wide.value(self) -> Int { @high * base + @low }

pub fn product(a: Factor, b: Factor) -> Wide {
  claim result.value() == a * b

  (a_high, a_low) = (Int(a >> 61), low_half(a))
  (b_high, b_low) = (Int(b >> 61), low_half(b))
  bottom = i128(a_low) * b_low
  middle = i128(a_high) * b_low + i128(a_low) * b_high + (bottom >> 61)
  Wide {
    high: i128(a_high) * b_high + (middle >> 61),
    low: i128(low_half(middle)) * half_base + low_half(bottom),
  }
}

fn low_half(n: i128) -> Half {
  claim (n >> 61) * half_base + result == n

  Int(n & (half_base - 1))
}

pub fn Wide.exceeds(self, other: Wide) -> Bool {
  claim result == (@value() > other.value())

  (@high, @low) > (other.high, other.low)
}

// A number with 90 bits after the point, so that 1 is written as `fixed_one`.
pub type Fixed = Factor

pub const fixed_one: i128 = 1 << 90

// The product, rounded down. It's a Fixed if both are, and a whole number if one is.
pub fn fixed_product(a: Factor, b: Fixed) -> i128 {
  claim result * fixed_one <= a * b < (result + 1) * fixed_one

  exact = product(a, b)
  exact.high * (base / fixed_one) + exact.low / fixed_one
}
