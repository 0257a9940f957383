// Exact products that don't fit in an i128. Unlike big integers, these don't allocate.

const half_base = 1 << 61
const base: i128 = 1 << 122

pub type Factor = i128 where -base <= it <= base

pub type Wide { high: i128, low: i128 }
  claim 0 <= @low < base

pub spec fn Wide.value(self) -> Int { @high * base + @low }

pub fn product(a: Factor, b: Factor) -> Wide {
  claim result.value() == a * b

  (a_high, a_low) = halves(a)
  (b_high, b_low) = halves(b)
  middle = i128(a_high) * b_low + i128(a_low) * b_high
  carry = middle >> 61
  carried(
    i128(a_high) * b_high + carry,
    (middle - carry * half_base) * half_base + i128(a_low) * b_low,
  )
}

fn halves(n: Factor) -> (Int, Int) {
  claim result.0 * half_base + result.1 == n and 0 <= result.1 < half_base

  high = n >> 61
  (Int(high), Int(n - high * half_base))
}

fn carried(high: i128, low: i128) -> Wide {
  proved require 0 <= low < 2 * base
  claim result.value() == high * base + low

  if low < base { Wide { high, low } } else { Wide { high: high + 1, low: low - base } }
}

pub fn Wide.plus(self, other: Wide) -> Wide {
  claim result.value() == @value() + other.value()

  carried(@high + other.high, @low + other.low)
}

pub fn Wide.exceeds(self, other: Wide) -> Bool {
  claim result == (@value() > other.value())

  (@high, @low) > (other.high, other.low)
}
