import big { Integer }

fn as_big(wide: Wide) -> Integer {
  Integer.from_i128(wide.high).shl(122).add(Integer.from_i128(wide.low))
}

fn big_product(a: Factor, b: Factor) -> Integer { Integer.from_i128(a).mul(Integer.from_i128(b)) }

test "products compare as they do in big integers" (a: Factor, b: Factor, c: Factor, d: Factor) {
  expect as_big(product(a, b)) == big_product(a, b)
  expect product(a, b).exceeds(product(c, d)) == (big_product(a, b).compare(big_product(c, d)) > 0)
}

test "the largest factors don't overflow" {
  (a, b) = (each(-base, 1 - base, base - 1, base), each(-base, 1 - base, base - 1, base))
  expect as_big(product(a, b)) == big_product(a, b)
}

test "huge products that differ by one are told apart" {
  square = product(base - 1, base - 1)
  expect square.exceeds(product(base, base - 2))
  expect not square.exceeds(square)
}
