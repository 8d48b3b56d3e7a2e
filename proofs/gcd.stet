part of gcd

// Only one number both divides a and b, and is a sum of their multiples.
internal proof fn gcd_is(a: Int, b: Int, divisor: Int, left: Int, right: Int, x: Int, y: Int) {
  require divisor >= 0, a == left * divisor, b == right * divisor, x * a + y * b == divisor
  claim gcd(a, b) == divisor

  found = bezout(a, b)
  multiples_of_each_other(
    divisor,
    found.divisor,
    x * found.left + y * found.right,
    found.x * left + found.y * right,
  )
}

internal proof fn multiples_of_each_other(a: Int, b: Int, m: Int, n: Int) {
  require a >= 0, b >= 0, a == m * b, b == n * a
  claim a == b
}

internal proof fn steps_keep_gcd(a: Int, b: Int, p: Int, q: Int, r: Int, s: Int) {
  require (p * s - q * r).abs() == 1
  claim gcd(p * a + q * b, r * a + s * b) == gcd(a, b)

  found = bezout(a, b)
  sign = p * s - q * r
  x = sign * (found.x * s - found.y * r)
  y = sign * (found.y * p - found.x * q)
  gcd_is(
    p * a + q * b,
    r * a + s * b,
    found.divisor,
    p * found.left + q * found.right,
    r * found.left + s * found.right,
    x,
    y,
  )
}

internal proof fn gcd_commutes(a: Int, b: Int) {
  claim gcd(b, a) == gcd(a, b)

  steps_keep_gcd(a, b, 0, 1, 1, 0)
}

internal proof fn gcd_ignores_signs(a: Int, b: Int) {
  claim gcd(-a, b) == gcd(a, b) and gcd(a, -b) == gcd(a, b) and gcd(-a, -b) == gcd(a, b)

  steps_keep_gcd(a, b, -1, 0, 0, 1)
  steps_keep_gcd(a, b, 1, 0, 0, -1)
  steps_keep_gcd(a, b, -1, 0, 0, -1)
}

// This is how std describes an Int's gcd.
proof fn largest_common_divisor_is_gcd(a: Int, b: Int, common: Int) {
  require 0 < a <= Int.max_value(), common > 0, a % common == 0, b % common == 0
  require every d: Int {
    if d > 0 and a % d == 0 and b % d == 0 { common % d == 0 }
  }

  claim gcd(a, b) == common

  found = bezout(a, b)
  multiples_of_each_other(
    common,
    found.divisor,
    common / found.divisor,
    found.x * (a / common) + found.y * (b / common),
  )
}

internal proof fn leaves_no_remainder(times: Int, divisor: Int) {
  require divisor > 0
  claim times * divisor % divisor == 0 and times * divisor / divisor == times
}

internal proof fn coprime_by(a: Int, b: Int, x: Int, y: Int) {
  require x * a + y * b == 1
  claim is_coprime(a, b)

  gcd_is(a, b, 1, a, b, x, y)
}

internal proof fn factors_are_coprime(a: Int, m: Int, b: Int, n: Int) {
  require is_coprime(a * m, b * n)
  claim is_coprime(a, b)

  found = bezout(a * m, b * n)
  coprime_by(a, b, found.x * m, found.y * n)
}

internal proof fn coprime_to_product(a: Int, b: Int, c: Int) {
  require is_coprime(a, b), is_coprime(a, c)
  claim is_coprime(a, b * c)

  first = bezout(a, b)
  second = bezout(a, c)
  coprime_by(a, b * c, first.x + first.y * b * second.x, first.y * second.y)
}

internal proof fn lowest_terms_are_unique(a: Int, b: Int, c: Int, d: Int) {
  require b > 0, d > 0, is_coprime(a, b), is_coprime(c, d), a * d == c * b
  claim a == c and b == d

  first = bezout(a, b)
  second = bezout(c, d)
  multiples_of_each_other(b, d, second.x * a + second.y * b, first.x * c + first.y * d)
}

// The value of a number's lowest limbs.
spec fn lowest(number: Nat, count: Int) -> Int {
  big.limbs_value(number.limbs[..count.clamp(0, number.limbs.size)])
}

proof fn one_more_limb(number: Nat, at: Int) {
  require at >= 0
  claim lowest(number, at + 1)
    == lowest(number, at) + big.place_value(2 * at) * (number.limbs.get(at) else 0)

  if at < number.limbs.size { big.prefix_value_step(number.limbs, at) }
}
