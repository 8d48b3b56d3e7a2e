fn integer(is_negative: Bool, limbs: [u64]) -> Integer {
  Integer.from_sign_and_magnitude(is_negative, Nat.from_limbs(limbs))
}

// The proof only covers calls that return, so these show that they do.
fn expect_library_gcd(a: Integer, b: Integer) {
  expected = a.magnitude.gcd(b.magnitude).to_integer()
  expect greatest_common_divisor(a, b) == expected and greatest_common_divisor(b, a) == expected
}

test "the gcd agrees with the library's on numbers that share a factor" (
  a: List<u64>,
  b: List<u64>,
  shared: List<u64>,
  signs: (Bool, Bool),
) {
  expect_library_gcd(integer(signs.0, a), integer(signs.1, b))
  factor = integer(false, shared)
  expect_library_gcd(integer(signs.0, a).mul(factor), integer(signs.1, b).mul(factor))
}

test "the gcd agrees with the library's beside each power of two at which it changes its method" {
  var numbers = List<Integer>()
  for bits in [0, 31, 32, 33, 61, 62, 63, 64, 93, 94, 123, 124, 125, 128, 155, 156, 157, 250] {
    for offset in -1..=1 {
      number = Integer.from_int(1).shl(bits).add_int(offset)
      numbers.extend([number.neg(), number])
    }
  }

  for a in numbers {
    for b in numbers { expect_library_gcd(a, b) }
  }
}

test "the gcd is right for neighboring Fibonacci numbers, which take the most steps" {
  var a = Integer.from_int(1), b = Integer.from_int(1)
  for _ in 0..600 {
    (a, b) = (a.add(b), a)
    expect_library_gcd(a, b.neg())
    expect_library_gcd(a.mul(a), a.mul(b))
  }
}
