// Greatest common divisors. The one in `big` isn't proved, and lowest terms depend on it.

part proofs/gcd

import big { Integer, Nat }

// The greatest common divisor of a and b, with the numbers that show that it is.
internal spec data Bezout { divisor: Int, left: Int, right: Int, x: Int, y: Int }

internal spec fn bezout(a: Int, b: Int) -> Bezout {
  opaque

  decreases max(b, -b)
  claim result.divisor >= 0

  // It divides both numbers.
  claim a == result.left * result.divisor and b == result.right * result.divisor

  // It's a sum of their multiples, so whatever else divides both divides it.
  claim result.x * a + result.y * b == result.divisor
  claim result.x * result.left + result.y * result.right == 1

  if b == 0 {
    sign = if a < 0 { -1 } else { 1 }
    return Bezout { divisor: sign * a, left: sign, right: 0, x: sign, y: 0 }
  }

  next = bezout(b, a % b)
  Bezout {
    divisor: next.divisor,
    left: a / b * next.left + next.right,
    right: next.left,
    x: next.y,
    y: next.x - a / b * next.y,
  }
}

internal spec fn gcd(a: Int, b: Int) -> Int { bezout(a, b).divisor }

internal spec fn is_coprime(a: Int, b: Int) -> Bool { gcd(a, b) == 1 }

// Lehmer's algorithm (Knuth, section 4.5.2) takes many of Euclid's steps for each pass over the
// numbers, by working those steps out from the leading bits.
internal fn greatest_common_divisor(a: Integer, b: Integer) -> Integer {
  claim result.value() == gcd(a.value(), b.value())

  if b.to_int() is some(small) and small > 0 { return gcd_with_int(a, small) }
  if a.to_int() is some(small) and small > 0 {
    proof gcd_commutes(a.value(), b.value())
    return gcd_with_int(b, small)
  }

  var high = a.abs(), low = b.abs()
  loop {
    invariant high.value() >= 0 and low.value() >= 0
    invariant gcd(high.value(), low.value()) == gcd(a.value(), b.value())

    if low.to_int() is some(small) {
      proof unfold bezout(high.value(), 0)
      return if small == 0 { high } else { gcd_with_int(high, small) }
    }

    (high, low) = if leading_steps(high, low) is some(Steps { p, q, r, s }) {
      proof steps_keep_gcd(high.value(), low.value(), p, q, r, s)
      proof gcd_ignores_signs(
        p * high.value() + q * low.value(),
        r * high.value() + s * low.value(),
      )
      (combine(p, high.magnitude, q, low.magnitude), combine(r, high.magnitude, s, low.magnitude))
    } else {
      rest = remainder(high, low)
      (low, rest)
    }
  }
}

// Works out |p*a + q*b| in one pass, which is most of the work on large numbers.
fn combine(p: Int, a: Nat, q: Int, b: Nat) -> Integer {
  claim result.value() == (p * a.value() + q * b.value()).abs()

  size = max(a.limbs.size, b.limbs.size)
  var limbs = List<u64>(), carry: i128 = 0
  limbs.reserve(size + 1)
  for at in 0..size {
    invariant limbs.size == at
    invariant big.limbs_value(limbs) + carry * big.place_value(2 * at)
      == p * lowest(a, at) + q * lowest(b, at)

    sum = carry + i128(p) * i128(a.limbs.get(at) else 0) + i128(q) * i128(b.limbs.get(at) else 0)
    proof {
      one_more_limb(a, at)
      one_more_limb(b, at)
      big.value_after_push(limbs, u64.wrap(sum))
      prove big.place_value(2 * at + 2) == (1 << 64) * big.place_value(2 * at)
    }

    limbs.push(u64.wrap(sum))
    carry = sum >> 64
  }

  // That's rare, since it takes a wrong quotient.
  if carry < 0 {
    return a.to_integer().mul_int(p).add(b.to_integer().mul_int(q)).abs()
  }

  proof big.value_after_push(limbs, u64(carry))
  limbs.push(u64(carry))
  Nat.from_limbs(limbs).to_integer()
}

fn gcd_with_int(number: Integer, small: Int) -> Integer {
  require small > 0
  claim result.value() == gcd(number.value(), small)

  proof gcd_commutes(number.value(), small)
  if small == 1 { return Integer.from_int(1) }

  other = if number.to_int() is some(fitted) and fitted > Int.min_value() {
    fitted
  } else {
    remainder(number, Integer.from_int(small)).to_int() else panic("it's less than an Int")
  }

  common = small.gcd(other)
  proof largest_common_divisor_is_gcd(small, other, common)
  Integer.from_int(common)
}

fn remainder(number: Integer, divisor: Integer) -> Integer {
  claim gcd(divisor.value(), result.value()) == gcd(number.value(), divisor.value())
  claim if number.value() >= 0 { result.value() >= 0 }

  division = number.div_rem_truncated(divisor) else panic("the divisor isn't 0")
  proof steps_keep_gcd(number.value(), divisor.value(), 0, 1, 1, -division.quotient.value())
  division.remainder
}

// Some of Euclid's steps, which take a and b to p*a + q*b and r*a + s*b.
data Steps { p: Int, q: Int, r: Int, s: Int }

// Steps that can be undone keep the common divisors, so a wrong quotient could only cost time.
spec fn Steps.can_be_undone(self) -> Bool { (@p * @s - @q * @r).abs() == 1 }

// Runs Euclid's algorithm on the leading 124 bits, in two rounds that each fit in an Int. Returns
// none if `low` is too small for that.
fn leading_steps(high: Integer, low: Integer) -> Steps? {
  claim if result is some(steps) { steps.can_be_undone() }

  shift = max(max(high.magnitude.bit_length(), low.magnitude.bit_length()) - 124, 0)
  a = high.shr(shift).to_i128() else panic("124 bits fit")
  b = low.shr(shift).to_i128() else panic("124 bits fit")
  first = try round_of_steps(a, b)

  // The products may overflow, but their sums are smaller than a and b.
  Steps { p, q, r, s } = first
  next =
    round_of_steps(a *% i128(p) +% b *% i128(q), a *% i128(r) +% b *% i128(s)) else return first
  Steps {
    p: next.p * p + next.q * r,
    q: next.p * q + next.q * s,
    r: next.r * p + next.s * r,
    s: next.r * q + next.s * s,
  }
}

// Takes steps on the leading 62 bits, until about half of them are left.
fn round_of_steps(high: i128, low: i128) -> Steps? {
  claim if result is some(steps) { steps.can_be_undone() }

  shift = 64 - u64((high.abs() | low.abs()) >> 62).leading_zeros()
  var a = Int(high >> shift), b = Int(low >> shift)
  if b.abs() < 1 << 32 { return none }

  var p = 1, q = 0, r = 0, s = 1
  while b.abs() >= 1 << 32 {
    // Each step only flips the determinant's sign.
    invariant (p * s - q * r).abs() == 1

    quotient = a / b
    (p, q, r, s) = (r, s, p - quotient * r, q - quotient * s)
    (a, b) = (b, a - quotient * b)
  }

  Steps { p, q, r, s }
}
