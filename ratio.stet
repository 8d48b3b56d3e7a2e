// Rational numbers, for claims to speak of. None of this is built into a program.

part proofs/ratio

import ./gcd { is_coprime }

// Each number has only one form, so `==` compares numbers.
pub spec type Ratio { pub readonly top: Int, pub readonly bottom: Int }
  claim @bottom > 0 and is_coprime(@top, @bottom)
  claim if @top == 0 { @bottom == 1 }

pub spec fn Ratio.of(top: Int, bottom: Int) -> Ratio {
  opaque

  require bottom > 0
  claim result.top * bottom == top * result.bottom

  found = gcd.bezout(top, bottom)
  gcd.coprime_by(found.left, found.right, found.x, found.y)
  Ratio { top: found.left, bottom: found.right }
}

pub spec fn Ratio.zero() -> Ratio {
  claim result.top == 0 and result.bottom == 1

  gcd.coprime_by(0, 1, 0, 1)
  Ratio { top: 0, bottom: 1 }
}

pub spec fn Ratio.one() -> Ratio {
  claim result.top == 1 and result.bottom == 1

  gcd.coprime_by(1, 1, 0, 1)
  Ratio { top: 1, bottom: 1 }
}

pub spec fn Ratio.plus(self, other: Ratio) -> Ratio {
  opaque

  Ratio.of(@top * other.bottom + other.top * @bottom, @bottom * other.bottom)
}

internal spec fn Ratio.twice(self) -> Ratio { @plus(self) }

pub spec fn Ratio.times(self, other: Ratio) -> Ratio {
  opaque

  Ratio.of(@top * other.top, @bottom * other.bottom)
}

// Dividing by 0 gives 0.
pub spec fn Ratio.over(self, divisor: Ratio) -> Ratio {
  opaque

  if divisor.top == 0 { return Ratio.zero() }
  sign = if divisor.top < 0 { -1 } else { 1 }
  Ratio.of(sign * @top * divisor.bottom, sign * @bottom * divisor.top)
}

pub spec fn Ratio.is_below(self, other: Ratio) -> Bool { @top * other.bottom < other.top * @bottom }

pub spec fn Ratio.sum(terms: [Ratio]) -> Ratio {
  last = terms.last() else return Ratio.zero()
  Ratio.sum(terms[..terms.size - 1]).plus(last)
}

// The highest of no numbers is 0.
pub spec fn Ratio.highest(numbers: [Ratio]) -> Ratio {
  opaque

  claim every number in numbers { not result.is_below(number) }
  claim numbers.size == 0 or numbers.has(result)

  last = numbers.last() else return Ratio.zero()
  if numbers.size == 1 { return last }
  earlier = Ratio.highest(numbers[..numbers.size - 1])
  prove every number in numbers { not last.is_below(number) or not earlier.is_below(last) } by {
    order_is_transitive(number, earlier, last)
  }

  if earlier.is_below(last) { last } else { earlier }
}
