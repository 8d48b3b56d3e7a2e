// Exact fractions of any size.

part proofs/fraction

import big { Integer }
import system
import ./gcd { greatest_common_divisor, is_coprime }
import ./ratio { Ratio, ratio_is, ratio_of_lowest_terms }

// A fraction in lowest terms, so `==` compares values.
pub type Fraction { pub readonly numerator: Integer, pub readonly denominator: Integer }
  claim @denominator.value() > 0
  claim is_coprime(@numerator.value(), @denominator.value())

pub Fraction is Equal

pub Fraction is Shown {
  fn text(self) -> Text {
    if @denominator.to_int() == 1 { "{@numerator}" } else { "{@numerator}/{@denominator}" }
  }
}

// Whether the fraction equals top / bottom, for a bottom that isn't 0.
pub spec fn Fraction.is_ratio(self, top: Int, bottom: Int) -> Bool {
  @top() * bottom == top * @bottom()
}

pub spec fn Fraction.is_below(self, other: Fraction) -> Bool {
  @top() * other.bottom() < other.top() * @bottom()
}

// The number that the fraction stands for.
pub spec fn Fraction.value(self) -> Ratio {
  opaque

  claim result.top == @top() and result.bottom == @bottom()

  ratio_of_lowest_terms(@top(), @bottom())
  Ratio.of(@top(), @bottom())
}

pub spec fn values_of(fractions: [Fraction]) -> [Ratio] { fractions.map(each => each.value()) }

pub spec fn Fraction.top(self) -> Int { @numerator.value() }
pub spec fn Fraction.bottom(self) -> Int { @denominator.value() }

pub fn Fraction.whole(number: Int) -> Fraction {
  claim result.top() == number and result.bottom() == 1

  Fraction { numerator: Integer.from_int(number), denominator: Integer.from_int(1) }
}

// Returns none if the denominator is 0.
pub fn Fraction.ratio(numerator: Int, denominator: Int) -> Fraction? {
  claim (result is none) == (denominator == 0)
  claim if result is some(fraction) { fraction.is_ratio(numerator, denominator) }

  Fraction.big_ratio(Integer.from_int(numerator), Integer.from_int(denominator))
}

// Returns none if the denominator is 0.
pub fn Fraction.big_ratio(numerator: Integer, denominator: Integer) -> Fraction? {
  claim (result is none) == (denominator.value() == 0)
  claim if result is some(fraction) { fraction.is_ratio(numerator.value(), denominator.value()) }

  if denominator.is_zero() { return none }
  signed = if denominator.sign() < 0 { numerator.neg() } else { numerator }
  reduced = cancel(signed, denominator.abs())
  Fraction { numerator: reduced.left, denominator: reduced.right }
}

// Reads a whole number, a decimal or a ratio, such as "-70", "0.25" or "1/3".
pub fn Fraction.parse(text: Str) -> Fraction? {
  if text.cut('/') is (top, some(bottom)) {
    denominator = try big.Nat.parse_decimal(bottom, system.no_limit)
    return Fraction.big_ratio(try parse_integer(top), denominator.to_integer())
  }

  (whole, after_point) = text.cut('.')
  decimals = after_point else ""
  if not decimals.bytes.all(byte => byte.is_digit()) { return none }
  Fraction.big_ratio(
    try parse_integer("{whole}{decimals}"),
    Integer.from_int(10).pow(decimals.size),
  )
}

fn parse_integer(text: Str) -> Integer? { Integer.parse_decimal(text, system.no_limit) }

// Returns the nearest float, for display, or none if the fraction is too large for one.
pub fn Fraction.to_float(self) -> F64? { @numerator.divide_to_float(@denominator) }

pub fn Fraction.is_zero(self) -> Bool {
  claim result == (@top() == 0)

  @numerator.is_zero()
}

pub fn Fraction.is_negative(self) -> Bool {
  claim result == (@top() < 0)

  @numerator.sign() < 0
}

pub fn Fraction.is_less_than(self, other: Fraction) -> Bool {
  claim result == @is_below(other)

  @numerator.mul(other.denominator).compare(other.numerator.mul(@denominator)) < 0
}

// `add` and `mul` cancel before they multiply (Knuth, section 4.5.1). Finding common divisors is
// most of the solver's work, and is far cheaper on the operands than on their products.
pub fn Fraction.add(self, other: Fraction) -> Fraction {
  claim result.is_ratio(
    @top() * other.bottom() + other.top() * @bottom(),
    @bottom() * other.bottom(),
  )
  claim result.value() == @value().plus(other.value()) by { is_sum(result, self, other) }

  bottoms = cancel(@denominator, other.denominator)
  sum = @numerator.mul(bottoms.right).add(other.numerator.mul(bottoms.left))
  reduced = cancel(sum, bottoms.common)
  proof sum_is_in_lowest_terms(self, other, bottoms, reduced)
  Fraction {
    numerator: reduced.left,
    denominator: bottoms.left.mul(bottoms.right).mul(reduced.right),
  }
}

pub fn Fraction.sum(fractions: [Fraction]) -> Fraction {
  claim result.value() == Ratio.sum(values_of(fractions))

  var total = Fraction.whole(0)
  for at, fraction in fractions {
    invariant total.value() == Ratio.sum(values_of(fractions[..at]))

    total = total.add(fraction)
  }

  total
}

pub fn Fraction.sub(self, other: Fraction) -> Fraction {
  claim result.is_ratio(
    @top() * other.bottom() - other.top() * @bottom(),
    @bottom() * other.bottom(),
  )
  claim result.value().plus(other.value()) == @value() by { is_sum(self, result, other) }

  proof gcd.gcd_ignores_signs(other.top(), other.bottom())
  @add(Fraction { numerator: other.numerator.neg(), denominator: other.denominator })
}

pub fn Fraction.mul(self, other: Fraction) -> Fraction {
  claim result.is_ratio(@top() * other.top(), @bottom() * other.bottom())
  claim result.value() == @value().times(other.value()) by { is_product(result, self, other) }

  first = cancel(@numerator, other.denominator)
  second = cancel(other.numerator, @denominator)
  proof product_is_in_lowest_terms(self, other, first, second)
  Fraction { numerator: first.left.mul(second.left), denominator: first.right.mul(second.right) }
}

// Returns none if the divisor is 0.
pub fn Fraction.div(self, divisor: Fraction) -> Fraction? {
  claim (result is none) == (divisor.top() == 0)
  claim if result is some(quotient) {
    quotient.is_ratio(@top() * divisor.bottom(), @bottom() * divisor.top())
  }

  claim if result is some(quotient) { quotient.value() == @value().over(divisor.value()) } by {
    if result is some(quotient) { is_quotient(quotient, self, divisor) }
  }

  if divisor.is_zero() { return none }
  numerator = if divisor.is_negative() { divisor.denominator.neg() } else { divisor.denominator }
  proof gcd.gcd_commutes(divisor.top(), divisor.bottom())
  proof gcd.gcd_ignores_signs(divisor.bottom(), divisor.top())
  @mul(Fraction { numerator, denominator: divisor.numerator.abs() })
}

// Two numbers' greatest common divisor, and what's left of each without it.
data Canceled { common: Integer, left: Integer, right: Integer }

spec fn Canceled.is_of(self, left: Int, right: Int) -> Bool {
  left == @left.value() * @common.value()
    and right == @right.value() * @common.value()
    and is_coprime(@left.value(), @right.value())
}

fn cancel(left: Integer, right: Integer) -> Canceled {
  proved require right.value() > 0
  claim result.common.value() > 0 and result.right.value() > 0
  claim result.is_of(left.value(), right.value())

  common = greatest_common_divisor(left, right)
  if common.to_int() == 1 {
    return Canceled { common, left: copy left, right: copy right }
  }

  spec found = gcd.bezout(left.value(), right.value())
  proof gcd.coprime_by(found.left, found.right, found.x, found.y)
  proof gcd.leaves_no_remainder(found.left, found.divisor)
  proof gcd.leaves_no_remainder(found.right, found.divisor)
  Canceled { left: divide(left, common), right: divide(right, common), common }
}

fn divide(number: Integer, divisor: Integer) -> Integer {
  proved require divisor.value() > 0
  claim result.value() == number.value() / divisor.value()

  division = number.div_rem_truncated(divisor) else panic("the divisor isn't 0")
  division.quotient
}
