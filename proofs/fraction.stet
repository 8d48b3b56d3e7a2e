part of fraction

pub proof fn equal_exactly_when_values_are(a: Fraction, b: Fraction) {
  claim (a == b) == a.is_ratio(b.top(), b.bottom())

  if a.is_ratio(b.top(), b.bottom()) {
    gcd.lowest_terms_are_unique(a.top(), a.bottom(), b.top(), b.bottom())
  }

  a.numerator.equals_by_value(b.numerator)
  a.denominator.equals_by_value(b.denominator)
}

proof fn sum_is_in_lowest_terms(a: Fraction, b: Fraction, bottoms: Canceled, reduced: Canceled) {
  spec left = bottoms.left.value()
  spec right = bottoms.right.value()
  spec common = bottoms.common.value()
  spec sum = a.top() * right + b.top() * left
  spec top = reduced.left.value()

  require bottoms.is_of(a.bottom(), b.bottom()), reduced.is_of(sum, common)

  claim is_coprime(top, left * right * reduced.right.value())

  gcd.gcd_commutes(left, right)
  sum_is_coprime_to_one_side(a.top(), b.top(), left, right, common)
  sum_is_coprime_to_one_side(b.top(), a.top(), right, left, common)
  gcd.coprime_to_product(sum, left, right)
  gcd.factors_are_coprime(top, reduced.common.value(), left * right, 1)
}

proof fn sum_is_coprime_to_one_side(a: Int, b: Int, left: Int, right: Int, common: Int) {
  require is_coprime(a, left * common), is_coprime(left, right)
  claim is_coprime(a * right + b * left, left)

  gcd.factors_are_coprime(a, 1, left, common)
  gcd.gcd_commutes(a, left)
  gcd.coprime_to_product(left, a, right)
  gcd.steps_keep_gcd(left, a * right, b, 1, 1, 0)
}

proof fn product_is_in_lowest_terms(a: Fraction, b: Fraction, first: Canceled, second: Canceled) {
  spec p = first.left.value()
  spec q = first.right.value()
  spec r = second.left.value()
  spec s = second.right.value()

  require first.is_of(a.top(), b.bottom()), second.is_of(b.top(), a.bottom())

  claim is_coprime(p * r, q * s)

  gcd.factors_are_coprime(p, first.common.value(), s, second.common.value())
  gcd.factors_are_coprime(r, second.common.value(), q, first.common.value())
  gcd.coprime_to_product(p, q, s)
  gcd.coprime_to_product(r, q, s)
  gcd.coprime_to_product(q * s, p, r)
  gcd.gcd_commutes(q * s, p * r)
}

proof fn is_sum(sum: Fraction, a: Fraction, b: Fraction) {
  spec top = a.top() * b.bottom() + b.top() * a.bottom()

  require sum.is_ratio(top, a.bottom() * b.bottom())

  claim sum.value() == a.value().plus(b.value())

  ratio_is(sum.value(), top, a.bottom() * b.bottom())
}

proof fn is_product(product: Fraction, a: Fraction, b: Fraction) {
  require product.is_ratio(a.top() * b.top(), a.bottom() * b.bottom())
  claim product.value() == a.value().times(b.value())

  ratio_is(product.value(), a.top() * b.top(), a.bottom() * b.bottom())
}

proof fn is_quotient(quotient: Fraction, a: Fraction, b: Fraction) {
  require b.top() != 0, quotient.is_ratio(a.top() * b.bottom(), a.bottom() * b.top())
  claim quotient.value() == a.value().over(b.value())

  sign = if b.top() < 0 { -1 } else { 1 }
  ratio_is(quotient.value(), sign * a.top() * b.bottom(), sign * a.bottom() * b.top())
}
