part of ratio

internal proof fn ratio_is(ratio: Ratio, top: Int, bottom: Int) {
  require bottom > 0, ratio.top * bottom == top * ratio.bottom
  claim Ratio.of(top, bottom) == ratio

  other = Ratio.of(top, bottom)
  gcd.lowest_terms_are_unique(other.top, other.bottom, ratio.top, ratio.bottom)
}

internal proof fn ratio_of_lowest_terms(top: Int, bottom: Int) {
  require bottom > 0, is_coprime(top, bottom)
  claim Ratio.of(top, bottom).top == top and Ratio.of(top, bottom).bottom == bottom

  ratio_is(Ratio { top, bottom }, top, bottom)
}

// The laws of arithmetic. Each is proved by writing both sides over one denominator.

proof fn plus_of(a: Int, b: Int, c: Int, d: Int) {
  require b > 0, d > 0
  claim Ratio.of(a, b).plus(Ratio.of(c, d)) == Ratio.of(a * d + c * b, b * d)

  x = Ratio.of(a, b)
  y = Ratio.of(c, d)
  same_ratio(x.top * y.bottom + y.top * x.bottom, x.bottom * y.bottom, a * d + c * b, b * d)
}

proof fn times_of(a: Int, b: Int, c: Int, d: Int) {
  require b > 0, d > 0
  claim Ratio.of(a, b).times(Ratio.of(c, d)) == Ratio.of(a * c, b * d)

  x = Ratio.of(a, b)
  y = Ratio.of(c, d)
  same_ratio(x.top * y.top, x.bottom * y.bottom, a * c, b * d)
}

proof fn same_ratio(a: Int, b: Int, c: Int, d: Int) {
  require b > 0, d > 0, a * d == c * b
  claim Ratio.of(a, b) == Ratio.of(c, d)

  x = Ratio.of(a, b)
  ratio_is(x, c, d)
}

internal proof fn commutes(a: Ratio, b: Ratio) {
  claim a.plus(b) == b.plus(a) and a.times(b) == b.times(a)
}

internal proof fn identities(a: Ratio) {
  claim a.plus(Ratio.zero()) == a and Ratio.zero().plus(a) == a
  claim a.times(Ratio.one()) == a and Ratio.one().times(a) == a
  claim a.times(Ratio.zero()) == Ratio.zero() and Ratio.zero().times(a) == Ratio.zero()

  ratio_is(a, a.top, a.bottom)
  ratio_is(Ratio.zero(), 0, a.bottom)
}

internal proof fn plus_associates(a: Ratio, b: Ratio, c: Ratio) {
  claim a.plus(b).plus(c) == a.plus(b.plus(c))

  ratio_is(a, a.top, a.bottom)
  ratio_is(c, c.top, c.bottom)
  plus_of(a.top * b.bottom + b.top * a.bottom, a.bottom * b.bottom, c.top, c.bottom)
  plus_of(a.top, a.bottom, b.top * c.bottom + c.top * b.bottom, b.bottom * c.bottom)
}

internal proof fn times_associates(a: Ratio, b: Ratio, c: Ratio) {
  claim a.times(b).times(c) == a.times(b.times(c))

  ratio_is(a, a.top, a.bottom)
  ratio_is(c, c.top, c.bottom)
  times_of(a.top * b.top, a.bottom * b.bottom, c.top, c.bottom)
  times_of(a.top, a.bottom, b.top * c.top, b.bottom * c.bottom)
}

internal proof fn distributes(k: Ratio, a: Ratio, b: Ratio) {
  claim k.times(a.plus(b)) == k.times(a).plus(k.times(b))

  top = a.top * b.bottom + b.top * a.bottom
  ratio_is(k, k.top, k.bottom)
  times_of(k.top, k.bottom, top, a.bottom * b.bottom)
  plus_of(k.top * a.top, k.bottom * a.bottom, k.top * b.top, k.bottom * b.bottom)
  same_ratio(
    k.top * top,
    k.bottom * (a.bottom * b.bottom),
    k.top * a.top * (k.bottom * b.bottom) + k.top * b.top * (k.bottom * a.bottom),
    k.bottom * a.bottom * (k.bottom * b.bottom),
  )
}

internal proof fn times_undoes_over(a: Ratio, divisor: Ratio) {
  require divisor != Ratio.zero()
  claim divisor.times(a.over(divisor)) == a

  sign = if divisor.top < 0 { -1 } else { 1 }
  top = sign * a.top * divisor.bottom
  bottom = sign * a.bottom * divisor.top
  ratio_is(divisor, divisor.top, divisor.bottom)
  times_of(divisor.top, divisor.bottom, top, bottom)
  ratio_is(a, divisor.top * top, divisor.bottom * bottom)
}

internal proof fn signs(a: Ratio, b: Ratio) {
  require a.top >= 0, b.top >= 0
  claim a.plus(b).top >= 0 and (a.plus(b).top == 0) == (a.top == 0 and b.top == 0)
  claim a.times(b).top >= 0 and (a.times(b).top == 0) == (a.top == 0 or b.top == 0)
}

internal proof fn sum_of_sums(a: [Ratio], b: [Ratio], both: [Ratio]) {
  require a.size == both.size, b.size == both.size
  require every at in 0..both.size { both[at] == a[at].plus(b[at]) }
  claim Ratio.sum(both) == Ratio.sum(a).plus(Ratio.sum(b))
  decreases both.size

  if both.size == 0 { return }

  last = both.size - 1
  sum_of_sums(a[..last], b[..last], both[..last])
  pairs_regroup(Ratio.sum(a[..last]), Ratio.sum(b[..last]), a[last], b[last])
}

proof fn pairs_regroup(a: Ratio, b: Ratio, c: Ratio, d: Ratio) {
  claim a.plus(b).plus(c.plus(d)) == a.plus(c).plus(b.plus(d))

  // Move the brackets in, swap b and c, and move them back out.
  plus_associates(a, b, c.plus(d))
  plus_associates(b, c, d)
  commutes(b, c)
  plus_associates(c, b, d)
  plus_associates(a, c, b.plus(d))
}

internal proof fn sum_of_multiples(k: Ratio, terms: [Ratio], scaled: [Ratio]) {
  require terms.size == scaled.size, every at in 0..terms.size { scaled[at] == k.times(terms[at]) }
  claim Ratio.sum(scaled) == k.times(Ratio.sum(terms))
  decreases terms.size

  if terms.size == 0 { return }

  last = terms.size - 1
  sum_of_multiples(k, terms[..last], scaled[..last])
  distributes(k, Ratio.sum(terms[..last]), terms[last])
}

internal proof fn sign_of_sum(terms: [Ratio]) {
  require every term in terms { term.top >= 0 }
  claim Ratio.sum(terms).top >= 0
  claim (Ratio.sum(terms).top == 0) == every term in terms { term.top == 0 }

  if terms.size > 0 {
    last = terms.size - 1
    sign_of_sum(terms[..last])
    signs(Ratio.sum(terms[..last]), terms[last])
  }
}

internal proof fn sum_of_one_term(terms: [Ratio], at: Int) {
  require 0 <= at < terms.size
  require every other in 0..terms.size { other == at or terms[other] == Ratio.zero() }
  claim Ratio.sum(terms) == terms[at]
  decreases terms.size

  last = terms.size - 1
  identities(terms[at])
  if at < last { sum_of_one_term(terms[..last], at) }
}

internal proof fn times_two(a: Ratio) {
  claim a.times(Ratio.one().twice()) == a.twice() and Ratio.one().twice().times(a) == a.twice()

  distributes(a, Ratio.one(), Ratio.one())
  identities(a)
}

internal proof fn plus_cancels(a: Ratio, b: Ratio, other: Ratio) {
  require a.plus(other) == b.plus(other)
  claim a == b

  order_survives(a, b, other)
  order_survives(b, a, other)
  gcd.lowest_terms_are_unique(a.top, a.bottom, b.top, b.bottom)
}

internal proof fn twice_keeps_order(low: Ratio, high: Ratio) {
  claim high.twice().is_below(low.twice()) == high.is_below(low)

  times_two(low)
  times_two(high)
  order_survives(high, low, Ratio.one().twice())
}

internal proof fn order_is_transitive(a: Ratio, b: Ratio, c: Ratio) {
  claim if not b.is_below(a) and not c.is_below(b) { not c.is_below(a) }
}

internal proof fn order_survives(a: Ratio, b: Ratio, other: Ratio) {
  claim other.plus(a).is_below(other.plus(b)) == a.is_below(b)
  claim if other.top > 0 { other.times(a).is_below(other.times(b)) == a.is_below(b) }

  order_of(
    other.top * a.bottom + a.top * other.bottom,
    other.bottom * a.bottom,
    other.top * b.bottom + b.top * other.bottom,
    other.bottom * b.bottom,
  )
  order_of(other.top * a.top, other.bottom * a.bottom, other.top * b.top, other.bottom * b.bottom)
}

proof fn order_of(a: Int, b: Int, c: Int, d: Int) {
  require b > 0, d > 0
  claim Ratio.of(a, b).is_below(Ratio.of(c, d)) == (a * d < c * b)

  x = Ratio.of(a, b)
  y = Ratio.of(c, d)
  prove (y.top * x.bottom - x.top * y.bottom) * (b * d) == (c * b - a * d) * (x.bottom * y.bottom)
}

internal proof fn highest_is(numbers: [Ratio], at: Int) {
  require 0 <= at < numbers.size, every number in numbers { not numbers[at].is_below(number) }
  claim Ratio.highest(numbers) == numbers[at]

  highest = Ratio.highest(numbers)
  gcd.lowest_terms_are_unique(highest.top, highest.bottom, numbers[at].top, numbers[at].bottom)
}

internal proof fn sums_keep_order(low: [Ratio], high: [Ratio]) {
  require low.size == high.size, every at in 0..low.size { not high[at].is_below(low[at]) }
  claim not Ratio.sum(high).is_below(Ratio.sum(low))
  decreases low.size

  if low.size == 0 { return }
  last = low.size - 1
  a = Ratio.sum(low[..last])
  b = Ratio.sum(high[..last])
  sums_keep_order(low[..last], high[..last])
  order_survives(b, a, low[last])
  order_survives(high[last], low[last], b)
  order_is_transitive(a.plus(low[last]), b.plus(low[last]), b.plus(high[last]))
}

internal proof fn doubled_sums_keep_order(low: [Ratio], high: [Ratio]) {
  require low.size == high.size, every at in 0..low.size { not high[at].is_below(low[at].twice()) }
  claim not Ratio.sum(high).is_below(Ratio.sum(low).twice())

  doubled = low.map(each => each.twice())
  sum_of_sums(low, low, doubled)
  sums_keep_order(doubled, high)
}

internal proof fn highest_keeps_order(low: [Ratio], high: [Ratio]) {
  require low.size == high.size > 0, every at in 0..low.size { not high[at].is_below(low[at]) }
  claim not Ratio.highest(high).is_below(Ratio.highest(low))

  if low.find(Ratio.highest(low)) is some(at) {
    order_is_transitive(low[at], high[at], Ratio.highest(high))
  }
}

internal proof fn highest_doubles(numbers: [Ratio], doubled: [Ratio]) {
  require numbers.size == doubled.size > 0,
    every at in 0..numbers.size { doubled[at] == numbers[at].twice() }
  claim Ratio.highest(doubled) == Ratio.highest(numbers).twice()

  if numbers.find(Ratio.highest(numbers)) is some(best) {
    prove every at in 0..numbers.size { not doubled[best].is_below(doubled[at]) } by {
      twice_keeps_order(numbers[at], numbers[best])
    }
  }
}

internal proof fn half_undoes_twice(a: Ratio, half: Ratio, b: Ratio) {
  require half.twice() == Ratio.one()
  claim a.times(half).times(b).twice() == a.times(b)

  times_associates(a, half, b)
  commutes(half, b)
  distributes(a.times(b), half, half)
  identities(a.times(b))
}
