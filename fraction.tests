fn number(text: Str) -> Fraction { Fraction.parse(text) else panic("{text} isn't a number") }

test "whole numbers, decimals and ratios are read exactly" {
  (written, shown) = each(
    ("-70", "-70"),
    ("+3", "3"),
    ("0.25", "1/4"),
    ("-0.10", "-1/10"),
    (".5", "1/2"),
    ("-6/4", "-3/2"),
    ("-0/7", "0"),
  )

  expect "{number(written)}" == shown
}

test "a decimal is its digits over a power of ten, with any sign and any zeros" (
  whole: u16,
  decimals: u32,
) {
  (sign, direction) = each(("", 1), ("+", 1), ("-", -1))
  places = each(1, 2, 5, 12)
  scale = 10.pow(places)
  part = Int(decimals) % scale
  expected = Fraction.ratio(direction * (Int(whole) * scale + part), scale)
  expect number("{sign}{whole}.{part.zero_pad(places)}") == expected
  expect number("{sign}00{whole}.{part.zero_pad(places)}00") == expected
  expect number("{sign}0.{part.zero_pad(places)}") == Fraction.ratio(direction * part, scale)
}

test "a ratio is its top over its bottom, and what's shown reads back" (top: Int, bottom: u32) {
  expect Fraction.parse("{top}/{bottom}") == Fraction.ratio(top, bottom)
  fraction = Fraction.ratio(top, bottom) else return
  cube = fraction.mul(fraction).mul(fraction)
  expect number("{cube}") == cube
}

test "text that isn't a whole number, a decimal or a ratio is refused" {
  text = each("", ".", "-", "1/0", "1/-2", "1/", "/2", ".-5", "1.2.3", "0.5/2", " 1", "1e3", "5%")
  expect Fraction.parse(text) is none
}

test "nothing is rounded, and nothing overflows" {
  expect number("0.1").add(number("0.2")) == number("0.3")
  lowest = Fraction.whole(Int.min_value())
  expect "{lowest.mul(lowest)}" == "85070591730234615865843651857942052864"
  expect Fraction.ratio(Int.min_value(), -1) == number("9223372036854775808")

  long = "1/1{"0".repeat(6_000)}"
  expect "{number(long)}" == long
}

test "a float is only made on request" {
  expect number("45/2").to_float() == 22.5
  expect number("1{"0".repeat(400)}").to_float() is none
}

// What top / bottom should print as, worked out in plain Ints.
fn in_lowest_terms(top: Int, bottom: Int) -> Text {
  common = top.gcd(bottom) * bottom.sign()
  if bottom == common { "{top / common}" } else { "{top / common}/{bottom / common}" }
}

test "arithmetic agrees with Ints, and stays in lowest terms" (a: i16, b: i16, c: i16, d: i16) {
  expect (Fraction.ratio(a, b) is none) == (b == 0)
  x = Fraction.ratio(a, b) else return
  y = Fraction.ratio(c, d) else return
  expect "{x}" == in_lowest_terms(a, b)
  expect "{x.add(y)}" == in_lowest_terms(Int(a) * d + Int(c) * b, Int(b) * d)
  expect "{x.sub(y)}" == in_lowest_terms(Int(a) * d - Int(c) * b, Int(b) * d)
  expect "{x.mul(y)}" == in_lowest_terms(Int(a) * c, Int(b) * d)
  expect x.is_less_than(y) == x.sub(y).is_negative()
  expect (x.div(y) is none) == (c == 0)
  if x.div(y) is some(quotient) {
    expect "{quotient}" == in_lowest_terms(Int(a) * d, Int(b) * c)
  }
}
