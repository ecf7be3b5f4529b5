fn ratio(top: Int, bottom: Int) -> Fraction { Fraction.of(top, bottom) else panic("divides by 0") }

expect ratio(6, -4) == ratio(-3, 2)
expect ratio(0, -7) == Fraction.from_int(0)
expect ratio(Int.min_value(), Int.min_value()) == Fraction.from_int(1)
expect Fraction.of(1, 0) is none
expect ratio(1, 2).div(ratio(0, 1)) is none

type Top = Int where -30_000 <= it <= 30_000
type Bottom = Int where 1 <= it <= 30_000

test "arithmetic follows the school rules, in lowest terms" (a: Top, b: Bottom, c: Top, d: Bottom) {
  (x, y) = (ratio(a, b), ratio(c, d))
  expect x.numerator.to_int() == a / a.gcd(b) and x.denominator.to_int() == b / a.gcd(b)
  expect x.add(y) == ratio(a * d + c * b, b * d)
  expect x.sub(y) == ratio(a * d - c * b, b * d)
  expect x.mul(y) == ratio(a * c, b * d)
  expect x.div(y) == Fraction.of(a * d, b * c)
  expect x.compare(y) == (a * d - c * b).sign()
}

test "nothing is lost beyond 64 bits" (a: Int, b: Int) {
  tiny = ratio(1, Int.max_value()).mul(ratio(1, Int.max_value() - 1))
  x = Fraction.from_int(a).mul(Fraction.from_int(b))
  expect x.is_less(x.add(tiny))
  expect x.add(tiny).sub(x) == tiny
}
