// Exact fractions. A cut rarely falls on a round number, and a share often has nothing to spare, so
// any rounding could leave someone short.

import big { Integer, Nat }
import ./ratios { Ratio, zero }

// A fraction of any size. It's kept in lowest terms, so `==` compares values.
pub type Fraction { pub readonly numerator: Integer, pub readonly denominator: Integer }
  claim @denominator.value() > 0

Fraction is Equal

pub spec fn Fraction.top(self) -> Int { @numerator.value() }

pub spec fn Fraction.bottom(self) -> Int {
  claim result > 0

  @denominator.value()
}

// This is top / bottom.
pub spec fn Fraction.is_ratio(self, top: Int, bottom: Int) -> Bool {
  @top() * bottom == top * @bottom()
}

// The number that this stands for. Proofs compare these, since big's gcd isn't proved to leave a
// Fraction in lowest terms.
pub spec fn Fraction.value(self) -> Ratio {
  opaque

  ratios.ratio(@top(), @bottom())
}

// This is less than or equal to `other`.
pub spec fn Fraction.at_most(self, other: Fraction) -> Bool { @value().at_most(other.value()) }

pub spec fn Fraction.is_int(self, n: Int) -> Bool { @value() == ratios.ratio(n, 1) }

pub fn Fraction.from_int(n: Int) -> Fraction {
  claim result.top() == n and result.bottom() == 1 and result.is_int(n)

  Fraction { numerator: Integer.from_int(n), denominator: Integer.from_int(1) }
}

pub fn Fraction.from_big(n: Integer) -> Fraction {
  claim result.is_int(n.value())

  Fraction { numerator: n, denominator: Integer.from_int(1) }
}

// Returns none if the denominator is 0.
pub fn Fraction.of(numerator: Int, denominator: Int) -> Fraction? {
  claim (result is none) == (denominator == 0)
  claim if result is some(fraction) { fraction.is_ratio(numerator, denominator) }

  Fraction.of_big(Integer.from_int(numerator), Integer.from_int(denominator))
}

// Returns none if the denominator is 0.
pub fn Fraction.of_big(numerator: Integer, denominator: Integer) -> Fraction? {
  claim (result is none) == (denominator.value() == 0)
  claim if result is some(fraction) { fraction.is_ratio(numerator.value(), denominator.value()) }
  claim if result is some(fraction) and denominator.value() > 0 {
    fraction.value() == ratios.ratio(numerator.value(), denominator.value())
  }

  if denominator.is_zero() { return none }
  reduced(numerator, denominator, gcd(numerator, denominator))
}

// `common` is the greatest factor that the two share. A gcd of two long numbers is slow, so the
// arithmetic works that out from its operands, one of which is often short.
fn reduced(numerator: Integer, denominator: Integer, take common: Nat) -> Fraction {
  proved require denominator.value() != 0
  claim result.is_ratio(numerator.value(), denominator.value())
  claim if denominator.value() > 0 {
    result.value() == ratios.ratio(numerator.value(), denominator.value())
  } by {
    ratios.equality_rule(result.top(), result.bottom(), numerator.value(), denominator.value())
  }

  factor = Integer.from_sign_and_magnitude(denominator.negative, common)
  Fraction { numerator: cancel(numerator, factor), denominator: cancel(denominator, factor) }
}

fn gcd(a: Integer, b: Integer) -> Nat { a.magnitude.gcd(b.magnitude) }

// What cancels from the sum or difference of `a` and `b`, whose numerator is `top`. They're in
// lowest terms, so it divides the square of what their denominators share.
fn common_in_sum(top: Integer, a: Fraction, b: Fraction) -> Nat {
  in_both = gcd(a.denominator, b.denominator)
  top.magnitude.gcd(in_both.mul(in_both))
}

// big's gcd isn't proved, so this checks that what's made from it is a factor.
fn cancel(n: Integer, factor: Integer) -> Integer {
  claim result.value() * factor.value() == n.value() and factor.value() != 0

  division = n.div_rem_floor(factor) else panic("a denominator's factor isn't 0")
  if not division.remainder.is_zero() { panic("a gcd divides both of its numbers") }
  division.quotient
}

pub fn Fraction.add(self, other: Fraction) -> Fraction {
  claim result.value() == @value().plus(other.value())

  proof ratios.sum_rule(@top(), @bottom(), other.top(), other.bottom())
  top = @numerator.mul(other.denominator).add(other.numerator.mul(@denominator))
  reduced(top, @denominator.mul(other.denominator), common_in_sum(top, self, other))
}

pub fn Fraction.sub(self, other: Fraction) -> Fraction {
  claim result.value() == @value().minus(other.value())

  proof ratios.difference_rule(@top(), @bottom(), other.top(), other.bottom())
  top = @numerator.mul(other.denominator).sub(other.numerator.mul(@denominator))
  reduced(top, @denominator.mul(other.denominator), common_in_sum(top, self, other))
}

pub fn Fraction.mul(self, other: Fraction) -> Fraction {
  claim result.value() == @value().times(other.value())

  proof ratios.product_rule(@top(), @bottom(), other.top(), other.bottom())
  common = gcd(@numerator, other.denominator).mul(gcd(other.numerator, @denominator))
  reduced(@numerator.mul(other.numerator), @denominator.mul(other.denominator), common)
}

// Returns none if `other` is 0.
pub fn Fraction.div(self, other: Fraction) -> Fraction? {
  claim (result is none) == (other.value() == zero())
  claim if result is some(quotient) { other.value().times(quotient.value()) == @value() } by {
    if result is some(found) { multiplies_back(self, other, found) }
  }

  if other.is_zero() { return none }
  common = gcd(@numerator, other.numerator).mul(gcd(@denominator, other.denominator))
  reduced(@numerator.mul(other.denominator), @denominator.mul(other.numerator), common)
}

proof fn multiplies_back(a: Fraction, b: Fraction, quotient: Fraction) {
  require quotient.is_ratio(a.top() * b.bottom(), a.bottom() * b.top())
  claim b.value().times(quotient.value()) == a.value()

  ratios.product_rule(b.top(), b.bottom(), quotient.top(), quotient.bottom())
  ratios.equality_rule(
    b.top() * quotient.top(),
    b.bottom() * quotient.bottom(),
    a.top(),
    a.bottom(),
  )
}

proof fn has_sign_of_top(a: Fraction) {
  claim a.value().at_most(zero()) == (a.top() <= 0) and zero().at_most(a.value()) == (a.top() >= 0)
}

// Returns -1, 0 or 1 as this is less than, equal to or greater than `other`.
pub fn Fraction.compare(self, other: Fraction) -> Int {
  claim -1 <= result <= 1
  claim (result <= 0) == @at_most(other) and (result >= 0) == other.at_most(self)

  proof ratios.order_rule(@top(), @bottom(), other.top(), other.bottom())
  proof ratios.order_rule(other.top(), other.bottom(), @top(), @bottom())
  @numerator.mul(other.denominator).compare(other.numerator.mul(@denominator))
}

pub fn Fraction.is_less(self, other: Fraction) -> Bool {
  claim result == not other.at_most(self)

  @compare(other) < 0
}

pub fn Fraction.is_zero(self) -> Bool {
  claim result == (@value() == zero())

  proof has_sign_of_top(self)
  @numerator.is_zero()
}

pub fn Fraction.is_negative(self) -> Bool {
  claim result == @value().is_below(zero())

  @numerator.compare(Integer.from_int(0)) < 0
}

// Rounds down to a whole number.
pub fn Fraction.floor(self) -> Integer {
  claim ratios.ratio(result.value(), 1).at_most(@value())
  claim @value().is_below(ratios.ratio(result.value() + 1, 1))

  whole = (@numerator.div_rem_floor(@denominator) else never).quotient
  proof compares_with_whole(self, whole.value())
  proof compares_with_whole(self, whole.value() + 1)
  whole
}

// Rounds up to a whole number.
pub fn Fraction.ceiling(self) -> Integer {
  claim @value().at_most(ratios.ratio(result.value(), 1))
  claim ratios.ratio(result.value() - 1, 1).is_below(@value())

  division = @numerator.div_rem_floor(@denominator) else never
  whole = if division.remainder.is_zero() {
    division.quotient
  } else {
    division.quotient.add_int(1)
  }

  proof compares_with_whole(self, whole.value())
  proof compares_with_whole(self, whole.value() - 1)
  whole
}

proof fn compares_with_whole(a: Fraction, n: Int) {
  claim a.value().at_most(ratios.ratio(n, 1)) == (a.top() <= n * a.bottom())
  claim ratios.ratio(n, 1).at_most(a.value()) == (n * a.bottom() <= a.top())

  ratios.order_rule(a.top(), a.bottom(), n, 1)
  ratios.order_rule(n, 1, a.top(), a.bottom())
}

// Reads a whole number, a fraction or a decimal, such as "3", "-22/7" or "0.25". Returns none if
// its numerator or denominator has more than `max_digits` before it's reduced, since reducing takes
// time by the square of their length. For text that you trust, pass the text's size.
pub fn Fraction.parse(text: Str, max_digits: Size = big.max_decimal_digits) -> Fraction? {
  claim never panics except [cancel, "deep recursion"]

  if text.cut('/') is (top, some(bottom)) {
    numerator = try Integer.parse_decimal(top, max_digits)
    return Fraction.of_big(numerator, try Integer.parse_decimal(bottom, max_digits))
  }

  (whole, after_point) = text.cut('.')
  digits = after_point else ""

  // The denominator has one more digit than there are after the point.
  if digits.size >= max_digits or not digits.bytes.all(byte => byte.is_digit()) { return none }
  numerator = try Integer.parse_decimal("{whole}{digits}", max_digits)
  Fraction.of_big(numerator, power_of_ten(digits.size))
}

fn power_of_ten(exponent: Size) -> Integer { Integer.from_int(10).pow(exponent) }

// Prints exactly, as "3" or "-22/7".
Fraction is Shown {
  fn text(self) -> Text {
    if @denominator.to_int() == 1 { "{@numerator}" } else { "{@numerator}/{@denominator}" }
  }
}

pub Fraction is FromText {
  misfit = `must be a number such as "2.5" or "22/7", of up to 5,000 digits`

  fn read(text: Str) -> Fraction? { Fraction.parse(text) }

  fn read_saved(text: Str) -> Fraction? { Fraction.parse(text, max_digits: text.size) }
}

// Returns the nearest float, for display, or none if that would be infinite.
pub fn Fraction.to_float(self) -> F64? { @numerator.divide_to_float(@denominator) }
