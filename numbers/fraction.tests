import bytes { Bytes }
import json { Json }
import ../tests/helpers { ratio }

expect ratio(6, -4) == ratio(-3, 2)
expect ratio(0, -7) == Fraction.from_int(0)
expect ratio(Int.min_value(), Int.min_value()) == Fraction.from_int(1)
expect Fraction.of(1, 0) is none
expect ratio(1, 2).div(ratio(0, 1)) is none

type Top = Int where -30_000 <= it <= 30_000
type Bottom = Int where 1 <= it <= 30_000

fn expect_school_rules(a: Top, b: Bottom, c: Top, d: Bottom) {
  (x, y) = (ratio(a, b), ratio(c, d))
  expect x.numerator.to_int() == a / a.gcd(b) and x.denominator.to_int() == b / a.gcd(b)
  expect x.add(y) == ratio(a * d + c * b, b * d)
  expect x.sub(y) == ratio(a * d - c * b, b * d)
  expect x.mul(y) == ratio(a * c, b * d)
  expect x.div(y) == Fraction.of(a * d, b * c)
  expect x.compare(y) == (a * d - c * b).sign()
}

test "arithmetic follows the school rules, in lowest terms" (a: Top, b: Bottom, c: Top, d: Bottom) {
  expect_school_rules(a, b, c, d)
}

test "a fraction is rounded down and up as an Int's division is" {
  (top, bottom) = (each(-7..=7), each(1..=3))
  expect ratio(top, bottom).floor().to_int() == top.floor_div(bottom)
  expect ratio(top, bottom).ceiling().to_int() == top.ceil_div(bottom)
}

// Drawn numbers seldom share a factor more than once.
test "a factor cancels however often it's in each of the four parts" {
  (tops, bottoms) = ([-12, -1, 0, 1, 2, 3, 4, 5, 9, 35], [1, 2, 3, 4, 8, 9, 12, 36])
  (a, b) = (tops[each(0..tops.size)], bottoms[each(0..bottoms.size)])
  for c in tops {
    for d in bottoms { expect_school_rules(a, b, c, d) }
  }
}

test "nothing is lost beyond 64 bits" (a: Int, b: Int) {
  tiny = ratio(1, Int.max_value()).mul(ratio(1, Int.max_value() - 1))
  x = Fraction.from_int(a).mul(Fraction.from_int(b))
  expect x.is_less(x.add(tiny))
  expect x.add(tiny).sub(x) == tiny
}

expect "{ratio(-44, 14)} {ratio(6, 2)} {ratio(0, 5)}" == "-22/7 3 0"
expect Fraction.parse("-0.25") == ratio(-1, 4)
expect Fraction.parse(".5") == ratio(1, 2)
expect Fraction.parse("+10/4") == ratio(5, 2)
expect ratio(1, 8).to_float() == 0.125

test "text that isn't a number isn't read" {
  text = each("", ".", "-", "1/0", "1/", "/2", "1/2/3", "1.2.3", ".-5", "1.5/2", " 1", "1e3")
  expect Fraction.parse(text) is none
}

test "what's printed reads back" (top: Int, bottom: Int) {
  x = Fraction.of(top, bottom) else return
  expect Fraction.parse("{x}") == x
}

test "a number of 6,000 digits is read on request, but is too large for a float" {
  huge = Fraction.parse("9".repeat(6_000), max_digits: 6_000) else panic("wasn't read")
  expect "{huge}" == "9".repeat(6_000)
  expect huge.to_float() is none
}

// A caller's own record, which a format reads without the caller ever seeing the number's text.
data Reply { answer: Fraction }

Reply is Json, Bytes

test "an answer of 200,000 digits isn't read from JSON" {
  body = "\{\"answer\": \"{"7".repeat(100_000)}/{"3".repeat(100_000)}\"}"
  is_read = json.try_decode<Reply>(body) is not none
  expect not is_read
}

test "however it's written and read, a number has up to 5,000 digits above and below its line" {
  size = each(3, 5_000, 5_001, 9_000)
  (all, fewer) = ("7".repeat(size), "7".repeat(size - 1))
  text =
    each("", "-") + [all, "{all}/3", "3/{all}", "{fewer}.7", "0.{fewer}", ".{fewer}"][each(0..6)]

  parsed = Fraction.parse(text)
  expect (parsed is not none) == (size <= 5_000)
  expect json.try_decode<Reply>("\{\"answer\": \"{text}\"}")?.answer == parsed

  // An answer that was let in can't spoil a saved record.
  reply = Reply { answer: parsed else return }
  expect json.try_decode<Reply>(json.encode(reply)) == reply
}

test "a number of any length reads back from bytes" {
  answer = Fraction.of_big(Integer.from_int(7).pow(9_000), Integer.from_int(3).pow(20_000))
  reply = Reply { answer: answer else panic("divides by 0") }
  expect bytes.try_decode<Reply>(bytes.encode(reply)) == reply
}

// big's gcd isn't proved. Powers of 2 and 3 share no factor, so these are the lowest terms.
test "a common factor of any length cancels exactly" {
  (size, common) = (each(1, 63, 64, 200, 9_000), Integer.from_int(210).pow(each(0, 9, 40, 3_000)))
  (top, bottom) = (Integer.from_int(-2).pow(size), Integer.from_int(3).pow(size))
  expect Fraction.of_big(top.mul(common), bottom.mul(common)) is some(x)
    and x.numerator == top
    and x.denominator == bottom
}
