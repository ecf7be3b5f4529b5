import ../tests/drawing { Rate, even_steps }
import ../tests/helpers { between, number, plain_worth, ratio }

expect Curve.of_ints(0, []) fails :no_steps
expect Curve.of_ints(5, [(5, 1)]) fails :out_of_order(0)
expect Curve.of_ints(0, [(4, 1), (3, 1)]) fails :out_of_order(1)
expect Curve.of_ints(0, [(4, 1), (5, -1)]) fails :negative_rate(1)
expect Span.of_ints(3, 3) is none and Span.of_ints(3, 2) is none

test "a curve with a worthless middle" {
  curve = Curve.of_ints(-2, [(0, 3), (4, 0), (6, 2)])
  expect curve.span == between(-2, 6)
  expect curve.worth(between(-1, 5)) == number(5)
  expect curve.worth(between(-9, 9)) == number(10)
  expect curve.mark(number(-2), number(1)) == ratio(-5, 3)
  expect curve.mark(number(-2), number(6)) == number(0)
  expect curve.mark(number(1), number(0)) == number(1)
  expect curve.mark(number(1), number(4)) == number(6)
  expect curve.mark(number(1), number(5)) is none
  expect curve.mark(number(1), number(-1)) is none
}

// A number of sevenths, which reaches past both ends of a curve from 0 to 6.
type Sevenths = Int where -7 <= it <= 49

test "a span's worth matches the plain model" (rates: List<Rate>, start: Sevenths, end: Sevenths) {
  span = Span.of(ratio(min(start, end), 7), ratio(max(start, end), 7)) else return
  steps = even_steps(rates, 6)
  expect Curve.new(number(0), steps).worth(span) == plain_worth(steps, span)
}

type Thirds = Int where 1 <= it <= 30

test "a mark is the first place with that worth" (rates: List<Rate>, from: Sevenths, n: Thirds) {
  (steps, start, worth) = (even_steps(rates, 6), ratio(from, 7), ratio(n, 3))
  mark = Curve.new(number(0), steps).mark(start, worth) else {
    expect Span.of(start, number(8)) is some(rest) and plain_worth(steps, rest).is_less(worth)
    return
  }

  expect Span.of(start, mark) is some(span) and plain_worth(steps, span) == worth
  just_before = mark.sub(ratio(1, 1_000_000))
  expect Span.of(start, just_before) is some(span) and plain_worth(steps, span).is_less(worth)
}
