import ./tests/drawing { Rate, even_curve, even_steps, rates_from_bits }
import ./tests/helpers {
  between, expect_few_questions, flat, number, plain_worth, ratio, summary, wholes,
}

expect divide(between(0, 1), []) fails :no_claimants
expect divide(between(0, 9), [flat(9), flat(8)]) fails :curve_too_short(1)
expect divide(between(0, 9), [flat(9, start: 1), flat(9)]) fails :curve_too_short(0)

test "a curve that divide refuses doesn't answer a division's first question either" {
  (stretch, short) = (between(0, 12), flat(2))
  expect divide(stretch, [short, flat(12)]) fails :curve_too_short(0)
  expect Division.new(stretch, 2).question() is some(first) and short.answer(first.ask) is none
}

test "claimants with the same values get exactly equal shares, in order" {
  outcome = divide(between(0, 1), List.filled(3, flat(1)))
  expect summary(outcome)
    == ["0: 0 to 1/3, worth 1/3", "1: 1/3 to 2/3, worth 1/3", "2: 2/3 to 1, worth 1/3"]
  expect wholes(outcome) == [1, 1, 1].map(number)
}

test "only the part of a curve that's over the stretch counts" {
  curves = [Curve.of_ints(-50, [(-4, 1_000), (0, 1), (4, 3), (50, 1_000)]), flat(4, start: -4)]
  outcome = divide(between(-4, 4), curves)
  expect summary(outcome) == ["1: -4 to 0, worth 4", "0: 0 to 4, worth 12"]
  expect wholes(outcome) == [8, 16].map(number)
}

test "everyone wants the same sliver, at the far end of what an Int holds" {
  (start, end) = (Int.min_value(), Int.max_value())
  outcome =
    divide(between(start, end), List.filled(7, Curve.of_ints(start, [(end - 1, 0), (end, end)])))
  expect outcome.pieces.all(owned => owned.worth == ratio(end, 7))
}

fn expect_fair(rates: [List<Rate>]) {
  (stretch, claimants) = (between(0, 6), rates.size)
  steps = rates.map(own => even_steps(own, 6))
  curves = rates.map(own => even_curve(own, 6))
  outcome = divide(stretch, curves)

  expect outcome.pieces.map(owned => Int(owned.claimant)).sorted()
    == List.filled_by(claimants, i => Int(i))
  var reached = number(0)
  for owned in outcome.pieces {
    expect owned.span.start == reached and reached.is_less(owned.span.end)
    reached = owned.span.end

    (worth, whole) =
      (plain_worth(steps[owned.claimant], owned.span), plain_worth(steps[owned.claimant], stretch))
    expect owned.worth == worth and owned.whole == whole
    expect not worth.mul(number(claimants)).is_less(whole)
  }

  expect reached == number(6)
  expect_few_questions(outcome)
}

test "every piece is valued by every curve, and the pieces stay the same" (
  first: List<Rate>,
  others: List<List<Rate>>,
) {
  rates = [first] + others
  steps = rates.map(own => even_steps(own, 6))
  curves = rates.map(own => even_curve(own, 6))
  (short, full) = (divide(between(0, 6), curves), divide(between(0, 6), curves, :every_piece))

  expect short.worths is none and full.pieces == short.pieces
  expect full.worths == steps.map(own => full.pieces.map(owned => plain_worth(own, owned.span)))
  expect full.record[..short.record.size] == short.record
  expect full.record.size <= short.record.size + curves.size * curves.size
}

test "any curves are divided fairly, in few questions" (
  first: List<Rate>,
  others: List<List<Rate>>,
) {
  expect_fair([first] + others)
}

test "every three claimants who each want some of three steps" {
  expect_fair([each(0..8), each(0..8), each(0..8)].map(rates_from_bits))
}

test "every number of claimants up to 40" {
  expect_fair(
    List.filled_by(each(1..=40), i => List.filled_by(2 + i % 5, j => Rate((i * j + i / 3) % 4)))
  )
}
