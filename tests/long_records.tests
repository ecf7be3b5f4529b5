// Records whose numbers pass the default limit on digits.
import evenpaz {
  Curve, Division, Exchange, Fraction, Marking, Question, Span, Step, record_from_json,
  record_to_json,
}
import ./helpers { between, flat, number, ratio }

test "a year of hours with unlike denominators is saved, read back and resumed" {
  set_time_limit(120s)
  var curves = List<Curve>()
  for claimant in 0..3 {
    steps = List.filled_by(8_760, i => Step {
      until: number(i + 1),
      rate: ratio(1, 10_000 + 5_000 * claimant + i),
    })

    curves.push(Curve.new(number(0), steps))
  }

  outcome = evenpaz.divide(between(0, 8_760), curves)
  expect outcome.record.size == 11
  expect outcome.record.map(exchange => "{exchange.answer.denominator}".size).max() == 11_145

  text = record_to_json(outcome.record)
  expect record_from_json(text) fails :too_many_digits(5_000)
  record = record_from_json(text, max_digits: 20_000)
  expect record == outcome.record

  var division = Division.new(between(0, 8_760), 3)
  division.resume(record)
  expect division.outcome()?.pieces == outcome.pieces
}

// An entry for each place where a number can be.
fn entries_with(long: Fraction) -> List<Exchange> {
  (short, zero) = (between(0, 1), number(0))
  span = Span.of(long, zero) else Span.of(zero, long) else panic("is 0")
  cases: List<(evenpaz.Ask, Fraction)> = [
    (:worth(short), long),
    (:worth(span), zero),
    (:mark(Marking { part: short, worth: zero }), long),
    (:mark(Marking { part: span, worth: zero }), zero),
    (:mark(Marking { part: short, worth: long }), zero),
  ]

  cases.map(((ask, answer)) => Exchange { question: Question { claimant: 0, ask }, answer })
}

// Numbers of either sign, with this many digits above or below the line.
fn numbers_of(digits: Int) -> List<Fraction> {
  nines = "9".repeat(digits)
  ["{nines}", "-{nines}/2", "2/{nines}", "-2/{nines}"].map(
    text => Fraction.parse(text, max_digits: digits) else panic("wasn't read")
  )
}

type Excess = Int where 1 <= it <= 3_000

test "a number that's past the limit reads back, wherever it is in a trusted record" (
  excess: Excess,
) {
  set_time_limit(120s)
  digits = 5_000 + excess
  for entry in numbers_of(digits).flat_map(entries_with) {
    text = record_to_json([entry])
    expect record_from_json(text, max_digits: digits) == [entry]
    expect record_from_json(text, max_digits: digits - 1) fails :too_many_digits(limit)
      and limit == digits - 1
  }
}

test "the default limit is 5,000 digits" {
  longest = numbers_of(5_000).flat_map(entries_with)
  expect record_from_json(record_to_json(longest)) == longest
  for entry in numbers_of(5_001).flat_map(entries_with) {
    expect record_from_json(record_to_json([entry])) fails :too_many_digits(5_000)
  }
}

test "a long word isn't called too many digits" {
  text = record_to_json(entries_with(number(7))).replace("7", "x".repeat(6_000))
  expect record_from_json(text) fails :not_a_record(_)
}

test "a mark that's within the limit can push another claimant's answer past it" {
  mark = Fraction.parse("1/{"9".repeat(5_000)}") else panic("wasn't read")
  var division = Division.new(between(0, 12), 2)
  for answer in [number(12), number(12), mark, number(6)] { division.answer(answer) }
  question = division.question() else panic("is finished")
  worth = flat(12).answer(question.ask) else panic("has no answer")
  expect "{worth.numerator}".size == 5_002 and Fraction.parse("{worth}") is none
}
