// Records whose numbers pass the default limit on digits.
import evenpaz { Curve, Division, Exchange, Step, record_from_json, record_to_json }
import ./helpers { between, number, ratio }

// There's no way yet to say that a record is trusted.
fn read_trusted(text: Str) -> List<Exchange> { record_from_json(text) }

test "a year of hours with unlike denominators is saved, read back and resumed" {
  set_time_limit(120s)
  var curves = List<Curve>()
  for claimant in 0..3 {
    steps = List.filled_by(8_760, i => Step {
      until: number(i + 1),
      rate: ratio(1, 10_000 + 5_000 * claimant + i),
    })

    curves.push(Curve.new(number(0), steps))
  }

  outcome = evenpaz.divide(between(0, 8_760), curves)
  expect outcome.record.size == 11
  expect outcome.record.map(exchange => "{exchange.answer.denominator}".size).max() == 11_145

  text = record_to_json(outcome.record)
  record = read_trusted(text)
  expect record == outcome.record

  var division = Division.new(between(0, 8_760), 3)
  division.resume(record)
  expect division.outcome()?.pieces == outcome.pieces
}
