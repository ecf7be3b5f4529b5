// A division is resumed from a record, which may not be its own.
import evenpaz { Division, Exchange }
import ./helpers { between, number, ratio }

// This is how README.md says to resume.
fn resume(edit division: Division, record: [Exchange]) {
  for exchange in record { division.answer(exchange.answer) }
}

fn widening() -> Division { Division.new(between(0, 12), 2, wanted_length: ratio(11, 2)) }

fn widened_record() -> List<Exchange> {
  var division = widening()
  for answer in [10, 10, 4, 8, 5, 6] { division.answer(number(answer)) }
  division.record
}

test "if the wanted length is forgotten, claimant 0's answer isn't taken as claimant 1's" {
  var division = Division.new(between(0, 12), 2)
  expect resume(edit division, widened_record()[..5]) fails _
  expect division.record.is_empty()
}
