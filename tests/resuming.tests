// A division is resumed from a record, which may not be its own.
import evenpaz { Curve, Division, Exchange, Slots, Valuing }
import random
import ./helpers { Rate, between, even_steps, number, ratio }

// This is how README.md says to resume.
fn resume(edit division: Division, record: [Exchange]) {
  for exchange in record { division.answer(exchange.answer) }
}

fn widening() -> Division { Division.new(between(0, 12), 2, wanted_length: ratio(11, 2)) }

fn widened_record() -> List<Exchange> {
  var division = widening()
  for answer in [10, 10, 4, 8, 5, 6] { division.answer(number(answer)) }
  division.record
}

test "if the wanted length is forgotten, claimant 0's answer isn't taken as claimant 1's" {
  var division = Division.new(between(0, 12), 2)
  expect resume(edit division, widened_record()[..5]) fails _
  expect division.record.is_empty()
}

type Few = Int where 1 <= it <= 5
type Cuts = anywhere | widened(Few) | in_slots(Few)

// The arguments that a division is started with.
data Setup { claimants: Few, valuing: Valuing, cuts: Cuts, start: Rate }

fn Setup.division(self) -> Division {
  stretch = between(@start, 12)
  match @cuts {
    :anywhere => Division.new(stretch, @claimants, @valuing)
    :widened(length) => Division.new(stretch, @claimants, @valuing, number(length))
    :in_slots(thirds) =>
      Division.in_slots(Slots.of_length(stretch, ratio(thirds, 3)), @claimants, @valuing)
  }
}

// The record of a finished division, whose claimants answer by random curves.
fn Setup.record(self, seed: u64) -> List<Exchange> {
  var division = @division(), rng = random.new(seed), curves = List<Curve>()
  for _ in 0..@claimants {
    curves.push(
      Curve.new(number(0), even_steps(List.filled_by(rng.below(7), _ => Rate(rng.below(4))), 12))
    )
  }

  while division.question() is some(question) {
    division.answer(curves[question.claimant].answer(question.ask) else panic("has no answer"))
  }

  division.record
}

test "with any one argument changed, a record is taken just as it stands, or not at all" (
  setup: Setup,
  other: Setup,
  seed: u64,
) {
  record = setup.record(seed)
  mistakes = [
    Setup { ..setup, claimants: other.claimants },
    Setup { ..setup, valuing: other.valuing },
    Setup { ..setup, cuts: other.cuts },
    Setup { ..setup, start: other.start },
  ]

  for mistake in mistakes {
    for size in 0..=record.size {
      var division = mistake.division(), taken = size
      resume(edit division, record[..size]) catch _ { taken = 0 }
      expect division.record == record[..taken]
    }
  }
}
