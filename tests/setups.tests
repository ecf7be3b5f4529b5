// Divisions and their records, for the tests of saving and resuming.
import evenpaz { Curve, Division, Exchange, Slots, Valuing }
import random
import ./drawing { Rate, even_curve }
import ./helpers { between, number, ratio }

pub fn widening() -> Division { Division.new(between(0, 12), 2, wanted_length: ratio(11, 2)) }

// The record of a division that's given these answers.
pub fn record_of(take division: Division, answers: [Int]) -> List<Exchange> {
  for answer in answers { division.answer(number(answer)) }
  division.record
}

pub fn widened_record() -> List<Exchange> { record_of(widening(), [10, 10, 4, 8, 5, 6]) }

pub fn shore() -> Division { Division.new(between(0, 12), 2) }

pub fn shore_record() -> List<Exchange> { record_of(shore(), [10, 10, 4, 8, 7]) }

// These are few, since tests resume from every entry of a record.
pub type FewClaimants = Int where 1 <= it <= 5

pub type Start = Int where 0 <= it <= 3
pub type Length = Int where 1 <= it <= 5

// A slot's length is in thirds.
pub type Cuts = anywhere | widened(Length) | in_slots(Length)

// The arguments that a division is started with.
pub data Setup { claimants: FewClaimants, valuing: Valuing, cuts: Cuts, start: Start }

pub fn Setup.division(self) -> Division {
  stretch = between(@start, 12)
  match @cuts {
    :anywhere => Division.new(stretch, @claimants, @valuing)
    :widened(length) => Division.new(stretch, @claimants, @valuing, number(length))
    :in_slots(thirds) =>
      Division.in_slots(Slots.of_length(stretch, ratio(thirds, 3)), @claimants, @valuing)
  }
}

// The record of a finished division, whose claimants answer by random curves.
pub fn Setup.record(self, seed: u64) -> List<Exchange> {
  var division = @division(), rng = random.new(seed), curves = List<Curve>()
  for _ in 0..@claimants {
    curves.push(even_curve(List.filled_by(rng.below(7), _ => Rate(rng.below(4))), 12))
  }

  while division.question() is some(question) {
    division.answer(curves[question.claimant].answer(question.ask) else panic("has no answer"))
  }

  division.record
}
