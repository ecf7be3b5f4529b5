// Judges each cut of a division with a wanted length by the rules in NOTES.md, from its record
// alone.
import evenpaz { Curve, Exchange, Fraction, Outcome, Piece, Span }
import random
import ./answers_model { possible_worths }
import ./drawing { Claimants }
import ./helpers { between, expect_few_questions, number, ratio, span_of }

fn least_worth(record: [Exchange], owner: Piece, part: Span) -> Fraction {
  possible_worths(record, owner.claimant, part)?.least else panic("has no limit")
}

// Checks the cut of the part that became these pieces, and then the cuts on each side of it.
fn expect_cuts(outcome: Outcome, pieces: [Piece], wanted: Fraction) {
  if pieces.size == 1 { return }

  part = span_of(pieces[0].span.start, pieces[pieces.size - 1].span.end)
  (left, right) = (pieces.size - pieces.size / 2, pieces.size / 2)
  portion = ratio(left, pieces.size)
  var marks = List<Fraction>(), answered = outcome.pieces.size
  for owner in pieces {
    var mark = part.start.add(part.length().mul(portion))
    for i, exchange in outcome.record {
      :mark(marking) = exchange.question.ask else continue
      if exchange.question.claimant != owner.claimant or marking.part != part { continue }
      expect marking.worth == least_worth(outcome.record[..i], owner, part).mul(portion)
      (mark, answered) = (exchange.answer, max(answered, i + 1))
    }

    marks.push(mark)
  }

  marks[..left].sort_with((a, b) => a.is_less(b))
  last_left = marks[left - 1]
  expect marks[left..].all(mark => not mark.is_less(last_left))

  lacking = wanted.mul(number(left)).sub(last_left.sub(part.start))
  spare = part.end.sub(last_left).sub(wanted.mul(number(right)))
  lesser = if spare.is_less(lacking) { spare } else { lacking }
  called_for = if lesser.is_negative() { last_left } else { last_left.add(lesser) }
  cut = pieces[left].span.start
  expect not cut.is_less(last_left) and not called_for.is_less(cut)

  // The cut is safe, and it only stops early if a hair further wouldn't be.
  (record, shares) = (outcome.record[..answered], ratio(right, outcome.pieces.size))
  expect is_safe(record, pieces[left..], span_of(cut, part.end), shares)
  if cut != called_for {
    further = cut.add(called_for.sub(cut).mul(ratio(1, Int.max_value())))
    expect not is_safe(record, pieces[left..], span_of(further, part.end), shares)
  }

  expect_cuts(outcome, pieces[..left], wanted)
  expect_cuts(outcome, pieces[left..], wanted)
}

// The record shows that `side` has at least this portion of each of these claimants' wholes.
fn is_safe(record: [Exchange], owners: [Piece], side: Span, portion: Fraction) -> Bool {
  owners.all(owner => not least_worth(record, owner, side).is_less(owner.whole.mul(portion)))
}

pub fn expect_widened(outcome: Outcome, wanted: Fraction) {
  expect_cuts(outcome, outcome.pieces, wanted)
  expect_few_questions(outcome)
}

// A curve from -20 to 50 with one sharp peak, and often no worth anywhere else.
fn draw_peak(edit rng: random.Rng) -> Curve {
  (start, elsewhere) = (rng.below(50) - 12, rng.below(3) / 2)
  Curve.of_ints(-20, [(start, elsewhere), (start + 1 + rng.below(9), 30), (50, elsewhere)])
}

// A wanted length, in quarters of the length that everyone could have.
pub type Quarters = Int where -1 <= it <= 7

test "curves with peaks are cut as the rules say, and valued as they're cut" (
  claimants: Claimants,
  quarters: Quarters,
  seed: u64,
) {
  set_time_limit(120s)
  var rng = random.new(seed), curves = List<Curve>()
  for _ in 0..claimants { curves.push(draw_peak(edit rng)) }
  wanted = ratio(50 * quarters, 4 * claimants)
  outcome = evenpaz.divide(between(-10, 40), curves, wanted_length: wanted)
  expect_widened(outcome, wanted)
  for piece in outcome.pieces {
    own = curves[piece.claimant]
    expect piece.worth == own.worth(piece.span)
    expect not piece.worth.mul(number(claimants)).is_less(own.worth(outcome.stretch))
  }

  full = evenpaz.divide(outcome.stretch, curves, :every_piece, wanted)
  expect full.pieces == outcome.pieces
  expect full.worths == curves.map(own => full.pieces.map(piece => own.worth(piece.span)))
  if quarters <= 0 {
    plain = evenpaz.divide(outcome.stretch, curves)
    expect outcome.record == plain.record and outcome.pieces == plain.pieces
  }
}
