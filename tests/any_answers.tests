// Claimants answer as they please, and the model judges what the division does with each answer.
import evenpaz { Division, Exchange, Fraction, Limits, Outcome, Question, Refusal, Slots, Valuing }
import random
import ./answers_model { possible_worths }
import ./drawing { Claimants, SpareSlots }
import ./helpers { between, number, ratio }
import ./wanted_model { Quarters, expect_widened }

const stretch = between(0, 6)

// Tries an answer, and expects it to be refused exactly if the model finds a contradiction.
fn try_answer(edit division: Division, question: Question, answer: Fraction) -> Refusal? {
  before = copy division.record
  after = before + [Exchange { question, answer }]
  is_possible = possible_worths(after, question.claimant, stretch) is not none
  division.answer(answer) catch refusal {
    expect not is_possible
    expect division.record == before and division.question() == question
    return refusal
  }

  expect is_possible and division.record == after
  none
}

// Guesses once, and if that's refused, gives an answer that the refusal allows. Guesses are often
// at a limit or equal to someone else's, and a few are outside the stretch.
fn answer_somehow(edit division: Division, question: Question, edit rng: random.Rng) {
  limits = if question.ask is :worth(span) {
    possible_worths(division.record, question.claimant, span)
  } else {
    none
  }

  // Nobody is asked what they've already implied.
  if limits is some(known) { expect known.least != known.most }

  earlier = division.record.map(exchange => exchange.answer)
  guess = if rng.below(3) == 0 and rng.choice(earlier) is some(same) {
    copy same
  } else {
    ratio(rng.below(15) - 1, 2)
  }

  refusal = try_answer(edit division, question, guess) else return
  allowed = match refusal {
    :negative_worth => number(0)
    :worth_outside(told) => {
      expect told == limits
      told.least.add(told.most.sub(told.least).mul(ratio(rng.below(3), 2)))
    }
    :mark_outside(span) => {
      expect try_answer(edit division, question, span.start) is not none
      expect try_answer(edit division, question, span.end) is not none
      span.start.add(span.length().mul(ratio(1 + 499 * rng.below(3), 1_000)))
    }
    :finished => panic("a question was open")
  }

  expect try_answer(edit division, question, allowed) is none
}

fn exactly(worth: Fraction) -> Limits { Limits { least: worth, most: worth } }

// However the gaps in their answers are filled, each claimant's piece is worth what's reported.
fn expect_fair_by_record(outcome: Outcome, claimants: Int) {
  expect outcome.pieces.size == claimants
  for piece in outcome.pieces {
    expect possible_worths(outcome.record, piece.claimant, piece.span) == exactly(piece.worth)
    expect possible_worths(outcome.record, piece.claimant, stretch) == exactly(piece.whole)
    missing = piece.whole.mul(ratio(1, claimants)).sub(piece.worth)
    expect piece.shortfall == if missing.is_negative() { number(0) } else { missing }
    if outcome.slots is none {
      expect not piece.worth.mul(number(claimants)).is_less(piece.whole)
    }
  }
}

// Given the same answers, a new division asks the same questions, and gives the same pieces.
fn expect_same_again(outcome: Outcome, take again: Division) {
  for exchange in outcome.record {
    expect again.question() == exchange.question
    again.answer(exchange.answer)
  }

  expect again.outcome()?.pieces == outcome.pieces
}

// Answers all of a new division's questions, and has the model judge each step and the outcome.
fn judged_outcome(start: Division, seed: u64) -> Outcome {
  (claimants, valuing) = (start.claimants, start.valuing)
  var division = copy start, rng = random.new(seed)
  while division.question() is some(question) { answer_somehow(edit division, question, edit rng) }
  outcome = division.outcome() else panic("isn't finished")
  expect_fair_by_record(outcome, claimants)
  expect_same_again(outcome, start)
  expect outcome.worths?.size == if valuing == :every_piece { some(claimants) } else { none }
  for claimant, row in outcome.worths else [] {
    expect row.map(worth => some(exactly(worth)))
      == outcome.pieces.map(piece => possible_worths(outcome.record, claimant, piece.span))
  }

  outcome
}

test "just the contradictions are refused, and the rest lead to fair pieces" (
  claimants: Claimants,
  valuing: Valuing,
  seed: u64,
) {
  set_time_limit(120s)
  expect judged_outcome(Division.new(stretch, claimants, valuing), seed).slots is none
}

test "in slots too, just the contradictions are refused, and every cut is on a boundary" (
  claimants: Claimants,
  spare: SpareSlots,
  valuing: Valuing,
  seed: u64,
) {
  set_time_limit(120s)
  count = claimants + spare
  slots = Slots.of_length(stretch, ratio(6, count))
  outcome = judged_outcome(Division.in_slots(slots, claimants, valuing), seed)
  boundaries = List.filled_by(count + 1, i => ratio(6 * i, count))
  expect outcome.pieces.all(piece => boundaries.has(piece.span.end))
}

test "with a wanted length too, just the contradictions are refused, and the pieces are fair" (
  claimants: Claimants,
  quarters: Quarters,
  valuing: Valuing,
  seed: u64,
) {
  set_time_limit(120s)
  wanted = ratio(6 * quarters, 4 * claimants)
  expect_widened(judged_outcome(Division.new(stretch, claimants, valuing, wanted), seed), wanted)
}
