// Divides a line into one connected piece per claimant, by Even-Paz halving. By their own values,
// everyone gets at least an equal fraction of the whole.
//
// Call `divide` if you have each claimant's values as a `Curve`, or start a `Division` to answer
// its questions one at a time. If cuts may only fall in some places, make `Slots` of those, and
// call `divide_in_slots` or `Division.in_slots`. To stop and go on later, see `record_to_json`,
// `record_from_json` and `Division.resume`.

pub module

part evenpaz_proofs

must only panic explicitly
must terminate

import big
import ./cutting/piece
import ./cutting/shares
import ./cutting/slots
import ./division
import ./numbers/fraction
import ./numbers/ratios
import ./numbers/span
import ./saving
import ./values/curve
import ./values/questions
import ./values/valuation

pub type Fraction = fraction.Fraction
pub type Span = span.Span

pub type Curve = curve.Curve
pub type Step = curve.Step
pub type CurveError = curve.CurveError

pub type Slots = slots.Slots
pub type SlotError = slots.SlotError
pub type Listed = slots.Listed
pub type Shortage = slots.Shortage

pub type Division = division.Division
pub type DivideError = division.DivideError
pub type Valuing = division.Valuing
pub type Count = shares.Count
pub type Question = questions.Question
pub type Ask = questions.Ask
pub type Marking = questions.Marking
pub type Refusal = questions.Refusal
pub type Limits = questions.Limits

pub type Outcome = division.Outcome
pub type Piece = piece.Piece
pub type Exchange = questions.Exchange
pub type RecordError = saving.RecordError
pub type ResumeError = division.ResumeError
pub type EntryFault = division.EntryFault

// These are only for claims.
pub type Ratio = ratios.Ratio
pub type Sample = valuation.Sample
pub type Statement = valuation.Statement
pub type Valuation = valuation.Valuation

// Divides the stretch among claimants whose values are these curves. A claimant's number is the
// position of their curve. With a `wanted_length`, cuts move later to bring short pieces up to it,
// as far as that's sure to leave everyone their share. So a piece can still be shorter.
pub fn divide(
  stretch: Span,
  curves: [Curve],
  valuing: Valuing = :own_piece,
  wanted_length: Fraction? = none,
) -> Outcome fails DivideError {
  claim fails == are_unfit(stretch, curves)
  claim (fails :no_claimants) == curves.is_empty()
  claim if fails :curve_too_short(blamed) {
    curves.get(blamed) is some(own) and not own.span.contains(stretch)
  }

  claim if succeeds {
    result.stretch == stretch and result.slots is none and result.pieces.size == curves.size
  }

  claim if succeeds { (result.worths is none) == (valuing == :own_piece) }
  claim if succeeds {
    reports_the_curves(result, curves) and are_truthful(curves, result.record)
  }

  claim never panics except [fraction.cancel, "deep recursion"]
  claim terminates

  check_curves(stretch, curves)
  outcome_by_curves(Division.new(stretch, curves.size, valuing, wanted_length), curves)
}

// Divides the slots' stretch as `divide` does, but in whole slots. That can leave a claimant short
// of their share, so see each piece's `shortfall`.
pub fn divide_in_slots(slots: Slots, curves: [Curve], valuing: Valuing = :own_piece) -> Outcome
    fails DivideError | SlotError {
  claim fails == (are_unfit(slots.stretch, curves) or slots.size() < curves.size)
  claim (fails :no_claimants) == curves.is_empty()
  claim if fails :curve_too_short(blamed) {
    curves.get(blamed) is some(own) and not own.span.contains(slots.stretch)
  }

  claim if fails :too_few_slots(counts) {
    counts.slots == slots.size() and counts.claimants == curves.size
  }

  claim if succeeds { result.stretch == slots.stretch and result.slots == slots }
  claim if succeeds { (result.worths is none) == (valuing == :own_piece) }
  claim if succeeds {
    reports_the_curves(result, curves) and are_truthful(curves, result.record)
  }

  claim never panics except [fraction.cancel, "deep recursion"]
  claim terminates

  check_curves(slots.stretch, curves)
  outcome_by_curves(Division.in_slots(slots, curves.size, valuing), curves)
}

// Writes the record of a Division or an Outcome as JSON, with its questions.
pub fn record_to_json(record: [Exchange]) -> Text { saving.to_json(record) }

// Reads what `record_to_json` wrote. It's `Division.resume` that judges the answers.
//
// Long numbers are slow to read, so one with more than `max_digits` above or below its line is
// refused. An honest record can have those. For one that you trust, pass the text's size.
pub fn record_from_json(text: [u8], max_digits: Size = big.max_decimal_digits) -> List<Exchange>
    fails RecordError {
  claim never panics except [fraction.cancel, "deep recursion"]
  claim terminates

  saving.from_json(text, max_digits)
}

// There are no curves, or one doesn't cover the stretch.
pub spec fn are_unfit(stretch: Span, curves: [Curve]) -> Bool {
  curves.is_empty() or curves.any(each => not each.span.contains(stretch))
}

// The worths that it reports, by which an Outcome is fair, are those of the claimants' curves.
pub spec fn reports_the_curves(outcome: Outcome, curves: [Curve]) -> Bool {
  outcome.pieces.size == curves.size
    and (every owned in outcome.pieces {
      curves.get(owned.claimant) is some(own)
        and owned.worth.value() == own.worth_between(owned.span.start, owned.span.end)
        and owned.whole.value() == own.worth_between(outcome.stretch.start, outcome.stretch.end)
    })
    and if outcome.worths is some(rows) {
      every claimant, own in curves {
        every i, owned in outcome.pieces {
          rows[claimant][i].value() == own.worth_between(owned.span.start, owned.span.end)
        }
      }
    } else {
      true
    }
}

// Every answer in the record is true of its claimant's curve.
pub spec fn are_truthful(curves: [Curve], record: [Exchange]) -> Bool {
  every claimant, own in curves {
    Valuation.stepped(own).explains(questions.said_by(record, claimant))
  }
}

fn check_curves(stretch: Span, curves: [Curve]) fails DivideError {
  claim fails == are_unfit(stretch, curves)
  claim (fails :no_claimants) == curves.is_empty()
  claim if fails :curve_too_short(blamed) {
    curves.get(blamed) is some(own) and not own.span.contains(stretch)
  }

  claim if succeeds {
    every own in curves { own.span.contains(stretch) }
  }

  if curves.is_empty() { fail :no_claimants }
  for claimant, each in curves {
    if not each.span.covers(stretch) { fail :curve_too_short(claimant) }
  }
}

fn outcome_by_curves(take asking: Division, curves: [Curve]) -> Outcome {
  proved require asking.claimants == curves.size and asking.record.is_empty()
  proved require every own in curves { own.span.contains(asking.stretch) }
  claim result.stretch == old asking.stretch and result.slots == old asking.slots
  claim (result.worths is none) == (old asking.valuing == :own_piece)
  claim reports_the_curves(result, curves) and are_truthful(curves, result.record)

  answer_by_curves(edit asking, curves)
  outcome = asking.outcome() else never
  proof worths_are_the_curves(outcome, curves)
  outcome
}

fn answer_by_curves(edit asking: Division, curves: [Curve]) {
  proved require asking.claimants == curves.size and asking.record.is_empty()
  proved require every own in curves { own.span.contains(asking.stretch) }
  claim asking.is_finished() and are_truthful(curves, asking.record)
  claim asking.stretch == old asking.stretch
    and asking.slots == old asking.slots
    and asking.claimants == curves.size
    and asking.valuing == old asking.valuing

  while asking.question() is some(question) {
    invariant are_truthful(curves, asking.record)
    decreases asking.steps_left()

    own = curves[question.claimant]
    proof valuation.stepped_has_curves_worths(own)
    answer = own.answer(question.ask) else never
    proof stay_truthful(curves, asking.record, Exchange { question, answer })
    asking.answer(answer) catch _ { never }
  }
}
