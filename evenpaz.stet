// Divides a line into one connected piece per claimant, by Even-Paz halving. By their own values,
// everyone gets at least an equal fraction of the whole.
//
// Call `divide` if you have each claimant's values as a `Curve`, or start a `Division` to answer
// its questions one at a time.

pub module

import ./cutting/piece
import ./cutting/shares
import ./division
import ./numbers/fraction
import ./numbers/span
import ./values/curve
import ./values/questions
import ./numbers/ratios
import ./values/valuation

pub type Fraction = fraction.Fraction
pub type Span = span.Span

pub type Curve = curve.Curve
pub type Step = curve.Step
pub type CurveError = curve.CurveError

pub type Division = division.Division
pub type Valuing = division.Valuing
pub type Count = shares.Count
pub type Question = questions.Question
pub type Ask = questions.Ask
pub type Marking = questions.Marking
pub type Refusal = questions.Refusal
pub type Limits = questions.Limits

pub type Outcome = division.Outcome
pub type Piece = piece.Piece
pub type Exchange = questions.Exchange

// These are only for claims.
pub type Ratio = ratios.Ratio
pub type Statement = valuation.Statement

pub type DivideError =
  | no_claimants
  // This claimant's curve leaves out some of the stretch. To guess that it's worthless to them
  // could cost them their share.
  | curve_too_short(Size)

DivideError is Shown {
  fn text(self) -> Text {
    match self {
      :no_claimants => "there's nobody to divide the stretch among"
      :curve_too_short(claimant) => "claimant {claimant}'s curve doesn't cover the stretch"
    }
  }
}

// Divides the stretch among claimants whose values are these curves. A claimant's number is the
// position of their curve.
pub fn divide(stretch: Span, curves: [Curve], valuing: Valuing = :own_piece) -> Outcome
    fails DivideError {
  claim fails == (curves.is_empty() or curves.any(each => not each.span.contains(stretch)))
  claim if succeeds {
    result.stretch == stretch and result.pieces.size == curves.size
  }

  claim terminates

  if curves.is_empty() { fail :no_claimants }
  for claimant, each in curves {
    if not each.span.covers(stretch) { fail :curve_too_short(claimant) }
  }

  var asking = Division.new(stretch, curves.size, valuing)
  while asking.question() is some(question) {
    decreases asking.steps_left()

    answer = curves[question.claimant].answer(question.ask) else panic("a mark is within its part")
    asking.answer(answer) catch _ { panic("a curve's answers agree with each other") }
  }

  outcome = asking.outcome() else panic("there's no question left")
  check_worths(outcome, curves)
  outcome
}

// An Outcome is proved fair by the worths that it reports. This checks that they're the curves'.
fn check_worths(outcome: Outcome, curves: [Curve]) {
  for owned in outcome.pieces {
    values = curves[owned.claimant]
    if owned.worth != values.worth(owned.span) or owned.whole != values.worth(outcome.stretch) {
      panic("a piece's worth isn't what its claimant's curve says")
    }
  }
}
