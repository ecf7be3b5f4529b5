// Divides a line into one connected piece per claimant, by Even-Paz halving. By their own values,
// everyone gets at least an equal fraction of the whole.

pub module

import ./cutting/piece
import ./cutting/shares
import ./division
import ./numbers/fraction
import ./numbers/span
import ./values/curve
import ./values/questions

pub type Fraction = fraction.Fraction
pub type Span = span.Span
pub type Curve = curve.Curve
pub type Step = curve.Step
pub type CurveError = curve.CurveError
pub type Question = questions.Question
pub type Ask = questions.Ask
pub type Marking = questions.Marking
pub type Refusal = questions.Refusal
pub type Limits = questions.Limits
pub type Exchange = questions.Exchange
pub type Count = shares.Count
pub type Piece = piece.Piece
pub type Division = division.Division
pub type Outcome = division.Outcome
