// A division in progress, which asks its questions one at a time and keeps the record. It goes
// through an opening, a halving and, with `:every_piece`, a survey.

part outcome, resuming

import ./cutting/group { most_steps_to_halve }
import ./cutting/halving { Halving }
import ./cutting/hearing {
  Hearing, goes_on_backing, silence_is_true_to_no_record, stays_true_to_record, turn_of,
}
import ./cutting/opening { Opening }
import ./cutting/piece { Piece, have_one_each, run_between }
import ./cutting/shares { Count }
import ./cutting/slots { SlotError, Slots, are_usable }
import ./cutting/valuers { no_valuer_is_short, non_valuers_have_one_slot, valuers_among }
import ./cutting/way { Way }
import ./numbers/fraction { Fraction }
import ./numbers/span { Span }
import ./survey { Survey, most_steps_to_survey }
import ./values/questions { Exchange, Question, Refusal, said_by }
import ./values/valuation { are_consistent, implies, is_worth }

// Which pieces each claimant values. `every_piece` adds up to n × n questions for n claimants.
pub type Valuing = own_piece | every_piece

pub type DivideError =
  | no_claimants
  // This claimant's curve leaves out some of the stretch. To guess that it's worthless to them
  // could cost them their share.
  | curve_too_short(Size)

DivideError is Shown {
  fn text(self) -> Text {
    match self {
      :no_claimants => "there's nobody to divide the stretch among"
      :curve_too_short(claimant) => "claimant {claimant}'s curve doesn't cover the stretch"
    }
  }
}

type Stage = opening(Opening) | halving(Halving) | survey(Halving, Survey)

pub type Division {
  pub readonly stretch: Span,
  pub readonly slots: Slots?,
  pub readonly claimants: Count,
  pub readonly valuing: Valuing,
  pub readonly wanted_length: Fraction?,
  pub readonly record: List<Exchange>,
  stage: Stage,
}
  claim @stage.is_for(@stretch, @claimants, @valuing) and @stage.hearing().way.slots() == @slots
  // What the stage works from is just what's in the record.
  claim @stage.hearing().is_true_to(@record)

spec fn Stage.is_for(self, stretch: Span, claimants: Int, valuing: Valuing) -> Bool {
  @hearing().stretch == stretch and @hearing().said.size == claimants and match self {
    :opening(_) => true
    :halving(halving) =>
      halving.is_at_rest() and (valuing == :own_piece or not halving.is_finished())
    :survey(halving, survey) => valuing == :every_piece
      and halving.is_finished()
      and halving.stretch == stretch
      and halving.way == survey.hearing.way
      and survey.spans == halving.pieces.map(piece => piece.span)
      and every piece in halving.pieces { survey.hearing.backs(piece) }
  }
}

spec fn Stage.hearing(self) -> Hearing {
  match self {
    :opening(opening) => opening.hearing
    :halving(halving) => halving.hearing
    :survey(_, survey) => survey.hearing
  }
}

// Starts to divide the stretch among claimants who are numbered from 0. With a `wanted_length`,
// cuts move later to bring short pieces up to it, as far as that's sure to leave everyone their
// share. So a piece can still be shorter. It fails if there are no claimants.
pub fn Division.new(
  stretch: Span,
  claimants: Int,
  valuing: Valuing = :own_piece,
  wanted_length: Fraction? = none,
) -> Division fails DivideError {
  claim if claimants <= 0 { fails :no_claimants } else { succeeds }
  claim if succeeds {
    result.stretch == stretch
      and result.claimants == claimants
      and result.valuing == valuing
      and result.record.is_empty()
      and result.slots is none
      and result.wanted_length == wanted_length
  }

  claim never panics

  if claimants <= 0 { fail :no_claimants }
  way: Way = if wanted_length is some(length) { :widened(length) } else { :at_marks }
  Division.start(stretch, claimants, valuing, way)
}

// Starts to divide the slots' stretch in whole slots. It fails if there are no claimants, or fewer
// slots than claimants.
pub fn Division.in_slots(slots: Slots, claimants: Int, valuing: Valuing = :own_piece) -> Division
    fails DivideError | SlotError {
  claim fails == (claimants <= 0 or slots.size() < claimants)
  claim if claimants <= 0 { fails :no_claimants }
  claim if slots.size() < claimants {
    fails :too_few_slots(counts) and counts.slots == slots.size() and counts.claimants == claimants
  }

  claim if succeeds {
    result.stretch == slots.stretch
      and result.slots == slots
      and result.claimants == claimants
      and result.valuing == valuing
      and result.record.is_empty()
  }

  claim never panics

  if claimants <= 0 { fail DivideError.no_claimants }
  slots.check_room(claimants)
  Division.start(slots.stretch, claimants, valuing, :in_slots(slots))
}

fn Division.start(stretch: Span, claimants: Count, valuing: Valuing, take way: Way) -> Division {
  proved require are_usable(way.slots(), stretch, claimants)

  proof silence_is_true_to_no_record(stretch, way, claimants)
  Division {
    stretch,
    slots: way.slots(),
    claimants,
    valuing,
    wanted_length: way.wanted_length(),
    record: [],
    stage: :opening(Opening.new(stretch, claimants, way)),
  }
}

pub fn Division.is_finished(self) -> Bool {
  match @stage {
    :opening(_) => false
    :halving(halving) => halving.is_finished()
    :survey(_, survey) => survey.is_finished()
  }
}

// A limit on the number of questions that are still to come.
pub spec fn Division.steps_left(self) -> Int {
  opaque

  claim result >= 0

  // Each stage counts its own steps, and the most that each later stage could take.
  (to_halve, to_survey) = (most_steps_to_halve(@claimants), most_steps_to_survey(@claimants))
  match @stage {
    :opening(opening) => opening.steps_left() + to_halve + to_survey
    :halving(halving) => halving.steps_left() + to_survey
    :survey(_, survey) => survey.steps_left()
  }
}

// Returns the open question, or none once the outcome is ready.
pub fn Division.question(self) -> Question? {
  claim (result is none) == @is_finished()
  claim if result is some(question) {
    question.claimant < @claimants
      and @stretch.contains(question.ask.span())
      and question.ask.is_answerable(said_by(@record, question.claimant))
  }

  claim never panics except [fraction.cancel, "deep recursion"]

  match @stage {
    :opening(opening) => opening.question()
    :halving(halving) => halving.question()
    :survey(_, survey) => survey.question()
  }
}

// Answers the open question, with a worth or with a mark's position.
pub fn Division.answer(edit self, answer: Fraction) fails Refusal {
  claim @stretch == old @stretch and @claimants == old @claimants and @valuing == old @valuing
  claim @slots == old @slots

  // An answer is accepted exactly when some values explain it, along with all that the record has
  // that claimant saying.
  claim succeeds
    == ((old self).question() is some(question)
      and are_consistent(
        said_by(old @record, question.claimant) + [question.ask.statement(answer)]
      ))

  // A refusal changes nothing, so the same question can be answered again.
  claim if fails { identical(self, old self) }

  // An accepted answer is added to the record, with the question that it answers.
  claim if succeeds {
    (old self).question() is some(question)
      and @record == old @record + [Exchange { question, answer }]
  }

  // Every accepted answer brings the end nearer.
  claim if succeeds { @steps_left() < (old self).steps_left() }

  // No answer loses the division. `cancel` only panics if it's given a wrong factor.
  claim never panics except [fraction.cancel, "deep recursion"]
  claim terminates

  question = @question() else fail :finished
  spec (hearing, turn) = (@stage.hearing(), turn_of(question, answer))
  proof stays_true_to_record(hearing, @record, Exchange { question, answer })
  proof goes_on_backing(hearing, turn)
  match edit @stage {
    :opening(opening) => if opening.answer(answer) is some(halving) { @stage = :halving(halving) }
    :halving(halving) => halving.answer(answer)
    :survey(_, survey) => survey.answer(answer)
  }

  if @valuing == :every_piece and @stage is :halving(halving) and halving.is_finished() {
    @stage = :survey(halving, Survey.new(halving))
  }

  prove @stage.hearing() == hearing.after(turn)
  @record.push(Exchange { question, answer })
}
