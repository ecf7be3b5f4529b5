// Gives a division the answers in a record, each only to the question that it was given for.

part of division

// The first entry of a record that a division couldn't take. `entry` counts from 0.
pub data ResumeError { entry: Size, reason: EntryFault }

pub type EntryFault =
  // This question was open, and the entry has another, or another claimant.
  | other_question_open(Question)
  | answer_refused(Refusal)
  | no_question_left

ResumeError is Shown {
  fn text(self) -> Text {
    why = match @reason {
      :other_question_open(_) => "another question was open"
      :answer_refused(refusal) => "its answer was refused: {refusal}"
      :no_question_left => "no question was left"
    }

    "can't resume from entry {@entry}, since {why}"
  }
}

// Takes `record` from the open question on, so a newly started division goes to where it stops.
// Each entry has to have the question that's open by then, and an answer that's accepted.
pub fn Division.resume(edit self, record: [Exchange]) fails ResumeError {
  claim @stretch == old @stretch and @claimants == old @claimants and @valuing == old @valuing
  claim @slots == old @slots and @wanted_length == old @wanted_length

  // `answer` records the question that was open, so every answer has gone to its entry's question.
  claim if succeeds { @record == old @record + record } else { identical(self, old self) }
  claim if fails ResumeError { entry, .. } { entry < record.size }
  claim never panics except [fraction.cancel, "deep recursion"]
  claim terminates

  var resumed = copy self
  for entry, exchange in record {
    resumed.take_entry(exchange) catch reason { fail ResumeError { entry, reason } }
  }

  self = resumed
}

fn Division.take_entry(edit self, exchange: Exchange) fails EntryFault {
  claim if succeeds {
    (old self).question() == exchange.question and @record == old @record + [exchange]
  }

  open = @question() else fail :no_question_left
  if open != exchange.question { fail :other_question_open(open) }
  @answer(exchange.answer) catch refusal { fail :answer_refused(refusal) }
}
