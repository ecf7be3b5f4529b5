// Why a division that's answered by curves accepts every answer, and reports those curves' worths.

part of evenpaz

proof fn stay_truthful(curves: [Curve], record: [Exchange], next: Exchange) {
  spec claimant = next.question.claimant
  spec said = questions.said_by(record, claimant)
  spec statement = next.question.ask.statement(next.answer)

  require are_truthful(curves, record), claimant < curves.size
  require Valuation.stepped(curves[claimant]).bears_out(statement)

  claim valuation.are_consistent(said + [statement]) and are_truthful(curves, record + [next])

  prove every id, own in curves {
    Valuation.stepped(own).explains(questions.said_by(record + [next], id))
  } by {
    questions.said_after_one_more(record, next, id)
  }
}

proof fn worths_are_the_curves(outcome: Outcome, curves: [Curve]) {
  require are_truthful(curves, outcome.record), outcome.pieces.size == curves.size
  claim every id, own in curves {
    every conclusion: Statement {
      if valuation.implies(questions.said_by(outcome.record, id), conclusion) {
        own.worth_between(conclusion.start, conclusion.end) == conclusion.worth
      }
    }
  } by {
    valuation.stepped_has_curves_worths(own)
    valuation.bears_out_what_is_implied(
      Valuation.stepped(own),
      questions.said_by(outcome.record, id),
    )
  }
}
