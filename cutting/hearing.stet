// The view of a whole division that its stages share. It's only for proofs.

import ../numbers/fraction { Fraction }
import ../numbers/span { Span }
import ../values/questions { Exchange, Question }
import ../values/valuation { Statement, are_consistent, implies, is_worth }
import ./piece { Piece }
import ./shares { Count }
import ./way { Way }

// `said[id]` is all that a claimant has said so far.
pub spec data Hearing { stretch: Span, way: Way, said: List<List<Statement>> }

// Nobody has said anything yet.
pub spec fn Hearing.silent(stretch: Span, way: Way, claimants: Count) -> Hearing {
  opaque

  claim result.stretch == stretch and result.way == way and result.said.size == claimants
  claim every said in result.said { said.is_empty() }

  nothing: [Statement] = []
  Hearing { stretch, way, said: range_list(0, claimants).map(_ => nothing) }
}

// One claimant's next statement.
pub spec data Turn { claimant: Int, statement: Statement }

pub spec fn turn_of(question: Question, answer: Fraction) -> Turn {
  Turn { claimant: question.claimant, statement: question.ask.statement(answer) }
}

pub spec fn Hearing.said_by(self, claimant: Int) -> [Statement] {
  if 0 <= claimant < @said.size { @said[claimant] } else { [] }
}

pub spec fn Hearing.admits(self, turn: Turn) -> Bool {
  are_consistent(@said_by(turn.claimant) + [turn.statement])
}

pub spec fn Hearing.after(self, turn: Turn) -> Hearing {
  @with_said(turn.claimant, @said_by(turn.claimant) + [turn.statement])
}

pub spec fn Hearing.with_said(self, claimant: Int, said: [Statement]) -> Hearing {
  if claimant < 0 or claimant >= @said.size { return self }
  Hearing { ..self, said: @said.with_item_at(claimant, said) }
}

// The piece's `worth` and `whole` follow from what its claimant said, and so does the limit on its
// shortfall.
pub spec fn Hearing.backs(self, piece: Piece) -> Bool {
  piece.claimant < @said.size
    and implies(@said_by(piece.claimant), is_worth(piece.span, piece.worth))
    and implies(@said_by(piece.claimant), is_worth(@stretch, piece.whole))
    and piece.is_within_a_slot(@way.slots(), @said_by(piece.claimant))
}

pub proof fn goes_on_backing(hearing: Hearing, turn: Turn) {
  claim every piece: Piece { not hearing.backs(piece) or hearing.after(turn).backs(piece) }

  valuation.stays_implied(hearing.said_by(turn.claimant), turn.statement)
}

// Each claimant has said just what the record has, and it has no contradiction.
pub spec fn Hearing.is_true_to(self, record: [Exchange]) -> Bool {
  opaque

  every id, said in @said {
    said == questions.said_by(record, id) and are_consistent(said)
  }
}

pub proof fn silence_is_true_to_no_record(stretch: Span, way: Way, claimants: Count) {
  claim Hearing.silent(stretch, way, claimants).is_true_to([])

  valuation.silence_is_consistent()
}

pub proof fn stays_true_to_record(hearing: Hearing, record: [Exchange], next: Exchange) {
  spec turn = turn_of(next.question, next.answer)

  require hearing.is_true_to(record)

  claim if turn.claimant < hearing.said.size {
    hearing.said_by(turn.claimant) == questions.said_by(record, turn.claimant)
  }

  claim if hearing.admits(turn) { hearing.after(turn).is_true_to(record + [next]) }

  prove every id, said in hearing.after(turn).said {
    said == questions.said_by(record + [next], id)
  }
}
