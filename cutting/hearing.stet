// The view of a whole division that its stages share. It's only for proofs.

import ../numbers/fraction { Fraction }
import ../numbers/span { Span }
import ../values/questions { Question }
import ../values/valuation { Statement, are_consistent, implies, is_worth }
import ./piece { Piece }

// `said[id]` is all that a claimant has said so far.
pub spec data Hearing { stretch: Span, said: List<List<Statement>> }

// Nobody has said anything yet.
pub spec fn Hearing.silent(stretch: Span, claimants: Size) -> Hearing {
  opaque

  claim result.stretch == stretch and result.said.size == claimants
  claim every said in result.said { said.is_empty() }

  nothing: [Statement] = []
  Hearing { stretch, said: range_list(0, claimants).map(_ => nothing) }
}

// One claimant's next statement.
pub spec data Turn { claimant: Int, statement: Statement }

pub spec fn turn_of(question: Question, answer: Fraction) -> Turn {
  Turn { claimant: question.claimant, statement: question.ask.statement(answer) }
}

pub spec fn Hearing.said_by(self, claimant: Int) -> [Statement] {
  if 0 <= claimant < @said.size { @said[claimant] } else { [] }
}

pub spec fn Hearing.admits(self, turn: Turn) -> Bool {
  are_consistent(@said_by(turn.claimant) + [turn.statement])
}

pub spec fn Hearing.after(self, turn: Turn) -> Hearing {
  @with_said(turn.claimant, @said_by(turn.claimant) + [turn.statement])
}

pub spec fn Hearing.with_said(self, claimant: Int, said: [Statement]) -> Hearing {
  if claimant < 0 or claimant >= @said.size { return self }
  Hearing { stretch: @stretch, said: @said.with_item_at(claimant, said) }
}

// The piece's `worth` and `whole` follow from what its claimant said.
pub spec fn Hearing.backs(self, piece: Piece) -> Bool {
  implies(@said_by(piece.claimant), is_worth(piece.span, piece.worth))
    and implies(@said_by(piece.claimant), is_worth(@stretch, piece.whole))
}
