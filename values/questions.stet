// What claimants are asked, and why an answer may be refused.

import ../numbers/fraction { Fraction }
import ../numbers/ratios { zero }
import ../numbers/span { Span }
import ./valuation { Statement, Valuation, is_worth }

// Claimants are numbered from 0.
pub data Question { claimant: Size, ask: Ask }

pub type Ask =
  // What is this span worth to you?
  | worth(Span)
  // Where would you put a mark, so that the line from the part's start up to it has this worth?
  | mark(Marking)

pub data Marking { part: Span, worth: Fraction }

// The span that's to be valued or marked.
pub fn Ask.span(self) -> read Span {
  match self {
    :worth(span) => span
    :mark(marking) => marking.part
  }
}

// What a claimant is saying when they give this answer.
pub spec fn Ask.statement(self, answer: Fraction) -> Statement {
  match self {
    :worth(span) => is_worth(span, answer)
    :mark(marking) => Statement {
      start: marking.part.start,
      end: answer,
      worth: marking.worth.value(),
    }
  }
}

// Whatever values lie behind what was said, a mark asks for no more than its part is worth.
pub spec fn Ask.is_answerable(self, said: [Statement]) -> Bool {
  opaque

  :mark(marking) = self else return true
  zero().at_most(marking.worth.value()) and every values: Valuation {
    not values.explains(said)
      or marking.worth.value().at_most(values.worth(marking.part.start, marking.part.end))
  }
}

// An entry in the record. The answer is a worth, or a mark's position.
pub data Exchange { question: Question, answer: Fraction }

// All that the record has this claimant saying, in order.
pub spec fn said_by(record: [Exchange], claimant: Int) -> [Statement] {
  opaque

  own = record.filter(exchange => exchange.question.claimant == claimant)
  own.map(exchange => exchange.question.ask.statement(exchange.answer))
}

pub proof fn said_after_one_more(record: [Exchange], next: Exchange, claimant: Int) {
  spec before = said_by(record, claimant)
  claim said_by(record + [next], claimant)
    == if next.question.claimant == claimant {
      before + [next.question.ask.statement(next.answer)]
    } else {
      before
    }
}

// From `least` to `most`, including both.
pub data Limits { least: Fraction, most: Fraction }

pub fn Limits.has(self, value: Fraction) -> Bool {
  claim result == (@least.at_most(value) and value.at_most(@most))

  not value.is_less(@least) and not @most.is_less(value)
}

pub type Refusal =
  // Nothing is worth less than 0.
  | negative_worth
  // Given the claimant's earlier answers, the worth has to be within these limits.
  | worth_outside(Limits)
  // Given the claimant's earlier answers, the mark has to be inside this span, and not at an end.
  | mark_outside(Span)
  // Every question has been answered.
  | finished

Refusal is Shown {
  fn text(self) -> Text {
    match self {
      :negative_worth => "a worth can't be negative"
      :worth_outside(limits) =>
        "by earlier answers, the worth is at least {limits.least} and at most {limits.most}"
      :mark_outside(span) =>
        "by earlier answers, the mark is after {span.start} and before {span.end}"
      :finished => "there's no question left to answer"
    }
  }
}
