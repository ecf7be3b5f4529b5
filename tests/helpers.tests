// Short ways to write test data and check outcomes, and a plain sum of what a span is worth.
import ../division { Outcome }
import ../numbers/fraction { Fraction }
import ../numbers/span { Span }
import ../values/curve { Curve, Step }

pub fn number(n: Int) -> Fraction { Fraction.from_int(n) }

pub fn ratio(top: Int, bottom: Int) -> Fraction {
  Fraction.of(top, bottom) else panic("divides by 0")
}

pub fn between(start: Int, end: Int) -> Span { Span.of_ints(start, end) else panic("is empty") }

pub fn span_of(start: Fraction, end: Fraction) -> Span {
  Span.of(start, end) else panic("is empty")
}

pub fn flat(end: Int, start: Int = 0) -> Curve { Curve.of_ints(start, [(end, 1)]) }

// The three claimants of README.md's night, from 0 to 600.
pub fn telescope_teams() -> List<Curve> {
  [
    Curve.of_ints(0, [(120, 5), (480, 1), (600, 4)]),
    Curve.of_ints(0, [(240, 0), (540, 3), (600, 1)]),
    flat(600),
  ]
}

pub fn summary(outcome: Outcome) -> List<Text> {
  outcome.pieces.map(piece => {
    short = if piece.shortfall.is_zero() { "" } else { ", short by {piece.shortfall}" }
    "{piece.claimant}: {piece.span}, worth {piece.worth}{short}"
  })
}

pub fn wholes(outcome: Outcome) -> List<Fraction> { outcome.pieces.map(piece => piece.whole) }

pub fn marks(outcome: Outcome) -> List<Text> {
  outcome.record.filter_map(exchange => {
    :mark(marking) = exchange.question.ask else return none
    "{exchange.question.claimant}: {marking.worth} of {marking.part} at {exchange.answer}"
  })
}

// Each claimant values the whole, and then gives at most a mark and a worth for each halving. The
// full table adds at most a worth for each piece.
pub fn expect_few_questions(outcome: Outcome) {
  var levels = 0
  while 1 << levels < outcome.pieces.size { levels += 1 }
  for claimant in 0..outcome.pieces.size {
    expect outcome.record.count(exchange => exchange.question.claimant == claimant)
      <= 1 + 2 * levels + (outcome.worths?.size else 0)
  }
}

// Adds up each step's overlap with the span, for steps that begin at `start`.
pub fn plain_worth(steps: [Step], span: Span, start: Fraction = number(0)) -> Fraction {
  var total = number(0), step_start = start
  for step in steps {
    low = if step_start.is_less(span.start) { span.start } else { step_start }
    high = if step.until.is_less(span.end) { step.until } else { span.end }
    if low.is_less(high) { total = total.add(high.sub(low).mul(step.rate)) }
    step_start = step.until
  }

  total
}
