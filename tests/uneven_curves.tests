// Curves that start anywhere, with steps of any length and rates that are fractions or huge.
import evenpaz { Curve, Fraction, Span, Step }
import ./helpers { number, plain_worth, ratio }

type Top = Int where 1 <= it <= 40
type Bottom = Int where 1 <= it <= 7
type Signed = Int where -60 <= it <= 60

data Amount { top: Top, bottom: Bottom }
data Position { top: Signed, bottom: Bottom }
type DrawnRate = nothing | modest(Amount) | huge(Amount) | tiny(Amount)
data DrawnStep { length: Amount, rate: DrawnRate }

// The steps are few, since a test tries every pair of their ends.
data DrawnCurve { start: Position, first: DrawnStep, rest: List<DrawnStep> } where rest.size <= 8

fn Amount.exact(self) -> Fraction { ratio(@top, @bottom) }

fn Position.exact(self) -> Fraction { ratio(@top, @bottom) }

fn DrawnRate.exact(self) -> Fraction {
  match self {
    :nothing => number(0)
    :modest(amount) => amount.exact()
    :huge(amount) => amount.exact().mul(number(Int.max_value()))
    :tiny(amount) => amount.exact().mul(ratio(1, Int.max_value()))
  }
}

// A curve as its caller describes it.
data PlainCurve { start: Fraction, steps: List<Step> }

fn DrawnCurve.plain(self) -> PlainCurve {
  var steps = List<Step>(), until = @start.exact()
  for step in [@first] + @rest {
    until = until.add(step.length.exact())
    steps.push(Step { until, rate: step.rate.exact() })
  }

  PlainCurve { start: @start.exact(), steps }
}

// Lengthens the first and last steps, where they fall short of the stretch.
fn DrawnCurve.covering(self, stretch: Span) -> PlainCurve {
  var plain = @plain()
  if stretch.start.is_less(plain.start) { plain.start = stretch.start }
  edit last = plain.steps[plain.steps.size - 1]
  if last.until.is_less(stretch.end) { last.until = stretch.end }
  plain
}

fn PlainCurve.curve(self) -> Curve {
  Curve.new(@start, @steps) catch _ { panic("isn't a curve") }
}

fn PlainCurve.worth(self, span: Span) -> Fraction { plain_worth(@steps, span, @start) }

// Walks along the steps until it has collected `worth`, which is above 0.
fn PlainCurve.mark(self, from: Fraction, worth: Fraction) -> Fraction? {
  var at = if from.is_less(@start) { @start } else { from }, missing = worth
  for step in @steps {
    if not at.is_less(step.until) { continue }
    offered = step.until.sub(at).mul(step.rate)
    if not offered.is_less(missing) { return at.add(try missing.div(step.rate)) }
    (at, missing) = (step.until, missing.sub(offered))
  }

  none
}

test "worths and marks match a plain walk, also at the ends of steps" (
  drawn: DrawnCurve,
  a: Position,
  b: Position,
  wanted: Amount,
) {
  plain = drawn.plain()
  curve = plain.curve()
  places = [a.exact(), b.exact(), plain.start] + plain.steps.map(step => step.until)
  for from in places {
    expect curve.mark(from, wanted.exact()) == plain.mark(from, wanted.exact())
    for to in places {
      span = Span.of(from, to) else continue
      worth = plain.worth(span)
      expect curve.worth(span) == worth
      if not worth.is_zero() { expect curve.mark(from, worth) == plain.mark(from, worth) }
    }
  }
}

// Even-Paz halving as NOTES.md describes it, with no questions.
fn plain_halving(curves: [PlainCurve], sharers: [Int], part: Span) -> List<(Int, Span)> {
  if sharers is [only] { return [(only, part)] }

  left = sharers.size - sharers.size / 2
  portion = ratio(left, sharers.size)
  var marks = sharers.map(id => {
    worth = curves[id].worth(part)
    if worth.is_zero() { return (id, part.start.add(part.length().mul(portion))) }
    (id, curves[id].mark(part.start, worth.mul(portion)) else panic("has no mark"))
  })

  marks.sort_with((a, b) => a.1.is_less(b.1))
  (ids, cut) = (marks.map(mark => mark.0), marks[left - 1].1)
  before = Span.of(part.start, cut) else panic("is empty")
  after = Span.of(cut, part.end) else panic("is empty")
  plain_halving(curves, ids[..left], before) + plain_halving(curves, ids[left..], after)
}

test "any stretch is cut where a plain halving cuts it, and valued as a plain sum values it" (
  start: Position,
  length: Amount,
  first: DrawnCurve,
  others: List<DrawnCurve>,
) {
  stretch = Span.of(start.exact(), start.exact().add(length.exact())) else panic("is empty")
  curves = ([first] + others).map(drawn => drawn.covering(stretch))
  outcome = evenpaz.divide(stretch, curves.map(plain => plain.curve()), :every_piece)

  expect outcome.pieces.map(piece => (Int(piece.claimant), piece.span))
    == plain_halving(curves, List.filled_by(curves.size, id => Int(id)), stretch)
  expect outcome.worths == curves.map(own => outcome.pieces.map(piece => own.worth(piece.span)))
  for piece in outcome.pieces {
    own = curves[piece.claimant]
    expect piece.worth == own.worth(piece.span) and piece.whole == own.worth(stretch)
    expect not piece.worth.mul(number(curves.size)).is_less(piece.whole)
  }
}
