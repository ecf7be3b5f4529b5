// Curves that start anywhere, with steps of any length and rates that are fractions or huge.
import evenpaz { Curve, Fraction, Span, Step }
import ./helpers { number, plain_worth, ratio }

pub type Top = Int where 1 <= it <= 40
pub type Bottom = Int where 1 <= it <= 7
pub type Signed = Int where -60 <= it <= 60

pub data Amount { top: Top, bottom: Bottom }
pub data Position { top: Signed, bottom: Bottom }
pub type DrawnRate = nothing | modest(Amount) | huge(Amount) | tiny(Amount)
pub data DrawnStep { length: Amount, rate: DrawnRate }

// The steps are few, since a test tries every pair of their ends.
pub data DrawnCurve { start: Position, first: DrawnStep, rest: List<DrawnStep> }
  where rest.size <= 8

pub fn Amount.exact(self) -> Fraction { ratio(@top, @bottom) }

pub fn Position.exact(self) -> Fraction { ratio(@top, @bottom) }

fn DrawnRate.exact(self) -> Fraction {
  match self {
    :nothing => number(0)
    :modest(amount) => amount.exact()
    :huge(amount) => amount.exact().mul(number(Int.max_value()))
    :tiny(amount) => amount.exact().mul(ratio(1, Int.max_value()))
  }
}

// A curve as its caller describes it.
pub data PlainCurve { start: Fraction, steps: List<Step> }

fn DrawnCurve.plain(self) -> PlainCurve {
  var steps = List<Step>(), until = @start.exact()
  for step in [@first] + @rest {
    until = until.add(step.length.exact())
    steps.push(Step { until, rate: step.rate.exact() })
  }

  PlainCurve { start: @start.exact(), steps }
}

// Lengthens the first and last steps, where they fall short of the stretch.
pub fn DrawnCurve.covering(self, stretch: Span) -> PlainCurve {
  var plain = @plain()
  if stretch.start.is_less(plain.start) { plain.start = stretch.start }
  edit last = plain.steps[plain.steps.size - 1]
  if last.until.is_less(stretch.end) { last.until = stretch.end }
  plain
}

pub fn PlainCurve.curve(self) -> Curve {
  Curve.new(@start, @steps) catch _ { panic("isn't a curve") }
}

pub fn PlainCurve.worth(self, span: Span) -> Fraction { plain_worth(@steps, span, @start) }

// Walks along the steps until it has collected `worth`, which is above 0.
pub fn PlainCurve.mark(self, from: Fraction, worth: Fraction) -> Fraction? {
  var at = if from.is_less(@start) { @start } else { from }, missing = worth
  for step in @steps {
    if not at.is_less(step.until) { continue }
    offered = step.until.sub(at).mul(step.rate)
    if not offered.is_less(missing) { return at.add(try missing.div(step.rate)) }
    (at, missing) = (step.until, missing.sub(offered))
  }

  none
}

test "worths and marks match a plain walk, also at the ends of steps" (
  drawn: DrawnCurve,
  a: Position,
  b: Position,
  wanted: Amount,
) {
  plain = drawn.plain()
  curve = plain.curve()
  places = [a.exact(), b.exact(), plain.start] + plain.steps.map(step => step.until)
  for from in places {
    expect curve.mark(from, wanted.exact()) == plain.mark(from, wanted.exact())
    for to in places {
      span = Span.of(from, to) else continue
      worth = plain.worth(span)
      expect curve.worth(span) == worth
      if not worth.is_zero() { expect curve.mark(from, worth) == plain.mark(from, worth) }
    }
  }
}
