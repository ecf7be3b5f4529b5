// A claimant's values as a step curve, which answers both kinds of question exactly.

import ../numbers/fraction { Fraction }
import ../numbers/span { Span }
import ./questions { Ask }

// From the end of the step before, up to `until`, each unit of length is worth `rate`.
pub data Step { until: Fraction, rate: Fraction }

// A case that has a number names a step, counting from 0.
pub type CurveError = no_steps | out_of_order(Size) | negative_rate(Size)

CurveError is Shown {
  fn text(self) -> Text {
    match self {
      :no_steps => "a curve needs at least one step"
      :out_of_order(step) => "step {step} doesn't end after it starts"
      :negative_rate(step) => "step {step} has a negative rate"
    }
  }
}

// A step, with the curve's running total at each end, so that a question takes a binary search.
type Segment { span: Span, rate: Fraction, total_before: Fraction, total_after: Fraction }

// `span` runs from the curve's start to the end of its last step. What's outside is worth nothing.
pub type Curve { pub readonly span: Span, segments: List<Segment> } where segments.size > 0

pub fn Curve.new(start: Fraction, steps: [Step]) -> Curve fails CurveError {
  var segments = List<Segment>(), position = start, total = Fraction.from_int(0)
  for index, step in steps {
    span = Span.of(position, step.until) else fail :out_of_order(index)
    if step.rate.is_negative() { fail :negative_rate(index) }

    total_after = total.add(span.length().mul(step.rate))
    segments.push(Segment { span, rate: step.rate, total_before: total, total_after })
    (position, total) = (step.until, total_after)
  }

  if segments.is_empty() { fail :no_steps }
  Curve { span: Span.of(start, position) else panic("every step moves forward"), segments }
}

// Makes a curve from whole numbers. Each step is `(until, rate)`.
pub fn Curve.of_ints(start: Int, steps: [(Int, Int)]) -> Curve fails CurveError {
  exact = steps.map(((until, rate)) => {
    Step { until: Fraction.from_int(until), rate: Fraction.from_int(rate) }
  })

  Curve.new(Fraction.from_int(start), exact)
}

pub fn Curve.worth(self, span: Span) -> Fraction { @total_at(span.end).sub(@total_at(span.start)) }

// Returns the first position at which the line from `start` on is worth `worth`, or none if there's
// no such position.
pub fn Curve.mark(self, start: Fraction, worth: Fraction) -> Fraction? {
  if worth.is_negative() { return none }
  if worth.is_zero() { return start }

  target = @total_at(start).add(worth)
  segment = try @segments.get(@segments.partition_point(each => each.total_after.is_less(target)))
  length = target.sub(segment.total_before).div(segment.rate)
  segment.span.start.add(length else panic("the total passes the target here, so the rate isn't 0"))
}

// Answers as a claimant with this curve would. Returns none for a mark that the curve can't reach.
pub fn Curve.answer(self, ask: Ask) -> Fraction? {
  match ask {
    :worth(span) => @worth(span)
    :mark(marking) => @mark(marking.part.start, marking.worth)
  }
}

// The worth of everything before `position`.
fn Curve.total_at(self, position: Fraction) -> Fraction {
  started = @segments.partition_point(each => each.span.start.is_less(position))
  if started == 0 { return Fraction.from_int(0) }

  segment = @segments[started - 1]
  if not position.is_less(segment.span.end) { return segment.total_after }
  segment.total_before.add(position.sub(segment.span.start).mul(segment.rate))
}
