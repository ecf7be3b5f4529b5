// A claimant's values as a step curve, which answers both kinds of question exactly.

part curve_proofs

import ../numbers/fraction { Fraction }
import ../numbers/ratios { Ratio, zero }
import ../numbers/span { Span }
import ./questions { Ask }
import ./valuation { Valuation }

// From the end of the step before, up to `until`, each unit of length is worth `rate`.
pub data Step { until: Fraction, rate: Fraction }

// A case that has a number names a step, counting from 0.
pub type CurveError = no_steps | out_of_order(Size) | negative_rate(Size)

CurveError is Shown {
  fn text(self) -> Text {
    match self {
      :no_steps => "a curve needs at least one step"
      :out_of_order(step) => "step {step} doesn't end after it starts"
      :negative_rate(step) => "step {step} has a negative rate"
    }
  }
}

// A step, with the curve's running total at each end, so that a question takes a binary search.
type Segment { span: Span, rate: Fraction, total_before: Fraction, total_after: Fraction }
  claim zero().at_most(@rate.value())
  claim @total_after.value() == @total_before.value().plus(@worth_up_to(@span.end.value()))

// `span` runs from the curve's start to the end of its last step. What's outside is worth nothing.
pub type Curve { pub readonly span: Span, segments: List<Segment> } where segments.size > 0
  claim are_joined(@segments)
  claim @segments[0].span.start == @span.start
    and @segments[@segments.size - 1].span.end == @span.end

// What a curve means. The worth of everything before a position is the sum, over all the steps, of
// the step's rate times the length of it that comes before. This doesn't read the running totals.
pub spec fn Curve.total(self, position: Ratio) -> Ratio {
  opaque

  plain_total(@segments, @segments.size, position)
}

spec fn plain_total(segments: [Segment], count: Int, position: Ratio) -> Ratio {
  require 0 <= count <= segments.size

  if count == 0 { return zero() }
  plain_total(segments, count - 1, position).plus(segments[count - 1].worth_before(position))
}

spec fn Segment.worth_before(self, position: Ratio) -> Ratio {
  if position.at_most(@span.start.value()) { return zero() }
  @worth_up_to(if position.at_most(@span.end.value()) { position } else { @span.end.value() })
}

spec fn Segment.worth_up_to(self, position: Ratio) -> Ratio {
  @rate.value().times(position.minus(@span.start.value()))
}

pub spec fn Curve.worth_between(self, start: Fraction, end: Fraction) -> Ratio {
  @total(end.value()).minus(@total(start.value()))
}

pub spec fn Curve.steps(self) -> [Step] {
  @segments.map(segment => Step { until: segment.span.end, rate: segment.rate })
}

// Each step ends after it starts, and has a rate of 0 or more.
pub spec fn are_valid(start: Fraction, steps: [Step]) -> Bool {
  every i, step in steps {
    not step.until.at_most(if i == 0 { start } else { steps[i - 1].until })
      and zero().at_most(step.rate.value())
  }
}

pub fn Curve.new(start: Fraction, steps: [Step]) -> Curve fails CurveError {
  claim succeeds == (steps.size > 0 and are_valid(start, steps))
  claim if succeeds { result.span.start == start and result.steps() == steps }

  // An error blames the right step, for the right reason.
  claim (fails :no_steps) == steps.is_empty()
  claim if fails :out_of_order(i) {
    i < steps.size and steps[i].until.at_most(if i == 0 { start } else { steps[i - 1].until })
  }

  claim if fails :negative_rate(i) { i < steps.size and steps[i].rate.value().is_below(zero()) }
  claim never panics except [fraction.cancel, "deep recursion"]

  var segments = List<Segment>(), position = start, total = Fraction.from_int(0)
  for index, step in steps {
    invariant segments.size == index and are_joined(segments) and are_valid(start, steps[..index])
    invariant every i, done in segments {
      done.span.end == steps[i].until and done.rate == steps[i].rate
    }

    invariant if index == 0 {
      position == start and total.value() == zero()
    } else {
      segments[0].span.start == start
        and not position.at_most(start)
        and position == segments[index - 1].span.end
        and total == segments[index - 1].total_after
    }

    span = Span.of(position, step.until) else fail :out_of_order(index)
    if step.rate.is_negative() { fail :negative_rate(index) }

    total_after = total.add(step.rate.mul(span.length()))
    segments.push(Segment { span, rate: step.rate, total_before: total, total_after })
    (position, total) = (step.until, total_after)
  }

  if segments.is_empty() { fail :no_steps }
  Curve { span: Span.of(start, position) else never, segments }
}

pub spec fn are_valid_ints(start: Int, steps: [(Int, Int)]) -> Bool {
  every i, step in steps {
    step.0 > (if i == 0 { start } else { steps[i - 1].0 }) and step.1 >= 0
  }
}

// Makes a curve from whole numbers. Each step is `(until, rate)`.
pub fn Curve.of_ints(start: Int, steps: [(Int, Int)]) -> Curve fails CurveError {
  claim succeeds == (steps.size > 0 and are_valid_ints(start, steps))
  claim if succeeds {
    result.span.start.is_int(start)
      and result.steps().size == steps.size
      and every i, step in result.steps() {
        step.until.is_int(steps[i].0) and step.rate.is_int(steps[i].1)
      }
  }

  exact = steps.map(((until, rate)) => {
    Step { until: Fraction.from_int(until), rate: Fraction.from_int(rate) }
  })

  exact_start = Fraction.from_int(start)
  proof are_as_valid_as_their_ints(start, steps, exact_start, exact)
  Curve.new(exact_start, exact)
}

pub fn Curve.worth(self, span: Span) -> Fraction {
  claim result.value() == @worth_between(span.start, span.end)

  @total_at(span.end).sub(@total_at(span.start))
}

// Returns the first position at which the line from `start` on is worth `worth`, or none if there's
// no such position.
pub fn Curve.mark(self, start: Fraction, worth: Fraction) -> Fraction? {
  claim if result is some(mark) {
    start.at_most(mark) and @worth_between(start, mark) == worth.value()
  }

  // Every position before the mark falls short, and if there's no mark, they all do.
  claim if zero().at_most(worth.value()) {
    every position: Fraction {
      if start.at_most(position) and not (result is some(mark) and mark.at_most(position)) {
        @worth_between(start, position).is_below(worth.value())
      }
    }
  }

  proof ratios.zero_differences(@total(start.value()))
  if worth.is_negative() { return none }
  if worth.is_zero() { return start }

  target = @total_at(start).add(worth)
  proof target_stands_for_worth(self, start, worth.value())
  @first_to_reach(target)
}

// The first position at which the running total is `target`, if it ever gets that high.
fn Curve.first_to_reach(self, target: Fraction) -> Fraction? {
  proved require zero().is_below(target.value())
  claim if result is some(found) { @total(found.value()) == target.value() }
  claim every position: Fraction {
    (result is some(found) and found.at_most(position))
      or @total(position.value()).is_below(target.value())
  }

  index = @count_below(:total_after, target)
  proof if index == @segments.size { never_passes_last_total(self) }
  segment = try @segments.get(index)
  proof rises_to(segment, target.value())
  length = target.sub(segment.total_before).div(segment.rate) else never
  proof is_first_reached(self, index, target.value(), length.value())
  segment.span.start.add(length)
}

// Answers as a claimant with this curve would. Returns none for a mark that the curve can't reach,
// or a span that it doesn't cover. To guess that the rest is worthless could cost them their share.
pub fn Curve.answer(self, ask: Ask) -> Fraction? {
  claim if result is some(answer) { Valuation.stepped(self).bears_out(ask.statement(answer)) }

  // It never speaks for its claimant about any of the line that they left out.
  claim @span.contains(ask.span()) or result is none
  claim if result is none and @span.contains(ask.span()) {
    ask is :mark(marking)
      and (marking.worth.value().is_below(zero())
        or @worth_between(marking.part.start, marking.part.end).is_below(marking.worth.value()))
  }

  if not @span.covers(ask.span()) { return none }
  proof valuation.stepped_has_curves_worths(self)
  match ask {
    :worth(span) => @worth(span)
    :mark(marking) => @mark(marking.part.start, marking.worth)
  }
}

// The worth of everything before `position`.
fn Curve.total_at(self, position: Fraction) -> Fraction {
  claim result.value() == @total(position.value())

  started = @count_below(:start, position)
  proof total_by_last_started(self, started, position.value())
  if started == 0 { return Fraction.from_int(0) }

  segment = @segments[started - 1]
  if not position.is_less(segment.span.end) { return segment.total_after }
  segment.total_before.add(segment.rate.mul(position.sub(segment.span.start)))
}

// The two things that segments are searched by. Neither ever falls from one to the next.
type Measure = start | total_after

fn Segment.measured(self, measure: Measure) -> read Fraction {
  match measure {
    :start => @span.start
    :total_after => @total_after
  }
}

// How many segments measure less than `limit`. This is a binary search of our own, since
// `partition_point` only helps a proof if its test is proved to return, and one of big numbers
// isn't.
fn Curve.count_below(self, measure: Measure, limit: Fraction) -> Size {
  claim result <= @segments.size
  claim result == 0 or not limit.at_most(@segments[result - 1].measured(measure))
  claim result == @segments.size or limit.at_most(@segments[result].measured(measure))

  var low: Size = 0, high: Size = @segments.size
  while low < high {
    // The segment before `low` measures less than the limit, and the one at `high` doesn't.
    invariant low == 0 or not limit.at_most(@segments[low - 1].measured(measure))
    invariant high == @segments.size or limit.at_most(@segments[high].measured(measure))

    middle = (low + high) / 2
    if @segments[middle].measured(measure).is_less(limit) {
      low = middle + 1
    } else {
      high = middle
    }
  }

  low
}
