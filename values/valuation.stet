// What "their own valuation" and "contradicts" mean in the package's claims. It's all for proofs,
// and knows nothing of how answers are kept or checked.

import ../numbers/fraction { Fraction }
import ../numbers/ratios { Ratio, zero }
import ../numbers/span { Span }
import ./curve { Curve }

// Values that a claimant could have: a running total along the line, which never falls.
pub spec type Valuation =
  | stepped(Curve)
  // This can match any running total at any list of positions, which is all that answers reveal.
  // So it stands for values of every other shape.
  | sampled(List<Sample>)

pub spec data Sample { position: Ratio, total: Ratio }

pub spec fn Valuation.total(self, position: Ratio) -> Ratio {
  opaque

  match self {
    :stepped(steps) => steps.total(position)
    :sampled(samples) => highest_by(samples, position)
  }
}

// The highest total of the samples at or before `position`, and at least 0.
spec fn highest_by(samples: [Sample], position: Ratio) -> Ratio {
  last = samples.last() else return zero()
  earlier = highest_by(samples[..samples.size - 1], position)
  if last.position.at_most(position) and earlier.at_most(last.total) { last.total } else { earlier }
}

pub spec fn Valuation.worth(self, start: Fraction, end: Fraction) -> Ratio {
  @total(end.value()).minus(@total(start.value()))
}

// "The line from `start` to `end` is worth `worth` to me." Every answer says something like that.
pub spec data Statement { start: Fraction, end: Fraction, worth: Ratio }

pub spec fn is_worth(span: Span, worth: Fraction) -> Statement {
  Statement { start: span.start, end: span.end, worth: worth.value() }
}

pub spec fn Valuation.bears_out(self, statement: Statement) -> Bool {
  @worth(statement.start, statement.end) == statement.worth
}

// Someone with these values could truthfully have said all of this.
pub spec fn Valuation.explains(self, said: [Statement]) -> Bool {
  opaque

  every statement in said { @bears_out(statement) }
}

// The statements don't contradict each other.
pub spec fn are_consistent(said: [Statement]) -> Bool {
  opaque

  any values: Valuation { values.explains(said) }
}

// Whatever values lie behind what was said, the conclusion is true of them.
pub spec fn implies(said: [Statement], conclusion: Statement) -> Bool {
  opaque

  every values: Valuation { not values.explains(said) or values.bears_out(conclusion) }
}

pub proof fn stepped_has_curves_worths(steps: Curve) {
  claim every position: Ratio {
    Valuation.stepped(steps).total(position) == steps.total(position)
  }
}

pub proof fn silence_is_consistent() {
  claim are_consistent([])

  prove Valuation.sampled([]).explains([])
}

pub proof fn explains_one_more(values: Valuation, said: [Statement], next: Statement) {
  claim values.explains(said + [next]) == (values.explains(said) and values.bears_out(next))
}

pub proof fn bears_out_what_is_implied(values: Valuation, said: [Statement]) {
  require values.explains(said)
  claim every conclusion: Statement {
    not implies(said, conclusion) or values.bears_out(conclusion)
  }
}

pub proof fn stays_implied(said: [Statement], next: Statement) {
  claim every conclusion: Statement {
    if implies(said, conclusion) { implies(said + [next], conclusion) }
  }
}

proof fn highest_never_falls(samples: [Sample], a: Ratio, b: Ratio) {
  require a.at_most(b)
  claim highest_by(samples, a).at_most(highest_by(samples, b))

  if not samples.is_empty() { highest_never_falls(samples[..samples.size - 1], a, b) }
}

pub proof fn total_never_falls(values: Valuation, a: Ratio, b: Ratio) {
  require a.at_most(b)
  claim values.total(a).at_most(values.total(b))

  if values is :stepped(steps) { curve.total_never_falls(steps, a, b) }
  if values is :sampled(samples) { highest_never_falls(samples, a, b) }
}

pub proof fn worth_never_falls(values: Valuation, start: Fraction, a: Fraction, b: Fraction) {
  claim if a.at_most(b) { values.worth(start, a).at_most(values.worth(start, b)) }

  if not a.at_most(b) { return }
  total_never_falls(values, a.value(), b.value())
  ratios.difference_keeps_order(
    values.total(a.value()),
    values.total(b.value()),
    values.total(start.value()),
  )
}

pub proof fn negative_is_inconsistent(span: Span, worth: Fraction) {
  claim if are_consistent([is_worth(span, worth)]) { zero().at_most(worth.value()) }

  prove every values: Valuation {
    not values.explains([is_worth(span, worth)]) or zero().at_most(worth.value())
  } by {
    worth_never_falls(values, span.start, span.start, span.end)
    ratios.zero_differences(values.total(span.start.value()))
  }
}

// Sampled values pass through a sample if none before it is higher.
pub proof fn meets_sample(samples: [Sample], sample: Sample) {
  spec total = Valuation.sampled(samples).total(sample.position)

  require zero().at_most(sample.total)
  require every other in samples {
    not other.position.at_most(sample.position) or other.total.at_most(sample.total)
  }

  claim total.at_most(sample.total)
  claim if samples.has(sample) { total == sample.total }

  if not samples.is_empty() { meets_sample(samples[..samples.size - 1], sample) }
}
