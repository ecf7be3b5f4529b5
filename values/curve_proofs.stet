// Why a search of the running totals finds what the plain sum over every step would.

part of curve

// Each segment carries on from the one before it.
spec fn are_joined(segments: [Segment]) -> Bool {
  (segments.is_empty() or segments[0].total_before.value() == zero())
    and every i in 1..segments.size {
      segments[i].span.start == segments[i - 1].span.end
        and segments[i].total_before == segments[i - 1].total_after
    }
}

proof fn starts_at_nothing(segment: Segment) {
  claim segment.worth_up_to(segment.span.start.value()) == zero()

  ratios.zero_differences(segment.span.start.value())
  ratios.plain_products(segment.rate.value())
}

proof fn grows_at_its_rate(segment: Segment, a: Ratio, b: Ratio) {
  spec is_ordered = segment.worth_up_to(a).at_most(segment.worth_up_to(b))
  claim if a.at_most(b) { is_ordered }
  claim if segment.rate.value() != zero() { is_ordered == a.at_most(b) }

  (rate, start) = (segment.rate.value(), segment.span.start.value())
  ratios.difference_keeps_order(a, b, start)
  if a.at_most(b) { ratios.product_grows(rate, a.minus(start), b.minus(start)) }
  if rate != zero() {
    ratios.product_keeps_order(rate, a.minus(start), b.minus(start))
  }
}

proof fn segment_never_falls(segment: Segment, a: Ratio, b: Ratio) {
  require a.at_most(b)
  claim zero().at_most(segment.worth_before(a))
  claim segment.worth_before(a).at_most(segment.worth_before(b))

  (start, end) = (segment.span.start.value(), segment.span.end.value())
  (low, high) = (if a.at_most(end) { a } else { end }, if b.at_most(end) { b } else { end })
  starts_at_nothing(segment)
  grows_at_its_rate(segment, start, low)
  grows_at_its_rate(segment, start, high)
  grows_at_its_rate(segment, low, high)
}

proof fn sum_never_falls(segments: [Segment], count: Int, a: Ratio, b: Ratio) {
  require 0 <= count <= segments.size, a.at_most(b)
  claim zero().at_most(plain_total(segments, count, a))
  claim plain_total(segments, count, a).at_most(plain_total(segments, count, b))

  if count == 0 { return }
  (last, before) = (segments[count - 1], plain_total(segments, count - 1, a))
  sum_never_falls(segments, count - 1, a, b)
  segment_never_falls(last, a, b)
  ratios.zero_adds_nothing(zero())
  ratios.sum_grows(zero(), zero(), before, last.worth_before(a))
}

pub proof fn total_never_falls(curve: Curve, a: Ratio, b: Ratio) {
  require a.at_most(b)
  claim zero().at_most(curve.total(a)) and curve.total(a).at_most(curve.total(b))

  sum_never_falls(curve.segments, curve.segments.size, a, b)
}

proof fn earlier_steps_count_in_full(segments: [Segment], index: Int, position: Ratio) {
  require are_joined(segments), 0 <= index < segments.size
  require segments[index].span.start.value().at_most(position)
  claim plain_total(segments, index, position) == segments[index].total_before.value()

  if index > 0 { earlier_steps_count_in_full(segments, index - 1, position) }
}

proof fn later_steps_add_nothing(segments: [Segment], index: Int, position: Ratio) {
  require are_joined(segments), 0 <= index <= segments.size
  require index == segments.size or position.at_most(segments[index].span.start.value())
  decreases segments.size - index
  claim plain_total(segments, segments.size, position) == plain_total(segments, index, position)

  if index == segments.size { return }
  later_steps_add_nothing(segments, index + 1, position)
  ratios.zero_adds_nothing(plain_total(segments, index, position))
}

// `started` counts the steps that have begun by this position.
proof fn total_by_last_started(curve: Curve, started: Int, position: Ratio) {
  spec segments = curve.segments

  require 0 <= started <= segments.size
  require started == 0 or segments[started - 1].span.start.value().at_most(position)
  require started == segments.size or position.at_most(segments[started].span.start.value())

  claim curve.total(position)
    == if started == 0 {
      zero()
    } else {
      segments[started - 1].total_before.value().plus(segments[started - 1].worth_before(position))
    }

  later_steps_add_nothing(segments, started, position)
  if started > 0 { earlier_steps_count_in_full(segments, started - 1, position) }
}

proof fn total_within(curve: Curve, index: Int, position: Ratio) {
  require 0 <= index < curve.segments.size

  spec segment = curve.segments[index]

  require segment.span.start.value().at_most(position), position.at_most(segment.span.end.value())

  claim curve.total(position) == segment.total_before.value().plus(segment.worth_up_to(position))

  total_by_last_started(curve, index + 1, position)
  starts_at_nothing(segment)
}

proof fn never_passes_last_total(curve: Curve) {
  spec last = curve.segments[curve.segments.size - 1]
  claim every position: Ratio { curve.total(position).at_most(last.total_after.value()) } by {
    beyond = if position.at_most(last.span.end.value()) { last.span.end.value() } else { position }
    total_never_falls(curve, position, beyond)
    total_by_last_started(curve, curve.segments.size, beyond)
  }
}

proof fn target_stands_for_worth(curve: Curve, start: Fraction, worth: Ratio) {
  require zero().is_below(worth)

  spec base = curve.total(start.value())
  spec target = base.plus(worth)
  claim zero().is_below(target) and base.is_below(target) and target.minus(base) == worth
  claim every position: Fraction {
    if curve.total(position.value()).is_below(target) {
      curve.worth_between(start, position).is_below(worth)
    } else {
      start.at_most(position)
    }
  } by {
    if position.at_most(start) { total_never_falls(curve, position.value(), start.value()) }
  }

  total_never_falls(curve, start.value(), start.value())
  ratios.difference_undoes_sum(base, worth)
  ratios.sign_of_difference(base, target)
}

spec fn Segment.passes(self, target: Ratio) -> Bool {
  @total_before.value().is_below(target) and target.at_most(@total_after.value())
}

proof fn rises_to(segment: Segment, target: Ratio) {
  require segment.passes(target)
  claim segment.rate.value() != zero()

  length = segment.span.end.value().minus(segment.span.start.value())
  ratios.product_commutes(zero(), length)
  ratios.plain_products(length)
  ratios.zero_adds_nothing(segment.total_before.value())
}

proof fn is_reached_within(segment: Segment, target: Ratio, length: Ratio) {
  spec start = segment.span.start.value()
  spec before = segment.total_before.value()
  spec found = start.plus(length)

  require segment.passes(target), segment.rate.value().times(length) == target.minus(before)

  claim before.plus(segment.worth_up_to(found)) == target
  claim start.is_below(found) and found.at_most(segment.span.end.value())

  rises_to(segment, target)
  starts_at_nothing(segment)
  ratios.difference_undoes_sum(start, length)
  ratios.difference_adds_back(before, target)
  ratios.sign_of_difference(before, target)
  ratios.sum_keeps_order(
    before,
    segment.worth_up_to(found),
    segment.worth_up_to(segment.span.end.value()),
  )
  grows_at_its_rate(segment, found, start)
  grows_at_its_rate(segment, found, segment.span.end.value())
}

proof fn is_first_reached(curve: Curve, index: Int, target: Ratio, length: Ratio) {
  require 0 <= index < curve.segments.size

  spec segment = curve.segments[index]
  spec start = segment.span.start.value()
  spec before = segment.total_before.value()
  spec found = start.plus(length)

  require segment.passes(target), segment.rate.value().times(length) == target.minus(before)

  claim curve.total(found) == target
  claim every position: Ratio {
    found.at_most(position) or curve.total(position).is_below(target)
  } by {
    within = if position.at_most(start) { start } else { position }
    total_never_falls(curve, position, within)
    total_within(curve, index, within)
    grows_at_its_rate(segment, found, within)
    ratios.sum_keeps_order(before, segment.worth_up_to(found), segment.worth_up_to(within))
  }

  rises_to(segment, target)
  is_reached_within(segment, target, length)
  total_within(curve, index, found)
}

proof fn are_as_valid_as_their_ints(
  start: Int,
  steps: [(Int, Int)],
  exact_start: Fraction,
  exact: [Step],
) {
  require exact_start.is_int(start), exact.size == steps.size
  require every i, step in exact {
    step.until.is_int(steps[i].0) and step.rate.is_int(steps[i].1)
  }

  claim are_valid(exact_start, exact) == are_valid_ints(start, steps)

  prove every i, step in steps {
    exact[i].until.at_most(if i == 0 { exact_start } else { exact[i - 1].until })
        == (step.0 <= if i == 0 { start } else { steps[i - 1].0 })
      and zero().at_most(exact[i].rate.value()) == (step.1 >= 0)
  } by {
    ratios.order_rule(step.0, 1, if i == 0 { start } else { steps[i - 1].0 }, 1)
    ratios.order_rule(0, 1, step.1, 1)
  }
}
