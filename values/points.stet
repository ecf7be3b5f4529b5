// Points on the graph of a claimant's running total, and why they can stand in for what was said.

import ../numbers/fraction { Fraction }
import ../numbers/ratios { zero }
import ./valuation { Sample, Statement, Valuation, are_consistent, implies }

// The stretch up to `position` is worth `total`.
pub data Point { position: Fraction, total: Fraction }

pub spec fn Point.agrees_with(self, other: Point) -> Bool {
  (not @position.at_most(other.position) or @total.at_most(other.total))
    and (not other.position.at_most(@position) or other.total.at_most(@total))
}

pub spec fn all_agree(points: [Point]) -> Bool {
  opaque

  every a in points {
    every b in points { a.agrees_with(b) }
  }
}

// What two points say of the line between them.
pub spec fn Point.up_to(self, end: Point) -> Statement {
  Statement { start: @position, end: end.position, worth: end.total.value().minus(@total.value()) }
}

// The points hold all that was said, and nothing more. Their totals are counted from `origin`.
pub spec fn sum_up(points: [Point], said: [Statement], origin: Fraction) -> Bool {
  opaque

  every values: Valuation { values.explains(said) == meets_all(values, origin, points) }
}

spec fn meets(values: Valuation, origin: Fraction, point: Point) -> Bool {
  values.worth(origin, point.position) == point.total.value()
}

spec fn meets_all(values: Valuation, origin: Fraction, points: [Point]) -> Bool {
  opaque

  every point in points { meets(values, origin, point) }
}

// Of two points and the worth between them, any two settle the third.
proof fn two_settle_the_third(values: Valuation, origin: Fraction, a: Point, b: Point) {
  claim if meets(values, origin, a) { meets(values, origin, b) == values.bears_out(a.up_to(b)) }
  claim if meets(values, origin, b) { meets(values, origin, a) == values.bears_out(a.up_to(b)) }

  (to_a, to_b) = (values.worth(origin, a.position), values.worth(origin, b.position))
  ratios.differences_add_up(
    values.total(origin.value()),
    values.total(a.position.value()),
    values.total(b.position.value()),
  )
  ratios.difference_adds_back(to_a, to_b)
  ratios.difference_is_undone(to_b, to_a)
}

pub proof fn ends_sum_up_the_whole(start: Point, end: Point) {
  require start.total.value() == zero()
  claim sum_up([start, end], [start.up_to(end)], start.position)

  prove every values: Valuation {
    values.explains([start.up_to(end)]) == meets_all(values, start.position, [start, end])
  } by {
    ratios.zero_differences(values.total(start.position.value()))
    two_settle_the_third(values, start.position, start, end)
  }
}

// An answer gives the worth between a known point and the next, which may be on either side of it.
pub proof fn answer_adds_its_point(
  points: [Point],
  said: [Statement],
  origin: Fraction,
  known: Point,
  next: Point,
  answer: Statement,
) {
  require sum_up(points, said, origin), points.has(known)
  require answer == known.up_to(next) or answer == next.up_to(known)
  claim sum_up(points + [next], said + [answer], origin)

  prove every values: Valuation {
    values.explains(said + [answer]) == meets_all(values, origin, points + [next])
  } by {
    valuation.explains_one_more(values, said, answer)
    two_settle_the_third(values, origin, known, next)
    two_settle_the_third(values, origin, next, known)
  }
}

// The point lies between two that have its total, so the running total can't be anything else
// there.
pub spec fn Point.is_level_with(self, below: Point, above: Point) -> Bool {
  below.position.at_most(@position)
    and @position.at_most(above.position)
    and below.total.value() == @total.value()
    and above.total.value() == @total.value()
}

pub proof fn level_point_adds_nothing(
  points: [Point],
  said: [Statement],
  origin: Fraction,
  below: Point,
  next: Point,
  above: Point,
) {
  require sum_up(points, said, origin), points.has(below), points.has(above)
  require next.is_level_with(below, above)
  claim sum_up(points + [next], said, origin)

  prove every values: Valuation {
    values.explains(said) == meets_all(values, origin, points + [next])
  } by {
    valuation.worth_never_falls(values, origin, below.position, next.position)

    // The total is held from above as well as from below.
    valuation.worth_never_falls(values, origin, next.position, above.position)
  }
}

pub proof fn known_points_give_worth(
  points: [Point],
  said: [Statement],
  origin: Fraction,
  a: Point,
  b: Point,
) {
  require sum_up(points, said, origin), points.has(a), points.has(b)
  claim implies(said, a.up_to(b))

  prove every values: Valuation { not values.explains(said) or values.bears_out(a.up_to(b)) } by {
    two_settle_the_third(values, origin, a, b)
  }
}

pub proof fn consistent_points_agree(points: [Point], said: [Statement], origin: Fraction) {
  require sum_up(points, said, origin), are_consistent(said)
  claim all_agree(points)

  prove every values: Valuation { not values.explains(said) or all_agree(points) } by {
    met_points_agree(values, origin, points)
  }
}

proof fn met_points_agree(values: Valuation, origin: Fraction, points: [Point]) {
  require every point in points { meets(values, origin, point) }
  claim every a in points {
    every b in points { a.agrees_with(b) }
  } by {
    valuation.worth_never_falls(values, origin, a.position, b.position)
  }
}

// The values that explain what was said are those that are sampled at the points themselves.
pub proof fn agreeing_points_are_consistent(points: [Point], said: [Statement], start: Point) {
  require sum_up(points, said, start.position), all_agree(points)
  require points.has(start), start.total.value() == zero()
  require every point in points { zero().at_most(point.total.value()) }
  claim are_consistent(said)

  samples = points.map(point => point.sample())
  values = Valuation.sampled(samples)
  prove every point in points { values.total(point.position.value()) == point.total.value() } by {
    valuation.meets_sample(samples, point.sample())
  }

  prove every point in points { meets(values, start.position, point) } by {
    ratios.zero_differences(point.total.value())
  }
}

spec fn Point.sample(self) -> Sample {
  Sample { position: @position.value(), total: @total.value() }
}
