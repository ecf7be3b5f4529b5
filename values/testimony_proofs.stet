// Why checking an answer against the points that are kept is the same as checking it against
// everything that the claimant has said.

part of testimony

// The points sum up what was said, and it has no contradiction. `start` is where the stretch
// starts.
spec fn are_faithful(fixed: [Point], said: [Statement], start: Point) -> Bool {
  opaque

  points.sum_up(fixed, said, start.position)
    and all_agree(fixed)
    and fixed.has(start)
    and start.total.value() == zero()
    and every point in fixed { zero().at_most(point.total.value()) }
}

// Some of the fixed points are kept, and the others are at or before `position`.
spec fn are_kept_after(kept: [Point], fixed: [Point], position: Fraction) -> Bool {
  opaque

  (every point in kept { fixed.has(point) })
    and every point in fixed { kept.has(point) or point.position.at_most(position) }
}

proof fn ends_are_faithful(stretch: Span, start: Point, end: Point) {
  require start.position == stretch.start, end.position == stretch.end
  require start.total.value() == zero(), zero().at_most(end.total.value())
  claim are_faithful([start, end], [is_worth(stretch, end.total)], start)
  claim are_consistent([is_worth(stretch, end.total)])

  ratios.zero_differences(end.total.value())
  points.ends_sum_up_the_whole(start, end)
  faithful_is_consistent([start, end], [is_worth(stretch, end.total)], start)
}

// This is why `replace_last` is safe. Every point that it has dropped is at or before the last one,
// so a later point that agrees with the last agrees with those too.
proof fn dropped_points_agree(testimony: Testimony, next: Point) {
  require testimony.allows(next), testimony.can_judge(next.position)
  claim every point in testimony.fixed { point.agrees_with(next) }

  if testimony.is_complete() { return }
  unfold are_kept_after(testimony.points, testimony.fixed, testimony.last().position)
  prove every point in testimony.fixed { point.agrees_with(testimony.last()) }
}

proof fn knows_its_points(testimony: Testimony) {
  claim points.sum_up(testimony.fixed, testimony.said, testimony.points[0].position)
  claim every point in testimony.points { testimony.fixed.has(point) }
  claim testimony.points[0].total.value() == zero()
}

proof fn stay_faithful(
  fixed: [Point],
  before: [Statement],
  start: Point,
  next: Point,
  said: [Statement],
) {
  require are_faithful(fixed, before, start), points.sum_up(fixed + [next], said, start.position)
  require start.position.at_most(next.position), every point in fixed { point.agrees_with(next) }
  claim are_faithful(fixed + [next], said, start)

  unfold are_faithful(fixed, before, start)
}

proof fn faithful_is_consistent(fixed: [Point], said: [Statement], start: Point) {
  require are_faithful(fixed, said, start)
  claim are_consistent(said)

  points.agreeing_points_are_consistent(fixed, said, start)
}

// The answer gives the worth between a known point and `next`.
pub proof fn allows_just_the_consistent(
  testimony: Testimony,
  known: Point,
  next: Point,
  answer: Statement,
) {
  spec said = testimony.said + [answer]

  require testimony.points.has(known), testimony.can_judge(next.position)
  require answer == known.up_to(next) or answer == next.up_to(known)

  claim if are_consistent(said) { testimony.allows(next) }
  claim if testimony.allows(next) and testimony.spans(next.position) {
    are_consistent(said) and testimony.can_add(next, said)
  }

  (fixed, start) = (testimony.fixed, testimony.points[0])
  knows_its_points(testimony)
  points.answer_adds_its_point(fixed, testimony.said, start.position, known, next, answer)
  if are_consistent(said) {
    prove every point in fixed { point.agrees_with(next) } by {
      points.consistent_points_agree(fixed + [next], said, start.position)
    }
  }

  if testimony.allows(next) and testimony.spans(next.position) {
    dropped_points_agree(testimony, next)
    stay_faithful(fixed, testimony.said, start, next, said)
    faithful_is_consistent(fixed + [next], said, start)
  }
}

pub proof fn can_add_level_point(testimony: Testimony, below: Point, next: Point, above: Point) {
  require testimony.points.has(below), testimony.points.has(above), next.is_level_with(below, above)
  require testimony.spans(next.position), testimony.can_judge(next.position)
  claim testimony.can_add(next, testimony.said)

  prove every known in testimony.points { known.agrees_with(below) and known.agrees_with(above) }

  (fixed, said, start) = (testimony.fixed, testimony.said, testimony.points[0])
  points.level_point_adds_nothing(fixed, said, start.position, below, next, above)
  dropped_points_agree(testimony, next)
}

pub proof fn implies_worth_between(testimony: Testimony, a: Point, b: Point) {
  require testimony.points.has(a), testimony.points.has(b)
  claim valuation.implies(testimony.said, a.up_to(b))

  points.known_points_give_worth(
    testimony.fixed,
    testimony.said,
    testimony.points[0].position,
    a,
    b,
  )
}

pub proof fn implies_step_to(testimony: Testimony, next: Point, said: [Statement]) {
  require testimony.can_add(next, said)
  claim valuation.implies(said, testimony.last().up_to(next))

  (fixed, start) = (testimony.fixed + [next], testimony.points[0])
  points.known_points_give_worth(fixed, said, start.position, testimony.last(), next)
}

pub proof fn implies_whole(testimony: Testimony, stretch: Span) {
  require testimony.is_about(stretch)
  claim valuation.implies(testimony.said, is_worth(stretch, testimony.points[1].total))

  knows_its_points(testimony)
}

pub proof fn total_is_within_whole(testimony: Testimony, point: Point) {
  require testimony.points.has(point), testimony.spans(point.position)
  claim zero().at_most(point.total.value()) and point.total.at_most(testimony.points[1].total)
}
