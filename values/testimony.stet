// What one claimant's answers have revealed, and which further answers they leave possible.
//
// Every answer fixes one point on the graph of the claimant's running total. A running total never
// falls and never jumps, and any points that allow that can be joined up into a step curve. So
// answers contradict each other exactly when two of their points disagree.

part testimony_proofs

import ../numbers/fraction { Fraction }
import ../numbers/ratios { zero }
import ../numbers/span { Span }
import ./points { Point, all_agree }
import ./questions { Limits, Refusal }
import ./valuation { Statement, are_consistent, is_worth }

// The halving adds at most two points for each level, so searching all of them is cheap.
// Proofs also remember all that was `said`, and every point that it has `fixed`, kept or not.
pub type Testimony {
  pub readonly points: List<Point>,
  pub readonly said: ProofOnly<List<Statement>>,
  fixed: ProofOnly<List<Point>>,
}
  // The first two points are the ends of the stretch.
  claim @points.size >= 2
  // No two answers contradict each other.
  claim all_agree(@points)
  claim are_faithful(@fixed, @said, @points[0])
  claim are_kept_after(@points, @fixed, @points[@points.size - 1].position)

// No point has been dropped.
pub spec fn Testimony.is_complete(self) -> Bool { @points == @fixed }

// The points that are kept are enough to judge an answer about this position.
pub spec fn Testimony.can_judge(self, position: Fraction) -> Bool {
  @is_complete() or @last().position.at_most(position)
}

// With this point too, the testimony would sum up `said`.
pub spec fn Testimony.can_add(self, point: Point, said: [Statement]) -> Bool {
  @allows(point) and are_faithful(@fixed + [point], said, @points[0])
}

pub spec fn Testimony.allows(self, point: Point) -> Bool {
  every known in @points { known.agrees_with(point) }
}

pub spec fn Testimony.spans(self, position: Fraction) -> Bool {
  @points[0].position.at_most(position) and position.at_most(@points[1].position)
}

pub spec fn Testimony.is_about(self, stretch: Span) -> Bool {
  @points[0].position == stretch.start and @points[1].position == stretch.end
}

// Starts from the claimant's first answer, which is what the whole stretch is worth.
pub fn Testimony.new(stretch: Span, whole: Fraction) -> Testimony fails Refusal {
  claim fails == whole.value().is_below(zero())
  claim if succeeds {
    result.points.size == 2
      and result.points[0].position == stretch.start
      and result.points[0].total.value() == zero()
      and result.points[1] == Point { position: stretch.end, total: whole }
      and result.said == [is_worth(stretch, whole)]
      and result.is_complete()
  }

  claim succeeds == are_consistent([is_worth(stretch, whole)])

  proof valuation.negative_is_inconsistent(stretch, whole)
  if whole.is_negative() { fail :negative_worth }
  start = Point { position: stretch.start, total: Fraction.from_int(0) }
  end = Point { position: stretch.end, total: whole }
  proof ends_are_faithful(stretch, start, end)
  Testimony {
    said: proof_only([is_worth(stretch, whole)]),
    fixed: proof_only([start, end]),
    points: [start, end],
  }
}

pub fn Testimony.last(self) -> read Point { @points[@points.size - 1] }

pub fn Testimony.add(edit self, take point: Point, said: ProofOnly<List<Statement>>) {
  proved require @is_complete() and @can_add(point, said)
  claim @points == old @points + [old point] and @said == said and @is_complete()

  (@said, @fixed) = (said, proof_only(@fixed + [point]))
  @points.push(point)
}

// Repeats the stretch's start as the last point, which `replace_last` can then move along.
pub fn Testimony.rewind(edit self) {
  proved require @is_complete() and @spans(@points[0].position)
  claim @points == old @points + [(old @points)[0]] and @said == old @said

  proof can_add_level_point(self, @points[0], @points[0], @points[0])
  @add(@points[0], @said)
}

pub fn Testimony.replace_last(edit self, take point: Point, said: ProofOnly<List<Statement>>) {
  proved require @points.size > 2 and @last().position.at_most(point.position)
  proved require @can_add(point, said)
  claim @points == (old @points).with_item_at(old @points.size - 1, old point) and @said == said

  (@said, @fixed) = (said, proof_only(@fixed + [point]))
  @points[@points.size - 1] = point
}

// The running total that's possible at `position`.
fn Testimony.total_limits(self, position: Fraction) -> Limits {
  proved require @spans(position)
  claim every total: Fraction {
    @allows(Point { position, total })
      == (result.least.at_most(total) and total.at_most(result.most))
  }

  claim if result.least == result.most and @can_judge(position) {
    @can_add(Point { position, total: result.least }, @said)
  }

  var below: Size = 0, above: Size = 1
  for index, known in @points {
    invariant below < @points.size and @points[below].position.at_most(position)
    invariant above < @points.size and position.at_most(@points[above].position)
    invariant every seen in @points[..index] {
      (not seen.position.at_most(position) or seen.total.at_most(@points[below].total))
        and (not position.at_most(seen.position) or @points[above].total.at_most(seen.total))
    }

    order = known.position.compare(position)
    if order <= 0 and @points[below].total.is_less(known.total) { below = index }
    if order >= 0 and known.total.is_less(@points[above].total) { above = index }
  }

  proof if @points[below].total == @points[above].total and @can_judge(position) {
    can_add_level_point(
      self,
      @points[below],
      Point { position, total: @points[below].total },
      @points[above],
    )
  }

  Limits { least: @points[below].total, most: @points[above].total }
}

// Returns the point at `position` if the answers leave only one possible, so there's no need to
// ask.
pub fn Testimony.implied_point(self, position: Fraction) -> Point? {
  proved require @spans(position) and @can_judge(position)
  claim if result is some(point) { point.position == position and @can_add(point, @said) }

  limits = @total_limits(position)
  if limits.least == limits.most { Point { position, total: limits.least } } else { none }
}

// Checks an answer that the span from `start` up to `end` is worth `worth`, and returns its end.
pub fn Testimony.check_worth_after(self, start: Point, end: Fraction, worth: Fraction) -> Point
    fails Refusal {
  spec answer = Statement { start: start.position, end, worth: worth.value() }
  proved require @spans(end) and @can_judge(end) and @points.has(start)
  claim succeeds == are_consistent(@said + [answer])
  claim if succeeds {
    result.position == end and @can_add(result, @said + [answer])
  }

  (limits, total) = (@total_limits(end), start.total.add(worth))
  proof ratios.difference_undoes_sum(start.total.value(), worth.value())
  proof allows_just_the_consistent(self, start, Point { position: end, total }, answer)
  if limits.has(total) { return Point { position: end, total } }
  fail :worth_outside(Limits {
    least: limits.least.sub(start.total),
    most: limits.most.sub(start.total),
  })
}

// Checks an answer that the span from `start` up to `end` is worth `worth`, and returns its start.
pub fn Testimony.check_worth_before(self, start: Fraction, end: Point, worth: Fraction) -> Point
    fails Refusal {
  spec answer = Statement { start, end: end.position, worth: worth.value() }
  proved require @spans(start) and @can_judge(start) and @points.has(end)
  claim succeeds == are_consistent(@said + [answer])
  claim if succeeds {
    result.position == start and @can_add(result, @said + [answer])
  }

  (limits, total) = (@total_limits(start), end.total.sub(worth))
  proof ratios.difference_is_undone(end.total.value(), worth.value())
  proof allows_just_the_consistent(self, end, Point { position: start, total }, answer)
  if limits.has(total) { return Point { position: start, total } }
  fail :worth_outside(Limits {
    least: end.total.sub(limits.most),
    most: end.total.sub(limits.least),
  })
}

// For all that's known, the running total could reach `total` somewhere between these positions.
pub spec fn Testimony.has_room(self, after: Fraction, before: Fraction, total: Fraction) -> Bool {
  not before.at_most(after) and every known in @points {
    (known.total.at_most(total) or not known.position.at_most(after))
      and (total.at_most(known.total) or not before.at_most(known.position))
  }
}

// Checks an answer that the running total reaches `mark.total` at `mark.position`, inside `part`.
pub fn Testimony.check_mark(self, part: Span, mark: Point) fails Refusal {
  proved require @has_room(part.start, part.end, mark.total)
  claim succeeds == (@allows(mark) and part.surrounds(mark.position))

  var after = copy part.start, before = copy part.end
  for index, known in @points {
    invariant (not mark.position.at_most(after) and not before.at_most(mark.position))
      == (part.surrounds(mark.position)
        and every seen in @points[..index] { seen.agrees_with(mark) })
    invariant @has_room(after, before, mark.total)

    order = known.total.compare(mark.total)
    if order < 0 and after.is_less(known.position) { after = known.position }
    if order > 0 and known.position.is_less(before) { before = known.position }
  }

  if after.is_less(mark.position) and mark.position.is_less(before) { return }
  fail :mark_outside(Span.of(after, before) else never)
}
