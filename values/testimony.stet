// What one claimant's answers have revealed, and which further answers they leave possible.
//
// Every answer fixes one point on the graph of the claimant's running total. A running total never
// falls and never jumps, and any points that allow that can be joined up into a step curve. So
// answers contradict each other exactly when two of their points disagree.

import ../numbers/fraction { Fraction }
import ../numbers/ratios { zero }
import ../numbers/span { Span }
import ./points { Point }
import ./questions { Limits, Refusal }

// The halving adds at most two points for each level, so searching all of them is cheap.
pub type Testimony { pub readonly points: List<Point> }
  // The first two points are the ends of the stretch.
  claim @points.size >= 2
  // No two answers contradict each other.
  claim every a in @points {
    every b in @points { a.agrees_with(b) }
  }

pub spec fn Testimony.allows(self, point: Point) -> Bool {
  every known in @points { known.agrees_with(point) }
}

pub spec fn Testimony.spans(self, position: Fraction) -> Bool {
  @points[0].position.at_most(position) and position.at_most(@points[1].position)
}

pub spec fn Testimony.is_about(self, stretch: Span) -> Bool {
  @points[0].position == stretch.start and @points[1].position == stretch.end
}

// Starts from the claimant's first answer, which is what the whole stretch is worth.
pub fn Testimony.new(stretch: Span, whole: Fraction) -> Testimony fails Refusal {
  claim fails == whole.value().is_below(zero())
  claim if succeeds {
    result.points.size == 2
      and result.points[0].position == stretch.start
      and result.points[0].total.value() == zero()
      and result.points[1] == Point { position: stretch.end, total: whole }
  }

  if whole.is_negative() { fail :negative_worth }
  start = Point { position: stretch.start, total: Fraction.from_int(0) }
  Testimony { points: [start, Point { position: stretch.end, total: whole }] }
}

pub fn Testimony.last(self) -> read Point { @points[@points.size - 1] }

pub fn Testimony.add(edit self, take point: Point) {
  proved require @allows(point)
  claim @points == old @points + [old point]

  @points.push(point)
}

pub fn Testimony.replace_last(edit self, take point: Point) {
  proved require @points.size > 2 and @allows(point)
  claim @points == (old @points).with_item_at(old @points.size - 1, old point)

  @points[@points.size - 1] = point
}

// The running total that's possible at `position`.
fn Testimony.total_limits(self, position: Fraction) -> Limits {
  proved require @spans(position)
  claim every total: Fraction {
    @allows(Point { position, total })
      == (result.least.at_most(total) and total.at_most(result.most))
  }

  var below: Size = 0, above: Size = 1
  for index, known in @points {
    invariant below < @points.size and @points[below].position.at_most(position)
    invariant above < @points.size and position.at_most(@points[above].position)
    invariant every seen in @points[..index] {
      (not seen.position.at_most(position) or seen.total.at_most(@points[below].total))
        and (not position.at_most(seen.position) or @points[above].total.at_most(seen.total))
    }

    order = known.position.compare(position)
    if order <= 0 and @points[below].total.is_less(known.total) { below = index }
    if order >= 0 and known.total.is_less(@points[above].total) { above = index }
  }

  Limits { least: @points[below].total, most: @points[above].total }
}

// Returns the point at `position` if the answers leave only one possible, so there's no need to
// ask.
pub fn Testimony.implied_point(self, position: Fraction) -> Point? {
  proved require @spans(position)
  claim if result is some(point) { point.position == position and @allows(point) }

  limits = @total_limits(position)
  if limits.least == limits.most { Point { position, total: limits.least } } else { none }
}

// Checks an answer that the span from `start` up to `end` is worth `worth`, and returns its end.
pub fn Testimony.check_worth_after(self, start: Point, end: Fraction, worth: Fraction) -> Point
    fails Refusal {
  proved require @spans(end)
  spec point = Point { position: end, total: start.total.add(worth) }
  claim if @allows(point) { succeeds and result == point } else { fails }

  (limits, total) = (@total_limits(end), start.total.add(worth))
  if limits.has(total) { return Point { position: end, total } }
  fail :worth_outside(Limits {
    least: limits.least.sub(start.total),
    most: limits.most.sub(start.total),
  })
}

// Checks an answer that the span from `start` up to `end` is worth `worth`, and returns its start.
pub fn Testimony.check_worth_before(self, start: Fraction, end: Point, worth: Fraction) -> Point
    fails Refusal {
  proved require @spans(start)
  spec point = Point { position: start, total: end.total.sub(worth) }
  claim if @allows(point) { succeeds and result == point } else { fails }

  (limits, total) = (@total_limits(start), end.total.sub(worth))
  if limits.has(total) { return Point { position: start, total } }
  fail :worth_outside(Limits {
    least: end.total.sub(limits.most),
    most: end.total.sub(limits.least),
  })
}

// For all that's known, the running total could reach `total` somewhere between these positions.
pub spec fn Testimony.has_room(self, after: Fraction, before: Fraction, total: Fraction) -> Bool {
  not before.at_most(after) and every known in @points {
    (known.total.at_most(total) or not known.position.at_most(after))
      and (total.at_most(known.total) or not before.at_most(known.position))
  }
}

// Checks an answer that the running total reaches `mark.total` at `mark.position`, inside `part`.
pub fn Testimony.check_mark(self, part: Span, mark: Point) fails Refusal {
  proved require @has_room(part.start, part.end, mark.total)
  claim succeeds == (@allows(mark) and part.surrounds(mark.position))

  var after = copy part.start, before = copy part.end
  for index, known in @points {
    invariant (not mark.position.at_most(after) and not before.at_most(mark.position))
      == (part.surrounds(mark.position)
        and every seen in @points[..index] { seen.agrees_with(mark) })
    invariant @has_room(after, before, mark.total)

    order = known.total.compare(mark.total)
    if order < 0 and after.is_less(known.position) { after = known.position }
    if order > 0 and known.position.is_less(before) { before = known.position }
  }

  if after.is_less(mark.position) and mark.position.is_less(before) { return }
  fail :mark_outside(Span.of(after, before) else never)
}
