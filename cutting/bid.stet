// A claimant's way from their mark to one side of the cut. This is a part of claimant, since it
// moves the points that a Claimant keeps private.

part of claimant

// A claimant who has marked their part, and is waiting for the cut.
pub type Bid { pub readonly claimant: Claimant, pub readonly mark: Point }
  claim @claimant.sharers >= 2 and @claimant.has_valued_part()
  claim @claimant.is_own_mark(@mark) and @claimant.testimony.points.has(@mark)
  claim non_valuer_marks_a_cut(@claimant, @mark.position)
  // Unless they're short, each side of their mark holds a share for everyone who goes to that side.
  claim @claimant.lacks_shares()
    or @claimant.share.fits_between(@claimant.low.total, @mark.total, @claimant.sides().left)
  claim @claimant.lacks_shares()
    or @claimant.share.fits_between(@mark.total, @claimant.high.total, @claimant.sides().right)

pub fn Bid.new(take claimant: Claimant, mark: Point) -> Bid {
  proved require claimant.sharers >= 2 and claimant.has_valued_part() and claimant.can_mark(mark)
  claim result.claimant.is_in_place_of(old claimant) and result.mark == mark
  claim result.claimant.has_shares() == (old claimant).has_shares()
  claim result.claimant.testimony.said == (old claimant).said_after(mark)

  spec (low, high, sharers) = (claimant.low.total, claimant.high.total, claimant.sharers)
  proof if not claimant.lacks_shares() {
    shares.both_sides_hold_theirs(
      claimant.share,
      mark.total,
      low,
      high,
      claimant.sides().left,
      sharers,
    )
  }

  proof assurance.stays_assured(
    claimant.testimony.said,
    claimant.statement(mark.position),
    claimant.way.slots(),
    claimant.share,
    claimant.part,
    sharers,
  )
  claimant.testimony.add(mark, proof_only(claimant.said_after(mark)))
  Bid { claimant, mark }
}

pub spec fn Bid.at_most(self, other: Bid) -> Bool { @mark.position.at_most(other.mark.position) }

pub fn Bid.is_before(self, other: Bid) -> Bool { @mark.position.is_less(other.mark.position) }

pub fn Bid.sides(self) -> Sides { @claimant.sides() }

// From this point on, the part holds one of their shares for everyone who goes right.
spec fn Bid.has_shares_after(self, point: Point) -> Bool {
  @claimant.share.fits_between(point.total, @claimant.high.total, @sides().right)
}

// Their answers show that a right side which starts here holds its shares.
pub spec fn Bid.can_start_at(self, cut: Fraction) -> Bool {
  opaque

  any known in @claimant.testimony.points {
    cut.at_most(known.position) and @has_shares_after(known)
  }
}

// The last of their points from which the rest of the part holds a share for everyone who goes
// right. It's their mark, unless an answer from an earlier round shows that they can spare more.
pub fn Bid.latest_start(self) -> Point {
  proved require @claimant.way.slots() is none
  claim @claimant.testimony.points.has(result) and @has_shares_after(result)
  claim @mark.position.at_most(result.position)
  claim every cut: Fraction { @can_start_at(cut) == cut.at_most(result.position) }

  most = @claimant.high.total.sub(@claimant.share.times(@sides().right))
  var latest = copy @mark
  for index, known in @claimant.testimony.points {
    invariant @claimant.testimony.points.has(latest) and @has_shares_after(latest)

    // No later point that's been seen would do.
    invariant every seen in @claimant.testimony.points[..index] {
      not @has_shares_after(seen) or seen.position.at_most(latest.position)
    }

    proof shares.fits_up_to(
      @claimant.share,
      known.total,
      most,
      @claimant.high.total,
      @sides().right,
    )
    if latest.position.is_less(known.position) and not most.is_less(known.total) { latest = known }
  }

  latest
}

// Without slots, their side reaches their mark, or some other point that leaves it its shares.
pub spec fn Bid.can_go(self, side: Side, cut: Fraction) -> Bool {
  opaque

  (part, mark) = (@claimant.part, @mark.position)
  match @claimant.way {
    :at_marks => if side == :left { mark.at_most(cut) } else { cut.at_most(mark) }
    :widened(_) => if side == :left { mark.at_most(cut) } else { @can_start_at(cut) }
    :in_slots(slots) => slots.can_cut_at(part, cut, @sides())
      and (not @claimant.is_valuer() or match side {
        :left => suits_left(slots, part, cut, @sides(), mark, @claimant.lacks_shares())
        :right => suits_right(slots, part, cut, @sides(), mark)
      })
  }
}

// `span` is one side of a cut of their part, and they can go there.
pub spec fn Bid.can_go_to(self, side: Side, span: Span) -> Bool {
  opaque

  part = @claimant.part
  part.contains(span) and match side {
    :left => span.start == part.start and @can_go(:left, span.end)
    :right => span.end == part.end and @can_go(:right, span.start)
  }
}

// Moves them to one side of the cut, where their part is `span`.
pub fn Bid.go(take self, side: Side, span: Span) -> Claimant {
  proved require @can_go_to(side, span)
  claim result.is_same_as(old @claimant)
  claim result.part == span and result.sharers == (old self).sides().on(side)
  claim if is_content_with(old self, span) { is_content(result) }

  proof side_will_do(self, side, span)
  sharers = @sides().on(side)
  later = if side == :right { @point_in_place_of_mark(span.start) } else { none }
  Bid { claimant, mark } = take self
  var moved = match side {
    :left => Claimant { ..claimant, part: span, sharers, high: mark }
    :right => Claimant { ..claimant, part: span, sharers, low: later else mark }
  }

  moved.infer_worth()
  moved
}

// Someone who goes right values their side from their mark. But if a wanted length has moved the
// cut past that, they need a point inside their side, to show that it still holds its shares.
fn Bid.point_in_place_of_mark(self, cut: Fraction) -> Point? {
  // A cut in slots can pass their mark too, but there a side needn't hold its shares. So there may
  // be no such point, and none is needed.
  if @claimant.can_be_short { return none }
  if @mark.position.is_less(cut) { @latest_start() } else { none }
}
