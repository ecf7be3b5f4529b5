// Where a part is cut when it has to be cut at a boundary.

import big { Integer }
import ../numbers/fraction { Fraction }
import ../numbers/ratios
import ../numbers/span { Span }
import ./shares { Side, Sides }
import ./slots { Slots, boundary_has_its_index, index_is_last_by }

// What a part's marks decide.
internal data Parting {
  last_left_mark: Fraction,
  first_right_mark: Fraction,
  is_anyone_short: Bool,
}

internal spec fn Parting.is_in(self, part: Span) -> Bool {
  part.start.at_most(@last_left_mark)
    and @last_left_mark.at_most(@first_right_mark)
    and not part.end.at_most(@first_right_mark)
}

// The cut is fair to someone who goes left with this mark. Either they keep all that they marked,
// or they weren't short and lose less than a slot, or the right side is as small as it can be.
internal spec fn suits_left(
  slots: Slots,
  part: Span,
  cut: Fraction,
  sides: Sides,
  mark: Fraction,
  is_short: Bool,
) -> Bool {
  index = slots.index_of(cut)
  mark.at_most(cut)
    or (not is_short and mark.value().at_most(slots.at(index + 1)))
    or index == slots.index_of(part.end) - sides.right
}

// The cut is fair to someone who goes right with this mark. Either they lose at most a slot of what
// they marked, or the left side is as small as it can be.
internal spec fn suits_right(
  slots: Slots,
  part: Span,
  cut: Fraction,
  sides: Sides,
  mark: Fraction,
) -> Bool {
  index = slots.index_of(cut)
  slots.at(index - 1).at_most(mark.value()) or index == slots.index_of(part.start) + sides.left
}

// The boundary that the marks call for, moved just far enough to leave a slot for each claimant.
internal fn cut_in_slots(slots: Slots, part: Span, sides: Sides, parting: Parting) -> Fraction {
  proved require slots.has_room(part, sides.sharers()) and parting.is_in(part)
  claim slots.can_cut_at(part, result, sides)
  claim suits_left(slots, part, result, sides, parting.last_left_mark, parting.is_anyone_short)
  claim suits_right(slots, part, result, sides, parting.first_right_mark)

  earliest = slots.index_at(part.start).add_int(sides.left)
  latest = slots.index_at(part.end).sub_int(sides.right)
  wanted = boundary_by_marks(slots, parting)
  index = if wanted.compare(earliest) < 0 {
    earliest
  } else if wanted.compare(latest) > 0 {
    latest
  } else {
    wanted
  }

  cut = slots.boundary(index)
  proof boundary_has_its_index(slots, index.value(), cut)
  cut
}

// The boundary nearest to `position`, or the later of two, moved just far enough to leave a slot
// for each claimant. That's where the cut would be if everyone marked that position.
internal fn cut_near(slots: Slots, part: Span, position: Fraction, sides: Sides) -> Fraction {
  proved require slots.has_room(part, sides.sharers()) and part.surrounds(position)
  claim slots.can_cut_at(part, result, sides)

  parting = Parting { last_left_mark: position, first_right_mark: position, is_anyone_short: false }

  cut_in_slots(slots, part, sides, parting)
}

// The boundary that gives one side just a slot for each of its claimants.
internal fn tight_cut(slots: Slots, part: Span, tight: Side, sides: Sides) -> Fraction {
  proved require slots.has_room(part, sides.sharers())
  claim slots.can_cut_at(part, result, sides)
  claim slots.index_of(result) == match tight {
    :left => slots.index_of(part.start) + sides.left
    :right => slots.index_of(part.end) - sides.right
  }

  index = match tight {
    :left => slots.index_at(part.start).add_int(sides.left)
    :right => slots.index_at(part.end).sub_int(sides.right)
  }

  cut = slots.boundary(index)
  proof boundary_has_its_index(slots, index.value(), cut)
  cut
}

// The number of the boundary that's nearest to halfway between the two marks, or the later of two.
fn boundary_by_marks(slots: Slots, parting: Parting) -> Integer {
  proved require parting.is_in(slots.stretch)
  spec chosen = result.value()
  spec last_left = parting.last_left_mark.value()
  claim 0 <= chosen <= slots.size()
  claim last_left.at_most(slots.at(chosen))
    or (not parting.is_anyone_short
      and chosen < slots.size()
      and last_left.at_most(slots.at(chosen + 1)))
  claim chosen == 0 or slots.at(chosen - 1).at_most(parting.first_right_mark.value())

  (earlier, later) = (parting.last_left_mark, parting.first_right_mark)
  halfway = shares.dividing_point(earlier, later, 2)
  index = slots.index_at(halfway)
  proof index_is_last_by(slots, halfway)
  next = index.add_int(1)
  (start, end) = (slots.boundary(index), slots.boundary(next))

  // Someone who's short has marked so that the right side has its shares, and the left side bears
  // their loss. So the left side mustn't lose any of this slot too.
  if parting.is_anyone_short and start.is_less(earlier) and later.is_less(end) { return next }
  proof halfway_is_nearer_the_end(start, end, earlier, halfway, later)
  if halfway.sub(start).is_less(end.sub(halfway)) { index } else { next }
}

// If a slot has the earlier mark inside it and the later beyond it, its start isn't the nearer end.
proof fn halfway_is_nearer_the_end(
  start: Fraction,
  end: Fraction,
  earlier: Fraction,
  halfway: Fraction,
  later: Fraction,
) {
  require shares.divides(halfway, earlier, later, 1, 2)
  claim if start.at_most(earlier) and end.at_most(later) {
    shares.rise(halfway, end).at_most(shares.rise(start, halfway))
  }

  if not (start.at_most(earlier) and end.at_most(later)) { return }
  shares.right_has_the_rest(halfway, earlier, later, 1, 2)
  ratios.difference_grows(earlier.value(), halfway.value(), start.value(), halfway.value())
}
