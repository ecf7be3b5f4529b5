// Where a part is cut when it has to be cut at a boundary.

import big { Integer }
import ../numbers/fraction { Fraction }
import ../numbers/span { Span }
import ./shares { Count }
import ./slots { Slots, boundary_has_its_index, index_is_last_by }

// What a part's marks decide. `left` and `right` count the claimants who go to each side.
internal data Parting {
  left: Count,
  right: Count,
  last_left_mark: Fraction,
  first_right_mark: Fraction,
  is_anyone_short: Bool,
}

internal spec fn Parting.is_in(self, part: Span) -> Bool {
  part.start.at_most(@last_left_mark)
    and @last_left_mark.at_most(@first_right_mark)
    and not part.end.at_most(@first_right_mark)
}

// The boundary that the marks call for, moved just far enough to leave a slot for each claimant.
internal fn cut_in_slots(slots: Slots, part: Span, parting: Parting) -> Fraction {
  proved require slots.has_room(part, parting.left + parting.right) and parting.is_in(part)
  claim slots.leaves_room(part, result, parting.left, parting.right)

  earliest = slots.index_at(part.start).add_int(parting.left)
  latest = slots.index_at(part.end).sub_int(parting.right)
  wanted = boundary_by_marks(slots, parting)
  index = if wanted.compare(earliest) < 0 {
    earliest
  } else if wanted.compare(latest) > 0 {
    latest
  } else {
    wanted
  }

  cut = slots.boundary(index)
  proof boundary_has_its_index(slots, index.value(), cut)
  cut
}

// The number of the boundary that's nearest to halfway between the two marks, or the later of two.
fn boundary_by_marks(slots: Slots, parting: Parting) -> Integer {
  proved require parting.is_in(slots.stretch)
  claim 0 <= result.value() <= slots.size()

  (earlier, later) = (parting.last_left_mark, parting.first_right_mark)
  halfway = shares.dividing_point(earlier, later, 2)
  index = slots.index_at(halfway)
  proof index_is_last_by(slots, halfway)
  next = index.add_int(1)
  (start, end) = (slots.boundary(index), slots.boundary(next))

  // Someone who's short has marked so that the right side has its shares, and the left side bears
  // their loss. So the left side mustn't lose any of this slot too.
  if parting.is_anyone_short and start.is_less(earlier) and later.is_less(end) { return next }
  if halfway.sub(start).is_less(end.sub(halfway)) { index } else { next }
}
