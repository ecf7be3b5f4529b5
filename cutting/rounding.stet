// Where a part is cut when it has to be cut at a boundary.

import big { Integer }
import ../numbers/fraction { Fraction }
import ../numbers/span { Span }
import ./shares { Count }
import ./slots { Slots }

// What a part's marks decide. `left` and `right` count the claimants who go to each side.
internal data Parting {
  left: Count,
  right: Count,
  last_left_mark: Fraction,
  first_right_mark: Fraction,
  is_anyone_short: Bool,
}

// The boundary that the marks call for, moved just far enough to leave a slot for each claimant.
internal fn cut_in_slots(slots: Slots, part: Span, parting: Parting) -> Fraction {
  earliest = slots.index_at(part.start).add_int(parting.left)
  latest = slots.index_at(part.end).sub_int(parting.right)
  wanted = boundary_by_marks(slots, parting)
  if wanted.compare(earliest) < 0 { return slots.boundary(earliest) }
  if wanted.compare(latest) > 0 { return slots.boundary(latest) }
  slots.boundary(wanted)
}

// The number of the boundary that's nearest to halfway between the two marks, or the later of two.
fn boundary_by_marks(slots: Slots, parting: Parting) -> Integer {
  (earlier, later) = (parting.last_left_mark, parting.first_right_mark)
  halfway = shares.dividing_point(earlier, later, 2)
  index = slots.index_at(halfway)
  next = index.add_int(1)
  (start, end) = (slots.boundary(index), slots.boundary(next))

  // Someone who's short has marked so that the right side has its shares, and the left side bears
  // their loss. So the left side mustn't lose any of this slot too.
  if parting.is_anyone_short and start.is_less(earlier) and later.is_less(end) { return next }
  if halfway.sub(start).is_less(end.sub(halfway)) { index } else { next }
}
