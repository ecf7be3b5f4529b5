// Finds boundaries at which a part could be cut. rounding.stet chooses among them.

import big { Integer }
import ../numbers/fraction { Fraction }
import ../numbers/span { Span }
import ./shares { Side, Sides }
import ./slots { Slots, boundary_has_its_index }

// The slot from boundary `index` to the next.
internal data Slot { index: Integer, start: Fraction, end: Fraction }

// A position on a boundary is in the slot that starts there.
internal fn slot_at(slots: Slots, position: Fraction) -> Slot {
  proved require slots.stretch.start.at_most(position) and not slots.stretch.end.at_most(position)
  spec number = result.index.value()
  claim 0 <= number < slots.size()
  claim result.start.value() == slots.at(number) and result.end.value() == slots.at(number + 1)
  claim result.start.at_most(position) and not result.end.at_most(position)

  index = slots.index_at(position)
  Slot { start: slots.boundary(index), end: slots.boundary(index.add_int(1)), index }
}

internal fn Slot.end_index(self) -> Integer { @index.add_int(1) }

// The number of the boundary that's nearer to `position`, or the later if they're equally near.
internal fn Slot.index_nearer(self, position: Fraction) -> Integer {
  if position.sub(@start).is_less(@end.sub(position)) { @index } else { @end_index() }
}

// The boundary that has this number, moved just far enough to leave a slot for each claimant.
internal fn cut_with_room(slots: Slots, part: Span, sides: Sides, wanted: Integer) -> Fraction {
  proved require slots.has_room(part, sides.sharers())
  claim slots.can_cut_at(part, result, sides)
  claim slots.index_of(result) == min(
    max(wanted.value(), slots.index_of(part.start) + sides.left),
    slots.index_of(part.end) - sides.right,
  )

  earliest = tight_index(slots, part, sides, :left)
  latest = tight_index(slots, part, sides, :right)
  index = if wanted.compare(earliest) < 0 {
    earliest
  } else if wanted.compare(latest) > 0 {
    latest
  } else {
    wanted
  }

  cut = slots.boundary(index)
  proof boundary_has_its_index(slots, index.value(), cut)
  cut
}

// The boundary nearest to `position`, or the later of two, moved just far enough to leave a slot
// for each claimant.
internal fn cut_near(slots: Slots, part: Span, sides: Sides, position: Fraction) -> Fraction {
  proved require slots.has_room(part, sides.sharers()) and part.surrounds(position)
  claim slots.can_cut_at(part, result, sides)

  cut_with_room(slots, part, sides, slot_at(slots, position).index_nearer(position))
}

// The boundary that gives one side just a slot for each of its claimants.
internal fn tight_cut(slots: Slots, part: Span, sides: Sides, tight: Side) -> Fraction {
  proved require slots.has_room(part, sides.sharers())
  claim slots.can_cut_at(part, result, sides)
  claim slots.index_of(result) == match tight {
    :left => slots.index_of(part.start) + sides.left
    :right => slots.index_of(part.end) - sides.right
  }

  index = tight_index(slots, part, sides, tight)
  cut = slots.boundary(index)
  proof boundary_has_its_index(slots, index.value(), cut)
  cut
}

fn tight_index(slots: Slots, part: Span, sides: Sides, tight: Side) -> Integer {
  proved require slots.stretch.contains(part)

  match tight {
    :left => slots.index_at(part.start).add_int(sides.left)
    :right => slots.index_at(part.end).sub_int(sides.right)
  }
}
