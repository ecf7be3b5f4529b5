// The places where a stretch may be cut. Boundaries are numbered from 0, at the stretch's start, up
// to `count`, at its end. Slot i runs from boundary i to boundary i + 1.

import big { Integer }
import ../numbers/fraction { Fraction }
import ../numbers/span { Span }
import ./shares { Count }

// A stretch, and the slots that it's made of.
pub type Slots { pub readonly stretch: Span, pub readonly count: Integer, spacing: Spacing }

// Where the boundaries between the stretch's ends are. Even ones are worked out as they're needed,
// since there can be any number of them.
type Spacing = even(Fraction) | listed(List<Fraction>)

// A boundary in the caller's list, whose `index` counts from 0.
pub data Listed { index: Size, position: Fraction }

pub data Shortage { slots: Size, claimants: Count }

pub type SlotError =
  | length_not_positive
  | boundary_outside(Listed)
  | boundary_out_of_order(Listed)
  | too_few_slots(Shortage)

SlotError is Shown {
  fn text(self) -> Text {
    match self {
      :length_not_positive => "a slot's length has to be more than 0"
      :boundary_outside(bad) =>
        "the boundary {bad.position}, at index {bad.index}, is outside the stretch"
      :boundary_out_of_order(bad) =>
        "the boundary {bad.position}, at index {bad.index}, isn't after the one before it"
      :too_few_slots(counts) =>
        "there are fewer slots ({counts.slots}) than claimants ({counts.claimants})"
    }
  }
}

// Slots of one length, counted from the stretch's start. The last may be shorter.
pub fn Slots.of_length(stretch: Span, length: Fraction) -> Slots fails SlotError {
  if length.is_negative() or length.is_zero() { fail :length_not_positive }
  lengths = stretch.length().div(length) else never
  Slots { stretch, count: lengths.ceiling(), spacing: :even(length) }
}

// Slots between these boundaries, which are in increasing order. The stretch's ends are always
// boundaries, and may be listed too.
pub fn Slots.of_boundaries(stretch: Span, boundaries: [Fraction]) -> Slots fails SlotError {
  var inner = List<Fraction>()
  for index, position in boundaries {
    if position.is_less(stretch.start) or stretch.end.is_less(position) {
      fail :boundary_outside(Listed { index, position })
    }

    if index > 0 and not boundaries[index - 1].is_less(position) {
      fail :boundary_out_of_order(Listed { index, position })
    }

    if stretch.start.is_less(position) and position.is_less(stretch.end) { inner.push(position) }
  }

  Slots { stretch, count: Integer.from_int(inner.size + 1), spacing: :listed(inner) }
}

// Fails unless there's a slot for each claimant.
pub fn Slots.check_room(self, claimants: Count) fails SlotError {
  if @count.to_int() is some(slots) and slots < claimants {
    fail :too_few_slots(Shortage { slots, claimants })
  }
}

// The position of the boundary that has this number.
internal fn Slots.boundary(self, index: Integer) -> Fraction {
  if index.is_zero() { return @stretch.start }
  if index.compare(@count) == 0 { return @stretch.end }
  match @spacing {
    :even(length) => @stretch.start.add(length.mul(Fraction.from_big(index)))
    :listed(inner) => inner[(index.to_int() else never) - 1]
  }
}

// The number of the last boundary that's at or before `position`, which is in the stretch.
internal fn Slots.index_at(self, position: Fraction) -> Integer {
  if not position.is_less(@stretch.end) { return @count }
  match @spacing {
    :even(length) => (position.sub(@stretch.start).div(length) else never).floor()
    :listed(inner) => Integer.from_int(count_up_to(inner, position))
  }
}

// How many of these rising positions are at or before `limit`. It's a binary search of our own, for
// the same reason as a curve's.
fn count_up_to(positions: [Fraction], limit: Fraction) -> Size {
  var low: Size = 0, high: Size = positions.size
  while low < high {
    middle = (low + high) / 2
    if limit.is_less(positions[middle]) { high = middle } else { low = middle + 1 }
  }

  low
}
