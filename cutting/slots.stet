// The places where a stretch may be cut. Boundaries are numbered from 0, at the stretch's start, up
// to `count`, at its end. Slot i runs from boundary i to boundary i + 1.

part slots_proofs

import big { Integer }
import ../numbers/fraction { Fraction }
import ../numbers/ratios { Ratio, ratio, zero }
import ../numbers/span { Span }
import ./shares { Count, Sides }

// A stretch, and the slots that it's made of.
pub type Slots { pub readonly stretch: Span, pub readonly count: Integer, spacing: Spacing }
  claim @count.value() > 0 and @spacing.fills(@stretch, @count.value())

// Where the boundaries between the stretch's ends are. Even ones are worked out as they're needed,
// since there can be any number of them.
type Spacing = even(Fraction) | listed(List<Fraction>)

pub spec fn Slots.size(self) -> Int { @count.value() }

// The position of the boundary that has this number. `boundaries_rise` proves that they're in
// order.
pub spec fn Slots.at(self, index: Int) -> Ratio {
  opaque

  claim if index == 0 { result == @stretch.start.value() }
  claim if index == @size() { result == @stretch.end.value() }

  if index <= 0 { return @stretch.start.value() }
  if index >= @size() { return @stretch.end.value() }
  match @spacing {
    :even(length) => lengths_on(@stretch.start, length, ratio(index, 1))
    :listed(inner) => (inner.get(index - 1) else @stretch.end).value()
  }
}

// start + length * times
pub spec fn lengths_on(start: Fraction, length: Fraction, times: Ratio) -> Ratio {
  start.value().plus(length.value().times(times))
}

pub spec fn Slots.has_boundary(self, position: Fraction) -> Bool {
  opaque

  any index in 0..=@size() { @at(index) == position.value() }
}

// The span runs from some boundary to the next.
pub spec fn Slots.is_one_slot(self, span: Span) -> Bool {
  opaque

  any index in 0..@size() {
    @at(index) == span.start.value() and @at(index + 1) == span.end.value()
  }
}

// The number of the last boundary that's at or before `position`.
pub spec fn Slots.index_of(self, position: Fraction) -> Int {
  opaque

  claim 0 <= result <= @size()

  last_by(self, position.value(), @size())
}

// The part's ends are boundaries, and it has a slot for each of its sharers.
pub spec fn Slots.has_room(self, part: Span, sharers: Int) -> Bool {
  (first, last) = (@index_of(part.start), @index_of(part.end))
  @stretch.contains(part)
    and @at(first) == part.start.value()
    and @at(last) == part.end.value()
    and last - first >= sharers
}

// Without slots, any part has room for any number.
pub spec fn is_roomy(slots: Slots?, part: Span, sharers: Int) -> Bool {
  given = slots else return true
  given.has_room(part, sharers)
}

// A division of this stretch among this many claimants can use these slots.
pub spec fn are_usable(slots: Slots?, stretch: Span, claimants: Int) -> Bool {
  given = slots else return true
  given.stretch == stretch and given.has_room(stretch, claimants)
}

// The cut is on a boundary inside the part, with at least this many slots on each side of it.
pub spec fn Slots.leaves_room(self, part: Span, cut: Fraction, left: Int, right: Int) -> Bool {
  index = @index_of(cut)
  part.surrounds(cut)
    and @at(index) == cut.value()
    and @index_of(part.start) + left <= index <= @index_of(part.end) - right
}

// Each side of the cut has a slot for each who goes there.
internal spec fn Slots.can_cut_at(self, part: Span, cut: Fraction, sides: Sides) -> Bool {
  @leaves_room(part, cut, sides.left, sides.right)
}

// A boundary in the caller's list, whose `index` counts from 0.
pub data Listed { index: Size, position: Fraction }

pub data Shortage { slots: Int, claimants: Count }

pub type SlotError =
  | length_not_positive
  | boundary_outside(Listed)
  | boundary_out_of_order(Listed)
  | too_few_slots(Shortage)

SlotError is Shown {
  fn text(self) -> Text {
    match self {
      :length_not_positive => "a slot's length has to be more than 0"
      :boundary_outside(bad) =>
        "the boundary {bad.position}, at index {bad.index}, is outside the stretch"
      :boundary_out_of_order(bad) =>
        "the boundary {bad.position}, at index {bad.index}, isn't after the one before it"
      :too_few_slots(counts) =>
        "there are fewer slots ({counts.slots}) than claimants ({counts.claimants})"
    }
  }
}

// Slots of one length, counted from the stretch's start. The last may be shorter.
pub fn Slots.of_length(stretch: Span, length: Fraction) -> Slots fails SlotError {
  claim fails == length.value().at_most(zero())
  claim if fails { fails :length_not_positive }
  claim if succeeds {
    result.stretch == stretch
      and (every index in 0..result.size() {
        result.at(index) == lengths_on(stretch.start, length, ratio(index, 1))
      })
      and stretch.end.value().at_most(lengths_on(stretch.start, length, ratio(result.size(), 1)))
  } by {
    if succeeds { even_boundaries(result, length) }
  }

  claim never panics except [fraction.cancel, "deep recursion"]

  if length.is_negative() or length.is_zero() { fail :length_not_positive }
  lengths = stretch.length().div(length) else never
  count = lengths.ceiling()
  proof enough_lengths_fill(stretch, length, lengths.value(), count.value())
  Slots { stretch, count, spacing: :even(length) }
}

// Slots between these boundaries, which are in increasing order. The stretch's ends are always
// boundaries, and may be listed too.
pub fn Slots.of_boundaries(stretch: Span, boundaries: [Fraction]) -> Slots fails SlotError {
  claim succeeds == are_valid(stretch, boundaries)
  claim if succeeds {
    result.stretch == stretch and every position: Fraction {
      result.has_boundary(position)
        == (is_among(position, [stretch.start, stretch.end]) or is_among(position, boundaries))
    }
  }

  // An error blames the first bad boundary, for the right reason.
  claim if fails :boundary_outside(bad) {
    bad.is_first_to_blame(stretch, boundaries) and not stretch.has(bad.position)
  }

  claim if fails :boundary_out_of_order(bad) {
    bad.is_first_to_blame(stretch, boundaries)
      and bad.index > 0
      and bad.position.at_most(boundaries[bad.index - 1])
  }

  claim not (fails :length_not_positive) and not (fails :too_few_slots(_))
  claim never panics except ["deep recursion"]

  var inner = List<Fraction>()
  for index, position in boundaries {
    invariant are_valid(stretch, boundaries[..index])

    // Those that are strictly inside the stretch have been kept.
    invariant inner == boundaries[..index].filter(earlier => stretch.surrounds(earlier))
    invariant every kept in inner { index > 0 and kept.at_most(boundaries[index - 1]) }

    if position.is_less(stretch.start) or stretch.end.is_less(position) {
      fail :boundary_outside(Listed { index, position })
    }

    if index > 0 and not boundaries[index - 1].is_less(position) {
      fail :boundary_out_of_order(Listed { index, position })
    }

    if stretch.start.is_less(position) and position.is_less(stretch.end) { inner.push(position) }
  }

  slots = Slots { stretch, count: Integer.from_int(inner.size + 1), spacing: :listed(inner) }
  proof listed_boundaries(slots, boundaries)
  slots
}

// Each boundary is in the stretch, and after the one before it.
pub spec fn are_valid(stretch: Span, boundaries: [Fraction]) -> Bool {
  every i, position in boundaries {
    stretch.has(position) and (i == 0 or not position.at_most(boundaries[i - 1]))
  }
}

pub spec fn is_among(position: Fraction, positions: [Fraction]) -> Bool {
  any other in positions { other.value() == position.value() }
}

pub spec fn Listed.is_first_to_blame(self, stretch: Span, boundaries: [Fraction]) -> Bool {
  boundaries.get(@index) == @position and are_valid(stretch, boundaries[..@index])
}

// Fails unless there's a slot for each claimant.
pub fn Slots.check_room(self, claimants: Count) fails SlotError {
  claim fails == (@size() < claimants)
  claim if fails {
    fails :too_few_slots(counts) and counts.slots == @size() and counts.claimants == claimants
  }

  claim if succeeds { @has_room(@stretch, claimants) }

  proof boundary_has_its_index(self, 0, @stretch.start)
  proof boundary_has_its_index(self, @size(), @stretch.end)
  if @count.to_int() is some(slots) and slots < claimants {
    fail :too_few_slots(Shortage { slots, claimants })
  }
}

// The position of the boundary that has this number.
internal fn Slots.boundary(self, index: Integer) -> Fraction {
  proved require 0 <= index.value() <= @size()
  claim result.value() == @at(index.value())

  if index.is_zero() { return @stretch.start }
  if index.compare(@count) == 0 { return @stretch.end }
  match @spacing {
    :even(length) => @stretch.start.add(length.mul(Fraction.from_big(index)))
    :listed(inner) => inner[(index.to_int() else never) - 1]
  }
}

// The number of the last boundary that's at or before `position`, which is in the stretch.
internal fn Slots.index_at(self, position: Fraction) -> Integer {
  proved require @stretch.has(position)
  claim result.value() == @index_of(position) by { has_one_index(self, result.value(), position) }

  if not position.is_less(@stretch.end) { return @count }
  match @spacing {
    :even(length) => {
      lengths = position.sub(@stretch.start).div(length) else never
      index = lengths.floor()
      proof whole_lengths_find_slot(self, length, position, lengths.value(), index.value())
      index
    }
    :listed(inner) => Integer.from_int(count_up_to(inner, position))
  }
}

// How many of these rising positions are at or before `limit`. It's a binary search of our own, for
// the same reason as a curve's.
fn count_up_to(positions: [Fraction], limit: Fraction) -> Size {
  claim result <= positions.size
  claim result == 0 or positions[result - 1].at_most(limit)
  claim result == positions.size or not positions[result].at_most(limit)

  var low: Size = 0, high: Size = positions.size
  while low < high {
    // The position before `low` is at or before the limit, and the one at `high` is after it.
    invariant low == 0 or positions[low - 1].at_most(limit)
    invariant high == positions.size or not positions[high].at_most(limit)

    middle = (low + high) / 2
    if limit.is_less(positions[middle]) { high = middle } else { low = middle + 1 }
  }

  low
}
