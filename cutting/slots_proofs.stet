// Why the boundaries are in order, and why a position has just one number among them.

part of slots

// The spacing makes `count` slots of the stretch, and none is empty.
spec fn Spacing.fills(self, stretch: Span, count: Int) -> Bool {
  match self {
    :even(length) => zero().is_below(length.value())
      and lengths_on(stretch.start, length, ratio(count - 1, 1)).is_below(stretch.end.value())
      and stretch.end.value().at_most(lengths_on(stretch.start, length, ratio(count, 1)))
    :listed(inner) => inner.size + 1 == count
      and are_rising(inner)
      and every position in inner { stretch.surrounds(position) }
  }
}

spec fn are_rising(positions: [Fraction]) -> Bool {
  opaque

  every j in 0..positions.size {
    every i in 0..j { not positions[j].at_most(positions[i]) }
  }
}

// The last boundary, of those up to number `index`, that's at or before `position`.
spec fn last_by(slots: Slots, position: Ratio, index: Int) -> Int {
  decreases max(index, 0)
  claim 0 <= result <= max(index, 0)
  claim result == 0 or slots.at(result).at_most(position)
  claim result >= index or position.is_below(slots.at(result + 1))

  if index <= 0 { return 0 }
  if slots.at(index).at_most(position) { index } else { last_by(slots, position, index - 1) }
}

proof fn lengths_keep_order(start: Fraction, length: Fraction, a: Ratio, b: Ratio) {
  require zero().is_below(length.value())
  claim lengths_on(start, length, a).at_most(lengths_on(start, length, b)) == a.at_most(b)

  ratios.product_keeps_order(length.value(), a, b)
  ratios.sum_keeps_order(start.value(), length.value().times(a), length.value().times(b))
}

proof fn whole_lengths_keep_order(start: Fraction, length: Fraction, i: Int, j: Int) {
  require zero().is_below(length.value())
  claim lengths_on(start, length, ratio(i, 1)).at_most(lengths_on(start, length, ratio(j, 1)))
    == (i <= j)

  lengths_keep_order(start, length, ratio(i, 1), ratio(j, 1))
  ratios.order_rule(i, 1, j, 1)
}

proof fn no_lengths_on(start: Fraction, length: Fraction) {
  claim lengths_on(start, length, zero()) == start.value()

  ratios.plain_products(length.value())
  ratios.zero_adds_nothing(start.value())
}

proof fn enough_lengths_fill(stretch: Span, length: Fraction, lengths: Ratio, count: Int) {
  require zero().is_below(length.value())
  require length.value().times(lengths) == stretch.end.value().minus(stretch.start.value())
  require ratio(count - 1, 1).is_below(lengths), lengths.at_most(ratio(count, 1))
  claim count > 0 and Spacing.even(length).fills(stretch, count)

  ratios.difference_adds_back(stretch.start.value(), stretch.end.value())
  lengths_keep_order(stretch.start, length, lengths, ratio(count - 1, 1))
  lengths_keep_order(stretch.start, length, lengths, ratio(count, 1))
  no_lengths_on(stretch.start, length)
  whole_lengths_keep_order(stretch.start, length, count, 0)
}

proof fn even_boundaries(slots: Slots, length: Fraction) {
  require slots.spacing == :even(length)
  claim every index in 0..slots.size() {
    slots.at(index) == lengths_on(slots.stretch.start, length, ratio(index, 1))
  }

  no_lengths_on(slots.stretch.start, length)
}

proof fn listed_boundaries(slots: Slots, given: [Fraction]) {
  spec stretch = slots.stretch

  require slots.spacing is :listed(inner) and inner == given.filter(each => stretch.surrounds(each))
  require every position in given { stretch.has(position) }

  claim every position: Fraction {
    slots.has_boundary(position)
      == (is_among(position, [stretch.start, stretch.end]) or is_among(position, given))
  } by {
    listed_boundary(slots, position)
  }
}

proof fn listed_boundary(slots: Slots, position: Fraction) {
  require slots.spacing is :listed(_)
  claim slots.spacing is :listed(inner)
    and slots.has_boundary(position)
      == (is_among(position, [slots.stretch.start, slots.stretch.end]) or is_among(position, inner))

  :listed(inner) = slots.spacing else return
  prove every i, each in inner { slots.at(i + 1) == each.value() }
  prove slots.at(0) == slots.stretch.start.value()
    and slots.at(slots.size()) == slots.stretch.end.value()
}

proof fn later_boundary_is_later(slots: Slots, i: Int, j: Int) {
  require 0 <= i < j <= slots.size()
  claim slots.at(i).is_below(slots.at(j))

  if slots.spacing is :even(length) {
    even_boundaries(slots, length)
    whole_lengths_keep_order(slots.stretch.start, length, j, i)
    whole_lengths_keep_order(slots.stretch.start, length, i, slots.size() - 1)
  }
}

pub proof fn boundaries_rise(slots: Slots, i: Int, j: Int) {
  about slots.at(i), slots.at(j)
  claim if 0 <= i <= slots.size() and 0 <= j <= slots.size() {
    slots.at(i).at_most(slots.at(j)) == (i <= j)
  }

  if 0 <= j < i <= slots.size() { later_boundary_is_later(slots, j, i) }
}

// The boundary with this number is the last that's at or before `position`.
pub spec fn Slots.is_last_by(self, index: Int, position: Fraction) -> Bool {
  0 <= index <= @size()
    and @at(index).at_most(position.value())
    and (index == @size() or position.value().is_below(@at(index + 1)))
}

proof fn has_one_index(slots: Slots, index: Int, position: Fraction) {
  require slots.is_last_by(index, position)
  claim slots.index_of(position) == index
}

pub proof fn boundary_has_its_index(slots: Slots, index: Int, position: Fraction) {
  require 0 <= index <= slots.size(), slots.at(index) == position.value()
  claim slots.index_of(position) == index
}

proof fn whole_lengths_find_slot(
  slots: Slots,
  length: Fraction,
  position: Fraction,
  lengths: Ratio,
  index: Int,
) {
  spec start = slots.stretch.start

  require slots.spacing == :even(length),
    start.at_most(position),
    not slots.stretch.end.at_most(position)
  require length.value().times(lengths) == position.value().minus(start.value())
  require ratio(index, 1).at_most(lengths), lengths.is_below(ratio(index + 1, 1))

  claim slots.is_last_by(index, position)

  ratios.difference_adds_back(start.value(), position.value())
  lengths_keep_order(start, length, ratio(index, 1), lengths)
  lengths_keep_order(start, length, ratio(index + 1, 1), lengths)
  no_lengths_on(start, length)
  whole_lengths_keep_order(start, length, index + 1, 0)
  whole_lengths_keep_order(start, length, slots.size(), index)
  even_boundaries(slots, length)
}
