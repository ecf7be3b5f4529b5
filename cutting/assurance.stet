// Why nobody in slots is short by more than one slot's worth. This is only for proofs.
//
// A claimant's deficit is what their part lacks of a share for each claimant in it. At a cut, one
// of three things happens to them:
// - The other side is worth no more than its shares, so their deficit doesn't grow.
// - Their side would hold its shares with one more slot, so that slot covers their new deficit.
// - A slot on the other side is worth a whole share, which is the most that they could ever lack.

import ../numbers/fraction { Fraction }
import ../numbers/ratios { Ratio, zero }
import ../numbers/span { Span }
import ../values/valuation { Statement, Valuation, total_never_falls }
import ./shares { Count, Share, Sides }
import ./slots { Slots }

pub spec fn slot_worth(values: Valuation, slots: Slots, index: Int) -> Ratio {
  values.total(slots.at(index + 1)).minus(values.total(slots.at(index)))
}

pub spec fn is_outside(slots: Slots, index: Int, span: Span) -> Bool {
  slots.at(index + 1).at_most(span.start.value()) or span.end.value().at_most(slots.at(index))
}

// By these values, some one slot outside the span is worth at least `amount`.
pub spec fn one_slot_covers(values: Valuation, slots: Slots, span: Span, amount: Ratio) -> Bool {
  opaque

  any index in 0..slots.size() {
    is_outside(slots, index, span) and amount.at_most(slot_worth(values, slots, index))
  }
}

// One claimant, with the values that they really have.
spec data Standing { values: Valuation, slots: Slots, share: Share }

spec fn Standing.deficit(self, part: Span, sharers: Int) -> Ratio {
  @share.worth_of(sharers).minus(@values.worth(part.start, part.end))
}

spec fn Standing.is_covered(self, part: Span, sharers: Int) -> Bool {
  opaque

  @deficit(part, sharers).at_most(zero())
    or one_slot_covers(@values, @slots, part, @deficit(part, sharers))
    or one_slot_covers(@values, @slots, part, @share.worth_of(1))
}

// Whatever values lie behind what was said, the claimant's deficit in this part is covered.
pub spec fn is_assured(
  said: [Statement],
  slots: Slots?,
  share: Share,
  part: Span,
  sharers: Int,
) -> Bool {
  opaque

  given = slots else return true
  every values: Valuation {
    not values.explains(said) or Standing { values, slots: given, share }.is_covered(part, sharers)
  }
}

// The cut is fair to someone who goes left with this mark. Either they keep all that they marked,
// or they weren't short and lose less than a slot, or the right side is as small as it can be.
pub spec fn suits_left(
  slots: Slots,
  part: Span,
  cut: Fraction,
  sides: Sides,
  mark: Fraction,
  is_short: Bool,
) -> Bool {
  index = slots.index_of(cut)
  mark.at_most(cut)
    or (not is_short and mark.value().at_most(slots.at(index + 1)))
    or index == slots.index_of(part.end) - sides.right
}

// The cut is fair to someone who goes right with this mark. Either they lose at most a slot of what
// they marked, or the left side is as small as it can be.
pub spec fn suits_right(
  slots: Slots,
  part: Span,
  cut: Fraction,
  sides: Sides,
  mark: Fraction,
) -> Bool {
  index = slots.index_of(cut)
  slots.at(index - 1).at_most(mark.value()) or index == slots.index_of(part.start) + sides.left
}

// What a claimant's mark shows, where `before` and `after` are the worths on its two sides.
pub spec data Split { mark: Fraction, before: Ratio, after: Ratio, is_short: Bool }

pub spec fn Split.is_sound(self, share: Share, part: Span, sides: Sides) -> Bool {
  part.has(@mark)
    and (if @is_short {
      @after.at_most(share.worth_of(sides.right))
    } else {
      share.worth_of(sides.left).at_most(@before)
    })
    and (@mark == part.start or share.worth_of(sides.right).at_most(@after))
}

pub spec fn Split.is_implied_by(self, said: [Statement], part: Span) -> Bool {
  valuation.implies(said, Statement { start: part.start, end: @mark, worth: @before })
    and valuation.implies(said, Statement { start: @mark, end: part.end, worth: @after })
}

spec fn Split.is_true_of(self, values: Valuation, part: Span) -> Bool {
  values.worth(part.start, @mark) == @before and values.worth(@mark, part.end) == @after
}

pub proof fn starts_assured(said: [Statement], slots: Slots?, share: Share, stretch: Span) {
  require valuation.implies(said, valuation.is_worth(stretch, share.whole))
  claim is_assured(said, slots, share, stretch, share.claimants)

  ratios.equality_rule(share.claimants, share.claimants, 1, 1)
  ratios.plain_products(share.whole.value())
  ratios.zero_differences(share.whole.value())
}

// Someone who values the whole at nothing has no deficit in any part.
pub proof fn nothing_is_assured(
  said: [Statement],
  slots: Slots?,
  share: Share,
  part: Span,
  sharers: Int,
) {
  require share.whole.value() == zero()
  claim is_assured(said, slots, share, part, sharers)

  given = slots else return
  shares.shares_of_nothing(share, sharers)
  prove every values: Valuation {
    Standing { values, slots: given, share }.is_covered(part, sharers)
  } by {
    total_never_falls(values, part.start.value(), part.end.value())
    ratios.sign_of_difference(values.total(part.start.value()), values.total(part.end.value()))
    ratios.sign_of_difference(values.worth(part.start, part.end), zero())
  }
}

pub proof fn stays_assured(
  said: [Statement],
  next: Statement,
  slots: Slots?,
  share: Share,
  part: Span,
  sharers: Int,
) {
  require is_assured(said, slots, share, part, sharers)
  claim is_assured(said + [next], slots, share, part, sharers)
}

pub proof fn left_is_assured(
  said: [Statement],
  slots: Slots,
  share: Share,
  part: Span,
  side: Span,
  sides: Sides,
  split: Split,
) {
  require is_assured(said, slots, share, part, sides.sharers()),
    slots.has_room(part, sides.sharers())
  require split.is_sound(share, part, sides), split.is_implied_by(said, part)
  require side.start == part.start, slots.can_cut_at(part, side.end, sides)
  require suits_left(slots, part, side.end, sides, split.mark, split.is_short)
  claim is_assured(said, slots, share, side, sides.left)

  prove every values: Valuation {
    if values.explains(said) {
      Standing { values, slots, share }.is_covered(side, sides.left)
    }
  } by {
    valuation.bears_out_what_is_implied(values, said)
    left_is_covered(Standing { values, slots, share }, part, side, sides, split)
  }
}

pub proof fn right_is_assured(
  said: [Statement],
  slots: Slots,
  share: Share,
  part: Span,
  side: Span,
  sides: Sides,
  split: Split,
) {
  require is_assured(said, slots, share, part, sides.sharers()),
    slots.has_room(part, sides.sharers())
  require split.is_sound(share, part, sides), split.is_implied_by(said, part)
  require side.end == part.end, slots.can_cut_at(part, side.start, sides)
  require suits_right(slots, part, side.start, sides, split.mark)
  claim is_assured(said, slots, share, side, sides.right)

  prove every values: Valuation {
    if values.explains(said) {
      Standing { values, slots, share }.is_covered(side, sides.right)
    }
  } by {
    valuation.bears_out_what_is_implied(values, said)
    right_is_covered(Standing { values, slots, share }, part, side, sides, split)
  }
}

// Once the part is theirs alone, what they lack of their share is its deficit.
pub proof fn shortfall_is_covered(
  said: [Statement],
  slots: Slots,
  share: Share,
  part: Span,
  worth: Fraction,
) {
  require is_assured(said, slots, share, part, 1),
    valuation.implies(said, valuation.is_worth(part, worth))
  require worth.value().is_below(share.worth_of(1))
  claim every values: Valuation {
    if values.explains(said) {
      one_slot_covers(values, slots, part, share.worth_of(1).minus(worth.value()))
    }
  } by {
    lone_deficit_is_covered(Standing { values, slots, share }, part)
  }
}

proof fn lone_deficit_is_covered(own: Standing, part: Span) {
  spec (share, worth) = (own.share.worth_of(1), own.values.worth(part.start, part.end))

  require own.is_covered(part, 1), worth.is_below(share)

  claim one_slot_covers(own.values, own.slots, part, share.minus(worth))

  ratios.sign_of_difference(worth, share)
  total_never_falls(own.values, part.start.value(), part.end.value())
  ratios.sign_of_difference(
    own.values.total(part.start.value()),
    own.values.total(part.end.value()),
  )
  ratios.difference_grows(worth, share, zero(), share)
  ratios.zero_differences(share)
  still_covers(own, part, share, part, share.minus(worth))
}

proof fn left_is_covered(own: Standing, part: Span, side: Span, sides: Sides, split: Split) {
  spec (values, slots, cut) = (own.values, own.slots, side.end)

  require own.is_covered(part, sides.sharers()), slots.has_room(part, sides.sharers())
  require split.is_sound(own.share, part, sides), split.is_true_of(values, part)
  require side.start == part.start, slots.can_cut_at(part, cut, sides)
  require suits_left(slots, part, cut, sides, split.mark, split.is_short)

  claim own.is_covered(side, sides.left)

  (index, last) = (slots.index_of(cut), slots.index_of(part.end))
  ratios.differences_add_up(
    values.total(part.start.value()),
    values.total(cut.value()),
    values.total(part.end.value()),
  )
  if index == last - sides.right {
    run_is_modest_or_covers(own, side, index, last)
    other_side_is_modest(own, part, side, sides.left, sides.right, values.worth(cut, part.end))
  } else if split.is_short {
    worth_grows(values, cut.value(), part.end.value(), split.mark.value(), part.end.value())
    other_side_is_modest(own, part, side, sides.left, sides.right, values.worth(cut, part.end))
  } else {
    next = slots.at(index + 1)
    worth_grows(values, part.start.value(), split.mark.value(), part.start.value(), next)
    ratios.differences_add_up(
      values.total(part.start.value()),
      values.total(cut.value()),
      values.total(next),
    )
    one_more_slot_would_do(own, side, sides.left, index)
  }
}

proof fn right_is_covered(own: Standing, part: Span, side: Span, sides: Sides, split: Split) {
  spec (values, slots, cut) = (own.values, own.slots, side.start)

  require own.is_covered(part, sides.sharers()), slots.has_room(part, sides.sharers())
  require split.is_sound(own.share, part, sides), split.is_true_of(values, part)
  require side.end == part.end, slots.can_cut_at(part, cut, sides)
  require suits_right(slots, part, cut, sides, split.mark)

  claim own.is_covered(side, sides.right)

  (first, index) = (slots.index_of(part.start), slots.index_of(cut))
  (at_cut, at_end) = (values.total(cut.value()), values.total(part.end.value()))
  if index == first + sides.left {
    ratios.differences_add_up(values.total(part.start.value()), at_cut, at_end)
    run_is_modest_or_covers(own, side, first, index)
    other_side_is_modest(own, part, side, sides.right, sides.left, values.worth(part.start, cut))
  } else {
    previous = slots.at(index - 1)
    worth_grows(values, split.mark.value(), part.end.value(), previous, part.end.value())
    ratios.differences_add_up(values.total(previous), at_cut, at_end)
    ratios.sum_commutes(slot_worth(values, slots, index - 1), values.worth(cut, part.end))
    one_more_slot_would_do(own, side, sides.right, index - 1)
  }
}

// `rest` is the worth of the other side, where `others` claimants go.
proof fn other_side_is_modest(
  own: Standing,
  part: Span,
  side: Span,
  sharers: Count,
  others: Count,
  rest: Ratio,
) {
  spec (worth, share) = (own.values.worth(side.start, side.end), own.share)

  require own.is_covered(part, sharers + others), part.contains(side)
  require worth.plus(rest) == own.values.worth(part.start, part.end)
  require rest.at_most(share.worth_of(others))
    or one_slot_covers(own.values, own.slots, side, share.worth_of(1))

  claim own.is_covered(side, sharers)

  if not rest.at_most(share.worth_of(others)) { return }
  shares.shares_add_up(share, sharers, others)
  ratios.smaller_part_widens_difference(
    worth,
    rest,
    share.worth_of(sharers),
    share.worth_of(others),
  )
  still_covers(own, part, own.deficit(part, sharers + others), side, own.deficit(side, sharers))
  still_covers(own, part, share.worth_of(1), side, share.worth_of(1))
}

proof fn one_more_slot_would_do(own: Standing, side: Span, sharers: Count, index: Int) {
  spec (worth, slot) =
    (own.values.worth(side.start, side.end), slot_worth(own.values, own.slots, index))

  require 0 <= index < own.slots.size(), is_outside(own.slots, index, side)
  require own.share.worth_of(sharers).at_most(worth.plus(slot))

  claim own.is_covered(side, sharers)

  ratios.difference_keeps_order(own.share.worth_of(sharers), worth.plus(slot), worth)
  ratios.difference_undoes_sum(worth, slot)
}

// If the slots from boundary `first` to `last` are worth more than a share each on average, then
// one of them is worth a share.
proof fn run_is_modest_or_covers(own: Standing, side: Span, first: Int, last: Int) {
  spec (values, slots, share) = (own.values, own.slots, own.share)

  require 0 <= first < last <= slots.size()
  require slots.at(last).at_most(side.start.value()) or side.end.value().at_most(slots.at(first))
  decreases last - first

  claim values.total(slots.at(last))
      .minus(values.total(slots.at(first)))
      .at_most(share.worth_of(last - first))
    or one_slot_covers(values, slots, side, share.worth_of(1))

  slot = slot_worth(values, slots, last - 1)
  if share.worth_of(1).at_most(slot) or last == first + 1 { return }

  run_is_modest_or_covers(own, side, first, last - 1)
  (at_first, at_slot) = (values.total(slots.at(first)), values.total(slots.at(last - 1)))
  if not at_slot.minus(at_first).at_most(share.worth_of(last - 1 - first)) { return }
  ratios.sum_grows(
    at_slot.minus(at_first),
    slot,
    share.worth_of(last - 1 - first),
    share.worth_of(1),
  )
  ratios.differences_add_up(at_first, at_slot, values.total(slots.at(last)))
  shares.shares_add_up(share, last - 1 - first, 1)
}

proof fn still_covers(own: Standing, part: Span, amount: Ratio, side: Span, less: Ratio) {
  require part.contains(side), less.at_most(amount)
  claim if one_slot_covers(own.values, own.slots, part, amount) {
    one_slot_covers(own.values, own.slots, side, less)
  }
}

proof fn worth_grows(values: Valuation, start: Ratio, end: Ratio, earlier: Ratio, later: Ratio) {
  require earlier.at_most(start), end.at_most(later)
  claim values.total(end)
    .minus(values.total(start))
    .at_most(values.total(later).minus(values.total(earlier)))

  total_never_falls(values, earlier, start)
  total_never_falls(values, end, later)  // The span may grow at either end.
  ratios.difference_grows(
    values.total(start),
    values.total(end),
    values.total(earlier),
    values.total(later),
  )
}
