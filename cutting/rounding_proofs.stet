// Why everyone can go to their side of a cut in slots.

part of rounding

spec fn MiddleMarks.are_of(self, parting: Parting) -> Bool {
  opaque

  (every bid in parting.left {
    bid.mark.position.at_most(@last_left) and (@is_anyone_short or not bid.claimant.lacks_shares())
  }) and every bid in parting.right { @first_right.at_most(bid.mark.position) }
}

proof fn middle_marks_are_in_part(parting: Parting) {
  spec (last_left, first_right) = (parting.left[parting.left.size - 1], parting.right[0])
  claim parting.part.start.at_most(last_left.mark.position)
  claim not parting.part.end.at_most(first_right.mark.position)

  mark_is_in_part(last_left)
  mark_is_in_part(first_right)
}

proof fn mark_is_in_part(bid: Bid) {
  spec (part, mark) = (bid.claimant.part, bid.mark.position)
  claim part.start.at_most(mark) and not part.end.at_most(mark)
}

// Those on the tight side have nothing to lose, and the rest have all the slots that they could.
proof fn tight_cut_suits_everyone(parting: Parting, slots: Slots, cut: Fraction) {
  require parting.has_way(:in_slots(slots)), slots.can_cut_at(parting.part, cut, parting.sides)
  require (valuers_in(parting.left) == 0) != (valuers_in(parting.right) == 0)
  require side_without_valuers_is_tight(parting, slots, cut)
  claim parting.suits_everyone(cut)

  prove every bid in parting.left { bid.can_go(:left, cut) } by { unfold bid.can_go(:left, cut) }
  prove every bid in parting.right { bid.can_go(:right, cut) } by { unfold bid.can_go(:right, cut) }
}

proof fn cut_by_marks_suits_everyone(
  parting: Parting,
  slots: Slots,
  marks: MiddleMarks,
  cut: Fraction,
) {
  spec (part, sides) = (parting.part, parting.sides)

  require parting.has_way(:in_slots(slots)),
    slots.can_cut_at(part, cut, sides),
    marks.are_of(parting)
  require suits_left(slots, part, cut, sides, marks.last_left, marks.is_anyone_short)
  require suits_right(slots, part, cut, sides, marks.first_right)

  claim parting.suits_everyone(cut)

  prove every bid in parting.left { bid.can_go(:left, cut) } by {
    suits_those_beyond(bid, slots, marks, cut)
  }

  prove every bid in parting.right { bid.can_go(:right, cut) } by {
    suits_those_beyond(bid, slots, marks, cut)
  }
}

// A cut that suits the middle marks suits those beyond them.
proof fn suits_those_beyond(bid: Bid, slots: Slots, marks: MiddleMarks, cut: Fraction) {
  spec (part, sides, mark) = (bid.claimant.part, bid.sides(), bid.mark.position)

  require bid.claimant.way == :in_slots(slots), slots.can_cut_at(part, cut, sides)
  require suits_left(slots, part, cut, sides, marks.last_left, marks.is_anyone_short)
  require suits_right(slots, part, cut, sides, marks.first_right)

  claim if mark.at_most(marks.last_left)
      and (marks.is_anyone_short or not bid.claimant.lacks_shares()) {
    bid.can_go(:left, cut)
  }

  claim if marks.first_right.at_most(mark) { bid.can_go(:right, cut) }
}

// If a slot has the earlier mark inside it and the later beyond it, its start isn't the nearer end.
proof fn halfway_is_nearer_the_end(
  start: Fraction,
  end: Fraction,
  earlier: Fraction,
  halfway: Fraction,
  later: Fraction,
) {
  require shares.divides(halfway, earlier, later, 1, 2)
  claim if start.at_most(earlier) and end.at_most(later) {
    shares.rise(halfway, end).at_most(shares.rise(start, halfway))
  }

  if not (start.at_most(earlier) and end.at_most(later)) { return }
  shares.right_has_the_rest(halfway, earlier, later, 1, 2)
  ratios.difference_grows(earlier.value(), halfway.value(), start.value(), halfway.value())
}

proof fn parting_has_room(parting: Parting, slots: Slots) {
  require parting.has_way(:in_slots(slots))
  claim slots.has_room(parting.part, parting.sides.sharers())

  prove parting.left[0].claimant.way.slots() == slots
}
