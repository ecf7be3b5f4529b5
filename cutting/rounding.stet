// The rule for where a part is cut in slots.

part rounding_proofs

import big { Integer }
import ../numbers/fraction { Fraction }
import ../numbers/ratios
import ../numbers/span { Span }
import ./assurance { suits_left, suits_right }
import ./boundaries { cut_with_room, slot_at, tight_cut }
import ./claimant { Bid }
import ./parting { Parting }
import ./shares { Side, Sides }
import ./slots { Slots }
import ./valuers { side_without_valuers_is_tight, valuers_in }

// If only one side has anyone who values the stretch, it gets every slot that the other can spare
// (valuers.stet says why). Otherwise the marks decide.
internal fn cut_in_slots(parting: Parting, slots: Slots) -> Fraction {
  proved require parting.has_way(:in_slots(slots))
  claim parting.suits_everyone(result) and slots.can_cut_at(parting.part, result, parting.sides)
  claim side_without_valuers_is_tight(parting, slots, result)

  proof parting_has_room(parting, slots)
  if only_side_without_valuers(parting) is some(side) {
    cut = tight_cut(slots, parting.part, parting.sides, side)
    proof tight_cut_suits_everyone(parting, slots, cut)
    return cut
  }

  marks = MiddleMarks.of(parting)
  cut = cut_by_marks(slots, parting.part, parting.sides, marks)
  proof cut_by_marks_suits_everyone(parting, slots, marks, cut)
  cut
}

fn only_side_without_valuers(parting: Parting) -> Side? {
  match (has_valuer(parting.left), has_valuer(parting.right)) {
    (false, true) => :left
    (true, false) => :right
    else => none
  }
}

// The two marks that the cut goes by, and whether anyone in the part lacks their shares.
data MiddleMarks { last_left: Fraction, first_right: Fraction, is_anyone_short: Bool }

fn MiddleMarks.of(parting: Parting) -> MiddleMarks {
  claim result.are_of(parting) and result.are_in(parting.part) by {
    middle_marks_are_in_part(parting)
  }

  MiddleMarks {
    last_left: parting.last_left_mark(),
    first_right: parting.first_right_mark(),
    is_anyone_short: is_anyone_short(parting.left) or is_anyone_short(parting.right),
  }
}

spec fn MiddleMarks.are_in(self, part: Span) -> Bool {
  part.start.at_most(@last_left)
    and @last_left.at_most(@first_right)
    and not part.end.at_most(@first_right)
}

// The boundary that the marks call for, moved just far enough to leave a slot for each claimant.
fn cut_by_marks(slots: Slots, part: Span, sides: Sides, marks: MiddleMarks) -> Fraction {
  proved require slots.has_room(part, sides.sharers()) and marks.are_in(part)
  claim slots.can_cut_at(part, result, sides)
  claim suits_left(slots, part, result, sides, marks.last_left, marks.is_anyone_short)
  claim suits_right(slots, part, result, sides, marks.first_right)

  cut_with_room(slots, part, sides, boundary_by_marks(slots, marks))
}

// The number of the boundary that's nearest to halfway between the two marks, or the later of two.
fn boundary_by_marks(slots: Slots, marks: MiddleMarks) -> Integer {
  proved require marks.are_in(slots.stretch)
  spec chosen = result.value()
  spec last_left = marks.last_left.value()
  claim 0 <= chosen <= slots.size()
  claim last_left.at_most(slots.at(chosen))
    or (not marks.is_anyone_short
      and chosen < slots.size()
      and last_left.at_most(slots.at(chosen + 1)))
  claim chosen == 0 or slots.at(chosen - 1).at_most(marks.first_right.value())

  (earlier, later) = (marks.last_left, marks.first_right)
  halfway = shares.dividing_point(earlier, later, 2)
  slot = slot_at(slots, halfway)

  // Someone who's short has marked so that the right side has its shares, and the left side bears
  // their loss. So the left side mustn't lose any of this slot too.
  if marks.is_anyone_short and slot.start.is_less(earlier) and later.is_less(slot.end) {
    return slot.end_index()
  }

  proof halfway_is_nearer_the_end(slot.start, slot.end, earlier, halfway, later)
  slot.index_nearer(halfway)
}

// This and `has_valuer` are loops, since `any` only helps a proof if its test is proved to return.
fn is_anyone_short(bids: [Bid]) -> Bool {
  claim result == any bid in bids { bid.claimant.lacks_shares() }

  for bid in bids {
    if bid.claimant.is_short() { return true }
  }

  false
}

fn has_valuer(bids: [Bid]) -> Bool {
  claim result == any bid in bids { bid.claimant.is_valuer() }
  claim result == (valuers_in(bids) > 0)

  for bid in bids {
    if not bid.claimant.share.whole.is_zero() { return true }
  }

  false
}
