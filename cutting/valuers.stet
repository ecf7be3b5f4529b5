// Why, in slots, claimants who value nothing take as little as they can. This is only for proofs.
//
// A valuer is a claimant who values the whole stretch at more than nothing. There are two promises,
// and both rest on one rule, in rounding.stet. If just one side of a cut has no valuers, that side
// is tight, which means that it has exactly one slot for each of its claimants.
//
// If there's any valuer, everyone else gets exactly one slot:
// - The first group has a valuer, so it wastes no slot.
// - If a group with valuers is cut, a side without any is tight, by the rule.
// - If a tight group is cut, both sides are tight, since each has a slot for everyone in it.
//
// If there's only one valuer, they're never short:
// - They start content, which means that their part holds a share of theirs for everyone in it. So
//   each side of their mark holds a share for everyone who goes to that side.
// - Everyone else marks where a cut could be, which is never beyond either tight cut.
// - The side that the valuer doesn't go to is tight. So the marks of those who go there lie between
//   the valuer's mark and the cut. The valuer keeps all that they marked, and stays content.

import ../numbers/fraction { Fraction }
import ../numbers/ratios { zero }
import ../numbers/span { Span }
import ./claimant { Bid, Claimant }
import ./group { Group }
import ./parting { Parting }
import ./piece { Piece }
import ./slots { Slots }
import ./way { Way }

// The two promises, as an Outcome makes them.

pub spec fn valuers_among(pieces: [Piece]) -> Int { pieces.count(piece => piece.is_of_valuer()) }

pub spec fn non_valuers_have_one_slot(pieces: [Piece], slots: Slots) -> Bool {
  opaque

  every piece in pieces { piece.is_of_valuer() or slots.is_one_slot(piece.span) }
}

pub spec fn no_valuer_is_short(pieces: [Piece]) -> Bool {
  opaque

  every piece in pieces {
    not piece.is_of_valuer() or piece.shortfall.value() == zero()
  }
}

// The two promises, as a Halving keeps them while there are still groups to cut.

pub spec fn no_slot_is_wasted(pieces: [Piece], groups: [Group], slots: Slots?) -> Bool {
  opaque

  given = slots else return true
  all_valuers(pieces, groups) == 0
    or (non_valuers_have_one_slot(pieces, given)
      and every group in groups { wastes_no_slot(group, slots) })
}

pub spec fn lone_valuer_is_content(pieces: [Piece], groups: [Group], slots: Slots?) -> Bool {
  opaque

  slots is none
    or all_valuers(pieces, groups) != 1
    or (no_valuer_is_short(pieces) and every group in groups { all_are_content(group) })
}

spec fn all_valuers(pieces: [Piece], groups: [Group]) -> Int {
  valuers_among(pieces) + groups.sum(group => valuers_in_group(group))
}

// What the promises need of a group, and of its cut.

pub spec fn valuers_in_group(group: Group) -> Int {
  opaque

  claim result >= 0

  group.waiting.count(member => member.is_valuer()) + valuers_in(group.bids)
}

pub spec fn valuers_in(bids: [Bid]) -> Int { bids.count(bid => bid.claimant.is_valuer()) }

// With slots, the group has a valuer or is tight.
spec fn wastes_no_slot(group: Group, slots: Slots?) -> Bool {
  opaque

  given = slots else return true
  valuers_in_group(group) > 0
    or given.index_of(group.part.end) - given.index_of(group.part.start) == group.size
}

pub spec fn all_are_content(group: Group) -> Bool {
  opaque

  (every member in group.waiting { is_content(member) })
    and every bid in group.bids { is_content(bid.claimant) }
}

// The two sides have all of the group's valuers and waste no more than it did, and a valuer who had
// no rival in it is still content.
pub spec fn cut_suits_valuers(group: Group, slots: Slots?, left: Group, right: Group) -> Bool {
  opaque

  valuers_in_group(left) + valuers_in_group(right) == valuers_in_group(group)
    and (not wastes_no_slot(group, slots)
      or (wastes_no_slot(left, slots) and wastes_no_slot(right, slots)))
    and (slots is none
      or valuers_in_group(group) > 1
      or not all_are_content(group)
      or (all_are_content(left) and all_are_content(right)))
}

// This is the rule. It asks nothing if both sides have valuers, or neither has.
pub spec fn side_without_valuers_is_tight(parting: Parting, slots: Slots, cut: Fraction) -> Bool {
  opaque

  (on_left, on_right) = (valuers_in(parting.left), valuers_in(parting.right))
  if (on_left == 0) == (on_right == 0) { return true }
  slots.index_of(cut)
    == if on_left == 0 {
      slots.index_of(parting.part.start) + parting.sides.left
    } else {
      slots.index_of(parting.part.end) - parting.sides.right
    }
}

// What the promises need of each claimant.

// They have their shares, or have nothing to lose.
pub spec fn is_content(claimant: Claimant) -> Bool {
  opaque

  not claimant.is_valuer() or claimant.has_shares()
}

// They're content with their part, and if they value it, `side` reaches their mark.
pub spec fn is_content_with(bid: Bid, side: Span) -> Bool {
  opaque

  not bid.claimant.is_valuer() or (bid.claimant.has_shares() and side.has(bid.mark.position))
}

// If these bids were all content with their side, so is the group that they became there.
pub spec fn stay_content(bids: [Bid], group: Group) -> Bool {
  opaque

  not bids.all(bid => is_content_with(bid, group.part)) or all_are_content(group)
}

// With slots, someone who isn't a valuer marks where a cut could be.
pub spec fn non_valuer_marks_a_cut(claimant: Claimant, mark: Fraction) -> Bool {
  opaque

  slots = claimant.way.slots() else return true
  claimant.is_valuer()
    or (claimant.sharers >= 2 and slots.can_cut_at(claimant.part, mark, claimant.sides()))
}

// The steps of the argument.

// `after` is `groups`, once a member of the last has taken a turn.
pub proof fn turn_keeps_promises(pieces: [Piece], groups: [Group], slots: Slots?, after: [Group]) {
  spec last = groups.size - 1

  require no_slot_is_wasted(pieces, groups, slots)
  require lone_valuer_is_content(pieces, groups, slots)
  require last >= 0, after.size == groups.size, after == groups.with_item_at(last, after[last])
  require after[last].has_members_of(groups[last])
  require if all_are_content(groups[last]) { all_are_content(after[last]) }

  claim no_slot_is_wasted(pieces, after, slots) and lone_valuer_is_content(pieces, after, slots)
}

pub proof fn cut_keeps_promises(
  pieces: [Piece],
  groups: [Group],
  slots: Slots?,
  left: Group,
  right: Group,
) {
  require no_slot_is_wasted(pieces, groups, slots)
  require lone_valuer_is_content(pieces, groups, slots)
  require groups.last() is some(group) and cut_suits_valuers(group, slots, left, right)
  claim no_slot_is_wasted(pieces, groups[..groups.size - 1] + [right] + [left], slots)
  claim lone_valuer_is_content(pieces, groups[..groups.size - 1] + [right] + [left], slots)

  prove groups[..groups.size - 1].sum(group => valuers_in_group(group)) >= 0
}

// `owned` is the piece that the last group's only member gets.
pub proof fn piece_keeps_promises(pieces: [Piece], groups: [Group], slots: Slots?, owned: Piece) {
  require no_slot_is_wasted(pieces, groups, slots)
  require lone_valuer_is_content(pieces, groups, slots)
  require groups.last() is some(group)
    and group.size == 1
    and group.next() is some(owner)
    and owner.way.slots() == slots
    and owned.span == owner.part
    and owned.whole == owner.share.whole
    and (owner.lacks_shares() or owned.shortfall.value() == zero())

  claim no_slot_is_wasted(pieces + [owned], groups[..groups.size - 1], slots)
  claim lone_valuer_is_content(pieces + [owned], groups[..groups.size - 1], slots)

  given = slots else return
  last = groups[groups.size - 1]
  prove valuers_in_group(last) == if owned.is_of_valuer() { 1 } else { 0 }
  prove not wastes_no_slot(last, slots) or owned.is_of_valuer() or given.is_one_slot(owned.span)
  prove not all_are_content(last) or not owned.is_of_valuer() or owned.shortfall.value() == zero()
}

// A cut that follows the rule wastes no slot, and leaves a lone valuer content.
pub proof fn rule_suits_valuers(
  group: Group,
  way: Way,
  parting: Parting,
  left: Group,
  right: Group,
) {
  spec (part, cut, bids) = (group.part, left.part.end, parting.left + parting.right)

  require group.waiting.is_empty(), is_permutation(bids, group.bids)
  require parting.part == part, parting.has_way(way)
  require left.size == parting.sides.left, right.size == parting.sides.right
  require left.part.start == part.start, right.part.start == cut, right.part.end == part.end
  require valuers_in_group(left) == valuers_in(parting.left),
    valuers_in_group(right) == valuers_in(parting.right)
  require stay_content(parting.left, left), stay_content(parting.right, right)
  require if way is :in_slots(slots) {
    slots.can_cut_at(part, cut, parting.sides)
      and side_without_valuers_is_tight(parting, slots, cut)
  }

  claim cut_suits_valuers(group, way.slots(), left, right)

  prove valuers_in(bids) == valuers_in_group(group)
  :in_slots(slots) = way else return
  prove if wastes_no_slot(group, slots) {
    wastes_no_slot(left, slots) and wastes_no_slot(right, slots)
  }

  if valuers_in_group(group) > 1 or not all_are_content(group) { return }
  prove every bid in bids { is_content(bid.claimant) }
  lone_valuer_keeps_their_mark(parting, slots, cut)
  content_with_their_side(parting.left, part, left.part)
  content_with_their_side(parting.right, part, right.part)
}

proof fn content_with_their_side(bids: [Bid], part: Span, side: Span) {
  require every bid in bids { is_content(bid.claimant) and bid.claimant.part == part }
  require (side.start == part.start and valuers_mark_by(bids, side.end))
    or (side.end == part.end and valuers_mark_from(bids, side.start))
  claim bids.all(bid => is_content_with(bid, side))
}

spec fn valuers_mark_by(bids: [Bid], cut: Fraction) -> Bool {
  opaque

  every bid in bids {
    not bid.claimant.is_valuer() or bid.mark.position.at_most(cut)
  }
}

spec fn valuers_mark_from(bids: [Bid], cut: Fraction) -> Bool {
  opaque

  every bid in bids {
    not bid.claimant.is_valuer() or cut.at_most(bid.mark.position)
  }
}

// Someone who values nothing is on the other side, and their mark is between the valuer's and the
// cut.
proof fn lone_valuer_keeps_their_mark(parting: Parting, slots: Slots, cut: Fraction) {
  spec (left, right) = (parting.left, parting.right)

  require valuers_in(left) + valuers_in(right) <= 1, parting.has_way(:in_slots(slots))
  require side_without_valuers_is_tight(parting, slots, cut),
    slots.can_cut_at(parting.part, cut, parting.sides)

  claim valuers_mark_by(left, cut) and valuers_mark_from(right, cut)

  without_valuers_any_cut_will_do(left, cut)
  without_valuers_any_cut_will_do(right, cut)
  marks_are_on_their_sides(parting, cut)
  if valuers_in(left) > 0 {
    tight_cut_is_beyond_mark(slots, right[0], cut)
  } else if valuers_in(right) > 0 {
    tight_cut_is_beyond_mark(slots, left[left.size - 1], cut)
  }
}

proof fn without_valuers_any_cut_will_do(bids: [Bid], cut: Fraction) {
  claim if valuers_in(bids) == 0 {
    valuers_mark_by(bids, cut)
      and valuers_mark_from(bids, cut)
      and every bid in bids { not bid.claimant.is_valuer() }
  }
}

proof fn tight_cut_is_beyond_mark(slots: Slots, bid: Bid, cut: Fraction) {
  spec (part, index) = (bid.claimant.part, slots.index_of(cut))

  require bid.claimant.way.slots() == slots,
    not bid.claimant.is_valuer(),
    slots.at(index) == cut.value()

  claim if index == slots.index_of(part.start) + bid.sides().left { cut.at_most(bid.mark.position) }
  claim if index == slots.index_of(part.end) - bid.sides().right { bid.mark.position.at_most(cut) }
}

proof fn marks_are_on_their_sides(parting: Parting, cut: Fraction) {
  spec (last_left, first_right) = (parting.left[parting.left.size - 1], parting.right[0])
  claim if first_right.mark.position.at_most(cut) { valuers_mark_by(parting.left, cut) }
  claim if cut.at_most(last_left.mark.position) { valuers_mark_from(parting.right, cut) }

  prove every bid in parting.left { bid.at_most(first_right) }
  prove every bid in parting.right { last_left.at_most(bid) }
}
