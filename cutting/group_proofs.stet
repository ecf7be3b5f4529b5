// Why a cut keeps its members, wastes no slot on those who value nothing, and costs a lone valuer
// nothing.

part of group

spec fn Group.has_valuers_of(self, bids: [Bid]) -> Bool {
  opaque

  @valuers() == valuers_in(bids)
    and (not bids.all(bid => bid.is_content_with(@part)) or @is_content())
}

spec fn is_moved(member: Claimant, bid: Bid, side: Span, sharers: Int) -> Bool {
  member.is_same_as(bid.claimant)
    and member.part == side
    and member.sharers == sharers
    and (not bid.is_content_with(side) or member.is_content())
}

spec fn are_moved(members: [Claimant], bids: [Bid], side: Span, sharers: Int) -> Bool {
  opaque

  members.size == bids.size
    and every i, member in members { is_moved(member, bids[i], side, sharers) }
}

proof fn one_more_is_moved(members: [Claimant], next: Claimant, bids: [Bid], side: Span) {
  require members.size < bids.size, are_moved(members, bids[..members.size], side, bids.size)
  require is_moved(next, bids[members.size], side, bids.size)
  claim are_moved(members + [next], bids[..members.size + 1], side, bids.size)
}

proof fn moving_keeps_ids(members: [Claimant], bids: [Bid], side: Span) {
  require are_moved(members, bids, side, bids.size)
  claim every member in members { member.part == side and member.sharers == members.size }
  claim every id: Int {
    members.count(member => member.id == id) == bids.count(bid => bid.claimant.id == id)
  } by {
    counts_agree(members, bids, member => member.id == id, bid => bid.claimant.id == id)
  }

  claim every hearing: Hearing {
    if bids.all(bid => bid.claimant.is_in(hearing)) { members.all(member => member.is_in(hearing)) }
  }
}

proof fn moving_keeps_valuers(members: [Claimant], bids: [Bid], side: Span) {
  require are_moved(members, bids, side, bids.size)
  claim members.count(member => member.is_valuer()) == valuers_in(bids)
  claim if bids.all(bid => bid.is_content_with(side)) { members.all(member => member.is_content()) }

  counts_agree(members, bids, member => member.is_valuer(), bid => bid.claimant.is_valuer())
}

proof fn counts_agree<A: Exact, B: Exact>(
  these: [A],
  those: [B],
  is_this: fn(A) -> Bool,
  is_that: fn(B) -> Bool,
) {
  require these.size == those.size, every i, item in these { is_this(item) == is_that(those[i]) }
  claim these.count(is_this) == those.count(is_that)

  if these.is_empty() { return }
  counts_agree(these[..these.size - 1], those[..those.size - 1], is_this, is_that)
}

proof fn cut_keeps_members(group: Group, parting: Parting, left: Group, right: Group) {
  require group.waiting.is_empty(), is_permutation(parting.left + parting.right, group.bids)
  require left.is_made_from(parting.left), right.is_made_from(parting.right)
  claim every id: Int { left.count_of(id) + right.count_of(id) == group.count_of(id) }
  claim every hearing: Hearing {
    if group.is_in(hearing) { left.is_in(hearing) and right.is_in(hearing) }
  }
}

proof fn cut_favors_valuers(group: Group, way: Way, parting: Parting, left: Group, right: Group) {
  spec (part, cut, bids) = (group.part, left.part.end, parting.left + parting.right)

  require group.waiting.is_empty(), is_permutation(bids, group.bids)
  require parting.part == part, parting.has_way(way)
  require left.size == parting.sides.left, right.size == parting.sides.right
  require left.part.start == part.start, right.part.start == cut, right.part.end == part.end
  require left.has_valuers_of(parting.left), right.has_valuers_of(parting.right)
  require if way is :in_slots(slots) {
    slots.can_cut_at(part, cut, parting.sides) and gives_way(parting, slots, cut)
  }

  claim group.is_cut_for_valuers(way.slots(), left, right)

  prove valuers_in(bids) == group.valuers()
  prove valuers_in(parting.left) + valuers_in(parting.right) == valuers_in(bids)
  :in_slots(slots) = way else return
  prove if group.wastes_no_slot(slots) {
    left.wastes_no_slot(slots) and right.wastes_no_slot(slots)
  }

  if group.valuers() > 1 or not group.is_content() { return }
  prove every bid in bids { bid.claimant.is_content() }
  lone_valuer_keeps_their_mark(parting, slots, cut)
  all_are_content(parting.left, part, left.part)
  all_are_content(parting.right, part, right.part)
}

proof fn all_are_content(bids: [Bid], part: Span, side: Span) {
  require every bid in bids { bid.claimant.is_content() and bid.claimant.part == part }
  require (side.start == part.start and valuers_mark_by(bids, side.end))
    or (side.end == part.end and valuers_mark_from(bids, side.start))
  claim bids.all(bid => bid.is_content_with(side))
}

spec fn valuers_mark_by(bids: [Bid], cut: Fraction) -> Bool {
  opaque

  every bid in bids {
    not bid.claimant.is_valuer() or bid.mark.position.at_most(cut)
  }
}

spec fn valuers_mark_from(bids: [Bid], cut: Fraction) -> Bool {
  opaque

  every bid in bids {
    not bid.claimant.is_valuer() or cut.at_most(bid.mark.position)
  }
}

// Someone who values nothing is on the other side, and their mark is between the valuer's and the
// cut.
proof fn lone_valuer_keeps_their_mark(parting: Parting, slots: Slots, cut: Fraction) {
  spec (left, right) = (parting.left, parting.right)

  require valuers_in(left) + valuers_in(right) <= 1, parting.has_way(:in_slots(slots))
  require gives_way(parting, slots, cut), slots.can_cut_at(parting.part, cut, parting.sides)

  claim valuers_mark_by(left, cut) and valuers_mark_from(right, cut)

  without_valuers_any_cut_will_do(left, cut)
  without_valuers_any_cut_will_do(right, cut)
  marks_are_on_their_sides(parting, cut)
  if valuers_in(left) > 0 {
    tight_cut_is_beyond_mark(slots, right[0], cut)
  } else if valuers_in(right) > 0 {
    tight_cut_is_beyond_mark(slots, left[left.size - 1], cut)
  }
}

proof fn without_valuers_any_cut_will_do(bids: [Bid], cut: Fraction) {
  claim if valuers_in(bids) == 0 {
    valuers_mark_by(bids, cut)
      and valuers_mark_from(bids, cut)
      and every bid in bids { not bid.claimant.is_valuer() }
  }
}

proof fn tight_cut_is_beyond_mark(slots: Slots, bid: Bid, cut: Fraction) {
  spec (part, index) = (bid.claimant.part, slots.index_of(cut))

  require bid.claimant.way.slots() == slots,
    not bid.claimant.is_valuer(),
    slots.at(index) == cut.value()

  claim if index == slots.index_of(part.start) + bid.sides().left { cut.at_most(bid.mark.position) }
  claim if index == slots.index_of(part.end) - bid.sides().right { bid.mark.position.at_most(cut) }
}

proof fn marks_are_on_their_sides(parting: Parting, cut: Fraction) {
  claim if parting.first_right_mark().at_most(cut) { valuers_mark_by(parting.left, cut) }
  claim if cut.at_most(parting.last_left_mark()) { valuers_mark_from(parting.right, cut) }
}
