// Why a cut keeps its members, wastes no slot on those who value nothing, and costs a lone valuer
// nothing.

part of group

// If only one side of the cut has valuers, the other has just a slot for each of its claimants.
spec fn gives_way(slots: Slots?, part: Span, bids: [Bid], cut: Fraction) -> Bool {
  opaque

  given = slots else return true
  left = bids.size - bids.size / 2
  (on_left, on_right) = (valuers_in(bids[..left]), valuers_in(bids[left..]))
  if (on_left == 0) == (on_right == 0) { return true }
  given.index_of(cut)
    == if on_left == 0 {
      given.index_of(part.start) + left
    } else {
      given.index_of(part.end) - (bids.size - left)
    }
}

spec fn Group.has_valuers_of(self, bids: [Bid]) -> Bool {
  opaque

  @valuers() == valuers_in(bids)
    and (not bids.all(bid => bid.is_content_with(@part)) or @is_content())
}

spec fn is_moved(member: Claimant, bid: Bid, side: Span, sharers: Int) -> Bool {
  member.is_same_as(bid.claimant)
    and member.part == side
    and member.sharers == sharers
    and (not bid.is_content_with(side) or member.is_content())
}

spec fn are_moved(members: [Claimant], bids: [Bid], side: Span, sharers: Int) -> Bool {
  opaque

  members.size == bids.size
    and every i, member in members { is_moved(member, bids[i], side, sharers) }
}

proof fn one_more_is_moved(members: [Claimant], next: Claimant, bids: [Bid], side: Span) {
  require members.size < bids.size, are_moved(members, bids[..members.size], side, bids.size)
  require is_moved(next, bids[members.size], side, bids.size)
  claim are_moved(members + [next], bids[..members.size + 1], side, bids.size)
}

proof fn moving_keeps_ids(members: [Claimant], bids: [Bid], side: Span) {
  require are_moved(members, bids, side, bids.size)
  claim every member in members { member.part == side and member.sharers == members.size }
  claim every id: Int {
    members.count(member => member.id == id) == bids.count(bid => bid.claimant.id == id)
  } by {
    counts_agree(members, bids, member => member.id == id, bid => bid.claimant.id == id)
  }

  claim every hearing: Hearing {
    if bids.all(bid => bid.claimant.is_in(hearing)) { members.all(member => member.is_in(hearing)) }
  }
}

proof fn moving_keeps_valuers(members: [Claimant], bids: [Bid], side: Span) {
  require are_moved(members, bids, side, bids.size)
  claim members.count(member => member.is_valuer()) == valuers_in(bids)
  claim if bids.all(bid => bid.is_content_with(side)) { members.all(member => member.is_content()) }

  counts_agree(members, bids, member => member.is_valuer(), bid => bid.claimant.is_valuer())
}

proof fn counts_agree<A: Exact, B: Exact>(
  these: [A],
  those: [B],
  is_this: fn(A) -> Bool,
  is_that: fn(B) -> Bool,
) {
  require these.size == those.size, every i, item in these { is_this(item) == is_that(those[i]) }
  claim these.count(is_this) == those.count(is_that)

  if these.is_empty() { return }
  counts_agree(these[..these.size - 1], those[..those.size - 1], is_this, is_that)
}

proof fn cut_keeps_members(group: Group, bids: [Bid], left: Group, right: Group) {
  require group.waiting.is_empty(), is_permutation(bids, group.bids), left.size <= bids.size
  require left.is_made_from(bids[..left.size]), right.is_made_from(bids[left.size..])
  claim every id: Int { left.count_of(id) + right.count_of(id) == group.count_of(id) }
  claim every hearing: Hearing {
    if group.is_in(hearing) { left.is_in(hearing) and right.is_in(hearing) }
  }
}

// `bids` are the group's, in order of their marks.
proof fn cut_favors_valuers(group: Group, slots: Slots?, bids: [Bid], left: Group, right: Group) {
  spec (part, cut) = (group.part, left.part.end)

  require group.waiting.is_empty(), is_permutation(bids, group.bids), is_by_mark(bids)
  require every bid in bids { bid.claimant.way.slots() == slots }
  require group.size >= 2,
    left.size == Sides.of(group.size).left,
    left.size + right.size == bids.size
  require left.part.start == part.start, right.part.start == cut, right.part.end == part.end
  require left.has_valuers_of(bids[..left.size]), right.has_valuers_of(bids[left.size..])
  require gives_way(slots, part, bids, cut)
  require if slots is some(given) { given.can_cut_at(part, cut, Sides.of(group.size)) }

  claim group.is_cut_for_valuers(slots, left, right)

  prove valuers_in(bids) == group.valuers()
  prove valuers_in(bids[..left.size]) + valuers_in(bids[left.size..]) == valuers_in(bids)
  given = slots else return
  prove if group.wastes_no_slot(slots) {
    left.wastes_no_slot(slots) and right.wastes_no_slot(slots)
  }

  if group.valuers() > 1 or not group.is_content() { return }
  prove every bid in bids {
    bid.claimant.is_content() and bid.claimant.part == part and bid.claimant.sharers == bids.size
  }

  lone_valuer_keeps_their_mark(given, part, bids, cut)
  all_are_content(bids[..left.size], part, left.part)
  all_are_content(bids[left.size..], part, right.part)
}

proof fn all_are_content(bids: [Bid], part: Span, side: Span) {
  require every bid in bids { bid.claimant.is_content() and bid.claimant.part == part }
  require (side.start == part.start and valuers_mark_by(bids, side.end))
    or (side.end == part.end and valuers_mark_from(bids, side.start))
  claim bids.all(bid => bid.is_content_with(side))
}

spec fn valuers_mark_by(bids: [Bid], cut: Fraction) -> Bool {
  opaque

  every bid in bids {
    not bid.claimant.is_valuer() or bid.mark.position.at_most(cut)
  }
}

spec fn valuers_mark_from(bids: [Bid], cut: Fraction) -> Bool {
  opaque

  every bid in bids {
    not bid.claimant.is_valuer() or cut.at_most(bid.mark.position)
  }
}

// Someone who values nothing is on the other side, and their mark is between the valuer's and the
// cut.
proof fn lone_valuer_keeps_their_mark(slots: Slots, part: Span, bids: [Bid], cut: Fraction) {
  spec left = bids.size - bids.size / 2

  require bids.size >= 2, is_by_mark(bids)
  require valuers_in(bids[..left]) + valuers_in(bids[left..]) <= 1
  require every bid in bids {
    bid.claimant.part == part
      and bid.claimant.sharers == bids.size
      and bid.claimant.way.slots() == slots
  }

  require gives_way(slots, part, bids, cut), slots.can_cut_at(part, cut, bids[0].sides())

  claim valuers_mark_by(bids[..left], cut) and valuers_mark_from(bids[left..], cut)

  (before, after) = (bids[..left], bids[left..])
  without_valuers_any_cut_will_do(before, cut)
  without_valuers_any_cut_will_do(after, cut)
  if valuers_in(before) > 0 {
    tight_cut_is_beyond_mark(slots, after[0], cut)
    marks_are_on_their_sides(bids, left, cut)
  } else if valuers_in(after) > 0 {
    tight_cut_is_beyond_mark(slots, before[left - 1], cut)
    marks_are_on_their_sides(bids, left, cut)
  }
}

proof fn without_valuers_any_cut_will_do(bids: [Bid], cut: Fraction) {
  claim if valuers_in(bids) == 0 {
    valuers_mark_by(bids, cut)
      and valuers_mark_from(bids, cut)
      and every bid in bids { not bid.claimant.is_valuer() }
  }
}

proof fn tight_cut_is_beyond_mark(slots: Slots, bid: Bid, cut: Fraction) {
  spec (part, index) = (bid.claimant.part, slots.index_of(cut))

  require bid.claimant.way.slots() == slots,
    not bid.claimant.is_valuer(),
    slots.at(index) == cut.value()

  claim if index == slots.index_of(part.start) + bid.sides().left { cut.at_most(bid.mark.position) }
  claim if index == slots.index_of(part.end) - bid.sides().right { bid.mark.position.at_most(cut) }
}

proof fn marks_are_on_their_sides(bids: [Bid], left: Int, cut: Fraction) {
  require 0 < left < bids.size, is_by_mark(bids)
  claim if bids[left].mark.position.at_most(cut) { valuers_mark_by(bids[..left], cut) }
  claim if cut.at_most(bids[left - 1].mark.position) { valuers_mark_from(bids[left..], cut) }
}
