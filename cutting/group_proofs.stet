// Why a cut keeps a group's members, and what's known of each.

part of group

spec fn is_moved(member: Claimant, bid: Bid, side: Span, sharers: Int) -> Bool {
  member.is_same_as(bid.claimant)
    and member.part == side
    and member.sharers == sharers
    and (not is_content_with(bid, side) or is_content(member))
}

spec fn are_moved(members: [Claimant], bids: [Bid], side: Span, sharers: Int) -> Bool {
  opaque

  members.size == bids.size
    and every i, member in members { is_moved(member, bids[i], side, sharers) }
}

proof fn moving_keeps_ids(members: [Claimant], bids: [Bid], side: Span) {
  require are_moved(members, bids, side, bids.size)
  claim every member in members { member.part == side and member.sharers == members.size }
  claim every id: Int {
    members.count(member => member.id == id) == bids.count(bid => bid.claimant.id == id)
  } by {
    counts_agree(members, bids, member => member.id == id, bid => bid.claimant.id == id)
  }

  claim every hearing: Hearing {
    if bids.all(bid => bid.claimant.is_in(hearing)) { members.all(member => member.is_in(hearing)) }
  }
}

proof fn moving_keeps_valuers(members: [Claimant], bids: [Bid], side: Span) {
  require are_moved(members, bids, side, bids.size)
  claim members.count(member => member.is_valuer()) == valuers_in(bids)
  claim if bids.all(bid => is_content_with(bid, side)) { members.all(member => is_content(member)) }

  counts_agree(members, bids, member => member.is_valuer(), bid => bid.claimant.is_valuer())
}

proof fn counts_agree<A: Exact, B: Exact>(
  these: [A],
  those: [B],
  is_this: fn(A) -> Bool,
  is_that: fn(B) -> Bool,
) {
  require these.size == those.size, every i, item in these { is_this(item) == is_that(those[i]) }
  claim these.count(is_this) == those.count(is_that)

  if these.is_empty() { return }
  counts_agree(these[..these.size - 1], those[..those.size - 1], is_this, is_that)
}

// Those who go left have marks at or before it, and the rest have marks at or after it.
proof fn last_left_mark_suits_everyone(parting: Parting, cut: Fraction) {
  require parting.has_way(:at_marks), cut == parting.last_left_mark()
  claim parting.suits_everyone(cut)

  prove parting.part.surrounds(cut) and cut.at_most(parting.first_right_mark())
  prove every bid in parting.left { bid.can_go(:left, cut) } by { unfold bid.can_go(:left, cut) }
  prove every bid in parting.right { bid.can_go(:right, cut) } by { unfold bid.can_go(:right, cut) }
}

proof fn everyone_can_go(parting: Parting, left: Span, right: Span) {
  require left.start == parting.part.start, left.end == right.start, right.end == parting.part.end
  require parting.suits_everyone(left.end)
  claim every bid in parting.left { bid.can_go_to(:left, left) }
  claim every bid in parting.right { bid.can_go_to(:right, right) }
}

proof fn cut_keeps_members(group: Group, parting: Parting, left: Group, right: Group) {
  require group.waiting.is_empty(), is_permutation(parting.left + parting.right, group.bids)
  require left.is_made_from(parting.left), right.is_made_from(parting.right)
  claim every id: Int { left.count_of(id) + right.count_of(id) == group.count_of(id) }
  claim every hearing: Hearing {
    if group.is_in(hearing) { left.is_in(hearing) and right.is_in(hearing) }
  }
}
