// Why a claimant's deficit is still covered on their side of a cut (assurance.stet).

part of claimant

spec fn Bid.split(self) -> Split {
  Split {
    mark: @mark.position,
    before: shares.rise(@claimant.low.total, @mark.total),
    after: shares.rise(@mark.total, @claimant.high.total),
    is_short: @claimant.lacks_shares(),
  }
}

proof fn split_is_sound(bid: Bid) {
  spec own = bid.claimant
  claim bid.split().is_sound(own.share, own.part, bid.sides())
  claim bid.split().is_implied_by(own.testimony.said, own.part)

  implies_worth_between(own.testimony, own.low, bid.mark)
  implies_worth_between(own.testimony, bid.mark, own.high)
  (worth, owed) =
    (shares.rise(own.low.total, own.high.total), own.share.worth_of(bid.sides().right))
  ratios.sign_of_difference(owed, worth)
  ratios.differences_add_up(own.low.total.value(), bid.mark.total.value(), own.high.total.value())
  ratios.difference_is_undone(worth, owed)
}

proof fn left_side_is_assured(bid: Bid, side: Span) {
  spec own = bid.claimant

  require bid.can_go_to(:left, side)

  claim is_assured(own.testimony.said, own.way.slots(), own.share, side, bid.sides().left)

  slots = own.way.slots() else return
  if not own.is_valuer() {
    assurance.nothing_is_assured(own.testimony.said, slots, own.share, side, bid.sides().left)
    return
  }

  split_is_sound(bid)
  assurance.left_is_assured(
    own.testimony.said,
    slots,
    own.share,
    own.part,
    side,
    bid.sides(),
    bid.split(),
  )
}

proof fn right_side_is_assured(bid: Bid, side: Span) {
  spec own = bid.claimant

  require bid.can_go_to(:right, side)

  claim is_assured(own.testimony.said, own.way.slots(), own.share, side, bid.sides().right)

  slots = own.way.slots() else return
  if not own.is_valuer() {
    assurance.nothing_is_assured(own.testimony.said, slots, own.share, side, bid.sides().right)
    return
  }

  split_is_sound(bid)
  assurance.right_is_assured(
    own.testimony.said,
    slots,
    own.share,
    own.part,
    side,
    bid.sides(),
    bid.split(),
  )
}

// What the claims on Claimant need of a new part.
proof fn side_will_do(bid: Bid, side: Side, span: Span) {
  spec (own, sharers) = (bid.claimant, bid.sides().on(side))

  require bid.can_go_to(side, span)

  claim own.part.contains(span)
  claim if side == :left { span.start == own.part.start } else { span.end == own.part.end }
  claim is_roomy(own.way.slots(), span, sharers)
  claim is_assured(own.testimony.said, own.way.slots(), own.share, span, sharers)
  claim own.can_be_short or match side {
    :left => bid.mark.position.at_most(span.end)
    :right => span.start.at_most(bid.mark.position) or bid.can_start_at(span.start)
  }

  unfold bid.can_go_to(side, span)
  unfold bid.can_go(:left, span.end)
  unfold bid.can_go(:right, span.start)
  if side == :left { left_side_is_assured(bid, span) } else { right_side_is_assured(bid, span) }
}
