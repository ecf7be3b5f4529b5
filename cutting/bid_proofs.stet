// Why a claimant's deficit is still covered on their side of a cut (assurance.stet).

part of claimant

spec fn Bid.split(self) -> Split {
  Split {
    mark: @mark.position,
    before: shares.rise(@claimant.low.total, @mark.total),
    after: shares.rise(@mark.total, @claimant.high.total),
    is_short: @claimant.lacks_shares(),
  }
}

proof fn split_is_sound(bid: Bid) {
  spec own = bid.claimant
  claim bid.split().is_sound(own.share, own.part, bid.sides())
  claim bid.split().is_implied_by(own.testimony.said, own.part)

  implies_worth_between(own.testimony, own.low, bid.mark)
  implies_worth_between(own.testimony, bid.mark, own.high)
  (worth, owed) =
    (shares.rise(own.low.total, own.high.total), own.share.worth_of(bid.sides().right))
  ratios.sign_of_difference(owed, worth)
  ratios.differences_add_up(own.low.total.value(), bid.mark.total.value(), own.high.total.value())
  ratios.difference_is_undone(worth, owed)
}

proof fn left_side_is_assured(bid: Bid, side: Span) {
  spec own = bid.claimant

  require bid.can_go_to(:left, side)

  claim is_assured(own.testimony.said, own.way.slots(), own.share, side, bid.sides().left)

  slots = own.way.slots() else return
  if not own.is_valuer() {
    assurance.nothing_is_assured(own.testimony.said, slots, own.share, side, bid.sides().left)
    return
  }

  split_is_sound(bid)
  assurance.left_is_assured(
    own.testimony.said,
    slots,
    own.share,
    own.part,
    side,
    bid.sides(),
    bid.split(),
  )
}

proof fn right_side_is_assured(bid: Bid, side: Span) {
  spec own = bid.claimant

  require bid.can_go_to(:right, side)

  claim is_assured(own.testimony.said, own.way.slots(), own.share, side, bid.sides().right)

  slots = own.way.slots() else return
  if not own.is_valuer() {
    assurance.nothing_is_assured(own.testimony.said, slots, own.share, side, bid.sides().right)
    return
  }

  split_is_sound(bid)
  assurance.right_is_assured(
    own.testimony.said,
    slots,
    own.share,
    own.part,
    side,
    bid.sides(),
    bid.split(),
  )
}
