// What a claimant's points show about their mark, their side of the cut, and their piece.

part of claimant

proof fn ends_are_in_order(claimant: Claimant) {
  require claimant.has_valued_part()
  claim claimant.low.total.at_most(claimant.high.total)

  prove claimant.low.agrees_with(claimant.high)
}

proof fn worth_to_mark_has_sign_of_part(claimant: Claimant) {
  spec (low, high) = (claimant.low.total, claimant.high.total)
  claim claimant.lacks_shares() or claimant.worth_to_mark().at_most(zero()) == high.at_most(low)

  shares.portion_keeps_sign(shares.rise(low, high), left_count(claimant.sharers), claimant.sharers)
  ratios.sign_of_difference(low.value(), high.value())
}

// Someone who values the whole at nothing is never short, and has no worth to mark.
proof fn nothing_needs_no_mark(claimant: Claimant) {
  require claimant.has_valued_part()
  claim claimant.is_valuer() or not (claimant.lacks_shares() or claimant.has_question())

  if claimant.is_valuer() { return }
  testimony.total_is_within_whole(claimant.testimony, claimant.low)
  testimony.total_is_within_whole(claimant.testimony, claimant.high)
  shares.shares_of_nothing(claimant.share, claimant.sharers)
  ratios.zero_differences(zero())
  worth_to_mark_has_sign_of_part(claimant)
}

spec fn Bid.split(self) -> Split {
  Split {
    mark: @mark.position,
    before: shares.rise(@claimant.low.total, @mark.total),
    after: shares.rise(@mark.total, @claimant.high.total),
    is_short: @claimant.lacks_shares(),
  }
}

proof fn split_is_sound(bid: Bid) {
  spec own = bid.claimant
  claim bid.split().is_sound(own.share, own.part, bid.left_count(), bid.right_count())
  claim bid.split().is_implied_by(own.testimony.said, own.part)

  implies_worth_between(own.testimony, own.low, bid.mark)
  implies_worth_between(own.testimony, bid.mark, own.high)
  (worth, owed) =
    (shares.rise(own.low.total, own.high.total), own.share.worth_of(bid.right_count()))
  ratios.sign_of_difference(owed, worth)
  ratios.differences_add_up(own.low.total.value(), bid.mark.total.value(), own.high.total.value())
  ratios.difference_is_undone(worth, owed)
}

proof fn left_side_is_assured(bid: Bid, side: Span) {
  spec own = bid.claimant

  require bid.can_go_left(side)

  claim is_assured(own.testimony.said, own.way.slots(), own.share, side, bid.left_count())

  slots = own.way.slots() else return
  if not own.is_valuer() {
    assurance.nothing_is_assured(own.testimony.said, slots, own.share, side, bid.left_count())
    return
  }

  split_is_sound(bid)
  assurance.left_is_assured(
    own.testimony.said,
    slots,
    own.share,
    own.part,
    side,
    bid.left_count(),
    bid.right_count(),
    bid.split(),
  )
}

proof fn right_side_is_assured(bid: Bid, side: Span) {
  spec own = bid.claimant

  require bid.can_go_right(side)

  claim is_assured(own.testimony.said, own.way.slots(), own.share, side, bid.right_count())

  slots = own.way.slots() else return
  if not own.is_valuer() {
    assurance.nothing_is_assured(own.testimony.said, slots, own.share, side, bid.right_count())
    return
  }

  split_is_sound(bid)
  assurance.right_is_assured(
    own.testimony.said,
    slots,
    own.share,
    own.part,
    side,
    bid.left_count(),
    bid.right_count(),
    bid.split(),
  )
}

proof fn piece_is_as_promised(owner: Claimant, piece: Piece) {
  spec (said, share) = (owner.testimony.said, owner.share)

  require owner.sharers == 1, piece.span == owner.part, piece.whole == share.whole
  require piece.worth.value() == shares.rise(owner.low.total, owner.high.total)
  require implies(said, is_worth(piece.span, piece.worth))
  require owner.way is :in_slots(_) or share.fits_in(piece.worth, 1)
  require piece.shortfall.value()
    == if owner.lacks_shares() { share.worth_of(1).minus(piece.worth.value()) } else { zero() }

  claim piece.is_as_promised(owner.way.slots(), share.claimants)
    and piece.is_within_a_slot(owner.way.slots(), said)

  prove piece.reports_shortfall(share.claimants)
  slots = owner.way.slots() else return
  if owner.lacks_shares() {
    assurance.shortfall_is_covered(said, slots, share, piece.span, piece.worth)
  }
}
