// What a claimant's points show about their mark and their piece.

part of claimant

proof fn ends_are_in_order(claimant: Claimant) {
  require claimant.has_valued_part()
  claim claimant.low.total.at_most(claimant.high.total)

  prove claimant.low.agrees_with(claimant.high)
}

proof fn worth_to_mark_has_sign_of_part(claimant: Claimant) {
  spec (low, high) = (claimant.low.total, claimant.high.total)
  claim claimant.lacks_shares() or claimant.worth_to_mark().at_most(zero()) == high.at_most(low)

  ratios.sign_of_difference(low.value(), high.value())
  if claimant.sharers == 1 { return }
  shares.portion_keeps_sign(shares.rise(low, high), claimant.sides().left, claimant.sharers)
}

// Someone who values the whole at nothing is never short, and has no worth to mark.
proof fn nothing_needs_no_mark(claimant: Claimant) {
  require claimant.has_valued_part()
  claim claimant.is_valuer() or not (claimant.lacks_shares() or claimant.has_question())

  if claimant.is_valuer() { return }
  testimony.total_is_within_whole(claimant.testimony, claimant.low)
  testimony.total_is_within_whole(claimant.testimony, claimant.high)
  shares.shares_of_nothing(claimant.share, claimant.sharers)
  ratios.zero_differences(zero())
  worth_to_mark_has_sign_of_part(claimant)
}

proof fn piece_is_as_promised(owner: Claimant, piece: Piece) {
  spec (said, share) = (owner.testimony.said, owner.share)

  require owner.sharers == 1, piece.span == owner.part, piece.whole == share.whole
  require piece.worth.value() == shares.rise(owner.low.total, owner.high.total)
  require implies(said, is_worth(piece.span, piece.worth))
  require owner.can_be_short or share.fits_in(piece.worth, 1)
  require piece.shortfall.value()
    == if owner.lacks_shares() { share.worth_of(1).minus(piece.worth.value()) } else { zero() }

  claim piece.is_as_promised(owner.way.slots(), share.claimants)
    and piece.is_within_a_slot(owner.way.slots(), said)

  prove piece.reports_shortfall(share.claimants)
  slots = owner.way.slots() else return
  if owner.lacks_shares() {
    assurance.shortfall_is_covered(said, slots, share, piece.span, piece.worth)
  }
}
