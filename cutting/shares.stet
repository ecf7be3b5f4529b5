// The arithmetic of the guarantee. `low` and `high` are a claimant's running totals at the two ends
// of a span, so the span is worth `high - low` to them.

import ../numbers/fraction { Fraction }
import ../numbers/ratios { Ratio }

// A number of claimants.
pub type Count = Int where 1 <= it <= Size.max_items()

// What one claimant is owed, which is `whole / claimants`.
pub data Share { whole: Fraction, claimants: Count }

// worth >= shares * whole / claimants
pub spec fn Share.fits_in(self, worth: Fraction, shares: Int) -> Bool {
  shares * @whole.top() * worth.bottom() <= @claimants * worth.top() * @whole.bottom()
}

// high - low >= shares * whole / claimants
pub spec fn Share.fits_between(self, low: Fraction, high: Fraction, shares: Int) -> Bool {
  opaque

  exact(@whole).scaled(shares, @claimants).at_most(exact(high).minus(exact(low)))
}

// middle == low + (high - low) * left / sharers
pub spec fn divides(
  middle: Fraction,
  low: Fraction,
  high: Fraction,
  left: Int,
  sharers: Int,
) -> Bool {
  opaque

  exact(middle).is_between(exact(low), exact(high), left, sharers)
}

spec fn exact(x: Fraction) -> Ratio { Ratio { top: x.top(), bottom: x.bottom() } }

// How many of those who share a part go to the left of its cut. Rounding up makes the cut the
// median mark when their number is odd.
pub fn left_count(sharers: Count) -> Count { (sharers + 1) / 2 }

// The number that's as far from `low` to `high` as the left side's shares reach.
pub fn dividing_point(low: Fraction, high: Fraction, sharers: Count) -> Fraction {
  claim divides(result, low, high, left_count(sharers), sharers)

  left = left_count(sharers)
  from_low = low.numerator.mul(high.denominator).mul_int(sharers - left)
  from_high = high.numerator.mul(low.denominator).mul_int(left)
  bottom = low.denominator.mul(high.denominator).mul_int(sharers)
  Fraction.of_big(from_low.add(from_high), bottom) else panic("denominators are positive")
}

pub proof fn whole_holds_all(share: Share, zero: Fraction) {
  require zero.top() == 0
  claim share.fits_between(zero, share.whole, share.claimants)
}

// The step that makes the halving fair: a claimant's own mark leaves enough on both of its sides.
pub proof fn both_sides_hold_theirs(
  share: Share,
  middle: Fraction,
  low: Fraction,
  high: Fraction,
  left: Int,
  sharers: Int,
) {
  require 0 < left < sharers, divides(middle, low, high, left, sharers)
  require share.fits_between(low, high, sharers)
  claim share.fits_between(low, middle, left)
  claim share.fits_between(middle, high, sharers - left)

  full = exact(high).minus(exact(low))
  (whole, claimants, right) = (exact(share.whole), share.claimants, sharers - left)
  ratios.fewer_shares_fit(whole, claimants, full, left, sharers)
  ratios.left_of_middle(exact(middle), exact(low), exact(high), left, sharers)
  ratios.chain(
    whole.scaled(left, claimants),
    full.scaled(left, sharers),
    exact(middle).minus(exact(low)),
  )

  // The right side is the mirror image.
  ratios.fewer_shares_fit(whole, claimants, full, right, sharers)
  ratios.right_of_middle(exact(middle), exact(low), exact(high), left, sharers)
  ratios.chain(
    whole.scaled(right, claimants),
    full.scaled(right, sharers),
    exact(high).minus(exact(middle)),
  )
}

pub proof fn wider_holds_as_many(
  share: Share,
  low: Fraction,
  high: Fraction,
  lower: Fraction,
  higher: Fraction,
  shares: Int,
) {
  require share.fits_between(low, high, shares), lower.at_most(low), high.at_most(higher)
  claim share.fits_between(lower, higher, shares)

  ratios.difference_grows(exact(low), exact(high), exact(lower), exact(higher))
}

pub proof fn difference_holds_as_many(
  share: Share,
  low: Fraction,
  high: Fraction,
  worth: Fraction,
  shares: Int,
) {
  require share.fits_between(low, high, shares), high.is_sum(low, worth)
  claim share.fits_in(worth, shares)

  owed = exact(share.whole).scaled(shares, share.claimants)
  ratios.chain(owed, exact(high).minus(exact(low)), exact(worth))
}
