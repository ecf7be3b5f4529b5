// The arithmetic of the guarantee. `low` and `high` are a claimant's running totals at the two ends
// of a span, so the span is worth `high - low` to them.

import ../numbers/fraction { Fraction }

// A number of claimants.
pub type Count = Int where 1 <= it <= Size.max_items()

// What one claimant is owed, which is `whole / claimants`.
pub data Share { whole: Fraction, claimants: Count }

// worth >= shares * whole / claimants
pub spec fn Share.fits_in(self, worth: Fraction, shares: Int) -> Bool {
  shares * @whole.top() * worth.bottom() <= @claimants * worth.top() * @whole.bottom()
}

// high - low >= shares * whole / claimants
pub spec fn Share.fits_between(self, low: Fraction, high: Fraction, shares: Int) -> Bool {
  opaque

  shares * @whole.top() * (low.bottom() * high.bottom())
    <= @claimants * (high.top() * low.bottom() - low.top() * high.bottom()) * @whole.bottom()
}

// middle == low + (high - low) * left / sharers
pub spec fn divides(
  middle: Fraction,
  low: Fraction,
  high: Fraction,
  left: Int,
  sharers: Int,
) -> Bool {
  opaque

  middle.is_ratio(
    (sharers - left) * low.top() * high.bottom() + left * high.top() * low.bottom(),
    sharers * low.bottom() * high.bottom(),
  )
}

// How many of those who share a part go to the left of its cut. Rounding up makes the cut the
// median mark when their number is odd.
pub fn left_count(sharers: Count) -> Count { (sharers + 1) / 2 }

// The number that's as far from `low` to `high` as the left side's shares reach.
pub fn dividing_point(low: Fraction, high: Fraction, sharers: Count) -> Fraction {
  claim divides(result, low, high, left_count(sharers), sharers)

  left = left_count(sharers)
  from_low = low.numerator.mul(high.denominator).mul_int(sharers - left)
  from_high = high.numerator.mul(low.denominator).mul_int(left)
  bottom = low.denominator.mul(high.denominator).mul_int(sharers)
  Fraction.of_big(from_low.add(from_high), bottom) else panic("denominators are positive")
}

pub proof fn whole_holds_all(share: Share, zero: Fraction) {
  require zero.top() == 0
  claim share.fits_between(zero, share.whole, share.claimants)
}

// The step that makes the halving fair: a claimant's own mark leaves enough on both of its sides.
pub proof fn both_sides_hold_theirs(
  share: Share,
  middle: Fraction,
  low: Fraction,
  high: Fraction,
  left: Int,
  sharers: Int,
) {
  require 0 < left < sharers, divides(middle, low, high, left, sharers)
  require share.fits_between(low, high, sharers)
  claim share.fits_between(low, middle, left)
  claim share.fits_between(middle, high, sharers - left)

  (right, whole) = (sharers - left, exact(share.whole))
  (full, bottom) = (gap(low, high), sharers * low.bottom() * high.bottom())
  weighted = right * low.top() * high.bottom() + left * high.top() * low.bottom()
  multiply_both_sides(middle.top() * bottom, weighted * middle.bottom(), low.bottom())
  multiply_both_sides(middle.top() * bottom, weighted * middle.bottom(), high.bottom())
  mul_monotonic(sharers * whole.top * full.bottom, share.claimants * full.top * whole.bottom, left)
  mul_monotonic(sharers * whole.top * full.bottom, share.claimants * full.top * whole.bottom, right)
  chain(owed(share, left), Ratio { top: left * full.top, bottom }, gap(low, middle))
  chain(owed(share, right), Ratio { top: right * full.top, bottom }, gap(middle, high))
}

pub proof fn wider_holds_as_many(
  share: Share,
  low: Fraction,
  high: Fraction,
  lower: Fraction,
  higher: Fraction,
  shares: Int,
) {
  require share.fits_between(low, high, shares), lower.at_most(low), high.at_most(higher)
  claim share.fits_between(lower, higher, shares)

  mul_monotonic(
    lower.top() * low.bottom(),
    low.top() * lower.bottom(),
    high.bottom() * high.bottom(),
  )
  chain(owed(share, shares), gap(low, high), gap(lower, high))
  mul_monotonic(
    high.top() * higher.bottom(),
    higher.top() * high.bottom(),
    lower.bottom() * lower.bottom(),
  )
  chain(owed(share, shares), gap(lower, high), gap(lower, higher))
}

pub proof fn difference_holds_as_many(
  share: Share,
  low: Fraction,
  high: Fraction,
  worth: Fraction,
  shares: Int,
) {
  require share.fits_between(low, high, shares), high.is_sum(low, worth)
  claim share.fits_in(worth, shares)

  chain(owed(share, shares), gap(low, high), exact(worth))
}

// A fraction for the steps above, which needn't be in lowest terms.
spec data Ratio { top: Int, bottom: Int }

spec fn exact(x: Fraction) -> Ratio { Ratio { top: x.top(), bottom: x.bottom() } }

spec fn owed(share: Share, shares: Int) -> Ratio {
  Ratio { top: shares * share.whole.top(), bottom: share.claimants * share.whole.bottom() }
}

spec fn gap(low: Fraction, high: Fraction) -> Ratio {
  Ratio {
    top: high.top() * low.bottom() - low.top() * high.bottom(),
    bottom: low.bottom() * high.bottom(),
  }
}

// If a <= b and b <= c, then a <= c.
proof fn chain(a: Ratio, b: Ratio, c: Ratio) {
  require a.bottom > 0, b.bottom > 0, c.bottom > 0
  require a.top * b.bottom <= b.top * a.bottom, b.top * c.bottom <= c.top * b.bottom
  claim a.top * c.bottom <= c.top * a.bottom
}
