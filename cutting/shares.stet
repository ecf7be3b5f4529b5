// The arithmetic of the guarantee. `low` and `high` are a claimant's running totals at the two ends
// of a span, so the span is worth `high - low` to them.

import big { Integer }
import ../numbers/fraction { Fraction }
import ../numbers/ratios { Ratio, ratio, zero }

// A number of claimants.
pub type Count = Int where it >= 1

// What one claimant is owed, which is `whole / claimants`.
pub data Share { whole: Fraction, claimants: Count }

// What this many shares come to.
pub spec fn Share.worth_of(self, shares: Int) -> Ratio {
  @whole.value().times(ratio(shares, @claimants))
}

pub fn Share.times(self, shares: Count) -> Fraction {
  claim result.value() == @worth_of(shares)

  portion = Fraction.of_big(Integer.from_int(shares), Integer.from_int(@claimants)) else never
  @whole.mul(portion)
}

// worth >= shares * whole / claimants
pub spec fn Share.fits_in(self, worth: Fraction, shares: Int) -> Bool {
  shares * @whole.top() * worth.bottom() <= @claimants * worth.top() * @whole.bottom()
}

// high - low >= shares * whole / claimants
pub spec fn Share.fits_between(self, low: Fraction, high: Fraction, shares: Int) -> Bool {
  opaque

  @worth_of(shares).at_most(rise(low, high))
}

// middle - low == (high - low) * left / sharers
pub spec fn divides(
  middle: Fraction,
  low: Fraction,
  high: Fraction,
  left: Int,
  sharers: Count,
) -> Bool {
  opaque

  rise(low, middle) == rise(low, high).times(ratio(left, sharers))
}

// If `low` is below `high`, then `middle` is strictly between them. If they're equal, it's equal
// too.
pub spec fn is_inside(middle: Fraction, low: Fraction, high: Fraction) -> Bool {
  middle.at_most(low) == high.at_most(low) and high.at_most(middle) == high.at_most(low)
}

pub spec fn rise(low: Fraction, high: Fraction) -> Ratio { high.value().minus(low.value()) }

pub type Side = left | right

// How many of those who share a part go to each side of its cut.
pub data Sides { left: Count, right: Count }

pub fn Sides.of(sharers: Count) -> Sides {
  proved require sharers >= 2
  claim result.sharers() == sharers and 0 <= result.left - result.right <= 1

  left = left_count(sharers)
  Sides { left, right: sharers - left }
}

pub fn Sides.on(self, side: Side) -> Count {
  if side == :left { @left } else { @right }
}

pub spec fn Sides.sharers(self) -> Int { @left + @right }

// Rounding up makes the cut the median mark when their number is odd.
fn left_count(sharers: Count) -> Count { sharers - sharers / 2 }

// The number that's as far from `low` to `high` as the left side's shares reach.
pub fn dividing_point(low: Fraction, high: Fraction, sharers: Count) -> Fraction {
  claim divides(result, low, high, left_count(sharers), sharers)
  claim if sharers >= 2 { is_inside(result, low, high) } by {
    middle_is_inside(result, low, high, left_count(sharers), sharers)
  }

  left = left_count(sharers)
  from_low = low.numerator.mul(high.denominator).mul_int(sharers - left)
  from_high = high.numerator.mul(low.denominator).mul_int(left)
  bottom = low.denominator.mul(high.denominator).mul_int(sharers)
  middle = Fraction.of_big(from_low.add(from_high), bottom) else never
  proof weighted_mean_divides(low.top(), low.bottom(), high.top(), high.bottom(), left, sharers)

  // These keep the search short in a program that adds the package.
  proof unfold low.value()
  proof unfold high.value()
  proof unfold divides(middle, low, high, left, sharers)
  middle
}

// The ends are a/b and c/d.
proof fn weighted_mean_divides(a: Int, b: Int, c: Int, d: Int, left: Int, sharers: Int) {
  require b > 0, d > 0, sharers > 0

  spec top = a * d * (sharers - left) + c * b * left
  spec bottom = b * d * sharers
  claim ratio(top, bottom).minus(ratio(a, b))
    == ratio(c, d).minus(ratio(a, b)).times(ratio(left, sharers))

  ratios.difference_rule(top, bottom, a, b)
  ratios.product_rule(c * b - a * d, d * b, left, sharers)
  ratios.equality_rule(top * b - a * bottom, bottom * b, (c * b - a * d) * left, d * b * sharers)
}

pub proof fn whole_holds_all(share: Share, start: Fraction) {
  require start.value() == zero()
  claim share.fits_between(start, share.whole, share.claimants)

  ratios.equality_rule(share.claimants, share.claimants, 1, 1)
  ratios.plain_products(share.whole.value())
}

proof fn fewer_shares_fit(share: Share, worth: Ratio, fewer: Int, sharers: Int) {
  spec whole = share.whole.value()

  require fewer > 0, sharers > 0, whole.times(ratio(sharers, share.claimants)).at_most(worth)

  claim whole.times(ratio(fewer, share.claimants)).at_most(worth.times(ratio(fewer, sharers)))

  (all, portion) = (ratio(sharers, share.claimants), ratio(fewer, sharers))
  prove whole.times(all).times(portion) == whole.times(ratio(fewer, share.claimants)) by {
    ratios.product_associates(whole, all, portion)
    ratios.product_rule(sharers, share.claimants, fewer, sharers)
    ratios.equality_rule(sharers * fewer, share.claimants * sharers, fewer, share.claimants)
  }

  ratios.product_grows(portion, whole.times(all), worth)
}

pub proof fn right_has_the_rest(
  middle: Fraction,
  low: Fraction,
  high: Fraction,
  left: Int,
  sharers: Count,
) {
  require divides(middle, low, high, left, sharers)
  claim rise(middle, high) == rise(low, high).times(ratio(sharers - left, sharers))

  (full, first, rest) = (rise(low, high), ratio(left, sharers), ratio(sharers - left, sharers))
  prove first.plus(rest) == ratio(1, 1) by {
    ratios.sum_rule(left, sharers, sharers - left, sharers)
    ratios.equality_rule(left * sharers + (sharers - left) * sharers, sharers * sharers, 1, 1)
  }

  ratios.product_distributes(full, first, rest)
  ratios.plain_products(full)
  ratios.difference_undoes_sum(full.times(first), full.times(rest))
  ratios.differences_add_up(low.value(), middle.value(), high.value())
}

proof fn middle_is_inside(
  middle: Fraction,
  low: Fraction,
  high: Fraction,
  left: Int,
  sharers: Count,
) {
  require 0 < left < sharers, divides(middle, low, high, left, sharers)
  claim is_inside(middle, low, high)

  right_has_the_rest(middle, low, high, left, sharers)
  portion_keeps_sign(rise(low, high), left, sharers)
  portion_keeps_sign(rise(low, high), sharers - left, sharers)
  ratios.sign_of_difference(low.value(), middle.value())
  ratios.sign_of_difference(middle.value(), high.value())
}

pub proof fn portion_keeps_sign(full: Ratio, some_of: Int, all: Int) {
  require some_of > 0, all > 0
  claim full.times(ratio(some_of, all)).at_most(zero()) == full.at_most(zero())

  ratios.product_keeps_order(ratio(some_of, all), full, zero())
  ratios.plain_products(ratio(some_of, all))
}

// The step that makes the halving fair: a claimant's own mark leaves enough on both of its sides.
pub proof fn both_sides_hold_theirs(
  share: Share,
  middle: Fraction,
  low: Fraction,
  high: Fraction,
  left: Int,
  sharers: Count,
) {
  require 0 < left < sharers, divides(middle, low, high, left, sharers)
  require share.fits_between(low, high, sharers)
  claim share.fits_between(low, middle, left)
  claim share.fits_between(middle, high, sharers - left)

  fewer_shares_fit(share, rise(low, high), left, sharers)
  fewer_shares_fit(share, rise(low, high), sharers - left, sharers)
  right_has_the_rest(middle, low, high, left, sharers)
}

pub proof fn wider_holds_as_many(
  share: Share,
  low: Fraction,
  high: Fraction,
  lower: Fraction,
  higher: Fraction,
  shares: Int,
) {
  require share.fits_between(low, high, shares), lower.at_most(low), high.at_most(higher)
  claim share.fits_between(lower, higher, shares)

  ratios.difference_grows(low.value(), high.value(), lower.value(), higher.value())
}

pub proof fn difference_holds_as_many(
  share: Share,
  low: Fraction,
  high: Fraction,
  worth: Fraction,
  shares: Int,
) {
  require share.fits_between(low, high, shares), worth.value() == rise(low, high)
  claim share.fits_in(worth, shares)

  (top, bottom) = (share.whole.top(), share.whole.bottom())
  ratios.product_rule(top, bottom, shares, share.claimants)
  ratios.order_rule(top * shares, bottom * share.claimants, worth.top(), worth.bottom())
}

// `middle` leaves exactly `right` shares above it, for someone who's short of `sharers` shares.
pub proof fn right_has_just_its_shares(
  share: Share,
  middle: Fraction,
  low: Fraction,
  high: Fraction,
  right: Int,
  sharers: Int,
) {
  require right > 0, sharers > 0, low.at_most(high), not share.fits_between(low, high, sharers)
  require middle.value() == high.value().minus(share.worth_of(right))
  claim rise(low, middle) == rise(low, high).minus(share.worth_of(right))
  claim not high.at_most(middle)

  ratios.difference_is_undone(high.value(), share.worth_of(right))
  ratios.differences_add_up(low.value(), middle.value(), high.value())
  ratios.difference_is_undone(rise(low, high), rise(low, middle))
  ratios.sign_of_difference(low.value(), high.value())
  ratios.sign_of_difference(middle.value(), high.value())
  portion_keeps_sign(share.whole.value(), sharers, share.claimants)
  portion_keeps_sign(share.whole.value(), right, share.claimants)
}

// `most` leaves exactly these shares above it, so they fit above just the totals up to it.
pub proof fn fits_up_to(share: Share, low: Fraction, most: Fraction, high: Fraction, shares: Int) {
  require most.value() == high.value().minus(share.worth_of(shares))
  claim share.fits_between(low, high, shares) == low.at_most(most)

  ratios.difference_is_undone(high.value(), share.worth_of(shares))
  ratios.difference_reverses_order(low.value(), most.value(), high.value())
}

pub proof fn shares_add_up(share: Share, some_of: Int, others: Int) {
  claim share.worth_of(some_of).plus(share.worth_of(others)) == share.worth_of(some_of + others)

  all = share.claimants
  ratios.sum_rule(some_of, all, others, all)
  ratios.equality_rule(some_of * all + others * all, all * all, some_of + others, all)
  ratios.product_distributes(share.whole.value(), ratio(some_of, all), ratio(others, all))
}

pub proof fn shares_of_nothing(share: Share, shares: Int) {
  require share.whole.value() == zero()
  claim share.worth_of(shares) == zero()

  ratios.plain_products(ratio(shares, share.claimants))
}
