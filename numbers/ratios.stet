// Algebra for the proof of fairness. Each lemma is one small step, since a program that imports the
// package proves them again with only a short search.

// A fraction for proofs, which needn't be in lowest terms.
pub spec data Ratio { top: Int, bottom: Int } where bottom > 0

pub spec fn Ratio.at_most(self, other: Ratio) -> Bool {
  opaque

  @top * other.bottom <= other.top * @bottom
}

pub spec fn Ratio.minus(self, other: Ratio) -> Ratio {
  opaque

  Ratio { top: @top * other.bottom - other.top * @bottom, bottom: @bottom * other.bottom }
}

// self * times / over
pub spec fn Ratio.scaled(self, times: Int, over: Int) -> Ratio {
  opaque

  require over > 0

  Ratio { top: @top * times, bottom: @bottom * over }
}

// self == low + (high - low) * left / sharers
pub spec fn Ratio.is_between(self, low: Ratio, high: Ratio, left: Int, sharers: Int) -> Bool {
  opaque

  @top * (sharers * low.bottom * high.bottom) == weighted(low, high, left, sharers) * @bottom
}

spec fn weighted(low: Ratio, high: Ratio, left: Int, sharers: Int) -> Int {
  (sharers - left) * low.top * high.bottom + left * high.top * low.bottom
}

pub proof fn chain(a: Ratio, b: Ratio, c: Ratio) {
  require a.at_most(b), b.at_most(c)
  claim a.at_most(c)
}

pub proof fn difference_grows(low: Ratio, high: Ratio, lower: Ratio, higher: Ratio) {
  require lower.at_most(low), high.at_most(higher)
  claim high.minus(low).at_most(higher.minus(lower))
}

pub proof fn fewer_shares_fit(
  whole: Ratio,
  claimants: Int,
  worth: Ratio,
  fewer: Int,
  sharers: Int,
) {
  require claimants > 0, sharers > 0, fewer > 0, whole.scaled(sharers, claimants).at_most(worth)
  claim whole.scaled(fewer, claimants).at_most(worth.scaled(fewer, sharers))
}

pub proof fn left_of_middle(middle: Ratio, low: Ratio, high: Ratio, left: Int, sharers: Int) {
  require sharers > 0, middle.is_between(low, high, left, sharers)
  claim high.minus(low).scaled(left, sharers).at_most(middle.minus(low))
}

pub proof fn right_of_middle(middle: Ratio, low: Ratio, high: Ratio, left: Int, sharers: Int) {
  require sharers > 0, middle.is_between(low, high, left, sharers)
  claim high.minus(low).scaled(sharers - left, sharers).at_most(high.minus(middle))
}
