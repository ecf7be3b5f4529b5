// Rational numbers for proofs, and the laws of their arithmetic. Each lemma is one small step,
// since a program that imports the package proves them again with only a short search.

import ./divisors { gcd }

// It's in lowest terms, so equal numbers are `==`, and a proof can put one in place of the other.
pub spec data Ratio { top: Int, bottom: Int } where bottom > 0 and are_coprime(top, bottom)

spec fn are_coprime(top: Int, bottom: Int) -> Bool {
  opaque

  gcd(top, bottom) == 1
}

// top / bottom
pub spec fn ratio(top: Int, bottom: Int) -> Ratio {
  opaque

  require bottom > 0

  divisors.leaves_no_factor(top, bottom)
  lowest = divisors.lowest_terms(top, bottom)
  Ratio { top: lowest.0, bottom: lowest.1 }
}

pub spec fn zero() -> Ratio { ratio(0, 1) }

pub spec fn Ratio.at_most(self, other: Ratio) -> Bool {
  opaque

  @top * other.bottom <= other.top * @bottom
}

pub spec fn Ratio.is_below(self, other: Ratio) -> Bool { not other.at_most(self) }

pub spec fn Ratio.plus(self, other: Ratio) -> Ratio {
  opaque

  ratio(@top * other.bottom + other.top * @bottom, @bottom * other.bottom)
}

pub spec fn Ratio.minus(self, other: Ratio) -> Ratio {
  opaque

  ratio(@top * other.bottom - other.top * @bottom, @bottom * other.bottom)
}

pub spec fn Ratio.times(self, other: Ratio) -> Ratio {
  opaque

  ratio(@top * other.top, @bottom * other.bottom)
}

proof fn keeps_value(top: Int, bottom: Int) {
  require bottom > 0
  claim ratio(top, bottom).top * bottom == top * ratio(top, bottom).bottom

  divisors.leaves_no_factor(top, bottom)
}

proof fn has_one_form(a: Ratio, b: Ratio) {
  require a.top * b.bottom == b.top * a.bottom
  claim a == b

  divisors.lowest_terms_are_unique(a.top, a.bottom, b.top, b.bottom)
}

proof fn is_own_ratio(a: Ratio) { claim ratio(a.top, a.bottom) == a }

// The school rules for a/b and c/d, which needn't be in lowest terms.

pub proof fn order_rule(a: Int, b: Int, c: Int, d: Int) {
  require b > 0, d > 0
  claim ratio(a, b).at_most(ratio(c, d)) == (a * d <= c * b)

  keeps_value(a, b)
}

pub proof fn order_is_total(a: Ratio, b: Ratio) {
  about a.at_most(b)
  claim a.at_most(b) or b.at_most(a)
  claim if a.at_most(b) and b.at_most(a) { a == b } by { has_one_form(a, b) }
}

pub proof fn order_is_transitive(a: Ratio, b: Ratio, c: Ratio) {
  about a.at_most(b), b.at_most(c)
  claim if a.at_most(b) and b.at_most(c) { a.at_most(c) }
}

pub proof fn equality_rule(a: Int, b: Int, c: Int, d: Int) {
  require b > 0, d > 0, a * d == c * b
  claim ratio(a, b) == ratio(c, d)

  order_rule(a, b, c, d)
}

pub proof fn sum_rule(a: Int, b: Int, c: Int, d: Int) {
  require b > 0, d > 0
  claim ratio(a, b).plus(ratio(c, d)) == ratio(a * d + c * b, b * d)

  (x, y) = (ratio(a, b), ratio(c, d))
  equality_rule(x.top * y.bottom + y.top * x.bottom, x.bottom * y.bottom, a * d + c * b, b * d)
}

pub proof fn difference_rule(a: Int, b: Int, c: Int, d: Int) {
  require b > 0, d > 0
  claim ratio(a, b).minus(ratio(c, d)) == ratio(a * d - c * b, b * d)

  (x, y) = (ratio(a, b), ratio(c, d))
  equality_rule(x.top * y.bottom - y.top * x.bottom, x.bottom * y.bottom, a * d - c * b, b * d)
}

pub proof fn product_rule(a: Int, b: Int, c: Int, d: Int) {
  require b > 0, d > 0
  claim ratio(a, b).times(ratio(c, d)) == ratio(a * c, b * d)

  (x, y) = (ratio(a, b), ratio(c, d))
  equality_rule(x.top * y.top, x.bottom * y.bottom, a * c, b * d)
}

// Laws of sums and differences.

pub proof fn sum_commutes(a: Ratio, b: Ratio) { claim a.plus(b) == b.plus(a) }

proof fn sum_associates(a: Ratio, b: Ratio, c: Ratio) {
  claim a.plus(b).plus(c) == a.plus(b.plus(c))

  is_own_ratio(a)
  sum_rule(a.top * b.bottom + b.top * a.bottom, a.bottom * b.bottom, c.top, c.bottom)
  sum_rule(a.top, a.bottom, b.top * c.bottom + c.top * b.bottom, b.bottom * c.bottom)
}

pub proof fn zero_adds_nothing(a: Ratio) {
  claim a.plus(zero()) == a

  is_own_ratio(a)
}

pub proof fn difference_adds_back(low: Ratio, high: Ratio) {
  claim low.plus(high.minus(low)) == high

  (top, bottom) = (high.top * low.bottom - low.top * high.bottom, high.bottom * low.bottom)
  is_own_ratio(low)
  sum_rule(low.top, low.bottom, top, bottom)
  equality_rule(low.top * bottom + top * low.bottom, low.bottom * bottom, high.top, high.bottom)
}

pub proof fn sum_keeps_order(base: Ratio, a: Ratio, b: Ratio) {
  claim base.plus(a).at_most(base.plus(b)) == a.at_most(b)

  order_rule(
    base.top * a.bottom + a.top * base.bottom,
    base.bottom * a.bottom,
    base.top * b.bottom + b.top * base.bottom,
    base.bottom * b.bottom,
  )
}

pub proof fn difference_undoes_sum(base: Ratio, a: Ratio) {
  claim base.plus(a).minus(base) == a

  difference_adds_back(base, base.plus(a))
  sum_keeps_order(base, a, base.plus(a).minus(base))
  sum_keeps_order(base, base.plus(a).minus(base), a)
}

pub proof fn difference_is_undone(high: Ratio, a: Ratio) {
  claim high.minus(high.minus(a)) == a

  difference_adds_back(a, high)
  difference_undoes_sum(high.minus(a), a)
}

pub proof fn zero_differences(a: Ratio) {
  claim a.minus(a) == zero() and a.minus(zero()) == a

  zero_adds_nothing(a)
  difference_undoes_sum(a, zero())
  difference_is_undone(a, a)
}

pub proof fn differences_add_up(a: Ratio, b: Ratio, c: Ratio) {
  claim b.minus(a).plus(c.minus(b)) == c.minus(a)
  claim c.minus(a).minus(b.minus(a)) == c.minus(b)

  difference_adds_back(a, b)
  sum_associates(a, b.minus(a), c.minus(b))
  difference_undoes_sum(a, b.minus(a).plus(c.minus(b)))
}

pub proof fn difference_keeps_order(a: Ratio, b: Ratio, low: Ratio) {
  claim a.minus(low).at_most(b.minus(low)) == a.at_most(b)

  difference_adds_back(low, a)
  sum_keeps_order(low, a.minus(low), b.minus(low))
}

pub proof fn sign_of_difference(low: Ratio, high: Ratio) {
  claim zero().at_most(high.minus(low)) == low.at_most(high)
  claim high.minus(low).at_most(zero()) == high.at_most(low)

  zero_differences(low)
  difference_keeps_order(low, high, low)
}

pub proof fn sum_grows(a: Ratio, b: Ratio, more_a: Ratio, more_b: Ratio) {
  require a.at_most(more_a), b.at_most(more_b)
  claim a.plus(b).at_most(more_a.plus(more_b))

  sum_keeps_order(a, b, more_b)
  sum_keeps_order(more_b, a, more_a)
}

pub proof fn difference_grows(low: Ratio, high: Ratio, lower: Ratio, higher: Ratio) {
  require lower.at_most(low), high.at_most(higher)
  claim high.minus(low).at_most(higher.minus(lower))

  difference_adds_back(low, high)
  sum_grows(lower, high.minus(low), low, high.minus(low))
  sum_keeps_order(lower, high.minus(low), higher.minus(lower))
}

pub proof fn difference_reverses_order(a: Ratio, b: Ratio, high: Ratio) {
  claim high.minus(b).at_most(high.minus(a)) == a.at_most(b)

  difference_is_undone(high, a)
  if a.at_most(b) { difference_grows(b, high, a, high) } else { difference_grows(a, high, b, high) }
}

// If b is at most d, then c - a is at most (c + d) - (a + b).
pub proof fn smaller_part_widens_difference(a: Ratio, b: Ratio, c: Ratio, d: Ratio) {
  require b.at_most(d)
  claim c.minus(a).at_most(c.plus(d).minus(a.plus(b)))

  gap = c.minus(a)
  prove a.plus(b).plus(gap) == c.plus(b) by {
    difference_adds_back(a, c)
    sum_associates(a, b, gap)
    sum_associates(a, gap, b)
  }

  sum_keeps_order(c, b, d)
  difference_undoes_sum(a.plus(b), gap)
}

// Laws of products.

pub proof fn product_commutes(a: Ratio, b: Ratio) { claim a.times(b) == b.times(a) }

pub proof fn product_associates(a: Ratio, b: Ratio, c: Ratio) {
  claim a.times(b).times(c) == a.times(b.times(c))

  is_own_ratio(a)
  product_rule(a.top * b.top, a.bottom * b.bottom, c.top, c.bottom)
  product_rule(a.top, a.bottom, b.top * c.top, b.bottom * c.bottom)
}

pub proof fn plain_products(a: Ratio) {
  claim a.times(zero()) == zero() and a.times(ratio(1, 1)) == a

  product_rule(a.top, a.bottom, 0, 1)
  equality_rule(0, a.bottom, 0, 1)
}

pub proof fn product_distributes(factor: Ratio, a: Ratio, b: Ratio) {
  claim factor.times(a.plus(b)) == factor.times(a).plus(factor.times(b))

  (top, bottom) = (a.top * b.bottom + b.top * a.bottom, a.bottom * b.bottom)
  (p, q) = (factor.top * a.top, factor.bottom * a.bottom)
  (r, s) = (factor.top * b.top, factor.bottom * b.bottom)
  is_own_ratio(factor)
  product_rule(factor.top, factor.bottom, top, bottom)
  sum_rule(p, q, r, s)
  equality_rule(factor.top * top, factor.bottom * bottom, p * s + r * q, q * s)
}

pub proof fn product_keeps_order(factor: Ratio, a: Ratio, b: Ratio) {
  require zero().is_below(factor)
  claim factor.times(a).at_most(factor.times(b)) == a.at_most(b)

  prove factor.top > 0

  order_rule(
    factor.top * a.top,
    factor.bottom * a.bottom,
    factor.top * b.top,
    factor.bottom * b.bottom,
  )
}

pub proof fn product_grows(factor: Ratio, a: Ratio, b: Ratio) {
  require zero().at_most(factor), a.at_most(b)
  claim factor.times(a).at_most(factor.times(b))

  if factor == zero() {
    plain_products(a)
    plain_products(b)
  } else {
    product_keeps_order(factor, a, b)
  }
}
