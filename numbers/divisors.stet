// Why a rational number has just one form in lowest terms. This is only for proofs.

// Euclid's greatest common divisor, for a `b` that's above 0.
pub spec fn gcd(a: Int, b: Int) -> Int {
  decreases max(b, 0)
  claim if b > 0 { result > 0 }

  if b <= 0 { a } else { gcd(b, remainder(a, b)) }
}

// a / b, rounded down.
spec fn quotient(a: Int, b: Int) -> Int {
  opaque

  require b > 0
  claim 0 <= a - result * b < b

  if a % b < 0 { a / b - 1 } else { a / b }
}

spec fn remainder(a: Int, b: Int) -> Int {
  require b > 0

  a - quotient(a, b) * b
}

proof fn quotient_scales(a: Int, b: Int, factor: Int) {
  require b > 0, factor > 0
  claim quotient(a * factor, b * factor) == quotient(a, b)
}

proof fn gcd_scales(a: Int, b: Int, factor: Int) {
  require b >= 0, factor > 0
  decreases b
  claim gcd(a * factor, b * factor) == gcd(a, b) * factor

  if b > 0 {
    quotient_scales(a, b, factor)
    gcd_scales(b, remainder(a, b), factor)
  }
}

// `a` and `b`, each divided by their gcd.
pub spec fn lowest_terms(a: Int, b: Int) -> (Int, Int) {
  require b >= 0
  decreases b

  if b == 0 { return (1, 0) }
  (lower, rest) = lowest_terms(b, remainder(a, b))
  (quotient(a, b) * lower + rest, lower)
}

proof fn gcd_divides(a: Int, b: Int) {
  require b >= 0
  decreases b
  claim lowest_terms(a, b).0 * gcd(a, b) == a and lowest_terms(a, b).1 * gcd(a, b) == b

  if b > 0 { gcd_divides(b, remainder(a, b)) }
}

pub proof fn leaves_no_factor(a: Int, b: Int) {
  require b > 0

  spec lowest = lowest_terms(a, b)
  claim lowest.1 > 0 and gcd(lowest.0, lowest.1) == 1
  claim lowest.0 * b == a * lowest.1

  gcd_divides(a, b)
  gcd_scales(lowest.0, lowest.1, gcd(a, b))
}

pub proof fn lowest_terms_are_unique(a: Int, b: Int, c: Int, d: Int) {
  require b > 0, d > 0, gcd(a, b) == 1, gcd(c, d) == 1, a * d == c * b
  claim a == c and b == d

  gcd_scales(a, b, d)
  gcd_scales(c, d, b)
}
