// Divides a line into one connected piece per claimant, by Even-Paz halving. By their own values,
// everyone gets at least an equal fraction of the whole.

pub module

import ./numbers/fraction

pub type Fraction = fraction.Fraction
