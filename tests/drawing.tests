// The inputs that generated tests draw.
import random
import ../numbers/fraction { Fraction }
import ../values/curve { Curve, Step }
import ./helpers { number, ratio }

pub type Claimants = Int where 1 <= it <= 12

// How many more slots there are than claimants.
pub type SpareSlots = Int where 0 <= it <= 20

// Rates are few and often 0, so that ties and worthless spans are common.
pub type Rate = Int where 0 <= it <= 3

// Steps of equal length from 0 to `end`. No rates stand for a single step that's worth nothing.
pub fn even_steps(rates: [Rate], end: Int) -> List<Step> {
  if rates.is_empty() { return [Step { until: number(end), rate: number(0) }] }
  List.filled_by(rates.size, i => {
    Step { until: ratio((i + 1) * end, rates.size), rate: number(rates[i]) }
  })
}

// A curve of those steps. If `start` is below 0, the first step is that much longer.
pub fn even_curve(rates: [Rate], end: Int, start: Int = 0) -> Curve {
  Curve.new(number(start), even_steps(rates, end)) catch _ { panic("isn't a curve") }
}

// Three rates of 0 or 1, from the lowest three bits.
pub fn rates_from_bits(bits: Int) -> List<Rate> { List.filled_by(3, i => Rate((bits >> i) & 1)) }

// Most of these are 0.
pub fn draw_sparse_rates(count: Int, edit rng: random.Rng) -> List<Rate> {
  List.filled_by(count, _ => Rate(rng.below(2) * rng.below(4)))
}

// The inner boundaries, on quarters, that make this many slots of 0 to 12.
pub fn draw_boundaries(slots: Int, edit rng: random.Rng) -> List<Fraction> {
  var quarters = List.filled_by(47, i => i + 1)
  rng.shuffle(edit quarters)
  quarters[..slots - 1].sorted().map(quarter => ratio(quarter, 4))
}
