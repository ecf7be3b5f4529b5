// In slots, claimants who value nothing take as little as they can from those who value something.
// This judges just the pieces, and knows nothing of marks or cuts.
import evenpaz { Curve, Slots }
import random
import ./helpers { Rate, between, even_steps, number, plain_worth, ratio }

type Few = Int where 1 <= it <= 12
type Spare = Int where 0 <= it <= 20

test "whoever values nothing gets one slot, and someone who's alone in wanting any isn't short" (
  clouded: Few,
  rivals: Rate,
  spare: Spare,
  seed: u64,
) {
  var rng = random.new(seed), steps = List.filled(clouded, even_steps([], 12))
  for _ in 0..=rivals {
    var rates = List.filled_by(1 + rng.below(24), _ => Rate(rng.below(2) * rng.below(4)))
    rates[rng.below(rates.size)] = 3
    steps.push(even_steps(rates, 12))
  }

  rng.shuffle(edit steps)
  var curves = List<Curve>(), quarters = List.filled_by(47, i => i + 1)
  for own in steps { curves.push(Curve.new(number(0), own)) }
  rng.shuffle(edit quarters)
  inner = quarters[..curves.size + spare - 1].sorted().map(quarter => ratio(quarter, 4))

  night = between(0, 12)
  for piece in evenpaz.divide_in_slots(Slots.of_boundaries(night, inner), curves).pieces {
    (own, span) = (steps[piece.claimant], piece.span)
    whole = plain_worth(own, night)
    if whole.is_zero() {
      expect not inner.any(boundary => span.start.is_less(boundary) and boundary.is_less(span.end))
    } else if rivals == 0 {
      expect not plain_worth(own, span).mul(number(curves.size)).is_less(whole)
    }
  }
}
