// In slots, claimants who value nothing take as little as they can from those who value something.
// This judges just the pieces, and knows nothing of marks or cuts.
import evenpaz { Slots }
import random
import ./drawing {
  Claimants, Rate, SpareSlots, draw_boundaries, draw_sparse_rates, even_curve, even_steps,
}
import ./helpers { between, number, plain_worth }

// How many claimants value the night, besides the first.
type Rivals = Int where 0 <= it <= 3

test "whoever values nothing gets one slot, and someone who's alone in wanting any isn't short" (
  clouded: Claimants,
  rivals: Rivals,
  spare: SpareSlots,
  seed: u64,
) {
  var rng = random.new(seed), rates = List.filled(clouded, List<Rate>())
  for _ in 0..=rivals {
    var own = draw_sparse_rates(1 + rng.below(24), edit rng)
    own[rng.below(own.size)] = 3
    rates.push(own)
  }

  rng.shuffle(edit rates)
  curves = rates.map(own => even_curve(own, 12))
  inner = draw_boundaries(curves.size + spare, edit rng)

  night = between(0, 12)
  for piece in evenpaz.divide_in_slots(Slots.of_boundaries(night, inner), curves).pieces {
    (own, span) = (even_steps(rates[piece.claimant], 12), piece.span)
    whole = plain_worth(own, night)
    if whole.is_zero() {
      expect not inner.any(boundary => span.start.is_less(boundary) and boundary.is_less(span.end))
    } else if rivals == 0 {
      expect not plain_worth(own, span).mul(number(curves.size)).is_less(whole)
    }
  }
}
