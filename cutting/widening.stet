// Where a wanted length would have a part cut. This goes by lengths alone, so the cut that's really
// made may have to stop sooner, for the sake of someone's share.

import ../numbers/fraction { Fraction }
import ../numbers/span { Span }
import ./shares { Count }

// `length` is wanted for each claimant. `left` and `right` count those who go to each side.
internal data Wanted { length: Fraction, left: Count, right: Count }

// Moves a cut later from `mark`, until the left side has its length, or the right is down to its
// own.
internal fn widened_cut(part: Span, mark: Fraction, wanted: Wanted) -> Fraction {
  for_left = part.start.add(wanted.length.mul(Fraction.from_int(wanted.left)))
  for_right = part.end.sub(wanted.length.mul(Fraction.from_int(wanted.right)))
  furthest = if for_right.is_less(for_left) { for_right } else { for_left }
  if mark.is_less(furthest) { furthest } else { mark }
}
