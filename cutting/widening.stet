// The rule for where a part is cut when a length is wanted.

import ../numbers/fraction { Fraction }
import ../numbers/ratios { Ratio, ratio, zero }
import ../numbers/span { Span }
import ./parting { Parting }
import ./shares { Sides, rise }

// Moves the cut on from the last mark that goes left, as far as the wanted length calls for and
// everyone who goes right can spare. Those who go left only gain by that.
internal fn widened_cut(parting: Parting, length: Fraction) -> Fraction {
  proved require parting.has_way(:widened(length))

  spec part = parting.part
  spec mark = parting.last_left_mark()
  spec lengths = Wanted { length, sides: parting.sides }
  claim parting.suits_everyone(result) and mark.at_most(result)
  claim result.at_most(mark) or lengths.allows(part, result)
  claim if length.value().at_most(zero()) { result == mark }

  // It only stops early if there's no later cut that everyone who goes right can spare.
  claim lengths.stops_at(part, result) or every later: Fraction {
    if parting.right.all(bid => bid.can_start_at(later)) { later.at_most(result) }
  }

  wanted = Wanted { length, sides: parting.sides }
  var cut = cut_by_lengths(parting.part, parting.last_left_mark(), wanted)
  spec furthest = cut
  for index, bid in parting.right {
    invariant mark.at_most(cut) and (cut == furthest or not furthest.at_most(cut))
    invariant every other: Fraction {
      other.at_most(cut)
        == (other.at_most(furthest)
          and every seen in parting.right[..index] { seen.can_start_at(other) })
    }

    latest = bid.latest_start()
    prove mark.at_most(parting.first_right_mark())
    prove mark.at_most(bid.mark.position)
    if latest.position.is_less(cut) { cut = latest.position }
  }

  proof spared_cut_suits_everyone(parting, length, cut)
  proof allows_less(wanted, part, cut, furthest)
  cut
}

// `length` is wanted for each claimant on either side.
data Wanted { length: Fraction, sides: Sides }

spec fn Wanted.length_for(self, claimants: Int) -> Ratio {
  @length.value().times(ratio(claimants, 1))
}

// A cut may move this far: the left side has at most its length, and the right at least its own.
spec fn Wanted.allows(self, part: Span, cut: Fraction) -> Bool {
  opaque

  rise(part.start, cut).at_most(@length_for(@sides.left))
    and @length_for(@sides.right).at_most(rise(cut, part.end))
}

// A cut moves no further: the left side has its length, or the right has no more than its own.
spec fn Wanted.stops_at(self, part: Span, cut: Fraction) -> Bool {
  opaque

  @length_for(@sides.left).at_most(rise(part.start, cut))
    or rise(cut, part.end).at_most(@length_for(@sides.right))
}

// Moves a cut later from `mark`, until the left side has its length, or the right is down to its
// own.
fn cut_by_lengths(part: Span, mark: Fraction, wanted: Wanted) -> Fraction {
  proved require part.surrounds(mark)
  claim mark.at_most(result) and part.surrounds(result) and wanted.stops_at(part, result)
  claim result.at_most(mark) or wanted.allows(part, result)
  claim if wanted.length.value().at_most(zero()) { result == mark }

  for_left = part.start.add(wanted.length.mul(Fraction.from_int(wanted.sides.left)))
  for_right = part.end.sub(wanted.length.mul(Fraction.from_int(wanted.sides.right)))
  furthest = if for_right.is_less(for_left) { for_right } else { for_left }
  cut = if mark.is_less(furthest) { furthest } else { mark }
  proof {
    left_side_grows(part.start, cut, for_left, wanted.length_for(wanted.sides.left))
    right_side_shrinks(part.end, cut, for_right, wanted.length_for(wanted.sides.right))
    shares.portion_keeps_sign(wanted.length.value(), wanted.sides.left, 1)
    shares.portion_keeps_sign(wanted.length.value(), wanted.sides.right, 1)
  }

  cut
}

proof fn spared_cut_suits_everyone(parting: Parting, length: Fraction, cut: Fraction) {
  require parting.has_way(:widened(length)), parting.part.surrounds(cut)
  require parting.last_left_mark().at_most(cut),
    every bid in parting.right { bid.can_start_at(cut) }
  claim parting.suits_everyone(cut)

  prove every bid in parting.left { bid.can_go(:left, cut) } by { unfold bid.can_go(:left, cut) }
  prove every bid in parting.right { bid.can_go(:right, cut) } by { unfold bid.can_go(:right, cut) }
}

proof fn allows_less(wanted: Wanted, part: Span, cut: Fraction, later: Fraction) {
  require cut.at_most(later)
  claim if wanted.allows(part, later) { wanted.allows(part, cut) }

  ratios.difference_keeps_order(cut.value(), later.value(), part.start.value())
  ratios.difference_reverses_order(cut.value(), later.value(), part.end.value())
}

// A cut at `exact` gives the left side just this length.
proof fn left_side_grows(start: Fraction, cut: Fraction, exact: Fraction, length: Ratio) {
  require exact.value() == start.value().plus(length)
  claim rise(start, cut).at_most(length) == cut.at_most(exact)
  claim length.at_most(rise(start, cut)) == exact.at_most(cut)
  claim length.at_most(zero()) == exact.at_most(start)

  ratios.difference_undoes_sum(start.value(), length)
  ratios.difference_keeps_order(cut.value(), exact.value(), start.value())
  ratios.difference_keeps_order(exact.value(), cut.value(), start.value())
  ratios.sign_of_difference(start.value(), exact.value())
}

// A cut at `exact` gives the right side just this length.
proof fn right_side_shrinks(end: Fraction, cut: Fraction, exact: Fraction, length: Ratio) {
  require exact.value() == end.value().minus(length)
  claim length.at_most(rise(cut, end)) == cut.at_most(exact)
  claim rise(cut, end).at_most(length) == exact.at_most(cut)
  claim length.at_most(zero()) == end.at_most(exact)

  ratios.difference_is_undone(end.value(), length)
  ratios.difference_reverses_order(cut.value(), exact.value(), end.value())
  ratios.difference_reverses_order(exact.value(), cut.value(), end.value())
  ratios.sign_of_difference(exact.value(), end.value())
}
