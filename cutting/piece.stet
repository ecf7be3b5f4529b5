// The pieces that claimants end up with, and what it means for them to be a fair division.

import ../numbers/fraction { Fraction }
import ../numbers/ratios { ratio, zero }
import ../numbers/span { Span }
import ../values/valuation { Statement, Valuation }
import ./assurance { one_slot_covers }
import ./shares { Count }
import ./slots { Slots }

// `worth` is what the piece is worth to its claimant, and `whole` is what the whole stretch is.
// `shortfall` is their share of that whole less `worth`, or 0 if they have their share.
pub data Piece { claimant: Size, span: Span, worth: Fraction, whole: Fraction, shortfall: Fraction }

// worth >= whole / claimants
pub spec fn Piece.is_fair(self, claimants: Int) -> Bool {
  claimants * @worth.top() * @whole.bottom() >= @whole.top() * @worth.bottom()
}

// The shortfall is whole / claimants - worth, or 0 if that's less.
pub spec fn Piece.reports_shortfall(self, claimants: Count) -> Bool {
  opaque

  share = @whole.value().times(ratio(1, claimants))
  @shortfall.value()
    == if share.at_most(@worth.value()) { zero() } else { share.minus(@worth.value()) }
}

// Without slots, it's a full share. With them, it starts and ends on their boundaries.
pub spec fn Piece.is_as_promised(self, slots: Slots?, claimants: Count) -> Bool {
  @reports_shortfall(claimants) and match slots {
    none => @is_fair(claimants) and @shortfall.value() == zero()
    some(given) => given.has_boundary(@span.start) and given.has_boundary(@span.end)
  }
}

// Whatever values lie behind what was said, some one slot outside the piece is worth at least its
// shortfall, if it has any.
pub spec fn Piece.is_within_a_slot(self, slots: Slots?, said: [Statement]) -> Bool {
  opaque

  given = slots else return true
  @shortfall.value() == zero() or every values: Valuation {
    not values.explains(said) or one_slot_covers(values, given, @span, @shortfall.value())
  }
}

// A valuer is a claimant who values the whole stretch at more than nothing.
pub spec fn Piece.is_of_valuer(self) -> Bool { @whole.value() != zero() }

// The pieces run from `start` to `end`, and each begins exactly where the one before it ends.
pub spec fn run_between(pieces: [Piece], start: Fraction, end: Fraction) -> Bool {
  if pieces.is_empty() { return start == end }
  pieces[0].span.start == start
    and pieces[pieces.size - 1].span.end == end
    and every i in 1..pieces.size { pieces[i].span.start == pieces[i - 1].span.end }
}

// The claimants are numbered from 0. Each has one piece, and nobody else has any.
pub spec fn have_one_each(pieces: [Piece], claimants: Int) -> Bool {
  every id: Int {
    pieces.count(piece => piece.claimant == id) == if 0 <= id < claimants { 1 } else { 0 }
  }
}

pub proof fn pieces_are_in_order(pieces: [Piece], start: Fraction, end: Fraction) {
  require run_between(pieces, start, end)
  claim every piece in pieces {
    start.at_most(piece.span.start) and piece.span.end.at_most(end)
  }

  // No position is given twice.
  claim every j in 0..pieces.size {
    every i in 0..j { pieces[i].span.end.at_most(pieces[j].span.start) }
  }

  if pieces.last() is some(last) {
    pieces_are_in_order(pieces[..pieces.size - 1], start, last.span.start)
  }
}
