// The harms that can never come to a claimant, and what the table of worths always adds up to.
// These hold of every Outcome.

import ./cutting/assurance { is_outside, slot_worth }
import ./cutting/piece { Piece, pieces_are_in_order, run_between }
import ./cutting/slots { Slots }
import ./division { Outcome }
import ./numbers/fraction { Fraction }
import ./numbers/ratios { Ratio, ratio, zero }
import ./values/questions { said_by }
import ./values/valuation { Valuation, bears_out_what_is_implied }

// Without slots, if my own answers were truthful, I'm never short of my share, whatever the others
// answered.
pub proof fn nobody_truthful_is_short(outcome: Outcome, mine: Piece, my_values: Valuation) {
  require outcome.slots is none
  require outcome.pieces.has(mine), my_values.explains(said_by(outcome.record, mine.claimant))

  spec whole = my_values.worth(outcome.stretch.start, outcome.stretch.end)
  spec worth = my_values.worth(mine.span.start, mine.span.end)
  claim whole.times(ratio(1, outcome.pieces.size)).at_most(worth)

  // My values explain my answers, so they give the `worth` and `whole` that those imply.
  bears_out_what_is_implied(my_values, said_by(outcome.record, mine.claimant))
  fair_piece_holds_a_share(mine, outcome.pieces.size)
}

// With slots, if my own answers were truthful, then whatever the others answered, I have my share,
// or I'm short by no more than I value some one slot outside my piece.
pub proof fn nobody_truthful_is_short_by_more_than_a_slot(
  outcome: Outcome,
  slots: Slots,
  mine: Piece,
  my_values: Valuation,
) {
  require outcome.slots == slots
  require outcome.pieces.has(mine), my_values.explains(said_by(outcome.record, mine.claimant))

  spec whole = my_values.worth(outcome.stretch.start, outcome.stretch.end)
  spec share = whole.times(ratio(1, outcome.pieces.size))
  spec worth = my_values.worth(mine.span.start, mine.span.end)
  claim share.at_most(worth) or any index in 0..slots.size() {
    is_outside(slots, index, mine.span)
      and share.minus(worth).at_most(slot_worth(my_values, slots, index))
  }

  bears_out_what_is_implied(my_values, said_by(outcome.record, mine.claimant))
  ratios.sign_of_difference(worth, share)
  prove share.at_most(worth)
    or assurance.one_slot_covers(my_values, slots, mine.span, share.minus(worth))
}

// With slots, my piece is a run of one or more whole slots.
pub proof fn every_piece_is_whole_slots(outcome: Outcome, slots: Slots, mine: Piece) {
  require outcome.slots == slots, outcome.pieces.has(mine)
  claim any last in 1..=slots.size() {
    any first in 0..last {
      slots.at(first) == mine.span.start.value() and slots.at(last) == mine.span.end.value()
    }
  }

  prove slots.has_boundary(mine.span.start) and slots.has_boundary(mine.span.end)
}

// None of my piece is also given to someone else.
pub proof fn nothing_is_given_twice(outcome: Outcome, earlier: Size, later: Size) {
  require earlier < later < outcome.pieces.size
  claim outcome.pieces[earlier].span.end.at_most(outcome.pieces[later].span.start)

  pieces_are_in_order(outcome.pieces, outcome.stretch.start, outcome.stretch.end)
}

// My row of the table adds up to my `whole`, and has my piece's `worth` in that piece's column.
pub proof fn row_agrees_with_piece(outcome: Outcome, rows: List<List<Fraction>>, column: Size) {
  require outcome.worths == rows, column < outcome.pieces.size

  spec mine = outcome.pieces[column]
  spec row = rows[mine.claimant]
  spec agrees = sum_of(row) == mine.whole.value() and row[column].value() == mine.worth.value()
  claim agrees

  said = said_by(outcome.record, mine.claimant)
  prove every values: Valuation { not values.explains(said) or agrees } by {
    bears_out_what_is_implied(values, said)
    worths_add_up(values, outcome.pieces, row, outcome.stretch.start, outcome.stretch.end)
  }
}

pub spec fn sum_of(row: [Fraction]) -> Ratio {
  last = row.last() else return zero()
  sum_of(row[..row.size - 1]).plus(last.value())
}

proof fn fair_piece_holds_a_share(mine: Piece, claimants: Int) {
  require claimants > 0, mine.is_fair(claimants)
  claim mine.whole.value().times(ratio(1, claimants)).at_most(mine.worth.value())

  (top, bottom) = (mine.whole.top(), mine.whole.bottom())
  ratios.product_rule(top, bottom, 1, claimants)
  ratios.order_rule(top, bottom * claimants, mine.worth.top(), mine.worth.bottom())
}

proof fn worths_add_up(
  values: Valuation,
  pieces: [Piece],
  row: [Fraction],
  start: Fraction,
  end: Fraction,
) {
  require run_between(pieces, start, end), row.size == pieces.size
  require every i, worth in row {
    worth.value() == values.worth(pieces[i].span.start, pieces[i].span.end)
  }

  claim sum_of(row) == values.worth(start, end)

  ratios.zero_differences(values.total(start.value()))
  if pieces.last() is some(last) {
    worths_add_up(values, pieces[..pieces.size - 1], row[..row.size - 1], start, last.span.start)
    ratios.differences_add_up(
      values.total(start.value()),
      values.total(last.span.start.value()),
      values.total(end.value()),
    )
  }
}
