// What a finished division returns, and all that is promised of it.

part of division

// A finished division. The pieces are in order along the line, and the record is in the order that
// its questions were asked. With `:every_piece`, `worths[claimant][i]` is what `pieces[i]` is worth
// to that claimant. With `:own_piece`, `worths` is none. `slots` is none if cuts could fall
// anywhere.
pub type Outcome {
  pub readonly stretch: Span,
  pub readonly slots: Slots?,
  pub readonly pieces: List<Piece>,
  pub readonly worths: List<List<Fraction>>?,
  pub readonly record: List<Exchange>,
}
  // The pieces cover the stretch exactly, without overlap.
  claim run_between(@pieces, @stretch.start, @stretch.end)
  // Each claimant has one piece.
  claim have_one_each(@pieces, @pieces.size)
  claim every piece in @pieces { piece.claimant < @pieces.size }
  // Without slots, each piece's `worth` is at least an equal fraction of its `whole`. With them,
  // it's made of whole slots. Either way, its `shortfall` is what it lacks of that fraction.
  claim every piece in @pieces { piece.is_as_promised(@slots, @pieces.size) }
  // Its `worth` and `whole` follow from its claimant's answers in the record.
  claim every piece in @pieces {
    implies(said_by(@record, piece.claimant), is_worth(piece.span, piece.worth))
      and implies(said_by(@record, piece.claimant), is_worth(@stretch, piece.whole))
  }
  // With slots, those answers also show that it's short by no more than one slot outside it.
  claim every piece in @pieces {
    piece.is_within_a_slot(@slots, said_by(@record, piece.claimant))
  }
  // With slots, if anyone values the stretch, whoever values it at nothing has exactly one slot.
  claim if @slots is some(given) and valuers_among(@pieces) > 0 {
    non_valuers_have_one_slot(@pieces, given)
  }
  // If only one claimant values the stretch, they aren't short.
  claim if valuers_among(@pieces) == 1 { no_valuer_is_short(@pieces) }
  // Nobody's answers contradict each other. If they did, anything would follow from them.
  claim every id in 0..@pieces.size { are_consistent(said_by(@record, id)) }
  // The table has a row for each claimant, and a column for each piece.
  claim if @worths is some(rows) {
    rows.size == @pieces.size and every row in rows { row.size == @pieces.size }
  }
  // Each entry follows from that claimant's answers in the record.
  claim if @worths is some(rows) {
    every id, row in rows {
      every i, worth in row {
        implies(said_by(@record, id), is_worth(@pieces[i].span, worth))
      }
    }
  }

// Searches for a claimant's piece, and returns none if there's no such claimant.
pub fn Outcome.piece_of(self, claimant: Int) -> read Piece? {
  claim (result is not none) == (0 <= claimant < @pieces.size)
  claim if result is some(piece) { piece.claimant == claimant and @pieces.has(piece) }

  prove @pieces.any(piece => piece.claimant == claimant)
    == (@pieces.count(piece => piece.claimant == claimant) > 0)
  @pieces.first_where(piece => piece.claimant == claimant)
}

// Returns none while there's a question left to answer.
pub fn Division.outcome(self) -> Outcome? {
  claim (result is not none) == @is_finished()
  claim if result is some(outcome) {
    outcome.stretch == @stretch
      and outcome.slots == @slots
      and outcome.pieces.size == @claimants
      and outcome.record == @record
      and (outcome.worths is none) == (@valuing == :own_piece)
  }

  claim never panics

  if not @is_finished() { return none }
  pieces = match @stage {
    :opening(_) => never
    :halving(halving) | :survey(halving, _) => halving.pieces
  }

  worths = if @stage is :survey(_, survey) { some(survey.rows) } else { none }
  Outcome { stretch: @stretch, slots: @slots, pieces, worths, record: @record }
}
