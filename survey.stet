// The optional last round, which finds what every piece is worth to every claimant. It takes the
// claimants in order, and goes through the pieces from left to right for each.

import ./cutting/halving { Halving }
import ./cutting/hearing { Hearing, Turn }
import ./cutting/piece { pieces_are_in_order }
import ./numbers/fraction { Fraction }
import ./numbers/span { Span }
import ./values/points { Point }
import ./values/questions { Question, Refusal }
import ./values/testimony { Testimony, implies_step_to }
import ./values/valuation { Statement, implies, is_worth, stays_implied }

// A testimony's last point is where that claimant has got to. Their points at earlier cuts are
// dropped, so that each answer is quick to check. `dropped_points_agree` proves that's safe.
pub type Survey {
  pub readonly hearing: ProofOnly<Hearing>,
  pub readonly spans: List<Span>,
  testimonies: List<Testimony>,
  pub readonly rows: List<List<Fraction>>,
  row: List<Fraction>,
}
  claim are_in_line(@spans, @hearing.stretch)
  claim @testimonies.size == @spans.size and @rows.size <= @spans.size and @row.size < @spans.size
  claim every done in @rows { done.size == @spans.size }
  claim every testimony in @testimonies {
    testimony.is_about(@hearing.stretch) and testimony.points.size > 2
  }
  claim every id in @rows.size..@testimonies.size {
    @testimonies[id].last().position == @spans[if id == @rows.size { @row.size } else { 0 }].start
  }
  claim @hearing.said.size == @spans.size
  claim every id, testimony in @testimonies { testimony.said == @hearing.said[id] }
  // Every worth that's been found follows from what its claimant said.
  claim every id, done in @rows { are_implied(done, @spans, @hearing.said[id]) }
  claim @rows.size == @spans.size or are_implied(@row, @spans, @hearing.said[@rows.size])

spec fn are_implied(row: [Fraction], spans: [Span], said: [Statement]) -> Bool {
  row.size <= spans.size and every i, worth in row { implies(said, is_worth(spans[i], worth)) }
}

spec fn are_in_line(spans: [Span], stretch: Span) -> Bool {
  (every span in spans { stretch.contains(span) })
    and every i in 1..spans.size { spans[i].start == spans[i - 1].end }
}

pub fn Survey.new(halving: Halving) -> Survey {
  proved require halving.is_finished()
  claim result.spans == halving.pieces.map(piece => piece.span)
    and result.hearing == halving.hearing

  var testimonies = List<Testimony>()
  for owner in halving.everyone() {
    var testimony = copy owner.testimony
    testimony.rewind()
    testimonies.push(testimony)
  }

  proof pieces_are_in_order(halving.pieces, halving.stretch.start, halving.stretch.end)
  var survey = Survey {
    hearing: halving.hearing,
    spans: halving.pieces.map(piece => piece.span),
    testimonies,
    rows: [],
    row: [],
  }

  survey.advance()
  survey
}

pub fn Survey.is_finished(self) -> Bool { @rows.size == @spans.size }

// Each claimant has a worth for each piece.
pub spec fn most_steps_to_survey(claimants: Int) -> Int { claimants * claimants }

// How many worths are still to be found.
pub spec fn Survey.steps_left(self) -> Int {
  opaque

  claim 0 <= result <= most_steps_to_survey(@spans.size)

  if @is_finished() { 0 } else { (@spans.size - @rows.size) * @spans.size - @row.size }
}

pub spec fn Survey.turn(self, worth: Fraction) -> Turn {
  Turn { claimant: @rows.size, statement: is_worth(@spans[@row.size], worth) }
}

// Returns the open question, or none once the survey is finished.
pub fn Survey.question(self) -> Question? {
  if @is_finished() { return none }
  Question { claimant: @rows.size, ask: :worth(@spans[@row.size]) }
}

pub fn Survey.answer(edit self, worth: Fraction) fails Refusal {
  proved require not @is_finished()
  claim @spans == old @spans
  claim if fails { identical(self, old self) } else { @steps_left() < (old self).steps_left() }
  spec turn = (old self).turn(worth)
  claim succeeds == (old @hearing).admits(turn)
  claim if succeeds { @hearing == (old @hearing).after(turn) }

  testimony = @testimonies[@rows.size]
  point = testimony.check_worth_after(testimony.last(), @spans[@row.size].end, worth)
  proof stays_implied(testimony.said, turn.statement)
  @move_to(point, proof_only(testimony.said + [turn.statement]))
  @advance()
}

// Fills in the worths that earlier answers imply, up to one that has to be asked for.
fn Survey.advance(edit self) {
  claim @spans == old @spans and @steps_left() <= (old self).steps_left()
  claim @hearing == old @hearing

  while not @is_finished() {
    invariant @hearing == old @hearing
    decreases @steps_left()

    point = @testimonies[@rows.size].implied_point(@spans[@row.size].end) else return
    @move_to(point, @testimonies[@rows.size].said)
  }
}

fn Survey.move_to(edit self, take point: Point, said: ProofOnly<List<Statement>>) {
  proved require not @is_finished() and point.position == @spans[@row.size].end
  proved require @testimonies[@rows.size].can_add(point, said) and are_implied(@row, @spans, said)
  claim @hearing == (old @hearing).with_said(old @rows.size, said)
  claim @spans == old @spans and @steps_left() < (old self).steps_left()

  proof implies_step_to(@testimonies[@rows.size], point, said)
  @hearing = proof_only(@hearing.with_said(@rows.size, said))
  edit testimony = @testimonies[@rows.size]
  @row.push(point.total.sub(testimony.last().total))
  testimony.replace_last(point, said)
  if @row.size == @spans.size { @rows.push(replace(edit @row, [])) }
}
