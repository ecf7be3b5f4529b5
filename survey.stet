// The optional last round, which finds what every piece is worth to every claimant. It takes the
// claimants in order, and goes through the pieces from left to right for each.

import ./cutting/claimant { Claimant }
import ./cutting/piece { Piece }
import ./numbers/fraction { Fraction }
import ./numbers/span { Span }
import ./values/questions { Question, Refusal }
import ./values/testimony { Point, Testimony }

// A testimony's last point is where that claimant has got to. Their points at earlier cuts are
// dropped, so that each answer is quick to check. An answer that agrees with the last point agrees
// with those too.
pub type Survey {
  spans: List<Span>,
  testimonies: List<Testimony>,
  pub readonly rows: List<List<Fraction>>,
  row: List<Fraction>,
}

pub fn Survey.new(pieces: [Piece], owners: [Claimant]) -> Survey {
  var testimonies = List<Testimony>()
  for owner in owners.sorted_by(owner => owner.id) {
    var testimony = copy owner.testimony
    testimony.add(testimony.points[0])
    testimonies.push(testimony)
  }

  var survey = Survey { spans: pieces.map(piece => piece.span), testimonies, rows: [], row: [] }
  survey.advance()
  survey
}

pub fn Survey.is_finished(self) -> Bool { @rows.size == @testimonies.size }

// Returns the open question, or none once the survey is finished.
pub fn Survey.question(self) -> Question? {
  if @is_finished() { return none }
  Question { claimant: @rows.size, ask: :worth(@spans[@row.size]) }
}

pub fn Survey.answer(edit self, worth: Fraction) fails Refusal {
  claim if fails { identical(self, old self) }

  testimony = @testimonies[@rows.size]
  @move_to(testimony.check_worth_after(testimony.last(), @next_cut(), worth))
  @advance()
}

// Fills in the worths that earlier answers imply, up to one that has to be asked for.
fn Survey.advance(edit self) {
  while not @is_finished() {
    @move_to(@testimonies[@rows.size].implied_point(@next_cut()) else return)
  }
}

fn Survey.next_cut(self) -> read Fraction {
  claim @testimonies[@rows.size].spans(result)

  cut = @spans[@row.size].end
  if not @testimonies[@rows.size].reaches(cut) { panic("every piece is within the stretch") }
  cut
}

fn Survey.move_to(edit self, take point: Point) {
  proved require @rows.size < @testimonies.size and @testimonies[@rows.size].allows(point)

  edit testimony = @testimonies[@rows.size]
  @row.push(point.total.sub(testimony.last().total))
  testimony.replace_last(point)
  if @row.size == @spans.size { @rows.push(replace(edit @row, [])) }
}
