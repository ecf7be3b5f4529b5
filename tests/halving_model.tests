// Compares divisions without slots or a wanted length with a plain halving, which asks nothing.
import evenpaz { Span }
import ./helpers { number, ratio, span_of }
import ./uneven_curves { Amount, DrawnCurve, PlainCurve, Position }

// Even-Paz halving as NOTES.md describes it, with no questions.
fn plain_halving(curves: [PlainCurve], sharers: [Int], part: Span) -> List<(Int, Span)> {
  if sharers is [only] { return [(only, part)] }

  left = sharers.size - sharers.size / 2
  portion = ratio(left, sharers.size)
  var marks = sharers.map(id => {
    worth = curves[id].worth(part)
    if worth.is_zero() { return (id, part.start.add(part.length().mul(portion))) }
    (id, curves[id].mark(part.start, worth.mul(portion)) else panic("has no mark"))
  })

  marks.sort_with((a, b) => a.1.is_less(b.1))
  (ids, cut) = (marks.map(mark => mark.0), marks[left - 1].1)
  (before, after) = (span_of(part.start, cut), span_of(cut, part.end))
  plain_halving(curves, ids[..left], before) + plain_halving(curves, ids[left..], after)
}

test "any stretch is cut where a plain halving cuts it, and valued as a plain sum values it" (
  start: Position,
  length: Amount,
  first: DrawnCurve,
  others: List<DrawnCurve>,
) {
  stretch = span_of(start.exact(), start.exact().add(length.exact()))
  curves = ([first] + others).map(drawn => drawn.covering(stretch))
  outcome = evenpaz.divide(stretch, curves.map(plain => plain.curve()), :every_piece)

  expect outcome.pieces.map(piece => (Int(piece.claimant), piece.span))
    == plain_halving(curves, List.filled_by(curves.size, id => Int(id)), stretch)
  expect outcome.worths == curves.map(own => outcome.pieces.map(piece => own.worth(piece.span)))
  for piece in outcome.pieces {
    own = curves[piece.claimant]
    expect piece.worth == own.worth(piece.span) and piece.whole == own.worth(stretch)
    expect not piece.worth.mul(number(curves.size)).is_less(piece.whole)
  }
}
