// A plain model of what a claimant's answers imply, which works from the record alone.
//
// Each answer fixes the worth between two positions, and no span is worth less than 0. Those are
// limits on differences, so the most that a span can be worth is a shortest path, and the answers
// contradict each other if there's a negative cycle.
import ../numbers/fraction { Fraction }
import ../numbers/span { Span }
import ../values/questions { Exchange, Limits }
import ./helpers { number }

data Statement { start: Fraction, end: Fraction, worth: Fraction }

fn statement(exchange: Exchange) -> Statement {
  match exchange.question.ask {
    :worth(span) => Statement { start: span.start, end: span.end, worth: exchange.answer }
    :mark(marking) => Statement {
      start: marking.part.start,
      end: exchange.answer,
      worth: marking.worth,
    }
  }
}

// Returns none if the claimant's answers contradict each other, or put no limit on the span.
pub fn possible_worths(record: [Exchange], claimant: Size, span: Span) -> Limits? {
  statements = record.filter(exchange => exchange.question.claimant == claimant).map(statement)
  var places: List<Fraction> = [span.start, span.end]
  for said in statements {
    places.push_unique(said.start)
    places.push_unique(said.end)
  }

  // most[a][b] is the most by which the running total at b can exceed the one at a.
  var most = places.map(a => places.map(b => if a.is_less(b) { none } else { some(number(0)) }))
  for said in statements {
    (a, b) = (try places.find(said.start), try places.find(said.end))
    tighten(edit most[a][b], said.worth)
    tighten(edit most[b][a], number(0).sub(said.worth))
  }

  for via in 0..places.size {
    for a in 0..places.size {
      for b in 0..places.size {
        if most[a][via] is some(first) and most[via][b] is some(second) {
          sum = first.add(second)
          tighten(edit most[a][b], sum)
        }
      }
    }
  }

  if any a in 0..places.size { most[a][a] != number(0) } { return none }
  Limits { least: number(0).sub(try most[1][0]), most: try most[0][1] }
}

fn tighten(edit limit: Fraction?, candidate: Fraction) {
  if limit is some(known) and not candidate.is_less(known) { return }
  limit = candidate
}
