// Compares divisions in slots with a plain halving, which lists every boundary and asks nothing.
import evenpaz { Curve, Fraction, Slots, Span }
import random
import ./drawing {
  Claimants, SpareSlots, draw_boundaries, draw_sparse_rates, even_curve, rates_from_bits,
}
import ./helpers { between, expect_few_questions, number, ratio, span_of }

// `marks` has each mark that's asked for, as its claimant, part and worth.
data Plan { pieces: List<(Int, Span)> = [], marks: List<(Int, Span, Fraction)> = [] }

data Night { curves: List<Curve>, boundaries: List<Fraction> }

fn distance(a: Fraction, b: Fraction) -> Fraction {
  if a.is_less(b) { b.sub(a) } else { a.sub(b) }
}

fn Night.stretch(self) -> Span { span_of(@boundaries[0], @boundaries[@boundaries.size - 1]) }

fn Night.shares(self, id: Int, count: Int) -> Fraction {
  @curves[id].worth(@stretch()).mul(ratio(count, @curves.size))
}

// The number of the boundary that's nearest, or the later of two.
fn Night.nearest(self, position: Fraction) -> Int {
  var best = 0
  for i, boundary in @boundaries {
    if not distance(@boundaries[best], position).is_less(distance(boundary, position)) { best = i }
  }

  best
}

fn Night.value_nothing(self, ids: [Int]) -> Bool { ids.all(id => @shares(id, 1).is_zero()) }

// The rules in NOTES.md, for the part from boundary `first` to boundary `last`.
fn Night.halve(self, sharers: [Int], first: Int, last: Int, edit plan: Plan) {
  part = span_of(@boundaries[first], @boundaries[last])
  if sharers is [only] {
    plan.pieces.push((only, part))
    return
  }

  (left, right) = (sharers.size - sharers.size / 2, sharers.size / 2)
  var marks = List<(Int, Fraction)>()
  for id in sharers {
    worth = @curves[id].worth(part)
    (usual, spare) = (worth.mul(ratio(left, sharers.size)), worth.sub(@shares(id, right)))
    amount = if spare.is_less(usual) { spare } else { usual }
    if @shares(id, 1).is_zero() {
      by_length = part.start.add(part.length().mul(ratio(left, sharers.size)))
      marks.push((id, @boundaries[@nearest(by_length).clamp(first + left, last - right)]))
    } else if number(0).is_less(amount) {
      plan.marks.push((id, part, amount))
      marks.push((id, @curves[id].mark(part.start, amount) else panic("has no mark")))
    } else {
      marks.push((id, part.start))
    }
  }

  marks.sort_with((a, b) => a.1.is_less(b.1))
  (earlier, later) = (marks[left - 1].1, marks[left].1)
  var cut = @nearest(earlier.add(later).mul(ratio(1, 2)))
  if sharers.any(id => @curves[id].worth(part).is_less(@shares(id, sharers.size))) {
    for i in 1..@boundaries.size {
      if @boundaries[i - 1].is_less(earlier) and later.is_less(@boundaries[i]) { cut = i }
    }
  }

  while cut - first < left { cut += 1 }
  while last - cut < right { cut -= 1 }
  ids = marks.map(mark => mark.0)
  if @value_nothing(ids[..left]) and not @value_nothing(ids[left..]) { cut = first + left }
  if @value_nothing(ids[left..]) and not @value_nothing(ids[..left]) { cut = last - right }
  @halve(ids[..left], first, cut, edit plan)
  @halve(ids[left..], cut, last, edit plan)
}

fn Night.expect_division(self, slots: Slots) {
  outcome = evenpaz.divide_in_slots(slots, @curves)
  var plan = Plan {}
  @halve(List.filled_by(@curves.size, id => Int(id)), 0, @boundaries.size - 1, edit plan)
  expect outcome.pieces.map(piece => (Int(piece.claimant), piece.span)) == plan.pieces
  expect plan.marks == outcome.record.filter_map(exchange => {
    :mark(marking) = exchange.question.ask else return none
    (Int(exchange.question.claimant), marking.part, marking.worth)
  })

  expect_few_questions(outcome)
  all_slots = List.filled_by(@boundaries.size - 1, i => span_of(@boundaries[i], @boundaries[i + 1]))
  for piece in outcome.pieces {
    own = @curves[piece.claimant]
    missing = @shares(piece.claimant, 1).sub(own.worth(piece.span))
    expect piece.worth == own.worth(piece.span)
    expect piece.shortfall == if missing.is_negative() { number(0) } else { missing }
    expect piece.shortfall.is_zero()
      or all_slots.any(slot => not piece.span.covers(slot) and not own.worth(slot).is_less(missing))
  }

  full = evenpaz.divide_in_slots(slots, @curves, :every_piece)
  expect full.pieces == outcome.pieces
  expect full.worths == @curves.map(own => full.pieces.map(piece => own.worth(piece.span)))
}

// Curves from -3 to 12. Many are alike, so that marks crowd into one slot.
fn draw_curves(claimants: Int, edit rng: random.Rng) -> List<Curve> {
  var curves = List<Curve>()
  for _ in 0..claimants {
    fresh = even_curve(draw_sparse_rates(rng.below(9), edit rng), 12, start: -3)
    curves.push(
      if rng.below(2) == 0 and rng.choice(curves) is some(same) { copy same } else { fresh }
    )
  }

  curves
}

test "slots of a length are divided as a plain halving divides them" (
  claimants: Claimants,
  spare: SpareSlots,
  seed: u64,
) {
  var rng = random.new(seed), boundaries = List<Fraction>()
  (stretch, count) = (between(-1, 12), claimants + spare)

  // The last slot is whole, or a third or two thirds of the others.
  length = ratio(13 * 3, 3 * count - rng.below(3))
  for i in 0..count { boundaries.push(stretch.start.add(length.mul(number(i)))) }
  night = Night { curves: draw_curves(claimants, edit rng), boundaries: boundaries + [stretch.end] }
  night.expect_division(Slots.of_length(stretch, length))
}

test "listed slots are divided as a plain halving divides them" (
  claimants: Claimants,
  spare: SpareSlots,
  seed: u64,
) {
  var rng = random.new(seed)
  inner = draw_boundaries(claimants + spare, edit rng)
  night = Night {
    curves: draw_curves(claimants, edit rng),
    boundaries: [number(0)] + inner + [number(12)],
  }

  night.expect_division(Slots.of_boundaries(between(0, 12), inner))
}

test "every three claimants who each want some of three steps, in three to five slots" {
  curves = [each(0..8), each(0..8), each(0..8)].map(bits => even_curve(rates_from_bits(bits), 12))
  for count in 3..=5 {
    night = Night { curves, boundaries: List.filled_by(count + 1, i => ratio(12 * i, count)) }
    night.expect_division(Slots.of_length(between(0, 12), ratio(12, count)))
  }
}
