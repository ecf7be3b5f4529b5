// Divisions in slots that were worked by hand.
import evenpaz { Curve, Fraction, Slots }
import ./helpers { between, flat, marks, number, ratio, summary, telescope_teams }

fn slots_of(length: Int, end: Int) -> Slots { Slots.of_length(between(0, end), number(length)) }

test "a night in quarter hours" {
  curves = telescope_teams()
  outcome = evenpaz.divide_in_slots(slots_of(15, 600), curves, :every_piece)
  expect marks(outcome)[..3]
    == ["0: 960 of 0 to 600 at 480", "1: 640 of 0 to 600 at 1360/3", "2: 400 of 0 to 600 at 400"]
  expect summary(outcome)
    == ["2: 0 to 300, worth 300", "1: 300 to 465, worth 495", "0: 465 to 600, worth 495"]
  expect outcome.worths
    == [[780, 165, 495].map(number), [180, 495, 285].map(number), [300, 165, 135].map(number)]
}

test "programmes, with or without the ends in the list" {
  inner = [30, 90, 120].map(number)
  slots = Slots.of_boundaries(
    between(0, 180),
    if each(false, true) { [number(0)] + inner + [number(180)] } else { inner },
  )
  curves = [flat(180), flat(180), Curve.of_ints(0, [(90, 0), (180, 2)])]
  expect summary(evenpaz.divide_in_slots(slots, curves))
    == ["0: 0 to 90, worth 90", "1: 90 to 120, worth 30, short by 30", "2: 120 to 180, worth 120"]
}

test "a short last slot" {
  expect summary(evenpaz.divide_in_slots(slots_of(4, 10), [flat(10), flat(10)]))
    == ["0: 0 to 4, worth 4, short by 1", "1: 4 to 10, worth 6"]
}

test "claimants who are already short mark for less, and the cut is the slot's end" {
  outcome = evenpaz.divide_in_slots(slots_of(1, 5), List.filled(3, flat(5)))
  expect marks(outcome) == [
    "0: 10/3 of 0 to 5 at 10/3",
    "1: 10/3 of 0 to 5 at 10/3",
    "2: 10/3 of 0 to 5 at 10/3",
    "0: 4/3 of 0 to 3 at 4/3",
    "1: 4/3 of 0 to 3 at 4/3",
  ]

  expect summary(outcome)
    == ["0: 0 to 2, worth 2", "1: 2 to 3, worth 1, short by 2/3", "2: 3 to 5, worth 2"]
}

test "everyone wants the last slot" {
  outcome =
    evenpaz.divide_in_slots(slots_of(1, 6), List.filled(3, Curve.of_ints(0, [(5, 0), (6, 9)])))
  expect marks(outcome)
    == ["0: 6 of 0 to 6 at 17/3", "1: 6 of 0 to 6 at 17/3", "2: 6 of 0 to 6 at 17/3"]
  expect summary(outcome)
    == ["0: 0 to 1, worth 0, short by 3", "1: 1 to 5, worth 0, short by 3", "2: 5 to 6, worth 9"]
}

test "10^30 slots" {
  end = Fraction.parse("1{"0".repeat(30)}") else panic("wasn't read")
  curve = Curve.new(number(0), [evenpaz.Step { until: end, rate: number(1) }])
  outcome = evenpaz.divide_in_slots(Slots.of_length(curve.span, number(1)), List.filled(3, curve))
  cuts = [end.add(number(2)), end.add(end).add(number(1))].map(top => top.mul(ratio(1, 3)))
  expect outcome.pieces.map(piece => piece.span.end) == cuts + [end]
  expect outcome.pieces.map(piece => (Int(piece.claimant), piece.shortfall))
    == [(0, number(0)), (1, ratio(1, 3)), (2, ratio(1, 3))]
}

test "if nobody values anything, nobody is asked for a mark, or is short" {
  nothing = Curve.of_ints(0, [(12, 0)])
  outcome = evenpaz.divide_in_slots(slots_of(1, 12), List.filled(3, nothing))
  expect summary(outcome) == ["0: 0 to 4, worth 0", "1: 4 to 8, worth 0", "2: 8 to 12, worth 0"]
  expect outcome.record.size == 3
}

fn worthless(end: Int) -> Curve { Curve.of_ints(0, [(end, 0)]) }

test "the only wanted slot goes to the claimant who wants it" {
  curves = [worthless(45), Curve.of_ints(0, [(15, 0), (30, 1), (45, 0)])]
  outcome = evenpaz.divide_in_slots(slots_of(15, 45), curves)
  expect marks(outcome) == ["1: 15/2 of 0 to 45 at 45/2"]
  expect summary(outcome) == ["1: 0 to 30, worth 15", "0: 30 to 45, worth 0"]
}

test "of two uneven slots, the wanted one goes to the claimant who wants it" {
  curves = [worthless(45), Curve.of_ints(0, [(30, 0), (40, 1), (45, 0)])]
  outcome = evenpaz.divide_in_slots(Slots.of_boundaries(between(0, 45), [number(40)]), curves)
  expect marks(outcome) == ["1: 5 of 0 to 45 at 35"]
  expect summary(outcome) == ["1: 0 to 40, worth 10", "0: 40 to 45, worth 0"]
}

test "someone who values nothing can go left, and only in slots is their side cut down" {
  curves = [worthless(60), Curve.of_ints(0, [(30, 0), (60, 1)])]
  expect summary(evenpaz.divide_in_slots(slots_of(15, 60), curves))
    == ["0: 0 to 15, worth 0", "1: 15 to 60, worth 30"]
  expect summary(evenpaz.divide(between(0, 60), curves))
    == ["0: 0 to 30, worth 0", "1: 30 to 60, worth 30"]
}

test "two claimants who are clouded out get a slot each" {
  curves = [worthless(600), flat(600), worthless(600)]
  expect summary(evenpaz.divide_in_slots(slots_of(15, 600), curves))
    == ["1: 0 to 570, worth 570", "0: 570 to 585, worth 0", "2: 585 to 600, worth 0"]
}

test "one claimant who is clouded out gets a slot, and the others divide the rest" {
  curves = [flat(600), flat(600), worthless(600)]
  expect summary(evenpaz.divide_in_slots(slots_of(15, 600), curves))
    == ["0: 0 to 300, worth 300", "1: 300 to 585, worth 285", "2: 585 to 600, worth 0"]
}

test "a night that nobody values is divided by length" {
  expect summary(evenpaz.divide_in_slots(slots_of(15, 600), List.filled(3, worthless(600))))
    == ["0: 0 to 210, worth 0", "1: 210 to 405, worth 0", "2: 405 to 600, worth 0"]
}

test "too few slots, no curves and a short curve are refused" {
  expect evenpaz.divide_in_slots(slots_of(5, 12), List.filled(4, flat(12))) fails :too_few_slots(
    counts
  )
    and counts.slots == 3
    and counts.claimants == 4
  expect evenpaz.divide_in_slots(slots_of(5, 12), []) fails :no_claimants
  expect evenpaz.divide_in_slots(slots_of(5, 12), [flat(12), flat(11)]) fails :curve_too_short(1)
}

test "the first short curve is blamed, even if there are too few slots as well" {
  curves = [flat(12), flat(12), flat(11), flat(10)]
  expect evenpaz.divide_in_slots(slots_of(5, 12), curves) fails :curve_too_short(2)
}
