// Divisions with a wanted length that were worked by hand.
import evenpaz { Curve, Outcome }
import ./helpers { between, flat, marks, number, ratio, summary, telescope_teams }

fn night(curves: [Curve], wanted: Int = 60) -> Outcome {
  evenpaz.divide(between(0, 600), curves, :every_piece, number(wanted))
}

fn expect_unchanged(outcome: Outcome, curves: [Curve]) {
  plain = evenpaz.divide(between(0, 600), curves, :every_piece)
  expect outcome.record == plain.record and outcome.pieces == plain.pieces
}

// Only `start` to `end` is worth anything.
fn peak(start: Int, end: Int, rate: Int) -> Curve {
  Curve.of_ints(-1, [(start, 0), (end, rate), (601, 0)])
}

test "a sliver at dusk" {
  outcome = night([peak(0, 20, 9), flat(600)])
  expect marks(outcome) == ["0: 90 of 0 to 600 at 10", "1: 300 of 0 to 600 at 300"]
  expect summary(outcome) == ["0: 0 to 60, worth 180", "1: 60 to 600, worth 540"]
}

test "two slivers" {
  outcome = night([peak(0, 30, 6), peak(60, 90, 4), flat(600)])
  expect marks(outcome) == [
    "0: 120 of 0 to 600 at 20",
    "1: 80 of 0 to 600 at 80",
    "2: 400 of 0 to 600 at 400",
    "0: 90 of 0 to 120 at 15",
    "1: 60 of 0 to 120 at 75",
  ]

  expect summary(outcome)
    == ["0: 0 to 60, worth 180", "1: 60 to 120, worth 120", "2: 120 to 600, worth 480"]
  expect outcome.worths
    == [[180, 0, 0].map(number), [0, 120, 0].map(number), [60, 60, 480].map(number)]
}

test "long enough already" {
  curves = telescope_teams()
  outcome = night(curves)
  expect_unchanged(outcome, curves)
  expect outcome.pieces.map(piece => piece.span.end) == [ratio(680, 3), ratio(1360, 3), number(600)]
}

test "too little for both" {
  outcome = evenpaz.divide(between(0, 100), [peak(0, 20, 9), flat(600)], wanted_length: number(60))
  expect marks(outcome) == ["0: 90 of 0 to 100 at 10", "1: 50 of 0 to 100 at 50"]
  expect summary(outcome) == ["0: 0 to 40, worth 180", "1: 40 to 100, worth 60"]
}

test "never earlier" {
  outcome = night([peak(560, 600, 1), peak(580, 600, 1)])
  expect marks(outcome) == ["0: 20 of 0 to 600 at 580", "1: 10 of 0 to 600 at 590"]
  expect summary(outcome) == ["0: 0 to 580, worth 20", "1: 580 to 600, worth 20"]
}

test "nothing wanted" {
  curves = [peak(0, 20, 9), flat(600)]
  outcome = night(curves, each(0, -5))
  expect_unchanged(outcome, curves)
  expect summary(outcome) == ["0: 0 to 10, worth 90", "1: 10 to 600, worth 590"]
}

test "the cut stops at a mark that goes right, where going on would take that claimant's share" {
  outcome = night([peak(0, 20, 9), peak(0, 40, 1)])
  expect marks(outcome) == ["0: 90 of 0 to 600 at 10", "1: 20 of 0 to 600 at 20"]
  expect summary(outcome) == ["0: 0 to 20, worth 180", "1: 20 to 600, worth 20"]
}

test "it passes such a mark as far as an earlier answer shows that the share is safe" {
  // Claimant 1's second mark is 75, but their first showed that they have a share after 80.
  curves = [peak(0, 30, 6), peak(60, 90, 4), flat(600)]
  expect summary(night(curves, 78))[..2] == ["0: 0 to 78, worth 180", "1: 78 to 156, worth 48"]
  expect summary(night(curves, 90))[..2] == ["0: 0 to 80, worth 180", "1: 80 to 180, worth 40"]
}

test "claimants who value nothing get equal lengths, whatever is wanted" {
  outcome = night(List.filled(3, peak(0, 600, 0)), each(60, 200, 250, 1_000))
  expect outcome.pieces.map(piece => piece.span.end) == [200, 400, 600].map(number)
}

test "a lone claimant gets the stretch, even if more is wanted" {
  expect summary(night([flat(600)], 1_000)) == ["0: 0 to 600, worth 600"]
}
