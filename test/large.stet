// Divides large inputs in the built package, and checks the pieces against the curves.
import evenpaz { Curve, Fraction, Outcome, Span, Valuing }
import random

const length = 86_400_000

// Steps of uneven length, with rates that make the cuts' denominators grow.
fn random_curve(edit rng: random.Rng, steps: Int) -> Curve {
  width = length / steps
  var pairs =
    List.filled_by(steps - 1, i => (i * width + 1 + rng.below(width), rng.below(1_000_000)))
  pairs.push((length, 1))
  Curve.of_ints(0, pairs)
}

fn check(outcome: Outcome, curves: [Curve]) {
  var reached = copy outcome.stretch.start
  for piece in outcome.pieces {
    curve = curves[piece.claimant]
    scaled = curve.worth(piece.span).mul(Fraction.from_int(curves.size))
    if scaled.is_less(curve.worth(outcome.stretch)) { panic("a piece is too small") }
    if piece.span.start != reached { panic("two pieces don't meet") }
    reached = piece.span.end
  }

  if reached != outcome.stretch.end { panic("some of the stretch is left over") }
}

fn run(claimants: Int, steps: Int, valuing: Valuing) {
  var rng = random.new(1), curves = List<Curve>()
  for _ in 0..claimants { curves.push(random_curve(edit rng, steps)) }

  started = Clock.monotonic()
  outcome = evenpaz.divide(curves[0].span, curves, valuing)
  took = Clock.monotonic() - started
  check(outcome, curves)
  Console.print(
    "{claimants} claimants, {steps} steps, {valuing}: {outcome.record.size} questions in {took}"
  )
}

fn main() {
  run(5_000, 24, :own_piece)
  run(3, 100_000, :own_piece)
  run(300, 24, :every_piece)
}
