// Divides large inputs in the built package, and checks the pieces against the curves.
import evenpaz { Curve, Division, Fraction, Outcome, Slots, Span, Valuing }
import random

const length = 86_400_000

// Steps of uneven length, with rates that make the cuts' denominators grow.
fn random_curve(edit rng: random.Rng, steps: Int) -> Curve {
  width = length / steps
  var pairs =
    List.filled_by(steps - 1, i => (i * width + 1 + rng.below(width), rng.below(1_000_000)))
  pairs.push((length, 1))
  Curve.of_ints(0, pairs)
}

fn check(outcome: Outcome, curves: [Curve]) {
  var reached = copy outcome.stretch.start
  for piece in outcome.pieces {
    curve = curves[piece.claimant]
    if outcome.slots is none and not piece.shortfall.is_zero() { panic("a piece is short") }
    scaled = curve.worth(piece.span).add(piece.shortfall).mul(Fraction.from_int(curves.size))
    if scaled.is_less(curve.worth(outcome.stretch)) { panic("a piece is too small") }
    if piece.span.start != reached { panic("two pieces don't meet") }
    reached = piece.span.end
  }

  if reached != outcome.stretch.end { panic("some of the stretch is left over") }
}

fn run(
  claimants: Int,
  steps: Int,
  valuing: Valuing,
  slots: Slots? = none,
  wanted_length: Fraction? = none,
) -> Outcome {
  var rng = random.new(1), curves = List<Curve>()
  for _ in 0..claimants { curves.push(random_curve(edit rng, steps)) }

  started = Clock.monotonic()
  outcome = match slots {
    none => evenpaz.divide(curves[0].span, curves, valuing, wanted_length)
    some(given) => evenpaz.divide_in_slots(given, curves, valuing)
  }

  took = Clock.monotonic() - started
  check(outcome, curves)
  Console.print(
    "{claimants} claimants, {steps} steps, {valuing}: {outcome.record.size} questions in {took}"
  )

  outcome
}

// Each of these slots' boundaries is a whole number of `slot_length`.
fn run_in_slots(claimants: Int, slots: Slots, slot_length: Fraction) {
  Console.print("In {slots.count} slots:")
  for piece in run(claimants, 24, :own_piece, slots).pieces {
    if piece.span.end.div(slot_length)?.denominator.to_int() != 1 {
      panic("a cut is inside a slot")
    }
  }
}

// Wants all the length that there is, so that cuts move as often as they can.
fn run_with_wanted_length(claimants: Int, valuing: Valuing) {
  wanted_length = Fraction.of(length, claimants) else panic("there are no claimants")
  Console.print("Wanting {wanted_length} each:")
  _ = run(claimants, 24, valuing, none, wanted_length)
}

// Only every tenth claimant values the day, and each slot's length is 1.
fn run_clouded_out(claimants: Int, slots: Slots) {
  var rng = random.new(1), curves = List<Curve>()
  for id in 0..claimants {
    curves.push(
      if id % 10 == 0 { random_curve(edit rng, 24) } else { Curve.of_ints(0, [(length, 0)]) }
    )
  }

  started = Clock.monotonic()
  outcome = evenpaz.divide_in_slots(slots, curves)
  Console.print("{claimants} claimants, mostly clouded out: {Clock.monotonic() - started}")
  check(outcome, curves)
  if outcome.pieces.any(
    piece => piece.whole.is_zero() and piece.span.length() != Fraction.from_int(1)
  ) {
    panic("someone who values nothing has more than a slot")
  }
}

fn run_and_resume(claimants: Int, valuing: Valuing) {
  outcome = run(claimants, 24, valuing)
  started = Clock.monotonic()
  text = evenpaz.record_to_json(outcome.record)
  var division = Division.new(outcome.stretch, claimants, valuing)
  division.resume(evenpaz.record_from_json(text))
  Console.print("Saved as {text.size} bytes, read and resumed in {Clock.monotonic() - started}")
  if division.outcome()?.pieces != outcome.pieces { panic("resuming changed the pieces") }
}

fn main() {
  run_and_resume(5_000, :own_piece)
  _ = run(3, 100_000, :own_piece)
  run_and_resume(300, :every_piece)
  run_with_wanted_length(5_000, :own_piece)
  run_with_wanted_length(300, :every_piece)

  day = Span.of_ints(0, length) else panic("the day is empty")
  for text in ["17280", "1/1{"0".repeat(30)}"] {
    slot_length = Fraction.parse(text) else panic("wasn't read")
    run_in_slots(5_000, Slots.of_length(day, slot_length), slot_length)
  }

  listed = Slots.of_boundaries(day, List.filled_by(864_000, i => Fraction.from_int(100 * i)))
  run_in_slots(5_000, listed, Fraction.from_int(100))
  run_clouded_out(5_000, Slots.of_length(day, Fraction.from_int(1)))
}
