// Three teams share a night on a telescope. Positions are minutes after 20:00.
import evenpaz { Curve, Fraction, Outcome, Slots, Span }

const teams: List<Text> = ["Comets", "Galaxies", "Pulsars"]

fn print_outcome(outcome: Outcome) {
  for piece in outcome.pieces {
    Console.print(
      "  {teams[piece.claimant]} get {piece.span}, worth {piece.worth} of {piece.whole}"
    )

    if not piece.shortfall.is_zero() { Console.print("    They're short by {piece.shortfall}.") }
  }

  Console.print("  That took {outcome.record.size} questions.")
}

fn main() {
  night = Span.of_ints(0, 600) else panic("the night is empty")

  // Each step says until when it lasts, and what each of its minutes is worth.
  curves = [
    Curve.of_ints(0, [(120, 5), (480, 1), (600, 4)]),  // Comets are best near twilight.
    Curve.of_ints(0, [(240, 0), (540, 3), (600, 1)]),  // Galaxies wait for the moon to set.
    Curve.of_ints(0, [(600, 1)]),                      // For pulsars, any time will do.
  ]

  Console.print("From curves:")
  print_outcome(evenpaz.divide(night, curves))

  Console.print("In quarter hours:")
  print_outcome(evenpaz.divide_in_slots(Slots.of_length(night, Fraction.from_int(15)), curves))
}
