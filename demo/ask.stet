// Three claimants share 12 km of shoreline, and type their answers at the terminal.
import evenpaz { Division, Fraction, Question, Span }
import io

const names: List<Text> = ["Ana", "Ben", "Cho"]

fn wording(question: Question) -> Text {
  name = names[question.claimant]
  match question.ask {
    :worth(span) => "{name}, what is km {span} worth to you?"
    :mark(marking) =>
      "{name}, from km {marking.part.start}, at which km have you got {marking.worth}?"
  }
}

fn main() -> u8 {
  shore = Span.of_ints(0, 12) else panic("the shore is empty")
  var division = Division.new(shore, names.size)
  while division.question() is some(question) {
    Console.print(wording(question))
    line = io.read_stdin_line(1_000) else {
      Log.line("the input ended before the questions did")
      return 1
    }

    answer = Fraction.parse(line.utf8_lossy().trim()) else {
      Console.print("Please type a number, such as 4, 2.5 or 10/3.")
      continue
    }

    // A refusal leaves the question open, so it's asked again.
    division.answer(answer) catch refusal { Console.print("That can't be: {refusal}.") }
  }

  outcome = division.outcome() else panic("there's no question left")
  for piece in outcome.pieces {
    Console.print(
      "{names[piece.claimant]} gets km {piece.span}, worth {piece.worth} of {piece.whole}."
    )
  }

  0
}
