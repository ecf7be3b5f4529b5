# evenpaz
Divides a line, such as airtime, a shoreline or a night on a telescope, into one connected piece per claimant. By their own values, each of n claimants gets at least 1/n of the whole, whatever the others say.

It uses Even-Paz halving. Everyone marks where they would divide the stretch, it's cut at the middle mark, and the same is done on each side. A claimant answers at most 1 + 2⌈log₂ n⌉ questions. All numbers are exact fractions, and the package reaches nothing outside itself.

To add it to a program, run `stet add PATH/TO/evenpaz local/evenpaz`.

## From step curves
```stet
import local/evenpaz { Curve, Span }

fn main() {
  night = Span.of_ints(0, 600) else panic("the night is empty")

  // A curve has a start and some steps. A step is (until, worth of each minute).
  curves = [
    Curve.of_ints(0, [(120, 5), (480, 1), (600, 4)]),
    Curve.of_ints(0, [(240, 0), (540, 3), (600, 1)]),
    Curve.of_ints(0, [(600, 1)]),
  ]

  for piece in evenpaz.divide(night, curves).pieces {
    Console.print("{piece.claimant} gets {piece.span}, worth {piece.worth} of {piece.whole}")
  }
}
```
```
2 gets 0 to 680/3, worth 680/3 of 600
1 gets 680/3 to 1360/3, worth 640 of 960
0 gets 1360/3 to 600, worth 1520/3 of 1440
```
Claimants are numbered from 0, and each may use their own unit of worth. `Curve.new` takes steps whose ends and rates are fractions.

## One question at a time
```stet
import local/evenpaz { Division, Fraction, Span }

fn main() {
  var division = Division.new(Span.of_ints(0, 12) else panic("the shore is empty"), 2)
  for answer in [10, 10, 4, 8, 3, 7] {
    question = division.question() else break
    wording = match question.ask {
      :worth(span) => "what is {span} worth?"
      :mark(marking) => "from {marking.part.start}, where have you got {marking.worth}?"
    }

    Console.print("{question.claimant}, {wording} {answer}")
    division.answer(Fraction.from_int(answer)) catch refusal { Console.print("No: {refusal}") }
  }

  outcome = division.outcome() else panic("there's a question left")
  for piece in outcome.pieces { Console.print("{piece.claimant} gets {piece.span}") }
}
```
```
0, what is 0 to 12 worth? 10
1, what is 0 to 12 worth? 10
0, from 0, where have you got 5? 4
1, from 0, where have you got 5? 8
1, what is 4 to 12 worth? 3
No: by earlier answers, the worth is at least 5 and at most 10
1, what is 4 to 12 worth? 7
0 gets 0 to 4
1 gets 4 to 12
```
A refusal holds the answers that would be accepted, and leaves the question open. If only some claimants have curves, `curve.answer(question.ask)` answers for them. To resume a division later, or take an answer back, start a new one and give it the answers in `division.record` that you want to keep.

demo/main.stet divides by curves, and demo/ask.stet asks its questions at the terminal.

## What comes back
| In an `Outcome` | What it is |
|-|-|
| `pieces` | The pieces from left to right, each with its `claimant`, its `span`, and its `worth` and the `whole` stretch's to that claimant |
| `piece_of(claimant)` | One claimant's piece |
| `record` | Each `question` with its accepted `answer`, in order |
| `worths` | What every piece is worth to every claimant, as `worths[claimant][i]` for `pieces[i]`. That takes up to n × n more questions, so it's none unless you pass `:every_piece` as the last argument of `divide` or `Division.new` |

A `Fraction` comes from `from_int(3)`, `of(22, 7)` or `parse("2.5")`. It has `add`, `sub`, `mul`, `div`, `compare`, `is_less`, `==` and `to_float`. If you round the cuts, say to whole minutes, someone may fall short of their share. A fair share also doesn't rule out envy: a claimant may prefer another's piece.

5,000 claimants with curves of 24 steps take about two seconds (test/large.stet).

## What's proved
These hold of every call that returns, for any number of claimants and any answers.
- The pieces cover the stretch exactly, without overlap, and none is empty.
- Each claimant has exactly one piece.
- Each piece's reported `worth` is at least 1/n of its reported `whole`. The halving is proved to achieve that, and doesn't test it afterward.
- The check of a worth or a mark passes exactly when it agrees with all that's been kept of that claimant's earlier answers, and a mark is also inside the part that's being cut.
- A refused answer changes nothing, and an accepted one is added to the record with its question.
- Fractions are added, subtracted, multiplied, divided and compared exactly.

**Checked on every call.** `divide` checks that each piece's `worth` and `whole` are what its claimant's curve gives, and panics if they aren't. Reducing a fraction checks that the common factor divides it.

**Only tested.** A model that reads just the record tests the link between the proofs and what claimants said: that `worth`, `whole` and `worths` are what their answers imply, that the right answers are kept and checked against, and that a refusal's limits are exact. A curve's worths and marks are tested against a plain sum. Also only tested are the number of questions, that the cut is at the middle mark, that a division ends without a panic, and fractions' lowest terms, reading and printing.
