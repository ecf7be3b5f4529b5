# evenpaz
Divides a line, such as airtime, a shoreline or a night on a telescope, into one connected piece per claimant. By their own values, each of n claimants gets at least 1/n of the whole, whatever the others say.

It uses Even-Paz halving. Everyone marks where they would divide the stretch, it's cut at the middle mark, and the same is done on each side. A claimant answers at most 1 + 2⌈log₂ n⌉ questions to get their piece. All numbers are exact fractions, and the package reaches nothing outside itself.

To add it to a program, run `stet add PATH/TO/evenpaz local/evenpaz`.

## From step curves
```stet
import local/evenpaz { Curve, Span }

fn main() {
  night = Span.of_ints(0, 600) else panic("the night is empty")

  // A curve has a start and some steps. A step is (until, worth of each minute).
  curves = [
    Curve.of_ints(0, [(120, 5), (480, 1), (600, 4)]),
    Curve.of_ints(0, [(240, 0), (540, 3), (600, 1)]),
    Curve.of_ints(0, [(600, 1)]),
  ]

  for piece in evenpaz.divide(night, curves).pieces {
    Console.print("{piece.claimant} gets {piece.span}, worth {piece.worth} of {piece.whole}")
  }
}
```
```
2 gets 0 to 680/3, worth 680/3 of 600
1 gets 680/3 to 1360/3, worth 640 of 960
0 gets 1360/3 to 600, worth 1520/3 of 1440
```
Claimants are numbered from 0, and each may use their own unit of worth. `Curve.new` takes steps whose ends and rates are fractions.

## One question at a time
```stet
import local/evenpaz { Division, Fraction, Span }

fn main() {
  var division = Division.new(Span.of_ints(0, 12) else panic("the shore is empty"), 2)
  for answer in [10, 10, 4, 8, 3, 7] {
    question = division.question() else break
    wording = match question.ask {
      :worth(span) => "what is {span} worth?"
      :mark(marking) => "from {marking.part.start}, where have you got {marking.worth}?"
    }

    Console.print("{question.claimant}, {wording} {answer}")
    division.answer(Fraction.from_int(answer)) catch refusal { Console.print("No: {refusal}") }
  }

  outcome = division.outcome() else panic("there's a question left")
  for piece in outcome.pieces { Console.print("{piece.claimant} gets {piece.span}") }
}
```
```
0, what is 0 to 12 worth? 10
1, what is 0 to 12 worth? 10
0, from 0, where have you got 5? 4
1, from 0, where have you got 5? 8
1, what is 4 to 12 worth? 3
No: by earlier answers, the worth is at least 5 and at most 10
1, what is 4 to 12 worth? 7
0 gets 0 to 4
1 gets 4 to 12
```
A refusal holds the answers that would be accepted, and leaves the question open. If only some claimants have curves, `curve.answer(question.ask)` answers for them, or returns none if their curve doesn't cover what's asked about.

To resume a division later, start a new one with the same arguments, and give it the answers in `division.record` in order. To take an answer back, stop just before it, and ask the rest again. Don't replay the later answers, since they could go to other questions and other claimants.

demo/main.stet divides by curves, and demo/ask.stet asks its questions at the terminal.

## What comes back
| In an `Outcome` | What it is |
|-|-|
| `pieces` | The pieces from left to right, each with its `claimant`, its `span`, and its `worth` and the `whole` stretch's to that claimant |
| `piece_of(claimant)` | One claimant's piece |
| `record` | Each `question` with its accepted `answer`, in order |
| `worths` | What every piece is worth to every claimant, as `worths[claimant][i]` for `pieces[i]`. That takes up to n × n more questions, so it's none unless you pass `:every_piece` as the last argument of `divide` or `Division.new` |

A `Fraction` comes from `from_int(3)`, `of(22, 7)` or `parse("2.5")`. It has `add`, `sub`, `mul`, `div`, `compare`, `is_less`, `==` and `to_float`. If you round the cuts, say to whole minutes, someone may fall short of their share. A fair share also doesn't rule out envy: a claimant may prefer another's piece.

`parse` reads up to 5,000 digits above and below the line, since a claimant could stall your program by sending millions. Pass `max_digits` to change that. A Fraction in your own record is written as a string. JSON keeps to the same limit when it reads one, while Stet's bytes and SQL rows read back any length.

5,000 claimants with curves of 24 steps take a second or two (test/large.stet). If a curve's rates have many different denominators, its exact totals grow with each step, and its memory with the square of their number: about 150 MB for 8,760 such steps. Whole and decimal rates don't do that.

## What's proved
These hold for any stretch, any number of claimants, and any answers or curves. A claimant's *values* are any running total along the line that never falls, and needn't be a step curve (values/valuation.stet).

**The pieces** (division.stet and proved.stet)
- They cover the stretch exactly, without overlap, and none is empty. Each claimant has exactly one.
- By any values that fit a claimant's answers in the record, their piece is worth at least 1/n of the whole, whatever the others answered. There always are such values, and they all give the `worth` and `whole` that the piece reports.
- `worths` is there just when you ask for it, and has n rows of n. Each entry is what that claimant's answers imply. Their row adds up to their `whole`, and has their own piece at its `worth`.

**The answers** (`Division.answer`)
- An answer to an open question is accepted exactly when some values fit both it and all of that claimant's answers in the record. That includes the extra questions of `:every_piece`.
- A refused answer changes nothing, and an accepted one is added to the record with its question.
- Every question is about a part of the stretch, and a mark never asks for more than its part is worth to that claimant.
- The questions come to an end, as long as they get answers that are accepted.

**The curves** (values/curve.stet and `divide`)
- `Curve.new` accepts exactly those lists of one or more steps that move forward and have no negative rate, and the curve has the steps that it was given. So does `Curve.of_ints`. If `Curve.new` blames a step, that step has the fault that it names.
- A curve's `worth` is the sum of each step's rate times its overlap with the span. Its `mark` is the first position that has the worth, and is none only if there's no such position.
- A curve's `answer` is true of it. There's none for a span that it doesn't cover, and otherwise always one, unless a mark asks for less than 0 or more than its part is worth.
- `divide` fails only if there are no curves, or one doesn't cover the stretch, and its error says which. Every answer in its record, and every `worth`, `whole` and entry of `worths`, is true of that claimant's curve.

**The numbers.** Fractions are added, subtracted, multiplied, divided and ordered exactly.

**Every call ends, and no answer causes a panic.** Nor does any input to `divide`, `Curve.new` or `Fraction.parse`. That proof leaves out three things:
- The gcd of Stet's `big` package isn't proved, and so neither is the common factor that's worked out with it. Reducing a fraction checks, on every call, that the factor divides it, and panics if not. Those are the package's only two calls of `panic`.
- Running out of stack, in `big`'s arithmetic or in the merge sort of the marks.
- Running out of memory. Only reading limits a number's digits, and arithmetic doesn't.

`stet add` also tells you of two loops that may not end. Its count doesn't use all of the claims, by which both are proved to.

## What's only tested
- A refusal's kind and limits are right, every question has an answer that would be accepted, and nobody is asked for a worth that their answers already fix. A model that reads just the record judges arbitrary answers (tests/any_answers.tests).
- The cut is at the middle mark, and ties and worthless parts go as NOTES.md says. That's compared with a plain halving, on uneven curves (tests/uneven_curves.tests).
- The number and the order of the questions, and resuming from a record.
- Fractions are in lowest terms, which `==` relies on. They're read, printed and turned into floats correctly, and reading keeps to its limit on digits.
- Arithmetic between a long number and a short one is quick (test/long_numbers.stet).
