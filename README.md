# evenpaz
This package divides a stretch of something, such as airtime, a shoreline or a night on a telescope, into one connected piece for each claimant. A claimant's *share* is 1/n of what the whole stretch is worth to them, where there are n claimants. Everyone gets at least their share, whatever the others say. If you need whole slots, such as quarter hours, someone may fall short, and the package says by how much.

It uses Even-Paz halving. Everyone marks where they would divide the stretch, it's cut at the middle mark, and the same is done on each side. All numbers are exact fractions, and the package reaches nothing outside itself.

To add it to a program, run `stet add PATH/TO/evenpaz local/evenpaz`. Each example below is a whole program, followed by what it prints. Save one as src/main.stet, and run `stet run src/main.stet`. There are two more in demo/.

## Dividing by step curves
```stet
import local/evenpaz { Curve, Span }

fn main() {
  night = Span.of_ints(0, 600) else panic("the night is empty")

  // A curve has a start and some steps. A step is (until, worth of each minute).
  curves = [
    Curve.of_ints(0, [(120, 5), (480, 1), (600, 4)]),
    Curve.of_ints(0, [(240, 0), (540, 3), (600, 1)]),
    Curve.of_ints(0, [(600, 1)]),
  ]

  for piece in evenpaz.divide(night, curves).pieces {
    Console.print("{piece.claimant} gets {piece.span}, worth {piece.worth} of {piece.whole}")
  }
}
```
```
2 gets 0 to 680/3, worth 680/3 of 600
1 gets 680/3 to 1360/3, worth 640 of 960
0 gets 1360/3 to 600, worth 1520/3 of 1440
```
Claimants are numbered from 0, and each may use their own unit of worth. `Curve.new` takes steps whose ends and rates are a `Fraction`, which comes from `from_int(3)`, `of(22, 7)` or `parse("2.5")`. `divide` fails if there are no curves, or one doesn't cover the stretch.

| In an `Outcome` | What it is |
|-|-|
| `pieces` | The pieces from left to right, each with its `claimant`, its `span`, its `worth` and the `whole` stretch's to that claimant, and its `shortfall` from their share |
| `piece_of(claimant)` | One claimant's piece |
| `slots` | The slots that it was divided in, or none |
| `record` | Each `question` with its accepted `answer`, in order |
| `worths` | What every piece is worth to every claimant, as `worths[claimant][i]` for `pieces[i]`. That takes up to n × n more questions, so it's none unless you pass `:every_piece` as the third argument when you divide or start a division |

## Asking one question at a time
```stet
import local/evenpaz { Division, Fraction, Span }

fn main() {
  var division = Division.new(Span.of_ints(0, 12) else panic("the shore is empty"), 2)
  for answer in [10, 10, 4, 8, 3, 7] {
    question = division.question() else break
    wording = match question.ask {
      :worth(span) => "what is {span} worth?"
      :mark(marking) => "from {marking.part.start}, where have you got {marking.worth}?"
    }

    Console.print("{question.claimant}, {wording} {answer}")
    division.answer(Fraction.from_int(answer)) catch refusal { Console.print("No: {refusal}") }
  }

  outcome = division.outcome() else panic("there's a question left")
  for piece in outcome.pieces { Console.print("{piece.claimant} gets {piece.span}") }
}
```
```
0, what is 0 to 12 worth? 10
1, what is 0 to 12 worth? 10
0, from 0, where have you got 5? 4
1, from 0, where have you got 5? 8
1, what is 4 to 12 worth? 3
No: by earlier answers, the worth is at least 5 and at most 10
1, what is 4 to 12 worth? 7
0 gets 0 to 4
1 gets 4 to 12
```
A claimant answers at most 1 + 2⌈log₂ n⌉ questions to get their piece. A refusal holds the answers that would be accepted, and leaves the question open. If only some claimants have curves, `curve.answer(question.ask)` answers for them, or returns none if their curve doesn't cover what's asked about.

## Saving and resuming
Save a division's `record` as JSON at any point. To go on later, start a new division with the same arguments, and give it the record.
```stet
import local/evenpaz { Division, Fraction, Span }

fn main() {
  shore = Span.of_ints(0, 12) else panic("the shore is empty")
  var division = Division.new(shore, 2)
  for answer in [10, 10, 4, 8] { division.answer(Fraction.from_int(answer)) }
  saved = evenpaz.record_to_json(division.record)

  record = evenpaz.record_from_json(saved)
  var mistaken = Division.new(shore, 3)
  mistaken.resume(record) catch error { Console.print("No: {error}") }

  var resumed = Division.new(shore, 2)
  resumed.resume(record)
  resumed.answer(Fraction.from_int(7))
  outcome = resumed.outcome() else panic("there's a question left")
  for piece in outcome.pieces { Console.print("{piece.claimant} gets {piece.span}") }
}
```
```
No: can't resume from entry 2, since another question was open
0 gets 0 to 4
1 gets 4 to 12
```
Each entry has to have the question that's open, and an answer that's accepted. Otherwise nothing changes, and a `ResumeError` gives the first bad `entry`, counted from 0, and the `reason`, which is `other_question_open`, `answer_refused` or `no_question_left`. A record that stops early leaves the next question open, so to take an answer back, resume from the entries before it. The record doesn't hold the arguments, so keep those too. A wrong one is only noticed if it changes a recorded question.

`record_from_json` fails with `not_a_record` for damaged text, or with `too_many_digits` (see Limits).

## Widening slivers
A claimant with one sharp peak can get a piece that's too short to use. Give `divide` or `Division.new` a `wanted_length`, and each cut moves later, just far enough to give its left side that length for each claimant there. A length of zero or less changes nothing.
```stet
import local/evenpaz { Curve, Fraction, Span }

fn main() {
  night = Span.of_ints(0, 600) else panic("the night is empty")
  curves = [Curve.of_ints(0, [(20, 9), (600, 0)]), Curve.of_ints(0, [(600, 1)])]

  // Without the wanted length, claimant 0 would get 0 to 10.
  for piece in evenpaz.divide(night, curves, wanted_length: Fraction.from_int(60)).pieces {
    Console.print("{piece.claimant} gets {piece.span}, worth {piece.worth} of {piece.whole}")
  }
}
```
```
0 gets 0 to 60, worth 180 of 180
1 gets 60 to 600, worth 540 of 600
```
A piece can still be shorter than was wanted. That isn't an error, so check `piece.span.length()` if it matters. It happens in three ways:
- A cut stops at the first mark of those who go right, unless their earlier answers show that they can spare more. `divide` also goes by the answers alone, and doesn't look at the rest of a curve.
- A cut stops where its right side has just the wanted length for each claimant there.
- A cut never moves earlier, so if two claimants mark 580 and 590, the second gets 580 to 600.

## Dividing in whole slots
```stet
import local/evenpaz { Curve, Fraction, Slots, Span }

fn main() {
  night = Span.of_ints(0, 600) else panic("the night is empty")
  quarter_hours = Slots.of_length(night, Fraction.from_int(15))
  curves = [
    Curve.of_ints(0, [(120, 5), (480, 1), (600, 4)]),
    Curve.of_ints(0, [(240, 0), (540, 3), (600, 1)]),
    Curve.of_ints(0, [(600, 1)]),
  ]

  for piece in evenpaz.divide_in_slots(quarter_hours, curves).pieces {
    Console.print(
      "{piece.claimant} gets {piece.span}, worth {piece.worth}, short by {piece.shortfall}"
    )
  }
}
```
```
2 gets 0 to 300, worth 300, short by 0
1 gets 300 to 465, worth 495, short by 0
0 gets 465 to 600, worth 495, short by 0
```
`Slots.of_length` counts from the stretch's start, so the last slot may be shorter. For uneven slots, give `Slots.of_boundaries(stretch, boundaries)` a list in increasing order. The stretch's ends are boundaries whether or not you list them. To ask one question at a time, start with `Division.in_slots(slots, claimants)`. Marks may still fall anywhere. NOTES.md says how they decide the cut. A division in slots doesn't take a wanted length.

A `SlotError` comes before any question. It's for a length that isn't positive, a boundary that's outside the stretch or not after the one before it, or fewer slots than claimants.

## Limits
- **A division may not be the best one.** A claimant may prefer another's piece. In slots, someone may be short even where other cuts would have given everyone their share, and if a single slot is worth a share to them, their piece may be worth nothing. Still, rounding the cuts yourself can leave someone with no piece at all.
- **Reading stops at 5,000 digits** above or below a fraction's line, since a claimant could stall your program by sending millions. `Fraction.parse` and `record_from_json` take a higher `max_digits`, and for a record that you trust, the text's size is always enough. A Fraction in a type of your own is written as a string. JSON reads that up to 5,000 digits, while Stet's bytes and SQL rows read any length.
- **One claimant's very long mark can push another's honest answer past that limit.** Over 0 to 12, after a mark of 1/99…9 with 5,000 nines, a flat claimant's answer has 5,002 digits. The same can happen at any limit that's the same for both.
- **5,000 claimants with curves of 24 steps take a second or two,** and about as long again to save and resume. Time and memory don't grow with the count of slots of one length.
- **Rates with many different denominators cost memory and time.** A curve's memory grows with the square of their number, to about 150 MB for 8,760 such steps. Thirty such curves, with denominators up to a million, take about 30 seconds. Whole and decimal rates don't do that.

## What's proved
These hold for any stretch, one or more claimants, and any answers or curves. A claimant's true values needn't be a step curve. They can be any that fit their answers and give no span a negative worth.

**The pieces**
- They cover the stretch exactly, without overlap. Each claimant has exactly one, and none is empty.
- Without slots, everyone has their share by their true values, whatever length was wanted.
- With slots, each piece is one or more whole slots. Nobody lacks more of their share than the worth of the one slot outside their piece that they value most.
- With slots, if anyone values the stretch, whoever values it at nothing gets exactly one slot. If only one claimant values it, they're never short.
- Every `worth`, `whole` and entry of `worths` follows from that claimant's answers, and their row adds up to their `whole`. A `shortfall` is the share less the piece's worth, or 0 if that's negative.

**The questions and answers**
- An answer is accepted and recorded exactly when it doesn't contradict that claimant's earlier ones. A refused answer changes nothing.
- Every question is about a part of the stretch, and a mark never asks for more than its part is worth. The questions come to an end, as long as they get answers that are accepted.
- Starting a division fails exactly when the count of claimants is 0 or less, with `no_claimants`, or there are too few slots.
- Resuming only gives an answer to the question and the claimant in its entry. A refused record changes nothing.

**Curves, slots and numbers**
- A curve is accepted exactly when it has one or more steps, which move forward and have no negative rate. Its worths, marks and answers are true of those steps.
- `divide` and `divide_in_slots` fail only for the reasons above, and every answer and worth that they report is true of that claimant's curve.
- Slots are refused only for the reasons above, and have just the boundaries that you asked for.
- Fractions are added, subtracted, multiplied, divided and ordered exactly.

**Widening one cut**
- The cut never moves earlier, and with a length of zero or less, it stays at its mark.
- If it moves, the left side has at most the wanted length for each claimant, and the right side at least that.
- It only stops short of that length if the right side has no length to spare, or someone who goes right hasn't shown, by a position that they've marked or valued, that they can spare more.

**Every call ends, and no answer causes a panic.** Nor does any input to `divide`, `divide_in_slots`, `Division.new`, `Division.in_slots`, `Division.resume`, `record_from_json`, `Curve.new`, `Slots.of_length`, `Slots.of_boundaries` or `Fraction.parse`. That proof leaves out three things:
- The gcd of Stet's `big` package isn't proved. So reducing a fraction checks, on every call, that the common factor divides it, and panics if not. Those are the package's only two calls of `panic`.
- The stack could run out, in `big`'s arithmetic or while sorting the marks.
- Memory could run out, since arithmetic doesn't limit a number's digits.

`stet add` also tells you of two loops that may not end. Both are proved to end, by claims that its count doesn't use.

## What's only tested
- Marks are asked for, sides are chosen and cuts are placed as NOTES.md says, and every cut is widened by the length that you gave. A plain model checks each of the three ways of cutting.
- The questions come in the right number and order, and each has an answer that would be accepted. Nobody is asked for a worth that their answers already fix, and a refusal's kind and limits are right.
- A good record is accepted, and its division goes on as if it had never stopped. A `ResumeError` names the first bad entry and the right reason.
- With a high enough limit on digits, a saved record reads back exactly. Text that passes the limit, or isn't a record, is refused.
- Fractions are in lowest terms, which `==` relies on. They're read, printed and turned into floats correctly.
- A division of 10^30 slots is quick, and so is arithmetic between a long number and a short one.

To check all of this yourself, run `stet prove` and `stet test --scripts` in this folder.
