# evenpaz
Divides a line, such as airtime, a shoreline or a night on a telescope, into one connected piece per claimant. By their own values, each of n claimants gets at least 1/n of the whole, whatever the others say. It can widen slivers towards a wanted length. It can also divide in whole slots, such as quarter hours, and then says who falls short, and by how much.

It uses Even-Paz halving. Everyone marks where they would divide the stretch, it's cut at the middle mark, and the same is done on each side. A claimant answers at most 1 + 2⌈log₂ n⌉ questions to get their piece. All numbers are exact fractions, and the package reaches nothing outside itself.

To add it to a program, run `stet add PATH/TO/evenpaz local/evenpaz`.

## From step curves
```stet
import local/evenpaz { Curve, Span }

fn main() {
  night = Span.of_ints(0, 600) else panic("the night is empty")

  // A curve has a start and some steps. A step is (until, worth of each minute).
  curves = [
    Curve.of_ints(0, [(120, 5), (480, 1), (600, 4)]),
    Curve.of_ints(0, [(240, 0), (540, 3), (600, 1)]),
    Curve.of_ints(0, [(600, 1)]),
  ]

  for piece in evenpaz.divide(night, curves).pieces {
    Console.print("{piece.claimant} gets {piece.span}, worth {piece.worth} of {piece.whole}")
  }
}
```
```
2 gets 0 to 680/3, worth 680/3 of 600
1 gets 680/3 to 1360/3, worth 640 of 960
0 gets 1360/3 to 600, worth 1520/3 of 1440
```
Claimants are numbered from 0, and each may use their own unit of worth. `Curve.new` takes steps whose ends and rates are fractions.

## One question at a time
```stet
import local/evenpaz { Division, Fraction, Span }

fn main() {
  var division = Division.new(Span.of_ints(0, 12) else panic("the shore is empty"), 2)
  for answer in [10, 10, 4, 8, 3, 7] {
    question = division.question() else break
    wording = match question.ask {
      :worth(span) => "what is {span} worth?"
      :mark(marking) => "from {marking.part.start}, where have you got {marking.worth}?"
    }

    Console.print("{question.claimant}, {wording} {answer}")
    division.answer(Fraction.from_int(answer)) catch refusal { Console.print("No: {refusal}") }
  }

  outcome = division.outcome() else panic("there's a question left")
  for piece in outcome.pieces { Console.print("{piece.claimant} gets {piece.span}") }
}
```
```
0, what is 0 to 12 worth? 10
1, what is 0 to 12 worth? 10
0, from 0, where have you got 5? 4
1, from 0, where have you got 5? 8
1, what is 4 to 12 worth? 3
No: by earlier answers, the worth is at least 5 and at most 10
1, what is 4 to 12 worth? 7
0 gets 0 to 4
1 gets 4 to 12
```
A refusal holds the answers that would be accepted, and leaves the question open. If only some claimants have curves, `curve.answer(question.ask)` answers for them, or returns none if their curve doesn't cover what's asked about.

With 0 claimants or fewer, `Division.new` and `Division.in_slots` fail with `no_claimants`, as `divide` does with no curves.

demo/main.stet divides by curves, with and without slots, and demo/ask.stet asks its questions at the terminal.

## Saving and resuming
Save a division's `record` as JSON at any point. To go on later, start a new division with the same arguments, and give it the record.
```stet
import local/evenpaz { Division, Fraction, Span }

fn main() {
  shore = Span.of_ints(0, 12) else panic("the shore is empty")
  var division = Division.new(shore, 2)
  for answer in [10, 10, 4, 8] { division.answer(Fraction.from_int(answer)) }
  saved = evenpaz.record_to_json(division.record)

  record = evenpaz.record_from_json(saved)
  var mistaken = Division.new(shore, 3)
  mistaken.resume(record) catch error { Console.print("No: {error}") }

  var resumed = Division.new(shore, 2)
  resumed.resume(record)
  resumed.answer(Fraction.from_int(7))
  outcome = resumed.outcome() else panic("there's a question left")
  for piece in outcome.pieces { Console.print("{piece.claimant} gets {piece.span}") }
}
```
```
No: can't resume from entry 2, since another question was open
0 gets 0 to 4
1 gets 4 to 12
```
Each entry's question has to be exactly the open one, with the same claimant, and its answer has to be accepted as usual. Otherwise nothing changes, and a `ResumeError` gives the first bad `entry`, counted from 0, and the `reason`. That's `other_question_open` with the open question, `answer_refused` with the refusal, or `no_question_left`.

A record that stops early, or is empty, leaves the next question open. So to take an answer back, resume from the entries before it. The record doesn't hold the arguments, so keep those too. A wrong one is only noticed if it changes a question that's in the record.

`record_from_json` fails with a `RecordError`:
- `not_a_record` says what's wrong with the text, such as that it's cut off, or has a span that doesn't end after its start.
- `too_many_digits` is for a number with over 5,000 digits above or below its line. An honest record can have those (see Limits). To read one that you trust, raise the limit, as in `record_from_json(saved, max_digits: 20_000)`. The text's size is always enough.

## With a wanted length
A claimant with one sharp peak can get a sliver that's too short to use. Give `divide` or `Division.new` a `wanted_length`, and cuts move later to widen such pieces.
```stet
import local/evenpaz { Curve, Fraction, Span }

fn main() {
  night = Span.of_ints(0, 600) else panic("the night is empty")
  curves = [Curve.of_ints(0, [(20, 9), (600, 0)]), Curve.of_ints(0, [(600, 1)])]

  // Without the wanted length, claimant 0 would get 0 to 10.
  for piece in evenpaz.divide(night, curves, wanted_length: Fraction.from_int(60)).pieces {
    Console.print("{piece.claimant} gets {piece.span}, worth {piece.worth} of {piece.whole}")
  }
}
```
```
0 gets 0 to 60, worth 180 of 180
1 gets 60 to 600, worth 540 of 600
```
It's one length for everyone, and zero or less changes nothing. Each cut moves just far enough to give its left side that length for each claimant there. Divisions in slots don't take one.

A piece can still be shorter than was wanted. That isn't an error, so check `piece.span.length()` if it matters. It happens in three ways:
- **Widening it could cost someone else their share.** A cut stops at the first mark of those who go right, unless their earlier answers show that they can spare more. If claimant 1 above only valued 0 to 40, they would mark 20, and claimant 0 would get 0 to 20. `divide` also goes by the answers alone, and doesn't look at the rest of a curve.
- **There's too little for both sides.** A cut stops where its right side has just the wanted length for each claimant there. Over 0 to 100, claimant 0 above would get 0 to 40.
- **The short side is on the right.** A cut never moves earlier, so if two claimants mark 580 and 590, the second gets 580 to 600.

## In whole slots
```stet
import local/evenpaz { Curve, Fraction, Slots, Span }

fn main() {
  night = Span.of_ints(0, 600) else panic("the night is empty")
  quarter_hours = Slots.of_length(night, Fraction.from_int(15))
  curves = [
    Curve.of_ints(0, [(120, 5), (480, 1), (600, 4)]),
    Curve.of_ints(0, [(240, 0), (540, 3), (600, 1)]),
    Curve.of_ints(0, [(600, 1)]),
  ]

  for piece in evenpaz.divide_in_slots(quarter_hours, curves).pieces {
    Console.print(
      "{piece.claimant} gets {piece.span}, worth {piece.worth}, short by {piece.shortfall}"
    )
  }
}
```
```
2 gets 0 to 300, worth 300, short by 0
1 gets 300 to 465, worth 495, short by 0
0 gets 465 to 600, worth 495, short by 0
```
`Slots.of_length` counts from the stretch's start, so the last slot may be shorter. Time and memory don't grow with the count of such slots. For uneven ones, such as programmes, give `Slots.of_boundaries(stretch, boundaries)` a list in increasing order. The stretch's ends are always boundaries, whether or not you list them.

To ask one question at a time, start with `Division.in_slots(slots, claimants)`, and go on as above. Marks may still fall anywhere. NOTES.md says how they decide the cut.

If anyone values the stretch, whoever values it at nothing gets exactly one slot. If only one claimant values it, they're never short.

A `SlotError` comes before any question. It's for a length that isn't positive, a listed boundary that's outside the stretch or not after the one before it (with its index and position), or fewer slots than claimants (with both counts).

## What's guaranteed
A claimant's *share* is 1/n of what the whole stretch is worth to them. All of this is proved, by any values that fit a claimant's answers, and whatever the others answer.

| | Without slots, with or without a wanted length | With slots |
|-|-|-|
| The pieces | cover the stretch exactly, with one connected piece for each claimant | do that too, and each is one or more whole slots |
| A claimant gets | at least their share | at least their share, less the worth of the one slot outside their piece that they value most |
| `shortfall` is | always 0 | their share less their piece's worth, or 0 if they have their share |

So with slots, someone may get less than their share, and if a single slot is worth a share to them, they may get a piece that's worth nothing. The package doesn't search for the best division: someone may be short even where other cuts would have given everyone their share.

## What comes back
| In an `Outcome` | What it is |
|-|-|
| `pieces` | The pieces from left to right, each with its `claimant`, its `span`, its `worth` and the `whole` stretch's to that claimant, and its `shortfall` |
| `piece_of(claimant)` | One claimant's piece |
| `slots` | The slots that it was divided in, or none |
| `record` | Each `question` with its accepted `answer`, in order |
| `worths` | What every piece is worth to every claimant, as `worths[claimant][i]` for `pieces[i]`. That takes up to n × n more questions, so it's none unless you pass `:every_piece` as the third argument of `divide`, `divide_in_slots`, `Division.new` or `Division.in_slots` |

A `Fraction` comes from `from_int(3)`, `of(22, 7)` or `parse("2.5")`. It has `add`, `sub`, `mul`, `div`, `compare`, `is_less`, `==`, `floor`, `ceiling` and `to_float`. Use slots rather than rounding the cuts yourself, which can leave someone far short, or with no piece. A fair share also doesn't rule out envy: a claimant may prefer another's piece.

## Limits
`parse` reads up to 5,000 digits above and below the line, since a claimant could stall your program by sending millions. Pass `max_digits` to change that. A Fraction in a type of your own is written as a string. JSON keeps to 5,000 digits when it reads one, while Stet's bytes and SQL rows read back any length. So save a division's answers with `record_to_json`, whose reader takes a higher limit.

One claimant's very long mark can push another's exact answer past the limit on digits. Over 0 to 12, after a mark of 1/99…9 with 5,000 nines, a flat claimant's answer has 5,002 digits, and `parse` returns none for it. The same can happen at any limit that's the same for both.

5,000 claimants with curves of 24 steps take a second or two, with slots, a wanted length or neither, and about as long again to save and resume (test/large.stet).

Rates with many different denominators cost both memory and time, since a curve's exact totals grow with each step. Its memory grows with the square of their number, to about 150 MB for 8,760 such steps. Thirty curves of 8,760 steps, with denominators up to a million, take about 30 seconds. Whole and decimal rates don't do that.

## What's proved
These hold for any stretch, one or more claimants, and any answers or curves. Unless a rule says otherwise, it holds with slots, with a wanted length, and with neither. A claimant's *values* are any running total along the line that never falls, and needn't be a step curve (values/valuation.stet).

**The pieces** (division.stet and proved.stet)
- They cover the stretch exactly, without overlap, and none is empty. Each claimant has exactly one.
- A claimant's answers in the record never contradict each other, and any values that fit them give the `worth` and `whole` that their piece reports. Its `shortfall` is 1/n of `whole` less `worth`, or 0 if that's negative.
- Without slots, their piece is worth at least 1/n of the whole, and `shortfall` is 0. That's by any such values, whatever the others answered, and whatever length was wanted.
- With slots, each piece is a run of one or more whole slots. By any such values, and whatever the others answered, either they have their share, or some one slot outside their piece is worth at least what they lack (cutting/assurance.stet has the argument).
- With slots, if anyone's `whole` is more than 0, everyone whose `whole` is 0 has exactly one slot. If only one claimant's is more than 0, their `shortfall` is 0.
- `worths` is there just when you ask for it, and has n rows of n. Each entry is what that claimant's answers imply. Their row adds up to their `whole`, and has their own piece at its `worth`.

**The answers** (`Division.answer`)
- An answer to an open question is accepted exactly when some values fit both it and all of that claimant's answers in the record. That includes the extra questions of `:every_piece`.
- A refused answer changes nothing, and an accepted one is added to the record with its question.
- Every question is about a part of the stretch, and a mark never asks for more than its part is worth to that claimant.
- The questions come to an end, as long as they get answers that are accepted.

**Starting and resuming** (division.stet)
- `Division.new` fails exactly when the count of claimants is 0 or less, with `no_claimants`.
- If `resume` accepts a record, each answer has gone to the question and the claimant that its entry gives, and just those entries are added to the division's record. If it refuses one, nothing changes. That it accepts a good record is only tested.

**The curves** (values/curve.stet and `divide`)
- `Curve.new` accepts exactly those lists of one or more steps that move forward and have no negative rate, and the curve has the steps that it was given. So does `Curve.of_ints`. If `Curve.new` blames a step, that step has the fault that it names.
- A curve's `worth` is the sum of each step's rate times its overlap with the span. Its `mark` is the first position that has the worth, and is none only if there's no such position.
- A curve's `answer` is true of it. There's none for a span that it doesn't cover, and otherwise always one, unless a mark asks for less than 0 or more than its part is worth.
- `divide` fails only if there are no curves, or one doesn't cover the stretch, and its error says which. Every answer in its record, and every `worth`, `whole` and entry of `worths`, is true of that claimant's curve. The same goes for `divide_in_slots`, which also fails if there are too few slots.

**The slots** (cutting/slots.stet)
- `Slots.of_length` accepts exactly the positive lengths. Its boundaries are the stretch's start, each whole number of lengths on from there that's inside the stretch, and its end.
- `Slots.of_boundaries` accepts exactly the lists that increase and stay within the stretch. Its boundaries are those and the stretch's ends. An error names the first bad boundary, which has the fault that it names.
- `Division.in_slots` fails with `no_claimants` for a count of 0 or less. Otherwise it fails exactly when there are fewer slots than claimants, and gives both counts.

**A wanted length** (`cut_for_length` in cutting/group.stet). This is proved of the function that places one cut. That every cut of a division is placed by it, with the length that you gave, is only tested.
- The cut is never before the last mark that goes left, and with a length of zero or less, it's that mark.
- If it moves, the left side has at most the wanted length for each of its claimants, and the right side at least that for each of its own.
- It only leaves the left side with less than its length for one of two reasons. Either the right side has no length to spare, or someone who goes right hasn't shown, by a position that they've marked or valued, that they can spare more. So no piece is sure to reach the wanted length.

**The numbers.** Fractions are added, subtracted, multiplied, divided and ordered exactly.

**Every call ends, and no answer causes a panic.** Nor does any input to `divide`, `divide_in_slots`, `Division.new`, `Division.in_slots`, `Division.resume`, `record_from_json`, `Curve.new`, `Slots.of_length`, `Slots.of_boundaries` or `Fraction.parse`. That proof leaves out three things:
- The gcd of Stet's `big` package isn't proved, and so neither is the common factor that's worked out with it. Reducing a fraction checks, on every call, that the factor divides it, and panics if not. Those are the package's only two calls of `panic`.
- Running out of stack, in `big`'s arithmetic or in the merge sort of the marks.
- Running out of memory. Only reading limits a number's digits, and arithmetic doesn't.

`stet add` also tells you of two loops that may not end. Both are proved to end, by claims that its count doesn't use.

## What's only tested
- A refusal's kind and limits are right, every question has an answer that would be accepted, and nobody is asked for a worth that their answers already fix. A model that reads just the record judges arbitrary answers (tests/any_answers.tests).
- Without slots or a wanted length, the cut is at the middle mark, and ties and worthless parts go as NOTES.md says. That's compared with a plain halving, on uneven curves (tests/uneven_curves.tests).
- With a wanted length, the marks, who goes left and each cut go as NOTES.md says, and a cut only stops early where some values that fit the answers would leave the right side short beyond it. A model that reads just the record judges that (tests/wanted_model.tests).
- With slots, the amount that each mark asks for, who isn't asked and where their mark is, and which boundary is chosen go as NOTES.md says. That's compared with a plain halving (tests/slots_model.tests).
- Time doesn't grow with the count of slots of one length. Tests divide 10^30 of them and more.
- The number and the order of the questions.
- A division that's resumed with the same arguments goes on as if it had never stopped, and a `ResumeError` names the first bad entry and the right reason (tests/resuming.tests).
- With a high enough limit on digits, a saved record reads back exactly. One that passes the limit is refused for that, and text that isn't a record is refused too (tests/saved_records.tests and tests/long_records.tests).
- Fractions are in lowest terms, which `==` relies on. They're read, printed and turned into floats correctly, and reading keeps to its limit on digits.
- Arithmetic between a long number and a short one is quick (test/long_numbers.stet).
