import ./tests/helpers { between, number, ratio, span_of, summary, wholes }
import ./values/questions { Limits, Marking }

fn answered(claimants: Count, answers: [Int]) -> Division {
  var division = Division.new(between(0, 12), claimants)
  for answer in answers { division.answer(number(answer)) }
  division
}

fn Division.expect_asks(edit self, claimant: Size, ask: questions.Ask, answer: Int) {
  expect @outcome() is none
  expect @question() == Question { claimant, ask }
  @answer(number(answer))
}

fn worth_of(start: Int, end: Int) -> questions.Ask { :worth(between(start, end)) }

fn mark_in(start: Int, end: Int, worth: Int) -> questions.Ask {
  :mark(Marking { part: between(start, end), worth: number(worth) })
}

test "three claimants, worked by hand" {
  var division = Division.new(between(0, 12), 3)
  division.expect_asks(0, worth_of(0, 12), 90)
  division.expect_asks(1, worth_of(0, 12), 30)
  division.expect_asks(2, worth_of(0, 12), 3)
  division.expect_asks(0, mark_in(0, 12, 60), 10)
  division.expect_asks(1, mark_in(0, 12, 20), 8)
  division.expect_asks(2, mark_in(0, 12, 2), 5)

  // The cut is at 8, which is claimant 1's mark, so they aren't asked what 0 to 8 is worth.
  division.expect_asks(2, worth_of(0, 8), 2)
  division.expect_asks(2, mark_in(0, 8, 1), 4)
  division.expect_asks(1, mark_in(0, 8, 10), 3)
  division.expect_asks(2, worth_of(3, 8), 2)
  division.expect_asks(0, worth_of(8, 12), 45)

  outcome = division.outcome() else panic("isn't finished")
  expect summary(outcome) == ["1: 0 to 3, worth 10", "2: 3 to 8, worth 2", "0: 8 to 12, worth 45"]
  expect wholes(outcome) == [30, 3, 90].map(number)
  expect outcome.piece_of(0)?.span == between(8, 12) and outcome.piece_of(each(-1, 3)) is none
  expect outcome.record.size == 11
  expect division.answer(number(1)) fails :finished
}

test "a refused answer leaves the question open, and isn't recorded" {
  var division = answered(2, [10, 10, 4, 8])
  expect division.answer(ratio(49, 10)) fails :worth_outside(limits)
    and limits == Limits { least: number(5), most: number(10) }
  expect division.record.size == 4
  division.expect_asks(1, worth_of(4, 12), 5)
}

test "a mark has to agree with one from an earlier round" {
  // Claimant 0 put 0 to 2 at 40, and then 0 to 6 at 80. Half of that is 40, so 2 will do.
  expect answered(4, [80, 80, 80, 80, 2, 6, 7, 8, 80, 2]) succeeds

  // With 0 to 6 at 70, half is 35, which they must have reached before 2.
  expect answered(4, [80, 80, 80, 80, 2, 6, 7, 8, 70, each(2, 3)]) fails :mark_outside(span)
    and span == between(0, 2)
}

test "the same answers bring a new division to the same question" {
  first = answered(3, [90, 30, 3, 10, 8, 5, 2])
  var second = Division.new(first.stretch, first.claimants)
  for exchange in first.record { second.answer(exchange.answer) }
  expect second.question() == first.question() and second.record == first.record
}

// The proof that no answer panics leaves out big's gcd and its recursion, which long numbers use.
test "answers of thousands of digits are judged exactly" {
  tiny = Fraction.parse("1/{"7".repeat(4_000)}") else panic("wasn't read")
  var division = Division.new(between(0, 12), 2)
  for answer in [number(10), tiny.add(tiny), tiny, number(12).sub(tiny)] { division.answer(answer) }
  expect division.answer(tiny.sub(tiny.mul(tiny))) fails :worth_outside(_)
  division.answer(tiny)

  outcome = division.outcome() else panic("isn't finished")
  expect outcome.pieces.map(piece => piece.span.end) == [tiny, number(12)]
  expect outcome.pieces.map(piece => piece.worth) == [number(5), tiny]
}

expect answered(2, [5, -1]) fails :negative_worth

test "a refusal says what would be accepted" {
  expect "{Refusal.worth_outside(Limits { least: number(5), most: ratio(21, 2) })}"
    == "by earlier answers, the worth is at least 5 and at most 21/2"
  expect "{Refusal.mark_outside(between(0, 2))}"
    == "by earlier answers, the mark is after 0 and before 2"
}

test "one question at a time, in slots" {
  var division = Division.in_slots(Slots.of_length(between(0, 12), number(3)), 2)
  division.expect_asks(0, worth_of(0, 12), 10)
  division.expect_asks(1, worth_of(0, 12), 10)
  division.expect_asks(0, mark_in(0, 12, 5), 4)
  division.expect_asks(1, mark_in(0, 12, 5), 8)
  expect division.answer(number(3)) fails :worth_outside(limits)
    and limits == Limits { least: number(5), most: number(10) }
  division.expect_asks(0, worth_of(0, 6), 7)
  division.expect_asks(1, worth_of(6, 12), 6)

  outcome = division.outcome() else panic("isn't finished")
  expect summary(outcome) == ["0: 0 to 6, worth 7", "1: 6 to 12, worth 6"]
}

test "fewer slots than claimants are refused before any question" {
  fives = Slots.of_length(between(0, 12), number(5))
  expect Division.in_slots(fives, 4) fails :too_few_slots(counts)
    and counts.slots == 3
    and counts.claimants == 4
}

test "an empty list is one slot, which is enough for one claimant" {
  one = Slots.of_boundaries(between(0, 12), [])
  expect Division.in_slots(one, 2) fails :too_few_slots(counts)
    and counts.slots == 1
    and counts.claimants == 2

  var division = Division.in_slots(one, 1)
  division.expect_asks(0, worth_of(0, 12), 10)
  expect division.outcome()?.pieces.map(piece => piece.span) == [between(0, 12)]
}

test "one question at a time, with a wanted length" {
  cut = ratio(11, 2)
  var division = Division.new(between(0, 12), 2, wanted_length: cut)
  division.expect_asks(0, worth_of(0, 12), 10)
  division.expect_asks(1, worth_of(0, 12), 10)
  division.expect_asks(0, mark_in(0, 12, 5), 4)
  division.expect_asks(1, mark_in(0, 12, 5), 8)
  expect division.answer(number(3)) fails :worth_outside(limits)
    and limits == Limits { least: number(5), most: number(10) }
  division.expect_asks(0, :worth(span_of(number(0), cut)), 7)
  division.expect_asks(1, :worth(span_of(cut, number(12))), 6)

  outcome = division.outcome() else panic("isn't finished")
  expect summary(outcome) == ["0: 0 to 11/2, worth 7", "1: 11/2 to 12, worth 6"]
}

const opened = answered(2, [10, 10]) catch _ { panic("was refused") }

test "a division can be kept in a constant" {
  var division = copy opened
  division.expect_asks(0, mark_in(0, 12, 5), 4)
}
