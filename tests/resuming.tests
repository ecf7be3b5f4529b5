// A division is resumed from a record, which may not be its own.
import evenpaz { Division, Limits, Marking, Question, ResumeError }
import ./helpers { between, number, ratio, summary }
import ./setups { Setup, record_of, shore, shore_record, widened_record, widening }

fn worth_to(claimant: Size, start: Int, end: Int) -> Question {
  Question { claimant, ask: :worth(between(start, end)) }
}

test "with the same arguments, a record resumes to the same finished division" {
  var division = widening()
  division.resume(widened_record())
  outcome = division.outcome() else panic("isn't finished")
  expect outcome.record == widened_record()
  expect summary(outcome) == ["0: 0 to 11/2, worth 5", "1: 11/2 to 12, worth 6"]
}

test "if the wanted length is forgotten, claimant 0's answer isn't taken as claimant 1's" {
  var division = shore()
  expect division.resume(widened_record()[..each(5, 6)]) fails ResumeError { entry: 4, reason }
    and reason == :other_question_open(worth_to(1, 4, 12))
  expect division.record.is_empty() and division.question() == worth_to(0, 0, 12)
}

test "a third claimant's question isn't in a record of two" {
  var division = Division.new(between(0, 12), 3, wanted_length: ratio(11, 2))
  expect division.resume(widened_record()) fails ResumeError { entry: 2, reason }
    and reason == :other_question_open(worth_to(2, 0, 12))
}

test "a record that stops early, or is empty, leaves the next question open" {
  var division = shore()
  division.resume([])
  expect division.question() == worth_to(0, 0, 12)
  division.resume(widened_record()[..4])
  expect division.question() == worth_to(1, 4, 12)
}

test "a spoiled answer is refused as it would be if it were given" {
  var division = widening(), record = widened_record()
  record[4].answer = number(3)
  expect division.resume(record) fails ResumeError { entry: 4, reason }
    and reason == :answer_refused(:worth_outside(Limits { least: number(5), most: number(10) }))
  expect division.record.is_empty()
}

test "an entry after the last question is refused" {
  var division = widening()
  record = widened_record()
  expect division.resume(record + [record[5]]) fails ResumeError {
    entry: 6,
    reason: :no_question_left,
  }

  expect division.record.is_empty()
}

test "an answer is taken back by resuming from the entries before it" {
  var division = shore()
  division.resume(shore_record()[..3])
  expect division.question()
    == Question { claimant: 1, ask: :mark(Marking { part: between(0, 12), worth: number(5) }) }
  division.answer(number(2))
  expect division.question() == worth_to(0, 2, 12)
  division.answer(number(9))
  expect division.outcome() is some(outcome)
    and summary(outcome) == ["1: 0 to 2, worth 5", "0: 2 to 12, worth 9"]
}

test "a division that already has answers takes a record from its open question on" {
  record = shore_record()
  var division = shore(), spoiled = copy record[2..]
  for answer in [10, 10] { division.answer(number(answer)) }
  expect division.resume(record) fails ResumeError { entry: 0, reason }
    and reason == :other_question_open(record[2].question)

  spoiled[2].answer = number(3)
  expect division.resume(spoiled) fails ResumeError { entry: 2, reason }
    and reason == :answer_refused(:worth_outside(Limits { least: number(5), most: number(10) }))
  expect division.record == record[..2]

  division.resume(record[2..])
  expect division.outcome() is some(outcome)
    and summary(outcome) == ["0: 0 to 4, worth 5", "1: 4 to 12, worth 7"]
}

test "the full table can be asked for afterwards, by resuming a finished record" {
  stretch = between(0, 12)
  var full = Division.new(stretch, 3, :every_piece), plain = Division.new(stretch, 3)
  full.resume(record_of(plain, [90, 30, 3, 10, 8, 5, 2, 4, 3, 2, 45]))
  expect full.question() == worth_to(0, 0, 3)
  expect full.answer(number(46)) fails :worth_outside(limits)
    and limits == Limits { least: number(0), most: number(45) }
  full.answer(number(15))

  outcome = full.outcome() else panic("isn't finished")
  expect outcome.pieces.map(piece => piece.span.end) == [3, 8, 12].map(number)
  expect outcome.worths
    == [[15, 30, 45].map(number), [10, 10, 10].map(number), [0, 2, 1].map(number)]
  expect plain.resume(outcome.record) fails ResumeError { entry: 11, reason: :no_question_left }
}

expect "{ResumeError { entry: 4, reason: :answer_refused(:negative_worth) }}"
  == "can't resume from entry 4, since its answer was refused: a worth can't be negative"

test "with any one argument changed, a record is taken just as it stands, or not at all" (
  setup: Setup,
  other: Setup,
  seed: u64,
) {
  record = setup.record(seed)
  mistakes = [
    Setup { ..setup, claimants: other.claimants },
    Setup { ..setup, valuing: other.valuing },
    Setup { ..setup, cuts: other.cuts },
    Setup { ..setup, start: other.start },
  ]

  for mistake in mistakes {
    for size in 0..=record.size {
      var division = mistake.division(), taken = size
      division.resume(record[..size]) catch _ { taken = 0 }
      expect division.record == record[..taken]
    }
  }
}

// The questions that differ from this one in just one way.
fn near_misses(question: Question) -> List<Question> {
  (span, other) = (question.ask.span(), between(-1, 12))
  asks: List<evenpaz.Ask> = match question.ask {
    :worth(_) => [:worth(other), :mark(Marking { part: span, worth: number(1) })]
    :mark(marking) => [
      :worth(span),
      :mark(Marking { ..marking, part: other }),
      :mark(Marking { ..marking, worth: marking.worth.add(ratio(1, 1_000)) }),
    ]
  }

  asks.map(ask => Question { ..question, ask })
    + [Question { ..question, claimant: question.claimant + 1 }]
}

test "the first entry whose question is wrong in any way is the one that's named" (
  setup: Setup,
  seed: u64,
) {
  record = setup.record(seed)
  for index, exchange in record {
    for question in near_misses(exchange.question) {
      var division = setup.division(), spoiled = record + record
      spoiled[index].question = question
      expect division.resume(spoiled) fails ResumeError { entry, reason }
        and entry == index
        and reason == :other_question_open(exchange.question)
    }
  }
}

test "a division that's resumed at any point goes on as if it had never stopped" (
  setup: Setup,
  seed: u64,
) {
  record = setup.record(seed)
  var unbroken = setup.division()
  for exchange in record { unbroken.answer(exchange.answer) }
  expected = unbroken.outcome() else panic("isn't finished")

  for size in 0..=record.size {
    var division = setup.division()
    division.resume(record[..size])
    for exchange in record[size..] {
      expect division.question() == exchange.question
      division.answer(exchange.answer)
    }

    expect division.outcome() is some(outcome)
      and outcome.record == record
      and outcome.pieces == expected.pieces
      and outcome.worths == expected.worths
  }
}
