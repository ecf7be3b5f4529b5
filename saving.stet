// Writes a division's record as JSON, and reads it back.

import json { Json }
import ./numbers/fraction { Fraction }
import ./numbers/span { Span }
import ./values/questions { Ask, Exchange, Marking, Question }

// These have the shape of an Exchange, with each number as text that hasn't been checked yet.
data SavedExchange { question: SavedQuestion, answer: Text }
data SavedQuestion { claimant: Size, ask: SavedAsk }
type SavedAsk = worth(SavedSpan) | mark(SavedMarking)
data SavedMarking { part: SavedSpan, worth: Text }
data SavedSpan { start: Text, end: Text }

SavedExchange is Json { is_saved = true }

pub type RecordError =
  // The text isn't a saved record. This says where and why.
  | not_a_record(Text)
  // A number has more digits above or below its line than this limit.
  | too_many_digits(Size)

RecordError is Shown {
  fn text(self) -> Text {
    match self {
      :not_a_record(why) => "this isn't a saved record: {why}"
      :too_many_digits(limit) =>
        "the record has a number of over {limit} digits, so raise max_digits if you trust it"
    }
  }
}

// Writes each question with its answer. Numbers are exact strings, of any length.
pub fn to_json(record: [Exchange]) -> Text { json.encode(record.map(SavedExchange.of)) }

fn SavedExchange.of(exchange: Exchange) -> SavedExchange {
  ask: SavedAsk = match exchange.question.ask {
    :worth(span) => :worth(SavedSpan.of(span))
    :mark(marking) =>
      :mark(SavedMarking { part: SavedSpan.of(marking.part), worth: "{marking.worth}" })
  }

  SavedExchange {
    question: SavedQuestion { claimant: exchange.question.claimant, ask },
    answer: "{exchange.answer}",
  }
}

fn SavedSpan.of(span: Span) -> SavedSpan { SavedSpan { start: "{span.start}", end: "{span.end}" } }

pub fn from_json(text: [u8], max_digits: Size) -> List<Exchange> fails RecordError {
  entries = json.decode_strict<List<SavedExchange>>(text) catch error {
    fail :not_a_record("{error}")
  }

  var record = List<Exchange>()
  for entry, saved in entries {
    record.push(EntryReader { entry, max_digits }.exchange(saved))
  }

  record
}

data EntryReader { entry: Size, max_digits: Size }

fn EntryReader.exchange(self, saved: SavedExchange) -> Exchange fails RecordError {
  ask: Ask = match saved.question.ask {
    :worth(span) => :worth(@span(span))
    :mark(marking) => :mark(Marking { part: @span(marking.part), worth: @number(marking.worth) })
  }

  Exchange {
    question: Question { claimant: saved.question.claimant, ask },
    answer: @number(saved.answer),
  }
}

fn EntryReader.span(self, saved: SavedSpan) -> Span fails RecordError {
  Span.of(@number(saved.start), @number(saved.end))
    else fail :not_a_record("entry {@entry} has a span that doesn't end after its start")
}

fn EntryReader.number(self, text: Str) -> Fraction fails RecordError {
  if Fraction.parse(text, @max_digits) is some(number) { return number }
  (top, bottom) = text.cut('/')
  if max(digits_in(top), digits_in(bottom else "")) > @max_digits {
    fail :too_many_digits(@max_digits)
  }

  fail :not_a_record("entry {@entry} has a number that can't be read")
}

fn digits_in(text: Str) -> Int { text.bytes.count(byte => byte.is_digit()) }
